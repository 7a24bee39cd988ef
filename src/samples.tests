// Values that several modules' tests use.
import ./drift { Limits, Reading }
import ./number { Number }

pub fn number(text: Str) -> Number { Number.read(text) else panic("a test's number is valid") }

pub fn reading(amplitude: Str, phase: Str) -> Reading {
  Reading { amplitude: number(amplitude), phase: number(phase) }
}

pub fn usual_limits() -> Limits { Limits { phase: number("5"), ratio: number("1.25") } }
