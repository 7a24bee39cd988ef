// How far one element has drifted, and whether that's too far.
import ./number { Number, is_nearest, one, place_value }

pub type Amplitude = Number where not it.is_negative(), "can't be negative"
pub type PhaseLimit = Number where not it.is_negative(), "can't be negative"
pub type RatioLimit = Number where not Number.whole(1).is_above(it), "must be at least 1"
pub type PhasePlaces = Int where 0 <= it <= 6, "must be a whole number from 0 to 6"

// One element's calibration. The phase is in degrees, and may be any number of turns from 0.
pub data Reading { amplitude: Amplitude, phase: Number }

pub data Limits { phase: PhaseLimit, ratio: RatioLimit }

pub data Drift { phase_change: Number, is_phase_past_limit: Bool, is_ratio_past_limit: Bool }

pub fn Drift.is_flagged(self) -> Bool { @is_phase_past_limit or @is_ratio_past_limit }

spec fn degrees(count: Int) -> Int { count * one.value() }

// Whether `change` leads from one phase to the other the short way around.
pub spec fn is_short_way(change: Number, baseline: Number, tonight: Number) -> Bool {
  -degrees(180) < change.value() <= degrees(180)
    and (tonight.value() - baseline.value() - change.value()) % degrees(360) == 0
}

// Whether `top` / `bottom` is above the limit, multiplied out so that `bottom` may be 0.
spec fn is_ratio_above(top: Number, bottom: Number, limit: Number) -> Bool {
  top.value() * one.value() > limit.value() * bottom.value()
}

// Whether `drift` is what the spec asks for these two readings.
pub spec fn is_right(drift: Drift, baseline: Reading, tonight: Reading, limits: Limits) -> Bool {
  change = drift.phase_change.value()
  has_turned = max(change, -change) > limits.phase.value()
  has_risen = is_ratio_above(tonight.amplitude, baseline.amplitude, limits.ratio)
  has_fallen = is_ratio_above(baseline.amplitude, tonight.amplitude, limits.ratio)
  is_short_way(drift.phase_change, baseline.phase, tonight.phase)
    and drift.is_phase_past_limit == has_turned
    and drift.is_ratio_past_limit == (has_risen or has_fallen)
    and drift.is_flagged() == (has_turned or has_risen or has_fallen)
}

fn phase_change(baseline: Number, tonight: Number) -> Number {
  claim is_short_way(result, baseline, tonight)

  turn = Number.whole(360)
  forward = tonight.minus(baseline).floor_mod(turn)
  if forward.is_above(Number.whole(180)) { forward.minus(turn) } else { forward }
}

// Returns the nearest angle to a phase change that has `places` decimal places. A change just above
// -180 rounds to half a turn, which is always given as 180.
pub fn round_phase_change(change: Number, places: PhasePlaces) -> Number {
  spec step = place_value(places)
  claim if -degrees(180) < change.value() <= degrees(180) {
    is_nearest(result.value(), change.value(), step)
      or (result.value() == degrees(180) and is_nearest(-degrees(180), change.value(), step))
  }

  // Nobody is shown an angle that goes the long way around.
  claim -degrees(180) < result.value() <= degrees(180)

  // Nobody is shown an angle that's over half of its last place from the true one.
  claim {
    gap = (result.value() - change.value()).floor_mod(degrees(360))
    2 * min(gap, degrees(360) - gap) <= step
  }

  phase_change(Number.whole(0), change.rounded(places))
}

pub fn measure(baseline: Reading, tonight: Reading, limits: Limits) -> Drift {
  claim is_right(result, baseline, tonight, limits)

  // An element that has died is never passed as healthy.
  claim if baseline.amplitude.value() > 0 and tonight.amplitude.value() == 0 { result.is_flagged() }

  // Nobody is called out to an element whose phase has only wrapped around.
  claim if tonight.amplitude.value() == baseline.amplitude.value()
      and (tonight.phase.value() - baseline.phase.value()) % degrees(360) == 0 {
    not result.is_flagged()
  }

  change = phase_change(baseline.phase, tonight.phase)
  Drift {
    phase_change: change,
    is_phase_past_limit: change.abs().is_above(limits.phase),
    is_ratio_past_limit: tonight.amplitude.is_above_product(limits.ratio, baseline.amplitude)
      or baseline.amplitude.is_above_product(limits.ratio, tonight.amplitude),
  }
}
