// Values and helpers that several modules' tests use.
import io
import smtp
import ./calibration
import ./comparison { Row }
import ./drift { Limits, Reading }
import ./number { Number }

pub fn number(text: Str) -> Number { Number.read(text) else panic("a test's number is valid") }

pub fn address(text: Str) -> smtp.Address {
  smtp.Address.parse(text) else panic("that's an address")
}

pub fn reading(amplitude: Str, phase: Str) -> Reading {
  Reading { amplitude: number(amplitude), phase: number(phase) }
}

pub fn usual_limits() -> Limits { Limits { phase: number("5"), ratio: number("1.25") } }

pub fn calibration_file(rows: Str) -> Text { "element,amplitude,phase\n{rows}" }

// Between them, these two calibrations give every kind of row in a report.
pub const baseline_rows = """
  A1,1.00,359
  A2,1.00,175
  A3,0.90,20
  A4,1.10,-45
  A5,0,10

  """

pub const tonight_rows = """
  B1,1.05,90
  A1,1.02,1.5
  A2,0.98,-172
  A3,0.30,21
  A5,1,0

  """

pub const two_elements = "A1,1,10\nA2,1,20\n"

// Compares two calibrations, which are given without their headers.
pub fn rows_for(baseline: Str, tonight: Str) -> List<Row> {
  comparison.compare(
    calibration.parse(calibration_file(baseline)),
    calibration.parse(calibration_file(tonight)),
    usual_limits(),
  )
}

// The row of an element that isn't in tonight's file.
pub fn lost(element: Str) -> Row {
  Row { element, finding: :missing_tonight(reading("1", "-5"), :absent) }
}

// The csv library quotes any row that has a minus sign, so that no cell can run as a formula.
pub const expected_csv = """
  element,status,reason,baseline_amplitude,tonight_amplitude,amplitude_ratio,baseline_phase,tonight_phase,phase_change
  A1,ok,,1,1.02,1.02,359,1.5,2.5
  "A2","flagged","phase","1","0.98","0.98","175","-172","13"
  A3,flagged,amplitude,0.9,0.3,0.333333,20,21,1
  "A4","missing","not in tonight's file","1.1","","","-45","",""
  "A5","flagged","phase and amplitude","0","1","","10","0","-10"
  B1,missing,not in the baseline,,1.05,,,90,

  """.replace("\n", "\r\n")

pub const expected_summary = """
  Calibration drift 2027-01-07: 3 flagged, 2 missing, 1 ok

  Compared at:      2027-01-07 03:00 UTC
  Baseline:         baseline.csv
  Tonight:          tonight.csv
  Phase limit:      5 degrees either way
  Amplitude limit:  a factor of 1.25 up or down

  Flagged:
  Element  Phase change  Amplitude ratio  Past its limit
  A2                 13             0.98  phase
  A3                  1         0.333333  amplitude
  A5                -10                   phase and amplitude

  Missing:
  A4  not in tonight's file
  B1  not in the baseline

  """

pub fn report_csv(rows: Str, more_headings: Str = "") -> Text {
  "{expected_csv.lines()[0]}{more_headings}\n{rows}\n".replace("\n", "\r\n")
}

// Its last row tells one folder's report from another's.
pub fn sample_csv(folder: Str) -> Text { "{expected_csv}{folder},ok,,1,1,1,0,0,0\r\n" }

// Puts a report in reports/, on a scene's disk or a fake one. Without `rows`, it has `sample_csv`.
pub fn write_report(
  folder: Str,
  rows: Str? = none,
  more_headings: Str = "",
  is_mailed: Bool = true,
) {
  text = if rows is some(given) { report_csv(given, more_headings) } else { sample_csv(folder) }
  io.make_folders("reports/{folder}")
  io.save("reports/{folder}/comparison.csv", text)
  if is_mailed { io.save("reports/{folder}/mailed", "") }
}
