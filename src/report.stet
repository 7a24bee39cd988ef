// Words a comparison for the engineers.
import csv
import time
import unicode
import ./comparison { Finding, Row }
import ./drift { Limits, Reading }

// The ratio is only rounded to show it. Flagging goes by the amplitudes themselves.
const ratio_places = 6

// What was compared, and when.
pub data Run { at: Moment, baseline_name: Text, tonight_name: Text, limits: Limits }

pub data Report { at: Moment, subject: Text, summary: Text, csv: Text }

type Status = ok | flagged | missing

fn status(finding: Finding) -> Status {
  match finding {
    :compared(_, _, measured) => if measured.is_flagged() { :flagged } else { :ok }
    :missing_tonight(_) | :missing_from_baseline(_) => :missing
  }
}

table limits_passed(is_phase_past: Bool, is_ratio_past: Bool) -> Str {
  false | false => ""
  true  | false => "phase"
  false | true  => "amplitude"
  true  | true  => "phase and amplitude"
}

fn reason(finding: Finding) -> Str {
  match finding {
    :compared(_, _, measured) =>
      limits_passed(measured.is_phase_past_limit, measured.is_ratio_past_limit)
    :missing_tonight(_) => "not in tonight's file"
    :missing_from_baseline(_) => "not in the baseline"
  }
}

// A baseline amplitude of 0 gives no ratio, so its cell is blank.
fn ratio_cell(was: Reading, now: Reading) -> Text {
  now.amplitude.divided_by(was.amplitude, ratio_places).map(ratio => "{ratio}") else ""
}

const csv_header: List<Text> = [
  "element", "status", "reason",
  "baseline_amplitude", "tonight_amplitude", "amplitude_ratio",
  "baseline_phase", "tonight_phase", "phase_change",
]

fn csv_cells(row: Row) -> List<Text> {
  labels: List<Text> = [row.element, status(row.finding).name, reason(row.finding)]
  numbers: List<Text> = match row.finding {
    :compared(was, now, measured) => [
      "{was.amplitude}",
      "{now.amplitude}",
      ratio_cell(was, now),
      "{was.phase}",
      "{now.phase}",
      "{measured.phase_change}",
    ]
    :missing_tonight(was) => ["{was.amplitude}", "", "", "{was.phase}", "", ""]
    :missing_from_baseline(now) => ["", "{now.amplitude}", "", "", "{now.phase}", ""]
  }

  labels + numbers
}

fn write_csv(rows: [Row]) -> Text {
  var writer = csv.Writer.for_people(',')
  writer.write_row(csv_header)
  for row in rows { writer.write_row(csv_cells(row)) }
  writer.take_text()
}

fn count(rows: [Row], wanted: Status) -> Int { rows.count(row => status(row.finding) == wanted) }

fn subject(rows: [Row], at: Moment) -> Text {
  counts = "{count(rows, :flagged)} flagged, {count(rows, :missing)} missing, {count(rows, :ok)} ok"
  "Calibration drift {time.date(at)}: {counts}"
}

fn describe_run(run: Run) -> Text {
  Limits { phase, ratio } = run.limits
  clock = time.time_of_day(run.at)
  lines: [List<Text>] = [
    ["Compared at:", "{time.date(run.at)} {clock.hour.zero_pad(2)}:{clock.minute.zero_pad(2)} UTC"],
    ["Baseline:", run.baseline_name],
    ["Tonight:", run.tonight_name],
    ["Phase limit:", "{phase} degrees either way"],
    ["Amplitude limit:", "a factor of {ratio} up or down"],
  ]
  unicode.format_table(lines, [])
}

fn list_flagged(rows: [Row]) -> Text {
  var lines: List<List<Text>> = [["Element", "Phase change", "Amplitude ratio", "Past its limit"]]
  for row in rows {
    if row.finding is :compared(was, now, measured) and measured.is_flagged() {
      lines.push([
        row.element,
        "{measured.phase_change}",
        ratio_cell(was, now),
        reason(row.finding),
      ])
    }
  }

  unicode.format_table(lines, [:left, :right, :right])
}

fn list_missing(rows: [Row]) -> Text {
  var lines = List<List<Text>>()
  for row in rows {
    if status(row.finding) is :missing { lines.push([row.element, reason(row.finding)]) }
  }

  unicode.format_table(lines, [])
}

pub fn write(rows: [Row], run: Run) -> Report {
  headline = subject(rows, run.at)
  var summary = "{headline}\n\n{describe_run(run)}"
  if count(rows, :flagged) > 0 { summary.add("\nFlagged:\n{list_flagged(rows)}") }
  if count(rows, :missing) > 0 { summary.add("\nMissing:\n{list_missing(rows)}") }
  Report { at: run.at, subject: headline, summary, csv: write_csv(rows) }
}
