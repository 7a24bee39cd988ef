// The words that a report has for each finding, and the CSV's headings.
import ./comparison { Finding, Gap, Row }

pub spec fn status_word(finding: Finding) -> Text {
  :compared(_, _, measured) = finding else return "missing"
  if measured.is_phase_past_limit or measured.is_ratio_past_limit { "flagged" } else { "ok" }
}

pub spec fn reason_words(finding: Finding) -> Text {
  match finding {
    :compared(_, _, measured) => match (
      measured.is_phase_past_limit,
      measured.is_ratio_past_limit,
    ) {
      (true, true) => "phase and amplitude"
      (true, false) => "phase"
      (false, true) => "amplitude"
      (false, false) => ""
    }
    :missing_tonight(_, :absent) => "not in tonight's file"
    :missing_tonight(_, :unusable) => "no usable reading in tonight's file"
    :missing_from_baseline(:absent, _) => "not in the baseline"
    :missing_from_baseline(:unusable, _) => "no usable reading in the baseline"
    :missing_from_both(:absent, :absent) => "not in the baseline and not in tonight's file"
    :missing_from_both(:absent, :unusable) =>
      "not in the baseline and no usable reading in tonight's file"
    :missing_from_both(:unusable, :absent) =>
      "no usable reading in the baseline and not in tonight's file"
    :missing_from_both(:unusable, :unusable) =>
      "no usable reading in the baseline and no usable reading in tonight's file"
  }
}

pub type Status = ok | flagged | missing

pub fn status(finding: Finding) -> Status {
  match finding {
    :compared(_, _, measured) => if measured.is_flagged() { :flagged } else { :ok }
    :missing_tonight(_, _) | :missing_from_baseline(_, _) | :missing_from_both(_, _) => :missing
  }
}

// The rows that have this status in the CSV.
pub spec fn with_status(rows: [Row], word: Str) -> List<Row> {
  rows.filter(row => status_word(row.finding) == word)
}

pub fn count(rows: [Row], wanted: Status) -> Int {
  rows.count(row => status(row.finding) == wanted)
}

table limits_passed(is_phase_past: Bool, is_ratio_past: Bool) -> Str {
  false | false => ""
  true  | false => "phase"
  false | true  => "amplitude"
  true  | true  => "phase and amplitude"
}

fn describe_gap(gap: Gap, file: Str) -> Text {
  match gap {
    :absent => "not in {file}"
    :unusable => "no usable reading in {file}"
  }
}

pub fn reason(finding: Finding) -> Text {
  match finding {
    :compared(_, _, measured) =>
      limits_passed(measured.is_phase_past_limit, measured.is_ratio_past_limit)
    :missing_tonight(_, gap) => describe_gap(gap, "tonight's file")
    :missing_from_baseline(gap, _) => describe_gap(gap, "the baseline")
    :missing_from_both(first, second) =>
      "{describe_gap(first, "the baseline")} and {describe_gap(second, "tonight's file")}"
  }
}

pub const csv_header: List<Text> = [
  "element", "status", "reason",
  "baseline_amplitude", "tonight_amplitude", "amplitude_ratio",
  "baseline_phase", "tonight_phase", "phase_change",
]

// With --changes, this heads one more column.
pub const change_heading = "change"
