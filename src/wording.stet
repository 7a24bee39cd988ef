// The form of a report's CSV: its columns, and the words for each finding.
//
// Writing a report and reading one back both go by `Column` and `Reason`. Archived reports have
// today's headings and words, so if you change any, `archived_csv.parse` has to take the old ones
// too.
import ./comparison { Finding, Row }

// The CSV's columns, in order. Each one's name is its heading.
pub type Column =
  | element
  | status
  | reason
  | baseline_amplitude
  | tonight_amplitude
  | amplitude_ratio
  | baseline_phase
  | tonight_phase
  | phase_change

pub const csv_header: List<Text> = Column.all.map(column => "{column.name}")

// With --changes, this heads one more column.
pub const change_heading = "change"

pub type Status = ok | flagged | missing

// Which of its two files a row has the numbers from.
pub type Sides = both | baseline | tonight | neither

// Each kind of finding. An element that's in neither file gets no row, so that one has no sides.
pub table Reason      | status: Status | sides: Sides? | words: Str {
  within_limits       | :ok            | :both         | ""
  phase               | :flagged       | :both         | "phase"
  amplitude           | :flagged       | :both         | "amplitude"
  phase_and_amplitude | :flagged       | :both         | "phase and amplitude"
  absent_tonight      | :missing       | :baseline     | "not in tonight's file"
  unusable_tonight    | :missing       | :baseline     | "no usable reading in tonight's file"
  absent_baseline     | :missing       | :tonight      | "not in the baseline"
  unusable_baseline   | :missing       | :tonight      | "no usable reading in the baseline"
  absent_unusable     | :missing       | :neither      | "not in the baseline and no usable reading in tonight's file"
  unusable_absent     | :missing       | :neither      | "no usable reading in the baseline and not in tonight's file"
  both_unusable       | :missing       | :neither      | "no usable reading in the baseline and no usable reading in tonight's file"
  both_absent         | :missing       | none          | "not in the baseline and not in tonight's file"
}

table limits_passed(is_phase_past: Bool, is_ratio_past: Bool) -> Reason {
  false | false => :within_limits
  true  | false => :phase
  false | true  => :amplitude
  true  | true  => :phase_and_amplitude
}

fn reason_for(finding: Finding) -> Reason {
  match finding {
    :compared(_, _, measured) =>
      limits_passed(measured.is_phase_past_limit, measured.is_ratio_past_limit)
    :missing_tonight(_, :absent) => :absent_tonight
    :missing_tonight(_, :unusable) => :unusable_tonight
    :missing_from_baseline(:absent, _) => :absent_baseline
    :missing_from_baseline(:unusable, _) => :unusable_baseline
    :missing_from_both(:absent, :unusable) => :absent_unusable
    :missing_from_both(:unusable, :absent) => :unusable_absent
    :missing_from_both(:unusable, :unusable) => :both_unusable
    :missing_from_both(:absent, :absent) => :both_absent
  }
}

// This and `reason_words` are for the claims. They don't use `Reason`, so that they can check it.
pub spec fn status_word(finding: Finding) -> Text {
  :compared(_, _, measured) = finding else return "missing"
  if measured.is_phase_past_limit or measured.is_ratio_past_limit { "flagged" } else { "ok" }
}

pub fn status(finding: Finding) -> Status {
  claim result.name == status_word(finding)

  reason_for(finding).status
}

pub spec fn reason_words(finding: Finding) -> Text {
  match finding {
    :compared(_, _, measured) => match (
      measured.is_phase_past_limit,
      measured.is_ratio_past_limit,
    ) {
      (true, true) => "phase and amplitude"
      (true, false) => "phase"
      (false, true) => "amplitude"
      (false, false) => ""
    }
    :missing_tonight(_, :absent) => "not in tonight's file"
    :missing_tonight(_, :unusable) => "no usable reading in tonight's file"
    :missing_from_baseline(:absent, _) => "not in the baseline"
    :missing_from_baseline(:unusable, _) => "no usable reading in the baseline"
    :missing_from_both(:absent, :absent) => "not in the baseline and not in tonight's file"
    :missing_from_both(:absent, :unusable) =>
      "not in the baseline and no usable reading in tonight's file"
    :missing_from_both(:unusable, :absent) =>
      "no usable reading in the baseline and not in tonight's file"
    :missing_from_both(:unusable, :unusable) =>
      "no usable reading in the baseline and no usable reading in tonight's file"
  }
}

pub fn reason(finding: Finding) -> Str {
  claim result == reason_words(finding)

  reason_for(finding).words
}

// The rows that have this status in the CSV.
pub spec fn with_status(rows: [Row], word: Str) -> List<Row> {
  rows.filter(row => status_word(row.finding) == word)
}

pub fn count(rows: [Row], wanted: Status) -> Int {
  rows.count(row => status(row.finding) == wanted)
}
