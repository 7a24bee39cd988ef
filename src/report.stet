// Words a comparison for the engineers.
import time
import unicode
import ./changes { Change, Changes, Note }
import ./comparison { Row }
import ./drift { Limits, PhasePlaces }
import ./number { Number }
import ./past_reports { Source }
import ./report/csv_file { cell, is_csv_of, ratio_cell }
import ./report/layout { lay_out }
import ./wording { Status, reason, status, status_word }

// What was compared, and when. A preview doesn't show its time.
pub data Run {
  at: Moment,
  baseline_name: Text,
  tonight_name: Text,
  limits: Limits,
  is_preview: Bool = false,
  phase_places: PhasePlaces? = none,  // Without it, the Flagged list shows every digit.
}

pub data Report { at: Moment, subject: Text, summary: Text, csv: Text }

// The rows that have this status in the CSV.
spec fn marked(rows: [Row], word: Str) -> List<Row> {
  rows.filter(row => status_word(row.finding) == word)
}

// The line that a row gets in one of the summary's lists repeats these cells of the CSV. Only the
// phase change may be rounded.
spec fn flagged_line(row: Row, phase_places: PhasePlaces?) -> List<Text> {
  [
    cell(row, "element"),
    if phase_places is some(places) and row.finding is :compared(_, _, measured) {
      drift.round_phase_change(measured.phase_change, places).format(min_places: places)
    } else {
      cell(row, "phase_change")
    },
    cell(row, "amplitude_ratio"),
    cell(row, "reason"),
  ]
}

spec fn missing_line(row: Row) -> List<Text> { [cell(row, "element"), cell(row, "reason")] }

fn count(rows: [Row], wanted: Status) -> Int { rows.count(row => status(row.finding) == wanted) }

fn title(run: Run) -> Text {
  claim if run.is_preview { result == "Calibration drift preview" }
  claim if not run.is_preview { result == "Calibration drift {time.date(run.at)}" }

  if run.is_preview { "Calibration drift preview" } else { "Calibration drift {time.date(run.at)}" }
}

fn subject(rows: [Row], run: Run) -> Text {
  spec flagged = marked(rows, "flagged").size
  spec missing = marked(rows, "missing").size
  spec ok = marked(rows, "ok").size
  claim result == "{title(run)}: {flagged} flagged, {missing} missing, {ok} ok"
  claim flagged + missing + ok == rows.size

  counts = "{count(rows, :flagged)} flagged, {count(rows, :missing)} missing, {count(rows, :ok)} ok"
  "{title(run)}: {counts}"
}

// A known fault isn't news, so it's neither counted nor listed.
const listed_changes: List<Change> = [:new, :changed, :moved, :cleared, :gone]

// Returns the end of the subject, such as " (1 new, 2 cleared)" or " (same readings)".
fn sum_up_changes(news: Changes) -> Text {
  var parts = List<Text>()
  for change in listed_changes {
    total = news.notes.count(note => note.change == change)
    if total > 0 { parts.push("{total} {change.name}") }
  }

  if news.has_same_readings { parts.push("same readings") }
  if parts.is_empty() { " (no changes)" } else { " ({parts.join(", ")})" }
}

fn describe_run(run: Run) -> Text {
  Limits { phase, ratio } = run.limits
  clock = time.time_of_day(run.at)
  lines: [List<Text>] = [
    ["Compared at:", "{time.date(run.at)} {clock.hour.zero_pad(2)}:{clock.minute.zero_pad(2)} UTC"],
    ["Baseline:", run.baseline_name],
    ["Tonight:", run.tonight_name],
    ["Phase limit:", "{phase} degrees either way"],
    ["Amplitude limit:", "a factor of {ratio} up or down"],
  ]
  unicode.format_table(if run.is_preview { lines[1..] } else { lines }, [])
}

fn show_phase_change(change: Number, phase_places: PhasePlaces?) -> Text {
  places = phase_places else return "{change}"
  drift.round_phase_change(change, places).format(min_places: places)
}

fn list_flagged(rows: [Row], phase_places: PhasePlaces?) -> Text {
  claim any lay_out(listed, _) returned text {
    text == result
      and listed.size > 0
      and listed[1..] == marked(rows, "flagged").map(row => flagged_line(row, phase_places))
  }

  var lines: List<List<Text>> = [["Element", "Phase change", "Amplitude ratio", "Past its limit"]]
  for at, row in rows {
    invariant lines[1..]
      == marked(rows[..at], "flagged").map(done => flagged_line(done, phase_places))

    if row.finding is :compared(was, now, measured) and measured.is_flagged() {
      lines.push([
        row.element,
        show_phase_change(measured.phase_change, phase_places),
        ratio_cell(was, now),
        reason(row.finding),
      ])
    }
  }

  lay_out(lines, [:left, :right, :right])
}

fn list_missing(rows: [Row]) -> Text {
  claim any lay_out(listed, _) returned text {
    text == result and listed == marked(rows, "missing").map(row => missing_line(row))
  }

  var lines = List<List<Text>>()
  for at, row in rows {
    invariant lines == marked(rows[..at], "missing").map(done => missing_line(done))

    if status(row.finding) is :missing { lines.push([row.element, reason(row.finding)]) }
  }

  lay_out(lines, [])
}

fn changes_heading(source: Source) -> Text {
  match source {
    :readable(folder) => "Changes since {folder}:"
    :no_report => "Changes (no earlier report):"
    :unreadable(folder) => "Changes ({folder} can't be read):"
  }
}

spec fn change_line(note: Note, change: Change) -> List<Text> {
  [
    note.element,
    change.name,
    if change is :cleared | :gone { "was: {note.reason}" } else { note.reason },
  ]
}

fn change_lines(notes: [Note], change: Change) -> List<List<Text>> {
  claim result == notes.filter(note => note.change == change).map(note => change_line(note, change))

  lead = if change is :cleared | :gone { "was: " } else { "" }
  var lines = List<List<Text>>()
  for note in notes {
    if note.change == change {
      lines.push([note.element, change.name, "{lead}{note.reason}"])
    }
  }

  lines
}

fn list_changes(news: Changes) -> Text {
  lines = listed_changes.flat_map(change => change_lines(news.notes, change))
  list = if lines.is_empty() { "None.\n" } else { lay_out(lines, []) }
  warning = if news.has_same_readings {
    "Tonight's readings are the same as in that report.\n"
  } else {
    ""
  }

  "{changes_heading(news.source)}\n{list}{warning}"
}

// `news` is none without --changes.
pub fn write(rows: [Row], run: Run, news: Changes? = none) -> Report {
  require if news is some(given) { given.notes.size >= rows.size }
  claim is_csv_of(result.csv, rows, news)
  claim result.subject
    == subject(rows, run) + (if news is some(given) { sum_up_changes(given) } else { "" })

  // The summary starts with the subject, and has each list unless the CSV has nothing for it.
  claim result.summary
    == "{result.subject}\n\n{describe_run(run)}"
      + (if news is some(given) { "\n{list_changes(given)}" } else { "" })
      + (if marked(rows, "flagged").is_empty() {
        ""
      } else {
        "\nFlagged:\n{list_flagged(rows, run.phase_places)}"
      })
      + (if marked(rows, "missing").is_empty() { "" } else { "\nMissing:\n{list_missing(rows)}" })

  var headline = subject(rows, run)
  if news is some(given) { headline.add(sum_up_changes(given)) }

  var summary = "{headline}\n\n{describe_run(run)}"
  if news is some(given) { summary.add("\n{list_changes(given)}") }
  if count(rows, :flagged) > 0 {
    summary.add("\nFlagged:\n{list_flagged(rows, run.phase_places)}")
  }

  if count(rows, :missing) > 0 { summary.add("\nMissing:\n{list_missing(rows)}") }
  Report { at: run.at, subject: headline, summary, csv: csv_file.write(rows, news) }
}
