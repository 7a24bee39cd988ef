// Words a comparison for the engineers.
import csv
import system
import time
import unicode
import ./changes { Change, Changes, Note }
import ./comparison { Row }
import ./drift { Limits, PhasePlaces, Reading }
import ./number { Number }
import ./past_reports { Source }
import ./wording { Status, change_heading, csv_header, reason, reason_words, status, status_word }

// The ratio is only rounded to show it. Flagging goes by the amplitudes themselves.
const ratio_places = 6

// A longer cell doesn't widen its column, or one damaged name would pad every line of a list.
const max_aligned_bytes = 60

// What was compared, and when. A preview doesn't show its time.
pub data Run {
  at: Moment,
  baseline_name: Text,
  tonight_name: Text,
  limits: Limits,
  is_preview: Bool = false,
  phase_places: PhasePlaces? = none,  // Without it, the Flagged list shows every digit.
}

pub data Report { at: Moment, subject: Text, summary: Text, csv: Text }

// What the CSV has to say for a row under each heading. It's blank where there's nothing to say.
spec fn cell(row: Row, heading: Str) -> Text {
  match (heading, row.finding) {
    ("element", _) => row.element
    ("status", _) => status_word(row.finding)
    ("reason", _) => reason_words(row.finding)
    ("baseline_amplitude", :compared(was, _, _) | :missing_tonight(was, _)) => "{was.amplitude}"
    ("baseline_phase", :compared(was, _, _) | :missing_tonight(was, _)) => "{was.phase}"
    ("tonight_amplitude", :compared(_, now, _) | :missing_from_baseline(_, now)) =>
      "{now.amplitude}"
    ("tonight_phase", :compared(_, now, _) | :missing_from_baseline(_, now)) => "{now.phase}"
    ("phase_change", :compared(_, _, measured)) => "{measured.phase_change}"
    ("amplitude_ratio", :compared(was, now, _)) => ratio_cell(was, now)
    else => ""
  }
}

// Whether a line that was read from a CSV holds `cells`, once any ' that guards a formula is
// removed.
spec fn reads_as(line: [List<u8>], cells: [Text]) -> Bool {
  line.size == cells.size
    and every column, text in cells { csv.reads_back_as(line[column], text, true) }
}

spec fn cells_for(row: Row) -> List<Text> {
  opaque
  csv_header.map(heading => cell(row, heading))
}

// With --changes, the header and each row's line have one more cell.
spec fn header_for(news: Changes?) -> List<Text> {
  if news is none { csv_header } else { csv_header + ["change"] }
}

spec fn line_for(rows: [Row], news: Changes?, at: Int) -> List<Text> {
  given = news else return cells_for(rows[at])
  cells_for(rows[at]) + [given.notes[at].change?.name else ""]
}

// Whether a CSV reader finds the header in `text`, and then just one line for each row, in order.
pub spec fn is_csv_of(text: Str, rows: [Row], news: Changes?) -> Bool {
  lines = csv.table_of(text, ',')
  csv.is_table(text, ',', system.no_limit)
    and lines.size == rows.size + 1
    and reads_as(lines[0], header_for(news))
    and every at in 0..rows.size { reads_as(lines[at + 1], line_for(rows, news, at)) }
}

// The rows that have this status in the CSV.
spec fn marked(rows: [Row], word: Str) -> List<Row> {
  rows.filter(row => status_word(row.finding) == word)
}

// The line that a row gets in one of the summary's lists repeats these cells of the CSV. Only the
// phase change may be rounded.
spec fn flagged_line(row: Row, phase_places: PhasePlaces?) -> List<Text> {
  [
    cell(row, "element"),
    if phase_places is some(places) and row.finding is :compared(_, _, measured) {
      drift.round_phase_change(measured.phase_change, places).format(min_places: places)
    } else {
      cell(row, "phase_change")
    },
    cell(row, "amplitude_ratio"),
    cell(row, "reason"),
  ]
}

spec fn missing_line(row: Row) -> List<Text> { [cell(row, "element"), cell(row, "reason")] }

// A baseline amplitude of 0 gives no ratio, so its cell is blank.
fn ratio_cell(was: Reading, now: Reading) -> Text {
  claim result == match now.amplitude.divided_by(was.amplitude, 6) {
    some(ratio) => "{ratio}"
    none => ""
  }

  now.amplitude.divided_by(was.amplitude, ratio_places).map(ratio => "{ratio}") else ""
}

fn csv_cells(row: Row) -> List<Text> {
  claim result == cells_for(row)

  labels: List<Text> = [row.element, status(row.finding).name, reason(row.finding)]
  numbers: List<Text> = match row.finding {
    :compared(was, now, measured) => [
      "{was.amplitude}",
      "{now.amplitude}",
      ratio_cell(was, now),
      "{was.phase}",
      "{now.phase}",
      "{measured.phase_change}",
    ]
    :missing_tonight(was, _) => ["{was.amplitude}", "", "", "{was.phase}", "", ""]
    :missing_from_baseline(_, now) => ["", "{now.amplitude}", "", "", "{now.phase}", ""]
    :missing_from_both(_, _) => ["", "", "", "", "", ""]
  }

  labels + numbers
}

fn write_csv(rows: [Row], news: Changes? = none) -> Text {
  require if news is some(given) { given.notes.size >= rows.size }
  claim is_csv_of(result, rows, news)

  header = if news is none { csv_header } else { csv_header + [change_heading] }
  var writer = csv.Writer.for_people(',')
  writer.write_row(header)
  spec var written: List<List<Text>> = [header]
  proof csv.written_table_grows(writer.pending_text(), "", written, 0, writer)
  for at, row in rows {
    invariant writer.escapes_formulas() and writer.separator_byte() == ','
    invariant written.size == at + 1 and written[0] == header
    invariant every i in 0..at { written[i + 1] == line_for(rows, news, i) }
    invariant csv.is_written_table(writer.pending_text(), written, ',', true)

    spec before = writer.pending_text()
    var cells = csv_cells(row)
    if news is some(given) { cells.push(given.notes[at].change?.name else "") }
    writer.write_row(cells)
    spec written = written + [cells]
    proof csv.written_table_grows(writer.pending_text(), before, written, at + 1, writer)
  }

  proof csv.written_table_reads_back(writer.pending_text(), written, ',', true)
  writer.take_text()
}

fn count(rows: [Row], wanted: Status) -> Int { rows.count(row => status(row.finding) == wanted) }

fn title(run: Run) -> Text {
  claim if run.is_preview { result == "Calibration drift preview" }
  claim if not run.is_preview { result == "Calibration drift {time.date(run.at)}" }

  if run.is_preview { "Calibration drift preview" } else { "Calibration drift {time.date(run.at)}" }
}

fn subject(rows: [Row], run: Run) -> Text {
  spec flagged = marked(rows, "flagged").size
  spec missing = marked(rows, "missing").size
  spec ok = marked(rows, "ok").size
  claim result == "{title(run)}: {flagged} flagged, {missing} missing, {ok} ok"
  claim flagged + missing + ok == rows.size

  counts = "{count(rows, :flagged)} flagged, {count(rows, :missing)} missing, {count(rows, :ok)} ok"
  "{title(run)}: {counts}"
}

// A known fault isn't news, so it's neither counted nor listed.
const listed_changes: List<Change> = [:new, :changed, :moved, :cleared, :gone]

// Returns the end of the subject, such as " (1 new, 2 cleared)" or " (same readings)".
fn sum_up_changes(news: Changes) -> Text {
  var parts = List<Text>()
  for change in listed_changes {
    total = news.notes.count(note => note.change == change)
    if total > 0 { parts.push("{total} {change.name}") }
  }

  if news.has_same_readings { parts.push("same readings") }
  if parts.is_empty() { " (no changes)" } else { " ({parts.join(", ")})" }
}

fn describe_run(run: Run) -> Text {
  Limits { phase, ratio } = run.limits
  clock = time.time_of_day(run.at)
  lines: [List<Text>] = [
    ["Compared at:", "{time.date(run.at)} {clock.hour.zero_pad(2)}:{clock.minute.zero_pad(2)} UTC"],
    ["Baseline:", run.baseline_name],
    ["Tonight:", run.tonight_name],
    ["Phase limit:", "{phase} degrees either way"],
    ["Amplitude limit:", "a factor of {ratio} up or down"],
  ]
  unicode.format_table(if run.is_preview { lines[1..] } else { lines }, [])
}

// The last cell is the reason, which is never padded, so its length doesn't count.
fn is_too_wide(line: [Text]) -> Bool {
  line[..line.size - 1].any(entry => entry.size > max_aligned_bytes)
}

// Lines up the columns of a list. A line that's too wide keeps its place, and the others are lined
// up as if it weren't there.
fn lay_out(lines: [List<Text>], alignments: [unicode.Align]) -> Text {
  // This saves copying the list, which may have a million lines.
  if not lines.any(line => is_too_wide(line)) { return unicode.format_table(lines, alignments) }

  aligned = unicode.format_table(lines.filter(line => not is_too_wide(line)), alignments)
  var text = "", rest = aligned[..]
  for line in lines {
    if is_too_wide(line) {
      text.add(unicode.format_table([line], alignments))
    } else {
      (next, some(after)) = rest.cut('\n') else panic("the table has a line for each row")
      text.add("{next}\n")
      rest = after
    }
  }

  text
}

fn show_phase_change(change: Number, phase_places: PhasePlaces?) -> Text {
  places = phase_places else return "{change}"
  drift.round_phase_change(change, places).format(min_places: places)
}

fn list_flagged(rows: [Row], phase_places: PhasePlaces?) -> Text {
  claim any lay_out(listed, _) returned text {
    text == result
      and listed.size > 0
      and listed[1..] == marked(rows, "flagged").map(row => flagged_line(row, phase_places))
  }

  var lines: List<List<Text>> = [["Element", "Phase change", "Amplitude ratio", "Past its limit"]]
  for at, row in rows {
    invariant lines[1..]
      == marked(rows[..at], "flagged").map(done => flagged_line(done, phase_places))

    if row.finding is :compared(was, now, measured) and measured.is_flagged() {
      lines.push([
        row.element,
        show_phase_change(measured.phase_change, phase_places),
        ratio_cell(was, now),
        reason(row.finding),
      ])
    }
  }

  lay_out(lines, [:left, :right, :right])
}

fn list_missing(rows: [Row]) -> Text {
  claim any lay_out(listed, _) returned text {
    text == result and listed == marked(rows, "missing").map(row => missing_line(row))
  }

  var lines = List<List<Text>>()
  for at, row in rows {
    invariant lines == marked(rows[..at], "missing").map(done => missing_line(done))

    if status(row.finding) is :missing { lines.push([row.element, reason(row.finding)]) }
  }

  lay_out(lines, [])
}

fn changes_heading(source: Source) -> Text {
  match source {
    :readable(folder) => "Changes since {folder}:"
    :no_report => "Changes (no earlier report):"
    :unreadable(folder) => "Changes ({folder} can't be read):"
  }
}

spec fn change_line(note: Note, change: Change) -> List<Text> {
  [
    note.element,
    change.name,
    if change is :cleared | :gone { "was: {note.reason}" } else { note.reason },
  ]
}

fn change_lines(notes: [Note], change: Change) -> List<List<Text>> {
  claim result == notes.filter(note => note.change == change).map(note => change_line(note, change))

  lead = if change is :cleared | :gone { "was: " } else { "" }
  var lines = List<List<Text>>()
  for note in notes {
    if note.change == change {
      lines.push([note.element, change.name, "{lead}{note.reason}"])
    }
  }

  lines
}

fn list_changes(news: Changes) -> Text {
  lines = listed_changes.flat_map(change => change_lines(news.notes, change))
  list = if lines.is_empty() { "None.\n" } else { lay_out(lines, []) }
  warning = if news.has_same_readings {
    "Tonight's readings are the same as in that report.\n"
  } else {
    ""
  }

  "{changes_heading(news.source)}\n{list}{warning}"
}

// `news` is none without --changes.
pub fn write(rows: [Row], run: Run, news: Changes? = none) -> Report {
  require if news is some(given) { given.notes.size >= rows.size }
  claim is_csv_of(result.csv, rows, news)
  claim result.subject
    == subject(rows, run) + (if news is some(given) { sum_up_changes(given) } else { "" })

  // The summary starts with the subject, and has each list unless the CSV has nothing for it.
  claim result.summary
    == "{result.subject}\n\n{describe_run(run)}"
      + (if news is some(given) { "\n{list_changes(given)}" } else { "" })
      + (if marked(rows, "flagged").is_empty() {
        ""
      } else {
        "\nFlagged:\n{list_flagged(rows, run.phase_places)}"
      })
      + (if marked(rows, "missing").is_empty() { "" } else { "\nMissing:\n{list_missing(rows)}" })

  var headline = subject(rows, run)
  if news is some(given) { headline.add(sum_up_changes(given)) }

  var summary = "{headline}\n\n{describe_run(run)}"
  if news is some(given) { summary.add("\n{list_changes(given)}") }
  if count(rows, :flagged) > 0 {
    summary.add("\nFlagged:\n{list_flagged(rows, run.phase_places)}")
  }

  if count(rows, :missing) > 0 { summary.add("\nMissing:\n{list_missing(rows)}") }
  Report { at: run.at, subject: headline, summary, csv: write_csv(rows, news) }
}
