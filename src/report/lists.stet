// Words the summary's three lists: the flagged elements, the missing ones and the changes.
import ../changes { Change, Changes, Note, Notes, listed_changes }
import ../comparison { Row }
import ../drift { PhasePlaces }
import ../number { Number }
import ../past_reports { Source }
import ../wording { reason, status, with_status }
import ./csv_file { cell, ratio_cell }
import ./layout { lay_out }

fn show_phase_change(change: Number, phase_places: PhasePlaces?) -> Text {
  places = phase_places else return "{change}"
  drift.round_phase_change(change, places).format(min_places: places)
}

// A flagged row's line repeats these cells of the CSV. Only the phase change may be rounded.
spec fn flagged_line(row: Row, phase_places: PhasePlaces?) -> List<Text> {
  [
    cell(row, "element"),
    if phase_places is some(places) and row.finding is :compared(_, _, measured) {
      drift.round_phase_change(measured.phase_change, places).format(min_places: places)
    } else {
      cell(row, "phase_change")
    },
    cell(row, "amplitude_ratio"),
    cell(row, "reason"),
  ]
}

pub fn list_flagged(rows: [Row], phase_places: PhasePlaces?) -> Text {
  claim any lay_out(listed, _) returned text {
    text == result
      and listed.size > 0
      and listed[1..] == with_status(rows, "flagged").map(row => flagged_line(row, phase_places))
  }

  var lines: List<List<Text>> = [["Element", "Phase change", "Amplitude ratio", "Past its limit"]]
  for at, row in rows {
    invariant lines[1..]
      == with_status(rows[..at], "flagged").map(done => flagged_line(done, phase_places))

    if row.finding is :compared(was, now, measured) and measured.is_flagged() {
      lines.push([
        row.element,
        show_phase_change(measured.phase_change, phase_places),
        ratio_cell(was, now),
        reason(row.finding),
      ])
    }
  }

  lay_out(lines, [:left, :right, :right])
}

spec fn missing_line(row: Row) -> List<Text> { [cell(row, "element"), cell(row, "reason")] }

pub fn list_missing(rows: [Row]) -> Text {
  claim any lay_out(listed, _) returned text {
    text == result and listed == with_status(rows, "missing").map(row => missing_line(row))
  }

  var lines = List<List<Text>>()
  for at, row in rows {
    invariant lines == with_status(rows[..at], "missing").map(done => missing_line(done))

    if status(row.finding) is :missing { lines.push([row.element, reason(row.finding)]) }
  }

  lay_out(lines, [])
}

fn changes_heading(source: Source) -> Text {
  match source {
    :readable(folder) => "Changes since {folder}:"
    :no_report => "Changes (no earlier report):"
    :unreadable(folder) => "Changes ({folder} can't be read):"
  }
}

spec fn change_line(element: Text, note: Note) -> List<Text> {
  [
    element,
    note.change.name,
    if note.change is :cleared | :gone { "was: {note.reason}" } else { note.reason },
  ]
}

fn change_lines(notes: Notes, change: Change) -> List<List<Text>> {
  claim result == notes.entry_list()
    .filter(entry => entry.value.change == change)
    .map(entry => change_line(entry.key, entry.value))

  lead = if change is :cleared | :gone { "was: " } else { "" }
  var lines = List<List<Text>>()
  for element, note in notes {
    if note.change == change { lines.push([element, change.name, "{lead}{note.reason}"]) }
  }

  lines
}

pub fn list_changes(news: Changes) -> Text {
  lines = listed_changes.flat_map(change => change_lines(news.notes, change))
  list = if lines.is_empty() { "None.\n" } else { lay_out(lines, []) }
  warning = if news.has_same_readings {
    "Tonight's readings are the same as in that report.\n"
  } else {
    ""
  }

  "{changes_heading(news.source)}\n{list}{warning}"
}
