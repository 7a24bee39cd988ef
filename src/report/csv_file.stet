// Writes a report's CSV, which has a line for each element.
import csv
import system
import ../changes { Changes }
import ../comparison { Row }
import ../drift { Reading }
import ../wording { change_heading, csv_header, reason, reason_words, status, status_word }

// The ratio is only rounded to show it. Flagging goes by the amplitudes themselves.
const ratio_places = 6

// A baseline amplitude of 0 gives no ratio, so its cell is blank.
pub fn ratio_cell(was: Reading, now: Reading) -> Text {
  claim result == match now.amplitude.divided_by(was.amplitude, 6) {
    some(ratio) => "{ratio}"
    none => ""
  }

  now.amplitude.divided_by(was.amplitude, ratio_places).map(ratio => "{ratio}") else ""
}

// What the CSV has to say for a row under each heading. It's blank where there's nothing to say.
pub spec fn cell(row: Row, heading: Str) -> Text {
  match (heading, row.finding) {
    ("element", _) => row.element
    ("status", _) => status_word(row.finding)
    ("reason", _) => reason_words(row.finding)
    ("baseline_amplitude", :compared(was, _, _) | :missing_tonight(was, _)) => "{was.amplitude}"
    ("baseline_phase", :compared(was, _, _) | :missing_tonight(was, _)) => "{was.phase}"
    ("tonight_amplitude", :compared(_, now, _) | :missing_from_baseline(_, now)) =>
      "{now.amplitude}"
    ("tonight_phase", :compared(_, now, _) | :missing_from_baseline(_, now)) => "{now.phase}"
    ("phase_change", :compared(_, _, measured)) => "{measured.phase_change}"
    ("amplitude_ratio", :compared(was, now, _)) => ratio_cell(was, now)
    else => ""
  }
}

spec fn cells_for(row: Row) -> List<Text> {
  opaque
  csv_header.map(heading => cell(row, heading))
}

fn csv_cells(row: Row) -> List<Text> {
  claim result == cells_for(row)

  labels: List<Text> = [row.element, status(row.finding).name, reason(row.finding)]
  numbers: List<Text> = match row.finding {
    :compared(was, now, measured) => [
      "{was.amplitude}",
      "{now.amplitude}",
      ratio_cell(was, now),
      "{was.phase}",
      "{now.phase}",
      "{measured.phase_change}",
    ]
    :missing_tonight(was, _) => ["{was.amplitude}", "", "", "{was.phase}", "", ""]
    :missing_from_baseline(_, now) => ["", "{now.amplitude}", "", "", "{now.phase}", ""]
    :missing_from_both(_, _) => ["", "", "", "", "", ""]
  }

  labels + numbers
}

// Whether a line that was read from a CSV holds `cells`, once any ' that guards a formula is
// removed.
spec fn reads_as(line: [List<u8>], cells: [Text]) -> Bool {
  line.size == cells.size
    and every column, text in cells { csv.reads_back_as(line[column], text, true) }
}

// With --changes, the header and each row's line have one more cell.
spec fn header_for(news: Changes?) -> List<Text> {
  if news is none { csv_header } else { csv_header + ["change"] }
}

spec fn line_for(row: Row, news: Changes?) -> List<Text> {
  given = news else return cells_for(row)
  cells_for(row) + [given.notes.get(row.element)?.change.name else ""]
}

// Whether a CSV reader finds the header in `text`, and then just one line for each row, in order.
pub spec fn is_csv_of(text: Str, rows: [Row], news: Changes?) -> Bool {
  lines = csv.table_of(text, ',')
  csv.is_table(text, ',', system.no_limit)
    and lines.size == rows.size + 1
    and reads_as(lines[0], header_for(news))
    and every at in 0..rows.size { reads_as(lines[at + 1], line_for(rows[at], news)) }
}

pub fn write_csv(rows: [Row], news: Changes? = none) -> Text {
  claim is_csv_of(result, rows, news)

  header = if news is none { csv_header } else { csv_header + [change_heading] }
  var writer = csv.Writer.for_people(',')
  writer.write_row(header)
  spec var written: List<List<Text>> = [header]
  proof csv.written_table_grows(writer.pending_text(), "", written, 0, writer)
  for at, row in rows {
    invariant writer.escapes_formulas() and writer.separator_byte() == ','
    invariant written.size == at + 1 and written[0] == header
    invariant every i in 0..at { written[i + 1] == line_for(rows[i], news) }
    invariant csv.is_written_table(writer.pending_text(), written, ',', true)

    spec before = writer.pending_text()
    var cells = csv_cells(row)
    if news is some(given) {
      cells.push(given.notes.get(row.element)?.change.name else "")
    }

    writer.write_row(cells)
    spec written = written + [cells]
    proof csv.written_table_grows(writer.pending_text(), before, written, at + 1, writer)
  }

  proof csv.written_table_reads_back(writer.pending_text(), written, ',', true)
  writer.take_text()
}
