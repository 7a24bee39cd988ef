// Reads back what an archived CSV says about each element.
import csv
import ./drift { Amplitude, Reading }
import ./number { Number }
import ./wording { Column, Reason, Status, change_heading, csv_header }

// An element's status and reason as they were written, and its reading on that report's night.
pub data Verdict { status: Status, reason: Text, reading: Reading? }

// Each element's verdict, in the CSV's order.
pub type Verdicts = Map<Text, Verdict>

data Damaged {}

// Returns none for a blank cell.
fn read_number(cell: Str) -> Number? {
  if cell.is_empty() { return none }
  Number.read(cell) else fail Damaged {}
}

// Returns none if both cells are blank.
fn read_reading(amplitude_cell: Str, phase_cell: Str) -> Reading? {
  match (read_number(amplitude_cell), read_number(phase_cell)) {
    (none, none) => none
    (some(number), some(phase)) => {
      amplitude = Amplitude.of(number) else fail Damaged {}
      Reading { amplitude, phase }
    }
    else => fail Damaged {}
  }
}

// The cell that a row has under one of the CSV's headings. The claims find it by the heading's
// text, so that they check the code's choice of `Column`.
spec fn under(cells: [Text], heading: Str) -> Text? { cells.get(try csv_header.find(heading)) }

fn cell_in(cells: [Text], column: Column) -> Str {
  require cells.size >= csv_header.size

  cells[Int(column)]
}

// Returns none if no finding has this status and these words.
fn find_reason(status: Str, words: Str) -> Reason? {
  Reason.all.first_where(reason => reason.words == words and reason.status.name == status)
}

fn read_verdict(cells: [Text]) -> Verdict {
  require cells.size >= csv_header.size
  claim if succeeds {
    under(cells, "status") == result.status.name and under(cells, "reason") == result.reason
  }

  reason = find_reason(cell_in(cells, :status), cell_in(cells, :reason)) else fail Damaged {}
  sides = reason.sides else fail Damaged {}
  baseline = read_reading(cell_in(cells, :baseline_amplitude), cell_in(cells, :baseline_phase))
  reading = read_reading(cell_in(cells, :tonight_amplitude), cell_in(cells, :tonight_phase))
  ratio = read_number(cell_in(cells, :amplitude_ratio))
  phase_change = read_number(cell_in(cells, :phase_change))

  // Even a row that was compared has no ratio if the baseline's amplitude was 0.
  is_whole = (baseline is not none) == (sides is :both | :baseline)
    and (reading is not none) == (sides is :both | :tonight)
    and (phase_change is not none) == (sides is :both)
    and (ratio is none or sides is :both)
  if not is_whole { fail Damaged {} }

  Verdict { status: reason.status, reason: reason.words, reading }
}

// Whether a row that has been read gives this element this status and reason.
spec fn was_written(element: Text, verdict: Verdict) -> Bool {
  any csv.Reader.next(read) returned true {
    under(read.row, "element") is some(name)
      and csv.unescape_formula(name) == element
      and under(read.row, "status") == verdict.status.name
      and under(read.row, "reason") == verdict.reason
  }
}

// Fails if no run could have written this CSV.
pub fn parse(text: Str) -> Verdicts {
  claim before csv.reader(given, _) { given == text }
  claim if succeeds {
    every element, verdict in result { was_written(element, verdict) }
  }

  // Without its last line break, a file may have been cut off in its last cell.
  if not text.ends_with("\n") { fail Damaged {} }

  var reader = csv.reader(text, ',')
  if not reader.next() { fail Damaged {} }
  if reader.row != csv_header and reader.row != csv_header + [change_heading] { fail Damaged {} }
  width = reader.row.size

  var verdicts = Verdicts()
  while reader.next() {
    if reader.row.size != width { fail Damaged {} }

    element = csv.unescape_formula(cell_in(reader.row, :element))
    if element.is_blank() or element.has('\n') or element.has('\r') or verdicts.has(element) {
      fail Damaged {}
    }

    verdicts[element] = read_verdict(reader.row)
  }

  verdicts
}
