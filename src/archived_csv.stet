// Reads back what an archived CSV says about each element.
import csv
import ./drift { Amplitude, Reading }
import ./number { Number }
import ./wording { Status, change_heading, csv_header }

// An element's status and reason as they were written, and its reading on that report's night.
pub data Verdict { status: Status, reason: Text, reading: Reading? }

// Each element's verdict, in the CSV's order.
pub type Verdicts = Map<Text, Verdict>

data Damaged {}

// Which of its two files a row has the numbers from.
type Sides = both | baseline | tonight | neither

// These are all the statuses and reasons that a run writes.
table sides_of(status: Status, reason: Str) -> Sides? {
  :ok      | "" => :both
  :flagged | "phase" or "amplitude" or "phase and amplitude" => :both
  :missing | "not in tonight's file" or "no usable reading in tonight's file" => :baseline
  :missing | "not in the baseline" or "no usable reading in the baseline" => :tonight
  :missing | "not in the baseline and no usable reading in tonight's file" => :neither
  :missing | "no usable reading in the baseline and not in tonight's file" => :neither
  :missing | "no usable reading in the baseline and no usable reading in tonight's file" => :neither
  _        | _  => none
}

// Returns none for a blank cell.
fn read_number(cell: Str) -> Number? {
  if cell.is_empty() { return none }
  Number.read(cell) else fail Damaged {}
}

// Returns none if both cells are blank.
fn read_reading(amplitude_cell: Str, phase_cell: Str) -> Reading? {
  match (read_number(amplitude_cell), read_number(phase_cell)) {
    (none, none) => none
    (some(number), some(phase)) => {
      amplitude = Amplitude.of(number) else fail Damaged {}
      Reading { amplitude, phase }
    }
    else => fail Damaged {}
  }
}

// The cells are in the order of `csv_header`.
fn read_verdict(cells: [Text]) -> Verdict {
  require cells.size >= csv_header.size
  claim if succeeds { result.status.name == cells[1] and result.reason == cells[2] }

  status = Status.from_name(cells[1]) else fail Damaged {}
  sides = sides_of(status, cells[2]) else fail Damaged {}
  baseline = read_reading(cells[3], cells[6])
  reading = read_reading(cells[4], cells[7])
  ratio = read_number(cells[5])
  phase_change = read_number(cells[8])

  // Even a row that was compared has no ratio if the baseline's amplitude was 0.
  is_whole = (baseline is not none) == (sides is :both | :baseline)
    and (reading is not none) == (sides is :both | :tonight)
    and (phase_change is not none) == (sides is :both)
    and (ratio is none or sides is :both)
  if not is_whole { fail Damaged {} }

  Verdict { status, reason: cells[2], reading }
}

// Whether a row that has been read gives this element this status and reason.
spec fn was_written(element: Text, verdict: Verdict) -> Bool {
  any csv.Reader.next(read) returned true {
    read.row.size > 2
      and csv.unescape_formula(read.row[0]) == element
      and read.row[1] == verdict.status.name
      and read.row[2] == verdict.reason
  }
}

// Fails if no run could have written this CSV.
pub fn parse(text: Str) -> Verdicts {
  claim before csv.reader(given, _) { given == text }
  claim if succeeds {
    every element, verdict in result { was_written(element, verdict) }
  }

  // Without its last line break, a file may have been cut off in its last cell.
  if not text.ends_with("\n") { fail Damaged {} }

  var reader = csv.reader(text, ',')
  if not reader.next() { fail Damaged {} }
  if reader.row != csv_header and reader.row != csv_header + [change_heading] { fail Damaged {} }
  width = reader.row.size

  var verdicts = Verdicts()
  while reader.next() {
    if reader.row.size != width { fail Damaged {} }

    element = csv.unescape_formula(reader.row[0])
    if element.is_blank() or element.has('\n') or element.has('\r') or verdicts.has(element) {
      fail Damaged {}
    }

    verdicts[element] = read_verdict(reader.row)
  }

  verdicts
}
