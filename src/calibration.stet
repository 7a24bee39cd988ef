// Reads a calibration file: CSV with the columns element, amplitude and phase.
import csv
import ./drift { Amplitude, Reading }
import ./number { Number }

// Each element's reading, in the file's order.
pub type Calibration = Map<Text, Reading>

pub table Problem  | message: Str {
  missing_column   | "the header has to name the columns element, amplitude and phase"
  blank_element    | "the element has no name"
  repeated_element | "this element is on an earlier line too"
  bad_amplitude    | "the amplitude must be a number that's 0 or more (linear, not dB)"
  bad_phase        | "the phase must be a number of degrees"
}

pub data InvalidLine { line: Size, problem: Problem }

InvalidLine is Shown {
  fn text(self) -> Text { "line {@line}: {@problem.message}" }
}

// Where each value is in a row, and how many cells a row has.
data Columns { element: Size, amplitude: Size, phase: Size, count: Size }

fn find_column(names: [Text], name: Str, line: Size) -> Size {
  if names.count(each => each == name) > 1 { fail csv.ParseError { line, kind: :duplicate_column } }
  names.find(name) else fail InvalidLine { line, problem: :missing_column }
}

fn find_columns(header: [Text], line: Size) -> Columns {
  names = header.map(name => name.trim().lower_ascii())
  Columns {
    element: find_column(names, "element", line),
    amplitude: find_column(names, "amplitude", line),
    phase: find_column(names, "phase", line),
    count: names.size,
  }
}

fn add_row(edit calibration: Calibration, cells: [Text], columns: Columns) {
  element = cells[columns.element].trim()
  if element.is_empty() { fail Problem.blank_element }
  if calibration.has(element) { fail Problem.repeated_element }

  number = Number.read(cells[columns.amplitude].trim()) else fail Problem.bad_amplitude
  amplitude = Amplitude.of(number) else fail Problem.bad_amplitude
  phase = Number.read(cells[columns.phase].trim()) else fail Problem.bad_phase
  calibration[element] = Reading { amplitude, phase }
}

// Moves to the next row that isn't blank. A spreadsheet saves a blank row as a line of commas.
fn next_filled_row(edit reader: csv.Reader) -> Bool {
  while reader.next() {
    if not reader.row.all(cell => cell.is_blank()) { return true }
  }

  false
}

fn parse_strict(text: Str) -> Calibration {
  var reader = csv.reader(text, ',')
  if not next_filled_row(edit reader) { fail InvalidLine { line: 1, problem: :missing_column } }
  columns = find_columns(reader.row, reader.line)

  var calibration = Calibration()
  while next_filled_row(edit reader) {
    line = reader.line
    if reader.row.size != columns.count { fail csv.ParseError { line, kind: :wrong_cell_count } }
    add_row(edit calibration, reader.row, columns) catch problem {
      fail InvalidLine { line, problem }
    }
  }

  calibration
}

pub fn parse(text: Str) -> Calibration {
  parse_strict(csv.repair(text, ',', csv.Leniency { trim_around_quotes: true }))
}
