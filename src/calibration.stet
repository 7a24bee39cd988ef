// Reads a calibration file: CSV with the columns element, amplitude and phase.
import csv
import ./drift { Amplitude, Reading }
import ./number { Number }

// Each element's reading, in the file's order.
pub type Calibration = Map<Text, Reading>

pub table Problem  | message: Str {
  missing_column   | "the header has to name the columns element, amplitude and phase"
  blank_element    | "the element has no name"
  repeated_element | "this element is on an earlier line too"
  bad_amplitude    | "the amplitude must be a number that's 0 or more (linear, not dB)"
  bad_phase        | "the phase must be a number of degrees"
}

pub data InvalidLine { line: Size, problem: Problem }

InvalidLine is Shown {
  fn text(self) -> Text { "line {@line}: {@problem.message}" }
}

data Columns { element: Size, amplitude: Size, phase: Size }

fn find_columns(names: [Text]) -> Columns? {
  Columns {
    element: try names.find("element"),
    amplitude: try names.find("amplitude"),
    phase: try names.find("phase"),
  }
}

fn add_row(edit calibration: Calibration, cells: [Text], columns: Columns) {
  element = cells[columns.element].trim()
  if element.is_empty() { fail Problem.blank_element }
  if calibration.has(element) { fail Problem.repeated_element }

  number = Number.read(cells[columns.amplitude].trim()) else fail Problem.bad_amplitude
  amplitude = Amplitude.of(number) else fail Problem.bad_amplitude
  phase = Number.read(cells[columns.phase].trim()) else fail Problem.bad_phase
  calibration[element] = Reading { amplitude, phase }
}

pub fn parse(text: Str) -> Calibration {
  var reader = csv.named_reader(text, ',')
  reader.rename_columns(name => name.trim().lower_ascii())
  columns = find_columns(reader.names)
    else fail InvalidLine { line: reader.line, problem: :missing_column }

  var calibration = Calibration()
  while reader.next() {
    // A spreadsheet saves a blank row as a line of commas.
    if reader.row.all(cell => cell.is_blank()) { continue }
    add_row(edit calibration, reader.row, columns) catch problem {
      fail InvalidLine { line: reader.line, problem }
    }
  }

  calibration
}
