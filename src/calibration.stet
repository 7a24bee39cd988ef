// Reads a calibration file: CSV with the columns element, amplitude and phase.
import csv
import unicode
import ./drift { Amplitude, Reading }
import ./number { Number }

// A reading is unusable if its amplitude or its phase isn't a number, as a dead element's may not
// be.
pub type Entry = usable(Reading) | unusable

// Each element's entry, in the file's order.
pub type Calibration = Map<Text, Entry>

pub table Problem  | message: Str {
  missing_column   | "the header has to name the columns element, amplitude and phase"
  multiline_cell   | "a cell can't span lines (look for a lone \", such as a ditto mark)"
  blank_element    | "the element has no name"
  repeated_element | "this element is on an earlier line too"
  bad_amplitude    | "the amplitude must be a number that's 0 or more (linear, not dB)"
}

pub data InvalidLine { line: Size, problem: Problem }

InvalidLine is Shown {
  fn text(self) -> Text { "line {@line}: {@problem.message}" }
}

// Where each value is in a row, and how many cells a row has.
data Columns { element: Size, amplitude: Size, phase: Size, count: Size }

fn find_column(names: [Text], name: Str, line: Size) -> Size {
  if names.count(each => each == name) > 1 { fail csv.ParseError { line, kind: :duplicate_column } }
  names.find(name) else fail InvalidLine { line, problem: :missing_column }
}

spec fn is_headed(header: [Text], column: Int, name: Str) -> Bool {
  header.get(column) is some(heading) and unicode.trim(heading).lower_ascii() == name
}

fn find_columns(header: [Text], line: Size) -> Columns {
  claim if succeeds {
    is_headed(header, result.element, "element")
      and is_headed(header, result.amplitude, "amplitude")
      and is_headed(header, result.phase, "phase")
  }

  names = header.map(name => unicode.trim(name).lower_ascii())
  Columns {
    element: find_column(names, "element", line),
    amplitude: find_column(names, "amplitude", line),
    phase: find_column(names, "phase", line),
    count: names.size,
  }
}

// Whether the entry has the numbers in these two cells, or is unusable because one has none.
spec fn is_entry_for(entry: Entry, amplitude_cell: Str, phase_cell: Str) -> Bool {
  amplitude = Number.read(unicode.trim(amplitude_cell))
  phase = Number.read(unicode.trim(phase_cell))
  match entry {
    :usable(reading) => amplitude == reading.amplitude and phase == reading.phase
    :unusable => amplitude is none or phase is none
  }
}

// Whether the calibration has this row's element, with the entry that the row gives it.
spec fn has_row(calibration: Calibration, cells: [Text], columns: Columns) -> Bool {
  columns.element < cells.size
    and columns.amplitude < cells.size
    and columns.phase < cells.size
    and calibration.get(unicode.trim(cells[columns.element])) is some(entry)
    and is_entry_for(entry, cells[columns.amplitude], cells[columns.phase])
}

fn read_entry(amplitude_cell: Str, phase_cell: Str) -> Entry {
  claim if succeeds { is_entry_for(result, amplitude_cell, phase_cell) }

  // A negative amplitude is refused whatever the phase is, and nothing else is.
  claim fails == (Number.read(unicode.trim(amplitude_cell)) is some(given) and given.value() < 0)

  number = Number.read(unicode.trim(amplitude_cell)) else return :unusable
  amplitude = Amplitude.of(number) else fail Problem.bad_amplitude
  phase = Number.read(unicode.trim(phase_cell)) else return :unusable
  :usable(Reading { amplitude, phase })
}

fn add_row(edit calibration: Calibration, cells: [Text], columns: Columns) {
  claim if succeeds {
    has_row(calibration, cells, columns) and calibration.size == old calibration.size + 1
  }

  claim every element, entry in old calibration { calibration.get(element) == entry }

  element = unicode.trim(cells[columns.element])
  if element.is_blank() { fail Problem.blank_element }
  if calibration.has(element) { fail Problem.repeated_element }

  calibration[element] = read_entry(cells[columns.amplitude], cells[columns.phase])
}

spec fn is_one_line(cells: [Text]) -> Bool {
  every cell in cells { not cell.has('\n') and not cell.has('\r') }
}

// Moves to the next row, which has to be one line. Otherwise two stray quotes would make one cell
// of all the rows between them.
fn next_row(edit reader: csv.Reader) -> Bool {
  found = reader.next() catch e {
    // If the row went wrong on a later line, the fault to mend is the quote that carried it there.
    if e.line > reader.line {
      fail InvalidLine { line: reader.line, problem: :multiline_cell }
    }

    fail e
  }

  if found and reader.row.any(cell => cell.has('\n') or cell.has('\r')) {
    fail InvalidLine { line: reader.line, problem: :multiline_cell }
  }

  found
}

// Moves to the next row that isn't blank. A spreadsheet saves a blank row as a line of commas.
fn next_filled_row(edit reader: csv.Reader) -> Bool {
  // It skips exactly the blank rows, and only returns false at the end of the file.
  claim before csv.Reader.next(read) {
    csv.Reader.next never called or every cell in read.row { cell.is_blank() }
  }

  claim if succeeds { last csv.Reader.next returned result }
  claim if succeeds and result {
    any cell in reader.row { not cell.is_blank() }
  }

  // No row that it returns or skips can hide another line of the file in one of its cells.
  claim if succeeds {
    every csv.Reader.next(read) returned found { not found or is_one_line(read.row) }
  }

  while next_row(edit reader) {
    if not reader.row.all(cell => cell.is_blank()) { return true }
  }

  false
}

// Whether the calibration has every row that has been added so far.
spec fn has_added_rows(calibration: Calibration) -> Bool {
  every add_row(_, cells, columns) returned _ { has_row(calibration, cells, columns) }
}

fn parse_strict(text: Str) -> Calibration {
  // It reads the whole text, and can't step over a row.
  claim before csv.reader(given, _) { given == text }
  claim never uses csv.Reader.next except [next_filled_row]

  // The first filled row is the header, and it says where every other row's values are.
  claim before find_columns(header, _) {
    next_filled_row.calls.size == 1
      and last next_filled_row(read) returned true
      and header == read.row
  }

  claim before add_row(_, _, used) { find_columns returned used }

  // Each filled row after the header becomes one element, and is still there at the end.
  claim before add_row(_, cells, _) {
    last next_filled_row(read) returned true and cells == read.row
  }

  claim if succeeds { last next_filled_row returned false }
  claim if succeeds {
    result.size == next_filled_row.calls.size - 2 and has_added_rows(result)
  }

  var reader = csv.reader(text, ',')
  if not next_filled_row(edit reader) { fail InvalidLine { line: 1, problem: :missing_column } }
  columns = find_columns(reader.row, reader.line)

  var calibration = Calibration()
  while next_filled_row(edit reader) {
    invariant calibration.size == next_filled_row.calls.size - 1

    line = reader.line
    if reader.row.size != columns.count { fail csv.ParseError { line, kind: :wrong_cell_count } }
    add_row(edit calibration, reader.row, columns) catch problem {
      fail InvalidLine { line, problem }
    }
  }

  calibration
}

pub fn parse(text: Str) -> Calibration {
  // The whole text is repaired and then parsed, and nothing is changed afterward.
  claim before csv.repair(given, _, _) { given == text }
  claim before parse_strict(strict) {
    any csv.repair(_, _, _) returned repaired { strict == repaired }
  }

  claim if succeeds {
    any parse_strict(_) returned parsed { identical(parsed, result) }
  }

  parse_strict(csv.repair(text, ',', csv.Leniency { trim_around_quotes: true }))
}
