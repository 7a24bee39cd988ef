import ./samples { reading }

const header = "element,amplitude,phase\n"

fn usable(amplitude: Str, phase: Str) -> Entry { :usable(reading(amplitude, phase)) }

test "reads each element, in the file's order" {
  calibration = parse("{header}B,1.5,-170\nA,2e-3,400.25\n")
  expect calibration.keys() == ["B", "A"]
  expect calibration.get("B") == usable("1.5", "-170")
  expect calibration.get("A") == usable("0.002", "400.25")
}

test "reads what a spreadsheet saves" {
  text = "\u{feff}Phase, Note, Element, Amplitude\r\n 10 ,\"new, spare\", A1 , 2\r\n,,,\r\n\r\n"
  expect parse(text) == Map.of_pairs([("A1", usable("2", "10"))])
}

test "a file may have no elements" { expect parse(header).is_empty() }

test "a file needs its header" {
  expect parse(each("", "A,1,0\n", "element,amplitude\n")) fails InvalidLine {
    line: 1,
    problem: :missing_column,
  }
}

test "a column can't be named twice" {
  expect parse("element,amplitude,phase,Phase\n") fails csv.ParseError { .. }
}

test "a bad row is refused with its line" {
  start = "{header}A,1,0\n\n"
  expect parse("{start} ,1,0") fails InvalidLine { line: 4, problem: :blank_element }
  expect parse("{start}A ,1,0") fails InvalidLine { line: 4, problem: :repeated_element }
  expect parse("{start}B,-3,{each("0", "", "NaN")}") fails InvalidLine {
    line: 4,
    problem: :bad_amplitude,
  }

  expect parse("{start}B,{each("1", "1,5,0")}") fails csv.ParseError {
    line: 4,
    kind: :wrong_cell_count,
  }
}

test "a reading is unusable if either value isn't a number" {
  junk = each("", " ", "NaN", "inf", "-inf", "n/a")
  numbers = each("{junk},0", "1,{junk}", "{junk},{junk}")
  expect parse("{header}A,{numbers}\n").get("A") == Entry.unusable
}

test "a blank row is ignored, whatever its width and wherever it is" {
  blank = each("  ", "\t", ",", ",,,,", `"", `)
  expect parse("{blank}\n{header}A,1,0\n{blank}\nB,1,0\n{blank}").keys() == ["A", "B"]
}

test "other columns are ignored, even if two have the same name" {
  expect parse("note,element,amplitude,phase,Note\nx,A,1,0,y\n").get("A") == usable("1", "0")
}

test "spaces around a quoted cell are ignored" {
  expect parse(header + ` "A, spare" , "1" ,0`).get("A, spare") == usable("1", "0")
}

test "any kind of space around a cell is ignored" {
  space = each("\t", "\u{a0}", "\u{2009}", "\u{3000}")
  expect parse("{header}{space}A 1{space},1,0\n").keys() == ["A 1"]

  cells: [Str] = ["element", "amplitude", "phase", "A", "1", "0"]
  padded = cells.map(cell => "{space}{cell}{space}")
  expect parse("{padded[..3].join(",")}\n{padded[3..].join(",")}").get("A") == usable("1", "0")
}

test "an invisible name is no name" {
  expect parse("{header}{each("\u{a0}", "\u{200b}")},1,0") fails InvalidLine {
    line: 2,
    problem: :blank_element,
  }
}

test "a cell can't span lines, even in the header, an unused column or a blank row" {
  line_break = each("\n", "\r\n", "\r")
  expect parse("element,amplitude,\"phase{line_break}\"\n") fails InvalidLine {
    line: 1,
    problem: :multiline_cell,
  }

  start = "element,amplitude,phase,note\nA,1,0,\n\n"
  (before, after) = each(("", ",1,0,"), ("B,", ",0,"), ("B,1,0,", ""), ("", ",,,"))
  cell = "\"{line_break}\""
  expect parse("{start}{before}{cell}{after}\n") fails InvalidLine {
    line: 4,
    problem: :multiline_cell,
  }
}

test "a ditto mark is blamed, and not the quoted note that it runs into" {
  text = "element,amplitude,phase,note\nA,1,0,\"\nB,1,0,\"new, spare\"\n"
  expect parse(text) fails InvalidLine { line: 2, problem: :multiline_cell }
}

// What someone may type in a column of notes, and whether that's a whole cell.
table Note     | text: Str      | is_whole: Bool {
  blank        | ""             | true
  plain        | "new cable"    | true
  quoted       | `"new, spare"` | true
  quoted_ditto | `""""`         | true
  ditto        | `"`            | false
  spaced_ditto | ` " `          | false
  opening      | `"see`         | false
  closing      | `6 ft 2"`      | false
}

fn refused_line(text: Str) -> Size? {
  _ = parse(text) catch e {
    return match e {
      InvalidLine(invalid) => invalid.line
      csv.ParseError(invalid) => invalid.line
    }
  }

  none
}

test "each line is an element, or the file is refused at the first line that isn't" (
  heading: Note,
  notes: [Note],
  is_note_first: Bool,
  is_crlf: Bool,
) {
  names = List.filled_by(notes.size, index => "E{index}")
  lines: List<Text> = ["element,amplitude,phase"] + names.map(name => "{name},1,0")
  column: List<Note> = [heading] + notes
  var text = ""
  for at, note in column {
    text.add(if is_note_first { "{note.text},{lines[at]}" } else { "{lines[at]},{note.text}" })
    text.add(if is_crlf { "\r\n" } else { "\n" })
  }

  match column.find_where(note => not note.is_whole) {
    some(at) => expect refused_line(text) == at + 1
    none => expect parse(text).keys() == names
  }
}
