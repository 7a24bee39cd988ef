import ./comparison { Finding, Row }
import ./report/csv_file { write_csv }
import ./samples { expected_csv, reading }

const header = "{csv_header.join(",")}\r\n"

test "reads each status, reason and reading as it was written" {
  verdicts = parse(expected_csv)
  expect verdicts.keys() == ["A1", "A2", "A3", "A4", "A5", "B1"]
  expect verdicts.values() == [
    Verdict { status: :ok, reason: "", reading: reading("1.02", "1.5") },
    Verdict { status: :flagged, reason: "phase", reading: reading("0.98", "-172") },
    Verdict { status: :flagged, reason: "amplitude", reading: reading("0.3", "21") },
    Verdict { status: :missing, reason: "not in tonight's file", reading: none },
    Verdict { status: :flagged, reason: "phase and amplitude", reading: reading("1", "0") },
    Verdict { status: :missing, reason: "not in the baseline", reading: reading("1.05", "90") },
  ]
}

test "the change column makes no difference" {
  with_column = "{header.trim_end()},change\r\nA1,flagged,phase,1,1,1,10,30,20,new\r\n"
  expect parse(with_column) == parse("{header}A1,flagged,phase,1,1,1,10,30,20\r\n")
}

test "a report may have no rows" { expect parse(header).is_empty() }

fn is_damaged(text: Str) -> Bool {
  _ = parse(text) catch _ { return true }
  false
}

test "a CSV without its header is damaged" {
  expect is_damaged(each("", "\r\n", "element,amplitude,phase\n", "A1,ok,,1,1,1,0,0,0\r\n"))
  expect is_damaged("{header.trim_end()},note\r\n")
}

test "one row that no run writes damages the whole CSV" {
  row = each(
    "A2,ok",
    "A2,ok,,1,1,1,0,0,0,new",
    "A1,ok,,1,1,1,0,0,0",
    ",ok,,1,1,1,0,0,0",
    "\"A2\r\nA3\",ok,,1,1,1,0,0,0",
    "\"A2,ok,,1,1,1,0,0,0",
    "A2,fine,,1,1,1,0,0,0",
    "A2,ok,phase,1,1,1,0,0,0",
    "A2,flagged,,1,1,1,0,0,0",
    "A2,flagged,not in the baseline,1,1,1,0,0,0",
    "A2,flagged,phase,1,,,0,,",
    "A2,flagged,phase,1,1,1,0,,9",
    "A2,flagged,phase,1,-1,1,0,9,9",
    "A2,flagged,phase,1,1,1,0,NaN,9",
    "A2,flagged,phase,x,1,1,0,9,9",
    "A2,flagged,phase,1,1,x,0,9,9",
    "A2,flagged,phase,1,1,1,0,9,",
    "A2,missing,not in tonight's file,1,1,,0,0,",
    "A2,missing,not in tonight's file,1,,1,0,,",
    "A2,missing,not in the baseline and not in tonight's file,,,,,,",
  )

  expect is_damaged("{header}A1,flagged,phase,1,1,1,10,30,20\r\n{row}\r\n")
}

test "a CSV that's cut off within a row is damaged" {
  start = expected_csv[..each(0..expected_csv.size)]
  expect is_damaged(start) == not start.ends_with("\n")
}

// These matter to a CSV, or to its guard against formulas.
table Piece | text: Str {
  guard     | "'"
  equals    | "="
  plus      | "+"
  minus     | "-"
  at        | "@"
  comma     | ","
  semicolon | ";"
  tab       | "\t"
  quote     | "\""
  space     | " "
  digit     | "1"
  letter    | "é"
  zero_byte | "\u{0}"
}

data WrittenRow { name: List<Piece>, finding: Finding }

test "whatever a run writes is read back" (written: [WrittenRow]) {
  var findings = Map<Text, Finding>()
  for row in written {
    name = row.name.map(piece => piece.text).join("")
    if name.is_blank() or row.finding is :missing_from_both(:absent, :absent) { continue }
    findings[name] = row.finding
  }

  rows = findings.map((element, finding) => Row { element, finding })
  verdicts = parse(write_csv(rows))
  expect verdicts.keys() == findings.keys()
  for element, finding in findings {
    expect verdicts.get(element) == Verdict {
      status: wording.status(finding),
      reason: wording.reason(finding),
      reading: finding.tonight(),
    }
  }
}
