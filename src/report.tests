import ./calibration
import ./samples {
  baseline_file, expected_csv, expected_summary, reading, tonight_file, usual_limits,
}

fn rows_for(baseline: Str, tonight: Str) -> List<Row> {
  comparison.compare(calibration.parse(baseline), calibration.parse(tonight), usual_limits())
}

test "the CSV shows every kind of row" {
  expect write_csv(rows_for(baseline_file, tonight_file)) == expected_csv
}

fn lost(element: Str) -> Row {
  Row { element, finding: :missing_tonight(reading("1", "-5")) }
}

test "a name can't run as a formula" { expect write_csv([lost("=A1")]).contains("'=A1") }

test "any name fills just one cell of one row" (element: Text) {
  [_, cells] = csv.rows(write_csv([lost(element)]), ',') else panic("there's a header and a row")
  expect cells.size == csv_header.size
  expect csv.unescape_formula(cells[0]) == element
}

fn summary_for(baseline: Str, tonight: Str) -> Text {
  at = time.parse("2027-01-07T03:00:00Z") else panic("that's a time")
  run = Run {
    at,
    baseline_name: "baseline.csv",
    tonight_name: "tonight.csv",
    limits: usual_limits(),
  }

  write(rows_for(baseline, tonight), run).summary
}

test "the summary lists the flagged and the missing" {
  expect summary_for(baseline_file, tonight_file) == expected_summary
}

test "a quiet night's summary has no lists" {
  summary = summary_for(baseline_file, baseline_file)
  expect summary.starts_with("Calibration drift 2027-01-07: 0 flagged, 0 missing, 5 ok\n")
  expect summary.ends_with("up or down\n")
}

test "a name can't add lines or terminal codes to the summary" {
  expect list_missing([lost("A\n\u{1b}[2J")]) == "A\u{fffd}\u{fffd}[2J  not in tonight's file\n"
}
