import ../samples { baseline_rows, expected_csv, lost, rows_for, tonight_rows }

test "the CSV shows every kind of row" {
  expect write_csv(rows_for(baseline_rows, tonight_rows)) == expected_csv
}

test "a name can't run as a formula" { expect write_csv([lost("=A1")]).contains("'=A1") }

fn name_in_csv(element: Str) -> Text { csv.rows(write_csv([lost(element)]), ',')[1][0] }

// README.md says where the guard against formulas adds a '.
test name_in_csv {
  "(3,-2)" => "(3,'-2)"
  "R1;+X"  => "R1;'+X"
  "A\t=B"  => "A\t'=B"
  "@A,@B"  => "'@A,'@B"
  "3,-2"   => "3,-2"
  "(-3,2)" => "(-3,2)"
  "A=B-C"  => "A=B-C"
}

test "any name fills just one cell of one row" (element: Text) {
  [_, cells] = csv.rows(write_csv([lost(element)]), ',') else panic("there's a header and a row")
  expect cells.size == csv_header.size
  expect csv.unescape_formula(cells[0]) == element
}
