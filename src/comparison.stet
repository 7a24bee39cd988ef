// Pairs up the elements of two calibrations.
import ./calibration { Calibration }
import ./drift { Drift, Limits, Reading }

pub type Finding =
  | compared(baseline: Reading, tonight: Reading, drift: Drift)
  | missing_tonight(baseline: Reading)
  | missing_from_baseline(tonight: Reading)

pub data Row { element: Text, finding: Finding }

// Whether the row says what the two calibrations have for its element.
spec fn is_right(row: Row, baseline: Calibration, tonight: Calibration, limits: Limits) -> Bool {
  match row.finding {
    :compared(was, now, measured) => baseline.get(row.element) == was
      and tonight.get(row.element) == now
      and drift.is_right(measured, was, now, limits)
    :missing_tonight(was) => baseline.get(row.element) == was and not tonight.has(row.element)
    :missing_from_baseline(now) => tonight.get(row.element) == now and not baseline.has(row.element)
  }
}

// Lists the baseline's elements in its order, and then those that only tonight's file has.
pub fn compare(baseline: Calibration, tonight: Calibration, limits: Limits) -> List<Row> {
  claim every element: Text {
    result.count(row => row.element == element)
      == if baseline.has(element) or tonight.has(element) { 1 } else { 0 }
  }

  claim every row in result { is_right(row, baseline, tonight, limits) }

  var rows = List<Row>()
  for element, was in baseline {
    invariant every name: Text {
      rows.count(row => row.element == name)
        == if baseline.has(name) and not _rest.has(name) { 1 } else { 0 }
    }

    finding: Finding = match tonight.get(element) {
      some(now) => :compared(was, now, drift.measure(was, now, limits))
      none => :missing_tonight(was)
    }

    rows.push(Row { element, finding })
  }

  for element, now in tonight {
    invariant every name: Text {
      rows.count(row => row.element == name)
        == if baseline.has(name) or (tonight.has(name) and not _rest.has(name)) { 1 } else { 0 }
    }

    if not baseline.has(element) {
      rows.push(Row { element, finding: :missing_from_baseline(now) })
    }
  }

  rows
}
