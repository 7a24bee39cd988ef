// Pairs up the elements of two calibrations.
import ./calibration { Calibration, Entry }
import ./drift { Drift, Limits, Reading }

// Why a file has no reading to compare.
pub type Gap = absent | unusable

pub type Finding =
  | compared(baseline: Reading, tonight: Reading, drift: Drift)
  | missing_tonight(baseline: Reading, tonight: Gap)
  | missing_from_baseline(baseline: Gap, tonight: Reading)
  | missing_from_both(baseline: Gap, tonight: Gap)

// Returns tonight's reading, if there's a usable one.
pub fn Finding.tonight(self) -> Reading? {
  match self {
    :compared(_, now, _) | :missing_from_baseline(_, now) => now
    :missing_tonight(_, _) | :missing_from_both(_, _) => none
  }
}

pub data Row { element: Text, finding: Finding }

spec fn is_reading(entry: Entry?, reading: Reading) -> Bool {
  entry is some(:usable(given)) and given == reading
}

spec fn is_gap(entry: Entry?, gap: Gap) -> Bool {
  match gap {
    :absent => entry is none
    :unusable => entry is some(:unusable)
  }
}

// Whether the row says what the two calibrations have for its element.
spec fn is_right(row: Row, baseline: Calibration, tonight: Calibration, limits: Limits) -> Bool {
  before = baseline.get(row.element)
  after = tonight.get(row.element)
  match row.finding {
    :compared(was, now, measured) => is_reading(before, was)
      and is_reading(after, now)
      and drift.is_right(measured, was, now, limits)
    :missing_tonight(was, gap) => is_reading(before, was) and is_gap(after, gap)
    :missing_from_baseline(gap, now) => is_gap(before, gap) and is_reading(after, now)
    :missing_from_both(first, second) => is_gap(before, first) and is_gap(after, second)
  }
}

// Why an entry that isn't usable can't be compared.
fn gap_in(entry: Entry?) -> Gap {
  if entry is none { :absent } else { :unusable }
}

fn assess(baseline: Entry?, tonight: Entry?, limits: Limits) -> Finding {
  match (baseline, tonight) {
    (some(:usable(was)), some(:usable(now))) => :compared(was, now, drift.measure(was, now, limits))
    (some(:usable(was)), _) => :missing_tonight(was, gap_in(tonight))
    (_, some(:usable(now))) => :missing_from_baseline(gap_in(baseline), now)
    else => :missing_from_both(gap_in(baseline), gap_in(tonight))
  }
}

// Lists the baseline's elements in its order, and then those that only tonight's file has.
pub fn compare(baseline: Calibration, tonight: Calibration, limits: Limits) -> List<Row> {
  claim every element: Text {
    result.count(row => row.element == element)
      == if baseline.has(element) or tonight.has(element) { 1 } else { 0 }
  }

  claim every row in result { is_right(row, baseline, tonight, limits) }

  // An unusable reading is never compared.
  claim every row in result {
    if row.finding is :compared(_, _, _) {
      baseline.get(row.element) is some(:usable(_)) and tonight.get(row.element) is some(:usable(_))
    }
  }

  var rows = List<Row>()
  for element, was in baseline {
    invariant every name: Text {
      rows.count(row => row.element == name)
        == if baseline.has(name) and not _rest.has(name) { 1 } else { 0 }
    }

    rows.push(Row { element, finding: assess(was, tonight.get(element), limits) })
  }

  for element, now in tonight {
    // All of the baseline's elements have their row, and so do tonight's so far.
    invariant every name: Text {
      rows.count(row => row.element == name)
        == if baseline.has(name) or (tonight.has(name) and not _rest.has(name)) { 1 } else { 0 }
    }

    if not baseline.has(element) {
      rows.push(Row { element, finding: assess(none, now, limits) })
    }
  }

  rows
}
