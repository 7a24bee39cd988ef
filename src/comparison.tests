import ./samples { number, reading, usual_limits }

test "each element of either file gets one row" {
  lost = reading("1", "10")
  added = reading("2", "20")
  was = reading("1", "358")
  now = reading("1", "4")
  baseline: Calibration = Map.of_pairs([("lost", Entry.usable(lost)), ("kept", :usable(was))])
  tonight: Calibration = Map.of_pairs([("added", Entry.usable(added)), ("kept", :usable(now))])

  turned = Drift {
    phase_change: number("6"),
    is_phase_past_limit: true,
    is_ratio_past_limit: false,
  }

  expect compare(baseline, tonight, usual_limits()) == [
    Row { element: "lost", finding: :missing_tonight(lost, :absent) },
    Row { element: "kept", finding: :compared(was, now, turned) },
    Row { element: "added", finding: :missing_from_baseline(:absent, added) },
  ]
}

test "two empty files have no rows" { expect compare(Map(), Map(), usual_limits()).is_empty() }
