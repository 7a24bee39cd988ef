import ./samples { rows_for, usual_limits }

fn verdicts_of(rows: Str) -> Verdicts {
  archived_csv.parse("{wording.csv_header.join(",")}\n{rows}\n")
}

// Each argument is a file's rows, without its header.
fn changes_for(
  baseline: Str,
  tonight: Str,
  earlier_rows: Str,
  latest_rows: Str? = none,
) -> Changes {
  rows = rows_for(baseline, tonight)
  earlier = verdicts_of(earlier_rows)
  latest = if latest_rows is some(given) { verdicts_of(given) } else { none }
  since(PastReports { source: :readable("then"), earlier, latest }, rows, usual_limits())
}

// The element's baseline has an amplitude of 1 and a phase of 0.
fn change_for(tonight: Str, earlier_row: Str, latest_row: Str? = none) -> Change? {
  notes = changes_for("A,1,0", tonight, earlier_row, latest_row).notes
  expect notes.all((element, _) => element == "A")
  notes.get("A")?.change
}

const was_ok = "A,ok,,1,1,1,0,0,0"
const was_turned = "A,flagged,phase,1,1,1,0,178,178"
const was_absent = "A,missing,not in tonight's file,1,,,0,,"

expect change_for("A,1,0", each("", was_ok)) is none
expect change_for(each("A,1,20", ""), each("", was_ok)) == :new
expect change_for("A,1,0", each(was_turned, was_absent)) == :cleared
expect change_for(each("A,2,178", "A,2,0", "A,NaN,0", ""), was_turned) == :changed
expect change_for(each("A,NaN,0", "A,1,20"), was_absent) == :changed
expect change_for("", was_absent) == :known

test "a fault has moved once it's past a limit from its earlier reading" {
  expect change_for(each("A,1,178", "A,1,-177", "A,1.25,173"), was_turned) == :known
  expect change_for(each("A,1,-176.9", "A,1,172.9"), was_turned) == :moved
  expect change_for("A,0,0", "A,flagged,amplitude,1,0,0,0,0,0") == :known
  expect change_for("A,0.1,0", "A,flagged,amplitude,1,0,0,0,0,0") == :moved
}

test "a fault that would be known is compared with the latest report, even an empty one" {
  expect change_for("A,1,178", was_turned, each("", was_ok)) == :new
  expect change_for("", was_absent, was_turned) == :changed
  expect change_for("A,1,173", was_turned, "A,flagged,phase,1,1,1,0,179,179") == :moved
  expect change_for("A,1,174", was_turned, "A,flagged,phase,1,1,1,0,179,179") == :known
}

test "a missing element doesn't move, whatever it reads" {
  changes = changes_for("", "A,9,90", "A,missing,not in the baseline,,1,,,0,")
  expect changes.notes
    == Map.of_pairs([("A", Note { change: :known, reason: "not in the baseline" })])
}

test "earlier statuses count as written, whatever tonight's limits would say" {
  expect change_for("A,1,3", "A,flagged,phase,1,1,1,0,3,3") == :cleared
  expect change_for("A,1,20", "A,ok,,1,1,1,0,20,20") == :new
}

test "only a fault can be gone, and it follows tonight's rows" {
  earlier_rows = """
    C,flagged,phase,1,1,1,0,9,9
    D,ok,,1,1,1,0,0,0
    {was_absent}
    B,flagged,phase,1,1,1,0,9,9
    """

  notes = changes_for("B,1,0", "B,1,0", earlier_rows).notes
  expect notes.keys() == ["B", "C", "A"]
  expect notes.values() == [
    Note { change: :cleared, reason: "phase" },
    Note { change: :gone, reason: "phase" },
    Note { change: :gone, reason: "not in tonight's file" },
  ]
}

fn is_stalled(tonight: Str) -> Bool {
  earlier_rows = "A,ok,,1,1.1,1.1,0,0,0\nB,missing,not in the baseline,,2,,,10,"
  changes_for("A,1,0", tonight, earlier_rows).has_same_readings
}

test "the readings are the same if the usable ones have the same names and values" {
  expect is_stalled(each("A,1.1,0\nB,2,10", "B,2,1e1\nA,1.10,-0", "A,1.1,0\nB,2,10\nC,NaN,0"))
  expect not is_stalled(
    each(
      "A,1.1,0",
      "A,1.1,0\nB,NaN,10",
      "A,1.1,0\nB,2,370",
      "A,1.1,0\nB,2.1,10",
      "A,1.1,0\nb,2,10",
      "A,1.1,0\nB,2,10\nC,1,0",
    )
  )
}

test "two nights with no usable readings don't have the same ones" {
  expect not changes_for("A,1,0", "", was_absent).has_same_readings
}
