// The archive's latest report, which some engineers may have been sent since the earlier one.
import csv
import server/scenarios { read_file, write_file }
import ../main { expect_preview, run_tool, with_tool, write_calibrations }
import ../relay { Relay }
import ../samples { report_csv, write_report }

const a1_turned = "A1,flagged,phase,1,1,1,0,20,20\nA2,ok,,1,1,1,0,1,1"
const a1_flagged = """
  Flagged:
  Element  Phase change  Amplitude ratio  Past its limit
  A1                 21                1  phase
  """

test "a fault that comes back after a partly mailed report is new" with scenarios {
  with_tool(() => {
    write_calibrations("A1,1,0\nA2,1,0\n", "A1,1,21\nA2,1,0\n")
    write_report("2025-03-01T030000Z", a1_turned)
    write_report("2025-03-02T030000Z", "A1,ok,,1,1,1,0,1,1\nA2,ok,,1,1,1,0,2,2", is_mailed: false)
    lists = "Changes since 2025-03-01T030000Z:\nA1  new  phase\n\n{a1_flagged}"
    expect_preview("1 flagged, 0 missing, 1 ok (1 new)", lists)
  })
}

test "only a known fault takes its change from the latest report" with scenarios {
  with_tool(() => {
    write_calibrations(
      "A1,1,0\nA2,1,0\nA3,1,0\nA4,1,0\nA5,1,0\nA6,1,0\nA7,1,0\nA8,1,0\n",
      "A1,1,21\nA2,1,21\nA3,1,21\nA4,1,21\nA5,1,21\nA6,1,1\nA7,1,1\nA8,1,21\n",
    )
    mailed_rows = """
      A1,flagged,phase,1,1,1,0,20,20
      A2,flagged,phase,1,1,1,0,20,20
      A3,flagged,phase,1,1,1,0,20,20
      A4,flagged,phase,1,1,1,0,20,20
      A5,ok,,1,1,1,0,0,0
      A6,flagged,phase,1,1,1,0,20,20
      A7,ok,,1,1,1,0,0,0
      A8,flagged,phase,1,1,1,0,40,40
      """

    rows_between = List.filled_by(8, index => "A{index + 1},ok,,1,1,1,0,1,1").join("\n")
    latest_rows = """
      A1,flagged,phase,1,1,1,0,22,22
      A2,flagged,phase and amplitude,1,0.5,0.5,0,20,20
      A3,flagged,phase,1,1,1,0,60,60
      A5,flagged,phase,1,1,1,0,20,20
      A6,ok,,1,1,1,0,0,0
      A7,flagged,phase,1,1,1,0,20,20
      A8,ok,,1,1,1,0,0,0
      B1,missing,not in tonight's file,1,,,0,,
      """

    write_report("2025-03-01T030000Z", mailed_rows)
    write_report("2025-03-02T030000Z", rows_between, is_mailed: false)
    write_report("2025-03-03T030000Z", latest_rows, is_mailed: false)
    lists = """
      Changes since 2025-03-01T030000Z:
      A4  new      phase
      A5  new      phase
      A2  changed  phase
      A3  moved    phase
      A8  moved    phase
      A6  cleared  was: phase

      Flagged:
      Element  Phase change  Amplitude ratio  Past its limit
      A1                 21                1  phase
      A2                 21                1  phase
      A3                 21                1  phase
      A4                 21                1  phase
      A5                 21                1  phase
      A8                 21                1  phase
      """

    expect_preview("6 flagged, 0 missing, 2 ok (2 new, 1 changed, 2 moved, 1 cleared)", lists)
  })
}

test "a latest report that's damaged is ignored" with scenarios {
  with_tool(() => {
    write_calibrations("A1,1,0\nA2,1,0\n", "A1,1,21\nA2,1,0\n")
    write_report("2025-03-01T030000Z", a1_turned)
    write_file(
      "reports/2025-03-02T030000Z/comparison.csv",
      report_csv("A1,ok,,1,1,1,0,1,1\nA2,ok").trim_end(),
    )
    lists = "Changes since 2025-03-01T030000Z:\nNone.\n\n{a1_flagged}"
    expect_preview("1 flagged, 0 missing, 1 ok (no changes)", lists)
  })
}

test "a plain file, or a folder that no run could have named, isn't the latest" with scenarios {
  with_tool(() => {
    write_calibrations("A1,1,0\nA2,1,0\n", "A1,1,21\nA2,1,21\n")
    both_turned = "A1,flagged,phase,1,1,1,0,20,20\nA2,flagged,phase,1,1,1,0,20,20"
    a2_turned = "A1,ok,,1,1,1,0,1,1\nA2,flagged,phase,1,1,1,0,20,20"
    write_report("2025-03-01T030000Z", both_turned)
    write_report("2025-03-02T030000Z", a2_turned, is_mailed: false)
    write_report("2025-03-02T030000Z-02", a1_turned)
    write_file("reports/2025-03-03T030000Z", report_csv(a1_turned))
    write_report("2025-04-31T030000Z", a1_turned, is_mailed: false)
    lists = """
      Changes since 2025-03-01T030000Z:
      A1  new  phase

      Flagged:
      Element  Phase change  Amplitude ratio  Past its limit
      A1                 21                1  phase
      A2                 21                1  phase
      """

    expect_preview("2 flagged, 0 missing, 0 ok (1 new)", lists)
  })
}

// How an element reads on one night, against a baseline of 1 and 0, and the reason that this gives.
table Condition | amplitude: Str | phase: Int | reason: Str {
  healthy       | "1"            | 0          | ""
  turned        | "1"            | 20         | "phase"
  turned_a_bit  | "1"            | 24         | "phase"
  turned_more   | "1"            | 28         | "phase"
  weak          | "0.5"          | 0          | "amplitude"
  unusable      | "NaN"          | 0          | "no usable reading in tonight's file"
}

// What becomes of a night's report. One that loses its CSV was only partly mailed too.
type Fate = mailed | partly_mailed | not_mailed | loses_csv

data Night { conditions: [Condition; 12], fate: Fate }
type Nights = List<Night> where it.size <= 6

// An element's change against one report, if there is one.
fn change_between(then: Condition?, now: Condition) -> Str {
  before = then else Condition.healthy
  if now is :healthy {
    return if before is :healthy { "" } else { "cleared" }
  }

  if before is :healthy { return "new" }
  if before.reason != now.reason { return "changed" }
  if (now.phase - before.phase).abs() > 5 { "moved" } else { "known" }
}

// Runs the tool on the nth night from the first, and returns its CSV's change column.
fn run_night(index: Int, night: Night) -> List<Text> {
  var baseline = "", tonight = ""
  for element, condition in night.conditions {
    baseline.add("E{element},1,0\n")
    tonight.add("E{element},{condition.amplitude},{condition.phase}\n")
  }

  write_calibrations(baseline, tonight)
  match night.fate {
    :mailed => {}
    :partly_mailed | :loses_csv => Relay.send.answer_next(:ended(:partly_accepted("bob")))
    :not_mailed => Relay.send.answer_next(:ended(:not_sent("no")))
  }

  _ = run_tool("--changes")
  file = "reports/2027-01-{(7 + index).zero_pad(2)}T030000Z/comparison.csv"
  text = read_file(file) else panic("the report is archived")
  if night.fate is :loses_csv { scenarios.remove_file(file) }
  scenarios.move_clock(24h)
  csv.rows(text, ',')[1..].map(line => line[9])
}

test "however the mails fare, a fault is only known if the latest report agrees" (nights: Nights)
    with scenarios {
  with_tool(() => {
    for index, night in nights {
      column = run_night(index, night)
      last_mailed = nights[..index].last_where(past => past.fate is :mailed)
      for element, now in night.conditions {
        var expected = change_between(last_mailed.map(past => past.conditions[element]), now)
        if nights[..index].last() is some(latest) and latest.fate is not :loses_csv {
          then = latest.conditions[element]
          if expected == "known" { expected = change_between(then, now) }

          // Whoever read only last night's mail isn't left believing something else.
          if column[element] == "known" { expect then.reason == now.reason }
        }

        expect column[element] == expected
      }
    }
  })
}
