// A scene runs the real main on a simulated machine. This file has the helpers that scenes share,
// and a scene of the whole job. The others are in scenes/, in a file for each subject.
import csv
import tasks
import time
import server/scenarios {
  CommandResult, checkpoint, mail_relay_address, read_file, run_command, set_peer, write_file,
}
import ./samples {
  baseline_rows, calibration_file, expected_csv, expected_summary, report_csv, tonight_rows,
  two_elements, write_report,
}

pub const usual_options = "--phase-limit 5 --ratio-limit 1.25 --archive reports"
pub const first_run = "2027-01-07T030000Z"

pub fn write_calibrations(baseline: Str, tonight: Str) {
  write_file("baseline.csv", calibration_file(baseline))
  write_file("tonight.csv", calibration_file(tonight))
}

// Runs a scene on a machine that has the sample calibrations, with its clock at `first_run`.
pub fn with_tool(settings: [Str] = [], scene: fn()) {
  baseline = calibration_file(baseline_rows)
  tonight = calibration_file(tonight_rows)
  files: [(Str, [u8])] = [("baseline.csv", baseline), ("tonight.csv", tonight)]
  scenarios.run(main, autostart: false, settings: settings, files: files, () => {
    _ = mail_relay_address("smtp")
    night = time.parse("2027-01-07T03:00:00Z") else panic("that's a time")
    scenarios.move_clock(night - Clock.now())
    scene()
  })
}

pub fn run_tool(options: Str = "") -> CommandResult {
  mail_options =
    "--from array@example.org --to ann@example.org --relay {mail_relay_address("smtp")}"
  run_command("baseline.csv tonight.csv {usual_options} {mail_options} {options}")
}

pub fn failure(exit_code: Int, message: Str) -> CommandResult {
  CommandResult { exit_code, stderr: "drift-mailer: {message}\n" }
}

pub fn mail_failure(exit_code: Int, problem: Str) -> CommandResult {
  failure(exit_code, "the report is archived as {first_run}, but {problem}")
}

pub fn expect_archived(name: Str) {
  expect read_file("reports/{name}/comparison.csv") == expected_csv
  expect read_file("reports/{name}/summary.txt") == expected_summary
}

pub fn expect_refusal(options: Str, message: Str) {
  outcome = run_tool(options)
  expect outcome.exit_code == 2 and outcome.stderr.contains(message)
}

// Returns every file on the disk with its contents, and every folder.
pub fn disk_contents() -> (Map<Text, List<u8>>, Map<Text, Bool>) {
  scenarios.main_host().edit_disk(disk => (disk.files, disk.folders))
}

// Expects a preview with these counts in its first line, and these lists after the limits.
pub fn expect_preview(counts: Str, lists: Str, options: Str = "--changes") {
  stdout = """
    Calibration drift preview: {counts}

    Baseline:         baseline.csv
    Tonight:          tonight.csv
    Phase limit:      5 degrees either way
    Amplitude limit:  a factor of 1.25 up or down

    {lists}

    """

  expect run_tool("{options} --preview") == CommandResult { stdout }
}

test "archives the report, and mails it to each engineer" with scenarios {
  with_tool(() => {
    since = checkpoint()
    expect run_tool("--to bob@example.org") == CommandResult {
      stdout: "{expected_summary}\nArchived as {first_run}. Mailed to 2 recipients.\n",
    }

    for engineer in ["ann", "bob"] {
      [mail] = since.outgoing_calls("MAIL {engineer}@example.org") else panic("each gets one")
      expect mail.header("subject") == "Calibration drift 2027-01-07: 3 flagged, 2 missing, 1 ok"
      expect mail.body.replace("\r\n", "\n").contains(expected_summary)
    }

    scenarios.power_loss()
    expect_archived(first_run)
    expect read_file("reports/{first_run}/mailed") == ""
  })
}

const next_run = "2027-01-08T030000Z"

test "the second night's mail says what has changed since the first" with scenarios {
  with_tool(() => {
    expect run_tool(each("", "--changes")).exit_code == 0
    since = checkpoint()
    scenarios.move_clock(24h)
    write_calibrations(baseline_rows, "A1,1,9\nA2,1,-172\nA3,0.9,20\nA5,2,0\n")
    outcome = run_tool("--changes")
    subject =
      "Calibration drift 2027-01-08: 3 flagged, 1 missing, 1 ok (1 new, 1 moved, 1 cleared, 1 gone)"

    list = """
      Changes since {first_run}:
      A1  new      phase
      A5  moved    phase and amplitude
      A3  cleared  was: amplitude
      B1  gone     was: not in the baseline
      """

    expect outcome.stdout.starts_with("{subject}\n")
    expect outcome.stdout.contains("up or down\n\n{list}\n\nFlagged:\n")
    [mail] = since.outgoing_calls("MAIL") else panic("there's one mail")
    expect mail.header("subject") == subject

    text = read_file("reports/{next_run}/comparison.csv") else panic("the report is archived")
    expect csv.rows(text, ',').map(line => line[9])
      == ["change", "new", "known", "cleared", "known", "moved"]
  })
}

test "a fault that not everyone was told of is still new the next night" with scenarios {
  with_tool(() => {
    write_calibrations(two_elements, two_elements)
    expect run_tool().exit_code == 0

    scenarios.move_clock(24h)
    write_calibrations(two_elements, "A1,1,30\nA2,1,20\n")
    outcome: relay.Outcome? =
      each(none, :partly_accepted("bob"), :not_sent("no"), :unconfirmed("no", none))

    if outcome is some(ended) { Relay.send.answer_next(:ended(ended)) }
    _ = run_tool(if outcome is none { "--changes --preview" } else { "--changes" })

    scenarios.move_clock(24h)
    expect run_tool("--changes").stdout.contains("since {first_run}:\nA1  new  phase\n\n")
    scenarios.move_clock(24h)
    expect run_tool("--changes").stdout.contains(":\nNone.\nTonight's readings are the same")
  })
}

// How an element reads on one night, against a baseline of 1 and 0, and the reason that this gives.
table Condition | amplitude: Str | phase: Int | reason: Str {
  healthy       | "1"            | 0          | ""
  turned        | "1"            | 20         | "phase"
  turned_a_bit  | "1"            | 24         | "phase"
  turned_more   | "1"            | 28         | "phase"
  weak          | "0.5"          | 0          | "amplitude"
  unusable      | "NaN"          | 0          | "no usable reading in tonight's file"
}

// What becomes of a night's report. One that loses its CSV was only partly mailed too.
type Fate = mailed | partly_mailed | not_mailed | loses_csv

data Night { conditions: [Condition; 12], fate: Fate }
type Nights = List<Night> where it.size <= 6

// An element's change against one report, if there is one.
fn change_between(then: Condition?, now: Condition) -> Str {
  before = then else Condition.healthy
  if now is :healthy {
    return if before is :healthy { "" } else { "cleared" }
  }

  if before is :healthy { return "new" }
  if before.reason != now.reason { return "changed" }
  if (now.phase - before.phase).abs() > 5 { "moved" } else { "known" }
}

// Runs the tool on the nth night from the first, and returns its CSV's change column.
fn run_night(index: Int, night: Night) -> List<Text> {
  var baseline = "", tonight = ""
  for element, condition in night.conditions {
    baseline.add("E{element},1,0\n")
    tonight.add("E{element},{condition.amplitude},{condition.phase}\n")
  }

  write_calibrations(baseline, tonight)
  match night.fate {
    :mailed => {}
    :partly_mailed | :loses_csv => Relay.send.answer_next(:ended(:partly_accepted("bob")))
    :not_mailed => Relay.send.answer_next(:ended(:not_sent("no")))
  }

  _ = run_tool("--changes")
  file = "reports/2027-01-{(7 + index).zero_pad(2)}T030000Z/comparison.csv"
  text = read_file(file) else panic("the report is archived")
  if night.fate is :loses_csv { scenarios.remove_file(file) }
  scenarios.move_clock(24h)
  csv.rows(text, ',')[1..].map(line => line[9])
}

test "however the mails fare, a fault is only known if the latest report agrees" (nights: Nights)
    with scenarios {
  with_tool(() => {
    for index, night in nights {
      column = run_night(index, night)
      last_mailed = nights[..index].last_where(past => past.fate is :mailed)
      for element, now in night.conditions {
        var expected = change_between(last_mailed.map(past => past.conditions[element]), now)
        if nights[..index].last() is some(latest) and latest.fate is not :loses_csv {
          then = latest.conditions[element]
          if expected == "known" { expected = change_between(then, now) }

          // Whoever read only last night's mail isn't left believing something else.
          if column[element] == "known" { expect then.reason == now.reason }
        }

        expect column[element] == expected
      }
    }
  })
}

test "whatever an earlier report holds, tonight's is mailed in full" (
  kept_bytes: u8,
  junk: List<u8>,
  is_mailed: Bool,
) with scenarios {
  with_tool(() => {
    write_file("reports/2027-01-05T030000Z/comparison.csv", expected_csv)
    write_file("reports/2027-01-05T030000Z/mailed", "")
    if is_mailed { write_file("reports/2027-01-06T030000Z/mailed", "") }
    write_file("reports/2027-01-06T030000Z/comparison.csv", concat([
      expected_csv[..Int(kept_bytes)],
      junk,
    ]))
    outcome = run_tool("--changes")
    lists = expected_summary.cut_text("up or down\n").1 else panic("the lists follow the limits")
    expect outcome.exit_code == 0 and outcome.stdout.contains(": 3 flagged, 2 missing, 1 ok (")
    expect outcome.stdout.ends_with("{lists}\nArchived as {first_run}. Mailed to 1 recipient.\n")
  })
}

test "runs at the same time only compare with a report that's whole" with scenarios {
  with_tool(() => {
    outcomes = simulate(only: [], () => tasks.map_index(3, _ => run_tool("--changes")))
    for outcome in outcomes {
      expect outcome.exit_code == 0
      expect outcome.stdout.contains("Changes (no earlier report):\nA2  new  phase\n")
        or outcome.stdout.contains(":\nNone.\nTonight's readings are the same")
    }
  })
}

// The cases below came with the ticket for --changes and --preview.

test "each kind of change is counted and listed" with scenarios {
  with_tool(() => {
    write_calibrations(
      "A1,1,10\nA2,1,20\nA3,1,30\nA4,1,40\nA5,1,50\nA6,1,60\nA7,1,70\nA8,1,80\n",
      "A1,1,11\nA2,1,41\nA3,1,90\nA4,0.5,60\nA5,1,58\nA7,NaN,NaN\nA8,1,80\n",
    )
    rows = """
      A1,flagged,phase,1,1,1,10,30,20
      A2,flagged,phase,1,1,1,20,40,20
      A3,flagged,phase,1,1,1,30,50,20
      A4,flagged,phase,1,1,1,40,60,20
      A5,ok,,1,1,1,50,50,0
      A6,flagged,phase,1,1,1,60,70,10
      A7,missing,no usable reading in tonight's file,1,,,70,,
      A8,ok,,1,1,1,80,80,0
      B1,missing,not in the baseline,,1,,,0,
      """

    write_report("2025-03-01T030000Z", rows)
    lists = """
      Changes since 2025-03-01T030000Z:
      A5  new      phase
      A4  changed  phase and amplitude
      A6  changed  not in tonight's file
      A3  moved    phase
      A1  cleared  was: phase
      B1  gone     was: not in the baseline

      Flagged:
      Element  Phase change  Amplitude ratio  Past its limit
      A2                 21                1  phase
      A3                 60                1  phase
      A4                 20              0.5  phase and amplitude
      A5                  8                1  phase

      Missing:
      A6  not in tonight's file
      A7  no usable reading in tonight's file
      """

    counts = "4 flagged, 2 missing, 2 ok (1 new, 2 changed, 1 moved, 1 cleared, 1 gone)"
    expect_preview(counts, lists)
  })
}

test "a move goes by tonight's limits, and guarded names match exactly" with scenarios {
  with_tool(() => {
    write_calibrations(
      "A1,1,0\nA2,1,0\nA3,1,0\nA4,1,0\nA5,1,0\nA6,1,0\n=B,1,0\n'=B,1,0\n",
      "A1,1,-177\nA2,1,-176.9\nA3,0.4,0\nA4,0.39,0\nA5,0,0\nA6,1,3\n=B,1,20\n'=B,1,20\n",
    )
    rows = """
      A1,flagged,phase,1,1,1,0,178,178,new
      A2,flagged,phase,1,1,1,0,178,178,new
      A3,flagged,amplitude,1,0.5,0.5,0,0,0,new
      A4,flagged,amplitude,1,0.5,0.5,0,0,0,new
      A5,flagged,amplitude,1,0,0,0,0,0,new
      A6,flagged,phase,1,1,1,0,3,3,new
      "'=B","flagged","phase","1","1","1","0","20","20","new"
      "''=B","ok","","1","1","1","0","0","0",""
      """

    write_report("2025-03-01T030000Z", rows, more_headings: ",change")
    lists = """
      Changes since 2025-03-01T030000Z:
      '=B  new      phase
      A2   moved    phase
      A4   moved    amplitude
      A6   cleared  was: phase

      Flagged:
      Element  Phase change  Amplitude ratio  Past its limit
      A1               -177                1  phase
      A2             -176.9                1  phase
      A3                  0              0.4  amplitude
      A4                  0             0.39  amplitude
      A5                  0                0  amplitude
      =B                 20                1  phase
      '=B                20                1  phase
      """

    counts = "7 flagged, 0 missing, 1 ok (1 new, 2 moved, 1 cleared)"
    expect_preview(counts, lists)
  })
}

test "the earlier report is the latest run's that's marked" with scenarios {
  with_tool(() => {
    write_calibrations("A1,1,10\nA2,1,20\nA3,1,30\n", "A1,1,31\nA2,1,40\nA3,1,30\n")
    write_report(
      "2025-02-28T030000Z-11",
      "A1,ok,,1,1,1,10,10,0\nA2,ok,,1,1,1,20,20,0\nA3,ok,,1,1,1,30,30,0",
    )
    write_report(
      "2025-03-01T030000Z-9",
      "A1,ok,,1,1,1,10,10,0\nA2,ok,,1,1,1,20,20,0\nA3,flagged,phase,1,1,1,30,50,20",
    )
    write_report(
      "2025-03-02T030000Z",
      "A1,flagged,phase,1,1,1,10,30,20\nA2,flagged,phase,1,1,1,20,40,20\nA3,ok,,1,1,1,30,30,0",
      is_mailed: false,
    )
    write_report(
      "saved-copy",
      "A1,flagged,phase,1,1,1,10,30,20\nA2,flagged,phase,1,1,1,20,40,20\nA3,ok,,1,1,1,30,30,0",
    )
    write_report(
      "2025-03-01T030000Z-10",
      "A1,flagged,phase,1,1,1,10,30,20\nA2,ok,,1,1,1,20,20,0\nA3,ok,,1,1,1,30,30,0",
    )
    lists = """
      Changes since 2025-03-01T030000Z-10:
      A2  new  phase

      Flagged:
      Element  Phase change  Amplitude ratio  Past its limit
      A1                 21                1  phase
      A2                 20                1  phase
      """

    counts = "2 flagged, 0 missing, 1 ok (1 new)"
    expect_preview(counts, lists)
  })
}

test "a stalled calibration doesn't pass for a quiet night" with scenarios {
  with_tool(() => {
    write_calibrations("A1,1,10\nA2,1,20\nA3,1,30\n", "A2,1.10,2e1\nA1,1,30\n")
    write_report(
      "2025-03-01T030000Z",
      "A1,flagged,phase,1,1,1,10,30,20\nA2,ok,,1,1.1,1.1,20,20,0\nA3,missing,not in tonight's file,1,,,30,,",
    )
    lists = """
      Changes since 2025-03-01T030000Z:
      None.
      Tonight's readings are the same as in that report.

      Flagged:
      Element  Phase change  Amplitude ratio  Past its limit
      A1                 20                1  phase

      Missing:
      A3  not in tonight's file
      """

    counts = "1 flagged, 1 missing, 1 ok (same readings)"
    expect_preview(counts, lists)
  })
}

test "a damaged report has no rows, and no older one stands in" with scenarios {
  with_tool(() => {
    write_calibrations("A1,1,10\nA2,1,20\n", "A1,1,30\nA2,1,21\n")
    write_report("2025-03-01T030000Z", "A1,flagged,phase,1,1,1,10,30,20\nA2,ok,,1,1,1,20,20,0")
    write_file(
      "reports/2025-03-02T030000Z/comparison.csv",
      report_csv("A1,flagged,phase,1,1,1,10,30,20\nA2,ok").trim_end(),
    )
    write_file("reports/2025-03-02T030000Z/mailed", "")
    lists = """
      Changes (2025-03-02T030000Z can't be read):
      A1  new  phase

      Flagged:
      Element  Phase change  Amplitude ratio  Past its limit
      A1                 20                1  phase
      """

    counts = "1 flagged, 0 missing, 1 ok (1 new)"
    expect_preview(counts, lists)

    set_peer("smtp", :status(451))
    problem = "wasn't mailed: the relay answered 451 as the scene has it"
    expect run_tool("--changes") == mail_failure(4, problem)
  })
}

test "with no earlier report, every fault is new" with scenarios {
  with_tool(() => {
    write_calibrations("A1,1,10\nA2,1,20\n", "A1,1,30\n")
    lists = """
      Changes (no earlier report):
      A1  new  phase
      A2  new  not in tonight's file

      Flagged:
      Element  Phase change  Amplitude ratio  Past its limit
      A1                 20                1  phase

      Missing:
      A2  not in tonight's file
      """

    counts = "1 flagged, 1 missing, 0 ok (2 new)"
    expect_preview(counts, lists)
  })
}

test "without --changes, the earlier report isn't mentioned" with scenarios {
  with_tool(() => {
    write_calibrations("A1,1,10\nA2,1,20\n", "A1,1,30\nA2,1,21\n")
    write_report("2025-03-01T030000Z", "A1,flagged,phase,1,1,1,10,30,20\nA2,ok,,1,1,1,20,20,0")
    lists = """
      Flagged:
      Element  Phase change  Amplitude ratio  Past its limit
      A1                 20                1  phase
      """

    counts = "1 flagged, 0 missing, 1 ok"
    expect_preview(counts, lists, options: "")
  })
}

// The cases below came with the ticket on five faults.

const a1_turned = "A1,flagged,phase,1,1,1,0,20,20\nA2,ok,,1,1,1,0,1,1"
const a1_flagged = """
  Flagged:
  Element  Phase change  Amplitude ratio  Past its limit
  A1                 21                1  phase
  """

test "a fault that comes back after a partly mailed report is new" with scenarios {
  with_tool(() => {
    write_calibrations("A1,1,0\nA2,1,0\n", "A1,1,21\nA2,1,0\n")
    write_report("2025-03-01T030000Z", a1_turned)
    write_report("2025-03-02T030000Z", "A1,ok,,1,1,1,0,1,1\nA2,ok,,1,1,1,0,2,2", is_mailed: false)
    lists = "Changes since 2025-03-01T030000Z:\nA1  new  phase\n\n{a1_flagged}"
    expect_preview("1 flagged, 0 missing, 1 ok (1 new)", lists)
  })
}

test "only a known fault takes its change from the latest report" with scenarios {
  with_tool(() => {
    write_calibrations(
      "A1,1,0\nA2,1,0\nA3,1,0\nA4,1,0\nA5,1,0\nA6,1,0\nA7,1,0\nA8,1,0\n",
      "A1,1,21\nA2,1,21\nA3,1,21\nA4,1,21\nA5,1,21\nA6,1,1\nA7,1,1\nA8,1,21\n",
    )
    mailed_rows = """
      A1,flagged,phase,1,1,1,0,20,20
      A2,flagged,phase,1,1,1,0,20,20
      A3,flagged,phase,1,1,1,0,20,20
      A4,flagged,phase,1,1,1,0,20,20
      A5,ok,,1,1,1,0,0,0
      A6,flagged,phase,1,1,1,0,20,20
      A7,ok,,1,1,1,0,0,0
      A8,flagged,phase,1,1,1,0,40,40
      """

    rows_between = List.filled_by(8, index => "A{index + 1},ok,,1,1,1,0,1,1").join("\n")
    latest_rows = """
      A1,flagged,phase,1,1,1,0,22,22
      A2,flagged,phase and amplitude,1,0.5,0.5,0,20,20
      A3,flagged,phase,1,1,1,0,60,60
      A5,flagged,phase,1,1,1,0,20,20
      A6,ok,,1,1,1,0,0,0
      A7,flagged,phase,1,1,1,0,20,20
      A8,ok,,1,1,1,0,0,0
      B1,missing,not in tonight's file,1,,,0,,
      """

    write_report("2025-03-01T030000Z", mailed_rows)
    write_report("2025-03-02T030000Z", rows_between, is_mailed: false)
    write_report("2025-03-03T030000Z", latest_rows, is_mailed: false)
    lists = """
      Changes since 2025-03-01T030000Z:
      A4  new      phase
      A5  new      phase
      A2  changed  phase
      A3  moved    phase
      A8  moved    phase
      A6  cleared  was: phase

      Flagged:
      Element  Phase change  Amplitude ratio  Past its limit
      A1                 21                1  phase
      A2                 21                1  phase
      A3                 21                1  phase
      A4                 21                1  phase
      A5                 21                1  phase
      A8                 21                1  phase
      """

    expect_preview("6 flagged, 0 missing, 2 ok (2 new, 1 changed, 2 moved, 1 cleared)", lists)
  })
}

test "a latest report that's damaged is ignored" with scenarios {
  with_tool(() => {
    write_calibrations("A1,1,0\nA2,1,0\n", "A1,1,21\nA2,1,0\n")
    write_report("2025-03-01T030000Z", a1_turned)
    write_file(
      "reports/2025-03-02T030000Z/comparison.csv",
      report_csv("A1,ok,,1,1,1,0,1,1\nA2,ok").trim_end(),
    )
    lists = "Changes since 2025-03-01T030000Z:\nNone.\n\n{a1_flagged}"
    expect_preview("1 flagged, 0 missing, 1 ok (no changes)", lists)
  })
}

const same_readings = "Tonight's readings are the same as in that report."

test "a stalled calibration doesn't have a quiet night's subject" with scenarios {
  with_tool(() => {
    write_calibrations("A1,1,0\nA2,1,0\n", "A1,1,1\nA2,1,2\n")
    write_report("2025-03-01T030000Z", "A1,ok,,1,1,1,0,1,1\nA2,ok,,1,1,1,0,2,2")
    lists = "Changes since 2025-03-01T030000Z:\nNone.\n{same_readings}"
    expect_preview("0 flagged, 0 missing, 2 ok (same readings)", lists)

    since = checkpoint()
    expect run_tool("--changes").exit_code == 0
    [mail] = since.outgoing_calls("MAIL") else panic("there's one mail")
    expect mail.header("subject")
      == "Calibration drift 2027-01-07: 0 flagged, 0 missing, 2 ok (same readings)"
  })
}

test "the same readings are named after any counts" with scenarios {
  with_tool(() => {
    write_calibrations("A1,1,0\nA2,1,0\n", "A1,1,8\nA2,1,2\n")
    write_report("2025-03-01T030000Z", "A1,ok,,1,1,1,0,8,8\nA2,ok,,1,1,1,0,2,2")
    lists = """
      Changes since 2025-03-01T030000Z:
      A1  new  phase
      {same_readings}

      Flagged:
      Element  Phase change  Amplitude ratio  Past its limit
      A1                  8                1  phase
      """

    expect_preview("1 flagged, 0 missing, 1 ok (1 new, same readings)", lists)
  })
}

test "trying a failed mail again isn't a stall" with scenarios {
  with_tool(() => {
    write_calibrations("\"(3,-2)\",1,0\nA2,1,0\n", "\"(3,-2)\",1,21\nA2,1,2\n")
    mailed_rows = """
      "(3,'-2)","flagged","phase","1","1","1","0","20","20"
      A2,ok,,1,1,1,0,1,1
      """

    latest_rows = """
      "(3,'-2)","flagged","phase","1","1","1","0","21","21"
      A2,ok,,1,1,1,0,2,2
      """

    write_report("2025-03-01T030000Z", mailed_rows)
    write_report("2025-03-02T030000Z", latest_rows, is_mailed: false)
    lists = """
      Changes since 2025-03-01T030000Z:
      None.

      Flagged:
      Element  Phase change  Amplitude ratio  Past its limit
      (3,-2)             21                1  phase
      """

    expect_preview("1 flagged, 0 missing, 1 ok (no changes)", lists)
  })
}
