// These tests run the real main on a simulated machine.
import tasks
import time
import server/scenarios { CommandResult, read_file, run_command, write_file }
import ./samples { baseline_file, expected_csv, expected_summary, tonight_file }

const usual_options = "--phase-limit 5 --ratio-limit 1.25 --archive reports"
const first_run = "2027-01-07T030000Z"

fn with_tool(scene: fn()) {
  files: [(Str, [u8])] = [("baseline.csv", baseline_file), ("tonight.csv", tonight_file)]
  scenarios.run(main, autostart: false, files: files, () => {
    night = time.parse("2027-01-07T03:00:00Z") else panic("that's a time")
    scenarios.move_clock(night - Clock.now())
    scene()
  })
}

fn run_tool(options: Str = "") -> CommandResult {
  run_command("baseline.csv tonight.csv {usual_options} {options}")
}

fn failure(exit_code: Int, message: Str) -> CommandResult {
  CommandResult { exit_code, stderr: "drift-mailer: {message}\n" }
}

fn expect_archived(name: Str) {
  expect read_file("reports/{name}/comparison.csv") == expected_csv
  expect read_file("reports/{name}/summary.txt") == expected_summary
}

test "archives the report" with scenarios {
  with_tool(() => {
    expect run_tool() == CommandResult { stdout: "{expected_summary}\nArchived as {first_run}.\n" }
    scenarios.power_loss()
    expect_archived(first_run)
  })
}

test "an earlier report is left alone" with scenarios {
  with_tool(() => {
    write_file("reports/{first_run}/summary.txt", "earlier")
    expect run_tool().exit_code == 0
    expect read_file("reports/{first_run}/summary.txt") == "earlier"
    expect_archived("{first_run}-2")
  })
}

fn archived_name(outcome: CommandResult) -> Text {
  expect outcome.exit_code == 0
  (_, some(rest)) = outcome.stdout.cut_text("Archived as ") else panic("it names the report")
  rest.cut('.').0
}

test "runs at the same time each keep their own report" with scenarios {
  with_tool(() => {
    outcomes = simulate(only: [], () => tasks.map_index(3, _ => run_tool()))
    names = Set.of(outcomes.map(outcome => archived_name(outcome)))
    expect names.size == 3
    for name in names { expect_archived(name) }
  })
}

test "a full disk is reported" with scenarios {
  with_tool(() => {
    scenarios.set_disk_fault(:full)
    expect run_tool() == failure(3, "reports/{first_run}/comparison.csv: the disk is full")
  })
}

test "says what's wrong with a file" with scenarios {
  with_tool(() => {
    write_file("tonight.csv", "element,amplitude,phase\nA1,1,north\n")
    expect run_tool() == failure(2, "tonight.csv: line 2: the phase must be a number of degrees")

    write_file("tonight.csv", "element,amplitude,phase\nA1,1\n")
    expect run_tool()
      == failure(2, "tonight.csv: a row has a different number of cells than the header, on line 2")

    scenarios.remove_file("baseline.csv")
    expect run_tool() == failure(2, "baseline.csv: no such file or folder")
  })
}

fn expect_refusal(options: Str, message: Str) {
  outcome = run_tool(options)
  expect outcome.exit_code == 2 and outcome.stderr.contains(message)
}

test "refuses limits that make no sense" with scenarios {
  with_tool(() => {
    expect_refusal("--phase-limit -1", "can't be negative")
    expect_refusal("--phase-limit wide", "must be a number")
    expect_refusal("--ratio-limit 0.9", "must be at least 1")
  })
}
