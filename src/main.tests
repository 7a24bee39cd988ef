// These tests run the real main on a simulated machine.
import time
import server/scenarios { CommandResult, run_command, write_file }
import ./samples { baseline_file, expected_csv, expected_summary, tonight_file }

const limit_options = "--phase-limit 5 --ratio-limit 1.25"

fn with_tool(scene: fn()) {
  files: [(Str, [u8])] = [("baseline.csv", baseline_file), ("tonight.csv", tonight_file)]
  scenarios.run(main, autostart: false, files: files, () => {
    night = time.parse("2027-01-07T03:00:00Z") else panic("that's a time")
    scenarios.move_clock(night - Clock.now())
    scene()
  })
}

fn run_tool(options: Str = "") -> CommandResult {
  run_command("baseline.csv tonight.csv {limit_options} {options}")
}

fn failure(exit_code: Int, message: Str) -> CommandResult {
  CommandResult { exit_code, stderr: "drift-mailer: {message}\n" }
}

test "compares the two files" with scenarios {
  with_tool(() => {
    expect run_tool() == CommandResult { stdout: "{expected_summary}\n{expected_csv.trim_end()}\n" }
  })
}

test "says what's wrong with a file" with scenarios {
  with_tool(() => {
    write_file("tonight.csv", "element,amplitude,phase\nA1,1,north\n")
    expect run_tool() == failure(2, "tonight.csv: line 2: the phase must be a number of degrees")

    write_file("tonight.csv", "element,amplitude,phase\nA1,1\n")
    expect run_tool()
      == failure(2, "tonight.csv: a row has a different number of cells than the header, on line 2")

    scenarios.remove_file("baseline.csv")
    expect run_tool() == failure(2, "baseline.csv: no such file or folder")
  })
}

fn expect_refusal(options: Str, message: Str) {
  outcome = run_tool(options)
  expect outcome.exit_code == 2 and outcome.stderr.contains(message)
}

test "refuses limits that make no sense" with scenarios {
  with_tool(() => {
    expect_refusal("--phase-limit -1", "can't be negative")
    expect_refusal("--phase-limit wide", "must be a number")
    expect_refusal("--ratio-limit 0.9", "must be at least 1")
  })
}
