// A scene runs the real main on a simulated machine. This file has the helpers that scenes share,
// and a scene of the whole job. The others are in scenes/, in a file for each subject.
import time
import server/scenarios {
  CommandResult, checkpoint, mail_relay_address, read_file, run_command, write_file,
}
import ./samples { baseline_rows, calibration_file, expected_csv, expected_summary, tonight_rows }

pub const usual_options = "--phase-limit 5 --ratio-limit 1.25 --archive reports"
pub const first_run = "2027-01-07T030000Z"

pub fn write_calibrations(baseline: Str, tonight: Str) {
  write_file("baseline.csv", calibration_file(baseline))
  write_file("tonight.csv", calibration_file(tonight))
}

// Runs a scene on a machine that has the sample calibrations, with its clock at `first_run`.
pub fn with_tool(settings: [Str] = [], scene: fn()) {
  baseline = calibration_file(baseline_rows)
  tonight = calibration_file(tonight_rows)
  files: [(Str, [u8])] = [("baseline.csv", baseline), ("tonight.csv", tonight)]
  scenarios.run(main, autostart: false, settings: settings, files: files, () => {
    _ = mail_relay_address("smtp")
    night = time.parse("2027-01-07T03:00:00Z") else panic("that's a time")
    scenarios.move_clock(night - Clock.now())
    scene()
  })
}

pub fn run_tool(options: Str = "") -> CommandResult {
  mail_options =
    "--from array@example.org --to ann@example.org --relay {mail_relay_address("smtp")}"
  run_command("baseline.csv tonight.csv {usual_options} {mail_options} {options}")
}

pub fn failure(exit_code: Int, message: Str) -> CommandResult {
  CommandResult { exit_code, stderr: "drift-mailer: {message}\n" }
}

pub fn mail_failure(exit_code: Int, problem: Str) -> CommandResult {
  failure(exit_code, "the report is archived as {first_run}, but {problem}")
}

pub fn expect_archived(name: Str) {
  expect read_file("reports/{name}/comparison.csv") == expected_csv
  expect read_file("reports/{name}/summary.txt") == expected_summary
}

pub fn expect_refusal(options: Str, message: Str) {
  outcome = run_tool(options)
  expect outcome.exit_code == 2 and outcome.stderr.contains(message)
}

// Returns every file on the disk with its contents, and every folder.
pub fn disk_contents() -> (Map<Text, List<u8>>, Map<Text, Bool>) {
  scenarios.main_host().edit_disk(disk => (disk.files, disk.folders))
}

// Expects a preview with these counts in its first line, and these lists after the limits.
pub fn expect_preview(counts: Str, lists: Str, options: Str = "--changes") {
  stdout = """
    Calibration drift preview: {counts}

    Baseline:         baseline.csv
    Tonight:          tonight.csv
    Phase limit:      5 degrees either way
    Amplitude limit:  a factor of 1.25 up or down

    {lists}

    """

  expect run_tool("{options} --preview") == CommandResult { stdout }
}

test "archives the report, and mails it to each engineer" with scenarios {
  with_tool(() => {
    since = checkpoint()
    expect run_tool("--to bob@example.org") == CommandResult {
      stdout: "{expected_summary}\nArchived as {first_run}. Mailed to 2 recipients.\n",
    }

    for engineer in ["ann", "bob"] {
      [mail] = since.outgoing_calls("MAIL {engineer}@example.org") else panic("each gets one")
      expect mail.header("subject") == "Calibration drift 2027-01-07: 3 flagged, 2 missing, 1 ok"
      expect mail.body.replace("\r\n", "\n").contains(expected_summary)
    }

    scenarios.power_loss()
    expect_archived(first_run)
    expect read_file("reports/{first_run}/mailed") == ""
  })
}
