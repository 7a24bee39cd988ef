// These tests run the real main on a simulated machine.
import tasks
import time
import server/scenarios {
  CommandResult, checkpoint, mail_relay_address, set_peer, read_file, run_command, write_file,
}
import ./samples { baseline_file, expected_csv, expected_summary, tonight_file }

const usual_options = "--phase-limit 5 --ratio-limit 1.25 --archive reports"
const first_run = "2027-01-07T030000Z"

fn with_tool(settings: [Str] = [], scene: fn()) {
  files: [(Str, [u8])] = [("baseline.csv", baseline_file), ("tonight.csv", tonight_file)]
  scenarios.run(main, autostart: false, settings: settings, files: files, () => {
    _ = mail_relay_address("smtp")
    night = time.parse("2027-01-07T03:00:00Z") else panic("that's a time")
    scenarios.move_clock(night - Clock.now())
    scene()
  })
}

fn run_tool(options: Str = "") -> CommandResult {
  mail_options =
    "--from array@example.org --to ann@example.org --relay {mail_relay_address("smtp")}"
  run_command("baseline.csv tonight.csv {usual_options} {mail_options} {options}")
}

fn failure(exit_code: Int, message: Str) -> CommandResult {
  CommandResult { exit_code, stderr: "drift-mailer: {message}\n" }
}

fn expect_archived(name: Str) {
  expect read_file("reports/{name}/comparison.csv") == expected_csv
  expect read_file("reports/{name}/summary.txt") == expected_summary
}

test "archives the report, and mails it to each engineer" with scenarios {
  with_tool(() => {
    since = checkpoint()
    expect run_tool("--to bob@example.org") == CommandResult {
      stdout: "{expected_summary}\nArchived as {first_run}. Mailed to 2 recipients.\n",
    }

    for engineer in ["ann", "bob"] {
      [mail] = since.outgoing_calls("MAIL {engineer}@example.org") else panic("each gets one")
      expect mail.header("subject") == "Calibration drift 2027-01-07: 3 flagged, 2 missing, 1 ok"
      expect mail.body.replace("\r\n", "\n").contains(expected_summary)
    }

    scenarios.power_loss()
    expect_archived(first_run)
  })
}

test "an earlier report is left alone" with scenarios {
  with_tool(() => {
    write_file("reports/{first_run}/summary.txt", "earlier")
    expect run_tool().exit_code == 0
    expect read_file("reports/{first_run}/summary.txt") == "earlier"
    expect_archived("{first_run}-2")
  })
}

fn archived_name(outcome: CommandResult) -> Text {
  expect outcome.exit_code == 0
  (_, some(rest)) = outcome.stdout.cut_text("Archived as ") else panic("it names the report")
  rest.cut('.').0
}

test "runs at the same time each keep their own report" with scenarios {
  with_tool(() => {
    outcomes = simulate(only: [], () => tasks.map_index(3, _ => run_tool()))
    names = Set.of(outcomes.map(outcome => archived_name(outcome)))
    expect names.size == 3
    for name in names { expect_archived(name) }
  })
}

test "nothing is mailed if the disk is full" with scenarios {
  with_tool(() => {
    since = checkpoint()
    scenarios.set_disk_fault(:full)
    cause = "reports/{first_run}/comparison.csv: the disk is full"
    expect run_tool() == failure(3, "the report can't be archived, so it wasn't mailed: {cause}")
    expect since.outgoing_calls("MAIL").is_empty()
  })
}

test "a report that the relay refuses is still archived" with scenarios {
  with_tool(() => {
    set_peer("smtp", :status(451))
    problem = "wasn't mailed: the relay answered 451 as the scene has it"
    expect run_tool() == failure(4, "the report is archived as {first_run}, but {problem}")
    expect_archived(first_run)
  })
}

test "a mail that the relay doesn't confirm isn't called a success" with scenarios {
  with_tool(() => {
    set_peer("smtp", :drop)
    problem = "may not have been mailed: the relay closed the connection"
    expect run_tool() == failure(5, "the report is archived as {first_run}, but {problem}")
  })
}

test "recipients that the relay refused are named" with scenarios {
  with_tool(() => {
    Relay.send.answer_next(:ended(:partly_accepted("bob@example.org (550 no such user)")))
    problem = "was mailed to everyone but bob@example.org (550 no such user)"
    expect run_tool() == failure(5, "the report is archived as {first_run}, but {problem}")
  })
}

test "whatever fails, what was mailed is in the archive" with scenarios {
  with_tool(() => {
    since = checkpoint()
    outcome = simulate(() => run_tool())
    scenarios.power_loss()

    mails = since.outgoing_calls("MAIL").size
    expect mails <= 1
    if outcome.exit_code == 0 { expect mails == 1 }
    if mails == 1 {
      expect scenarios.count_files_containing(expected_csv) == 1
      expect scenarios.count_files_containing("B1  not in the baseline\n") == 1
    }
  })
}

test "the password isn't printed, archived or mailed" with scenarios {
  with_tool(settings: ["SMTP_PASSWORD=swordfish"], () => {
    since = checkpoint()
    outcome = run_tool("--user array")
    expect outcome.exit_code == 0 and not (outcome.stdout + outcome.stderr).contains("swordfish")
    expect since.places_reached("swordfish").is_empty()
    expect scenarios.count_files_containing("swordfish") == 0
  })
}

test "says what's wrong with a file" with scenarios {
  with_tool(() => {
    write_file("tonight.csv", "element,amplitude,phase\nA1,1,north\n")
    expect run_tool() == failure(2, "tonight.csv: line 2: the phase must be a number of degrees")

    write_file("tonight.csv", "element,amplitude,phase\nA1,1\n")
    expect run_tool()
      == failure(2, "tonight.csv: a row has a different number of cells than the header, on line 2")

    scenarios.remove_file("baseline.csv")
    expect run_tool() == failure(2, "baseline.csv: no such file or folder")
  })
}

fn expect_refusal(options: Str, message: Str) {
  outcome = run_tool(options)
  expect outcome.exit_code == 2 and outcome.stderr.contains(message)
}

test "refuses options that make no sense" with scenarios {
  with_tool(() => {
    expect_refusal("--phase-limit -1", "can't be negative")
    expect_refusal("--phase-limit wide", "must be a number")
    expect_refusal("--ratio-limit 0.9", "must be at least 1")
    expect_refusal("--to bob", "must be an email address")
    expect_refusal("--user array", "--user needs a password in SMTP_PASSWORD")
    expect_refusal("--user array --security plain", "--user needs an encrypted connection")
  })
}
