// Saving tonight's report in the archive, and marking it as mailed.
import tasks
import server/scenarios { CommandResult, checkpoint, read_file, set_peer, write_file }
import ../main {
  disk_contents, expect_archived, failure, first_run, mail_failure, run_tool, with_tool,
  write_calibrations,
}
import ../relay { Relay }
import ../samples { expected_csv, expected_summary }

test "an earlier report is left alone" with scenarios {
  with_tool(() => {
    write_file("reports/{first_run}/summary.txt", "earlier")
    expect run_tool().exit_code == 0
    expect read_file("reports/{first_run}/summary.txt") == "earlier"
    expect_archived("{first_run}-2")
  })
}

fn archived_name(outcome: CommandResult) -> Text {
  expect outcome.exit_code == 0
  (_, some(rest)) = outcome.stdout.cut_text("Archived as ") else panic("it names the report")
  rest.cut('.').0
}

test "runs at the same time each keep their own report" with scenarios {
  with_tool(() => {
    outcomes = simulate(only: [], () => tasks.map_index(3, _ => run_tool()))
    names = Set.of(outcomes.map(outcome => archived_name(outcome)))
    expect names.size == 3
    for name in names {
      expect_archived(name)
      expect read_file("reports/{name}/mailed") == ""
    }
  })
}

test "nothing is mailed if the disk is full" with scenarios {
  with_tool(() => {
    since = checkpoint()
    scenarios.set_disk_fault(:full)
    cause = "reports/{first_run}/comparison.csv: the disk is full"
    expect run_tool() == failure(3, "the report can't be archived, so it wasn't mailed: {cause}")
    expect since.outgoing_calls("MAIL").is_empty()
  })
}

test "nothing is written or mailed if the archive is a plain file" with scenarios {
  with_tool(() => {
    write_calibrations("A1,1,0\nA2,1,0\n", "A1,1,21\nA2,1,21\n")
    write_file("reports", "not a folder\n")
    before = disk_contents()
    since = checkpoint()
    outcome = run_tool("--changes")
    expect outcome.exit_code == 3 and outcome.stdout == ""
    expect outcome.stderr.contains("can't be archived")
    expect disk_contents() == before and since.outgoing_calls("MAIL").is_empty()
  })
}

test "a report that the relay refuses is still archived" with scenarios {
  with_tool(() => {
    set_peer("smtp", :status(451))
    problem = "wasn't mailed: the relay answered 451 as the scene has it"
    expect run_tool() == mail_failure(4, problem)
    expect_archived(first_run)
  })
}

test "a report that only some engineers got is archived, but isn't marked" with scenarios {
  with_tool(() => {
    Relay.send.answer_next(:ended(:partly_accepted("bob")))
    expect run_tool() == mail_failure(5, "was mailed to everyone but bob")
    expect_archived(first_run)
    expect read_file("reports/{first_run}/mailed") is none
  })
}

test "a report that can't be marked as mailed is still a success" with scenarios {
  with_tool(() => {
    mark = "reports/{first_run}/mailed"
    scenarios.main_host().edit_disk(disk => disk.denied.push(mark))
    problem = "the report was mailed, but can't be marked as that: {mark}: access is denied"
    expect run_tool() == CommandResult {
      stdout: "{expected_summary}\nArchived as {first_run}. Mailed to 1 recipient.\n",
      stderr: "drift-mailer: {problem}\n",
    }

    expect read_file(mark) is none
  })
}

test "whatever fails, what was mailed is in the archive" with scenarios {
  with_tool(() => {
    since = checkpoint()
    outcome = simulate(() => run_tool())
    scenarios.power_loss()

    mails = since.outgoing_calls("MAIL").size
    expect mails <= 1
    if outcome.exit_code == 0 { expect mails == 1 }
    if read_file("reports/{first_run}/mailed") is not none { expect mails == 1 }
    if mails == 1 {
      expect scenarios.count_files_containing(expected_csv) == 1
      expect scenarios.count_files_containing("B1  not in the baseline\n") == 1
    }
  })
}

test "whatever fails, earlier reports stay, and a summary has its CSV" with scenarios {
  with_tool(() => {
    files = ["reports/{first_run}/comparison.csv", "reports/{first_run}/summary.txt"]
    for file in files { write_file(file, "earlier") }
    _ = simulate(() => run_tool())
    scenarios.power_loss()

    for file in files { expect read_file(file) == "earlier" }
    if scenarios.count_files_containing("B1  not in the baseline\n") > 0 {
      expect scenarios.count_files_containing(expected_csv) == 1
    }
  })
}
