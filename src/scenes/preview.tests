// --preview, which only prints the summary.
import server/scenarios { CommandResult, checkpoint }
import ../main { disk_contents, expect_refusal, failure, run_tool, with_tool, write_calibrations }
import ../samples { baseline_rows, expected_summary }

test "a preview prints just the summary, and writes and sends nothing" with scenarios {
  with_tool(() => {
    if each(false, true) { expect run_tool().exit_code == 0 }
    before = disk_contents()
    since = checkpoint()
    stdout = expected_summary
      .replace("drift 2027-01-07", "drift preview")
      .replace("Compared at:      2027-01-07 03:00 UTC\n", "")

    expect run_tool("--preview") == CommandResult { stdout }
    expect run_tool("--preview --changes").exit_code == 0
    expect disk_contents() == before and since.outgoing_calls("MAIL").is_empty()
  })
}

test "a preview still refuses bad input" with scenarios {
  with_tool(() => {
    expect_refusal("--preview --ratio-limit 0.9", "must be at least 1")
    expect_refusal("--preview --user array", "--user needs a password in SMTP_PASSWORD")
    write_calibrations(baseline_rows, ",1,0\n")
    expect run_tool("--preview") == failure(2, "tonight.csv: line 2: the element has no name")
  })
}

test "a preview refuses to sign in without encryption, as a run does" with scenarios {
  with_tool(() => {
    write_calibrations("A1,1,0\nA2,1,0\n", "A1,1,21\nA2,1,21\n")
    before = disk_contents()
    outcome = run_tool("--security plain --user array --preview")
    expect outcome.exit_code == 2 and outcome.stdout == ""
    expect outcome.stderr.contains("--user needs an encrypted connection")
    expect disk_contents() == before
  })
}
