// Keeping the relay's password out of what's printed, archived and mailed.
import server/scenarios { checkpoint }
import ../main { mail_failure, run_tool, with_tool }
import ../relay { Relay }

test "the password isn't printed, archived or mailed" with scenarios {
  with_tool(settings: ["SMTP_PASSWORD=swordfish"], () => {
    since = checkpoint()
    outcome = run_tool("--user array")
    expect outcome.exit_code == 0 and not (outcome.stdout + outcome.stderr).contains("swordfish")
    expect since.places_reached("swordfish").is_empty()
    expect scenarios.count_files_containing("swordfish") == 0
  })
}

test "the password isn't printed or archived if an engineer is refused" with scenarios {
  with_tool(settings: ["SMTP_PASSWORD=swordfish"], () => {
    Relay.send.answer_next(:ended(:partly_accepted("bob")))
    expect run_tool("--user array") == mail_failure(5, "was mailed to everyone but bob")
    expect scenarios.count_files_containing("swordfish") == 0
  })
}

test "whatever fails, the password isn't printed or archived" with scenarios {
  with_tool(settings: ["SMTP_PASSWORD=swordfish"], () => {
    outcome = simulate(() => run_tool("--user array"))
    expect not (outcome.stdout + outcome.stderr).contains("swordfish")
    expect scenarios.count_files_containing("swordfish") == 0
  })
}
