// Handing the mail to the relay, and what the command says about who got it.
import tasks
import server/scenarios { CommandResult, read_file, run_command, set_peer }
import ../main { expect_archived, first_run, mail_failure, run_tool, usual_options, with_tool }
import ../relay { Relay }
import ../scripted_relay { Answer, Script, relay_address }

test "a mail that the relay doesn't confirm isn't called a success" with scenarios {
  with_tool(() => {
    set_peer("smtp", :drop)
    problem = "may not have been mailed: the relay closed the connection"
    expect run_tool() == mail_failure(5, problem)
  })
}

test "recipients that the relay refused are named" with scenarios {
  with_tool(() => {
    Relay.send.answer_next(:ended(:partly_accepted("bob@example.org (550 no such user)")))
    problem = "was mailed to everyone but bob@example.org (550 no such user)"
    expect run_tool() == mail_failure(5, problem)
  })
}

const engineers: List<Text> = ["ann@example.org", "bob@example.org", "cy@example.org"]

// Mails all three engineers. Returns how the command ended, and whom the relay took the mail for.
fn run_against(script: Script) -> (CommandResult, List<Text>) {
  to = engineers.map(engineer => "--to {engineer}").join(" ")
  mail_options = "--from array@example.org {to} --relay {relay_address} --security plain"
  (delivered_to, outcome) = tasks.all(
    () => scripted_relay.serve(script),
    () => run_command("baseline.csv tonight.csv {usual_options} {mail_options}"),
  )

  expect_archived(first_run)
  (outcome, delivered_to)
}

test "a relay that refuses every engineer hasn't been sent the report" with scenarios {
  with_tool(() => {
    answer = each(Answer.refuse, Answer.greylist)
    script = Script { recipients: [answer, answer, answer], offers_pipelining: each(false, true) }
    (outcome, delivered_to) = run_against(script)
    expect outcome == mail_failure(4, "wasn't mailed: the relay answered {answer.reply}")
    expect delivered_to.is_empty()
  })
}

test "one refused engineer is named, and the others get the report" with scenarios {
  with_tool(() => {
    var script = Script {
      recipients: [:accept, :accept, :accept],
      offers_pipelining: each(false, true),
    }

    refused = each(0..3)
    script.recipients[refused] = :refuse
    (outcome, delivered_to) = run_against(script)
    expect outcome == mail_failure(5, "was mailed to everyone but {engineers[refused]} (550 no)")
    expect delivered_to == engineers.filter(engineer => engineer != engineers[refused])
  })
}

test "a refused engineer is named even if the mail isn't confirmed" with scenarios {
  with_tool(() => {
    script = Script { recipients: [:accept, :no_such_user, :accept], message: :hang_up }
    doubt = "may not have been mailed: the relay closed the connection"
    refusal = "it certainly didn't go to bob@example.org (550 5.1.1 no such user)"
    expect run_against(script).0 == mail_failure(5, "{doubt}; {refusal}")
  })
}

test "a relay that accepts every engineer can still refuse the mail" with scenarios {
  with_tool(() => {
    script = Script { recipients: [:accept, :accept, :accept], message: :refuse }
    expect run_against(script).0 == mail_failure(4, "wasn't mailed: the relay answered 550 no")
  })
}

test "a relay that takes 4 minutes over each engineer still gets the mail" with scenarios {
  with_tool(() => {
    script = Script { recipients: [:accept, :accept, :accept], offers_pipelining: true, delay: 4m }
    (outcome, delivered_to) = run_against(script)
    expect outcome.exit_code == 0 and delivered_to == engineers
  })
}

type SecondsAllowed = Int where 0 <= it < 600

test "a relay that gives each reply within 10 minutes gets the mail" (
  seconds: SecondsAllowed,
  offers_pipelining: Bool,
) with scenarios {
  with_tool(() => {
    delay = Duration.from_seconds(seconds)
    script = Script { recipients: [:accept, :accept, :accept], offers_pipelining, delay }
    (outcome, delivered_to) = run_against(script)
    expect outcome.exit_code == 0 and delivered_to == engineers
  })
}

test "a relay that takes longer than that is given up on" with scenarios {
  with_tool(() => {
    script = Script { recipients: [:accept, :accept, :accept], delay: 601s }
    expect run_against(script).0 == mail_failure(4, "wasn't mailed: the peer timed out")
  })
}

// Checks that the command says no more and no less than is known about who has the report.
fn expect_truthful(script: Script) {
  (outcome, delivered_to) = run_against(script)
  left_out = engineers.filter(engineer => not delivered_to.has(engineer))
  expect (read_file("reports/{first_run}/mailed") is not none) == left_out.is_empty()
  if left_out.is_empty() {
    expect outcome.exit_code == 0 and outcome.stdout.ends_with("Mailed to 3 recipients.\n")
    return
  }

  expect outcome.stdout == ""
  if not delivered_to.is_empty() {
    expect outcome.exit_code == 5 and outcome.stderr.contains("was mailed to everyone but")
    expect engineers.filter(engineer => outcome.stderr.contains(engineer)) == left_out
  } else if script.message is :garble | :hang_up {
    expect outcome.exit_code == 5 and outcome.stderr.contains("may not have been mailed")
  } else {
    expect outcome.exit_code == 4 and outcome.stderr.contains("wasn't mailed")
  }
}

test "says who has the report, however the relay answers for each" (
  answers: [Answer; 3],
  offers_pipelining: Bool,
) with scenarios {
  with_tool(() => expect_truthful(Script { recipients: answers, offers_pipelining }))
}

test "says who has the report, however the relay answers the mail" with scenarios {
  with_tool(() => {
    first = each(Answer.accept, Answer.refuse)
    expect_truthful(Script { recipients: [first, :accept, :forward], message: each(Answer.all) })
  })
}

test "whether or not the mail is confirmed, the same refusals are named" (
  answers: [Answer; 3],
  offers_pipelining: Bool,
  is_garbled: Bool,
) with scenarios {
  with_tool(() => {
    script = Script { recipients: answers, offers_pipelining }
    (confirmed, delivered_to) = run_against(script)
    (unconfirmed, _) =
      run_against(Script { ..script, message: if is_garbled { :garble } else { :hang_up } })

    if delivered_to.is_empty() {
      expect unconfirmed.exit_code == 4
      return
    }

    expect unconfirmed.exit_code == 5 and unconfirmed.stderr.contains("may not have been mailed")
    expect unconfirmed.stderr.cut_text("; it certainly didn't go to ").1
      == confirmed.stderr.cut_text("mailed to everyone but ").1
  })
}

test "nothing is mailed if the relay doesn't accept the sender" with scenarios {
  with_tool(() => {
    expect_truthful(Script {
      recipients: [:accept, :accept, :accept],
      sender: each(Answer.greylist, Answer.refuse, Answer.garble, Answer.hang_up),
      offers_pipelining: each(false, true),
    })
  })
}
