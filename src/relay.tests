import server/scenarios { checkpoint, mail_relay_address, run_command, set_peer }
import ./samples { address }

// A program that sends one mail, and prints how it fared.
fn send_one() -> u8 {
  peer = settings.peer("RELAY") catch _ { return 2 }
  relay = SmtpRelay { address: peer else return 2, security: :starttls }
  mail = smtp.Mail {
    sender: smtp.Mailbox { name: "", address: address("array@example.org") },
    to: [smtp.Mailbox { name: "", address: address("ann@example.org") }],
    subject: "Hello",
    text: "One\n.\nTwo\n",
  }

  with Relay = relay {
    :ended(outcome) = Relay.send(mail) else return 1
    Console.print("{outcome}")
  }

  0
}

fn with_relay(scene: fn()) {
  scenarios.run(send_one, autostart: false, settings: ["RELAY={mail_relay_address("smtp")}"], scene)
}

fn send() -> Text { run_command("").stdout.trim() }

test "the relay gets the whole mail" with scenarios {
  with_relay(() => {
    since = checkpoint()
    expect send() == "accepted"
    [mail] = since.outgoing_calls("MAIL ann@example.org") else panic("there's one mail")
    expect mail.header("subject") == "Hello"
    expect mail.body.lines() == ["One", ".", "Two"]
  })
}

test "a mail that the relay didn't take wasn't sent" with scenarios {
  with_relay(() => {
    set_peer("smtp", :down)
    expect send() == `not_sent("127.0.0.1:8092: refused")`
    set_peer("smtp", :status(550))
    expect send() == `not_sent("the relay answered 550 as the scene has it")`
  })
}

test "a mail that the relay took and didn't answer may have been sent" with scenarios {
  with_relay(() => {
    set_peer("smtp", :drop)
    expect send() == `unconfirmed("the relay closed the connection", none)`
    set_peer("smtp", :stall)
    expect send() == `unconfirmed("the peer timed out", none)`
  })
}

test "nothing goes to a relay whose certificate is wrong" with scenarios {
  with_relay(() => {
    since = checkpoint()
    scenarios.set_certificate_problem("smtp", :wrong_host)
    expect send().starts_with(`not_sent("the peer's certificate`)
    expect since.outgoing_calls("MAIL").is_empty()
  })
}

test "a status code is three short numbers at the start of a reply" {
  expect status_code("5.7.60 not allowed\n5.7.60 to send as this sender") == "5.7.60"
  expect status_code("4.2.0") == "4.2.0"
  expect status_code(each("", "no 5.1.1", "5.1", "5.1.", "5.1.1.1", "7.1.1", "5.1.1234", "5.a.1"))
    is none
}
