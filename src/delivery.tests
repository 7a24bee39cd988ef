import ./samples { address }

type FakeArchive {}

FakeArchive is Archive {
  fn store(self, _report: Report) -> Archive.store { :stored("tonight") }
  fn mark_mailed(self, _name: Str) -> Archive.mark_mailed { :marked }
}

type FakeRelay {}

FakeRelay is Relay {
  fn send(self, _mail: smtp.Mail) -> Relay.send { :ended(:accepted) }
}

with Archive = FakeArchive {}, Relay = FakeRelay {}

fn deliver_sample() -> Receipt {
  deliver(
    Report { at: Moment.epoch(), subject: "Drift", summary: "All is well.\n", csv: "a,b\r\n" },
    Addresses { from: address("array@example.org"), to: [address("ann@example.org")] },
  )
}

test "the report is archived before it's mailed" {
  expect deliver_sample() == Receipt { archived_as: "tonight", outcome: :accepted }
  expect before Relay.send(_) { Archive.store returned :stored(_) }

  [call] = Relay.send.calls else panic("there's one mail")
  [attachment] = call.args.mail.attachments else panic("it has one attachment")
  expect attachment.name == "drift-1970-01-01.csv" and attachment.media_type == "text/csv"
  expect attachment.bytes == "a,b\r\n".bytes
}

test "a report that can't be archived isn't mailed" {
  Archive.store.answer_next(each(:failed("the disk is full"), :timed_out, :canceled, :malformed))
  expect deliver_sample() fails NotArchived { .. }
  expect Relay.send never called
}

test "a mail that only some engineers got is reported as that" {
  outcome = Outcome.partly_accepted("bob@example.org (550 no such user)")
  Relay.send.answer_next(:ended(outcome))
  expect deliver_sample().outcome == outcome
}

test "a send that's interrupted may have gone through" {
  Relay.send.answer_next(each(:timed_out, :canceled, :malformed))
  expect deliver_sample().outcome is :unconfirmed(_, _)
}

test "a report is marked once the relay has accepted it" {
  _ = deliver_sample()
  expect Archive.mark_mailed("tonight") called
  expect before Archive.mark_mailed(_) { Relay.send returned :ended(:accepted) }
}

test "a report is marked after no other outcome" (outcome: Outcome) {
  Relay.send.answer_next(:ended(outcome))
  _ = deliver_sample()
  expect (Archive.mark_mailed called) == (outcome is :accepted)
}

test "a mark that fails doesn't undo the mail" {
  Archive.mark_mailed.answer_next(each(:failed("it's full"), :timed_out, :canceled, :malformed))
  receipt = deliver_sample()
  expect receipt.outcome is :accepted and receipt.mark_problem is not none
}
