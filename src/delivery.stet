// Archives a report, and only then mails it. If every engineer gets it, it's marked as mailed.
import smtp
import time
import ./archive { Archive }
import ./relay { Outcome, Relay }
import ./report { Report }

pub data Addresses { from: smtp.Address, to: List<smtp.Address> }

// A report that's in the archive under this name, and how its mail fared. `mark_problem` says why
// one that every engineer got couldn't be marked as mailed.
pub data Receipt { archived_as: Text, outcome: Outcome, mark_problem: Text? = none }

pub data NotArchived { reason: Text }

fn compose(report: Report, addresses: Addresses) -> smtp.Mail {
  attachment = smtp.Attachment {
    name: "drift-{time.date(report.at)}.csv",
    media_type: "text/csv",
    bytes: report.csv.bytes,
  }

  smtp.Mail {
    sender: smtp.Mailbox { name: "", address: addresses.from },
    to: addresses.to.map(address => smtp.Mailbox { name: "", address }),
    subject: report.subject,
    text: report.summary,
    attachments: [attachment],
  }
}

// Returns what went wrong, if anything did.
fn mark_mailed(name: Str) -> Text? {
  match Archive.mark_mailed(name) {
    :marked => none
    :failed(reason) => reason
    :timed_out | :canceled | :malformed => "it was interrupted"
  }
}

pub fn deliver(report: Report, addresses: Addresses) -> Receipt {
  // What's mailed has been archived.
  claim before Relay.send(mail) {
    any Archive.store(kept) returned :stored(_) {
      mail.subject == kept.subject
        and mail.text == kept.summary
        and mail.attachments.size == 1
        and mail.attachments[0].bytes == kept.csv.bytes
    }
  }

  // It's this report, and it's addressed to every engineer.
  claim before Archive.store(kept) { kept == report }
  claim before Relay.send(mail) { mail.to.map(mailbox => mailbox.address) == addresses.to }

  // An archived report is sent once, and only the relay can say that it was accepted.
  claim Archive.store called and succeeds == (Archive.store returned :stored(_))
  claim Relay.send.calls.size <= 1
  claim if succeeds { Relay.send called }
  claim if succeeds and result.outcome is :accepted { Relay.send returned :ended(:accepted) }

  // Only this report is marked, and only once it's accepted. A mark that fails is reported.
  claim before Archive.mark_mailed(name) {
    Relay.send returned :ended(:accepted)
      and any Archive.store(_) returned :stored(stored_as) { stored_as == name }
  }

  claim if succeeds and result.outcome is :accepted {
    (result.mark_problem is none) == (Archive.mark_mailed returned :marked)
  }

  archived_as = match Archive.store(report) {
    :stored(name) => name
    :failed(reason) => fail NotArchived { reason }
    :timed_out | :canceled | :malformed => fail NotArchived { reason: "it was interrupted" }
  }

  outcome: Outcome = match Relay.send(compose(report, addresses)) {
    :ended(ended) => ended
    :timed_out | :canceled | :malformed => :unconfirmed("it was interrupted", none)
  }

  mark_problem = if outcome is :accepted { mark_mailed(archived_as) } else { none }
  Receipt { archived_as, outcome, mark_problem }
}
