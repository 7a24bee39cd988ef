// The command: reads the options and both calibrations, and reports on their differences.
import cli
import io
import net
import settings
import smtp
import system
import ./archive { Archive, ArchiveFolder }
import ./calibration { Calibration }
import ./changes
import ./comparison
import ./delivery { Addresses, Receipt }
import ./drift { Limits, PhaseLimit, PhasePlaces, RatioLimit }
import ./login { Login }
import ./past_reports
import ./relay { Relay, Security, SmtpRelay }
import ./report { Report }
import ./report/run_details { Run }

// There's no other way to send mail or to write a file, so these functions' claims cover every run.
claim never uses Relay except [delivery.deliver]
claim never uses files except [files.read, archive.save, archive.save_mark]

// The real archive has saved the report before the relay is even called.
claim before net.connect(_, _) { archive.save returned _ }

// A report is only marked once it's saved, and the relay has taken it for every engineer.
claim before archive.save_mark(_, name) {
  archive.save returned name and relay.was_taken_for_everyone()
}

// An email address on the command line.
data Email { address: smtp.Address }

Email is Shown, FromText {
  misfit = "must be an email address"

  fn text(self) -> Text { @address.as_str() }
  fn read(text: Str) -> Email? { Email { address: try smtp.Address.parse(text) } }
}

type Recipients = List<Email> where it.size > 0, "is required"

// Compares tonight's calibration with the baseline, archives a report and mails it.
data Options {
  baseline: cli.File,  // the stored baseline, as CSV with the columns element, amplitude and phase
  tonight: cli.File,  // tonight's calibration, in the same form
  phase_limit: PhaseLimit,  // flag a phase that has changed by more than this
  ratio_limit: RatioLimit,  // flag an amplitude that has risen or fallen by more than this factor
  archive: cli.File,  // keep each run's CSV and summary under this folder
  from: Email,  // the mail's sender
  to: Recipients,  // an engineer to mail; repeat it for each
  relay: settings.Peer,  // the SMTP relay
  security: Security = :starttls,  // how the connection to the relay is encrypted
  user: Text?,  // sign in to the relay with this name, and the password in SMTP_PASSWORD
  changes: Bool,  // also say what has changed since the last report that was mailed
  preview: Bool,  // only print the summary, and don't archive or mail anything
  phase_places: PhasePlaces?,  // show the Flagged list's phase changes to this many decimal places
} where user is none or security is not :plain, "--user needs an encrypted connection"

Options is cli.Cli {
  baseline as "BASELINE",
  tonight as "TONIGHT",
  phase_limit as "--phase-limit DEGREES",
  ratio_limit as "--ratio-limit FACTOR",
  archive as "--archive FOLDER",
  from as "--from ADDRESS",
  to as "--to ADDRESS",
  relay as "--relay HOST:PORT",
  security as "--security",
  user as "--user NAME",
  changes as "--changes",
  preview as "--preview",
  phase_places as "--phase-places N"
}

table Trouble   | exit_code: u8 {
  bad_input     | 2
  not_archived  | 3
  not_mailed    | 4
  partly_mailed | 5
}

data Failure { trouble: Trouble, message: Text }

fn read_calibration(path: Path, name: Str) -> Calibration {
  claim if succeeds {
    any calibration.parse(text) returned parsed {
      identical(parsed, result)
        and any io.read_text(from, _) returned read { identical(from, path) and read == text }
    }
  }

  text = io.read_text(path) catch e { fail Failure { trouble: :bad_input, message: e.unquoted() } }
  calibration.parse(text) catch e { fail Failure { trouble: :bad_input, message: "{name}: {e}" } }
}

spec fn was_read(file: cli.File, contents: Calibration) -> Bool {
  any read_calibration(path, _) returned parsed {
    identical(path, file.path()) and identical(parsed, contents)
  }
}

fn make_report(options: Options) -> Report {
  // Each file and each limit is used as what the command line says it is.
  claim before comparison.compare(was, now, used) {
    was_read(options.baseline, was)
      and was_read(options.tonight, now)
      and used.phase == options.phase_limit
      and used.ratio == options.ratio_limit
  }

  // The report is written from the whole comparison.
  claim before report.write(given, _, _) {
    any comparison.compare(_, _, _) returned all { given == all }
  }

  // Its phase changes are rounded just as the command line says.
  claim before report.write(_, given, _) { given.phase_places == options.phase_places }

  // With --changes, and only then, it's compared with the archive's past reports.
  claim before changes.since(past, given, used) {
    any past_reports.read(path, _) returned found {
      identical(path, options.archive.path()) and identical(found, past)
    } and any comparison.compare(_, _, same) returned all { given == all and used == same }
  }

  claim before report.write(_, _, news) {
    match news {
      some(given) => options.changes and changes.since returned given
      none => not options.changes
    }
  }

  claim if succeeds { report.write returned result }

  baseline = read_calibration(options.baseline.path(), options.baseline.text())
  tonight = read_calibration(options.tonight.path(), options.tonight.text())
  limits = Limits { phase: options.phase_limit, ratio: options.ratio_limit }
  rows = comparison.compare(baseline, tonight, limits)
  news = if options.changes {
    past = past_reports.read(options.archive.path(), options.archive.text())
    changes.since(past, rows, limits)
  } else {
    none
  }

  details = Run {
    at: Clock.now(),
    baseline_name: options.baseline.text(),
    tonight_name: options.tonight.text(),
    limits,
    is_preview: options.preview,
    phase_places: options.phase_places,
  }

  report.write(rows, details, news)
}

fn fail_unless_accepted(receipt: Receipt) {
  claim succeeds == (receipt.outcome is :accepted)

  (trouble, problem): (Trouble, Text) = match receipt.outcome {
    :accepted => return
    :not_sent(reason) => (:not_mailed, "wasn't mailed: {reason}")
    :partly_accepted(refused) => (:partly_mailed, "was mailed to everyone but {refused}")
    :unconfirmed(reason, none) => (:partly_mailed, "may not have been mailed: {reason}")
    :unconfirmed(reason, some(refused)) =>
      (:partly_mailed, "may not have been mailed: {reason}; it certainly didn't go to {refused}")
  }

  fail Failure {
    trouble,
    message: "the report is archived as {receipt.archived_as}, but {problem}",
  }
}

fn read_login(options: Options) -> Login? {
  user = try options.user
  login.from_environment(user)
    else fail Failure { trouble: :bad_input, message: "--user needs a password in SMTP_PASSWORD" }
}

// Naming the SMTP client rules out a stand-in for the relay that only says it was accepted.
spec fn was_mailed() -> Bool {
  smtp.Client.read returned :sent
    and any delivery.deliver(_, _) returned receipt { receipt.outcome is :accepted }
}

fn run(options: Options) {
  claim before delivery.deliver(sent, given) {
    make_report(options) returned sent and given.to == options.to.map(email => email.address)
  }

  claim delivery.deliver.calls.size <= 1
  claim if succeeds { was_mailed() }
  claim before Console.print(_) { was_mailed() }

  addresses = Addresses { from: options.from.address, to: options.to.map(given => given.address) }
  relay = SmtpRelay {
    address: options.relay,
    security: options.security,
    login: read_login(options),
  }

  written = make_report(options)
  with Archive = ArchiveFolder { path: options.archive.path() }, Relay = relay {
    receipt = delivery.deliver(written, addresses) catch e {
      message = "the report can't be archived, so it wasn't mailed: {e.reason}"
      fail Failure { trouble: :not_archived, message }
    }

    fail_unless_accepted(receipt)
    if receipt.mark_problem is some(problem) {
      io.print_error("drift-mailer: the report was mailed, but can't be marked as that: {problem}")
    }

    // Printing comes last, so that a closed pipe can't stop the mail.
    recipients = addresses.to.size.with_noun("recipient", "recipients")
    Console.print("{written.summary}\nArchived as {receipt.archived_as}. Mailed to {recipients}.")
  }
}

fn preview(options: Options) {
  claim never uses files except [files.read]
  claim never uses network

  // A command line that a run would refuse is refused here too.
  _ = read_login(options)
  Console.print(make_report(options).summary.trim_suffix("\n"))
}

fn main() -> u8 {
  // Unless it was asked for its help, it only exits with 0 after a run or a preview that succeeded.
  claim result != 0 or cli.read failed _ or run returned _ or preview returned _

  // --preview decides between the two, and a preview has no other way to write or to send.
  claim before run(given) { cli.read<Options> returned given and not given.preview }
  claim before preview(given) { cli.read<Options> returned given and given.preview }
  claim never uses files except [files.read, run]
  claim never uses network except [run]

  options = cli.read<Options>("drift-mailer") catch e { return cli.report(e) }
  (if options.preview { preview(options) } else { run(options) }) catch failure {
    message = system.unquoted_line(failure.message)
    return io.report(failure.trouble.exit_code, "drift-mailer: {message}")
  }

  0
}
