// The command: reads the options and both calibrations, and reports on their differences.
import cli
import io
import system
import ./archive { Archive, ArchiveFolder }
import ./calibration { Calibration }
import ./comparison
import ./drift { Limits, PhaseLimit, RatioLimit }
import ./report { Report }

// Compares tonight's calibration with the baseline.
data Options {
  baseline: cli.File,  // the stored baseline, as CSV with the columns element, amplitude and phase
  tonight: cli.File,  // tonight's calibration, in the same form
  phase_limit: PhaseLimit,  // flag a phase that has changed by more than this
  ratio_limit: RatioLimit,  // flag an amplitude that has risen or fallen by more than this factor
  archive: cli.File,  // keep each run's CSV and summary under this folder
}

Options is cli.Cli {
  baseline as "BASELINE",
  tonight as "TONIGHT",
  phase_limit as "--phase-limit DEGREES",
  ratio_limit as "--ratio-limit FACTOR",
  archive as "--archive FOLDER"
}

table Trouble  | exit_code: u8 {
  bad_input    | 2
  not_archived | 3
}

data Failure { trouble: Trouble, message: Text }

fn read_calibration(path: Path, name: Str) -> Calibration {
  text = io.read_text(path) catch e { fail Failure { trouble: :bad_input, message: e.unquoted() } }
  calibration.parse(text) catch e { fail Failure { trouble: :bad_input, message: "{name}: {e}" } }
}

fn make_report(options: Options) -> Report {
  baseline = read_calibration(options.baseline.path(), options.baseline.text())
  tonight = read_calibration(options.tonight.path(), options.tonight.text())
  limits = Limits { phase: options.phase_limit, ratio: options.ratio_limit }
  rows = comparison.compare(baseline, tonight, limits)
  report.write(rows, report.Run {
    at: Clock.now(),
    baseline_name: options.baseline.text(),
    tonight_name: options.tonight.text(),
    limits,
  })
}

fn store(written: Report) -> Text {
  match Archive.store(written) {
    :stored(name) => name
    :failed(message) => fail Failure { trouble: :not_archived, message }
    :timed_out | :canceled | :malformed => fail Failure {
      trouble: :not_archived,
      message: "it was interrupted",
    }
  }
}

fn run(options: Options) {
  written = make_report(options)
  with Archive = ArchiveFolder { path: options.archive.path() } {
    name = store(written)
    Console.print("{written.summary}\nArchived as {name}.")
  }
}

fn main() -> u8 {
  options = cli.read<Options>("drift-mailer") catch e { return cli.report(e) }
  run(options) catch failure {
    message = system.unquoted_line(failure.message)
    return io.report(failure.trouble.exit_code, "drift-mailer: {message}")
  }

  0
}
