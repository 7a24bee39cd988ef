import system { FakeDisk }
import ./samples { expected_csv }

with Fs, Disk, FileInfo, FileControl = FakeDisk.new()

const night = "2025-03-01T030000Z"
const next_night = "2025-03-02T030000Z"

fn add_report(name: Str, is_mailed: Bool = true) {
  Fs.write_file("reports/{name}/comparison.csv", expected_csv)
  if is_mailed { Fs.write_file("reports/{name}/mailed", "") }
}

fn read_reports() -> Earlier { read_earlier("reports", "reports") }

fn readable(name: Str) -> Earlier {
  Earlier { source: :readable(name), verdicts: earlier.parse(expected_csv) }
}

test "there's no earlier report until one is marked" {
  expect read_reports() == Earlier { source: :no_report }
  add_report(night, is_mailed: false)
  expect read_reports() == Earlier { source: :no_report }
  save_mark("reports", night)
  expect read_reports() == readable(night)
}

test "only a run's own folder counts" {
  add_report(night)
  add_report(
    each(
      "saved-copy",
      "2025-03-02",
      "2025-03-02T030000Z.bak",
      "2025-03-02T030000Z-",
      "2025-03-02T030000Z-1",
      "2025-03-02T030000Z-02",
      "2025-03-02T030000Z-2-3",
      "2025-03-02T030000Z-+2",
      "2025-03-02t030000z",
      "2025-13-02T030000Z",
      "2026-02-30T030000Z",
      "2025-03-02T250000Z",
      "2025-03-02T0é000Z",
    )
  )

  expect read_reports() == readable(night)
}

test "any name can be judged" (name: Text) { _ = is_run_name(name) }

test "a file isn't a report, and a folder isn't a mark" {
  add_report(night)
  Fs.write_file(each("reports/{next_night}", "reports/{next_night}/mailed/note"), "")
  expect read_reports() == readable(night)
}

test "a folder's number may have any count of digits" {
  last = "{night}-1{"0".repeat(30)}"
  for name in ["{night}-{"9".repeat(30)}", last, "{night}-2"] { add_report(name) }
  expect read_reports() == readable(last)
}

data PastRun { hour: Hour, attempt: Attempt, is_mailed: Bool }
type Hour = Int where 22 <= it <= 25
type Attempt = Int where 1 <= it <= 120

fn PastRun.name(self) -> Text {
  stamp = timestamp(Moment.epoch() + 1h * @hour)
  if @attempt == 1 { stamp } else { "{stamp}-{@attempt}" }
}

test "the earlier report is the latest that was mailed" (runs: [PastRun]) {
  for run in runs { add_report(run.name(), run.is_mailed) }
  mailed = runs.filter(run => run.is_mailed)
  expect read_reports() == match mailed.max_by(run => (run.hour, run.attempt)) {
    some(latest) => readable(latest.name())
    none => Earlier { source: :no_report }
  }
}

test "an older report never stands in for one that can't be read" {
  add_report(night)
  add_report(next_night)
  file = "reports/{next_night}/comparison.csv"
  match each("absent", "cut off", "not UTF-8", "denied", "mark denied") {
    "absent" => io.remove("reports/{next_night}/comparison.csv")
    "cut off" => Fs.write_file(file, expected_csv[..200])
    "not UTF-8" => Fs.write_file(file, [0xff, '\n'])
    "denied" => Fs.denied.push(file)
    else => Fs.denied.push("reports/{next_night}/mailed")
  }

  expect read_reports() == Earlier { source: :unreadable(next_night) }
}

test "an archive that can't be listed isn't taken for an empty one" {
  add_report(night)
  Fs.denied.push("reports")
  expect read_reports() == Earlier { source: :unreadable("reports") }
}

test "whatever fails, no other report is read" {
  add_report(night)
  add_report(next_night)
  found = simulate(() => read_reports())
  expect found == readable(next_night)
    or found == Earlier { source: :unreadable(next_night) }
    or found == Earlier { source: :unreadable("reports") }
}
