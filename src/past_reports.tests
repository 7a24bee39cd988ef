import system { FakeDisk }
import ./archive { Archive, ArchiveFolder }
import ./archive_names { timestamp }
import ./samples { expected_csv, sample_csv, write_report }

with Fs, Disk, FileInfo, FileControl = FakeDisk.new()

const night = "2025-03-01T030000Z"
const next_night = "2025-03-02T030000Z"
const third_night = "2025-03-03T030000Z"

fn read_reports() -> PastReports { read("reports", "reports") }

fn readable(name: Str, latest: Text? = none) -> PastReports {
  PastReports {
    source: :readable(name),
    earlier: archived_csv.parse(sample_csv(name)),
    latest: if latest is some(later) { archived_csv.parse(sample_csv(later)) } else { none },
  }
}

test "there's no earlier report until one is marked" {
  expect read_reports() == PastReports { source: :no_report }
  write_report(night, is_mailed: false)
  expect read_reports() == PastReports { source: :no_report }
  with Archive = ArchiveFolder { path: "reports" } { expect Archive.mark_mailed(night) is :marked }
  expect read_reports() == readable(night)
}

test "only a run's own folder counts" {
  write_report(night)
  write_report(
    each(
      "saved-copy",
      "2025-03-02",
      "2025-03-02T030000Z.bak",
      "2025-03-02T030000Z-",
      "2025-03-02T030000Z-1",
      "2025-03-02T030000Z-02",
      "2025-03-02T030000Z-2-3",
      "2025-03-02T030000Z-+2",
      "2025-03-02t030000z",
      "2025-13-02T030000Z",
      "2026-02-30T030000Z",
      "2025-03-02T250000Z",
      "2025-03-02T0é000Z",
    )
  )

  expect read_reports() == readable(night)
}

test "a file isn't a report, and a folder isn't a mark" {
  write_report(night)
  Fs.write_file(each("reports/{next_night}", "reports/{next_night}/mailed/note"), "")
  expect read_reports() == readable(night)
}

test "a folder's number may have any count of digits" {
  last = "{night}-1{"0".repeat(30)}"
  for name in ["{night}-{"9".repeat(30)}", last, "{night}-2"] { write_report(name) }
  expect read_reports() == readable(last)
}

data PastRun { hour: Hour, attempt: Attempt, is_mailed: Bool }
type Hour = Int where 22 <= it <= 25
type Attempt = Int where 1 <= it <= 120

fn PastRun.name(self) -> Text {
  stamp = timestamp(Moment.epoch() + 1h * @hour)
  if @attempt == 1 { stamp } else { "{stamp}-{@attempt}" }
}

test "the earlier report is the last that was mailed, and the latest is the last of all" (
  runs: [PastRun],
) {
  for run in runs { write_report(run.name(), is_mailed: run.is_mailed) }
  mailed = runs.filter(run => run.is_mailed)
  latest = runs.max_by(run => (run.hour, run.attempt)).map(run => run.name())
  expect read_reports() == match mailed.max_by(run => (run.hour, run.attempt)) {
    some(found) => readable(found.name(), if latest == found.name() { none } else { latest })
    none => PastReports { source: :no_report }
  }
}

type CsvDamage = absent | cut_off | not_utf8 | denied

fn damage_csv(name: Str, damage: CsvDamage) {
  file = "reports/{name}/comparison.csv"
  match damage {
    :absent => io.remove("reports/{name}/comparison.csv")
    :cut_off => Fs.write_file(file, expected_csv[..200])
    :not_utf8 => Fs.write_file(file, [0xff, '\n'])
    :denied => Fs.denied.push(file)
  }
}

test "an older report never stands in for one that can't be read" {
  write_report(night)
  write_report(next_night)
  if each(true, false) {
    damage_csv(next_night, each(CsvDamage.all))
  } else {
    Fs.denied.push("reports/{next_night}/mailed")
  }

  expect read_reports() == PastReports { source: :unreadable(next_night) }
}

test "a latest report that can't be read is ignored, and no other stands in" {
  write_report(night)
  for name in [next_night, third_night] { write_report(name, is_mailed: false) }
  damage_csv(third_night, each(CsvDamage.all))
  expect read_reports() == readable(night)
}

test "only a run's own folder can be the latest report" {
  write_report(night)
  for name in [next_night, "saved-copy"] { write_report(name, is_mailed: false) }
  Fs.write_file("reports/{third_night}", "")
  expect read_reports() == readable(night, latest: next_night)
}

test "an archive that can't be listed isn't taken for an empty one" {
  write_report(night)
  Fs.denied.push("reports")
  expect read_reports() == PastReports { source: :unreadable("reports") }
}

test "whatever fails, no other report is read" {
  write_report(night)
  write_report(next_night)
  found = simulate(() => read_reports())
  expect found == readable(next_night)
    or found == PastReports { source: :unreadable(next_night) }
    or found == PastReports { source: :unreadable("reports") }
}

test "whatever fails, no other report is taken for the latest" {
  write_report(night)
  for name in [next_night, third_night] { write_report(name, is_mailed: false) }
  found = simulate(() => read_reports())
  expect found.latest is none or found == readable(night, latest: third_night)
}
