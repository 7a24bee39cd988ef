// Keeps every run's CSV and summary, in a folder of its own, and finds the last that was mailed.
import file_details
import io
import runtime
import system
import tasks
import time
import ./earlier { Earlier, Verdicts }
import ./report { Report }

pub port Archive {
  // `stored` means that both files would survive a power cut. It holds their folder's name.
  store(report: Report) keeps within forever -> stored(Text) | failed(Text)

  // Records that the relay took the report in this folder for every engineer.
  mark_mailed(name: Str) keeps within forever -> marked | failed(Text)
}

pub data ArchiveFolder { path: Path }

pub ArchiveFolder is Archive {
  fn store(self, report: Report) -> Archive.store {
    // It only says `stored` once this report has been saved in this archive.
    claim before save(folder, kept) { identical(folder, @path) and kept == report }
    claim if result is :stored(name) { save returned name }

    :stored(save(@path, report) catch e { return :failed(e.unquoted()) })
  }

  fn mark_mailed(self, name: Str) -> Archive.mark_mailed {
    claim before save_mark(folder, marked) { identical(folder, @path) and marked == name }

    save_mark(@path, name) catch e { return :failed(e.unquoted()) }
    :marked
  }
}

const timestamp_size = "2027-01-07T030000Z".size

// Returns a name such as 2027-01-07T030000Z, which sorts by time.
fn timestamp(at: Moment) -> Text {
  clock = time.time_of_day(at)
  "{time.date(at)}T{clock.hour.zero_pad(2)}{clock.minute.zero_pad(2)}{clock.second.zero_pad(2)}Z"
}

// Making a folder fails if its name is taken, so two runs in one second can't get the same one.
fn make_run_folder(archive: Path, at: Moment) -> Text {
  var name = timestamp(at), attempt = 1
  loop {
    file_details.make_folder("{archive}/{name}", 0o777) catch io.Error { reason: :exists, .. } {
      attempt += 1
      name = "{timestamp(at)}-{attempt}"
      continue
    }

    return name
  }
}

// These are for the claims, which can't write out a path themselves.
fn folder_path(archive: Path, name: Str) -> Path { "{archive}/{name}" }
fn csv_path(archive: Path, name: Str) -> Path { "{archive}/{name}/comparison.csv" }
fn summary_path(archive: Path, name: Str) -> Path { "{archive}/{name}/summary.txt" }
fn mark_path(archive: Path, name: Str) -> Path { "{archive}/{name}/mailed" }

spec fn was_made(folder: Path) -> Bool {
  any file_details.make_folder(made, _, is_durable) returned _ {
    identical(made, folder) and is_durable
  }
}

spec fn was_saved(file: Path, contents: Str) -> Bool {
  any io.save_new(path, saved, _) returned _ { identical(path, file) and saved == contents.bytes }
}

// Returns the name of the report's folder.
fn save(archive: Path, report: Report) -> Text {
  // The folder is a new one, and holds both files in full.
  claim if succeeds {
    was_made(folder_path(archive, result))
      and was_saved(csv_path(archive, result), report.csv)
      and was_saved(summary_path(archive, result), report.summary)
  }

  // It writes no other file, so it can't mark a report as mailed.
  claim before io.save_new(path, _, _) {
    any make_run_folder(_, _) returned name {
      identical(path, csv_path(archive, name)) or identical(path, summary_path(archive, name))
    }
  }

  // Only a call that can't replace a file is used to write one.
  claim never uses files except [io.make_folders, file_details.make_folder, io.save_new]

  io.make_folders(archive)
  name = make_run_folder(archive, report.at)
  io.save_new("{archive}/{name}/comparison.csv", report.csv)
  io.save_new("{archive}/{name}/summary.txt", report.summary)
  name
}

fn save_mark(archive: Path, name: Str) {
  claim if succeeds { was_saved(mark_path(archive, name), "") }
  claim before io.save_new(path, _, _) { identical(path, mark_path(archive, name)) }
  claim never uses files except [io.save_new]

  io.save_new("{archive}/{name}/mailed", "")
}

// Whether `make_run_folder` could have given a folder this name.
fn is_run_name(name: Str) -> Bool {
  if not name.is_ascii() or name.size < timestamp_size { return false }
  (stamp, suffix) = (name[..timestamp_size], name[timestamp_size..])
  at = time.parse("{stamp[..13]}:{stamp[13..15]}:{stamp[15..]}") else return false
  if timestamp(at) != stamp { return false }

  attempt = suffix.strip_prefix("-") else return suffix.is_empty()
  attempt is not "" | "1"
    and not attempt.starts_with("0")
    and attempt.bytes.all(byte => byte.is_digit())
}

// Returns the runs' folders, oldest first. Of two numbers, the longer is the larger.
fn list_runs(archive: Path) -> List<Text> {
  names = io.list_names(archive) catch io.Error { reason: :missing | :not_folder, .. } { [] }
  names
    .filter(name => is_run_name(name))
    .sorted_by(name => (name[..timestamp_size], name.size, name[..]))
}

fn is_file(path: Path) -> Bool { io.stat(path)?.kind is some(:file) }

fn is_marked(archive: Path, name: Str) -> Bool {
  claim if succeeds and result {
    any io.stat(path) returned some(_) { identical(path, mark_path(archive, name)) }
  }

  is_file(mark_path(archive, name))
}

fn memory_limit() -> Int { runtime.read(:memory_limit) else system.no_limit }

// The runtime's own :memory_left only knows of a task's limits, and not the process's.
fn memory_left() -> Int { max(memory_limit() - (runtime.read(:memory) else 0), 0) }

// Returns none if the CSV is absent or damaged. Nothing in it may stop tonight's report, so a pipe
// isn't opened, and one that's too large for `memory` only ends its own task. A task can briefly
// use three times its limit.
fn read_verdicts(archive: Path, name: Str, memory: Int) -> Verdicts? {
  claim before earlier.parse(text) {
    any io.read_text(from, _) returned read {
      identical(from, csv_path(archive, name)) and read == text
    }
  }

  claim if result is some(verdicts) { earlier.parse returned verdicts }

  path = csv_path(archive, name)
  limits = tasks.Limits { memory: memory / 3 }
  {
    if not is_file(path) { return none }
    tasks.isolated(limits, () => earlier.parse(io.read_text(path)))
  } catch _ {
    none
  }
}

// Whether a name in the archive is a folder, or can't be told from one.
fn may_be_folder(archive: Path, name: Str) -> Bool {
  (io.stat(folder_path(archive, name)) catch _ { return true })?.kind is some(:folder)
}

// Reads the last of these reports, and never one before it. The earlier report is already in
// memory, so this one has to fit in what's left.
fn read_latest(archive: Path, names: [Text]) -> Verdicts? {
  name = try names.last_where(name => may_be_folder(archive, name))
  read_verdicts(archive, name, memory_left())
}

spec fn was_found_marked(archive: Path, name: Str) -> Bool {
  any is_marked(searched, found) returned true { identical(searched, archive) and found == name }
}

spec fn was_read(archive: Path, name: Str, verdicts: Verdicts) -> Bool {
  any read_verdicts(folder, read, _) returned some(parsed) {
    identical(folder, archive) and read == name and parsed == verdicts
  }
}

// Reads the latest report that's marked as mailed, and the latest of any that follow it. It never
// falls back on an older one, which could pass off a fault as known. `archive_name` is for when the
// archive itself can't be read.
pub fn read_earlier(archive: Path, archive_name: Str) -> Earlier {
  claim never fails
  claim never uses files except [files.read]

  // The search stops at the first folder that's marked, or that may be.
  claim before is_marked(_, _) { is_marked never returned true and is_marked never failed }

  // Any verdicts are those of that folder.
  claim match result.source {
    :readable(name) => was_found_marked(archive, name) and was_read(archive, name, result.verdicts)
    else => result.verdicts.is_empty()
  }

  // Any latest verdicts are those of a folder that the search passed over, and they aren't dropped.
  claim if result.latest is some(latest) {
    any is_marked(_, name) returned false { was_read(archive, name, latest) }
  }

  claim if result.source is :readable(_) { read_latest returned result.latest }

  names = list_runs(archive) catch _ { return Earlier { source: :unreadable(archive_name) } }
  for at, name in reverse names {
    invariant every later in at..names.size {
      any is_marked(_, passed) returned false { passed == names[later] }
    }

    is_mailed = is_marked(archive, name) catch _ { return Earlier { source: :unreadable(name) } }
    if not is_mailed { continue }

    verdicts = read_verdicts(archive, name, memory_limit())
      else return Earlier { source: :unreadable(name) }
    latest = read_latest(archive, names[at + 1..])
    return Earlier { source: :readable(name), verdicts, latest }
  }

  Earlier { source: :no_report }
}
