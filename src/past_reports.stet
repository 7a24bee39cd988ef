// Searches the archive for the reports that --changes compares tonight with.
import io
import runtime
import system
import tasks
import ./archive_names { csv_path, mark_path, runs_in_order }
import ./archived_csv { Verdicts }

// The folder of the earlier report, if there is one.
pub type Source = no_report | readable(Text) | unreadable(Text)

// The earlier report is the last that's marked as mailed, and only has verdicts if it's readable.
// The latest report is the last of all. It's only given if it follows a readable earlier one and
// can be read too, and it matters because some engineers may have been sent it.
pub data PastReports { source: Source, earlier: Verdicts = Map(), latest: Verdicts? = none }

// Returns the runs' folders, oldest first.
fn list_runs(archive: Path) -> List<Text> {
  names = io.list_names(archive) catch io.Error { reason: :missing | :not_folder, .. } { [] }
  runs_in_order(names)
}

fn is_file(path: Path) -> Bool { io.stat(path)?.kind is some(:file) }

fn is_marked(archive: Path, name: Str) -> Bool {
  claim if succeeds and result {
    any io.stat(path) returned some(_) { identical(path, mark_path(archive, name)) }
  }

  is_file("{archive}/{name}/mailed")
}

fn memory_limit() -> Int { runtime.read(:memory_limit) else system.no_limit }

// The runtime's own :memory_left only knows of a task's limits, and not the process's.
fn memory_left() -> Int { max(memory_limit() - (runtime.read(:memory) else 0), 0) }

// Returns none if the CSV is absent or damaged. Nothing in it may stop tonight's report, so a pipe
// isn't opened, and one that's too large for `memory` only ends its own task. A task can briefly
// use three times its limit.
fn read_verdicts(archive: Path, name: Str, memory: Int) -> Verdicts? {
  claim before archived_csv.parse(text) {
    any io.read_text(from, _) returned contents {
      identical(from, csv_path(archive, name)) and contents == text
    }
  }

  claim if result is some(verdicts) { archived_csv.parse returned verdicts }

  path: Path = "{archive}/{name}/comparison.csv"
  limits = tasks.Limits { memory: memory / 3 }
  {
    if not is_file(path) { return none }
    tasks.isolated(limits, () => archived_csv.parse(io.read_text(path)))
  } catch _ {
    none
  }
}

// Whether a name in the archive is a folder, or can't be told from one.
fn may_be_folder(archive: Path, name: Str) -> Bool {
  (io.stat("{archive}/{name}") catch _ { return true })?.kind is some(:folder)
}

// Reads the last of the reports that follow the earlier one, and never one before it. The earlier
// report is already in memory, so this one has to fit in what's left.
fn read_latest(archive: Path, names: [Text]) -> Verdicts? {
  name = try names.last_where(name => may_be_folder(archive, name))
  read_verdicts(archive, name, memory_left())
}

spec fn was_found_marked(archive: Path, name: Str) -> Bool {
  any is_marked(searched, found) returned true { identical(searched, archive) and found == name }
}

spec fn was_read(archive: Path, name: Str, verdicts: Verdicts) -> Bool {
  any read_verdicts(folder, tried, _) returned some(parsed) {
    identical(folder, archive) and tried == name and parsed == verdicts
  }
}

// Reads the earlier report and the latest. It never falls back on an older one for either, which
// could pass off a fault as known. `archive_name` is for when the archive itself can't be read.
pub fn read(archive: Path, archive_name: Str) -> PastReports {
  claim never fails
  claim never uses files except [files.read]

  // The search stops at the first folder that's marked, or that may be.
  claim before is_marked(_, _) { is_marked never returned true and is_marked never failed }

  // Any earlier verdicts are those of that folder.
  claim match result.source {
    :readable(name) => was_found_marked(archive, name) and was_read(archive, name, result.earlier)
    else => result.earlier.is_empty()
  }

  // Any latest verdicts are those of a folder that the search passed over, and they aren't dropped.
  claim if result.latest is some(latest) {
    any is_marked(_, name) returned false { was_read(archive, name, latest) }
  }

  claim if result.source is :readable(_) { read_latest returned result.latest }

  names = list_runs(archive) catch _ { return PastReports { source: :unreadable(archive_name) } }
  for at, name in reverse names {
    invariant every later in at..names.size {
      any is_marked(_, passed) returned false { passed == names[later] }
    }

    is_mailed = is_marked(archive, name) catch _ {
      return PastReports { source: :unreadable(name) }
    }

    if not is_mailed { continue }

    earlier = read_verdicts(archive, name, memory_limit())
      else return PastReports { source: :unreadable(name) }
    latest = read_latest(archive, names[at + 1..])
    return PastReports { source: :readable(name), earlier, latest }
  }

  PastReports { source: :no_report }
}
