// What the archive's folders and files are called.
import time

const timestamp_size = "2027-01-07T030000Z".size

// Returns a name such as 2027-01-07T030000Z, which sorts by time.
pub fn timestamp(at: Moment) -> Text {
  clock = time.time_of_day(at)
  "{time.date(at)}T{clock.hour.zero_pad(2)}{clock.minute.zero_pad(2)}{clock.second.zero_pad(2)}Z"
}

// Whether `archive.make_run_folder` could have given a folder this name.
fn is_run_name(name: Str) -> Bool {
  if not name.is_ascii() or name.size < timestamp_size { return false }
  (stamp, suffix) = (name[..timestamp_size], name[timestamp_size..])
  at = time.parse("{stamp[..13]}:{stamp[13..15]}:{stamp[15..]}") else return false
  if timestamp(at) != stamp { return false }

  attempt = suffix.strip_prefix("-") else return suffix.is_empty()
  attempt is not "" | "1"
    and not attempt.starts_with("0")
    and attempt.bytes.all(byte => byte.is_digit())
}

// Returns the names that a run could have given, oldest first. Of two numbers, the longer is the
// larger.
pub fn runs_in_order(names: [Text]) -> List<Text> {
  names
    .filter(name => is_run_name(name))
    .sorted_by(name => (name[..timestamp_size], name.size, name[..]))
}

// Only claims call these, since they can't write out a path themselves. The code that saves and
// reads the files writes out its own, so that the claims check it independently.
pub fn folder_path(archive: Path, name: Str) -> Path { "{archive}/{name}" }
pub fn csv_path(archive: Path, name: Str) -> Path { "{archive}/{name}/comparison.csv" }
pub fn summary_path(archive: Path, name: Str) -> Path { "{archive}/{name}/summary.txt" }
pub fn mark_path(archive: Path, name: Str) -> Path { "{archive}/{name}/mailed" }
