// Words the mail's subject, which is also the summary's first line.
import time
import ../changes { Changes, listed_changes }
import ../comparison { Row }
import ../wording { count, with_status }
import ./run_details { Run }

fn title(run: Run) -> Text {
  claim if run.is_preview { result == "Calibration drift preview" }
  claim if not run.is_preview { result == "Calibration drift {time.date(run.at)}" }

  if run.is_preview { "Calibration drift preview" } else { "Calibration drift {time.date(run.at)}" }
}

// Returns the start of the subject, which is all of it without --changes.
fn sum_up_rows(rows: [Row], run: Run) -> Text {
  spec flagged = with_status(rows, "flagged").size
  spec missing = with_status(rows, "missing").size
  spec ok = with_status(rows, "ok").size
  claim result == "{title(run)}: {flagged} flagged, {missing} missing, {ok} ok"
  claim flagged + missing + ok == rows.size

  counts = "{count(rows, :flagged)} flagged, {count(rows, :missing)} missing, {count(rows, :ok)} ok"
  "{title(run)}: {counts}"
}

// Returns the end of the subject, such as " (1 new, 2 cleared)" or " (same readings)".
fn sum_up_changes(news: Changes) -> Text {
  var parts = List<Text>()
  for change in listed_changes {
    total = news.notes.count((_, note) => note.change == change)
    if total > 0 { parts.push("{total} {change.name}") }
  }

  if news.has_same_readings { parts.push("same readings") }
  if parts.is_empty() { " (no changes)" } else { " ({parts.join(", ")})" }
}

pub fn write_subject(rows: [Row], run: Run, news: Changes?) -> Text {
  claim result
    == sum_up_rows(rows, run) + (if news is some(given) { sum_up_changes(given) } else { "" })

  var text = sum_up_rows(rows, run)
  if news is some(given) { text.add(sum_up_changes(given)) }
  text
}
