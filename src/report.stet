// Puts a report together from its parts, which are in report/.
import ./changes { Changes }
import ./comparison { Row }
import ./report/csv_file { is_csv_of, write_csv }
import ./report/lists { list_changes, list_flagged, list_missing }
import ./report/run_details { Run, describe_run }
import ./report/subject { write_subject }
import ./wording { count, with_status }

pub data Report { at: Moment, subject: Text, summary: Text, csv: Text }

// `news` is none without --changes.
pub fn write(rows: [Row], run: Run, news: Changes? = none) -> Report {
  claim is_csv_of(result.csv, rows, news)
  claim result.subject == write_subject(rows, run, news)

  // The summary starts with the subject, and has each list unless the CSV has nothing for it.
  claim result.summary
    == "{result.subject}\n\n{describe_run(run)}"
      + (if news is some(given) { "\n{list_changes(given)}" } else { "" })
      + (if with_status(rows, "flagged").is_empty() {
        ""
      } else {
        "\nFlagged:\n{list_flagged(rows, run.phase_places)}"
      })
      + (if with_status(rows, "missing").is_empty() {
        ""
      } else {
        "\nMissing:\n{list_missing(rows)}"
      })

  subject = write_subject(rows, run, news)
  var summary = "{subject}\n\n{describe_run(run)}"
  if news is some(given) { summary.add("\n{list_changes(given)}") }
  if count(rows, :flagged) > 0 {
    summary.add("\nFlagged:\n{list_flagged(rows, run.phase_places)}")
  }

  if count(rows, :missing) > 0 { summary.add("\nMissing:\n{list_missing(rows)}") }
  Report { at: run.at, subject, summary, csv: write_csv(rows, news) }
}
