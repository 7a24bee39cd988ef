// Works out what has changed since the earlier report.
import ./comparison { Finding, Row }
import ./drift { Limits }
import ./earlier { Earlier, Source, Verdict, Verdicts }
import ./wording { reason, reason_words, status, status_word }

// A report gives its changes in this order.
pub type Change = new | changed | moved | known | cleared | gone

// An element's change, if one applies. The reason is that of its fault, which is the earlier one
// if it has none tonight.
pub data Note { element: Text, change: Change?, reason: Text }

// There's a note for each of tonight's rows, in order, and then one for each element that's gone.
pub data Changes { source: Source, notes: List<Note>, has_same_readings: Bool }

fn has_moved(finding: Finding, verdict: Verdict, limits: Limits) -> Bool {
  verdict.status is :flagged
    and verdict.reading is some(then)
    and finding is :compared(_, now, _)
    and drift.measure(then, now, limits).is_flagged()
}

// `fault` is the element's earlier verdict, unless that was ok.
fn change_in(finding: Finding, fault: Verdict?, limits: Limits) -> Change? {
  is_fault = status(finding) is not :ok
  verdict = fault else return if is_fault { :new } else { none }
  if not is_fault { return :cleared }
  if verdict.status != status(finding) or verdict.reason != reason(finding) { return :changed }
  if has_moved(finding, verdict, limits) { :moved } else { :known }
}

fn note_on(row: Row, verdicts: Verdicts, limits: Limits) -> Note {
  fault = if verdicts.get(row.element) is some(verdict) and verdict.status is not :ok {
    verdict
  } else {
    none
  }

  change = change_in(row.finding, fault, limits)
  if change is some(:cleared) and fault is some(verdict) {
    return Note { element: row.element, change, reason: verdict.reason }
  }

  Note { element: row.element, change, reason: reason(row.finding) }
}

fn notes_on_gone(rows: [Row], verdicts: Verdicts) -> List<Note> {
  present = Set.of(rows.map(row => row.element))
  var notes = List<Note>()
  for element, verdict in verdicts {
    if verdict.status is not :ok and not present.has(element) {
      notes.push(Note { element, change: :gone, reason: verdict.reason })
    }
  }

  notes
}

// No element has two rows, so if each reading has its match, equal counts leave none over.
fn has_same_readings(rows: [Row], verdicts: Verdicts) -> Bool {
  usable = rows.count(row => row.finding.tonight() is not none)
  usable > 0
    and usable == verdicts.count((_, verdict) => verdict.reading is not none)
    and rows.all(row => row.finding.tonight() == verdicts.get(row.element)?.reading)
}

pub fn since(last: Earlier, rows: [Row], limits: Limits) -> Changes {
  notes = rows.map(row => note_on(row, last.verdicts, limits))
  Changes {
    source: last.source,
    notes: notes + notes_on_gone(rows, last.verdicts),
    has_same_readings: has_same_readings(rows, last.verdicts),
  }
}
