// Works out what has changed since the earlier report.
import ./archived_csv { Verdict, Verdicts }
import ./comparison { Finding, Row }
import ./drift { Limits }
import ./past_reports { PastReports, Source }
import ./wording { reason, reason_words, status, status_word }

// A report gives its changes in this order.
pub type Change = new | changed | moved | known | cleared | gone

// A known fault isn't news, so it's neither counted nor listed.
pub const listed_changes: List<Change> = [:new, :changed, :moved, :cleared, :gone]

// An element's change, if one applies. The reason is that of its fault, which is the earlier one
// if it has none tonight.
pub data Note { element: Text, change: Change?, reason: Text }

// There's a note for each of tonight's rows, in order, and then one for each element that's gone.
pub data Changes { source: Source, notes: List<Note>, has_same_readings: Bool }

// The first of the ticket's rules that fits a row, in the words of the two CSVs.
spec fn due_change(finding: Finding, verdict: Verdict?, limits: Limits) -> Change? {
  is_fault = status_word(finding) != "ok"
  before = verdict else return if is_fault { :new } else { none }
  if before.status is :ok {
    return if is_fault { :new } else { none }
  }

  if not is_fault { return :cleared }
  if before.status.name != status_word(finding) or before.reason != reason_words(finding) {
    return :changed
  }

  if status_word(finding) == "flagged"
      and before.reading is some(then)
      and finding is :compared(_, now, _)
      and drift.measure(then, now, limits).is_flagged() {
    return :moved
  }

  :known
}

// Only a fault that would be known takes the change that it has against the latest report.
spec fn is_note_on(note: Note, row: Row, past: PastReports, limits: Limits) -> Bool {
  since_mailed = due_change(row.finding, past.earlier.get(row.element), limits)
  note.element == row.element
    and note.change == (match (since_mailed, past.latest) {
      (some(:known), some(latest)) => due_change(row.finding, latest.get(row.element), limits)
      else => since_mailed
    })
    and if note.change is some(:cleared) {
      past.earlier.get(row.element)?.reason == note.reason
    } else {
      note.reason == reason_words(row.finding)
    }
}

spec fn says_the_same(verdicts: Verdicts, row: Row) -> Bool {
  verdicts.get(row.element) is some(verdict)
    and verdict.status.name == status_word(row.finding)
    and verdict.reason == reason_words(row.finding)
}

spec fn is_gone(element: Text, rows: [Row], verdicts: Verdicts) -> Bool {
  verdicts.get(element) is some(verdict)
    and verdict.status is not :ok
    and every row in rows { row.element != element }
}

// Whether these notes are on just the elements that are gone, each with its earlier reason.
spec fn are_notes_on_gone(notes: [Note], rows: [Row], verdicts: Verdicts) -> Bool {
  (every element: Text {
    notes.count(note => note.element == element)
      == if is_gone(element, rows, verdicts) { 1 } else { 0 }
  })
    and every note in notes {
      note.change is some(:gone) and verdicts.get(note.element)?.reason == note.reason
    }
}

fn has_moved(finding: Finding, verdict: Verdict, limits: Limits) -> Bool {
  verdict.status is :flagged
    and verdict.reading is some(then)
    and finding is :compared(_, now, _)
    and drift.measure(then, now, limits).is_flagged()
}

// `fault` is the element's earlier verdict, unless that was ok.
fn change_in(finding: Finding, fault: Verdict?, limits: Limits) -> Change? {
  is_fault = status(finding) is not :ok
  verdict = fault else return if is_fault { :new } else { none }
  if not is_fault { return :cleared }
  if verdict.status != status(finding) or verdict.reason != reason(finding) { return :changed }
  if has_moved(finding, verdict, limits) { :moved } else { :known }
}

fn fault_in(verdicts: Verdicts, element: Str) -> Verdict? {
  verdict = try verdicts.get(element)
  if verdict.status is :ok { none } else { verdict }
}

fn note_on(row: Row, past: PastReports, limits: Limits) -> Note {
  claim is_note_on(result, row, past, limits)

  fault = fault_in(past.earlier, row.element)
  var change = change_in(row.finding, fault, limits)
  if change is some(:known) and past.latest is some(latest) {
    change = change_in(row.finding, fault_in(latest, row.element), limits)
  }

  if change is some(:cleared) and fault is some(verdict) {
    return Note { element: row.element, change, reason: verdict.reason }
  }

  Note { element: row.element, change, reason: reason(row.finding) }
}

fn notes_on_gone(rows: [Row], verdicts: Verdicts) -> List<Note> {
  claim are_notes_on_gone(result, rows, verdicts)

  present = Set.of(rows.map(row => row.element))
  var notes = List<Note>()
  for element, verdict in verdicts {
    invariant every name: Text {
      notes.count(note => note.element == name)
        == if is_gone(name, rows, verdicts) and not _rest.has(name) { 1 } else { 0 }
    }

    if verdict.status is not :ok and not present.has(element) {
      notes.push(Note { element, change: :gone, reason: verdict.reason })
    }
  }

  notes
}

// No element has two rows, so if each reading has its match, equal counts leave none over.
fn has_same_readings(rows: [Row], verdicts: Verdicts) -> Bool {
  usable = rows.count(row => row.finding.tonight() is not none)
  usable > 0
    and usable == verdicts.count((_, verdict) => verdict.reading is not none)
    and rows.all(row => row.finding.tonight() == verdicts.get(row.element)?.reading)
}

pub fn since(past: PastReports, rows: [Row], limits: Limits) -> Changes {
  claim result.source == past.source and result.notes.size >= rows.size
  claim every at, row in rows { is_note_on(result.notes[at], row, past, limits) }
  claim are_notes_on_gone(result.notes[rows.size..], rows, past.earlier)

  // A fault is either news, or both reports have told the engineers of it in the same words.
  claim every at, row in rows {
    if status_word(row.finding) != "ok" {
      result.notes[at].change is some(:new | :changed | :moved)
        or (says_the_same(past.earlier, row)
          and if past.latest is some(latest) { says_the_same(latest, row) })
    }
  }

  // Nobody is told that a fault is over while it's still there.
  claim every at, row in rows {
    if result.notes[at].change is none | some(:cleared | :gone) { status_word(row.finding) == "ok" }
  }

  notes = rows.map(row => note_on(row, past, limits))
  Changes {
    source: past.source,
    notes: notes + notes_on_gone(rows, past.earlier),
    has_same_readings: has_same_readings(rows, past.earlier),
  }
}
