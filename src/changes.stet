// Works out what has changed since the earlier report.
import ./archived_csv { Verdict, Verdicts }
import ./comparison { Finding, Row }
import ./drift { Limits }
import ./past_reports { PastReports, Source }
import ./wording { reason, reason_words, status, status_word }

// A report gives its changes in this order.
pub type Change = new | changed | moved | known | cleared | gone

// A known fault isn't news, so it's neither counted nor listed.
pub const listed_changes: List<Change> = [:new, :changed, :moved, :cleared, :gone]

// An element's change, and the reason for its fault. That's the earlier one if it has none tonight.
pub data Note { change: Change, reason: Text }

// The note on each element that has a change, in the order of tonight's rows. Any that are gone
// come last, in the earlier report's order.
pub type Notes = Map<Text, Note>

pub data Changes { source: Source, notes: Notes, has_same_readings: Bool }

// The first change in README.md's table that fits a row, in the words of the two CSVs.
spec fn due_change(finding: Finding, verdict: Verdict?, limits: Limits) -> Change? {
  is_fault = status_word(finding) != "ok"
  before = verdict else return if is_fault { :new } else { none }
  if before.status is :ok {
    return if is_fault { :new } else { none }
  }

  if not is_fault { return :cleared }
  if before.status.name != status_word(finding) or before.reason != reason_words(finding) {
    return :changed
  }

  if status_word(finding) == "flagged"
      and before.reading is some(then)
      and finding is :compared(_, now, _)
      and drift.measure(then, now, limits).is_flagged() {
    return :moved
  }

  :known
}

fn has_moved(finding: Finding, verdict: Verdict, limits: Limits) -> Bool {
  verdict.status is :flagged
    and verdict.reading is some(then)
    and finding is :compared(_, now, _)
    and drift.measure(then, now, limits).is_flagged()
}

// `fault` is the element's earlier verdict, unless that was ok.
fn change_in(finding: Finding, fault: Verdict?, limits: Limits) -> Change? {
  is_fault = status(finding) is not :ok
  verdict = fault else return if is_fault { :new } else { none }
  if not is_fault { return :cleared }
  if verdict.status != status(finding) or verdict.reason != reason(finding) { return :changed }
  if has_moved(finding, verdict, limits) { :moved } else { :known }
}

fn fault_in(verdicts: Verdicts, element: Str) -> Verdict? {
  verdict = try verdicts.get(element)
  if verdict.status is :ok { none } else { verdict }
}

// Only a fault that would be known takes the change that it has against the latest report.
spec fn is_note_on(note: Note?, row: Row, past: PastReports, limits: Limits) -> Bool {
  since_mailed = due_change(row.finding, past.earlier.get(row.element), limits)
  note?.change == (match (since_mailed, past.latest) {
    (some(:known), some(latest)) => due_change(row.finding, latest.get(row.element), limits)
    else => since_mailed
  })
    and match note {
      none => true
      some(Note { change: :cleared, reason: was }) => past.earlier.get(row.element)?.reason == was
      some(given) => given.reason == reason_words(row.finding)
    }
}

fn note_on(row: Row, past: PastReports, limits: Limits) -> Note? {
  claim is_note_on(result, row, past, limits)

  fault = fault_in(past.earlier, row.element)
  var change = try change_in(row.finding, fault, limits)
  if change is :known and past.latest is some(latest) {
    change = try change_in(row.finding, fault_in(latest, row.element), limits)
  }

  if change is :cleared and fault is some(verdict) {
    return Note { change, reason: verdict.reason }
  }

  Note { change, reason: reason(row.finding) }
}

spec fn has_one_row_each(rows: [Row]) -> Bool {
  every row in rows { rows.count(other => other.element == row.element) == 1 }
}

// The elements of these rows that have a note, in the rows' order.
spec fn noted_elements(rows: [Row], notes: Notes) -> List<Text> {
  rows.filter(row => notes.has(row.element)).map(row => row.element)
}

fn notes_on_rows(rows: [Row], past: PastReports, limits: Limits) -> Notes {
  proved require has_one_row_each(rows)
  claim every row in rows { is_note_on(result.get(row.element), row, past, limits) }
  claim every element, _ in result { rows.any(row => row.element == element) }
  claim result.keys() == noted_elements(rows, result)

  var notes = Notes()
  for at, row in rows {
    invariant every done in rows[..at] { is_note_on(notes.get(done.element), done, past, limits) }
    invariant every element, _ in notes { rows[..at].any(done => done.element == element) }
    invariant notes.keys() == noted_elements(rows[..at], notes)

    prove rows[..at + 1].count(other => other.element == row.element) <= 1
    prove rows[..at].count(other => other.element == row.element) == 0
    prove every done in rows[..at] { done.element != row.element }
    prove not notes.has(row.element)
    if note_on(row, past, limits) is some(note) { notes[row.element] = note }
  }

  notes
}

// Whether this is the note on an element that has no row tonight. It only has one if it was a
// fault.
spec fn is_note_on_absent(note: Note?, verdict: Verdict?) -> Bool {
  if verdict is some(fault) and fault.status is not :ok {
    note is some(given) and given.change is :gone and given.reason == fault.reason
  } else {
    note is none
  }
}

// An earlier fault that has a row tonight already has a note, so any other is gone.
fn add_notes_on_gone(edit notes: Notes, earlier: Verdicts) {
  claim every element: Text {
    if (old notes).has(element) {
      notes.get(element) == (old notes).get(element)
    } else {
      is_note_on_absent(notes.get(element), earlier.get(element))
    }
  }

  claim notes.keys().first_items((old notes).size) == (old notes).keys()

  for element, verdict in earlier {
    invariant every name: Text {
      if (old notes).has(name) or _rest.has(name) {
        notes.get(name) == (old notes).get(name)
      } else {
        is_note_on_absent(notes.get(name), earlier.get(name))
      }
    }

    invariant notes.keys().first_items((old notes).size) == (old notes).keys()

    if verdict.status is not :ok and not notes.has(element) {
      notes[element] = Note { change: :gone, reason: verdict.reason }
    }
  }
}

// No element has two rows, so if each reading has its match, equal counts leave none over.
fn has_same_readings(rows: [Row], verdicts: Verdicts) -> Bool {
  usable = rows.count(row => row.finding.tonight() is not none)
  usable > 0
    and usable == verdicts.count((_, verdict) => verdict.reading is not none)
    and rows.all(row => row.finding.tonight() == verdicts.get(row.element)?.reading)
}

spec fn says_the_same(verdicts: Verdicts, row: Row) -> Bool {
  verdicts.get(row.element) is some(verdict)
    and verdict.status.name == status_word(row.finding)
    and verdict.reason == reason_words(row.finding)
}

pub fn since(past: PastReports, rows: [Row], limits: Limits) -> Changes {
  proved require has_one_row_each(rows)
  claim result.source == past.source
  claim every row in rows { is_note_on(result.notes.get(row.element), row, past, limits) }
  claim every element: Text {
    if rows.all(row => row.element != element) {
      is_note_on_absent(result.notes.get(element), past.earlier.get(element))
    }
  }

  // The notes on tonight's rows come first, and in the same order.
  claim {
    noted = noted_elements(rows, result.notes)
    result.notes.keys().first_items(noted.size) == noted
  }

  // A fault is either news, or both reports have told the engineers of it in the same words.
  claim every row in rows {
    if status_word(row.finding) != "ok" {
      result.notes.get(row.element)?.change is some(:new | :changed | :moved)
        or (says_the_same(past.earlier, row)
          and if past.latest is some(latest) { says_the_same(latest, row) })
    }
  }

  // Nobody is told that a fault is over while it's still there.
  claim every row in rows {
    if result.notes.get(row.element)?.change is none | some(:cleared | :gone) {
      status_word(row.finding) == "ok"
    }
  }

  var notes = notes_on_rows(rows, past, limits)
  spec on_rows = notes
  add_notes_on_gone(edit notes, past.earlier)
  prove every row in rows { notes.has(row.element) == on_rows.has(row.element) }
  prove noted_elements(rows, notes) == noted_elements(rows, on_rows)
  Changes { source: past.source, notes, has_same_readings: has_same_readings(rows, past.earlier) }
}
