// Whole reports, mostly for generated files. Each `expected_` function is a plain model of a rule,
// and is kept apart from the code that it checks.
import csv
import time
import ./archived_csv
import ./drift { PhasePlaces }
import ./past_reports { PastReports }
import ./samples {
  baseline_rows, expected_csv, expected_summary, rows_for, tonight_rows, usual_limits,
}

fn usual_run() -> Run {
  at = time.parse("2027-01-07T03:00:00Z") else panic("that's a time")
  Run { at, baseline_name: "baseline.csv", tonight_name: "tonight.csv", limits: usual_limits() }
}

fn report_for(baseline: Str, tonight: Str) -> Report {
  write(rows_for(baseline, tonight), usual_run())
}

fn summary_for(baseline: Str, tonight: Str) -> Text { report_for(baseline, tonight).summary }

test "the summary lists the flagged and the missing" {
  expect summary_for(baseline_rows, tonight_rows) == expected_summary
}

test "a quiet night's summary has no lists" {
  summary = summary_for(baseline_rows, baseline_rows)
  expect summary.starts_with("Calibration drift 2027-01-07: 0 flagged, 0 missing, 5 ok\n")
  expect summary.ends_with("up or down\n")
}

// A crash can leave a block of zero bytes in a file. It joins the next name, and hides some rows.
test "a block of zeros in tonight's file doesn't blow up the summary" {
  rows = List.filled_by(1000, index => "E{index},1,0\n").join("")
  summary = summary_for(rows, "{"\u{0}".repeat(4096)}E999,1,0\n")
  expect summary.size < 50_000
  expect summary.lines().has("E999  not in tonight's file")
}

// An element that's in neither, one or both of the files. Small numbers often land on a limit.
data Element { baseline: SmallReading?, tonight: SmallReading? }
data SmallReading { amplitude: SmallAmplitude, phase: SmallPhase, turns: i8 }
type SmallAmplitude = Int where 0 <= it <= 6
type SmallPhase = Int where -6 <= it <= 6

// What a dead element may give in place of one or both of its numbers.
type Unusable = amplitude(Junk) | phase(Junk) | both(Junk, Junk)

table Junk       | text: Str {
  blank          | ""
  space          | " "
  nan            | "NaN"
  infinity       | "inf"
  minus_infinity | "-inf"
  not_available  | "n/a"
  huge_exponent  | "1e1000"
  decimal_comma  | `"1,5"`
}

// Returns a calibration's rows, which name each element by its index.
fn file_of(readings: [SmallReading?], unusables: [Unusable?] = []) -> Text {
  var text = ""
  for index, reading in readings {
    SmallReading { amplitude, phase, turns } = reading else continue
    degrees = phase + 360 * Int(turns)
    text.add(match unusables.get(index) {
      some(some(:amplitude(junk))) => "E{index},{junk.text},{degrees}\n"
      some(some(:phase(junk))) => "E{index},{amplitude},{junk.text}\n"
      some(some(:both(first, second))) => "E{index},{first.text},{second.text}\n"
      else => "E{index},{amplitude},{degrees}\n"
    })
  }

  text
}

fn rows_of(elements: [Element]) -> List<Row> {
  rows_for(
    file_of(elements.map(element => element.baseline)),
    file_of(elements.map(element => element.tonight)),
  )
}

fn report_of(elements: [Element]) -> Report { write(rows_of(elements), usual_run()) }

fn csv_lines(report: Report) -> List<List<Text>> { copy csv.rows(report.csv, ',')[1..] }

// SPEC.md's rule in whole numbers, at 5 degrees and a ratio of 5/4.
fn expected_status(element: Element) -> Str? {
  match (element.baseline, element.tonight) {
    (none, none) => none
    (some(was), some(now)) => {
      has_turned = (now.phase - was.phase).abs() > 5
      has_scaled = 4 * max(was.amplitude, now.amplitude) > 5 * min(was.amplitude, now.amplitude)
      if has_turned or has_scaled { "flagged" } else { "ok" }
    }
    else => "missing"
  }
}

// Returns the lines under a title, each with single spaces. There are none if it isn't there.
fn section(summary: Str, title: Str) -> List<Text> {
  (_, some(rest)) = summary.cut_text("\n{title}\n") else return []
  rest.cut_text("\n\n").0.lines().map(line => single_spaced(line))
}

fn single_spaced(line: Str) -> Text { line.words().list().join(" ") }

fn expect_lists_agree(report: Report) {
  lines = csv.rows(report.csv, ',')
  flagged = lines.filter(line => line[1] == "flagged")
  missing = lines.filter(line => line[1] == "missing")

  listed = section(report.summary, "Flagged:")
  expect listed.is_empty() == flagged.is_empty()
  expect listed.last_items(max(listed.size - 1, 0))
    == flagged.map(line => single_spaced("{line[0]} {line[8]} {line[5]} {line[2]}"))
  expect section(report.summary, "Missing:") == missing.map(line => "{line[0]} {line[2]}")
}

test "the CSV follows the spec, and the subject and summary agree with it" (elements: [Element]) {
  report = report_of(elements)
  lines = csv.rows(report.csv, ',')
  for index, element in elements {
    statuses = lines.filter(line => line[0] == "E{index}").map(line => line[1])
    expect statuses.size <= 1 and statuses.first() == expected_status(element)
  }

  flagged = lines.filter(line => line[1] == "flagged")
  missing = lines.filter(line => line[1] == "missing")
  ok_count = lines.size - 1 - flagged.size - missing.size
  expect ok_count == elements.count(element => expected_status(element) == "ok")
  expect report.subject.ends_with(": {flagged.size} flagged, {missing.size} missing, {ok_count} ok")
  expect report.summary.starts_with("{report.subject}\n")
  expect_lists_agree(report)
}

// Returns the index of the generated element that a CSV's line is about.
fn index_of(line: [Text]) -> Int {
  line[0].trim_prefix("E").to_int() else panic("a name has its element's index")
}

data SpoiledElement { intact: Element, baseline: Unusable?, tonight: Unusable? }

// What becomes of the line that an element would have in the CSV if it were intact.
fn expected_line(element: SpoiledElement, intact_line: [Text]) -> List<Text> {
  var line = copy intact_line, reasons = List<Text>()
  files: [(Text, SmallReading?, Unusable?, Size, Size)] = [
    ("the baseline", element.intact.baseline, element.baseline, 3, 6),
    ("tonight's file", element.intact.tonight, element.tonight, 4, 7),
  ]

  for (file, reading, unusable, amplitude_column, phase_column) in files {
    if reading is not none and unusable is none { continue }
    reasons.push(if reading is none { "not in {file}" } else { "no usable reading in {file}" })
    line[1] = "missing"
    line[2] = reasons.join(" and ")
    for column in [amplitude_column, phase_column, 5, 8] { line[column] = "" }
  }

  line
}

test "an unusable reading makes its element missing, and changes nothing else" (
  elements: [SpoiledElement],
) {
  was = elements.map(element => element.intact.baseline)
  now = elements.map(element => element.intact.tonight)
  intact_lines = csv.rows(report_for(file_of(was), file_of(now)).csv, ',')
  expected = intact_lines[1..].map(line => expected_line(elements[index_of(line)], line))

  report = report_for(
    file_of(was, elements.map(element => element.baseline)),
    file_of(now, elements.map(element => element.tonight)),
  )

  expect csv.rows(report.csv, ',')[1..] == expected
  statuses: [Str] = ["flagged", "missing", "ok"]
  counts = statuses.map(word => "{expected.count(line => line[1] == word)} {word}")
  expect report.subject.ends_with(": {counts.join(", ")}")
  expect_lists_agree(report)
}

// An element with an amplitude of 1 and a phase of 0 in the baseline. `numbers` is its amplitude
// and phase as tonight's file gives them, or none if it's absent from that.
data Drifted { name: Text, numbers: Text? }

// Returns the baseline's rows and tonight's.
fn drifted_files(count: Size, element_at: fn(Int) -> Drifted) -> (Text, Text) {
  var baseline = "", tonight = ""
  for index in 0..count {
    element = element_at(index)
    baseline.add("{element.name},1,0\n")
    if element.numbers is some(numbers) { tonight.add("{element.name},{numbers}\n") }
  }

  (baseline, tonight)
}

// A flagged or missing element, whose name or ratio may be far wider than the others'.
data Listed { is_missing: Bool, name_width: Width, ratio_width: Width }
type Width = Int where 0 <= it <= 999

test "a line of the summary isn't much longer than what it says" (elements: [Listed]) {
  (baseline, tonight) = drifted_files(elements.size, index => {
    element = elements[index]
    Drifted {
      name: "E{index}{"x".repeat(element.name_width)}",
      numbers: if element.is_missing { none } else { "1e{element.ratio_width},90" },
    }
  })

  report = report_for(baseline, tonight)
  for line in report.summary.lines() { expect line.size <= single_spaced(line).size + 200 }
  expect_lists_agree(report)
}

// A flagged or missing element, whose name and ratio may each be on either side of 60 bytes.
data Sized { is_missing: Bool, name: Length, ratio: Length }

table Length | bytes: Size {
  short      | 4
  medium     | 20
  at_limit   | 60
  too_long   | 61
}

fn has_long_cell(cells: [Str]) -> Bool { cells[..cells.size - 1].any(entry => entry.size > 60) }

// Lays a list's cells out again, with no padding for or from a long line, and expects the same
// lines.
fn expect_lined_up(lines: [Str], number_columns: [Int]) {
  rows =
    lines.map(line => line.split_text("  ").map(part => part.trim()).filter(part => part != ""))
  short_rows = rows.filter(cells => not has_long_cell(cells))
  for at, cells in rows {
    padded = List.filled_by(cells.size, column => {
      widest = short_rows.map(other => other[column].size).max() else 0
      width = if has_long_cell(cells) { 0 } else { widest }
      if number_columns.has(column) {
        cells[column].pad_start(width)
      } else {
        cells[column].pad_end(width)
      }
    })

    expect lines[at] == padded.join("  ").trim_end()
  }
}

test "every list is lined up as if its long lines weren't there" (elements: [Sized]) {
  (baseline, tonight) = drifted_files(elements.size, index => {
    element = elements[index]
    Drifted {
      name: "E{index}".pad_end(element.name.bytes, 'x'),
      numbers: if element.is_missing { none } else { "1e{element.ratio.bytes - 1},90" },
    }
  })

  rows = rows_for(baseline, tonight)
  news = changes.since(PastReports { source: :no_report }, rows, usual_limits())
  report = write(rows, usual_run(), news)
  expect_lists_agree(report)
  for list in report.summary.split_text("\n\n")[2..] {
    lines = list.lines()
    if lines[0] == "Flagged:" {
      expect_lined_up(lines[1..], [1, 2])
    } else {
      expect_lined_up(lines[1..], [])
    }
  }
}

// An element in the earlier report, in a later one and tonight. Its baseline may differ too.
data History { then: Element, latest: Element, now: Element }

// README.md's table of changes, from an element's readings on two nights and its line in each CSV.
fn expected_change(since_then: Element, then: List<Text>?, now: List<Text>?) -> Str {
  was_fault = then is some(line) and line[1] != "ok"
  tonight = now else return if was_fault { "gone" } else { "" }
  if tonight[1] == "ok" {
    return if was_fault { "cleared" } else { "" }
  }

  if not was_fault { return "new" }

  before = then else panic("it was a fault")
  if before[1..3] != tonight[1..3] { return "changed" }
  if tonight[1] == "flagged" and expected_status(since_then) == "flagged" {
    "moved"
  } else {
    "known"
  }
}

// Each night's lines in its CSV without --changes. `latest` is none if there's no later report.
data NightlyLines { then: List<List<Text>>, latest: List<List<Text>>?, now: List<List<Text>> }

fn line_named(lines: [List<Text>], name: Str) -> List<Text>? {
  lines.first_where(line => line[0] == name)
}

// Each element's change, by its index. One that would be known is tried against the latest report.
fn expected_changes(histories: [History], lines: NightlyLines) -> List<Text> {
  List.filled_by(histories.size, index => {
    (history, name) = (histories[index], "E{index}")
    now = line_named(lines.now, name)
    since_then = Element { baseline: history.then.tonight, tonight: history.now.tonight }
    change = expected_change(since_then, line_named(lines.then, name), now)
    if change == "known" and lines.latest is some(latest) {
      since_latest = Element { ..since_then, baseline: history.latest.tonight }
      return "{expected_change(since_latest, line_named(latest, name), now)}"
    }

    "{change}"
  })
}

fn is_stalled(histories: [History]) -> Bool {
  histories.all(history => history.then.tonight == history.now.tonight)
    and histories.any(history => history.now.tonight is not none)
}

// What --changes adds to a report: the CSV's last column, the subject's counts and the first list.
data Additions { column: List<Text>, counts: List<Text>, listed: List<Text> }

fn expected_additions(histories: [History], lines: NightlyLines) -> Additions {
  change_of = expected_changes(histories, lines)
  var counts = List<Text>(), listed = List<Text>()
  for word in ["new", "changed", "moved", "cleared", "gone"] {
    order = if word == "gone" { lines.then } else { lines.now }
    group = order.filter(line => change_of[index_of(line)] == word)
    if not group.is_empty() { counts.push("{group.size} {word}") }
    for line in group {
      if word is "cleared" | "gone" {
        before = line_named(lines.then, line[0]) else panic("it was a fault")
        listed.push("{line[0]} {word} was: {before[2]}")
      } else {
        listed.push("{line[0]} {word} {line[2]}")
      }
    }
  }

  if listed.is_empty() { listed = ["None."] }
  if is_stalled(histories) {
    listed.push("Tonight's readings are the same as in that report.")
    counts.push("same readings")
  }

  if counts.is_empty() { counts = ["no changes"] }
  Additions { column: lines.now.map(line => change_of[index_of(line)]), counts, listed }
}

// Returns the report that the real code writes for tonight with --changes.
fn report_since(then: Report, latest: Report?, elements: [Element]) -> Report {
  past = PastReports {
    source: :readable("then"),
    earlier: archived_csv.parse(then.csv),
    latest: if latest is some(later) { archived_csv.parse(later.csv) } else { none },
  }

  rows = rows_of(elements)
  write(rows, usual_run(), changes.since(past, rows, usual_limits()))
}

fn expect_changes_follow_model(histories: [History], has_latest: Bool) {
  then = report_of(histories.map(history => history.then))
  latest = if has_latest { report_of(histories.map(history => history.latest)) } else { none }
  plain = report_of(histories.map(history => history.now))
  report = report_since(then, latest, histories.map(history => history.now))
  lines = NightlyLines {
    then: csv_lines(then),
    latest: latest.map(later => csv_lines(later)),
    now: csv_lines(plain),
  }

  added = expected_additions(histories, lines)
  expect csv_lines(report)
    == List.filled_by(lines.now.size, at => lines.now[at] + [added.column[at]])
  expect report.subject == "{plain.subject} ({added.counts.join(", ")})"
  expect report.summary.starts_with("{report.subject}\n")
  expect section(report.summary, "Changes since then:") == added.listed
  for title in ["Flagged:", "Missing:"] {
    expect section(report.summary, title) == section(plain.summary, title)
  }

  // Someone who reads only the subject isn't told that all is quiet when the list says more.
  expect report.subject.ends_with("(no changes)")
    == (section(report.summary, "Changes since then:") == ["None."])
}

test "the changes follow the model, and the rest of the report is as it was" (
  histories: [History],
  has_latest: Bool,
) {
  expect_changes_follow_model(histories, has_latest)
}

test "the changes follow the model when the calibration has stalled" (
  histories: [History],
  has_latest: Bool,
) {
  stalled = histories.map(history => {
    History { ..history, now: Element { ..history.now, tonight: history.then.tonight } }
  })

  expect_changes_follow_model(stalled, has_latest)
}

test "the changes follow the model when only the latest report can make a fault news" (
  histories: [History],
) {
  expect_changes_follow_model(
    histories.map(history => History { ..history, now: history.then }),
    true,
  )
}

// Tonight's phase, against a baseline of 0. It's a number of quarter turns, some halves of the last
// place that's shown, and a nudge in the eighth place, so it's often at or beside a tie or a wrap.
data Turned { quarters: i8, halves: SmallPhase, nudge: SmallPhase, is_dead: Bool }

const eighth_places = 100_000_000

// Counts in the eighth decimal place.
fn Turned.phase(self, places: PhasePlaces) -> Int {
  90 * eighth_places * Int(@quarters) + @halves * 10.pow(8 - places) / 2 + @nudge
}

// README.md's rule for --phase-places, in whole numbers. It takes the phase the short way around,
// and tries the two angles on either side of that.
fn expected_angle(phase: Int, places: PhasePlaces) -> Text {
  var change = phase
  while change > 180 * eighth_places { change -= 360 * eighth_places }
  while change <= -180 * eighth_places { change += 360 * eighth_places }

  step = 10.pow(8 - places)
  below = change.floor_div(step) * step
  (down, up) = (change - below, below + step - change)
  var nearest = if down < up or (down == up and change < 0) { below } else { below + step }
  if nearest == -180 * eighth_places { nearest = -nearest }

  whole = "{if nearest < 0 { "-" } else { "" }}{nearest.abs() / eighth_places}"
  if places == 0 { return whole }
  "{whole}.{(nearest.abs() % eighth_places / step).zero_pad(places)}"
}

test "--phase-places shows the nearest angles, and changes nothing else" (
  elements: [Turned],
  places: PhasePlaces,
  has_changes: Bool,
) {
  (baseline, tonight) = drifted_files(elements.size, index => {
    element = elements[index]
    amplitude = if element.is_dead { 0 } else { 1 }
    Drifted { name: "E{index}", numbers: "{amplitude},{element.phase(places)}e-8" }
  })

  rows = rows_for(baseline, "B1,1,0\n{tonight}")
  past = PastReports { source: :readable("then"), earlier: archived_csv.parse(expected_csv) }

  news = if has_changes { changes.since(past, rows, usual_limits()) } else { none }
  plain = write(rows, usual_run(), news)
  report = write(rows, Run { ..usual_run(), phase_places: places }, news)
  expect report.subject == plain.subject and report.csv == plain.csv

  other_parts = [report, plain].map(written => {
    written.summary.split_text("\n\n").filter(part => not part.starts_with("Flagged:")).join("\n\n")
  })

  expect other_parts[0] == other_parts[1]
  flagged = csv_lines(plain).filter(line => line[1] == "flagged")
  listed = section(report.summary, "Flagged:")
  expect listed.last_items(max(listed.size - 1, 0)) == flagged.map(line => {
    angle = expected_angle(elements[index_of(line)].phase(places), places)
    "{line[0]} {angle} {line[5]} {line[2]}"
  })
}
