// Reading the options and the two calibration files, and refusing wrong ones.
import server/scenarios { read_file, write_file }
import ../main {
  expect_preview, expect_refusal, failure, first_run, run_tool, with_tool, write_calibrations,
}
import ../samples { baseline_rows, calibration_file, two_elements }

test "refuses options that make no sense" with scenarios {
  with_tool(() => {
    expect_refusal("--phase-limit -1", "can't be negative")
    expect_refusal("--phase-limit wide", "must be a number")
    expect_refusal("--ratio-limit 0.9", "must be at least 1")
    expect_refusal("--to bob", "must be an email address")
    expect_refusal("--user array", "--user needs a password in SMTP_PASSWORD")
    expect_refusal("--user array --security plain", "--user needs an encrypted connection")
  })
}

test "reads what a spreadsheet saves, and tells names apart by their case" with scenarios {
  with_tool(() => {
    write_file("baseline.csv", calibration_file("A1,1,10\nA2,2,20\nA3,1,30\n"))
    header = "\u{feff}Phase, Note, ELEMENT, Amplitude\r\n"
    rows = " 20 ,\"new, spare\", A2 , 1\r\n,,,\r\n\r\n12,,A1,1\r\n30,,a3,1\r\n"
    write_file("tonight.csv", header + rows)
    lists = """
      Flagged:
      Element  Phase change  Amplitude ratio  Past its limit
      A2                  0              0.5  amplitude

      Missing:
      A3  not in tonight's file
      a3  not in the baseline
      """

    expect_preview("1 flagged, 2 missing, 1 ok", lists, options: "")
  })
}

test "says what's wrong with a file" with scenarios {
  with_tool(() => {
    write_calibrations(baseline_rows, "A1,1,0\n,1,0\n")
    expect run_tool() == failure(2, "tonight.csv: line 3: the element has no name")

    write_calibrations(baseline_rows, "A1,1\n")
    expect run_tool()
      == failure(2, "tonight.csv: a row has a different number of cells than the header, on line 2")

    scenarios.remove_file("baseline.csv")
    expect run_tool() == failure(2, "baseline.csv: no such file or folder")
  })
}

const spans_lines = "a cell can't span lines (look for a lone \", such as a ditto mark)"

test "ditto marks can't make an element vanish" with scenarios {
  with_tool(() => {
    start = "element,amplitude,phase,note\nA1,1,10,new cable\nA2,1,20,\"\n"
    write_file("baseline.csv", "{start}A3,1,30,\"\nA4,1,40,\n")
    write_file("tonight.csv", "{start}A3,0,130,\"\nA4,1,40,\n")
    expect run_tool() == failure(2, "baseline.csv: line 3: {spans_lines}")
  })
}

test "a note may have quotes and commas, but only one line" with scenarios {
  with_tool(() => {
    write_file("baseline.csv", calibration_file(two_elements))
    two_lines = "element,amplitude,phase,note\r\nA1,1,10,\"new\r\ncable\"\r\nA2,1,20,\r\n"
    write_file("tonight.csv", two_lines)
    expect run_tool() == failure(2, "tonight.csv: line 2: {spans_lines}")

    quoted = "element,amplitude,phase,note\n" + `A1,1,10,"6"" cable, new"` + "\n" + `A2,1,20,""""`
    write_file("tonight.csv", quoted)
    outcome = run_tool()
    expect outcome.exit_code == 0 and outcome.stdout.contains(": 0 flagged, 0 missing, 2 ok\n")
  })
}

fn archived_rows() -> List<Text> {
  text = read_file("reports/{first_run}/comparison.csv") else panic("the report is archived")
  text.lines()[1..].map(line => "{line}")
}

test "one NaN doesn't stop the report" with scenarios {
  with_tool(() => {
    write_calibrations(two_elements, "A1,NaN,NaN\nA2,1,60\n")
    outcome = run_tool()
    expect outcome.exit_code == 0 and outcome.stdout.contains(": 1 flagged, 1 missing, 0 ok\n")
    expect outcome.stdout.contains("\nMissing:\nA1  no usable reading in tonight's file\n")
    expect archived_rows() == [
      "A1,missing,no usable reading in tonight's file,1,,,10,,",
      "A2,flagged,phase,1,1,1,20,60,40",
    ]
  })
}

test "an element with no usable reading in either file still has its row" with scenarios {
  with_tool(() => {
    write_calibrations("A1,,\nA2,1,n/a\n", "A3,inf,5\nA2,0,\nA1,1,10\n")
    outcome = run_tool()
    expect outcome.exit_code == 0 and outcome.stdout.contains(": 0 flagged, 3 missing, 0 ok\n")
    expect archived_rows() == [
      "A1,missing,no usable reading in the baseline,,1,,,10,",
      "A2,missing,no usable reading in the baseline and no usable reading in tonight's file,,,,,,",
      "A3,missing,not in the baseline and no usable reading in tonight's file,,,,,,",
    ]
  })
}

test "an unusable reading doesn't excuse another mistake" with scenarios {
  with_tool(() => {
    negative = "the amplitude must be a number that's 0 or more (linear, not dB)"
    write_calibrations(two_elements, "A1,NaN,10\nA2,-3,NaN\n")
    expect run_tool() == failure(2, "tonight.csv: line 3: {negative}")

    write_calibrations(two_elements, "A1,NaN,NaN\nA2,1,20\nA1,1,10\n")
    expect run_tool() == failure(2, "tonight.csv: line 4: this element is on an earlier line too")

    write_calibrations("A1,1,10\n", "A1,,\n,NaN,NaN\n")
    expect run_tool() == failure(2, "tonight.csv: line 3: the element has no name")
  })
}
