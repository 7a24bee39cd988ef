// --changes, and the change that each element gets.
import csv
import server/scenarios { checkpoint, read_file }
import ../main { expect_preview, first_run, run_tool, with_tool, write_calibrations }
import ../samples { baseline_rows, write_report }

const next_run = "2027-01-08T030000Z"

test "the second night's mail says what has changed since the first" with scenarios {
  with_tool(() => {
    expect run_tool(each("", "--changes")).exit_code == 0
    since = checkpoint()
    scenarios.move_clock(24h)
    write_calibrations(baseline_rows, "A1,1,9\nA2,1,-172\nA3,0.9,20\nA5,2,0\n")
    outcome = run_tool("--changes")
    subject =
      "Calibration drift 2027-01-08: 3 flagged, 1 missing, 1 ok (1 new, 1 moved, 1 cleared, 1 gone)"

    list = """
      Changes since {first_run}:
      A1  new      phase
      A5  moved    phase and amplitude
      A3  cleared  was: amplitude
      B1  gone     was: not in the baseline
      """

    expect outcome.stdout.starts_with("{subject}\n")
    expect outcome.stdout.contains("up or down\n\n{list}\n\nFlagged:\n")
    [mail] = since.outgoing_calls("MAIL") else panic("there's one mail")
    expect mail.header("subject") == subject

    text = read_file("reports/{next_run}/comparison.csv") else panic("the report is archived")
    expect csv.rows(text, ',').map(line => line[9])
      == ["change", "new", "known", "cleared", "known", "moved"]
  })
}

test "each kind of change is counted and listed" with scenarios {
  with_tool(() => {
    write_calibrations(
      "A1,1,10\nA2,1,20\nA3,1,30\nA4,1,40\nA5,1,50\nA6,1,60\nA7,1,70\nA8,1,80\n",
      "A1,1,11\nA2,1,41\nA3,1,90\nA4,0.5,60\nA5,1,58\nA7,NaN,NaN\nA8,1,80\n",
    )
    rows = """
      A1,flagged,phase,1,1,1,10,30,20
      A2,flagged,phase,1,1,1,20,40,20
      A3,flagged,phase,1,1,1,30,50,20
      A4,flagged,phase,1,1,1,40,60,20
      A5,ok,,1,1,1,50,50,0
      A6,flagged,phase,1,1,1,60,70,10
      A7,missing,no usable reading in tonight's file,1,,,70,,
      A8,ok,,1,1,1,80,80,0
      B1,missing,not in the baseline,,1,,,0,
      """

    write_report("2025-03-01T030000Z", rows)
    lists = """
      Changes since 2025-03-01T030000Z:
      A5  new      phase
      A4  changed  phase and amplitude
      A6  changed  not in tonight's file
      A3  moved    phase
      A1  cleared  was: phase
      B1  gone     was: not in the baseline

      Flagged:
      Element  Phase change  Amplitude ratio  Past its limit
      A2                 21                1  phase
      A3                 60                1  phase
      A4                 20              0.5  phase and amplitude
      A5                  8                1  phase

      Missing:
      A6  not in tonight's file
      A7  no usable reading in tonight's file
      """

    counts = "4 flagged, 2 missing, 2 ok (1 new, 2 changed, 1 moved, 1 cleared, 1 gone)"
    expect_preview(counts, lists)
  })
}

test "a move goes by tonight's limits, and guarded names match exactly" with scenarios {
  with_tool(() => {
    write_calibrations(
      "A1,1,0\nA2,1,0\nA3,1,0\nA4,1,0\nA5,1,0\nA6,1,0\n=B,1,0\n'=B,1,0\n",
      "A1,1,-177\nA2,1,-176.9\nA3,0.4,0\nA4,0.39,0\nA5,0,0\nA6,1,3\n=B,1,20\n'=B,1,20\n",
    )
    rows = """
      A1,flagged,phase,1,1,1,0,178,178,new
      A2,flagged,phase,1,1,1,0,178,178,new
      A3,flagged,amplitude,1,0.5,0.5,0,0,0,new
      A4,flagged,amplitude,1,0.5,0.5,0,0,0,new
      A5,flagged,amplitude,1,0,0,0,0,0,new
      A6,flagged,phase,1,1,1,0,3,3,new
      "'=B","flagged","phase","1","1","1","0","20","20","new"
      "''=B","ok","","1","1","1","0","0","0",""
      """

    write_report("2025-03-01T030000Z", rows, more_headings: ",change")
    lists = """
      Changes since 2025-03-01T030000Z:
      '=B  new      phase
      A2   moved    phase
      A4   moved    amplitude
      A6   cleared  was: phase

      Flagged:
      Element  Phase change  Amplitude ratio  Past its limit
      A1               -177                1  phase
      A2             -176.9                1  phase
      A3                  0              0.4  amplitude
      A4                  0             0.39  amplitude
      A5                  0                0  amplitude
      =B                 20                1  phase
      '=B                20                1  phase
      """

    counts = "7 flagged, 0 missing, 1 ok (1 new, 2 moved, 1 cleared)"
    expect_preview(counts, lists)
  })
}

test "with no earlier report, every fault is new" with scenarios {
  with_tool(() => {
    write_calibrations("A1,1,10\nA2,1,20\n", "A1,1,30\n")
    lists = """
      Changes (no earlier report):
      A1  new  phase
      A2  new  not in tonight's file

      Flagged:
      Element  Phase change  Amplitude ratio  Past its limit
      A1                 20                1  phase

      Missing:
      A2  not in tonight's file
      """

    counts = "1 flagged, 1 missing, 0 ok (2 new)"
    expect_preview(counts, lists)
  })
}

test "without --changes, the earlier report isn't mentioned" with scenarios {
  with_tool(() => {
    write_calibrations("A1,1,10\nA2,1,20\n", "A1,1,30\nA2,1,21\n")
    write_report("2025-03-01T030000Z", "A1,flagged,phase,1,1,1,10,30,20\nA2,ok,,1,1,1,20,20,0")
    lists = """
      Flagged:
      Element  Phase change  Amplitude ratio  Past its limit
      A1                 20                1  phase
      """

    counts = "1 flagged, 0 missing, 1 ok"
    expect_preview(counts, lists, options: "")
  })
}
