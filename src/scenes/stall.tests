// A stalled calibration, whose readings are the same as in the earlier report.
import server/scenarios { checkpoint }
import ../main { expect_preview, run_tool, with_tool, write_calibrations }
import ../samples { write_report }

const same_readings = "Tonight's readings are the same as in that report."

test "a stalled calibration doesn't pass for a quiet night" with scenarios {
  with_tool(() => {
    write_calibrations("A1,1,10\nA2,1,20\nA3,1,30\n", "A2,1.10,2e1\nA1,1,30\n")
    write_report(
      "2025-03-01T030000Z",
      "A1,flagged,phase,1,1,1,10,30,20\nA2,ok,,1,1.1,1.1,20,20,0\nA3,missing,not in tonight's file,1,,,30,,",
    )
    lists = """
      Changes since 2025-03-01T030000Z:
      None.
      {same_readings}

      Flagged:
      Element  Phase change  Amplitude ratio  Past its limit
      A1                 20                1  phase

      Missing:
      A3  not in tonight's file
      """

    counts = "1 flagged, 1 missing, 1 ok (same readings)"
    expect_preview(counts, lists)
  })
}

test "a stalled calibration doesn't have a quiet night's subject" with scenarios {
  with_tool(() => {
    write_calibrations("A1,1,0\nA2,1,0\n", "A1,1,1\nA2,1,2\n")
    write_report("2025-03-01T030000Z", "A1,ok,,1,1,1,0,1,1\nA2,ok,,1,1,1,0,2,2")
    lists = "Changes since 2025-03-01T030000Z:\nNone.\n{same_readings}"
    expect_preview("0 flagged, 0 missing, 2 ok (same readings)", lists)

    since = checkpoint()
    expect run_tool("--changes").exit_code == 0
    [mail] = since.outgoing_calls("MAIL") else panic("there's one mail")
    expect mail.header("subject")
      == "Calibration drift 2027-01-07: 0 flagged, 0 missing, 2 ok (same readings)"
  })
}

test "the same readings are named after any counts" with scenarios {
  with_tool(() => {
    write_calibrations("A1,1,0\nA2,1,0\n", "A1,1,8\nA2,1,2\n")
    write_report("2025-03-01T030000Z", "A1,ok,,1,1,1,0,8,8\nA2,ok,,1,1,1,0,2,2")
    lists = """
      Changes since 2025-03-01T030000Z:
      A1  new  phase
      {same_readings}

      Flagged:
      Element  Phase change  Amplitude ratio  Past its limit
      A1                  8                1  phase
      """

    expect_preview("1 flagged, 0 missing, 1 ok (1 new, same readings)", lists)
  })
}

test "trying a failed mail again isn't a stall" with scenarios {
  with_tool(() => {
    write_calibrations("\"(3,-2)\",1,0\nA2,1,0\n", "\"(3,-2)\",1,21\nA2,1,2\n")
    mailed_rows = """
      "(3,'-2)","flagged","phase","1","1","1","0","20","20"
      A2,ok,,1,1,1,0,1,1
      """

    latest_rows = """
      "(3,'-2)","flagged","phase","1","1","1","0","21","21"
      A2,ok,,1,1,1,0,2,2
      """

    write_report("2025-03-01T030000Z", mailed_rows)
    write_report("2025-03-02T030000Z", latest_rows, is_mailed: false)
    lists = """
      Changes since 2025-03-01T030000Z:
      None.

      Flagged:
      Element  Phase change  Amplitude ratio  Past its limit
      (3,-2)             21                1  phase
      """

    expect_preview("1 flagged, 0 missing, 1 ok (no changes)", lists)
  })
}

test "two nights with no readings at all aren't a stall" with scenarios {
  with_tool(() => {
    write_calibrations("A1,1,0\nA2,1,0\n", "")
    rows = "A1,missing,not in tonight's file,1,,,0,,\nA2,missing,not in tonight's file,1,,,0,,"
    write_report("2025-03-01T030000Z", rows)
    lists = """
      Changes since 2025-03-01T030000Z:
      None.

      Missing:
      A1  not in tonight's file
      A2  not in tonight's file
      """

    expect_preview("0 flagged, 2 missing, 0 ok (no changes)", lists)
  })
}
