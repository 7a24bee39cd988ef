// --phase-places, which rounds the phase changes in the Flagged list.
import server/scenarios { CommandResult, checkpoint, read_file }
import ../main { disk_contents, expect_preview, first_run, run_tool, with_tool, write_calibrations }
import ../samples { expected_csv, expected_summary, write_report }

test "--phase-places rounds the list wherever it goes, and leaves the CSV alone" with scenarios {
  with_tool(() => {
    since = checkpoint()
    summary = expected_summary
      .replace("A2                 13 ", "A2               13.0 ")
      .replace("A3                  1 ", "A3                1.0 ")
      .replace("A5                -10 ", "A5              -10.0 ")

    expect run_tool("--phase-places 1")
      == CommandResult { stdout: "{summary}\nArchived as {first_run}. Mailed to 1 recipient.\n" }
    [mail] = since.outgoing_calls("MAIL") else panic("there's one mail")
    expect mail.header("subject") == expected_summary.lines()[0]
    expect mail.body.replace("\r\n", "\n").contains(summary)
    expect read_file("reports/{first_run}/summary.txt") == summary
    expect read_file("reports/{first_run}/comparison.csv") == expected_csv
  })
}

test "--phase-places refuses anything but a whole number from 0 to 6" with scenarios {
  with_tool(() => {
    before = disk_contents()
    since = checkpoint()
    value = each(" 7", " 1.5", " -1", " two", " 1e0", " 99999999999999999999", "=", "")
    outcome = run_tool("{each("", "--preview")} --phase-places{value}")
    expect outcome.exit_code == 2 and outcome.stdout == ""
    expect outcome.stderr.lines()[0].contains("--phase-places")
    expect disk_contents() == before and since.outgoing_calls("MAIL").is_empty()
  })
}

test "long phase changes are rounded and lined up" with scenarios {
  with_tool(() => {
    tonight = """
      E015,0.297574,11.06425334278225
      E016,1.01,20.73190028
      E137,0.994779,9.18486138812969
      E157,0.998523,88.099716811902684
      E197,0.301801,-0.430581328573
      E221,1,341.30296821122397
      """

    write_calibrations(
      "E015,1,10\nE016,1,20\nE137,1,355\nE157,1,-90\nE197,1,0\nE221,1,5\nE222,1,40\n",
      "{tonight}\n",
    )
    lists = """
      Flagged:
      Element  Phase change  Amplitude ratio  Past its limit
      E015             1.06         0.297574  amplitude
      E137            14.18         0.994779  phase
      E157           178.10         0.998523  phase
      E197            -0.43         0.301801  amplitude
      E221           -23.70                1  phase

      Missing:
      E222  not in tonight's file
      """

    expect_preview("5 flagged, 1 missing, 1 ok", lists, options: "--phase-places 2")
  })
}

test "halves go away from zero, and every place is written" with scenarios {
  with_tool(() => {
    tonight = """
      A1,1,10.125
      A2,1,-10.125
      A3,1,30
      A4,0.5,-0.004
      A5,1,99.995
      A6,0.5,1.005
      A7,1,10.12499999
      A8,0.5,-0.05
      """

    write_calibrations(
      "A1,1,0\nA2,1,0\nA3,1,10\nA4,1,0\nA5,1,0\nA6,1,0\nA7,1,0\nA8,1,0\n",
      "{tonight}\n",
    )
    lists = """
      Flagged:
      Element  Phase change  Amplitude ratio  Past its limit
      A1              10.13                1  phase
      A2             -10.13                1  phase
      A3              20.00                1  phase
      A4               0.00              0.5  amplitude
      A5             100.00                1  phase
      A6               1.01              0.5  amplitude
      A7              10.12                1  phase
      A8              -0.05              0.5  amplitude
      """

    expect_preview("8 flagged, 0 missing, 0 ok", lists, options: "--phase-places 2")
  })
}

test "with 0 places there's no decimal point" with scenarios {
  with_tool(() => {
    write_calibrations(
      "A1,1,0\nA2,1,0\nA3,1,0\nA4,1,0\nA5,1,0\n",
      "A1,1,12.5\nA2,1,-12.5\nA3,2,-0.4\nA4,1,100.449\nA5,2,-0.5\n",
    )
    lists = """
      Flagged:
      Element  Phase change  Amplitude ratio  Past its limit
      A1                 13                1  phase
      A2                -13                1  phase
      A3                  0                2  amplitude
      A4                100                1  phase
      A5                 -1                2  amplitude
      """

    expect_preview("5 flagged, 0 missing, 0 ok", lists, options: "--phase-places 0")
  })
}

test "up to 6 places can be shown" with scenarios {
  with_tool(() => {
    tonight = """
      E015,0.297574,11.06425334278225
      E157,0.998523,88.099716811902684
      E197,0.301801,-0.430581328573
      E300,1,-20
      """

    write_calibrations("E015,1,10\nE157,1,-90\nE197,1,0\nE300,1,0\n", "{tonight}\n")
    lists = """
      Flagged:
      Element  Phase change  Amplitude ratio  Past its limit
      E015         1.064253         0.297574  amplitude
      E157       178.099717         0.998523  phase
      E197        -0.430581         0.301801  amplitude
      E300       -20.000000                1  phase
      """

    expect_preview("4 flagged, 0 missing, 0 ok", lists, options: "--phase-places 6")
  })
}

test "the list is rounded with --changes too" with scenarios {
  with_tool(() => {
    write_calibrations(
      "A1,1,10\nA2,1,20\nA3,1,30\nA4,1,40\n",
      "A1,1,30.449\nA2,1,80.96\nA3,1,21.75\nA4,1,40.26\n",
    )
    rows = """
      A1,flagged,phase,1,1,1,10,30.123456,20.123456
      A2,flagged,phase,1,1,1,20,40.5,20.5
      A3,ok,,1,1,1,30,30.2,0.2
      A4,flagged,phase,1,1,1,40,52.25,12.25
      """

    write_report("2025-03-01T030000Z", rows)
    lists = """
      Changes since 2025-03-01T030000Z:
      A3  new      phase
      A2  moved    phase
      A4  cleared  was: phase

      Flagged:
      Element  Phase change  Amplitude ratio  Past its limit
      A1               20.4                1  phase
      A2               61.0                1  phase
      A3               -8.3                1  phase
      """

    expect_preview(
      "3 flagged, 0 missing, 1 ok (1 new, 1 moved, 1 cleared)",
      lists,
      options: "--phase-places 1 --changes",
    )
  })
}

test "without --phase-places, every digit is shown" with scenarios {
  with_tool(() => {
    write_calibrations(
      "E015,1,10\nE157,1,-90\n",
      "E015,0.297574,11.06425334278225\nE157,0.998523,88.099716811902684\n",
    )
    lists = """
      Flagged:
      Element         Phase change  Amplitude ratio  Past its limit
      E015        1.06425334278225         0.297574  amplitude
      E157     178.099716811902684         0.998523  phase
      """

    expect_preview("2 flagged, 0 missing, 0 ok", lists, options: "")
  })
}
