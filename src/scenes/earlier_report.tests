// The earlier report, which is the last one that was marked as mailed.
import tasks
import server/scenarios { set_peer, write_file }
import ../main { expect_preview, first_run, mail_failure, run_tool, with_tool, write_calibrations }
import ../relay { Relay }
import ../samples { expected_csv, expected_summary, report_csv, two_elements, write_report }

test "the earlier report is the last run's that's marked" with scenarios {
  with_tool(() => {
    write_calibrations("A1,1,10\nA2,1,20\nA3,1,30\n", "A1,1,31\nA2,1,40\nA3,1,30\n")
    write_report(
      "2025-02-28T030000Z-11",
      "A1,ok,,1,1,1,10,10,0\nA2,ok,,1,1,1,20,20,0\nA3,ok,,1,1,1,30,30,0",
    )
    write_report(
      "2025-03-01T030000Z-9",
      "A1,ok,,1,1,1,10,10,0\nA2,ok,,1,1,1,20,20,0\nA3,flagged,phase,1,1,1,30,50,20",
    )
    write_report(
      "2025-03-02T030000Z",
      "A1,flagged,phase,1,1,1,10,30,20\nA2,flagged,phase,1,1,1,20,40,20\nA3,ok,,1,1,1,30,30,0",
      is_mailed: false,
    )
    write_report(
      "saved-copy",
      "A1,flagged,phase,1,1,1,10,30,20\nA2,flagged,phase,1,1,1,20,40,20\nA3,ok,,1,1,1,30,30,0",
    )
    write_report(
      "2025-03-01T030000Z-10",
      "A1,flagged,phase,1,1,1,10,30,20\nA2,ok,,1,1,1,20,20,0\nA3,ok,,1,1,1,30,30,0",
    )
    lists = """
      Changes since 2025-03-01T030000Z-10:
      A2  new  phase

      Flagged:
      Element  Phase change  Amplitude ratio  Past its limit
      A1                 21                1  phase
      A2                 20                1  phase
      """

    counts = "2 flagged, 0 missing, 1 ok (1 new)"
    expect_preview(counts, lists)
  })
}

// Archives already hold these headings and reasons, so they have to stay readable as they are here.
test "every status and reason that a run has archived is read back" with scenarios {
  with_tool(() => {
    write_calibrations(
      "A1,1,0\nA2,1,0\nA3,1,0\nA4,1,0\nM1,1,0\nM2,1,0\nM4,NaN,0\nM6,1,n/a\nM7,,\n",
      "A1,1,2\nA2,1,20\nA3,0.5,0\nA4,0.5,20\nM2,1e1000,0\nM3,1,0\nM4,1,0\nM5,-inf,0\nM7,0,\n",
    )
    archived = """
      element,status,reason,baseline_amplitude,tonight_amplitude,amplitude_ratio,baseline_phase,tonight_phase,phase_change
      A1,ok,,1,1,1,0,1,1
      A2,flagged,phase,1,1,1,0,20,20
      A3,flagged,amplitude,1,0.5,0.5,0,0,0
      A4,flagged,phase and amplitude,1,0.5,0.5,0,20,20
      M1,missing,not in tonight's file,1,,,0,,
      M2,missing,no usable reading in tonight's file,1,,,0,,
      M4,missing,no usable reading in the baseline,,1,,,0,
      M6,missing,no usable reading in the baseline and not in tonight's file,,,,,,
      M7,missing,no usable reading in the baseline and no usable reading in tonight's file,,,,,,
      M3,missing,not in the baseline,,1,,,0,
      M5,missing,not in the baseline and no usable reading in tonight's file,,,,,,

      """

    write_file("reports/2025-03-01T030000Z/comparison.csv", archived.replace("\n", "\r\n"))
    write_file("reports/2025-03-01T030000Z/mailed", "")
    lists = """
      Changes since 2025-03-01T030000Z:
      None.

      Flagged:
      Element  Phase change  Amplitude ratio  Past its limit
      A2                 20                1  phase
      A3                  0              0.5  amplitude
      A4                 20              0.5  phase and amplitude

      Missing:
      M1  not in tonight's file
      M2  no usable reading in tonight's file
      M4  no usable reading in the baseline
      M6  no usable reading in the baseline and not in tonight's file
      M7  no usable reading in the baseline and no usable reading in tonight's file
      M3  not in the baseline
      M5  not in the baseline and no usable reading in tonight's file
      """

    expect_preview("3 flagged, 7 missing, 1 ok (no changes)", lists)
  })
}

test "a damaged report has no rows, and no older one stands in" with scenarios {
  with_tool(() => {
    write_calibrations("A1,1,10\nA2,1,20\n", "A1,1,30\nA2,1,21\n")
    write_report("2025-03-01T030000Z", "A1,flagged,phase,1,1,1,10,30,20\nA2,ok,,1,1,1,20,20,0")
    write_file(
      "reports/2025-03-02T030000Z/comparison.csv",
      report_csv("A1,flagged,phase,1,1,1,10,30,20\nA2,ok").trim_end(),
    )
    write_file("reports/2025-03-02T030000Z/mailed", "")
    lists = """
      Changes (2025-03-02T030000Z can't be read):
      A1  new  phase

      Flagged:
      Element  Phase change  Amplitude ratio  Past its limit
      A1                 20                1  phase
      """

    counts = "1 flagged, 0 missing, 1 ok (1 new)"
    expect_preview(counts, lists)

    set_peer("smtp", :status(451))
    problem = "wasn't mailed: the relay answered 451 as the scene has it"
    expect run_tool("--changes") == mail_failure(4, problem)
  })
}

test "a fault that not everyone was told of is still new the next night" with scenarios {
  with_tool(() => {
    write_calibrations(two_elements, two_elements)
    expect run_tool().exit_code == 0

    scenarios.move_clock(24h)
    write_calibrations(two_elements, "A1,1,30\nA2,1,20\n")
    outcome: relay.Outcome? =
      each(none, :partly_accepted("bob"), :not_sent("no"), :unconfirmed("no", none))

    if outcome is some(ended) { Relay.send.answer_next(:ended(ended)) }
    _ = run_tool(if outcome is none { "--changes --preview" } else { "--changes" })

    scenarios.move_clock(24h)
    expect run_tool("--changes").stdout.contains("since {first_run}:\nA1  new  phase\n\n")
    scenarios.move_clock(24h)
    expect run_tool("--changes").stdout.contains(":\nNone.\nTonight's readings are the same")
  })
}

test "whatever an earlier report holds, tonight's is mailed in full" (
  kept_bytes: u8,
  junk: List<u8>,
  is_mailed: Bool,
) with scenarios {
  with_tool(() => {
    write_file("reports/2027-01-05T030000Z/comparison.csv", expected_csv)
    write_file("reports/2027-01-05T030000Z/mailed", "")
    if is_mailed { write_file("reports/2027-01-06T030000Z/mailed", "") }
    write_file("reports/2027-01-06T030000Z/comparison.csv", concat([
      expected_csv[..Int(kept_bytes)],
      junk,
    ]))
    outcome = run_tool("--changes")
    lists = expected_summary.cut_text("up or down\n").1 else panic("the lists follow the limits")
    expect outcome.exit_code == 0 and outcome.stdout.contains(": 3 flagged, 2 missing, 1 ok (")
    expect outcome.stdout.ends_with("{lists}\nArchived as {first_run}. Mailed to 1 recipient.\n")
  })
}

test "runs at the same time only compare with a report that's whole" with scenarios {
  with_tool(() => {
    outcomes = simulate(only: [], () => tasks.map_index(3, _ => run_tool("--changes")))
    for outcome in outcomes {
      expect outcome.exit_code == 0
      expect outcome.stdout.contains("Changes (no earlier report):\nA2  new  phase\n")
        or outcome.stdout.contains(":\nNone.\nTonight's readings are the same")
    }
  })
}
