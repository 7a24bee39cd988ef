// The earlier report, which is the last one that was marked as mailed.
import tasks
import server/scenarios { set_peer, write_file }
import ../main { expect_preview, first_run, mail_failure, run_tool, with_tool, write_calibrations }
import ../relay { Relay }
import ../samples { expected_csv, expected_summary, report_csv, two_elements, write_report }

test "the earlier report is the latest run's that's marked" with scenarios {
  with_tool(() => {
    write_calibrations("A1,1,10\nA2,1,20\nA3,1,30\n", "A1,1,31\nA2,1,40\nA3,1,30\n")
    write_report(
      "2025-02-28T030000Z-11",
      "A1,ok,,1,1,1,10,10,0\nA2,ok,,1,1,1,20,20,0\nA3,ok,,1,1,1,30,30,0",
    )
    write_report(
      "2025-03-01T030000Z-9",
      "A1,ok,,1,1,1,10,10,0\nA2,ok,,1,1,1,20,20,0\nA3,flagged,phase,1,1,1,30,50,20",
    )
    write_report(
      "2025-03-02T030000Z",
      "A1,flagged,phase,1,1,1,10,30,20\nA2,flagged,phase,1,1,1,20,40,20\nA3,ok,,1,1,1,30,30,0",
      is_mailed: false,
    )
    write_report(
      "saved-copy",
      "A1,flagged,phase,1,1,1,10,30,20\nA2,flagged,phase,1,1,1,20,40,20\nA3,ok,,1,1,1,30,30,0",
    )
    write_report(
      "2025-03-01T030000Z-10",
      "A1,flagged,phase,1,1,1,10,30,20\nA2,ok,,1,1,1,20,20,0\nA3,ok,,1,1,1,30,30,0",
    )
    lists = """
      Changes since 2025-03-01T030000Z-10:
      A2  new  phase

      Flagged:
      Element  Phase change  Amplitude ratio  Past its limit
      A1                 21                1  phase
      A2                 20                1  phase
      """

    counts = "2 flagged, 0 missing, 1 ok (1 new)"
    expect_preview(counts, lists)
  })
}

test "a damaged report has no rows, and no older one stands in" with scenarios {
  with_tool(() => {
    write_calibrations("A1,1,10\nA2,1,20\n", "A1,1,30\nA2,1,21\n")
    write_report("2025-03-01T030000Z", "A1,flagged,phase,1,1,1,10,30,20\nA2,ok,,1,1,1,20,20,0")
    write_file(
      "reports/2025-03-02T030000Z/comparison.csv",
      report_csv("A1,flagged,phase,1,1,1,10,30,20\nA2,ok").trim_end(),
    )
    write_file("reports/2025-03-02T030000Z/mailed", "")
    lists = """
      Changes (2025-03-02T030000Z can't be read):
      A1  new  phase

      Flagged:
      Element  Phase change  Amplitude ratio  Past its limit
      A1                 20                1  phase
      """

    counts = "1 flagged, 0 missing, 1 ok (1 new)"
    expect_preview(counts, lists)

    set_peer("smtp", :status(451))
    problem = "wasn't mailed: the relay answered 451 as the scene has it"
    expect run_tool("--changes") == mail_failure(4, problem)
  })
}

test "a fault that not everyone was told of is still new the next night" with scenarios {
  with_tool(() => {
    write_calibrations(two_elements, two_elements)
    expect run_tool().exit_code == 0

    scenarios.move_clock(24h)
    write_calibrations(two_elements, "A1,1,30\nA2,1,20\n")
    outcome: relay.Outcome? =
      each(none, :partly_accepted("bob"), :not_sent("no"), :unconfirmed("no", none))

    if outcome is some(ended) { Relay.send.answer_next(:ended(ended)) }
    _ = run_tool(if outcome is none { "--changes --preview" } else { "--changes" })

    scenarios.move_clock(24h)
    expect run_tool("--changes").stdout.contains("since {first_run}:\nA1  new  phase\n\n")
    scenarios.move_clock(24h)
    expect run_tool("--changes").stdout.contains(":\nNone.\nTonight's readings are the same")
  })
}

test "whatever an earlier report holds, tonight's is mailed in full" (
  kept_bytes: u8,
  junk: List<u8>,
  is_mailed: Bool,
) with scenarios {
  with_tool(() => {
    write_file("reports/2027-01-05T030000Z/comparison.csv", expected_csv)
    write_file("reports/2027-01-05T030000Z/mailed", "")
    if is_mailed { write_file("reports/2027-01-06T030000Z/mailed", "") }
    write_file("reports/2027-01-06T030000Z/comparison.csv", concat([
      expected_csv[..Int(kept_bytes)],
      junk,
    ]))
    outcome = run_tool("--changes")
    lists = expected_summary.cut_text("up or down\n").1 else panic("the lists follow the limits")
    expect outcome.exit_code == 0 and outcome.stdout.contains(": 3 flagged, 2 missing, 1 ok (")
    expect outcome.stdout.ends_with("{lists}\nArchived as {first_run}. Mailed to 1 recipient.\n")
  })
}

test "runs at the same time only compare with a report that's whole" with scenarios {
  with_tool(() => {
    outcomes = simulate(only: [], () => tasks.map_index(3, _ => run_tool("--changes")))
    for outcome in outcomes {
      expect outcome.exit_code == 0
      expect outcome.stdout.contains("Changes (no earlier report):\nA2  new  phase\n")
        or outcome.stdout.contains(":\nNone.\nTonight's readings are the same")
    }
  })
}
