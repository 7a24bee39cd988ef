// Which elements are flagged, and the numbers that the Flagged list gives for them.
import server/scenarios
import ../main { expect_preview, with_tool, write_calibrations }

test "a drift is only flagged past its limit, and a phase goes the short way around"
    with scenarios {
  with_tool(() => {
    baseline = """
      A1,2,3.3
      A2,2,3.3
      A3,2,3.3
      A4,2,3.3
      A5,1,0
      A6,1,0
      A7,1,-720
      A8,2e-3,1.79e2

      """

    tonight = """
      A1,2.5,8.3
      A2,1.6,-1.7
      A3,2.5000001,8.3
      A4,1.6,-1.7001
      A5,1,-180
      A6,1,180.5
      A7,1,1081
      A8,1.5E-3,-179

      """

    write_calibrations(baseline, tonight)
    lists = """
      Flagged:
      Element  Phase change  Amplitude ratio  Past its limit
      A3                  5             1.25  amplitude
      A4            -5.0001              0.8  phase
      A5                180                1  phase
      A6             -179.5                1  phase
      A8                  2             0.75  amplitude
      """

    expect_preview("5 flagged, 0 missing, 3 ok", lists, options: "")
  })
}

test "a baseline amplitude of 0 has no ratio, and is flagged unless it's still 0" with scenarios {
  with_tool(() => {
    write_calibrations(
      "A1,0,10\nA2,0,10\nA3,1,10\nA4,3,10\nA5,0,10\n",
      "A1,0,10\nA2,1e-9,10\nA3,0,10\nA4,2,10\nA5,0,100\n",
    )
    lists = """
      Flagged:
      Element  Phase change  Amplitude ratio  Past its limit
      A2                  0                   amplitude
      A3                  0                0  amplitude
      A4                  0         0.666667  amplitude
      A5                 90                   phase
      """

    expect_preview("4 flagged, 0 missing, 1 ok", lists, options: "")
  })
}
