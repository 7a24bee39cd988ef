// Lining up the summary's lists.
import server/scenarios
import ../main { expect_preview, with_tool, write_calibrations }

const long_name = "North field station 12 tile 07 dipole 03 polarisation X to Y pair"

test "after a long name, numbers are still under their headings" with scenarios {
  with_tool(() => {
    write_calibrations(
      "A1,1,0\n{long_name},1,0\nA2,1,0\n",
      "A1,1,10\n{long_name},1,100\nA2,1,-120.5\n",
    )
    lists = """
      Flagged:
      Element  Phase change  Amplitude ratio  Past its limit
      A1              10.00                1  phase
      {long_name}  100.00  1  phase
      A2            -120.50                1  phase
      """

    expect_preview("3 flagged, 0 missing, 0 ok", lists, options: "--phase-places 2")
  })
}

test "all three lists are lined up across their long names" with scenarios {
  with_tool(() => {
    other_name = long_name.replace("03", "04")
    write_calibrations(
      "{long_name},1,0\nA1,1,0\nB1,1,0\n{other_name},1,0\nB1000,1,0\nTile-07-X,1,0\n",
      "{long_name},1,100\nA1,1,10\nTile-07-X,0.5,0\n",
    )
    lists = """
      Changes (no earlier report):
      {long_name}  new  phase
      A1         new  phase
      B1         new  not in tonight's file
      {other_name}  new  not in tonight's file
      B1000      new  not in tonight's file
      Tile-07-X  new  amplitude

      Flagged:
      Element    Phase change  Amplitude ratio  Past its limit
      {long_name}  100  1  phase
      A1                   10                1  phase
      Tile-07-X             0              0.5  amplitude

      Missing:
      B1     not in tonight's file
      {other_name}  not in tonight's file
      B1000  not in tonight's file
      """

    expect_preview("3 flagged, 3 missing, 0 ok (6 new)", lists)
  })
}
