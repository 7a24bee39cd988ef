test "the lines around a very long name are still lined up" {
  long = "L".repeat(61)
  lines: [List<Text>] = [["A", "1"], ["BCD", "2"], [long, "3"], ["EF", "4"], ["G", "5"]]
  expect lay_out(lines, []) == "A    1\nBCD  2\n{long}  3\nEF   4\nG    5\n"
}

test "a line break in a name can't move a long line out of its place" {
  long = "L".repeat(61)
  lines: [List<Text>] = [["A\nB", "1"], [long, "2"], ["C", "3"]]
  expect lay_out(lines, []) == "A\u{fffd}B  1\n{long}  2\nC    3\n"
}
