// Lines up the columns of the summary's lists.
import unicode

// A longer cell doesn't widen its column, or one damaged name would pad every line of a list.
const max_aligned_bytes = 60

// The last cell is the reason, which is never padded, so its length doesn't count.
fn is_too_wide(line: [Text]) -> Bool {
  line[..line.size - 1].any(entry => entry.size > max_aligned_bytes)
}

// Lines up the columns of a list. A line that's too wide keeps its place, and the others are lined
// up as if it weren't there.
pub fn lay_out(lines: [List<Text>], alignments: [unicode.Align]) -> Text {
  // This saves copying the list, which may have a million lines.
  if not lines.any(line => is_too_wide(line)) { return unicode.format_table(lines, alignments) }

  // The other lines are formatted together, and then cut apart so that the wide ones can go between
  // them. A name can't add a line break, since `format_table` replaces every control character in a
  // cell with U+FFFD. So each line break in the table ends just one of its lines.
  aligned = unicode.format_table(lines.filter(line => not is_too_wide(line)), alignments)
  var text = "", rest = aligned[..]
  for line in lines {
    if is_too_wide(line) {
      text.add(unicode.format_table([line], alignments))
    } else {
      (next, some(after)) = rest.cut('\n') else panic("the table has a line for each row")
      text.add("{next}\n")
      rest = after
    }
  }

  text
}
