# Notes

## Open questions
None.

## Rules that must always hold
1. A phase change is taken the short way around, so it differs from the raw difference by whole
   turns. It's above -180 and at most 180 degrees, even once it's rounded for the Flagged list.
2. An element is flagged exactly when its phase change or its amplitude ratio is past its limit,
   in either direction.
3. Every element named in either file has exactly one row in the CSV, or else the run is refused.
   One that's absent from a file, or whose reading is unusable, is missing. It's never compared or
   called ok, and changes no other element's row.
4. The subject's counts and the summary's lists agree with the CSV. `--phase-places` only rounds
   each element's own phase change in the Flagged list, and changes nothing else.
5. Nothing is mailed until the same CSV and summary are safe in the archive.
6. A report in the archive is never overwritten.
7. Unless the relay took a report for every engineer, the command never says that it was mailed,
   and never marks it as mailed.
8. The relay's password is never printed, archived or sent unencrypted.
9. A fault is only called known if the last report marked as mailed gave it the same status and
   reason, and so did the archive's latest report, if that can be read.
10. Whatever the archive's reports hold, they never change a status, shorten the Flagged or Missing
    list, or stop tonight's report being archived and mailed.
11. A preview writes nothing and sends nothing.

## Other rules

### Calibration files
- Columns may come in any order and any case. Other columns, blank rows and spaces around a cell are
  ignored. Element names have to match exactly, case included.
- A repeated or blank name, or a negative amplitude, refuses the whole file, even on a row whose
  reading is unusable. So does a row with the wrong number of cells, a stray quote or a byte that
  isn't UTF-8. -inf isn't a number, so it's unusable and not negative.
- A line break in a cell is an LF or a CR, even a CR on its own. The refusal names the line on which
  the row starts. A quote that's never closed is refused as just that.
- A file with only its header is valid, and every element is then missing from it.
- A number may have an exponent from -999 to 999. With a larger one, the reading is unusable.

### The report
- The ratio is tonight's amplitude over the baseline's. It's shown to 6 places, but flagging doesn't
  round it. If the baseline's amplitude is 0, the ratio is left blank, and the amplitude is flagged
  unless tonight's is 0 too.
- Rows follow the baseline's order, and then come the elements that only tonight's file has.
- In the summary's lists, a line with a name or a number of over 60 bytes is written in full and in
  its place, but isn't lined up. The other lines and the headings are, as if it weren't there.

### The archive
- Dates and times are in UTC. Runs in the same second get folders that end in -2, -3 and so on.
- A run that fails while it's archiving may leave a folder with no summary.txt. It wasn't mailed.

### The mail
- If the relay refuses some engineers, the rest still get the mail. If it refuses them all, or the
  mail is cut off before its end is sent, the report counts as not mailed.
- With `--user`, a relay's refusal is printed as just its codes, such as 550 5.1.1, since its words
  could repeat the password.
- The relay gets 10 minutes for each line of a reply, and 30 seconds to take each 64 KB of the mail.

### Changes
- A folder only counts as a report if a run could have given it its name: a real date and time, and
  then perhaps a number from 2 up, with no leading zero. It needs no summary.txt, but a `mailed` has
  to be a file. A plain file is never a report, whatever its name.
- If it can't be told whether a folder has `mailed`, that folder is the earlier report, and can't be
  read. If the archive is there but can't be listed, the heading names the archive as unreadable.
- A report's CSV is damaged if it isn't a plain file of UTF-8, has another header, or doesn't end in
  a line break. So is one with a row that has the wrong number of cells, a name that's blank,
  repeated or of several lines, a status and reason that no run gives, or numbers that are absent
  or aren't numbers. Its `change` column is ignored, and its ratios aren't worked out again.
- An earlier CSV that has lost whole rows can't be told from a shorter one, so their faults are new.
- Readings are the same if their numbers are, in any order of rows. 1.10 is 1.1, but a phase of 370
  isn't one of 10.
