# Reviews

## 2027-01-07, at ab5b0af

One small bug was found. No run gave a wrong status or number, or lost a report.

### Bug: the CSV puts a ' inside some names

- **Input.** Both files have an element that's named by its place on a grid:

      element,amplitude,phase
      "(3,-2)",1,0

- **The right answer.** Its row in the CSV is named `(3,-2)`. README.md says that names aren't
  altered "beyond a ' before one that would run as a formula", and NOTES.md says the same. This name
  isn't a formula, and neither page allows a ' inside a name.
- **What it did.** The archived and mailed CSV names it `(3,'-2)`, so a search for the name that the
  summary gives finds no row. `R1;-X` becomes `R1;'-X` too, while `(-3,2)` and `3,-2` are left alone.
  The numbers are right, and `--changes` still matches these names.

### For the owner to decide

These all follow the tickets, but could hurt an engineer. Each was seen with a phase limit of 5.

1. **Should a fault that worsens slowly ever be news again?** A phase change of 8, 12, 16, 20 and
   then 24 degrees is `new` once, and then every subject ends `(no changes)`.
2. **Should one refused address freeze the earlier report?** A1 is flagged, and then one engineer's
   address starts to be refused. The others are told that A1 has `cleared`. When it fails again the
   next night, they're told `(no changes)`. Both runs exit with 5, but the mails don't say so.
3. **Should a trial mail count as the earlier report?** After a run with just `--to me@example.org`,
   the real run tells the engineers `(no changes)` about a fault that they've never been sent.
4. **Should a stalled calibration show in the subject?** It reads `0 flagged, 0 missing, 2 ok (no
   changes)`, as on a quiet night. Only the body says that the readings are the same.
5. **Should an amplitude of 0 be flagged if its phase is NaN or blank?** `A1,0,NaN` is listed as
   missing, and the CSV leaves out the 0.

These limits are already settled, and behave as README.md says:
- With a baseline phase of 17, a file that's cut off from `170` to `17` passes as ok.
- A mailed report that's dated in the future makes a fault that has come back `known`.
- A list of 5,000 `gone` elements passed a relay's limit of 100 KB. As that run isn't marked as
  mailed, the next fails in the same way, until one is run without `--changes`.

### What was tried

- 150 nights of generated files with `--changes` and every `--phase-places`, some only partly
  mailed, against a separate model in exact fractions. It covered ties, half turns, readings right
  at a limit and unusable ones. The preview, the archive and the mail had the same lists.
- 43 spellings of a number, 28,000 odd names read back by `--changes`, byte-order marks, stray
  quotes and CRs, repeated headers, joined and cut-off files, and wrong or repeated options.
- Input through a link and a pipe, a report given as input, linked and nested archives, an earlier
  CSV cut at every byte, 24 runs at once, a failed save, a closed output and a kill during the mail.
- Relays with untrusted or misnamed certificates, text slipped in before TLS, pipelining, HELO only,
  a size limit, replies that were slow, malformed or cut off, and 301 recipients.
- A million elements, nearly all flagged, mailed with `--changes --phase-places 2`: under 10 seconds
  and 1.1 GB. A number of a million digits, and an archive of 100,000 folders: under a second each.

## 2027-01-07, second review, at c0cc5c8

This one looked where the first didn't, and ran the program that `stet release` writes. It found one
bug, in the summary's layout. No run gave a wrong status or number, or lost a report. The first
review's bug and its five questions are still open.

### Bug: after one long name, the rest of a list isn't under its headings

- **Input.** Run with `--phase-limit 5 --ratio-limit 1.25 --phase-places 2`. Tonight's file is
  below, and the baseline is the same but with phases of 0. The second name has 65 bytes.

      element,amplitude,phase
      A1,1,10
      North field station 12 tile 07 dipole 03 polarisation X to Y pair,1,100
      A2,1,-120.5

- **The right answer.** A2's numbers line up with A1's, under the headings. The ticket says that the
  column is lined up on the right, and NOTES.md excuses only the line that has the long name.
- **What it did.** A2's phase change starts under `Element`, and its ratio is under `Phase change`.
  If the long name comes first, no line is under the headings.

      Element  Phase change  Amplitude ratio  Past its limit
      A1              10.00                1  phase
      North field station 12 tile 07 dipole 03 polarisation X to Y pair  100.00  1  phase
      A2  -120.50  1  phase

  A test in src/report.tests expects this layout, so it was meant, but no page tells a user of it.

### For the owner to decide

These break no rule, but could hurt an engineer. They're numbered on from the first review's.

6. **Should an element that's dead in both files be ok?** A1 falls to an amplitude of 0, and is
   flagged. That night's file is then made the baseline. The next mail says that A1 has `cleared`
   and counts it as ok, though it still reads 0.
7. **Should two arrays be able to share an archive?** The second array's A1 is flagged, reading 20
   degrees. The first array's A1 then moves from 0 to 22, and its mail says `(no changes)`. Nothing
   says that the earlier report was another array's, and README.md doesn't warn against sharing.
8. **Should the baseline be accepted as tonight's file too?** With the same file given twice, every
   element is ok, and the engineers are told that last night's fault has `cleared`.
9. **Should exit code 101 have two meanings?** README.md gives it only for a report that was
   archived and mailed, but not printed. If the program is copied without its TLS helper, it also
   ends with 101, with nothing archived or mailed, even with `--security plain`. Standard error says
   why, but a script that takes 101 as mailed would miss every night.

### What was tried

- About 200 runs that each had one system call fail, or were killed at one, while reading, saving,
  hearing from the relay or marking. Whatever was mailed was in the archive, and no unsent report
  was marked. It also worked without file locks or the newer calls for opening and renaming.
- Closed and full outputs, few file descriptors, one core, an empty environment, another time zone,
  and SIGTERM, SIGINT and SIGHUP during the mail. A traced preview wrote and sent nothing.
- Paths with `.`, `..`, links and bytes that aren't UTF-8, and options in other orders. An earlier
  report that's been moved elsewhere and linked back "can't be read", so its faults are new again.
- Tonight's file replaced during a run, which always gave one whole version. One that's rewritten in
  place can be read half written, as README.md allows.
- Relays by name and by IPv6, with TLS 1.2, a private authority, a request for a client certificate,
  AUTH LOGIN, 251 and 421 replies, and a reset just after accepting. An 8 MB mail got through to one
  that read just 2.5 KB a second for the first 100 seconds. 17 odd addresses were taken or refused.
- 400 mails with names that look like mail syntax. Each decoded to just what was archived.
- Files from other systems (CR endings, UTF-16, Latin-1), blocks of zero bytes, look-alike names,
  500,000 columns, and cells of megabytes of spaces, quotes or accents. None took over 5 seconds.
- An earlier report of a million elements, with `STET_MEMORY` from 256 MB to 2 GB. Tonight's was
  always mailed. An earlier name of 60 MB of zero bytes took 1.7 GB with it set to 1 GB, so that
  might stop the mail on a machine that small. No such machine was tried.
