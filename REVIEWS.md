# Reviews

## 2027-01-07, at ab5b0af

One small bug was found. No run gave a wrong status or number, or lost a report.

### Bug: the CSV puts a ' inside some names

- **Input.** Both files have an element that's named by its place on a grid:

      element,amplitude,phase
      "(3,-2)",1,0

- **The right answer.** Its row in the CSV is named `(3,-2)`. README.md says that names aren't
  altered "beyond a ' before one that would run as a formula", and NOTES.md says the same. This name
  isn't a formula, and neither page allows a ' inside a name.
- **What it did.** The archived and mailed CSV names it `(3,'-2)`, so a search for the name that the
  summary gives finds no row. `R1;-X` becomes `R1;'-X` too, while `(-3,2)` and `3,-2` are left alone.
  The numbers are right, and `--changes` still matches these names.

### For the owner to decide

These all follow the tickets, but could hurt an engineer. Each was seen with a phase limit of 5.

1. **Should a fault that worsens slowly ever be news again?** A phase change of 8, 12, 16, 20 and
   then 24 degrees is `new` once, and then every subject ends `(no changes)`.
2. **Should one refused address freeze the earlier report?** A1 is flagged, and then one engineer's
   address starts to be refused. The others are told that A1 has `cleared`. When it fails again the
   next night, they're told `(no changes)`. Both runs exit with 5, but the mails don't say so.
3. **Should a trial mail count as the earlier report?** After a run with just `--to me@example.org`,
   the real run tells the engineers `(no changes)` about a fault that they've never been sent.
4. **Should a stalled calibration show in the subject?** It reads `0 flagged, 0 missing, 2 ok (no
   changes)`, as on a quiet night. Only the body says that the readings are the same.
5. **Should an amplitude of 0 be flagged if its phase is NaN or blank?** `A1,0,NaN` is listed as
   missing, and the CSV leaves out the 0.

These limits are already settled, and behave as README.md says:
- With a baseline phase of 17, a file that's cut off from `170` to `17` passes as ok.
- A mailed report that's dated in the future makes a fault that has come back `known`.
- A list of 5,000 `gone` elements passed a relay's limit of 100 KB. As that run isn't marked as
  mailed, the next fails in the same way, until one is run without `--changes`.

### What was tried

- 150 nights of generated files with `--changes` and every `--phase-places`, some only partly
  mailed, against a separate model in exact fractions. It covered ties, half turns, readings right
  at a limit and unusable ones. The preview, the archive and the mail had the same lists.
- 43 spellings of a number, 28,000 odd names read back by `--changes`, byte-order marks, stray
  quotes and CRs, repeated headers, joined and cut-off files, and wrong or repeated options.
- Input through a link and a pipe, a report given as input, linked and nested archives, an earlier
  CSV cut at every byte, 24 runs at once, a failed save, a closed output and a kill during the mail.
- Relays with untrusted or misnamed certificates, text slipped in before TLS, pipelining, HELO only,
  a size limit, replies that were slow, malformed or cut off, and 301 recipients.
- A million elements, nearly all flagged, mailed with `--changes --phase-places 2`: under 10 seconds
  and 1.1 GB. A number of a million digits, and an archive of 100,000 folders: under a second each.
