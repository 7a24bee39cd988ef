# Notes

## Open questions
- **Does a fall in amplitude count as drift?** The spec flags a ratio that "exceeds its limit". Read
  to the letter, an element that has died (ratio 0) would never be flagged. So the one limit works
  in both directions: at 1.25, a ratio above 1.25 or below 1/1.25 is flagged. In the same way, a
  phase change is judged by its size, whatever its sign.
- **Are amplitudes linear?** The spec takes their ratio, so they're read as linear and not as dB. A
  file with a negative amplitude is refused.

## Rules that must always hold
1. A phase change is taken the short way around. It's above -180 and at most 180 degrees, and
   differs from the raw difference by whole turns.
2. An element is flagged exactly when its phase change or its amplitude ratio is past its limit.
3. The CSV has exactly one row for every element in either file. One that's missing from a file is
   marked missing, and isn't compared.
4. Nothing is mailed until the same CSV and summary are safe in the archive.
5. A report in the archive is never overwritten.
6. The command never says that the report was mailed unless the relay took it for every engineer.
7. The relay's password is never printed, archived or sent unencrypted.
