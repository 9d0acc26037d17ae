# Notes

## Open questions
- **What does a recording look like?** SPEC.md gives no format, so this program defines one: a line
  of text for each frame, with a time in microseconds, a 16-bit identifier and the frame's bytes.
- **How short is a short frame?** We took it to have a one-byte length, so 0 to 255 bytes.
- **What does a rule save against?** We took it to be the same bits, range-coded a byte at a time
  with no prediction. That's harder to beat than the raw bits would be.

## Rules that must always hold
1. Every frame comes back with its exact bytes and time, in its place, even if its check byte was
   wrong.
2. A discovered rule is kept only when it saves more than it and its exceptions cost.
3. One missed poll never throws off the rest of the recording.
4. A damaged or incomplete packed file is refused, and never unpacks to wrong frames.
5. A command that fails leaves my files as they were.
6. A recording unpacks far faster than it was recorded, and weeks of it need no more memory than
   hours do.
