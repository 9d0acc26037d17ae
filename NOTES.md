# Notes

## Open questions
- **Is a check byte that counts a counter?** A sum over a counter and a slow reading takes one step
  nine times in ten. We kept it a check wherever the frames show that it's one (README.md, Counters).
- **Is the lowest bit of a reading a field?** If a reading goes up or down by 1 in every frame, that
  bit alone is a counter from 0 to 1. We took the reading to be the field, so it stays whole.
- **Nine times in ten, over what?** We took it to be each block, since blocks are learned separately.
  So a counter can still be listed as slowly changing for a block that lost over a tenth of its polls.
- **How much may a missed poll cost on a bus that jitters?** We took "throws off" to mean that later
  frames lose their slots. A block's cycle is learned from a sample of its laps, though, and any change
  to the block changes the sample. That seldom moves the size of its times by more than 5%, either way.
  But if equal rounds differ in spacing by only two or three times the jitter, it can decide whether
  they're taken for one round or several. That tipped about one such bus in 1,000 by over 10%, and the
  worst by 60%. A bus with no jitter whose clock drifts can be tipped too, by a third. If times are
  rounded to 10 to 1,000 us, the rounding makes a pattern of its own. One missed poll tipped one such bus
  in 40, the worst to 5 times the size. If it also shifted the later times, that was one in 10, and 50
  times. If your loggers round like that, coding times in their ticks should help, but it's a new format.
- **May a change of schedule cost a whole block?** A block has one cycle. One in which the bus went from
  1,000 to 5,000 us took 380 KB for its times, and its neighbors under 100 bytes. We kept that. The
  alternative is to end a block where the schedule changes.
- **Should more be rescued from a damaged file?** `unpack FILE -` gives the blocks before the damage.
  Those after it could be found too, at the price of a recording with a hole in it.
- **Should Ctrl-C clean up?** A signal or a panic leaves the old output, and a hidden `.NAME.*.saving~`
  beside it that's as large as what had been written. The next run to that name removes it. Catching
  signals would remove it at once, except after a kill or a panic.

## Rules that must always hold
1. Every frame comes back with its exact bytes and time, in its place, even if its check byte was
   wrong. Whatever `pack` accepts comes back byte for byte, a torn last line included.
2. A discovered rule is kept only when it saves more than it and its exceptions cost.
3. One missed poll never throws off the rest of the recording.
4. A damaged or incomplete packed file is refused, and never unpacks to wrong frames.
5. A command that fails leaves my files as they were.
6. A recording unpacks far faster than it was recorded, and weeks of it need no more memory than
   hours do.
7. A counter is never listed as slowly changing, alone or joined to the bytes beside it. README.md
   says what a counter is, and where the frames can hide one.

## Other rules
- A line in any other spelling (lower case, CR LF, a leading zero in its time) or a blank one is
  refused by its number, since it couldn't come back byte for byte. So is a last line that no ending
  could make good, and a torn line that more input follows, as it can at a terminal.
- Times go from 0 to 2^63 - 1, and may repeat or run backward.
- An existing output file is replaced, unless it's also the input, by any name or by redirection.
- If the packed recording goes to standard output, or to a name under /dev/ or /proc/, the list goes
  to standard error. But it never shares the packed recording's stream: it takes the other one, and
  isn't printed if both lead there, as with `2>&1`.
- If a block wouldn't come back as the text that was read, which would be a bug, `pack` stops with
  exit code 101 before it writes that block.
- The list is printed after the packed file is saved, so that file stays even if printing fails.
- Output to a pipe or to `-` can't be taken back, so it gets all the blocks before a bad line, damage
  or a failed read. `unpack FILE -` rescues them from a damaged file, and still fails.
- Nothing after a damaged block is unpacked.
- A type with fewer than 8 frames in a block gets no rules there. Bits that are always zero need
  none, and aren't listed.
- Fields of up to 32 bits are looked for, and cycles in which some type is polled at most 12 times.
  What isn't found costs space, and still comes back exactly.
- A check is looked for over a run of bytes that begins within two bytes of the payload's start, or
  that ends or begins within two bytes of the check. It may be missed if it's wrong in over a third of a
  block's frames. A constant byte beside the run is listed as covered, and goes into the seed. So is
  one that only differs in lone frames, since that looks like a garbled frame.
- A long cycle is only found if two of its laps in a block are undisturbed. Otherwise a shorter one
  is used, and its rarer types count as extra frames.
- A pause after which the bus is back on its timetable counts as missed polls. Slots that are passed
  over to find the right round after a slip or a restart don't, unless they're no more than the
  cycle has types.
- Missed polls are counted within each block, against the cycle that's listed. If that's shorter than
  the bus's own, a type that isn't in every lap of it counts as missed in the others.
- If a logger's clock ticks more slowly than the frames come, the listed period can be off by about
  a quarter of a tick, and no cycle may pay.
