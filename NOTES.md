# Notes

## Open questions
- When could several bytes "equally be the check"? Under an XOR or a negated sum, calling a counter the
  check would always leave the fewest faults, by hiding its jumps. For now a counter only competes that way if
  another byte would then be listed as the counter. So if a quiet device's counter is garbled more often
  than its negated sum is, the two can change places in the list.

## Rules that must always hold
1. Every frame comes back with its exact bytes and time, in its place, even if its check byte was
   wrong. Whatever `pack` accepts comes back byte for byte, a torn last line included.
2. A discovered rule is kept only when it saves more than it and its exceptions cost.
3. One missed poll never throws off the rest of the recording, even if its times are rounded. On a bus
   that jitters, that means that later frames don't lose their slots.
4. A damaged or incomplete packed file is refused, and never unpacks to wrong frames.
5. A command that fails leaves my files as they were. So `--remove` deletes the input last, and not as
   soon as it has been read.
6. A recording unpacks far faster than it was recorded, and weeks of it need no more memory than
   hours do.
7. A counter is never listed as slowly changing, alone or joined to the bytes beside it. README.md
   says what a counter is, and where the frames can hide one.
8. With no options, the faults add up to the list: its missed polls, its extra frames, and the
   exceptions of its checks and counters.
9. A selection is exactly the matching lines of the whole, byte for byte and in order.
10. Without `--remove`, no command deletes its input.
11. A command that succeeds with `--remove` writes the same bytes and prints the same list as it does
    without it.
12. `--remove` deletes the input only when the whole output is in an ordinary file.
13. If every poll of a steady bus is there, exactly on time, one extra frame among them adds no missed poll.
14. A byte that's explained as well by copying another is never listed as a check.

## Other rules
- A line in any other spelling (lower case, CR LF, a leading zero in its time) or a blank one is
  refused by its number, since it couldn't come back byte for byte. So is a last line that no ending
  could make good, and a torn line that more input follows, as it can at a terminal.
- Times go from 0 to 2^63 - 1, and may repeat or run backward.
- An existing output file is replaced, unless it's also the input, by any name or by redirection.
- If the packed recording goes to standard output, or to a name under /dev/ or /proc/, the list goes
  to standard error. But it never shares the packed recording's stream: it takes the other one, and
  isn't printed if both lead there, as with `2>&1`.
- If a block wouldn't come back as the text that was read, which would be a bug, `pack` stops with
  exit code 101 before it writes that block.
- The list is printed after the packed file is saved, so that file stays even if printing fails.
  So does the input, with `--remove`.
- `--remove` asks the system whether the input can be deleted before it reads or writes anything. If
  deleting fails all the same, the input and the finished output both stay.
- `--remove` judges whether the input has changed by its size, time and identity. It looks before the
  output is replaced, and again before it deletes.
- `--remove` refuses `/dev/stdin` and the other streams' own names, as it does `-`, even if they lead to
  an ordinary file. As the output, any link to a file that a standard stream is redirected to counts as
  such a name. The file's own name doesn't, and nor does /dev/fd/3, unless its file has been deleted.
- A power cut just after `--remove` may bring the input back, beside the finished output.
- Output to a pipe or to `-` can't be taken back, so it gets all the blocks before a bad line, damage
  or a failed read. `unpack FILE -` rescues them from a damaged file, and still fails.
- Nothing after a damaged block is unpacked, or searched for faults.
- `faults` refuses to print onto the end of the file that it reads.
- An option that's given twice is refused with 2, so that neither value is silently dropped.
  `--remove` has no value to drop, so it may be repeated.
- A silence goes by a type's last frame in the recording's order, even if an earlier one had a later
  time. Frames that aren't selected still begin, end and reveal silences.
- Any frame of a type ends its `missed` line, even an extra one. Polls that were missed just before
  the type's own frame still join the line.
- If two counters' fields have the same first byte and lowest bit, their faults go in the order that
  their block would list them by itself.
- A type with fewer than 8 frames in a block gets no rules there. Bits that are always zero need
  none, and aren't listed.
- Fields of up to 32 bits are looked for, and cycles in which some type is polled at most 12 times.
  What isn't found costs space, and still comes back exactly.
- A check is looked for over a run of bytes that begins within two bytes of the payload's start, or
  that ends or begins within two bytes of the check. It may be missed if it's wrong in over a third of a
  block's frames. A constant byte beside the run is listed as covered, and goes into the seed. So is
  one that only differs in lone frames, since that looks like a garbled frame.
- Of bytes that would leave equally few faults, the check is the one that saves most, if they jump about.
  Otherwise it's one that needs no seed, then the one that changes most, and then the last.
- A copy is only looked for where a byte resembles a check. If part of that byte is a counter, the copy
  is listed for other bits of it.
- A long cycle is only found if two of its laps in a block are undisturbed. Otherwise a shorter one
  is used, and its rarer types count as extra frames.
- A pause after which the bus is back on its timetable counts as missed polls. Slots that are passed
  over to find the right round after a slip or a restart don't, unless they're no more than the
  cycle has types.
- Missed polls are counted within each block, against the cycle that's listed. If that's shorter than
  the bus's own, a type that isn't in every lap of it counts as missed in the others.
- A block's very first or last frame has no polls on one side to show that it's an extra. It may be taken
  for a poll, and if it's on time for one, the slots between it and its neighbor count as missed. On an
  exact bus, one with its neighbor's type and time is an extra.
- If a block would have missed polls, but is exact apart from one extra frame, it gets that exact cycle,
  even if another would pack smaller. Any cycle is found that way if each half of the block has two laps.
- A block is taken as rounded if three in four of its times are on a tick of 10, 100 or 1,000 us, and
  some gap varies by just that tick. One type that's polled at every tick is taken as exact.
- With rounded times, a pause counts as whole laps if the 16 laps on each side of it keep to one
  timetable, to within about a tick.
- A cycle explains times "to within a tick" if rounding a steady bus down could give them. So an exact
  bus that takes 3,000 and 5,000 us in turn keeps both rounds. Of rounded buses whose rounds differ by
  about a tick, 1 in 250 gets a number of rounds that's neither its own nor a factor of that.
- On any other tick that's slower than the frames come, the listed period can be off by about a
  quarter of a tick, and no cycle may pay.
- On a bus of one type, a missed poll that also holds the bus up looks like a pause, and isn't counted.
- A missed poll can change which laps a cycle is learned from. With exact times and jitter or drift,
  that may change the size of its block's times, though seldom by over 5%.
- Ctrl-C or a panic leaves the old output, and a hidden `.NAME.*.saving~` beside it. The next run to
  that name removes it.
- Files that earlier versions packed still unpack. Those versions call a file damaged if it has rounded
  times, a torn line or a copy.
- `faults` goes by the rules and cycle that a file was packed with, so an older file keeps any false faults
  until it's packed again.
