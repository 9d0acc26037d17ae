# Notes

## Rules that must always hold
1. Every frame comes back with its exact bytes and time, in its place, even if its check byte was
   wrong. Whatever `pack` accepts comes back byte for byte, a torn last line included.
2. A discovered rule is kept only when it saves more than it and its exceptions cost.
3. One missed poll never throws off the rest of the recording, even if its times are rounded. On a bus
   that jitters, that means that later frames don't lose their slots.
4. If every poll of a steady bus is there, exactly on time, one extra frame among them adds no missed poll.
5. A damaged or incomplete packed file is refused, and never unpacks to wrong frames.
6. A command that fails leaves my files as they were. The one exception is an output that was already
   finished when printing the list or deleting the input failed, which stays.
7. Only `--remove` deletes an input. It does so last, once the whole output is in an ordinary file, and it
   changes nothing about the bytes that are written or the list that's printed.
8. A recording unpacks far faster than it was recorded, and weeks of it need no more memory than
   hours do.
9. A counter is never listed as slowly changing, alone or joined to the bytes beside it. README.md
   says what a counter is, and where the frames can hide one.
10. A byte that's explained as well by copying another is never listed as a check.
11. With no options, the faults add up to the list: its missed polls, its extra frames, and the
    exceptions of its checks and counters.
12. A selection is exactly the matching lines of the whole, byte for byte and in order.

## Other rules

### Recordings and options
- A line in any other spelling (lower case, CR LF, a leading zero in its time) or a blank one is
  refused by its number, since it couldn't come back byte for byte. So is a last line that no ending
  could make good, and a torn line that more input follows, as it can at a terminal.
- Times go from 0 to 2^63 - 1, and may repeat or run backward.
- An option that's given twice is refused with 2, so that neither value is silently dropped.
  `--remove` has no value to drop, so it may be repeated.

### Files and streams
- A command refuses to write its output to the file that it reads, by any name or by redirection.
- If the packed recording goes to standard output, or to a name under /dev/ or /proc/, the list goes
  to standard error. But it never shares the packed recording's stream: it takes the other one, and
  isn't printed if both lead there, as with `2>&1`.
- Output to a pipe or to `-` can't be taken back, so it gets all the blocks before a bad line, damage
  or a failed read, and the command still fails. Nothing after a damaged block is unpacked, or searched
  for faults.
- If a block wouldn't come back as the text that was read, which would be a bug, `pack` stops with
  exit code 101 before it writes that block.
- Ctrl-C or a panic leaves the old output, and a hidden `.NAME.*.saving~` beside it. The next run to
  that name removes it.
- `--remove` asks the system whether the input can be deleted before it reads or writes anything. It
  compares the input's size, time and identity before the output is replaced, and again before it
  deletes. A power cut just afterward may bring the input back, beside the finished output.
- `--remove` treats `/dev/stdin` and the other streams' own names as it does `-`, even if they lead to
  an ordinary file. As the output, any link to a file that a standard stream is redirected to counts as
  such a name. The file's own name doesn't, and nor does /dev/fd/3, unless its file has been deleted.
- A file from any earlier version unpacks. `faults` goes by the rules and cycle that it was packed with,
  so it keeps any false faults until it's packed again. A version from before rounded times, torn lines
  or copies calls a file that has one damaged.

### Cycles and missed polls
- A long cycle is only found if two of its laps in a block are undisturbed. Otherwise a shorter one
  is used, and its rarer types count as extra frames.
- Missed polls are counted within each block, against the cycle that's listed. If that's shorter than
  the bus's own, a type that isn't in every lap of it counts as missed in the others.
- A pause after which the bus is back on its timetable counts as missed polls. With rounded times, the
  16 laps on each side of it have to keep to one timetable, to within about a tick. On a bus of one
  type, a missed poll that also holds the bus up looks like any other pause, and isn't counted.
- Slots that are passed over to find the right round after a slip or a restart aren't missed polls,
  unless they're no more than the cycle has types.
- A block's very first or last frame has no polls on one side to show that it's an extra. It may be taken
  for a poll, and if it's on time for one, the slots between it and its neighbor count as missed. On an
  exact bus, one with its neighbor's type and time is an extra.
- If a block would have missed polls, but is exact apart from one extra frame, it gets that exact cycle,
  even if another would pack smaller. Any cycle is found that way if each half of the block has two laps.
- A missed poll can change which laps a cycle is learned from. With exact times and jitter or drift,
  that may change the size of its block's times, though seldom by over 5%.
- A block is taken as rounded if three in four of its times are on a tick of 10, 100 or 1,000 us, and
  some gap varies by just that tick. One type that's polled at every tick is taken as exact. On any
  other tick that's slower than the frames come, the listed period can be off by about a quarter of a
  tick, and no cycle may pay.
- A cycle explains times "to within a tick" if rounding a steady bus down could give them. So an exact
  bus that takes 3,000 and 5,000 us in turn keeps both rounds. Of rounded buses whose rounds differ by
  about a tick, 1 in 250 gets a number of rounds that's neither its own nor a factor of that.

### Fields
- A type with fewer than 8 frames in a block gets no rules there. Bits that are always zero need
  none, and aren't listed. Fields of up to 32 bits are looked for.
- A check is looked for over a run of bytes that begins within two bytes of the payload's start, or
  that ends or begins within two bytes of the check. It may be missed if it's wrong in over a third of a
  block's frames.
- A constant byte beside a check's run is listed as covered, and goes into the seed. So is one that only
  differs in lone frames, which look garbled, if those are few enough: one frame, 1 in 256 of its type's
  frames in the block, or as many as the check is wrong in anyway, whichever is most. A byte that's garbled
  more often, as in 9 frames of 2,000, may be left out, and then its garbled frames aren't faults.
- Any byte under a check can be worked out from the others. Where several could equally be the check, it's
  one that leaves the fewest faults. In a tie, it's the one that saves most, if they jump about. Otherwise
  it's one that needs no seed, then the one that changes most, and then the last.
- A counter only competes to be the check if another byte would then be listed as the counter, since calling
  it the check would always hide its jumps. So if a quiet device's counter is garbled more often than its
  negated sum is, the two can change places in the list.
- A copy is only looked for where a byte resembles a check. If part of that byte is a counter, the copy
  is listed for other bits of it.

### Faults
- A silence goes by a type's last frame in the recording's order, even if an earlier one had a later
  time. Frames that aren't selected still begin, end and reveal silences.
- Any frame of a type ends its `missed` line, even an extra one. Polls that were missed just before
  the type's own frame still join the line.
- If two counters' fields have the same first byte and lowest bit, their faults go in the order that
  their block would list them by itself.
