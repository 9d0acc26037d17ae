# cbr: Cyclic Bus Recorder

Compresses recordings of a polled factory bus. It learns the polling cycle, finds each frame type's
counters, check bytes and slowly changing fields, and range-codes only the departures from them.

    stet build -o tmp/cbr
    tmp/cbr sample 3600 > tmp/hour.txt        # an hour of a simulated plant
    tmp/cbr pack tmp/hour.txt tmp/hour.cbr    # prints what it discovered
    tmp/cbr unpack tmp/hour.cbr - | cmp - tmp/hour.txt
    tmp/cbr faults tmp/hour.cbr               # says when the bus went wrong

`-` is standard input or output. The exit code is 1 for a bad line or a damaged file, and 2 for a
wrong command line or a file that can't be read, written or deleted. To rescue what comes before the
damage in a packed file, unpack it to `-`.

## Removing the input
With `--remove`, anywhere after the command's name, `pack` and `unpack` delete their input file:

    tmp/cbr pack --remove monday.txt monday.cbr
    tmp/cbr unpack --remove monday.cbr monday.txt

It's deleted last, once the output is on the disk and the list is printed, so a command that fails keeps it.
The disk needs room for both files until then. Only the name that was given goes: if that's a symbolic link,
the file that it leads to stays. The command exits with 2, and keeps the input, if:
- it's `-`, or doesn't lead to an ordinary file. Nothing is read or written.
- the output doesn't name an ordinary file, new or existing, or a link to one. That rules out `-`, a standard
  stream's own name, a pipe, and a device such as /dev/null. Nothing is read or written.
- it can't be deleted. The message says why.
- it changed while the command ran, as when a logger is still adding to it.
- `--from`, `--to` or `--id` would leave out a frame or a torn last line, which would then have no copy.

Stop the logger first. If it has the file open but is quiet during the command, or writes just as the file is
deleted, what it then adds is lost.

## Recordings
A recording has a line for each frame: a time in microseconds, an identifier of four hex digits, and
0 to 255 bytes in hex. Hex is upper case, one space separates the parts, and each line ends with LF.

    1800000000021200 0110 A1DC05FC080217B0
    1800000000024000 0200

A logger that's cut off may leave a last line with no LF. If that's all or the start of a good line,
it's kept as text, and comes back with no LF. It isn't a frame, and the list's second line says so.

## The list
An excerpt for that hour, whose 19 MB of text `xz -9` packs to 1,856,784 bytes:

    611,786 frames in 179,197 bytes, 2.34 bits a frame

    Cycle of 17 polls every 100,000 us, over 611,786 frames
      275 missed, 61 extra; costs 114,847 bytes, saves 923,351
      at         0 us  0010/2
      at     1,200 us  0110/8

    Type 0120/4, 179,927 frames
      field                    rule                                 frames  exceptions       costs       saves
      byte 0                   slowly changing                     179,927       1,839       3,034      54,639
      byte 1                   constant 0xFF                       179,927           4          37         221
      byte 2 bits 4-7          counter 0..14, step 1               179,927          79         182      90,017
      byte 3                   XOR of bytes 0-2                    179,927          26         112     160,775

A type is an identifier and a size. `costs` is the bytes for a rule and its exceptions, and `saves`
is the bytes that would be needed in their place, for the same bits range-coded a byte at a time
with no prediction. LE and BE are byte orders, and bit 0 is the lowest.

Each block of 8 MiB of text is learned separately, so a field may have different rules for different
stretches. A block has one cycle. One in which the schedule changes packs less well, and can swell the
counts of missed and extra polls, so don't take those for faults. Blocks are listed under the same
cycle if they have the same polls, each within 2% of the period from its listed time, and two ticks
more if times are rounded.

## From a fault to its frames
The list counts wrong checks for type 0110/8. `faults` says when each one was:

    $ tmp/cbr faults tmp/hour.cbr --id 0110 | grep check | head -1
    8595 1800000050561200 0110/8 check byte 7 is 9C, expected 8C

That's line 8595 of the recording, and its time. Fetch the device's frames for a poll on each side:

    $ tmp/cbr unpack tmp/hour.cbr - --id 0110 --from 1800000050540000 --to 1800000050590000
    1800000050541198 0110 AFE805DD080217AB
    1800000050561200 0110 A0E805CD0802179C
    1800000050581198 0110 A1EA05DC0802179E

Byte 3 reads CD between DD and DC, so one bit of the reading was lost on the way. Leave out `--id` to see
what the other devices were doing.

### Faults
Each line is `LINE TIME TYPE WHAT`. Lines go in the frames' order, and for one frame in this table's.
Within a kind they go by identifier, size and the list's order of fields. The exit code is 0 whether or
not there are any.

| WHAT | Meaning |
|-|-|
| `silent since T` | Only with `--silence US`. This is the first frame, of any type, that's more than US microseconds after T, when TYPE last had one. It's said once for each silence, across blocks, with or without a cycle. |
| `missed N` | This is the next polled frame after TYPE missed a poll. N takes in its later misses, until it has a frame or the block ends. |
| `extra` | The frame fills no slot of its block's cycle. |
| `check FIELD is XX, expected YY` | An exception to a kept check, in hex. |
| `counter FIELD is N, expected M` | An exception to a kept counter, in decimal. A missed poll usually makes one, and a garbled count two. |

With no options, the lines add up to the list's missed polls, extra frames, and exceptions of checks and
counters. Changes to constant and slowly changing fields aren't faults, and nor are a copy's exceptions or a
torn last line.

Each block goes by its own cycle and rules, so some faults can go unseen:
- **Between blocks.** Polls that are missed after one block's last polled frame and before the next one's
  first aren't counted. Nor is a counter that jumps at its type's first frame in a block.
- **A device that's dead for much of a block** drops out of its cycle. It then misses nothing, and the frames
  that it did send are extra. `--silence` finds it, if it ever sent a frame and a later frame shows the gap.
- **Where no rule was kept.** A block with no cycle has no missed or extra polls. A check or counter that's
  wrong too often, or has too few frames to pay, has no exceptions. Nor has damage to bytes that none covers.
- **Where the times hide it.** A pause after which the bus isn't back on its timetable is no missed poll.
  **Many misses with waits can skew a rounded bus's counts,** either way: with up to 2% of polls missed,
  about 1 bus in 20 was off by a few. "Rounded times" has more.

### Selecting
`faults` and `unpack` take any mix of these, each at most once:
- `--from T` and `--to T` keep times from T on, and up to T. Both include T.
- `--id 0110,0120` keeps those identifiers, of any size. Each is four hex digits, in either case.

T and US are whole numbers from 0 to 2^63 - 1. `unpack` writes the frames that match every option, wherever
they are, and with any option leaves out a torn last line. `faults` goes by each line's TIME and TYPE, and
never changes a line, so a run of misses that began before `--from` is left out whole. Both read the whole
file, and refuse it if any of it is damaged. `faults` first prints the lines for the blocks before that.

## Rounded times
Loggers often round times down to a tick of 10, 100 or 1,000 us, which `pack` notices by itself. For a
steady bus, over 1,000 laps or more of at least three ticks each, it lists the shortest cycle that
explains the order, and the times to within a tick. The period is right to 0.1%, and just the polls
that were missed are counted. The cycle costs at most 1.5 bits a frame, and usually about 0.1. Buses
with jitter, drift or several rates gain too, and a stray time that's off the tick comes back exactly.

Rounding hides some things:
- **An exact but uneven bus can give the same times.** One type that's polled after 3,000 and 4,000 us
  in turn is listed as polled every 3,500 us. Rounds that differ by about a tick may be listed as fewer.
- **A pause within two ticks of whole laps can count as missed laps,** if the rounding of the frames
  around it doesn't show otherwise. If a lap is a whole number of ticks, so can a wait that looks like
  the time to another poll of the same type.
- **In a lap of under three ticks,** a short wait can count as a lap, and a bus of one type may not show
  a missed poll at all.

## Checks and copies
A check is listed if it's the cheapest rule for its byte. On a quiet device it often isn't, so it's also listed
if it pays for itself and keeps up with the changes of the bytes that it covers. That takes two changes, or one
if it's the total of several nonzero bytes with no seed, and more if it's ever wrong three frames in a row.

Any byte under a check can be worked out from the others. Where several could equally be the check, it's one
that leaves the fewest faults.

A number's sign bytes, a float's digits and twin sensors often equal each other, which looks like a sum of one
byte. So a byte is a check only if that's right in more of its type's frames in the block than copying any one
other byte would be. Otherwise it may be listed as `copy of byte N`, if that's its cheapest rule. A copy's
exceptions aren't faults, and a counter is still listed as a counter. The rule has two limits:
- **A real check that only ever repeats one byte gives no `check` lines.** That's so of a sum or an XOR whose
  other bytes stay zero, or cancel out.
- **A byte that isn't a check can still beat every copy,** and then gets false `check` lines. That's been seen
  of floats with two decimals or only a few values, and of twin sensors whose high bytes sometimes differ.

## Counters
A field that takes the same nonzero step, allowing for its wrap, at least nine times in ten from one
frame of its type to the next is a counter. It's listed as one if a counter pays for itself, even
where another rule would cost a few bytes less. If it doesn't pay, it isn't listed. Either way it
isn't called slowly changing, alone or joined to the bytes beside it.

The rule has these limits:
- **It's applied to each block.** A missed poll is one exception, and a garbled frame is two. In a
  block with few of a type's frames, a counter of three bits or more may have two exceptions, if
  that's at most one step in four. A field that falls short gets whichever rule costs least, which
  may still be a counter, as for a sender's clock that jitters.
- **A counter lies within four neighboring bytes,** in either order, and its range has to fit its
  bits. 0, 50 … 250, 0 in one byte doesn't, so its wraps are exceptions.
- **Width and range are read from the wraps.** Where the frames can't settle them, the list gives a
  reading that fits. A byte that goes up by 2 may be listed as bits 1-7 going up by 1, and a counter
  that hasn't wrapped may take in quiet bits above it.
- **Some of a counter's bits can be listed apart from it,** even as slowly changing. That happens to
  top bits if jumps or garbled frames hide the few carries into them, and to the low bits of an even
  step if only rare wraps or slips change them. An even step that doesn't begin at a byte's bit 0 is
  judged mainly without those bits, so it can be missed when it's close to nine in ten.
- **A check byte comes first.** A sum over a counter counts too. It's listed as a check if it also
  follows another field's changes, or is the total of several nonzero bytes with no seed. Otherwise
  it can't be told from a second counter, and is listed as one.
- **Counters with the same step are each listed,** though one's bytes look like sums of the other's.
  With a step such as 3,073, whose low byte is small, they can be split into their bytes, and then a carry
  is a false fault. That happened to 1 of 20,000 made-up pairs.
- **A bit that toggles is a counter from 0 to 1,** unless it's the lowest bit of a reading that keeps
  going up and down by one amount.

## Speed
On four cores, by `PROGRAM=tmp/cbr slow/load.sh FOLDER`:

| Recording | Pack | Unpack to /dev/null | Unpack to a file |
|-|-|-|-|
| A week of the sample plant, 3.3 GB | 6.7 s | 1.4 s | 4.4 s |
| 30 million frames of 60 devices, 1.4 GB | 6.1 s | 1.1 s | 2.6 s |

Packing those takes about 80 MB of memory, and unpacking about 50 MB. Memory goes by the number of
cores, and not by a recording's length: slow/weeks.sh streams three weeks (9.8 GB) through as little.
Writing and syncing take about two thirds of the time to unpack to a file. One thread reads and writes
all the text, which limits what more cores can add. Checking each block against its text takes about
8% of the time to pack.

Listing that week's faults, with or without `--silence 1000000`, or unpacking a selection of it, takes no
longer than unpacking it all to /dev/null, and up to 70 MB. Two things cost more. A silence that's shorter than
the polling period gives a line for nearly every frame, which takes about six times as long, and 180 MB (500 MB
for the shortest lines). And 2,000 devices that miss about 150 polls for each frame take seven times as long.

The slowest input that we found, with thousands of types of 255 bytes, packs at 0.4 MB/s on each core.
Frames with random identifiers take about 260 MB. A block with rounded times that isn't steady is also
tried as exact, which can double or treble the time to pack frames with no payload.

src/main.counts guides the compiler, and saves about 3%. It's from `stet build --profile`, on packing and
unpacking the start of both recordings and of each bus in test/shapes.py.

## What's proved, checked and tested
`stet prove --list-claims` has the proofs' exact words. Two gaps apply to all of them:
- No proof rules out a panic.
- The proofs are about the cycle and rules that `pack` learned, and none says that those are the bus's own. A wrong
  guess loses no frame, but the list and `faults` can then blame a good device. REVIEWS.md has examples.

**Every frame comes back.** This is checked each time you pack. Before `pack` writes a block, it unpacks
and prints it with the code that `unpack` runs. The frames have to be the same, and the text has to
have the size and CRC-32 of what was read, or `pack` stops. The file isn't read back once it's written.
- Proved: every block passes that check, and the checks cover all of the input, in order, if it doesn't
  change meanwhile.
- Proved: undoing a rule gives back its field in every frame, and changes no other bits. For a check or a copy,
  that's once the bytes that it reads are back.
- Proved: the range coder gives back any symbols, and raw bits up to 16 at a time.
- Proved: a run of polled frames gets back its exact times, or if they're rounded, the ticks that they're in.
- Only checked, and tested: reading and printing the text, turning departures into symbols and back,
  bits that have no rule, extra frames, how far a time is past its tick, a torn last line, and putting the parts
  of a block together.

**Each block is written once, in its place.**
- Proved: blocks are passed on for writing in the order that they were read, with none repeated or left out,
  even if the input then fails. Only a fixed number of them are held at once.
- Only tested: that the queues between the threads deliver what's put in them, and the few lines
  that write a block to the file.

**A rule is kept only if it pays.**
- Proved: dropping any one kept rule, and coding its bits with no prediction, would make its block larger, by
  the rule's saving less its cost. Those are real sizes, and not estimates.
- Proved: a cycle is kept only if the order and times really take more bytes without it. They'd then be coded
  in microseconds, so a rounded cycle's saving includes what its tick saves.
- Only tested: that rules and cycles which pay are found and kept, and adding up the list.

**A missed poll doesn't throw off the rest.**
- Proved for exact times: once a frame has a slot, the next gets its own if it's on time, however many polls were
  missed between them. Its predicted time allows for those polls. The cycle's gaps must all be more than twice
  the jitter that it allows.
- Proved: after a counter jumps, its next good step is no exception.
- Proved for rounded times, of one step only: when times choose the slot for a frame that's late or out of turn, they
  choose one that keeps the coming frames in step, if any of its type's next 32 slots does. Judging what's in
  step, and all of "Rounded times" above, are only tested.
- Only tested: learning the cycle, choosing a block's first slot, placing a frame that isn't on time (such as a retry,
  or one that a missed poll held up), using the slots to code the times, and the list's spacing and count of
  missed polls.
- Only tested: that one extra frame adds no missed poll to a bus that's exactly on time.
- Only tested: what a missed poll costs. Over 150 steady laps of up to 8 polls, that's at most 8 bytes.
  With jitter, drift or rounded times it can be more.

**A counter isn't listed as slowly changing.**
- Proved: once a counter is found, no other rule gets any of its bits. The test of nine in ten goes by the true
  number of wrong steps.
- Only tested: that every counter is found, and where it begins and ends.

**A byte that a copy explains as well isn't a check.**
- Proved: each check that the search proposes is right in more of its type's frames in the block than a copy of any
  other byte would be.
- Only tested: that real checks and paying copies are found, and what the list and `faults` say of them.

**A selection is exactly the matching lines.**
- Proved: from each block, `unpack` keeps just the frames that match every option, in order, each with
  its time, type and bytes, and no torn line. With no options it keeps everything.
- Only tested: reading the options, printing the frames, and selecting the lines of `faults`.

**The faults add up to the list.**
- Proved: sharing a block's missed polls out among the types keeps their total.
- Proved: a rule's exceptions are just the frames that break it, apart from a counter's first in each block.
  Each comes once, with the field's real value and the rule's prediction.
- Proved: in the frames that it's given, the search for a silence finds the first that's over the limit, if there is
  one, even if times run backward.
- Only tested: which type and line a miss belongs to, extra frames, which frames are searched for
  silences, silences across blocks, the lines' numbers, order and wording, and that what's printed adds up to the list.

**Damage is refused, and a failed command leaves your files.**
- Proved: a block is only read if it's whole and has the right CRC-32, which covers the blocks before it too.
  Nothing may follow the file's end mark. A good block always passes that test, and one with a single changed
  byte in its contents or CRC never does.
- Proved: output is only written by std's save, which replaces an ordinary file all at once or not at all. What
  goes to `-`, a pipe or a device can't be taken back. Nor is a finished output, if printing the list or deleting
  the input then fails.
- Only tested: other damage, which a CRC-32 misses about once in four billion times; that a forged
  block doesn't crash `unpack` or `faults`; that a crash or a failing disk leaves the old output file; that an input
  that's also the output is refused; and that the list stays out of the packed recording.

**`--remove` only deletes an input that's been dealt with.**
- Proved: only `pack` and `unpack` delete a file, and only if they're told to. They delete just the name that was
  given, after writing the output has succeeded, and its name has been seen to lead to an ordinary file. They don't
  succeed without deleting it, or fail after they have.
- Those proofs leave out one step, which is only tested. To learn early whether the input can be deleted, `--remove`
  tries to remove it as if it were a folder, which Linux refuses.
- Proved: if the check on `--from`, `--to` and `--id` passes a block, they leave nothing out of it.
- Only tested: reading the option; that the output is complete, and that it and the list are the same as without it;
  each of the refusals, and that every block gets that check; links; and that a crash or a failing disk leaves the
  input or the whole output file.

Speed is only tested, and memory is measured by hand. That the tuned search makes the same choices as
the plain one it replaced is only tested too. The tests keep plain versions of the parser, the coder,
the rules and parts of the search to compare with, and test/answers.py pins the packed files and lists
for many made-up buses.

## The code
src/block.stet is the place to start. Each format is described at the top of its module. Claims are
beside the code, and most lemmas are in src/proofs.

| Job | Modules in src/ |
|-|-|
| Commands, files and threads | main, commands, removal, workers, archive, report, sample |
| Faults and selections | faults, misses, silences, selection |
| Text and frames | lines, parsing, formatting, transpose, recording, fingerprint |
| Order and times | cycles, gap_samples, schedule, bus_clock, timeline |
| Rounded times | rounding, rhythm, rounded_steps |
| Finding rules | survey, meter, checks, check_evidence, copies, derived, counters, steps, fits, guesses, layout, ledger |
| Applying them | fields, rules, columns, payloads |
| Coding | series, departures, decoding, range_coder, wire |
