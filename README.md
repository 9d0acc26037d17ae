# cbr: Cyclic Bus Recorder

On a factory bus, a controller polls its devices in a fixed cycle, and they answer with short frames.
A log of those frames soon runs to gigabytes. `cbr` packs such a recording into a small file, gives it
back byte for byte, and tells you when the bus went wrong.

It learns the polling cycle, and finds the counters, check bytes and slowly changing fields in each
device's frames. It then stores only what those fail to predict, such as a missed poll or a wrong check
byte. You don't have to tell it anything about the bus.

Start with [Getting started](#getting-started) and [What's proved, and what's only tested](#whats-proved-and-whats-only-tested).
Read [Limits](#limits) before you blame a device, and look up the [Fine points](#fine-points) when you need them.

## Getting started
Build the program, and have it make up an hour's recording of a small plant:

    $ stet build -o tmp/cbr
    $ tmp/cbr sample 3600 > tmp/hour.txt
    $ head -3 tmp/hour.txt
    1800000000000000 0010 0000
    1800000000001202 0110 A0DC05FC080217AF
    1800000000002499 0120 00FF00FF

A recording is a text file with a line for each frame. The line has a time in microseconds, an
identifier of four hex digits, and 0 to 255 bytes in hex. Hex is in upper case, one space separates the
parts, and each line ends with a line feed.

### Pack it
`pack` writes the packed file, and prints a list of what it discovered. Here, `...` stands for lines
that are left out.

    $ tmp/cbr pack tmp/hour.txt tmp/hour.cbr
    611,786 frames in 179,197 bytes, 2.34 bits a frame

    Cycle of 17 polls every 100,000 us, over 611,786 frames
      275 missed, 61 extra; costs 114,847 bytes, saves 923,351
      at         0 us  0010/2
      at     1,200 us  0110/8
    ...
    Type 0110/8, 179,910 frames
      field                    rule                                 frames  exceptions       costs       saves
      byte 0 bits 0-3          counter 0..15, step 1               179,910          92         205      65,367
      byte 0 bits 4-7          constant 0x0A                       179,910           3          28         162
      bytes 1-2 LE             slowly changing                     179,910      38,519      29,839     106,301
    ...
      byte 7                   sum of bytes 0-6, seed 0x11         179,910          36         142     122,788
    ...

The 19 MB of text became 179 KB, where `xz -9` gives 1.9 MB. The list says that the bus repeats 17
polls ten times a second, that 275 polls went unanswered, and that 61 extra frames came outside the cycle.

A *type* is an identifier and a size, so 0110/8 means the frames of 8 bytes with the identifier 0110.
Each of its *rules* predicts one field, and an *exception* is a frame in which the prediction was wrong.
This device ends its frames with the sum of their other bytes, and that sum was wrong 36 times.

### Unpack it
    $ tmp/cbr unpack tmp/hour.cbr tmp/again.txt
    $ cmp tmp/hour.txt tmp/again.txt

`cmp` prints nothing, because the two files are the same. In place of a file's name, you can write `-`
for standard input or output. Both commands replace an existing output without asking. They keep their
input, unless you add [`--remove`](#removing-the-input).

### Trace a fault
`faults` prints a line for each missed poll, extra frame, wrong check byte and counter that jumped. This
finds the first of those 36 wrong sums:

    $ tmp/cbr faults tmp/hour.cbr --id 0110 | grep check | head -1
    8595 1800000050561200 0110/8 check byte 7 is 9C, expected 8C

It's on line 8595 of the recording, and the second number is its time. Now unpack just that device's
frames, from one poll before it to one poll after:

    $ tmp/cbr unpack tmp/hour.cbr - --id 0110 --from 1800000050540000 --to 1800000050590000
    1800000050541198 0110 AFE805DD080217AB
    1800000050561200 0110 A0E805CD0802179C
    1800000050581198 0110 A1EA05DC0802179E

Bytes are counted from 0. Byte 3 reads CD between DD and DC, so one bit of the reading was lost on the
way. Leave out `--id` to see what the other devices were doing.

## What's proved, and what's only tested
Something that's *proved* has been shown by Stet's prover to hold for every input. Something that's
*tested* has only been tried on examples, many of them generated. `stet prove --list-claims` prints the
proofs' exact words. Two gaps apply to all of them:
- No proof rules out a panic, which stops the program.
- The proofs are about the cycle and rules that `pack` learned, and none says that those are the bus's
  own. A wrong guess loses no frame, but it can blame a good device (see [Limits](#limits)).

A recording is packed in *blocks* of 8 MiB of text, and each block is learned separately.

**Every frame comes back.** This is checked each time you pack. Before `pack` writes a block, it unpacks
and prints it with the code that `unpack` runs. It stops unless it gets the same frames, and text with
the same size and CRC-32. It doesn't read the file back once that's written.
- It's proved that every block passes that check, and that the checks cover all of the input in order, if
  the input doesn't change meanwhile.
- Three parts of the round trip are proved as well. Undoing a rule gives back its field and changes no
  other bits, once any bytes that it reads are back. The range coder gives back any symbols, and raw bits
  up to 16 at a time. A run of polled frames gets back its exact times, or its ticks if they're rounded.
- The other parts are only checked and tested. They include reading and printing the text, turning
  numbers into symbols, bits with no rule, extra frames, a torn last line and putting a block together.

**Each block is written once, in its place.**
- It's proved that blocks are passed on for writing in the order that they were read, with none repeated
  or left out, even if the input then fails. Only a fixed number of them are held at once.
- The queues between the threads, and the few lines that write a block to the file, are only tested.

**A rule is kept only if it pays.**
- It's proved that dropping any one kept rule would make its block larger, by the rule's saving less its
  cost. A cycle is proved to be kept only if the order and times take more bytes without it. Those are
  real sizes, and not estimates.
- It's only tested that the rules and cycles which pay are found, and that the list adds them up.

**A missed poll doesn't throw off the rest.** Each poll has a *slot* in the cycle.
- For exact times, it's proved that once a frame has a slot, the next frame gets its own if it's on time,
  however many polls were missed between them. Its predicted time allows for those polls. This needs all
  of the cycle's gaps to be more than twice the jitter that it allows.
- For rounded times, only one choice is proved. When the times choose a slot for a frame that's late or
  out of turn, they choose one that keeps the coming frames in step, if any of its type's next 32 slots
  does. Judging what's in step is only tested, as is all of [Rounded times](#rounded-times).
- It's proved that after a counter jumps, its next good step is no exception.
- Learning the cycle, choosing a block's first slot, placing a frame that isn't on time and using the
  slots to code the times are only tested. So are the list's spacing and its count of missed polls.
- It's only tested that one extra frame adds no missed poll to a bus that's exactly on time, and that a
  missed poll costs at most 8 bytes over 150 steady laps of up to 8 polls. With jitter, drift or rounded
  times it can cost more.

**A counter isn't listed as slowly changing, and a copy isn't listed as a check.**
- It's proved that once a counter is found, no other rule gets any of its bits, and that its wrong steps
  are counted truly.
- It's proved that each check which the search proposes is right in more of its type's frames in the
  block than a copy of any other byte would be.
- Finding the counters, checks and copies is only tested, as is what the list and `faults` say of them.

**A selection is exactly the matching lines.**
- It's proved that from each block, `unpack` keeps just the frames that match every option, in order and
  unchanged, and no torn line. With no options it keeps everything.
- Reading the options, printing the frames and selecting the lines of `faults` are only tested.

**The faults add up to the list.**
- It's proved that sharing a block's missed polls among the types keeps their total.
- It's proved that a rule's exceptions are just the frames that break it, apart from a counter's first in
  each block. Each comes once, with the field's real value and the rule's prediction.
- It's proved that the search for a silence finds the first frame that's over the limit, among those
  that it's given, even if times run backward.
- The rest is only tested: which type and line a missed poll belongs to, extra frames, which frames are
  searched for silences, silences across blocks, the lines' numbers, order and wording, and their totals.

**Damage is refused, and a failed command leaves your files.**
- It's proved that a block is only read if it's whole and has the right CRC-32, which covers the earlier
  blocks too, and that nothing may follow the file's end mark. A good block always passes that test, and
  one with a single changed byte in its contents or CRC never does.
- It's proved that output is only written by the standard library's save, which replaces an ordinary file
  all at once or not at all. What goes to `-`, a pipe or a device can't be taken back. Nor is a finished
  output taken back if printing the list or deleting the input then fails.
- Other damage is only tested, and a CRC-32 misses it about once in four billion times. It's also only
  tested that a forged block causes no crash, that a crash or a failing disk leaves the old output, that
  an input which is also the output is refused, and that the list stays out of the packed recording.

**`--remove` only deletes an input that's been dealt with.**
- It's proved that only `pack` and `unpack` delete a file, and only if they're told to. They delete just
  the name that was given, after the output has been written and its name has been seen to lead to an
  ordinary file. They don't succeed without deleting it, or fail after they have.
- Those proofs leave out one step, which is only tested. To learn early whether the input can be
  deleted, `--remove` tries to remove it as if it were a folder, which Linux refuses.
- It's proved that if the check on `--from`, `--to` and `--id` passes a block, they leave nothing out of it.
- It's only tested that every block gets that check, that the output is complete and the same as without
  `--remove`, and that a crash or a failing disk leaves the input or the whole output. Reading the
  option, each refusal and links are only tested too.

Speed is only tested, and memory is measured by hand. It's also only tested that the tuned search makes
the same choices as the plain one that it replaced. The tests keep plain versions of the parser, the coder,
the rules and parts of the search, and test/answers.py pins the output for many made-up buses.

## Limits
`pack` has to guess how the bus works. Every frame comes back whatever it guesses, but the list and
`faults` can be wrong, and they give no hint when they are.

### Faults that aren't real
A flawless device can get `check` or `counter` lines in these cases:
- Its check is a CRC, a sum with its carry added back, or a 7-bit sum. Only plain sums, negated sums and
  XORs of whole bytes are known.
- It sends a time of day.
- One of its bytes happens to follow a sum better than it copies any other byte. That's been seen in
  floats with two decimals or only a few values, and in twin sensors whose high bytes sometimes differ.
- It has two counters with the same step, and that step's low byte is small, as in 3,073. They can be
  split into bytes, and each carry is then a fault. That happened to 1 of 20,000 made-up pairs.

A flawless bus can get `missed` or `extra` lines in these cases:
- It has several rates, and its whole cycle isn't found. That's likelier if the cycle is long, or if the
  block has few laps, as a recording's last may.
- One type is polled more than 12 times in a lap. Such a cycle isn't looked for, so each rest between
  the polls can count as missed polls.
- A busy device that isn't polled is put in the cycle. It and the good devices then seem to miss polls.
- The schedule changes within a block, which has only one cycle. That block also packs less well.

### Counts that can be wrong
- One wrong time stamp can count as hundreds of missed polls.
- A pause of 13 days or more can count as no missed polls. So can any pause after which the bus isn't
  back on its timetable. `--silence` shows both.
- With rounded times, a pause within two ticks of whole laps can count as missed laps. If a lap is a whole
  number of ticks, so can a wait that looks like the time to another poll of the same type. In a lap of
  under three ticks, a short wait can count as a lap, and a bus of one type may not show a missed poll.
- Many missed polls with waits can skew a rounded bus's counts either way. With up to 2% of polls missed,
  about 1 bus in 20 was off by a few.

### Faults that go unseen
- Polls that are missed between one block's last polled frame and the next one's first aren't counted. Nor
  is a counter that jumps at its type's first frame in a block.
- A device that's dead for much of a block drops out of its cycle. It then misses nothing, and the frames
  that it did send are extra. `--silence` finds it, if it ever sent a frame and a later frame shows the gap.
- A block with no cycle has no missed or extra polls. A check or counter gets no rule, and so no faults, if
  it's wrong too often or has too few frames to pay. Damage to a byte that no check or counter covers isn't seen.
- A real check that only ever repeats one byte is taken for a copy, and gives no `check` lines. That's so
  of a sum or an XOR whose other bytes stay zero, or cancel out.

### Files
- An existing output is replaced without asking, even if it's the only copy of an earlier recording. Two
  runs that write to one name at once both succeed, so with `--remove` one recording is lost.
- A new output doesn't get the input's mode, so a private recording can become a file that anyone can read.
- `pack in out >> in` adds the list to the end of the recording, and exits with 0.
- Packed files can't be joined. `unpack` refuses one that has anything after its end.
- `--remove` can't tell that a quiet logger still has the input open, or that it writes just as the file
  is deleted. What it then adds is lost, so stop the logger first.

## Fine points
NOTES.md has the rules that must always hold, and a few that are finer still.

### Exit codes and damaged input
The exit code is 1 for a bad line or a damaged file. It's 2 for a wrong command line, or a file that can't
be read, written or deleted. `faults` exits with 0 whether or not it finds any. To rescue what comes before
the damage in a packed file, unpack it to `-`.

A logger that's cut off may leave a *torn* last line, with no line feed. If that's all or the start of a good
line, it's kept as text and comes back as it was. It isn't a frame, and the list's second line says so.

### Reading the list
`costs` is the bytes that a rule and its exceptions take. `saves` is the bytes that the same bits would take
with no prediction, range-coded a byte at a time. A cycle's saving is measured against times in microseconds,
so it includes what any tick saves. LE and BE are byte orders, and bit 0 is the lowest.

Since each block is learned separately, a field may have different rules for different stretches. Blocks
are listed under one cycle if they have the same polls, each within 2% of the period from its listed time.
Rounded times are allowed two ticks more.

### Reading the faults
Each line is `LINE TIME TYPE WHAT`. The lines go in the frames' order, and for one frame in this table's.
Within a kind they go by identifier, size and the list's order of fields.

| WHAT | Meaning |
|-|-|
| `silent since T` | This is the first frame, of any type, that's more than US microseconds after T, when TYPE last had one. It's only printed with `--silence US`. Each silence gets one line, across blocks, with or without a cycle. |
| `missed N` | This is the next polled frame after TYPE missed a poll. N includes the polls that it goes on to miss, until it has a frame or the block ends. |
| `extra` | The frame fills no slot of its block's cycle. |
| `check FIELD is XX, expected YY` | The check byte is wrong. The values are in hex. |
| `counter FIELD is N, expected M` | The counter didn't take its step. The values are in decimal. A missed poll usually makes one such line, and a garbled count makes two. |

With no options, the lines add up to the list's missed polls, extra frames, and exceptions of checks and
counters. The exceptions of constants, slowly changing fields and copies aren't faults, and nor is a torn line.

### Selecting
`faults` and `unpack` take any mix of these options, each at most once:
- `--from T` keeps the times from T on, and `--to T` those up to T. Both include T.
- `--id 0110,0120` keeps those identifiers, of any size. Each is four hex digits, in either case.

T and US are whole numbers from 0 to 2^63 - 1. `unpack` writes the frames that match every option, wherever
they are, and with any option it leaves out a torn line. `faults` goes by each line's TIME and TYPE, and never
changes a line, so a run of missed polls that began before `--from` is left out whole. Both read the whole
file, and refuse it if any of it is damaged. `faults` first prints the lines for the blocks before the damage.

### Removing the input
With `--remove`, anywhere after the command's name, `pack` and `unpack` delete their input file:

    $ tmp/cbr pack --remove tmp/again.txt tmp/again.cbr > tmp/list.txt
    $ tmp/cbr unpack --remove tmp/again.cbr tmp/again.txt

The input is deleted last, once the output is on the disk and the list is printed, so the disk needs room
for both. Only the name that you gave goes. If that's a symbolic link, the file that it leads to stays.
The command keeps the input, and exits with 2, in these cases:
- The input is `-`, or doesn't lead to an ordinary file. Nothing is read or written.
- The output isn't an ordinary file, new or existing, or a link to one. That rules out `-`, a standard
  stream's own name, a pipe, and a device such as /dev/null. Nothing is read or written.
- The input can't be deleted. The message says why.
- The input changed while the command ran, as when a logger is still adding to it.
- `--from`, `--to` or `--id` would leave out a frame or a torn line, which would then have no copy.

### Rounded times
Loggers often round times down to a *tick* of 10, 100 or 1,000 us, which `pack` notices by itself. Suppose
that a steady bus runs for 1,000 laps or more, of at least three ticks each. `pack` then lists the shortest
cycle that explains the order, and the times to within a tick. The period is right to 0.1%, and just the
polls that were missed are counted. The cycle costs at most 1.5 bits a frame, and usually about 0.1. Buses
with jitter, drift or several rates gain too, and a stray time that's off the tick comes back exactly.

An exact but uneven bus can give the same times as a rounded one. So a type that's polled after 3,000 and
4,000 us in turn is listed as polled every 3,500 us, and rounds that differ by about a tick may be listed as fewer.

### Checks and copies
A check is listed if it's the cheapest rule for its byte. On a quiet device it often isn't, so it's also listed
if it pays for itself and keeps up with the changes of the bytes that it covers. That takes two changes, or one
if it's the total of several nonzero bytes with no seed. It takes more if it's ever wrong three frames in a row.

A number's sign bytes, a float's digits and twin sensors often equal each other, which looks like a sum of one
byte. So a byte is a check only if that's right in more of its type's frames in the block than copying any one
other byte would be. Otherwise it may be listed as `copy of byte N`, if that's its cheapest rule. A counter is
still listed as a counter.

### Counters
A counter is a field that takes the same nonzero step, allowing for its wrap, at least nine times in ten from
one frame of its type to the next. It's listed if it pays for itself, even where another rule would cost a few
bytes less. Whether or not it pays, it isn't called slowly changing, alone or joined to the bytes beside it.
- **Each block is judged by itself.** A missed poll is one exception, and a garbled frame is two. In a
  block with few of a type's frames, a counter of three bits or more may have two exceptions, if
  that's at most one step in four. A field that falls short gets whichever rule costs least, which
  may still be a counter, as for a sender's clock that jitters.
- **A counter lies within four neighboring bytes,** in either order, and its range has to fit its
  bits. A byte that goes 0, 50 … 250, 0 doesn't fit, so its wraps are exceptions.
- **Its width and range are read from its wraps.** Where the frames can't settle them, the list gives a
  reading that fits. A byte that goes up by 2 may be listed as bits 1-7 going up by 1, and a counter
  that hasn't wrapped may take in quiet bits above it.
- **Some of its bits can be listed apart from it,** even as slowly changing. That happens to
  top bits if jumps or garbled frames hide the few carries into them, and to the low bits of an even
  step if only rare wraps or slips change them. An even step that doesn't begin at a byte's bit 0 is
  judged mainly without those bits, so it can be overlooked when it's close to nine in ten.
- **A check byte comes first.** A sum over a counter counts too. It's listed as a check if it also
  follows another field's changes, or is the total of several nonzero bytes with no seed. Otherwise
  it can't be told from a second counter, and is listed as one.
- **Counters with the same step are each listed,** though one's bytes look like sums of the other's.
- **A bit that toggles is a counter from 0 to 1,** unless it's the lowest bit of a reading that keeps
  going up and down by one amount.

### Speed and memory
These times are from four cores, by `PROGRAM=tmp/cbr slow/load.sh FOLDER`:

| Recording | Pack | Unpack to /dev/null | Unpack to a file |
|-|-|-|-|
| A week of the sample plant, 3.3 GB | 6.7 s | 1.4 s | 4.4 s |
| 30 million frames of 60 devices, 1.4 GB | 6.1 s | 1.1 s | 2.6 s |

Packing those takes about 80 MB of memory, and unpacking about 50 MB. Memory goes by the number of cores, and
not by a recording's length, so slow/weeks.sh streams three weeks (9.8 GB) through as little. One thread reads
and writes all the text, which limits what more cores can add. Listing the week's faults, or unpacking a
selection of it, takes no longer than unpacking it all to /dev/null, and up to 70 MB.

Some inputs cost more:
- A `--silence` that's shorter than the polling period gives a line for nearly every frame. That takes about six
  times as long, and 180 MB, or 500 MB for the shortest lines.
- The faults of 2,000 devices that miss about 150 polls for each frame take seven times as long to list.
- Thousands of types of 255 bytes pack at 0.4 MB/s on each core, which is the slowest input that we found.
- Frames with random identifiers take about 260 MB.
- A block with rounded times that isn't steady is also tried as exact, which can double or treble the time to
  pack frames with no payload.

## The code
Start at src/block.stet, which packs one block. Each format is described at the top of its module. Claims are
beside the code, and most lemmas are in src/proofs. `stet prove --thorough` proves the claims, and
`stet test --thorough --scripts` runs the tests.

| Job | Modules in src/ |
|-|-|
| Commands, files and threads | main, commands, removal, workers, archive, report, sample |
| Faults and selections | faults, missed_polls, silences, selection |
| Text and frames | lines, parsing, formatting, transpose, recording, fingerprint |
| Proposing cycles | cycles, gap_samples, rounding, rhythm |
| Choosing one | cycle_choice |
| Placing frames in it | schedule, alignment, slot_choice, rounded_slots, extras, placements |
| Coding the times | timeline, bus_clock |
| Finding counters | counters, counter_steps, fits |
| Finding checks and copies | checks, check_candidates, check_evidence, check_ranges, copies, derived |
| Finding other rules, and judging all | survey, guesses, layout, meter, ledger |
| Applying rules | fields, rules, columns, payloads |
| Coding numbers | series, departures, decoding, range_coder, wire |

A module's tests are in the .tests file of its name. Those that span modules are in extra_frames, keeping_in_step,
listing and tracing, and shared helpers are in helpers and buses.

src/main.counts guides the compiler, and saves about 3%. It's from `stet build --profile`, on packing, unpacking,
selecting and listing faults. The inputs were the start of both recordings above, each bus in test/shapes.py, and
a few buses that often repeat a frame.
