# cbr: Cyclic Bus Recorder

Compresses recordings of a polled factory bus. It learns the polling cycle, finds each frame type's
counters, check bytes and slowly changing fields, and range-codes only the departures from them.

    stet build -o tmp/cbr
    tmp/cbr sample 3600 > tmp/hour.txt        # an hour of a simulated plant
    tmp/cbr pack tmp/hour.txt tmp/hour.cbr    # prints what it discovered
    tmp/cbr unpack tmp/hour.cbr - | cmp - tmp/hour.txt

`-` is standard input or output. The exit code is 1 for a bad line or a damaged file, and 2 for a
wrong command line or a file that can't be read or written.

## Recordings
A recording has a line for each frame: a time in microseconds, an identifier of four hex digits, and
0 to 255 bytes in hex. Hex is upper case, one space separates the parts, and each line ends with LF.

    1800000000021200 0110 A1DC05FC080217B0
    1800000000024000 0200

## The list
An excerpt for that hour, whose 19 MB of text `xz -9` packs to 1,856,784 bytes:

    611,786 frames in 179,197 bytes, 2.34 bits a frame

    Cycle of 17 polls every 100,000 us, over 611,786 frames
      275 missed, 61 extra; costs 114,847 bytes, saves 923,351
      at         0 us  0010/2
      at     1,200 us  0110/8

    Type 0120/4, 179,927 frames
      field                    rule                                 frames  exceptions       costs       saves
      byte 0                   slowly changing                     179,927       1,839       3,034      54,639
      byte 1                   constant 0xFF                       179,927           4          37         221
      byte 2 bits 4-7          counter 0..14, step 1               179,927          79         182      90,017
      byte 3                   XOR of bytes 0-2                    179,927          26         112     160,775

A type is an identifier and a size. `costs` is the bytes for a rule and its exceptions, and `saves`
is the bytes that would be needed in their place, for the same bits range-coded a byte at a time
with no prediction. LE and BE are byte orders, and bit 0 is the lowest.

Each block of 8 MiB of text is learned separately, so a field may have different rules for different
stretches. A block has one cycle, and one in which the schedule changes packs less well.

## Counters
A field that takes the same nonzero step, allowing for its wrap, at least nine times in ten from one
frame of its type to the next is a counter. It's listed as one if a counter pays for itself, even
where another rule would cost a few bytes less. If it doesn't pay, it isn't listed. Either way it
isn't called slowly changing, alone or joined to the bytes beside it.

The rule has these limits:
- **It's applied to each block.** A missed poll is one exception, and a garbled frame is two. In a
  block with few of a type's frames, a counter of three bits or more may have two exceptions, if
  that's at most one step in four. A field that falls short gets whichever rule costs least, which
  may still be a counter, as for a sender's clock that jitters.
- **A counter lies within four neighboring bytes,** in either order, and its range has to fit its
  bits. 0, 50 … 250, 0 in one byte doesn't, so its wraps are exceptions.
- **Width and range are read from the wraps.** Where the frames can't settle them, the list gives a
  reading that fits. A byte that goes up by 2 may be listed as bits 1-7 going up by 1, and a counter
  that hasn't wrapped may take in quiet bits above it.
- **Some of a counter's bits can be listed apart from it,** even as slowly changing. That happens to
  top bits if jumps or garbled frames hide the few carries into them, and to the low bits of an even
  step if only rare wraps or slips change them. An even step that doesn't begin at a byte's bit 0 is
  judged mainly without those bits, so it can be missed when it's close to nine in ten.
- **A check byte comes first.** A sum over a counter counts too. It's listed as a check if it also
  follows another field's changes, or is the total of several nonzero bytes with no seed. Otherwise
  it can't be told from a second counter, and is listed as one.
- **A bit that toggles is a counter from 0 to 1,** unless it's the lowest bit of a reading that keeps
  going up and down by one amount.

## Speed
On four cores, by `PROGRAM=tmp/cbr slow/load.sh FOLDER`:

| Recording | Pack | Unpack to /dev/null | Unpack to a file |
|-|-|-|-|
| A week of the sample plant, 3.3 GB | 5.1 s | 1.2 s | 3.4 s |
| 30 million frames of 60 devices, 1.4 GB | 4.1 s | 0.9 s | 1.9 s |

Packing those takes about 65 MB of memory, and unpacking about 50 MB. Memory goes by the number of
cores, and not by a recording's length: slow/weeks.sh streams three weeks (9.8 GB) through as little.
Writing and syncing take about two thirds of the time to unpack to a file. One thread reads and writes
all the text, which limits what more cores can add.

The slowest input that we found, with thousands of types of 255 bytes, packs at 0.4 MB/s on each core.
Frames with random identifiers take about 200 MB.

src/main.counts guides the compiler, and saves about 3%. It's from `stet build --profile`, on packing and
unpacking the start of both recordings and of each bus in test/shapes.py.

## What's proved, checked and tested
Proved:
- A value is recovered exactly from any prediction and its departure, and the departure is zero just
  when the prediction was right. That's for one value. The vector code that works through a whole
  column is only tested.
- A field's rule is kept only if its coded size is less than its measured saving, and a cycle only
  if the order and times were coded in fewer bytes with it. Making those measurements is only tested.
- A counter that's in its range is predicted to take one step, wrapping around within that range.

Checked on every run: `pack` unpacks each block and compares the frames before it writes that block,
and `unpack` checks a running CRC-32 before it decodes one.

Only tested: the round trip of the text, the range coder and whole files; which rules and cycles are
found, including that a counter is listed as one and never as slowly changing; that a missed poll
costs a few bytes; that damage is refused without a crash; that a failed command leaves the old
output file; and speed.

That the fast code gives the same answers as the plain code it replaced is also only tested. The tests
keep plain versions of the parser, the coder, the rules and parts of the search to compare with, and
test/answers.py pins the packed files and lists that the plain program gave for many made-up buses.

## The code
src/block.stet is the place to start. Each format is described at the top of its module.

| Job | Modules in src/ |
|-|-|
| Commands, files and threads | main, commands, workers, archive, report, sample |
| Text and frames | lines, parsing, formatting, transpose, recording |
| Order and times | cycles, gap_samples, schedule, bus_clock, timeline |
| Finding rules | survey, meter, checks, counters, steps, fits, guesses, layout, ledger |
| Applying them | fields, rules, columns, payloads |
| Coding | series, departures, decoding, range_coder, wire |
