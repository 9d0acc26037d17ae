# Reviews

## 2027-01-08, at 981f160
Three bugs, all of which make the list and `faults` blame a device that did nothing wrong. I found no lost frame,
no panic and no wrong deletion, and each recording below comes back exactly.

**Tried**
- 12,000 odd recordings (times that repeat, run backward or reach 2^63 - 1, each tick, 0 to 255 bytes), with the
  round trip, selections, silences and the faults' totals checked against a model.
- About 28,000 made-up buses and devices with known answers: misses, waits, retries, jitter, several rates,
  rounding, counters and checks. Full blocks of very long cycles, 65,536 identifiers and the widest frames.
- A packed file cut or changed at each byte, and a recording cut at each byte around a block's end.
- `--remove` with links, closed and full streams, descriptors, signals, an input that grows, shrinks or is
  replaced, two runs at once, and `cbr` piped into itself. Not as an ordinary user, since the session is root.

### Bugs
To see each, save what Python prints as in.txt, and run `cbr pack in.txt in.cbr` and `cbr faults in.cbr`.

**1. Of two counters with the same step, one is listed as a check and as slowly changing, with false faults.**
A frame has two 32-bit counters that go up by 100, such as a sender's clock and a time stamp:

    for j in range(20000):
        print(1000*j, '0100', b''.join(n.to_bytes(4, 'little') for n in (100*j, 100*j + 100000)).hex().upper())

- Right: two counters of step 100, no check and no faults. Every step is good, and nothing is garbled, so rule 7
  and README.md's "Counters" apply and none of their limits do.
- Got: byte 4 is a counter, byte 5 is `sum of byte 1, seed 0x87`, and byte 6 is `slowly changing`. `faults` prints
  7,500 lines, such as `4 3000 0100/8 check byte 5 is 87, expected 88`. It also happens with 16-bit counters, in
  either byte order, and less often with a step of 10 or 1.

A counter can also be given its neighbor's top byte:

    for j in range(2000): print(1000*j, '0100 %02X%04X' % ((100*j + 20) % 256, 100*j % 65536))

- Right: counters in `byte 0` and `bytes 1-2 BE`, and no faults.
- Got: counters in `bytes 0-1 LE` and `byte 2`, and 312 counter faults.

**2. An XOR that's right in every frame is listed as a sum, and good frames are called wrong.**
A status byte is 0 to 3, but 0x40 during one alarm. Byte 2 is always the XOR of bytes 0 and 1:

    for j in range(20000):
        s = 0x40 if 10100 <= j < 10400 else j // 2000 % 4
        print(1000*j, '0100 %02X40%02X' % (s, s ^ 0x40))

- Right: `XOR of bytes 0-1` with no exceptions, and no faults. That also costs less.
- Got: `sum of bytes 0-1` with 300 exceptions. Each frame of the alarm is a fault, from
  `10101 10100000 0100/3 check byte 2 is 00, expected 80` on, so the incident looks like a bad wire.

**3. One retry is reported as two missed polls, one of them by another device.**
Type 0100 is polled twice in a lap, and is once repeated 300 us later. All 3,000 polls are there, exactly on time:

    for lap in range(1000):
        for at, id in [(0, '0100'), (1000, '0110'), (5000, '0100')] + [(5300, '0100')] * (lap == 500):
            print(10000*lap + at, id)

- Right: `0 missed, 1 extra`, and the one line `1504 5005300 0100/0 extra`. That frame is 4,700 us from the next slot,
  and those after it keep to the timetable.
- Got: `2 missed, 0 extra`, and the lines `1505 5010000 0100/0 missed 1` and `1505 5010000 0110/0 missed 1`.

### For the owner to decide
README.md or NOTES.md names or allows each of these. I tried them, and they could hurt.

**`--remove` exits with 0 and leaves no usable copy** of:
- the recording, after `pack --remove in /dev/null`, or `pack --remove in - | COMMAND` if the command then fails.
- the recording, after `unpack --remove in.cbr - | head -1`, if its text fits in the pipe, which holds 512 KiB. A minute
  of the sample was deleted in 296 runs of 300. With an hour, the write fails and the file stays.
- the recording, after `pack --remove in - >> old.cbr`, which works with gzip. `unpack` refuses the joined file, and
  `unpack old.cbr -` only rescues the old part. The new part has to be cut out by hand.
- an earlier recording that was packed to the same name, as when `monday.cbr` comes round again. It's replaced without
  a word, where gzip asks. Two runs at once to one name both succeed too, and both inputs go.
- what a quiet logger, with the file still open, writes afterward.

**Files**
- `pack --remove` of a file with mode 600 leaves a packed file with mode 644, which anyone can read. gzip keeps the mode.
- `pack in out > /dev/full` exits with 2, but has replaced `out`, though rule 5 says that a failure changes no file.

**A flawless bus gets faults if the listed cycle isn't its own.** Only NOTES.md says so, and the output gives no hint.
- Three devices polled every 1, 16 and 25 laps, for 20,000 laps: 400 missed and 349 extra.
- Five devices polled every 1, 1, 1, 5 and 10 laps, for 300 laps: 30 missed.
- Twenty devices in every lap and one in every 100th: each of that one's frames is extra.
- The sample plant, if it ends within about 2 KB of a block's start: good frames in that last block are extra.

**Other faults that mislead**
- A device that dies after 2,000 of 20,000 laps gets 2,000 `extra` lines for its good frames, and none for its death
  without `--silence`.
- Reversing the order of five devices halfway through a block gives 37,500 extra frames.

## 2027-01-08, at 5ea6470
Six more bugs, all in the list and `faults`. The first hides real faults. I found no lost frame, no panic, no wrong
deletion and nothing slow, and each recording below comes back exactly. The program hasn't changed since the review above.

**Tried**
- 4,000 devices with a real check and known garbled frames, and 6,000 lone counters of many ranges and steps.
- Ordinary content that resembles a check or a counter: signed numbers, floats, twin sensors, clocks, BCD, digits and CRCs.
- Wrong time stamps and identifiers, swapped and repeated lines, unpolled traffic, bursts, two masters and long pauses.
- 1,500 steady rounded buses that cross a block's end, against README.md's promises. All were right.
- Files that four earlier commits packed, one to four cores, odd names and options, `..` through a link, and a limit on file size.

### Bugs
To see each, save what Python prints as in.txt, and run `cbr pack in.txt in.cbr` and `cbr faults in.cbr`.

**1. A few garbled frames make a quiet device's check vanish, so `faults` says that nothing went wrong.**
Byte 7 is the sum of the others, and a reading changes nine times. One frame in 1,000 has a flipped bit:

    for j in range(20000):
        p = [7, 20 + j // 2000, 3, 4, 5, 6, 7]
        p.append(sum(p) % 256)
        if j % 1000 == 500: p[2 + j // 1000 % 6] ^= 16
        print(1000*j, '0100', bytes(p).hex().upper())

- Right: `sum of bytes 0-6` with 20 exceptions, and 20 `check` lines. With no flips that sum is listed, and saves 413 bytes.
  README.md and NOTES.md only excuse a check that's too often wrong or has too few frames to pay.
- Got: byte 7 is `slowly changing`, and `faults` prints nothing.

With a counter, `j % 256`, in place of the first 7, good frames are blamed too:
- Right: the same. README.md says that a sum over a counter is a check "if it also follows another field's changes".
- Got: byte 7 is a second counter. Of the 20 garbled frames, 17 have no line. Each of the nine changes of the reading has one,
  such as `2001 2000000 0100/8 counter byte 7 is 254, expected 253`.

**2. A signed reading near zero is listed as check bytes, with thousands of false faults.**
The whole frame is one 32-bit number that jumps about between -300 and 300, as a vibration or a position error does:

    for j in range(20000):
        print(1000*j, '0100', (j*j % 601 - 300).to_bytes(4, 'little', signed=True).hex().upper())

- Right: no faults. The device has no check, and nothing is garbled.
- Got: byte 1 is `sum of byte 2`, and so is byte 3. `faults` prints 3,565 lines, from
  `1 0 0100/4 check byte 1 is FE, expected FF` on. It also happens in the other byte order, with a sine wave, with
  64-bit floats that have one decimal, and with two sensors that usually agree.

**3. A device that isn't polled is put in the cycle, and "misses" thousands of polls.**
Five devices are polled exactly on time. A sixth sends at random, and makes a third of the traffic:

    import random
    random.seed(1)
    polls = [(10000*lap + 1000*k, 0x100 + k) for lap in range(2000) for k in range(5)]
    events = [(random.randrange(20000000), 0x7F0) for _ in range(5000)]
    for at, id in sorted(polls + events): print(at, '%04X' % id)

- Right: 5 polls every 10,000 us, with `0 missed, 5,000 extra`. That's what is listed, in a smaller file, if the same events
  are spread over eight identifiers.
- Got: `Cycle of 21 polls every 30,000 us`, six of them of 07F0, and `3,121 missed, 1,711 extra`. Each of the five good
  devices has about 300 `missed` lines.

**4. One wrong time stamp is reported as 500 missed polls.**
All 5,000 polls are there, in order. One is stamped a second early, which is a whole number of laps, and
the frames on both sides of it are on time:

    for j in range(5000): print(2000*j - 1000000 * (j == 2501), '%04X' % (0x100 + j % 5))

- Right: 0 missed. Times may run backward, and the bus never paused.
- Got: `500 missed`, and `missed 100` for each of the five devices at line 2503. A stamp that's a second late does the same.
  In the sample plant, either one added 170 missed polls at each of the 40 lines that I tried.

**5. One extra frame makes every other device miss a poll.**
This is like the last review's bug 3, but each type is polled just once a lap. Type 0102 also sends once, 500 us before its poll:

    for j in range(5000):
        if j == 2502: print(2000*j - 500, '0102')
        print(2000*j, '%04X' % (0x100 + j % 5))

- Right: `0 missed, 1 extra`, and the one line `2503 5003500 0102/0 extra`. All 5,000 polls are exactly on time.
- Got: `4 missed, 0 extra`, with a line at 2504 for each of the four other devices, and none for 0102.

**6. A 32-bit counter that wraps is listed as a 16-bit counter, a check and a slowly changing byte.**

    for j in range(20000): print(1000*j, '0100 %08X' % ((j - 10000) % 2**32))

- Right: `bytes 0-3 BE`, `counter 0..4294967295, step 1`, by rule 7. No jump or garbled frame hides its carries, so
  README.md's limit on top bits doesn't apply.
- Got: byte 0 is `slowly changing`, byte 1 is `sum of byte 0`, and the counter is `bytes 2-3 BE`. There are no false faults.

### For the owner to decide
I tried these, and they could hurt. The program does as its notes say, or they leave it open.

- **Checks of other kinds get false faults,** and README.md doesn't warn of it. In 20,000 flawless frames, a sum with
  its carry added back had up to 230 `check` lines, and a 7-bit sum had 302. One bit of a CRC-8 was a counter, with 526.
- **A type that's polled over 12 times a lap misses every rest.** Twenty frames 1,000 us apart, every 100,000 us, for
  1,000 laps, list 79,920 missed. Only NOTES.md gives the limit, and the output gives no hint.
- **A very long pause isn't counted.** A bus that's back on its timetable after 12 days lists 518,400,000 missed, and
  after 14 days lists none. Only `--silence` shows it.
- **`pack in out >> in` adds the list to the end of the recording,** and exits with 0. `faults` refuses the same slip.
