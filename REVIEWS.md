# Reviews

## 2027-01-08, at 981f160
Three bugs, all of which make the list and `faults` blame a device that did nothing wrong. I found no lost frame,
no panic and no wrong deletion, and each recording below comes back exactly.

**Tried**
- 12,000 odd recordings (times that repeat, run backward or reach 2^63 - 1, each tick, 0 to 255 bytes), with the
  round trip, selections, silences and the faults' totals checked against a model.
- About 28,000 made-up buses and devices with known answers: misses, waits, retries, jitter, several rates,
  rounding, counters and checks. Full blocks of very long cycles, 65,536 identifiers and the widest frames.
- A packed file cut or changed at each byte, and a recording cut at each byte around a block's end.
- `--remove` with links, closed and full streams, descriptors, signals, an input that grows, shrinks or is
  replaced, two runs at once, and `cbr` piped into itself. Not as an ordinary user, since the session is root.

### Bugs
To see each, save what Python prints as in.txt, and run `cbr pack in.txt in.cbr` and `cbr faults in.cbr`.

**1. Of two counters with the same step, one is listed as a check and as slowly changing, with false faults.**
A frame has two 32-bit counters that go up by 100, such as a sender's clock and a time stamp:

    for j in range(20000):
        print(1000*j, '0100', b''.join(n.to_bytes(4, 'little') for n in (100*j, 100*j + 100000)).hex().upper())

- Right: two counters of step 100, no check and no faults. Every step is good, and nothing is garbled, so rule 7
  and README.md's "Counters" apply and none of their limits do.
- Got: byte 4 is a counter, byte 5 is `sum of byte 1, seed 0x87`, and byte 6 is `slowly changing`. `faults` prints
  7,500 lines, such as `4 3000 0100/8 check byte 5 is 87, expected 88`. It also happens with 16-bit counters, in
  either byte order, and less often with a step of 10 or 1.

A counter can also be given its neighbor's top byte:

    for j in range(2000): print(1000*j, '0100 %02X%04X' % ((100*j + 20) % 256, 100*j % 65536))

- Right: counters in `byte 0` and `bytes 1-2 BE`, and no faults.
- Got: counters in `bytes 0-1 LE` and `byte 2`, and 312 counter faults.

**2. An XOR that's right in every frame is listed as a sum, and good frames are called wrong.**
A status byte is 0 to 3, but 0x40 during one alarm. Byte 2 is always the XOR of bytes 0 and 1:

    for j in range(20000):
        s = 0x40 if 10100 <= j < 10400 else j // 2000 % 4
        print(1000*j, '0100 %02X40%02X' % (s, s ^ 0x40))

- Right: `XOR of bytes 0-1` with no exceptions, and no faults. That also costs less.
- Got: `sum of bytes 0-1` with 300 exceptions. Each frame of the alarm is a fault, from
  `10101 10100000 0100/3 check byte 2 is 00, expected 80` on, so the incident looks like a bad wire.

**3. One retry is reported as two missed polls, one of them by another device.**
Type 0100 is polled twice in a lap, and is once repeated 300 us later. All 3,000 polls are there, exactly on time:

    for lap in range(1000):
        for at, id in [(0, '0100'), (1000, '0110'), (5000, '0100')] + [(5300, '0100')] * (lap == 500):
            print(10000*lap + at, id)

- Right: `0 missed, 1 extra`, and the one line `1504 5005300 0100/0 extra`. That frame is 4,700 us from the next slot,
  and those after it keep to the timetable.
- Got: `2 missed, 0 extra`, and the lines `1505 5010000 0100/0 missed 1` and `1505 5010000 0110/0 missed 1`.

### For the owner to decide
README.md or NOTES.md names or allows each of these. I tried them, and they could hurt.

**`--remove` exits with 0 and leaves no usable copy** of:
- the recording, after `pack --remove in /dev/null`, or `pack --remove in - | COMMAND` if the command then fails.
- the recording, after `unpack --remove in.cbr - | head -1`, if its text fits in the pipe, which holds 512 KiB. A minute
  of the sample was deleted in 296 runs of 300. With an hour, the write fails and the file stays.
- the recording, after `pack --remove in - >> old.cbr`, which works with gzip. `unpack` refuses the joined file, and
  `unpack old.cbr -` only rescues the old part. The new part has to be cut out by hand.
- an earlier recording that was packed to the same name, as when `monday.cbr` comes round again. It's replaced without
  a word, where gzip asks. Two runs at once to one name both succeed too, and both inputs go.
- what a quiet logger, with the file still open, writes afterward.

**Files**
- `pack --remove` of a file with mode 600 leaves a packed file with mode 644, which anyone can read. gzip keeps the mode.
- `pack in out > /dev/full` exits with 2, but has replaced `out`, though rule 5 says that a failure changes no file.

**A flawless bus gets faults if the listed cycle isn't its own.** Only NOTES.md says so, and the output gives no hint.
- Three devices polled every 1, 16 and 25 laps, for 20,000 laps: 400 missed and 349 extra.
- Five devices polled every 1, 1, 1, 5 and 10 laps, for 300 laps: 30 missed.
- Twenty devices in every lap and one in every 100th: each of that one's frames is extra.
- The sample plant, if it ends within about 2 KB of a block's start: good frames in that last block are extra.

**Other faults that mislead**
- A device that dies after 2,000 of 20,000 laps gets 2,000 `extra` lines for its good frames, and none for its death
  without `--silence`.
- Reversing the order of five devices halfway through a block gives 37,500 extra frames.
