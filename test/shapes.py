#!/usr/bin/env python3
"""Packs more than a full block of each of several buses that are nothing like the sample plant.

Each has to come back, whole and by selection, and its faults have to add up to its list.
"""
import collections
import itertools
import os
import random
import re
import subprocess

PROGRAM = os.environ["PROGRAM"]
TEXT_SIZE = 9 << 20
rng = random.Random(1)


def no_pattern():
    while True:
        yield rng.getrandbits(63), rng.getrandbits(16), rng.randbytes(rng.randrange(9))


def shortest_lines():
    while True:
        yield rng.randrange(10), rng.getrandbits(1), b""


def longest_frames():
    for time in itertools.count():
        yield time, time % 3, rng.randbytes(255)


def three_rates():
    """Polls at 10 ms, 100 ms and 1 s, with a drifting clock, jitter and missed polls."""
    for lap in itertools.count():
        ids = [1, 2, 3, 4, 5] + [6, 7] * (lap % 10 == 3) + [8, 9, 10] * (lap % 100 == 17)
        for place, frame_id in enumerate(ids):
            if rng.random() > 0.001:
                yield int(1e15 + lap * 10_000.37 + place * 300 + rng.gauss(0, 3)), frame_id, b""


def many_devices():
    """Each of 300 devices answers in turn, with a counter, a noisy byte and a sum."""
    time = 10**15
    for lap in itertools.count():
        for frame_id in range(300):
            time += 200 + rng.randrange(3)
            payload = bytes([lap % 256, rng.randrange(256)])
            yield time, frame_id, payload + bytes([sum(payload) % 256])


def lossy_counters():
    """Each of 60 devices has a counter beside a reading, and one poll in 100 is missed."""
    readings = [rng.randrange(256) for _ in range(60)]
    for lap in itertools.count():
        for frame_id in range(60):
            if rng.random() < 0.01:
                readings[frame_id] += rng.choice([-2, -1, 1, 2])
            count = 7 * frame_id + lap * [1, -1, 3][frame_id % 3]
            if rng.random() > 0.01:
                payload = bytes([count % 256, readings[frame_id] % 256])
                yield 12_000 * lap + 200 * frame_id, frame_id, payload


def in_milliseconds(drift, jitter):
    """Twenty devices are polled every 10,417 us, and a missed poll holds them up by 450 us."""
    for poll in itertools.count():
        time = poll // 20 * 10_417 + poll % 20 * 350 + 450 * (poll > 100_000)
        time += time * drift // 10**6 + rng.randrange(jitter)
        if poll != 100_000:
            yield (10**15 + time) // 1_000 * 1_000, poll % 20, b""


def listed_faults(found):
    counts = collections.Counter()
    for line in found.replace(",", "").splitlines():
        if cycle := re.match(r"  (\d+) missed (\d+) extra", line):
            counts.update(missed=int(cycle[1]), extra=int(cycle[2]))
        elif line.startswith("Type"):
            frame_type = line.split()[1]
        elif rule := re.match(r"  (byte.*?) +(counter|sum|negated sum|XOR) ", line):
            kind = "counter" if rule[2] == "counter" else "check"
            counts[f"{frame_type} {kind} {rule[1]}"] += int(line.split()[-3])
    return +counts


def printed_faults(lines):
    counts = collections.Counter()
    for fault in subprocess.check_output([PROGRAM, "faults", "packed"], text=True).splitlines():
        number, time, frame_type, kind, *rest = fault.split()
        assert lines[int(number) - 1].startswith(f"{time} ".encode()), fault
        name = " ".join([frame_type, kind, *rest[:-4]]) if kind in ("check", "counter") else kind
        counts[name] += int(rest[0]) if kind == "missed" else 1
    return counts


def check_selection(lines):
    """It runs from within the first block to within the second."""
    first, last = (lines[len(lines) * percent // 100].split() for percent in (60, 95))
    start, end = sorted([int(first[0]), int(last[0])])
    ids = [first[1], last[1]]
    options = ["--from", str(start), "--to", str(end), "--id", b",".join(ids).lower()]
    matching = [line for line in lines if line.split()[1] in ids and start <= int(line.split()[0]) <= end]
    assert subprocess.check_output([PROGRAM, "unpack", "packed", "-", *options]) == b"".join(matching)


def round_trip(frames):
    """Returns the list of what was discovered."""
    text = bytearray()
    while len(text) < TEXT_SIZE:
        time, frame_id, payload = next(frames)
        text += f"{time} {frame_id:04X} {payload.hex().upper()}".rstrip().encode() + b"\n"

    found = subprocess.check_output([PROGRAM, "pack", "-", "packed"], input=text)
    assert subprocess.check_output([PROGRAM, "unpack", "packed", "-"]) == text
    assert os.path.getsize("packed") < 0.6 * len(text)

    lines = bytes(text).splitlines(keepends=True)
    assert printed_faults(lines) == listed_faults(found.decode())
    check_selection(lines)
    return found.decode()


assert "No polling cycle" in round_trip(no_pattern())
round_trip(shortest_lines())
assert "field" not in round_trip(longest_frames())
assert "Cycle of 523 polls" in round_trip(three_rates())
found = round_trip(many_devices())
assert "Cycle of 300 polls" in found and found.count("sum of bytes 0-1") == 300

found = round_trip(lossy_counters())
fields = [" ".join(line.split()[:4]) for line in found.splitlines() if line.startswith("  byte")]
assert fields == ["byte 0 counter 0..255,", "byte 1 slowly changing"] * 60, found

for drift, jitter in (0, 1), (37, 8):
    found = round_trip(in_milliseconds(drift, jitter))
    assert found.count("Cycle") == 1 and "Cycle of 20 polls every 10,417 us" in found, found
    assert " 1 missed, 0 extra;" in found and float(found.split()[5]) < 0.2, found
