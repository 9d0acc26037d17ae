#!/usr/bin/env python3
"""Packs many made-up buses, and expects the same packed files and lists as before.

A change that's only meant to be faster leaves the digests alone. With $OTHER naming another build,
`answers.py FIRST LAST` compares the two on those seeds instead.
"""
import functools
import hashlib
import operator
import os
import random
import subprocess
import sys

DIGESTS = {
    0: "b9717aa255edc715",
    25: "c26014d08b5e8671",
    50: "f26fb1749ced3b7f",
    75: "12a3f108d2a33d13",
    100: "a7ddd83f3f04e2f4",
    125: "05f06a000ef954ca",
    150: "746e81fbe8f522c4",
    175: "dcdffcf53ae6bc1a",
}


def field(rng):
    """Yields the bytes of a counter, a reading, a constant or noise."""
    size, order = rng.choice([1, 1, 2, 2, 2, 3, 4]), rng.choice(["little", "big"])
    shift = rng.choice([0, 0, 0, rng.randrange(8)])
    values = 1 << 8 * size - shift
    modulus = rng.choice([values, values, rng.randrange(values // 2, values) + 1, min(values, 10)])
    step = rng.choice([0, 0, 0, 0, 1, 1, -1, 2, 3, 50, 1_000])
    moves, reach = rng.choice([0, 0, 0.003, 0.05, 0.3, 1]), rng.choice([1, 3, 40, modulus])
    noise = rng.choice([1, 1, 1, 1, 4, 30, 700])
    value, below = rng.choice([0, rng.randrange(modulus)]), rng.randrange(1 << shift)
    while True:
        value += step + (rng.randint(-reach, reach) if rng.random() < moves else 0)
        yield (((value + rng.randrange(noise)) % modulus << shift) + below).to_bytes(size, order)


def device(rng):
    fields = [field(rng) for _ in range(rng.choice([0, 1, 1, 2, 3, 4, 6, 9, 17]))]
    check = rng.choice([None, sum, lambda p: -sum(p), lambda p: functools.reduce(operator.xor, p, 0)])
    seed, first, garbled = rng.choice([0, 0x5A]), rng.random() < 0.2, rng.choice([0, 0.001, 0.03])
    while True:
        payload = b"".join(next(each) for each in fields)
        if check:
            byte = bytes([(check(payload) + seed) % 256])
            payload = byte + payload if first else payload + byte
        if payload and rng.random() < garbled:
            at = rng.randrange(len(payload))
            payload = payload[:at] + rng.randbytes(1) + payload[at + 1 :]
        yield payload


def recording(seed):
    rng = random.Random(seed)
    polls = [
        (rng.randrange(rng.choice([3, 65_536])), rng.choice([1, 1, 1, 2, 3, 5, 10]), device(rng))
        for _ in range(rng.choice([1, 2, 3, 5, 12, 40]))
    ]
    gap, jitter = rng.choice([0, 7, 250, 20_000, 10**10]), rng.choice([1, 1, 3, 8, 200, 5_000])
    missed, stray, pause = (rng.choice([0, 0, 0.001, 0.01, 0.1]) for _ in range(3))
    time = rng.choice([0, 99_990_000, 10**15 - 10**6, 18 * 10**14, 10**18 - 10**6, 9 * 10**18])
    drifts, frames = rng.random() < 0.3, rng.choice([5, 40, 300, 2_000, 6_000, 20_000])
    lines, lap = [], 0
    while len(lines) < frames:
        for place, (frame_id, laps, payloads) in enumerate(polls):
            delay = rng.randrange(jitter)
            time += gap + delay * drifts
            if (lap + place) % laps:
                continue
            payload = next(payloads)
            if rng.random() >= missed:
                lines.append(f"{time + delay} {frame_id:04X} {payload.hex().upper()}".rstrip())
            if rng.random() < stray:
                lines.append(f"{time + rng.randrange(99)} {rng.randrange(4):04X} 5A")
        if rng.random() < pause / 10:
            time = max(0, time + rng.randint(-(10**6), 10**9))
        lap += 1

    return "".join(line + "\n" for line in lines).encode()


def answers(program, text):
    done = subprocess.run([program, "pack", "-", "-"], input=text, capture_output=True, check=True)
    assert subprocess.check_output([program, "unpack", "-", "-"], input=done.stdout) == text
    return done.stdout + done.stderr


PROGRAM = os.environ["PROGRAM"]
if "OTHER" in os.environ:
    for seed in range(int(sys.argv[1]), int(sys.argv[2]) + 1):
        text = recording(seed)
        assert answers(PROGRAM, text) == answers(os.environ["OTHER"], text), f"seed {seed}"
else:
    found = {}
    for first in range(0, 200, 25):
        outputs = [answers(PROGRAM, recording(seed)) for seed in range(first, first + 25)]
        found[first] = hashlib.sha256(b"".join(outputs)).hexdigest()[:16]
    assert found == DIGESTS, found
