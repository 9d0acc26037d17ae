#!/usr/bin/env python3
"""Prints about so many frames of a plant of 60 devices: devices.py FRAMES [SEED].

Each device has its own 250 us slot, and is polled every 1, 2, 5 or 10 laps. Its frames hold a
counter, 16-bit readings that are constant, slowly changing or noisy, and most often a check byte.
"""
import functools
import operator
import random
import sys

DEVICES = 60
SLOT_TIME = 250
rng = random.Random(int(sys.argv[2]) if len(sys.argv) > 2 else 2)
chance = rng.random


class Device:
    def __init__(self, slot):
        self.slot = slot
        self.laps = rng.choice([1, 2, 5, 10])
        self.phase = rng.randrange(self.laps)
        self.order = rng.choice(["little", "big"])
        self.check = rng.choice([sum, sum, xor, xor, None])
        self.counter_size = rng.choice([1, 2])
        self.count = rng.randrange(256**self.counter_size)
        room = rng.choice([4, 6, 8, 8, 12, 16, 24, 32]) - self.counter_size - bool(self.check)
        self.kinds = [rng.choice(["constant", "slow", "noisy"]) for _ in range(room // 2)]
        self.readings = [rng.randrange(1_000, 60_000) for _ in self.kinds]
        self.spare = bytes(room % 2)

    def payload(self):
        self.count = (self.count + 1) % 256**self.counter_size
        payload = self.count.to_bytes(self.counter_size, self.order)
        for i, kind in enumerate(self.kinds):
            if kind == "slow" and chance() < 0.05:
                self.readings[i] += rng.choice([-2, -1, 1, 2])
            noise = int(16 * (chance() + chance())) if kind == "noisy" else 0
            payload += ((self.readings[i] + noise) % 65_536).to_bytes(2, self.order)

        payload += self.spare
        if self.check:
            payload += bytes([(self.check(payload) + (chance() < 1 / 2_000)) % 256])
        return payload


def xor(payload):
    return functools.reduce(operator.xor, payload)


devices = [Device(slot) for slot in range(DEVICES)]
frames_left, lap = int(sys.argv[1]), 0
while frames_left > 0:
    for device in devices:
        if lap % device.laps != device.phase:
            continue
        payload = device.payload()
        if chance() < 1 / 1_000:
            continue
        time = 1_800_000_000_000_000 + (lap * DEVICES + device.slot) * SLOT_TIME + int(7 * chance())
        sys.stdout.write(f"{time} {0x100 + device.slot:04X} {payload.hex().upper()}\n")
        frames_left -= 1
    lap += 1
