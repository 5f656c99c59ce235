#!/usr/bin/env python3
"""Repairs an hour of float samples, and checks all of the output and the memory that it took."""
import array
import hashlib
import os
import random
import resource
import subprocess

from wav_header import wav_header

RATE = 16_000
SECONDS = 3600
FADE_SIZE = RATE // 50 * 8

rng = random.Random(1)
noise = [rng.uniform(-0.9, 0.9) for _ in range(RATE)]
healthy = array.array("f", [s for x in noise for s in (x, x)]).tobytes()
flipped = array.array("f", [s for x in noise for s in (x, -x)]).tobytes()

size = SECONDS * len(healthy)
header = wav_header(RATE, size, is_float=True)

# Every other minute is flipped.
with open("in.wav", "wb") as file:
    file.write(header)
    for second in range(SECONDS):
        file.write(flipped if second % 120 >= 60 else healthy)

report = subprocess.check_output([os.environ["PROGRAM"], "in.wav", "-o", "out.wav"], text=True)
assert report.count("flipped polarity") == 30 and report.count("Crossfade") == 59, report

kilobytes = resource.getrusage(resource.RUSAGE_CHILDREN).ru_maxrss
assert kilobytes < 100_000, f"it took {kilobytes} KB"

with open("out.wav", "rb") as file:
    assert file.read(len(header)) == header
    for second in range(SECONDS):
        start = FADE_SIZE if second % 120 == 60 else 0
        end = -FADE_SIZE if second % 120 == 119 else None
        assert file.read(len(healthy))[start:end] == healthy[start:end], f"second {second}"

    assert file.read() == b""


def digest(name):
    total = hashlib.sha1()
    with open(name, "rb") as file:
        while piece := file.read(1 << 20):
            total.update(piece)
    return total.digest()


# One core saves in another way, and has to give the same answers.
expected = digest("out.wav")
os.remove("out.wav")
command = [os.environ["PROGRAM"], "in.wav", "-o", "out.wav"]
assert subprocess.check_output(command, text=True, env={**os.environ, "STET_CORES": "1"}) == report
assert digest("out.wav") == expected
