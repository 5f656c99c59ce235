#!/usr/bin/env python3
"""Follows some 37,000 shuffled decisions through an hour, and checks the rows, the output and the
doubts."""
import array
import filecmp
import itertools
import os
import random
import subprocess

from wav_header import wav_header

RATE = 8000
BLOCK = RATE // 50
SPANS = 45_000
SPAN_BLOCKS = 4

rng = random.Random(1)
center = [rng.randint(-8000, 8000) for _ in range(BLOCK)]
flipped = [(x, rng.randint(-800, 800) - x) for x in center]


def block(mix):
    return array.array("h", [s for left, right in flipped for s in mix(left, right)]).tobytes()


# The program's own repair is to invert the right, and that goes wherever there's no line.
blocks = {
    None: block(lambda left, right: (left, -right)),
    "keep": block(lambda left, right: (left, right)),
    "invert left": block(lambda left, right: (-left, right)),
    "copy right to left": block(lambda left, right: (right, right)),
    "swap sides": block(lambda left, right: (right, left)),
    "decode with the sum on the right": block(lambda left, right: (right + left, right - left)),
}

size = SPANS * SPAN_BLOCKS * BLOCK * 4
header = wav_header(RATE, size)
with open("in.wav", "wb") as file:
    file.write(header)
    for _ in range(SPANS):
        file.write(blocks["keep"] * SPAN_BLOCKS)


def time(span):
    seconds, milliseconds = divmod(span * SPAN_BLOCKS * 20, 1000)
    return f"{seconds // 60}:{seconds % 60:02}.{milliseconds:03}"


def printed(span):
    return "1:00:00.000" if span == SPANS else time(span)


decided = rng.choices(list(blocks), k=SPANS)
lines = [f"{time(at)} {time(at + 1)} {words}\n" for at, words in enumerate(decided) if words]
rng.shuffle(lines)
with open("mine.txt", "w") as file:
    file.writelines(lines)

command = [os.environ["PROGRAM"], "in.wav", "--decisions", "mine.txt", "-o", "out.wav"]
report = subprocess.check_output(command, text=True, timeout=60).splitlines()
rows = [row.split("your decision")[1].strip() for row in report if "your decision" in row]
assert rows == [words.replace("keep", "none") for words in decided if words]

crossfades = {int(row.split()[4]) // BLOCK for row in report if row.startswith("Crossfade")}
with open("out.wav", "rb") as file:
    assert file.read(len(header)) == header
    for at in range(SPANS * SPAN_BLOCKS):
        words = decided[at // SPAN_BLOCKS]
        beside = {decided[near // SPAN_BLOCKS] for near in (at - 1, at + 1)
                  if 0 <= near < SPANS * SPAN_BLOCKS}
        assert (at in crossfades) == (words != "keep" and beside != {words}), f"block {at}"
        assert file.read(BLOCK * 4) == blocks[words] or at in crossfades, f"block {at}"

    assert file.read() == b""

# If the flip is left, each gap between the lines is a doubt, and they can all be given back.
command = [os.environ["PROGRAM"], "in.wav", "--decisions", "mine.txt", "--leave", "flipped"]
subprocess.check_output(command + ["--doubts", "doubts.txt"], timeout=60)
runs = itertools.groupby(range(SPANS), lambda at: decided[at])
gaps = [list(run) for words, run in runs if not words]
with open("doubts.txt", newline="") as file:
    doubts = file.readlines()

assert doubts == [f"{printed(gap[0])}  {printed(gap[-1] + 1)}  invert right\n" for gap in gaps]
with open("mine.txt", "a") as file:
    file.writelines(doubts)

subprocess.check_output(command + ["-o", "again.wav"], timeout=60)
assert filecmp.cmp("out.wav", "again.wav", shallow=False)
