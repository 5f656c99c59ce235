#!/usr/bin/env python3
"""Writes the damaged recording that README.md repairs, to the file that's named."""
import math
import struct
import sys
import wave

RATE = 44_100
NOTES = [262, 330, 392, 523, 392, 330]  # in hertz, and each lasts half a second

# The tune is played once for each of these, which say how much of it reaches the left and the right.
WIRINGS = [
    (1.0, 1.0),   # healthy
    (1.0, -1.0),  # flipped
    (0.0, 0.0),   # a pause
    (0.0, 1.0),   # a dead left
    (1.0, 1.0),   # healthy again
    (1.0, 0.63),  # a right that's slightly weak, which may be meant
]

tune = [
    12_000 * math.exp(-4 * frame / RATE) * math.sin(2 * math.pi * hertz * frame / RATE)
    for hertz in NOTES
    for frame in range(RATE // 2)
]

with wave.open(sys.argv[1], "wb") as file:
    file.setparams((2, 2, RATE, 0, "NONE", ""))
    for left, right in WIRINGS:
        file.writeframes(b"".join(struct.pack("=hh", round(left * x), round(right * x)) for x in tune))
