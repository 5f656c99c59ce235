#!/usr/bin/env python3
"""Damages a synthesized band in each way, and checks the built program's repair against the original.

This runs the real vector instructions, and reads the files with Python's own WAV module.
"""
import math
import os
import random
import re
import subprocess
import wave

RATE = 11_050  # A block is then 221 frames, so every vector loop has some left over.
BLOCK = RATE // 50
BEAT = RATE // 2
BEATS = 32


def band():
    """Bass and a tune in the center, a drum to one side, and a guitar that jumps about."""
    rng = random.Random(1)
    left, right = [0.0] * (BEATS * BEAT), [0.0] * (BEATS * BEAT)

    def play(beat, length, level, pan, hertz):
        angle = (pan + 1) * math.pi / 4
        for i in range(length):
            tone = math.sin(2 * math.pi * hertz * i / RATE) if hertz else rng.uniform(-1, 1)
            sample = level * tone * math.exp(-2 * i / length)
            left[beat * BEAT + i] += sample * math.cos(angle)
            right[beat * BEAT + i] += sample * math.sin(angle)

    for beat in range(BEATS):
        play(beat, BEAT, 1.5, 0, rng.choice([55, 65, 73, 82]))
        play(beat, BEAT, 1.2, 0, 440 * 2 ** (rng.randrange(12) / 12))
        play(beat, BEAT // 5, 1.0, 0.3, None)
        play(beat, BEAT, 1.0, 0.8 if beat % 2 else -0.8, 196 * 2 ** (rng.randrange(12) / 12))

    peak = max(map(abs, left + right))
    return [(l / peak, r / peak) for l, r in zip(left, right)]


def in_steps(frames, width):
    top = 2 ** (8 * width - 1) - 1
    return [(round(l * top), round(r * top)) for l, r in frames]


def untangle(frames, width):
    """Returns the report and the repaired frames."""
    with wave.open("in.wav", "wb") as file:
        file.setparams((2, width, RATE, 0, "NONE", ""))
        samples = (sample for frame in frames for sample in frame)
        file.writeframes(b"".join(s.to_bytes(width, "little", signed=True) for s in samples))

    report = subprocess.check_output([os.environ["PROGRAM"], "in.wav", "-o", "out.wav"], text=True)
    with wave.open("out.wav") as file:
        assert file.getparams()[:4] == (2, width, RATE, len(frames))
        data = file.readframes(len(frames))

    pieces = (data[at:at + width] for at in range(0, len(data), width))
    samples = [int.from_bytes(piece, "little", signed=True) for piece in pieces]
    return report, list(zip(samples[::2], samples[1::2]))


def findings_in(report):
    rows = report.split("\n\n")[1].splitlines()[1:]
    return [re.split("  +", row.strip())[4] for row in rows]


def relative_error(frames, original):
    error = sum((a - c) ** 2 + (b - d) ** 2 for (a, b), (c, d) in zip(frames, original))
    return math.sqrt(error / sum(l * l + r * r for l, r in original))


# Each has the finding, the damage, and how far the repair may be from the original. A dead side's
# own sound is gone for good, and a gap in level can only be estimated.
FAULTS = [
    ("flipped polarity", lambda l, r: (l, -r), 0.001),
    ("sum and difference", lambda l, r: ((l + r) / 2, (l - r) / 2), 0.001),
    ("uneven levels", lambda l, r: (l / 4, r), 0.03),
    ("flipped and uneven", lambda l, r: (l, -r / 4), 0.03),
    ("dead right", lambda l, r: (l, 0), 0.5),
]


def check_faults(music, width):
    original = in_steps(music, width)
    assert untangle(original, width)[1] == original, "healthy music was changed"

    # The damage starts and ends inside a block, and has to be placed within 60 ms.
    start, end, margin = 4 * RATE + 77, 12 * RATE + 150, 3 * BLOCK
    for finding, damage, tolerance in FAULTS:
        damaged = in_steps([damage(l, r) for l, r in music[start:end]], width)
        recorded = original[:start] + damaged + original[end:]
        report, output = untangle(recorded, width)
        assert findings_in(report) == ["healthy", finding, "healthy"], report

        (first, _), (_, last) = [map(int, m) for m in re.findall(r"frames (\d+) to (\d+)", report)]
        assert abs(first - start) < margin and abs(last - end) < margin, report
        assert output[:first] == recorded[:first] and output[last + 1:] == recorded[last + 1:]

        middle = slice(start + BEAT, end - BEAT)
        assert relative_error(output[middle], original[middle]) < tolerance, report


def check_dropouts(music):
    """Kills one side from any frame to any other, and leaves nothing, hiss or hum there."""
    rng = random.Random(2)
    original = in_steps(music, 2)
    remains = [
        lambda i: 0,
        lambda i: round(rng.gauss(0, 50)),
        lambda i: round(150 * math.sin(2 * math.pi * 60 * i / RATE)),
    ]
    for trial in range(12):
        side, noise = trial % 2, remains[trial % 3]
        start = rng.randrange(2 * RATE, 4 * RATE)
        end = start + rng.randrange(3 * RATE, 10 * RATE)
        recorded = list(original)
        for i in range(start, end):
            recorded[i] = (original[i][0], noise(i)) if side else (noise(i), original[i][1])

        report, output = untangle(recorded, 2)
        finding = "dead right" if side else "dead left"
        assert findings_in(report) == ["healthy", finding, "healthy"], report

        first, last = -(-start // BLOCK) * BLOCK, end // BLOCK * BLOCK
        assert output[:first] == recorded[:first] and output[last:] == recorded[last:], report
        between_fades = range(first + BLOCK, last - BLOCK)
        assert all(output[i] == (original[i][1 - side],) * 2 for i in between_fades), report


def check_headroom(music, width):
    """Raising a weak side that has one full-scale click would take the click far past full scale."""
    frames = in_steps([(l / 4, r) for l, r in music], width)
    click = 8 * RATE + 5
    frames[click] = (-2 ** (8 * width - 1), frames[click][1])
    report, output = untangle(frames, width)
    assert "peaks turned down" in report, report

    # Both sides were turned down alike. Clipping would have flattened only the left.
    left_gain, right_gain = (after / before for after, before in zip(output[click], frames[click]))
    assert 3.9 < left_gain / right_gain < 4.1, (left_gain, right_gain)


music = band()
check_dropouts(music)
for width in (2, 3, 4):
    check_faults(music, width)
    check_headroom(music, width)
