#!/usr/bin/env python3
"""Stops a long save with each signal, on one core and on several, and checks what's left."""
import array
import os
import random
import signal
import subprocess
import time

from wav_header import wav_header

RATE = 48_000
SECONDS = 1800
EARLIER = b"an earlier repair"
SIGNALS = [signal.SIGINT, signal.SIGTERM, signal.SIGHUP]

rng = random.Random(1)
noise = [rng.randrange(-20_000, 20_000) for _ in range(RATE)]
flipped = array.array("h", [s for x in noise for s in (x, -x)]).tobytes()

size = SECONDS * len(flipped)
with open("in.wav", "wb") as file:
    file.write(wav_header(RATE, size))
    for _ in range(SECONDS):
        file.write(flipped)

os.mkdir("out")
os.symlink("out/take.wav", "link.wav")


def heed_signals():
    """A script that's run in the background or under nohup would pass some on as ignored."""
    for each in SIGNALS:
        signal.signal(each, signal.SIG_DFL)


def interrupt(sent, cores, output):
    """Returns false if the save had ended before it could be stopped."""
    with open("out/take.wav", "wb") as file:
        file.write(EARLIER)

    run = subprocess.Popen(
        [os.environ["PROGRAM"], "in.wav", "-o", output],
        env={**os.environ, "STET_CORES": str(cores)},
        stdout=subprocess.PIPE,
        stderr=subprocess.STDOUT,
        preexec_fn=heed_signals,
    )
    while len(os.listdir("out")) == 1 and run.poll() is None:
        time.sleep(0.001)

    run.send_signal(sent)
    printed = run.communicate(timeout=60)[0]
    case = f"{sent.name}, {cores} cores, {output}"
    assert os.listdir("out") == ["take.wav"], (case, os.listdir("out"))
    if os.path.getsize("out/take.wav") == 44 + size:
        return False

    assert (run.returncode, printed) == (-sent, b""), (case, run.returncode, printed)
    with open("out/take.wav", "rb") as file:
        assert file.read() == EARLIER, case
    return True


# A busy machine may send the signal late. But a save that always goes on to its end isn't stopping.
WAYS = [(1, "out/take.wav"), (2, "out/take.wav"), (4, "out/take.wav"), (4, "link.wav")]
for sent in SIGNALS:
    for cores, output in WAYS:
        assert any(interrupt(sent, cores, output) for _ in range(3)), (sent.name, cores, output)
