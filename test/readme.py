#!/usr/bin/env python3
"""Runs README.md's first example as it's shown, and checks that it prints the report shown there."""
import os
import pathlib
import re
import subprocess
import textwrap

project = pathlib.Path(__file__).resolve().parent.parent
section = (project / "README.md").read_text().split("## A first run")[1].split("\n## ")[0]
commands, report = map(textwrap.dedent, re.findall(r"^    .*\n(?:\n*    .*\n)*", section, re.M))

# The program is built already.
build, *rest = commands.splitlines()
assert build == "stet build -o tmp/untangle", build
os.mkdir("tmp")
os.symlink(os.environ["PROGRAM"], "tmp/untangle")
os.symlink(project / "example", "example")

printed = subprocess.check_output(["sh", "-ec", "\n".join(rest)], text=True)
assert printed == report, printed
assert os.path.getsize("tmp/fixed.wav") == os.path.getsize("tmp/take.wav")
