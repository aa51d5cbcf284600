#!/usr/bin/env python3
"""Checks that one run on several cores prints just what a run for each file would."""

import os
import subprocess
import sys

samples = os.path.join(os.path.dirname(os.path.abspath(__file__)), "..", "samples")
sys.path.insert(0, samples)
sys.dont_write_bytecode = True
import archive

PROGRAM = os.environ["PROGRAM"]


def run(names, cores=1):
    return subprocess.run(
        [PROGRAM, "-H", *names],
        input=hours[0],
        stdout=subprocess.PIPE,
        stderr=subprocess.STDOUT,
        env={**os.environ, "STET_CORES": str(cores)},
        timeout=60,
    )


# The long file's transcript is too long to be held, and those after it are too many to wait.
hours = [archive.hour(number) for number in (0, 1, 49)]
streams = {"a": hours[0], "b": hours[1], "worn": hours[2], "long": hours[1] * 80, "empty": b""}
for name, stream in streams.items():
    with open(name, "wb") as file:
        file.write(stream)

names = ["a", "long", "-"] + ["a", "worn", "missing", "b", "empty", "."] * 80 + ["long"] * 3
alone = {name: run([name]).stdout for name in set(names)}
for cores in (1, 2, 4, 9):
    together = run(names, cores)
    assert together.stdout == b"".join(alone[name] for name in names), f"on {cores} cores"
    assert together.returncode == 2

# When the reader leaves, every core has to stop.
program = subprocess.Popen([PROGRAM] + ["long", "a"] * 20, stdout=subprocess.PIPE)
program.stdout.readline()
program.stdout.close()
assert program.wait(timeout=60) == 141
