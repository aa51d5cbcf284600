#!/usr/bin/env -S python3 -B
"""Checks that one run on several cores prints just what a run for each file would."""

from harness import exit_code_when_the_reader_leaves, run, save
import archive

# The long file's transcript is too long to be held, and those after it are too many to wait.
hours = [archive.hour(number) for number in (0, 1, 49)]
streams = {"a": hours[0], "b": hours[1], "worn": hours[2], "long": hours[1] * 80, "empty": b""}
for name, stream in streams.items():
    save(name, stream)

names = ["a", "long", "-"] + ["a", "worn", "missing", "b", "empty", "."] * 80 + ["long"] * 3
alone = {name: run(["-H", name], stream=hours[0]).stdout for name in set(names)}
for cores in (1, 2, 4, 9):
    together = run(["-H", *names], cores, hours[0])
    assert together.stdout == b"".join(alone[name] for name in names), f"on {cores} cores"
    assert together.returncode == 2

# When the reader leaves, every core has to stop.
assert exit_code_when_the_reader_leaves(["long", "a"] * 20) == 141
