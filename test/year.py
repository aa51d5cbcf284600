#!/usr/bin/env python3
"""Pipes a year of broadcasts through the built program, and checks every word and its day."""

import os
import subprocess
import sys

samples = os.path.join(os.path.dirname(os.path.abspath(__file__)), "..", "samples")
sys.path.insert(0, samples)
sys.dont_write_bytecode = True
import schedule

DAYS = 365

said = " ".join(schedule.day()[1]).encode()
source = subprocess.Popen(
    [sys.executable, "-B", schedule.__file__, str(DAYS)], stdout=subprocess.PIPE
)
program = subprocess.Popen([os.environ["PROGRAM"]], stdin=source.stdout, stdout=subprocess.PIPE)
source.stdout.close()

today, texts = 0, []
for paragraph in program.stdout:
    _, frames, _, state, text = paragraph.rstrip(b"\n").split(b"\t")
    assert state == (b"ok" if text.isascii() else b"damaged"), paragraph
    if int(frames.split(b"-")[0]) // schedule.FRAMES_PER_DAY != today:
        assert b" ".join(texts) == said, f"day {today} differs"
        today, texts = today + 1, []
    texts.append(text)

assert today == DAYS - 1 and b" ".join(texts) == said, "the last day differs"
assert source.wait() == 0 and program.wait() == 1
