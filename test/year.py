#!/usr/bin/env -S python3 -B
"""Pipes a year of broadcasts through the built program, and checks every word and its day."""

from harness import start_on_broadcast
import schedule

DAYS = 365

said = " ".join(schedule.day()[1]).encode()
source, program = start_on_broadcast([], DAYS)

today, texts = 0, []
for paragraph in program.stdout:
    _, frames, _, state, text = paragraph.rstrip(b"\n").split(b"\t")
    assert state == (b"ok" if text.isascii() else b"damaged"), paragraph
    if int(frames.split(b"-")[0]) // schedule.FRAMES_PER_DAY != today:
        assert b" ".join(texts) == said, f"day {today} differs"
        today, texts = today + 1, []
    texts.append(text)

assert today == DAYS - 1 and b" ".join(texts) == said, "the last day differs"
assert source.wait() == 0 and program.wait() == 1
