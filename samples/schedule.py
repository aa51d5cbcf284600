"""Writes a broadcast of any length to standard output: schedule.py DAYS"""

import random
import sys
import textwrap
from tape import CLEAR, ERASE, LOAD, NEW_LINE, ROLL, SHOW, SPEAKER, Tape

FRAMES_PER_DAY = 24 * 3600 * 30
WORDS = """a the of to and in is was that it we you they council bridge weather tonight minister
    said people harbor election will have not very good morning report. today. why? years,""".split()


def speech(rng):
    return textwrap.wrap(" ".join(rng.choices(WORDS, k=rng.randint(3, 90))), 30)


def send_live(tape, lines, rng):
    """Sends a word at a time, with some slips and damage, and returns the words to expect."""
    words = []
    tape.send(ROLL, rng.randint(2, 4))
    for line in lines:
        for word in line.split():
            if rng.random() < 0.02:
                tape.say("zq")
                tape.send(ERASE, 2)
                if rng.random() < 0.1:
                    tape.damage(rng.randint(1, 4), rng.randrange(8))
            start = len(tape.bytes)
            tape.say(word + " ")
            if rng.random() < 0.002:
                tape.damage(len(tape.bytes) - start, rng.randrange(8))
                word = "\ufffd" + word[1:]
            words.append(word)
            tape.wait(rng.randint(2, 14))
        tape.send(NEW_LINE)
    return words


def send_prepared(tape, lines, rng):
    """Sends each line under the one before, with some damage, and returns the words to expect."""
    words = []
    for before, line in zip([""] + lines, lines):
        tape.send(LOAD)
        if before:
            tape.say(before)
            if len(before) >= 4 and rng.random() < 0.01:
                tape.damage(rng.randint(2, len(before)), rng.randrange(8))
                words.append("\ufffd")
            tape.send(NEW_LINE)
        tape.say(line)
        words += line.split()
        tape.send(NEW_LINE)
        tape.send(SHOW)
        tape.wait(rng.randint(30, 70))
    tape.send(CLEAR)
    return words


def day():
    """Returns a day's stream, and the words that were said in it."""
    rng, tape, words = random.Random(1), Tape(), []
    while tape.frames < FRAMES_PER_DAY - 3000:
        tape.send(SPEAKER, rng.randint(1, 6))
        send = send_live if rng.random() < 0.7 else send_prepared
        words += send(tape, speech(rng), rng)
        tape.wait(rng.randint(0, 300))
    tape.wait(FRAMES_PER_DAY - tape.frames)
    return tape.bytes, words


if __name__ == "__main__":
    stream, _ = day()
    for _ in range(int(sys.argv[1])):
        sys.stdout.buffer.write(stream)
