"""Writes an archive of hourly files, which is the load to time: archive.py FOLDER HOURS"""

import itertools
import multiprocessing
import os
import random
import sys
from tape import CLEAR, ERASE, LOAD, NEW_LINE, ROLL, SHOW, SPEAKER, Tape

FRAMES_PER_HOUR = 3600 * 30


def vocabulary():
    """Returns made-up words, of which the commonest come first and are the shortest."""
    rng = random.Random(0)
    sizes = [rng.randint(1, 3) + rng.randint(0, rank.bit_length() * 2 // 3) for rank in range(9999)]
    return ["".join(rng.choices("eeettaaooiinnsshrdlcumwfgypbvk", k=size)) for size in sizes]


WORDS = vocabulary()
WEIGHTS = list(itertools.accumulate(1 / (rank + 3) for rank in range(len(WORDS))))


def speech(rng):
    """Returns lines of up to 31 characters, as lists of words."""
    lines, room = [], 0
    for word in rng.choices(WORDS, cum_weights=WEIGHTS, k=rng.randint(3, 90)):
        if rng.random() < 0.15:
            word += rng.choice("..,,?!")
        if len(word) >= room:
            lines.append([])
            room = 32
        lines[-1].append(word)
        room -= len(word) + 1
    return lines


def send_live(tape, lines, rng):
    """Most captioners end their own lines, and the rest leave them to wrap."""
    tape.send(ROLL, rng.randint(2, 4))
    ends_lines = rng.random() < 0.8
    for line in lines:
        for word in line:
            if rng.random() < 0.02:
                tape.say(word[::-1])
                tape.wait(rng.randint(2, 10))
                tape.send(ERASE, len(word))
            tape.say(word + " ")
            tape.wait(rng.randint(2, 14))
        if ends_lines:
            tape.send(NEW_LINE)


def send_prepared(tape, lines, rng):
    rows = rng.randint(2, 3)
    for end in range(1, len(lines) + 1):
        tape.send(LOAD)
        for line in lines[max(end - rows, 0) : end]:
            tape.say(" ".join(line))
            tape.send(NEW_LINE)
        tape.send(SHOW)
        tape.wait(rng.randint(30, 70))
    tape.send(CLEAR)


def hour(number):
    rng, tape = random.Random(number), Tape()
    while tape.frames < FRAMES_PER_HOUR:
        tape.send(SPEAKER, rng.randint(1, 12))
        send = send_live if rng.random() < 0.7 else send_prepared
        send(tape, speech(rng), rng)
        tape.wait(rng.randint(0, 480))

    stream = tape.bytes[: 2 * FRAMES_PER_HOUR]
    bytes_per_fault = 100 if number % 50 == 49 else 10_000
    for at in rng.sample(range(len(stream)), round(len(stream) / bytes_per_fault)):
        stream[at] ^= 1 << rng.randrange(8)
    return stream


def write_hour(folder, number):
    with open(os.path.join(folder, f"{number:04}.cap"), "wb") as file:
        file.write(hour(number))


if __name__ == "__main__":
    os.makedirs(sys.argv[1], exist_ok=True)
    with multiprocessing.Pool() as pool:
        pool.starmap(write_hour, [(sys.argv[1], number) for number in range(int(sys.argv[2]))])
