"""Writes news.cap, a stream that uses every command, to standard output."""

import sys
from tape import CLEAR, ERASE, LOAD, NEW_LINE, REVISIT, ROLL, SHOW, SPEAKER, Tape

tape = Tape()


def live(*lines):
    for line in lines:
        tape.send(NEW_LINE)
        tape.say(line)
        tape.wait(40)


def prepared(*lines):
    tape.send(LOAD)
    for line in lines:
        tape.say(line)
        tape.send(NEW_LINE)
    tape.send(SHOW)
    tape.wait(40)


tape.wait(60)
tape.send(ROLL, 3)
tape.send(SPEAKER, 1)
live("Good evening. The harbor bridge", "is closed by bad whether")
tape.send(ERASE, 6)
tape.damage(4)  # The repeat saves this erase.
tape.say("eather.")

tape.send(SPEAKER, 2)
live("Winds here have reached for tea", "knots, and ferries have stopped.")
tape.damage(2 * 40 + 19)
tape.send(REVISIT, 2)
tape.send(ERASE, 4)
tape.say("ty")
tape.send(CLEAR)
tape.wait(150)

tape.send(SPEAKER, 3)
prepared("The bridge opened in 1961,", "after nine years of work,")
prepared("after nine years of work,", "and has closed only twice.")
tape.send(CLEAR)
tape.wait(150)
prepared("Both times were in January.")
tape.send(CLEAR)
tape.wait(60)

sys.stdout.buffer.write(tape.bytes)
