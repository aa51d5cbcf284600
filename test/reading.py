#!/usr/bin/env -S python3 -B
"""Checks reads that fail partway, and that pipes wait their turn, on real files and pipes."""

import array
import fcntl
import os
import socket
import subprocess
import sys
import termios
import time

from harness import save, start
import archive
from tape import Tape


def start_transcript(names, stdin=subprocess.DEVNULL):
    return start(["-H", *names], cores=4, stdin=stdin, stderr=subprocess.PIPE, bufsize=0)


def spoken(text):
    tape = Tape()
    tape.say(text)
    return bytes(tape.bytes)


def unread_bytes(pipe):
    count = array.array("i", [0])
    fcntl.ioctl(pipe, termios.FIONREAD, count)
    return count[0]


def a_file_that_is_cut_short_keeps_its_start():
    """The program is held up by its output while the end of the file is removed."""
    stream, kept = archive.hour(0) * 80, 8 << 20
    save("long", stream[:kept])
    expected, count = start_transcript(["long", "next"]).communicate(timeout=60)

    save("long", stream)
    program = start_transcript(["long", "next"])
    first = program.stdout.read(1)
    os.truncate("long", kept)
    rest, messages = program.communicate(timeout=60)
    assert first + rest == expected
    assert messages.startswith(b'captions: "long": ') and messages.endswith(b"\n" + count), messages
    assert program.returncode == 2


def a_connection_that_is_reset_keeps_what_came():
    """Closing a socket that has unread data makes its peer's read fail, after the last byte."""
    ours, theirs = socket.socketpair()
    theirs.sendall(b"unread")
    ours.sendall(spoken("so far")[:5])
    ours.close()
    with theirs:
        program = start_transcript(["-", "next"], stdin=theirs)
    output, messages = program.communicate(timeout=60)
    assert output.decode() == (
        "-\t00:00:00\t0-2\t-\tdamaged\tso fa\ufffd\nnext\t00:00:00\t0-1\t-\tok\tnext\n"
    )
    failure, count = messages.splitlines()
    assert failure.startswith(b"captions: ") and count == b"captions: -: damaged bytes marked: 1"
    assert program.returncode == 2


def pipes_are_only_read_in_their_turn():
    names, words = ["one", "two", "-"], ["aa", "bb", "cc"]
    os.mkfifo("one")
    os.mkfifo("two")
    stdin, feeder = os.pipe()
    program = start_transcript(names, stdin=stdin)
    os.close(stdin)
    # Opening a pipe for reading too doesn't wait for the program to open it.
    pipes = [os.open("one", os.O_WRONLY), os.open("two", os.O_RDWR), feeder]
    for pipe, word in zip(pipes, words):
        os.write(pipe, spoken(word))

    for turn, pipe in enumerate(pipes):
        deadline = time.monotonic() + 60
        while unread_bytes(pipe) > 0:
            assert time.monotonic() < deadline, f"{names[turn]} isn't read in its turn"
            time.sleep(0.01)

        time.sleep(0.3)  # The other cores have nothing else to do meanwhile.
        for name, later in list(zip(names, pipes))[turn + 1 :]:
            assert unread_bytes(later) == 2, f"{name} was read ahead of its turn"
        os.close(pipe)

    output, messages = program.communicate(timeout=60)
    rows = [f"{name}\t00:00:00\t0-0\t-\tok\t{word}\n" for name, word in zip(names, words)]
    assert (output.decode(), messages, program.returncode) == ("".join(rows), b"", 0)


def a_pipe_that_is_named_twice_gives_two_streams():
    os.mkfifo("deck")
    program = start_transcript(["deck", "deck"])
    for word in ["aa", "bb"]:
        time.sleep(0.3)  # The other core has time to open the pipe, or to find it empty.
        assert program.poll() is None, f"it didn't wait for {word}"
        save("deck", spoken(word))
        assert program.stdout.readline().decode() == f"deck\t00:00:00\t0-0\t-\tok\t{word}\n"

    assert program.communicate(timeout=60) == (b"", b"") and program.returncode == 0


save("next", spoken("next"))
a_file_that_is_cut_short_keeps_its_start()
if sys.platform == "linux":
    a_connection_that_is_reset_keeps_what_came()
    pipes_are_only_read_in_their_turn()
    a_pipe_that_is_named_twice_gives_two_streams()
