#!/usr/bin/env -S python3 -B
"""Searches with the built program: many files on several cores, pipes, noise and a whole year."""

import gzip
import re
import subprocess

from harness import exit_code_when_the_reader_leaves, run, save, start, start_on_broadcast
import archive
import schedule
from tape import CLEAR, Tape

COMMON_WORD = archive.WORDS[0]
UNRELIABLE = b"too damaged to search reliably\n"


def search(phrase, names, cores=1, stream=b""):
    return run(["-H", "--find", phrase, *names], cores, stream)


def many_files_give_what_each_does_alone():
    """The long file's results are printed before it has all been read."""
    hour = archive.hour(0)
    streams = {"a": hour, "worn": archive.hour(49), "long": hour * 80, "empty": b"", "0": bytes(99)}
    for name, stream in streams.items():
        save(name, stream)

    names = ["empty", "long", "-"] + ["a", "worn", "missing", "0", "empty"] * 80 + ["long", "empty"]
    alone = {name: search(COMMON_WORD, [name], stream=hour) for name in set(names)}
    codes = {name: result.returncode for name, result in alone.items()}
    assert codes == {"a": 0, "worn": 0, "long": 0, "-": 0, "empty": 1, "missing": 2, "0": 2}, codes
    for cores in (1, 2, 4, 9):
        together = search(COMMON_WORD, names, cores, hour)
        assert together.stdout == b"".join(alone[name].stdout for name in names), cores
        assert together.returncode == 2
        assert search(COMMON_WORD, ["empty"] * 40 + ["a"] + ["empty"] * 40, cores).returncode == 0
        assert search("never said", ["a", "worn"] * 40, cores).returncode == 1

    assert exit_code_when_the_reader_leaves(["--find", COMMON_WORD] + ["long"] * 20) == 141


def a_pipe_gets_its_results_before_it_ends():
    tape = Tape()
    tape.say("sunny days")
    tape.send(CLEAR)
    tape.wait(10_000)
    program = start(["--find", "sunny days"], stdin=subprocess.PIPE)
    program.stdin.write(tape.bytes)
    program.stdin.flush()
    assert program.stdout.readline() == b"00:00:00\t0-4\t-\texact\tsunny days\n"
    assert program.communicate(timeout=60)[0] == b"" and program.returncode == 0


def marks_that_can_be_read_in_countless_ways_are_soon_searched():
    """A zero byte fails its check, and "a" passes."""
    for stream in (bytes(100_000_000), (b"a" + bytes(31)) * 10_000):
        result = search("a" * 62 + " b", ["-"], stream=stream)
        assert (result.returncode, result.stdout) == (2, b"captions: -: " + UNRELIABLE)


def a_gzipped_stream_is_not_taken_for_silence():
    save("hour.gz", gzip.compress(archive.hour(0)))
    result = search("never said", ["hour.gz"])
    assert (result.returncode, result.stdout) == (2, b"captions: hour.gz: " + UNRELIABLE)


def every_day_of_a_year_has_the_same_results():
    days = 365
    source, program = start_on_broadcast(["--find", "harbor bridge"], days)
    found = [[] for _ in range(days)]
    for result in program.stdout:
        _, frames, *columns = result.decode().split("\t")
        day, frame = divmod(int(frames.split("-")[0]), schedule.FRAMES_PER_DAY)
        found[day].append((frame, columns))

    assert all(today == found[0] for today in found)

    # No line of this broadcast has the phrase twice, so each undamaged one has its own result.
    transcript = run([], stream=schedule.day()[0], stderr=subprocess.PIPE).stdout
    rows = [row.split("\t") for row in transcript.decode().splitlines()]
    said = " ".join("| " * row[2].startswith(">>") + row[4] for row in rows)
    exact = [text for _, (_, certainty, text) in found[0] if certainty == "exact"]
    assert len(exact) == len(re.findall("(?<!\ufffd)harbor bridge(?!\ufffd)", said)) > 0
    assert source.wait() == 0 and program.wait() == 0


many_files_give_what_each_does_alone()
a_pipe_gets_its_results_before_it_ends()
marks_that_can_be_read_in_countless_ways_are_soon_searched()
a_gzipped_stream_is_not_taken_for_silence()
every_day_of_a_year_has_the_same_results()
