#!/usr/bin/env -S python3 -B
"""Leaves out descriptions with the built program: in many files, and in 100 MB of them."""

import subprocess

from harness import run, save
from tape import NEW_LINE, Tape


def outcome_of(arguments, cores=1, stream=b""):
    result = run(arguments, cores, stream, stderr=subprocess.PIPE)
    return result.returncode, result.stdout, result.stderr


def stream_of(*lines):
    tape = Tape()
    for line in lines:
        tape.say(line)
        tape.send(NEW_LINE)
    return bytes(tape.bytes)


def descriptions_give_what_spaces_in_their_place_would():
    """The long file is printed before it has all been read."""
    described = stream_of("we will [applause] never", "[music]", "give[bang]up. [cheers]")
    blanked = stream_of("we will            never", "       ", "give      up.         ")
    names = ["long"] + ["short"] * 200 + ["long"]

    def run_on(stream, arguments, cores):
        for name, count in (("short", 50), ("long", 100_000)):
            save(name, stream * count)
        return outcome_of(arguments + names, cores)

    for search in ([], ["--find", "we will never give up", "--find", "music"]):
        expected = run_on(blanked, search, 1)
        assert expected[0] == 0 and expected[1].count(b"we will never give up.") > 100_000
        for cores in (1, 4):
            assert run_on(described, ["--speech-only", *search], cores) == expected, (search, cores)


def a_long_stream_of_descriptions_leaves_only_its_marks():
    stream = stream_of("[]" * 16, "[" * 31 + "]") * 1_400_000
    assert outcome_of(["--speech-only"], stream=stream) == (0, b"", b"")

    # A zero byte fails its check.
    damaged = stream_of("[hum]").replace(b"h", b"\0")
    code, transcript, message = outcome_of(["--speech-only"], stream=stream + damaged)
    assert (code, message) == (1, b"captions: -: damaged bytes marked: 1\n")
    assert transcript.decode().split("\t")[1:] == ["50400000-50400002", "-", "damaged", "\ufffd\n"]


descriptions_give_what_spaces_in_their_place_would()
a_long_stream_of_descriptions_leaves_only_its_marks()
