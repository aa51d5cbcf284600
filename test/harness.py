"""Runs the built program for the scripts here. Import it first, as it puts samples/ on the path."""

import os
import subprocess
import sys

SAMPLES = os.path.join(os.path.dirname(os.path.abspath(__file__)), "..", "samples")
sys.path.insert(0, SAMPLES)

PROGRAM = os.environ["PROGRAM"]


def environment(cores):
    return os.environ if cores is None else {**os.environ, "STET_CORES": str(cores)}


def run(arguments, cores=1, stream=b"", stderr=subprocess.STDOUT):
    """By default, messages are mixed into the output, so that their order is checked too."""
    return subprocess.run(
        [PROGRAM, *arguments],
        input=stream,
        stdout=subprocess.PIPE,
        stderr=stderr,
        env=environment(cores),
        timeout=60,
    )


def start(arguments, cores=None, **options):
    """Leaves the program running, with its output in a pipe. The options are Popen's."""
    command = [PROGRAM, *arguments]
    return subprocess.Popen(command, stdout=subprocess.PIPE, env=environment(cores), **options)


def start_on_broadcast(arguments, days):
    """Pipes a broadcast into the program, and returns the process that sends it and the program."""
    command = [sys.executable, "-B", os.path.join(SAMPLES, "schedule.py"), str(days)]
    source = subprocess.Popen(command, stdout=subprocess.PIPE)
    program = start(arguments, stdin=source.stdout)
    source.stdout.close()
    return source, program


def exit_code_when_the_reader_leaves(arguments):
    program = start(arguments)
    program.stdout.readline()
    program.stdout.close()
    return program.wait(timeout=60)


def save(name, stream):
    with open(name, "wb") as file:
        file.write(stream)
