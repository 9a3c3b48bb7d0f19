#!/usr/bin/env python3
"""Kills the library's process partway through a season. It starts in an empty folder.

One score is a named pipe, which holds the library in the middle of that work until it's killed.
"""
import errno
import os
import shutil
import signal
import subprocess
import sys
import time
from pathlib import Path

sys.dont_write_bytecode = True
import program

AIR = Path(__file__).resolve().parent.parent / "testdata/scores/air.musicxml"
WORKS = ["before.xml", "during.xml", "after.xml"]
PIPE = Path("scores/during.xml")


def wait_for(find):
    deadline = time.monotonic() + 60
    while not (found := find()):
        assert time.monotonic() < deadline, "the library never read the pipe"
        time.sleep(0.01)
    return found


def open_pipe():
    try:
        return os.open(PIPE, os.O_WRONLY | os.O_NONBLOCK)
    except OSError as error:
        assert error.errno == errno.ENXIO  # Nobody is reading yet.


def descendants(pid):
    for children in Path(f"/proc/{pid}/task").glob("*/children"):
        for child in map(int, children.read_text().split()):
            yield child
            yield from descendants(child)


def reader_of_pipe(process):
    for pid in descendants(process.pid):
        if any(file.resolve() == PIPE.resolve() for file in Path(f"/proc/{pid}/fd").iterdir()):
            return pid


def crash_library(process, is_mended):
    writer = wait_for(open_pipe)
    library = wait_for(lambda: reader_of_pipe(process))

    # The next try finds a new file, so that it can't be confused with this one.
    PIPE.unlink()
    shutil.copyfile(AIR, PIPE) if is_mended else os.mkfifo(PIPE)
    os.kill(library, signal.SIGKILL)
    wait_for(lambda: not Path(f"/proc/{library}").exists())
    os.close(writer)


def run(crashes):
    """Returns the exit code, the program's own messages, and each work's entry in the print list."""
    shutil.rmtree("scores", ignore_errors=True)
    os.mkdir("scores")
    for work in WORKS:
        shutil.copyfile(AIR, f"scores/{work}")
    if crashes:
        PIPE.unlink()
        os.mkfifo(PIPE)

    with subprocess.Popen(program.command(), stderr=subprocess.PIPE, text=True) as process:
        try:
            for is_mended in crashes:
                crash_library(process, is_mended)
            _, errors = process.communicate(timeout=60)
        finally:
            process.kill()

    return process.returncode, program.complaints(errors), program.entries(program.document("print-list"))


desks = {"violin1": 6, "violin2": 5, "viola": 4, "cello": 3}
program.write_season({"concerts": [{"name": "Gala", "desks": desks, "works": WORKS}]})

code, messages, (before, during, after) = run([])
assert (code, messages) == (0, []) and "Cello" in during.text

# One crash costs nothing.
assert run([True]) == (0, [], [before, during, after])

# A work that crashes the library twice is the only one that's lost.
reason = "the library crashed each time that it read this work"
assert run([False, False]) == (
    1,
    [f"divisi: Gala: during.xml: {reason}"],
    [before, ("Gala", "during.xml", f"NOT PLANNED: {reason}\n"), after],
)
