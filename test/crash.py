#!/usr/bin/env python3
"""Kills the library's process partway through a season. It starts in an empty folder.

One score is a named pipe, which holds the library in the middle of that work until it's killed.
"""
import errno
import json
import os
import shutil
import signal
import subprocess
import time
from pathlib import Path

AIR = Path(__file__).resolve().parent.parent / "testdata/scores/air.musicxml"
WORKS = ["before.xml", "during.xml", "after.xml"]
PIPE = Path("scores/during.xml")


def wait_for(find):
    deadline = time.monotonic() + 60
    while not (found := find()):
        assert time.monotonic() < deadline, "the library never read the pipe"
        time.sleep(0.01)
    return found


def open_pipe():
    try:
        return os.open(PIPE, os.O_WRONLY | os.O_NONBLOCK)
    except OSError as error:
        assert error.errno == errno.ENXIO  # Nobody is reading yet.


def descendants(pid):
    for children in Path(f"/proc/{pid}/task").glob("*/children"):
        for child in map(int, children.read_text().split()):
            yield child
            yield from descendants(child)


def reader_of_pipe(program):
    for pid in descendants(program.pid):
        if any(file.resolve() == PIPE.resolve() for file in Path(f"/proc/{pid}/fd").iterdir()):
            return pid


def crash_library(program, is_mended):
    writer = wait_for(open_pipe)
    library = wait_for(lambda: reader_of_pipe(program))

    # The next try finds a new file, so that it can't be confused with this one.
    PIPE.unlink()
    shutil.copyfile(AIR, PIPE) if is_mended else os.mkfifo(PIPE)
    os.kill(library, signal.SIGKILL)
    wait_for(lambda: not Path(f"/proc/{library}").exists())
    os.close(writer)


def run(crashes):
    """Returns the exit code, the program's own messages, and each work's entry in the print list."""
    shutil.rmtree("scores", ignore_errors=True)
    os.mkdir("scores")
    for work in WORKS:
        shutil.copyfile(AIR, f"scores/{work}")
    if crashes:
        PIPE.unlink()
        os.mkfifo(PIPE)

    command = [os.environ["PROGRAM"], "season.json", "--library", "scores", "--out", "plan"]
    with subprocess.Popen(command, stderr=subprocess.PIPE, text=True) as program:
        try:
            for is_mended in crashes:
                crash_library(program, is_mended)
            _, errors = program.communicate(timeout=60)
        finally:
            program.kill()

    entries = Path("plan/print-list.txt").read_text().split("\n-- ")[1:]
    return program.returncode, [line for line in errors.splitlines() if line.startswith("divisi:")], entries


desks = {"violin1": 6, "violin2": 5, "viola": 4, "cello": 3}
Path("season.json").write_text(json.dumps({"concerts": [{"name": "Gala", "desks": desks, "works": WORKS}]}))

code, messages, (before, during, after) = run([])
assert (code, messages) == (0, []) and "Cello" in during

# One crash costs nothing.
assert run([True]) == (0, [], [before, during, after])

# A work that crashes the library twice is the only one that's lost.
reason = "the library crashed each time that it read this work"
assert run([False, False]) == (
    1,
    [f"divisi: Gala: during.xml: {reason}"],
    [before, f"during.xml --\nNOT PLANNED: {reason}\n", after],
)
