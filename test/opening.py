#!/usr/bin/env python3
"""Crashes the library as it's opened, read and shut down. It starts in an empty folder.

Opening is over too soon for crash.py to kill it from outside. So this runs a copy of the built program,
whose library.py asks for its fate before each step. The fates wait in named pipes, one for each step,
since the sandbox can't write a file and what's in memory is lost in a crash.
"""
import os
import re
import shutil
import sys
from itertools import product
from pathlib import Path

sys.dont_write_bytecode = True
import program

AIR = Path(__file__).resolve().parent.parent / "testdata/scores/air.musicxml"
WORKS = ["a.xml", "b.xml", "c.xml"]
STEPS = ["load", "open", "check", "read", "exit"]
CRASHED = "the library crashed each time that it read this work"

# A fate is "x" to be killed, "e" to raise an exception, or "." to go on, as a step does once its pipe is empty.
SABOTAGE = """
import atexit, signal, sys

def meet_fate(step):
    with open(os.open(f"{FATES}/{step}", os.O_RDONLY | os.O_NONBLOCK), "rb", buffering=0) as pipe:
        fate = (pipe.read(1) or b".").decode()
    print(f"fate {step} {fate}", file=sys.stderr, flush=True)
    if fate == "x":
        os.kill(os.getpid(), signal.SIGKILL)
    if fate == "e":
        raise RuntimeError("sabotage")

def sabotaged(step, function):
    return lambda *arguments: meet_fate(step) or function(*arguments)

Library.open = staticmethod(sabotaged("open", Library.open))
Library.check_folder = sabotaged("check", Library.check_folder)
Library.movements = sabotaged("read", Library.movements)
atexit.register(meet_fate, "exit")
meet_fate("load")
"""


def set_up():
    os.makedirs("scores/fates")
    for work in WORKS:
        shutil.copyfile(AIR, f"scores/{work}")
    for step in STEPS:
        os.mkfifo(f"scores/fates/{step}")
    desks = {"violin1": 6, "violin2": 5, "viola": 4, "cello": 3}
    program.write_season({"concerts": [{"name": "Gala", "desks": desks, "works": WORKS}]})

    shutil.copy(os.environ["PROGRAM"], "main")
    shutil.copytree(os.environ["PROGRAM"] + ".foreign", "main.foreign")
    [glue] = Path("main.foreign").glob("src.library*/**/library.py")
    shutil.rmtree(glue.parent / "__pycache__", ignore_errors=True)
    glue.write_text(f"{glue.read_text()}\nFATES = {os.path.abspath('scores/fates')!r}\n{SABOTAGE}")


def saved_entries():
    return {name: program.entries(program.document(name)) for name in program.DOCUMENTS}


def run(**fates):
    """Returns the exit code, the program's own messages, and the fates that each step met."""
    pipes = {step: os.open(f"scores/fates/{step}", os.O_RDWR) for step in STEPS}
    for step, text in fates.items():
        os.write(pipes[step], text.encode())
    done = program.run(executable="./main")
    for pipe in pipes.values():
        os.close(pipe)

    met = {step: "".join(re.findall(rf"fate {step} (.)", done.stderr)) for step in STEPS}
    return done.returncode, program.complaints(done.stderr), met


def lost_works(**fates):
    """Checks that each work is either planned as usual or reported, and returns the reported ones."""
    shutil.rmtree("plan")
    code, messages, met = run(**fates)
    lost = [work for work in WORKS if f"divisi: Gala: {work}: {CRASHED}" in messages]
    assert (code, len(messages)) == (1 if lost else 0, len(lost)), (fates, code, messages)
    for name, entries in saved_entries().items():
        assert entries == [
            ("Gala", work, f"NOT PLANNED: {CRASHED}\n") if work in lost else entry for work, entry in zip(WORKS, usual[name])
        ], fates

    # Whatever was read is planned, and it takes two crashes to lose a work.
    assert len(lost) == len(WORKS) - met["read"].count("."), (fates, met)
    assert 2 * len(lost) <= sum(fate != "." for text in met.values() for fate in text), (fates, met)
    return lost


def failed_start(**fates):
    """Checks that the last run's documents are left alone, and returns the exit code and the messages."""
    for name in program.DOCUMENTS:
        program.document_file(name).write_text("old")
    code, messages, met = run(**fates)
    assert met["read"] == "" and [file.read_text() for file in Path("plan").iterdir()] == ["old", "old"], fates
    return code, messages


set_up()

# The whole season is read through one handle.
code, messages, met = run()
assert (code, messages, [met[step] for step in ["load", "open", "check", "read"]]) == (0, [], [".", ".", ".", "..."])
usual = saved_entries()
assert not any("NOT PLANNED" in entry.text for entry in usual["print-list"])

# At the start, one crash as the folder is opened costs nothing, and doesn't use up the first work's tries.
assert lost_works(check="x") == []
assert lost_works(check="e") == []
assert lost_works(check="x", read="x") == []
assert lost_works(check="x", open=".x") == []
for fates in [{"check": "xx"}, {"check": "ex"}, {"check": "x", "load": ".x"}]:
    assert failed_start(**fates) == (2, ["divisi: scores: the library crashed each time that it opened this folder"])

# Until there's a handle, Stet can't catch a crash. The runtime stops the run, with its own message.
assert failed_start(load="x") == (2, [])
assert failed_start(open="x") == (101, [])

# The library crashes on the second work, and then again as it's loaded or opened.
assert lost_works(read=".x", open=".x") == []
assert lost_works(read=".x", open=".xx") == ["b.xml"]
assert lost_works(read=".x", open=".e") == ["b.xml"]
assert lost_works(read=".x", load=".x") == ["b.xml"]

# By the time that the library shuts down, everything has been read and saved.
assert lost_works(exit="x") == []

# If it never opens again, what was read before is still saved.
assert lost_works(read=".x", open="." + "x" * 50) == ["b.xml", "c.xml"]
assert lost_works(read=".x", load="." + "x" * 50) == ["b.xml", "c.xml"]

# The exit code follows from the documents alone, whatever happened before and however the library ends.
for read, reopen, reload in product(["xx", "..x", "x.x.x", "e.x"], ["x", ".e", "xxx"], ["", ".x"]):
    lost_works(read=read, open="." + reopen, load="." + reload, exit="x")
    lost_works(read=read, open="." + reopen, load="." + reload)
