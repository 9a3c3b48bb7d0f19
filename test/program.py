"""Runs the built program and reads what it wrote, for the scripts beside it.

A run's folder has season.json and the library in scores/, and gets the documents in plan/.
"""
import json
import os
import subprocess
from pathlib import Path
from typing import NamedTuple

DOCUMENTS = ["desk-chart", "print-list"]


class Entry(NamedTuple):
    """What a document says below a work's name."""

    concert: str
    work: str
    text: str


def write_season(season, folder="."):
    Path(folder, "season.json").write_text(json.dumps(season))


def command(executable=None):
    return [executable or os.environ["PROGRAM"], "season.json", "--library", "scores", "--out", "plan"]


def run(folder=".", executable=None, timeout=60):
    return subprocess.run(command(executable), cwd=folder, capture_output=True, text=True, timeout=timeout)


def complaints(stderr):
    """Returns the program's own messages. The runtime may add others."""
    return [line for line in stderr.splitlines() if line.startswith("divisi:")]


def document_file(name, folder="."):
    return Path(folder, "plan", f"{name}.txt")


def document(name, folder="."):
    return document_file(name, folder).read_text()


def entries(text):
    """Splits a document's text into its works, in order."""
    found = []
    for concert in text.split("\n== ")[1:]:
        heading, *works = concert.split("\n-- ")
        found += [Entry(heading.removesuffix(" ==\n"), *work.split(" --\n", 1)) for work in works]
    return found
