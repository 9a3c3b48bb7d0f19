"""The Python side of library.stet: finds a work's files, and reports what's in them."""
import os
import re
from collections import Counter
from contextlib import contextmanager
from itertools import chain, starmap
from pathlib import Path
from typing import NamedTuple

import assigning
import correcting
import divisi
import movements
import musicxml
from stet import Movement, Passage, Section, Staff, Unreadable

SCORE_SUFFIXES = {".musicxml", ".mxl", ".xml"}


class UncountedMovement(NamedTuple):
    """A movement whose staves are assigned, and whose voices are still to be counted. `place` names it in a refusal."""

    name: str
    place: str
    staves: list


class Library:
    def __init__(self, folder):
        self.folder = Path(folder)

    @staticmethod
    def open(folder):
        return Library(folder)

    def check_folder(self):
        try:
            os.listdir(self.folder)
        except OSError as error:
            raise Unreadable(error.strerror.lower())

    def movements(self, work, corrections):
        name = Path(work)
        if not name.parts or name.is_absolute() or ".." in name.parts or "\0" in work:
            raise Unreadable("that isn't a name inside the library")
        try:
            return read_work(movement_files(self.folder / name), corrections)
        except OSError as error:
            raise Unreadable(error.strerror.lower())
        except correcting.Misfit as error:
            raise Unreadable(str(error))


def movement_files(path):
    if not path.is_dir():
        return [path]
    entries = visible_entries(path)
    if nested := [entry.name for entry in entries if os.path.isdir(entry) and holds_a_score(entry)]:
        raise Unreadable(as_text(f"its folder has scores in a subfolder: {', '.join(nested)}"))

    files = list(filter(is_score, entries))
    if not files:
        raise Unreadable("its folder has no MusicXML files")
    stems = Counter(file.stem for file in files)
    if doubled := [file.name for file in files if stems[file.stem] > 1]:
        raise Unreadable(as_text(f"its folder has scores whose names differ only in their endings: {', '.join(doubled)}"))
    return sorted(files, key=movement_order)


def visible_entries(folder):
    return sorted(entry for entry in folder.iterdir() if entry.name[0] != ".")


def is_score(file):
    return file.suffix.lower() in SCORE_SUFFIXES


def holds_a_score(subfolder):
    """Looks at any depth, and in each folder once, since links may form a loop."""
    waiting, seen = [subfolder], set()
    try:
        while waiting:
            entry = waiting.pop()
            if not os.path.isdir(entry):
                if is_score(entry):
                    return True
            elif identity(entry) not in seen:
                seen.add(identity(entry))
                waiting += visible_entries(entry)
    except OSError as error:
        raise Unreadable(as_text(f"{subfolder.name}: {error.strerror.lower()}"))
    return False


def identity(folder):
    status = folder.stat()
    return status.st_dev, status.st_ino


def movement_order(file):
    """Compares the numbers in names by value, so that movement 10 comes after movement 9."""
    runs = re.split(r"([0-9]+)", file.stem.casefold())
    return [int(run) if index % 2 else run for index, run in enumerate(runs)], file.name


def read_work(files, corrections):
    scores = correcting.correct_staves(map(read_score, files), corrections.staves)
    uncounted = correcting.correct_passages(chain.from_iterable(starmap(movements_in, scores)), corrections.passages)
    with misfits_first(scores, corrections.staves), misfits_first(uncounted, corrections.passages):
        return list(starmap(report_movement, uncounted))


@contextmanager
def misfits_first(step, corrections):
    """A correction that doesn't fit may have been meant to cure a refusal. So the step is run to its end, to find out."""
    try:
        yield
    except Unreadable:
        if corrections:
            for _ in step:
                pass
        raise


def read_score(file):
    with problems_in(file.name):
        return file, musicxml.read_staves(file)


def movements_in(file, staves, corrected_staves):
    with problems_in(file.name):
        assigned = assigning.assign(staves, corrected_staves)
    by_movement = movements.split(assigned)
    if len(by_movement) == 1:
        yield UncountedMovement(as_text(file.stem), file.name, by_movement[0])
        return
    for number, own_staves in enumerate(by_movement, 1):
        name = f"{file.stem} ({number})"
        yield UncountedMovement(as_text(name), name, own_staves)


def report_movement(movement, corrected_bars):
    with problems_in(movement.place):
        found = divisi.passages(movement.staves, corrected_bars)
        passages = [Passage(Section(section), first, last, *split) for section, first, last, split in found]
    return Movement(movement.name, list(map(report_staff, movement.staves)), passages)


@contextmanager
def problems_in(place):
    try:
        yield
    except musicxml.BadScore as error:
        raise Unreadable(as_text(f"{place}: {error}"))


def report_staff(staff):
    is_silent = divisi.is_silent(staff.bars)
    doubtful_for, may_name = ([] if is_silent else list(map(Section, each)) for each in [staff.doubtful_for, staff.may_name])
    return Staff(staff.name, list(map(Section, staff.sections)), is_silent, doubtful_for, may_name, staff.correction)


def as_text(name):
    """A file's name may not be UTF-8, and Stet's text has to be."""
    return name.encode(errors="replace").decode()
