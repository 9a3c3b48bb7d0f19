"""Fits the librarian's corrections to a work's scores.

A work may be too large to hold in memory, so each step passes on a file or a movement at a time. Whether
a correction fits depends on the whole work, so a step only reports that after its last one.
"""
import re
from itertools import starmap

from assigning import AssignedStaff
from divisi import Split, is_silent
from movements import chart_numbers

# The documents show each of these as U+FFFD, except that a table leaves out the invisible marks.
UNPRINTABLE = re.compile("[\0-\x1f\x7f-\x9f\u061c\u200e\u200f\u2028-\u202e\u2066-\u2069\U0010fe80-\U0010feff]")
INVISIBLE_MARK = re.compile("[\u061c\u200e\u200f]")


class Misfit(Exception):
    """The message says why a correction doesn't fit. `refuse_first` adds which one it is."""


def correct_staves(scores, corrections):
    """A score is a file and its staves. Yields those, and the staves that the corrections assign, by their index."""
    unmatched, clashes = {number: why_unmatched(each) for number, each in enumerate(corrections, 1)}, {}

    def correct(file, staves):
        corrected = {}
        for number, correction in enumerate(corrections, 1):
            for at in matching_staves(staves, correction):
                unmatched.pop(number, None)
                if earlier := corrected.get(at):
                    clashes.setdefault(number, f'"{correction.name}" is already matched by staff correction {earlier.correction}')
                else:
                    corrected[at] = corrected_staff(staves[at], correction, number)
        return file, staves, corrected

    yield from starmap(correct, scores)
    refuse_first("staff", unmatched | clashes)


def corrected_staff(staff, correction, number):
    sections = [section.value for section in correction.sections]
    return AssignedStaff(staff.name, staff.bars, sections, doubtful_for=[], may_name=[], correction=number)


def matching_staves(staves, correction):
    named = [at for at, staff in enumerate(staves) if is_named(staff.name, correction.name)]
    if correction.nth is None:
        return named
    return named[correction.nth - 1:correction.nth] if len(named) > 1 else []


def why_unmatched(correction):
    if correction.nth is None:
        return f'no staff is named "{correction.name}"'
    return f'"nth" is {correction.nth}, but no file has {max(correction.nth, 2)} or more staves named "{correction.name}"'


def correct_passages(movements, corrections):
    """Yields each movement, and the splits that the corrections give it, by section and index of the bar."""
    waiting, faults = dict(enumerate(corrections, 1)), {}

    def correct(movement):
        corrected = {}
        for number in [number for number, each in waiting.items() if is_named(movement.name, each.movement)]:
            try:
                corrected |= corrected_bars(movement, waiting.pop(number), number, corrected)
            except Misfit as fault:
                faults[number] = str(fault)
        return movement, corrected

    yield from map(correct, movements)
    refuse_first("passage", faults | {number: f'no movement is named "{each.movement}"' for number, each in waiting.items()})


def corrected_bars(movement, correction, number, earlier):
    """Returns the splits that one correction gives. `earlier` has those of the corrections before it."""
    section, numbers = correction.section.value, chart_numbers(movement.staves)
    if (first := find_bar(numbers, correction.first_bar, 0)) is None:
        raise Misfit(f"{movement.name} has no bar {correction.first_bar}")
    if (last := find_bar(numbers, correction.last_bar, first)) is None:
        raise Misfit(f"{movement.name} has no bar {correction.last_bar} from bar {correction.first_bar} on")
    if all(is_silent(staff.bars[first:last + 1]) for staff in movement.staves if section in staff.sections):
        raise Misfit(f'the section "{section}" has no notes in those bars of {movement.name}')

    bars = range(first, last + 1)
    for at in bars:
        if split := earlier.get((section, at)):
            raise Misfit(f"it shares bar {numbers[at]} of {movement.name} with passage correction {split.correction}")
    return {(section, at): Split(correction.voices, correction.solos, number) for at in bars}


def refuse_first(kind, faults):
    if faults:
        raise Misfit(f"{kind} correction {min(faults)}: {faults[min(faults)]}")


def find_bar(numbers, wanted, start):
    return next((at for at in range(start, len(numbers)) if is_named(numbers[at], wanted)), None)


def is_named(name, wanted):
    """The librarian may have copied the name from the score or from either document."""
    if name.isprintable():
        return name == wanted
    return wanted in (name, UNPRINTABLE.sub("\ufffd", name), UNPRINTABLE.sub("\ufffd", INVISIBLE_MARK.sub("", name)))
