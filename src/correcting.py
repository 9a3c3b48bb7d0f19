"""Fits the librarian's corrections to a work's scores.

Whether a correction fits depends on the whole work. So the work is only held in memory if it has some.
"""
import re

from divisi import Split, is_silent
from movements import chart_numbers

# The documents show each of these as U+FFFD, except that a table leaves out the invisible marks.
UNPRINTABLE = re.compile("[\0-\x1f\x7f-\x9f\u061c\u200e\u200f\u2028-\u202e\u2066-\u2069\U0010fe80-\U0010feff]")
INVISIBLE_MARK = re.compile("[\u061c\u200e\u200f]")


class Misfit(Exception):
    """The message says which correction doesn't fit, and why."""


def correct_staves(scores, corrections):
    """Returns the scores, with each corrected staff marked. A score is a file and its staves."""
    if not corrections:
        return scores
    scores = list(scores)
    for number, correction in enumerate(corrections, 1):
        matched = [(staves, at) for _, staves in scores for at in matching_staves(staves, correction)]
        if not matched:
            raise Misfit(f"staff correction {number}: {why_unmatched(correction)}")
        for staves, at in matched:
            if earlier := staves[at].correction:
                raise Misfit(f'staff correction {number}: "{correction.name}" is already matched by staff correction {earlier}')
            staves[at] = staves[at]._replace(correction=number, given_sections=[each.value for each in correction.sections])
    return scores


def matching_staves(staves, correction):
    named = [at for at, staff in enumerate(staves) if is_named(staff.name, correction.name)]
    if correction.nth is None:
        return named
    return named[correction.nth - 1:correction.nth] if len(named) > 1 else []


def why_unmatched(correction):
    if correction.nth is None:
        return f'no staff is named "{correction.name}"'
    return f'"nth" is {correction.nth}, but no file has {max(correction.nth, 2)} or more staves named "{correction.name}"'


def correct_passages(pieces, corrections):
    """Returns the pieces, with the splits of their corrected bars filled in."""
    if not corrections:
        return pieces
    pieces = list(pieces)
    for number, correction in enumerate(corrections, 1):
        try:
            correct_passage(pieces, correction, number)
        except Misfit as error:
            raise Misfit(f"passage correction {number}: {error}")
    return pieces


def correct_passage(pieces, correction, number):
    section = correction.section.value
    piece = next((piece for piece in pieces if is_named(piece.name, correction.movement)), None)
    if piece is None:
        raise Misfit(f'no movement is named "{correction.movement}"')

    numbers = chart_numbers(piece.staves, piece.owners)
    if (first := find_bar(numbers, correction.first_bar, 0)) is None:
        raise Misfit(f"{piece.name} has no bar {correction.first_bar}")
    if (last := find_bar(numbers, correction.last_bar, first)) is None:
        raise Misfit(f"{piece.name} has no bar {correction.last_bar} from bar {correction.first_bar} on")
    if all(is_silent(staff.bars[first:last + 1]) for staff, sections in zip(piece.staves, piece.owners) if section in sections):
        raise Misfit(f'the section "{section}" has no notes in those bars of {piece.name}')

    for at in range(first, last + 1):
        if earlier := piece.corrected.get((section, at)):
            raise Misfit(f"it shares bar {numbers[at]} of {piece.name} with passage correction {earlier.correction}")
        piece.corrected[section, at] = Split(correction.voices, correction.solos, number)


def find_bar(numbers, wanted, start):
    return next((at for at in range(start, len(numbers)) if is_named(numbers[at], wanted)), None)


def is_named(name, wanted):
    """The librarian may have copied the name from the score or from either document."""
    if name.isprintable():
        return name == wanted
    return wanted in (name, UNPRINTABLE.sub("\ufffd", name), UNPRINTABLE.sub("\ufffd", INVISIBLE_MARK.sub("", name)))
