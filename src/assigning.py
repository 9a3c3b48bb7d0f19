"""Decides whose each staff is. Start here to follow how a name is read.

guessing.py finds the sections that read a staff, with violins.py for the violins' numbers, and doubts.py finds the
others that may have music on it. They get their words from vocabulary.py, labels.py and names.py.
"""
from typing import NamedTuple

import doubts
import guessing


class AssignedStaff(NamedTuple):
    """A staff and whose it is. The fields mean the same as those of Staff in library.stet.

    `doubtful_for` and `may_name` only count in a movement where the staff has notes.
    """

    name: str
    bars: list
    sections: list
    doubtful_for: list
    may_name: list
    correction: int | None = None


def assign(staves, corrected):
    """The staves are in score order. `corrected` has those that a correction has already assigned, by their index.

    Every staff gets a guess, so that a correction changes nothing for the staff below.
    """
    guessed = enumerate(zip(staves, guessing.guesses(staves)))
    return [corrected.get(at) or assign_by_name(staff, *guesses) for at, (staff, guesses) in guessed]


def assign_by_name(staff, guess, without_weak_sounds):
    sections = guessing.sections_of(staff, guess)
    return AssignedStaff(staff.name, staff.bars, sections, *doubts.doubt_of(staff, without_weak_sounds, sections))
