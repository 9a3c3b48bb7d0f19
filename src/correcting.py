"""Fits the librarian's corrections to a work's scores.

Whether a correction fits depends on the whole work. So the work is only held in memory if it has some.
"""
import re

# The documents show each of these as U+FFFD.
UNPRINTABLE = re.compile("[\0-\x1f\x7f-\x9f\u061c\u200e\u200f\u2028-\u202e\u2066-\u2069\U0010fe80-\U0010feff]")


class Misfit(Exception):
    """The message says which correction doesn't fit, and why."""


def correct_staves(scores, corrections):
    """Returns the scores, with each corrected staff marked. A score is a file and its staves."""
    if not corrections:
        return scores
    scores = list(scores)
    for number, correction in enumerate(corrections, 1):
        matched = [(staves, at) for _, staves in scores for at in matching_staves(staves, correction)]
        if not matched:
            raise Misfit(f"staff correction {number}: {why_unmatched(correction)}")
        for staves, at in matched:
            if earlier := staves[at].correction:
                raise Misfit(f'staff correction {number}: "{correction.name}" is already matched by staff correction {earlier}')
            staves[at] = staves[at]._replace(correction=number, given_sections=[each.value for each in correction.sections])
    return scores


def matching_staves(staves, correction):
    named = [at for at, staff in enumerate(staves) if correction.name in (staff.name, as_shown(staff.name))]
    if correction.nth is None:
        return named
    return named[correction.nth - 1:correction.nth] if len(named) > 1 else []


def why_unmatched(correction):
    if correction.nth is None:
        return f'no staff is named "{correction.name}"'
    return f'"nth" is {correction.nth}, but no file has {max(correction.nth, 2)} or more staves named "{correction.name}"'


def as_shown(name):
    return UNPRINTABLE.sub("\ufffd", name)
