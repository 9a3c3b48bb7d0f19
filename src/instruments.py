"""Tells which string sections read a staff, by its name in English, Italian, German or French."""
from typing import NamedTuple

import labels
import violins
from labels import LABEL
from names import name_words, named_families, players_in, terms_of
from vocabulary import (
    BASS_LINE, CONTINUO, DOUBLES_THE_BASS, FAMILY_NAMES, FAMILY_SOUNDS, KNOWN_DETAILS, KNOWN_NAMES, KNOWN_SOUNDS,
    LOOKALIKES, SECTIONS, SHARED_NAMES, SHARED_WORDS, SINGERS, SOLO, STRING_NAMES, WEAK_SOUNDS, WINDS_AND_VOICES, WITH, WITHOUT,
)
from words import has, without


class Guess(NamedTuple):
    """What a staff's names and sound say.

    `heading` is the name that the families go by. `names` may give the violins their number, outermost first.
    `left_out` has the families that are only in the group's share of the name that's shown.
    """

    families: list
    heading: str
    names: list
    left_out: tuple = ()


class Doubt(NamedTuple):
    """`sections` don't read a staff, though it may have their music. `named` are those that may be in its name."""

    sections: list
    named: list


# Which sections read a staff

def sections_of(staves):
    """Returns the names of the sections that read each staff. The staves are in score order."""
    return [staff.given_sections if staff.correction else guessed_sections(staff, guess) for staff, guess in zip(staves, guesses(staves))]


def guessed_sections(staff, guess):
    sections = [family for family in guess.families if family != "violin"]
    return violins.sections_of(staff, guess.names) + sections if "violin" in guess.families else sections


def guesses(staves):
    """Yields a guess for each staff, which may depend on the one for the staff above."""
    above, name_above = [], ""
    for staff in staves:
        guess = guess_for(staff, above, name_above)
        above, name_above = guess.families, name_words(staff.name)
        yield guess


def guess_for(staff, above, name_above):
    """A staff's own name comes first, then its groups' from the inside out, and then its sound."""
    name = name_words(staff.name)
    families = families_of(name, staff.sound, above, name_above)

    # "Vc." is short enough to pass for a label, so it's shown after its group's name. So is "V.C.", which isn't known.
    for label in reversed(staff.names[1:]):
        own = named_families(name_words(label))
        if own or len(families) > 1 and labels.may_be_an_abbreviation(name_words(label)):
            left_out = tuple(family for family in families if family not in own)
            return Guess([family for family in families if family in own], label, staff.names, left_out)

    if families and not named_families(name) and not has(name, SHARED_WORDS):  # Only its sound makes it a string staff.
        for at, group in reversed(list(enumerate(staff.groups))):
            if named := families_of(name_words(group), "", above, name_above):
                return Guess(named if len(named) == 1 else families, staff.names[0], [*staff.groups[at:], *staff.names])
    return Guess(families, staff.names[0], staff.names)


def families_of(name, sound, above, name_above):
    if has(name, SOLO) or sound.startswith(WINDS_AND_VOICES + WEAK_SOUNDS):
        return []
    words = " and ".join(term for term in players_in(name) if not only_resembles_a_string(term))
    found = named_families(words)
    for family, (pattern, neighbor) in SHARED_NAMES.items():
        # "Altos" below "Altos" is a further staff, and so is "Alto 2" below "Viola". A plain "Alto" there sings.
        is_further = family in above and (labels.marks_a_further_staff(words) or not has(name_above, FAMILY_NAMES[family]))
        if has(words, pattern) and (neighbor in {*above, *found} or is_further):
            found.add(family)
    if not found and not has(name, LOOKALIKES):
        found = {family for family in FAMILY_SOUNDS if sound == FAMILY_SOUNDS[family]}
    return [family for family in FAMILY_NAMES if family in found]


def only_resembles_a_string(term):
    """A bass's names may only give another instrument's size, as in "Contrabass Clarinet". A cello's can't."""
    return has(term, LOOKALIKES) and named_families(term) <= {"bass"}


# Which other sections it may be for

def doubts_of(staves, owners):
    """Returns each staff's doubt where it has notes. A weak sound may only be a template's, or another player's."""
    without_weak_sounds = [staff._replace(sound="") if staff.sound.startswith(WEAK_SOUNDS) else staff for staff in staves]
    return list(map(doubt_of, staves, guesses(without_weak_sounds), owners))


def doubt_of(staff, guess, readers):
    if staff.correction:
        return Doubt([], [])
    doubted, named = string_staff_doubt(guess) if readers else other_staff_doubt(staff, guess)
    others = [section for section in SECTIONS if section in doubted and section not in readers]
    return Doubt(others, [section for section in others if section in named])


def string_staff_doubt(guess):
    heading = name_words(guess.heading)
    shared = [pattern for family, (pattern, _) in SHARED_NAMES.items() if family in guess.families]
    own_names = "|".join([*(FAMILY_NAMES[family] for family in guess.families), *shared])
    unexplained = unexplained_terms(heading, own_names)
    if not unexplained:
        return Doubt(possible_sections([*guess.families, *guess.left_out], guess.names), [])

    # "Violoncelles et C.B." names somebody else, but "Violas (outside)" doesn't.
    names_another = any(term != heading and not has(term, f"{own_names}|{WITHOUT}") for term in unexplained)
    return Doubt(SECTIONS, SECTIONS if names_another else [])


def unexplained_terms(name, own_names):
    """Returns the terms of a name that have more in them than labels, known instruments and `own_names`."""
    def is_explained(term):
        rest = without(term, KNOWN_DETAILS) if is_known_instrument(term) else term
        rest = without(rest, "|".join([own_names, KNOWN_NAMES, LABEL]))
        # A letter is a label in "Viola b", but not in "Vc. C.B." or "Vc. e B.".
        return not rest or labels.is_letter(rest) and rest != term

    return [term for term in terms_of(labels.merge_letters(name), WITH) if not is_explained(term)]


def other_staff_doubt(staff, guess):
    if not (staff.sound.startswith(WEAK_SOUNDS) and (guess.families or guess.left_out) or may_be_strings(staff)):
        return Doubt([], [])
    terms = [term for term in terms_of(name_words(guess.heading), WITH) if not is_known_instrument(term) and not has(term, SOLO)]
    return Doubt(SECTIONS, possible_sections(named_families(" ".join(terms)).union(guess.families), guess.names))


def may_be_strings(staff):
    """Whether a staff that no section reads may have music for one."""
    name = name_words(staff.name)
    if has(name, CONTINUO):  # Its sound is that of only one of its players.
        return True

    unknown = " and ".join(term for term in terms_of(name, WITH) if not is_known_instrument(term))
    if has(unknown, STRING_NAMES) and has(name, SOLO):
        return True
    if staff.sound.startswith(WINDS_AND_VOICES):
        return False
    if staff.sound.startswith(KNOWN_SOUNDS) and not has(without(name, SINGERS), KNOWN_NAMES):
        return False  # In "Basso (Cembalo)", it would only be the cembalo's sound.
    if has(unknown, STRING_NAMES):
        return True
    if has(unknown, SHARED_WORDS):
        return not has(name, SINGERS)  # "Tenor & Bass" is a choir's staff.
    return not has(name, KNOWN_NAMES)


def is_known_instrument(term):
    """A term such as "Contrabass Clarinet" names no string, but "Tenor Viol" may."""
    if has(term, DOUBLES_THE_BASS) and has(term, BASS_LINE):
        return False
    return has(term, KNOWN_NAMES) and not has(term, r"viol\w*") and named_families(term) <= {"bass"}


def possible_sections(families, names):
    """Returns those families' sections, leaving out violins that the names' numbers can't stand for."""
    own = violins.possible_sections(names) if "violin" in families else []
    return own + [family for family in families if family != "violin"]
