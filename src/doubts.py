"""Tells which sections may have music on a staff that they don't read."""
from typing import NamedTuple

import labels
import violins
from names import name_words, named_families, terms_of
from vocabulary import (
    BASS_LINE, CONTINUO, DOUBLES_THE_BASS, FAMILY_NAMES, KNOWN_DETAILS, KNOWN_NAMES, KNOWN_SOUNDS, SECTIONS, SHARED_NAMES,
    SHARED_WORDS, SINGERS, SOLO, STRING_NAMES, VIOL, WEAK_SOUNDS, WINDS_AND_VOICES, WITH, WITHOUT,
)
from words import has, without


class Doubt(NamedTuple):
    """A staff is `doubtful_for` the sections that may have music on it. `may_name` has those that may be in its name."""

    doubtful_for: list
    may_name: list


def doubt_of(staff, guess, sections):
    """`sections` are those that read the staff, so they're in no doubt about it."""
    doubtful_for, may_name = string_staff_doubt(guess) if sections else other_staff_doubt(staff, guess)
    others = [section for section in SECTIONS if section in doubtful_for and section not in sections]
    return Doubt(others, [section for section in others if section in may_name])


def string_staff_doubt(guess):
    """A staff that some section reads is doubtful for all the others, unless its name is understood in full."""
    heading = name_words(guess.heading)
    shared = [pattern for family, (pattern, _) in SHARED_NAMES.items() if family in guess.families]
    own_names = "|".join([*(FAMILY_NAMES[family] for family in guess.families), *shared])
    unexplained = unexplained_terms(heading, own_names)
    if not unexplained:
        return Doubt(possible_sections([*guess.families, *guess.left_out], guess.names), [])

    # "Violoncelles et C.B." names somebody else, but "Violas (outside)" doesn't.
    names_another = any(term != heading and not has(term, f"{own_names}|{WITHOUT}") for term in unexplained)
    return Doubt(SECTIONS, SECTIONS if names_another else [])


def unexplained_terms(name, own_names):
    """Returns the terms of a name that have more in them than labels, known instruments and `own_names`."""
    def is_explained(term):
        rest = without(term, KNOWN_DETAILS) if is_known_instrument(term) else term
        rest = without(rest, "|".join([own_names, KNOWN_NAMES, labels.LABEL]))
        # A letter is a label in "Viola b", but not in "Vc. C.B." or "Vc. e B.".
        return not rest or labels.is_letter(rest) and rest != term

    return [term for term in terms_of(labels.merge_letters(name), WITH) if not is_explained(term)]


def other_staff_doubt(staff, guess):
    """A staff that no section reads is doubtful for all of them or for none."""
    is_kept_out_by_its_sound = staff.sound.startswith(WEAK_SOUNDS) and (guess.families or guess.left_out)
    if not (is_kept_out_by_its_sound or may_be_strings(staff)):
        return Doubt([], [])
    terms = [term for term in terms_of(name_words(guess.heading), WITH) if not is_known_instrument(term) and not has(term, SOLO)]
    return Doubt(SECTIONS, possible_sections(named_families(" ".join(terms)).union(guess.families), guess.names))


def may_be_strings(staff):
    """Whether a staff that no section reads may have music for one."""
    name = name_words(staff.name)
    if has(name, CONTINUO):  # Its sound is that of only one of its players.
        return True

    unknown = " and ".join(term for term in terms_of(name, WITH) if not is_known_instrument(term))
    if has(unknown, STRING_NAMES) and has(name, SOLO):
        return True
    if staff.sound.startswith(WINDS_AND_VOICES):
        return False
    if staff.sound.startswith(KNOWN_SOUNDS) and not has(without(name, SINGERS), KNOWN_NAMES):
        return False  # In "Basso (Cembalo)", it would only be the cembalo's sound.
    if has(unknown, STRING_NAMES):
        return True
    if has(unknown, SHARED_WORDS):
        return not has(name, SINGERS)  # "Tenor & Bass" is a choir's staff.
    return not has(name, KNOWN_NAMES)


def is_known_instrument(term):
    """Whether a term is sure to name no string, and so raises no doubt. "Contrabass Clarinet" is, but "Tenor Viol" isn't."""
    if has(term, DOUBLES_THE_BASS) and has(term, BASS_LINE):
        return False
    return has(term, KNOWN_NAMES) and not has(term, VIOL) and named_families(term) <= {"bass"}


def possible_sections(families, names):
    """Returns those families' sections, leaving out violins that the names' numbers can't stand for."""
    own = violins.possible_sections(names) if "violin" in families else []
    return own + [family for family in families if family != "violin"]
