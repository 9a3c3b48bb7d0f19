"""Tells which string sections read a staff, by its name in English, Italian, German or French."""
import re
from typing import NamedTuple

import labels
from labels import DESK, DIV_LABEL, LABEL
from musicxml import BadScore
from vocabulary import (
    AND, BASS_LINE, CONTINUO, DOUBLES_THE_BASS, FAMILY_NAMES, FAMILY_SOUNDS, KNOWN_DETAILS, KNOWN_NAMES, KNOWN_SOUNDS,
    LOOKALIKES, SECTIONS, SHARED_NAMES, SHARED_WORDS, SINGERS, SOLO, STRING_NAMES, VIOLIN, WEAK_SOUNDS, WINDS_AND_VOICES, WITH, WITHOUT,
)
from words import has, plain_words, without

FIRST = r"(1|i|first|prim[oi]|erste|premiers?)( ?[a-h]| st)?"
SECOND = r"(2|ii|seconds?|second[oi]|zweite)( ?[a-h]| nd)?"
VIOLIN_NUMBERS = {"violin1": FIRST, "violin2": SECOND}
NUMBER = rf"{FIRST}|{SECOND}|[0-9]+|iii|iv"

# The place between the two words of "Solocello" or "Cellosolo". It makes "solo" of "soloist" too.
SOLO_JOINT = re.compile(r"(?<=\bsolo)\B|\B(?=sol[oi]\b)", re.IGNORECASE)

BRACKETS = re.compile(r"[(\[][^()\[\]]*[)\]]")

# The end of "1st", "1ers", "1mo" or "1º". That of "2e" or "2a" passes as a label.
ORDINAL_ENDING = re.compile(r"[ºª]|(?<=[0-9])(st|nds?|rd|th|[md]?[oi]|ds?|[eè]?re?s?|[eè]?mes?|es|ten?)\b", re.IGNORECASE)


class Guess(NamedTuple):
    """What a staff's names and sound say.

    `heading` is the name that the families go by. `names` may give the violins their number, outermost first.
    `left_out` has the families that are only in the group's share of the name that's shown.
    """

    families: list
    heading: str
    names: list
    left_out: tuple = ()


class Doubt(NamedTuple):
    """`sections` don't read a staff, though it may have their music. `named` are those that may be in its name."""

    sections: list
    named: list


# Which sections read a staff

def sections_of(staves):
    """Returns the names of the sections that read each staff. The staves are in score order."""
    return [staff.given_sections if staff.correction else guessed_sections(staff, guess) for staff, guess in zip(staves, guesses(staves))]


def guessed_sections(staff, guess):
    sections = [family for family in guess.families if family != "violin"]
    return violin_sections(staff, guess.names) + sections if "violin" in guess.families else sections


def guesses(staves):
    """Yields a guess for each staff, which may depend on the one for the staff above."""
    above, name_above = [], ""
    for staff in staves:
        guess = guess_for(staff, above, name_above)
        above, name_above = guess.families, name_words(staff.name)
        yield guess


def guess_for(staff, above, name_above):
    """A staff's own name comes first, then its groups' from the inside out, and then its sound."""
    name = name_words(staff.name)
    families = families_of(name, staff.sound, above, name_above)

    # "Vc." is short enough to pass for a label, so it's shown after its group's name. So is "V.C.", which isn't known.
    for label in reversed(staff.names[1:]):
        own = named_families(name_words(label))
        if own or len(families) > 1 and labels.may_be_an_abbreviation(name_words(label)):
            left_out = tuple(family for family in families if family not in own)
            return Guess([family for family in families if family in own], label, staff.names, left_out)

    if families and not named_families(name) and not has(name, SHARED_WORDS):  # Only its sound makes it a string staff.
        for at, group in reversed(list(enumerate(staff.groups))):
            if named := families_of(name_words(group), "", above, name_above):
                return Guess(named if len(named) == 1 else families, staff.names[0], [*staff.groups[at:], *staff.names])
    return Guess(families, staff.names[0], staff.names)


def families_of(name, sound, above, name_above):
    if has(name, SOLO) or sound.startswith(WINDS_AND_VOICES + WEAK_SOUNDS):
        return []
    words = " and ".join(piece for piece in players_in(name) if not is_other_instrument(piece))
    found = named_families(words)
    for family, (pattern, neighbor) in SHARED_NAMES.items():
        # "Altos" below "Altos" is a further staff, and so is "Alto 2" below "Viola". A plain "Alto" there sings.
        is_further = family in above and (labels.marks_a_further_staff(words) or not has(name_above, FAMILY_NAMES[family]))
        if has(words, pattern) and (neighbor in {*above, *found} or is_further):
            found.add(family)
    if not found and not has(name, LOOKALIKES):
        found = {family for family in FAMILY_SOUNDS if sound == FAMILY_SOUNDS[family]}
    return [family for family in FAMILY_NAMES if family in found]


def named_families(words):
    return {family for family, pattern in FAMILY_NAMES.items() if has(words, pattern)}


def is_other_instrument(words):
    """A bass's names may only give another instrument's size, as in "Contrabass Clarinet". A cello's can't."""
    return has(words, LOOKALIKES) and not any(has(words, FAMILY_NAMES[family]) for family in ["violin", "viola", "cello"])


# Telling the first violins from the seconds

def violin_sections(staff, names):
    """The outermost name with a number decides. If it's for both sections, the next may pick one."""
    if has(name_words(staff.name), LOOKALIKES):  # A number might be that instrument's.
        raise BadScore(f'the staff "{staff.name}" names violins and another instrument, so it has to be named for one of them')
    outer, inner, *_ = [*numbered_names(names), "", ""]
    is_for_both = len(possible_violins(outer)) == 2 and not has(numbered_words(outer), "ii? [12]")
    if sections := is_for_both and numbered_violins(inner) or numbered_violins(outer):
        return sections
    raise BadScore(f'the staff "{staff.name}" has to be named as Violin I, Violin II or a solo')


def numbered_names(names):
    return [name for name in names if has(numbered_words(name), NUMBER)]


def numbered_violins(name):
    """The first of the violins' numbers decides, since "Violin I 2" is a staff of the first violins. "I & II" and "I-II" are both."""
    words = numbered_words(name)
    rest = from_number(words)
    if re.match(rf"{FIRST} and {SECOND}\b(?! ({DESK})\b)|i ii\b", rest):
        return list(VIOLIN_NUMBERS)
    # These need a real "and", since "Violin II/1" and "1st Violins, 2" each have one section's own number.
    if re.match(rf"({SECOND}( ({VIOLIN}))? and {FIRST}|{FIRST} ({VIOLIN}) and {SECOND})\b", rest) and not re.search("[/,]", name):
        return list(VIOLIN_NUMBERS)
    if not re.match(rf"({FIRST}|{SECOND})\b", rest):
        return []

    # In "1st Violins & 2nd Violins", each piece has its own.
    numbers = [rest, *(from_number(piece) for piece in pieces_of(words) if has(piece, VIOLIN))]
    return [section for section, pattern in VIOLIN_NUMBERS.items() if any(re.match(rf"{pattern}\b", each) for each in numbers)]


def possible_violins(name):
    """Returns the sections that any number in a name may stand for. The one in "2 Violini" may count them."""
    is_count = re.match(r"2 \w\w", name)
    return [section for section, pattern in VIOLIN_NUMBERS.items() if is_count or has(numbered_words(name), pattern)]


def numbered_words(name):
    """Leaves out the numbers that can't be a violin section's. A piece that's another instrument's leaves a gap."""
    def is_anothers(piece):
        return not has(piece, VIOLIN) and (named_families(piece) or has(piece, KNOWN_NAMES))

    return " and ".join("-" if is_anothers(piece) else without(piece, DIV_LABEL) for piece in players_in(name_words(name)))


def from_number(words):
    """Returns the words from the violins' number on. That's the first one, except in a name such as "Orch. I Violin II"."""
    places = [
        rf"^(?=(?>({NUMBER}|and) )+({VIOLIN})\b)",  # "1. Violine 2"
        rf"\b({VIOLIN}) (?=({NUMBER})\b)",  # "Orch. I Violin II"
        rf"\b(?=({NUMBER})( and ({NUMBER}))? ({VIOLIN})\b)",  # "Orch. I 2nd Violins"
        rf"^[^-]*?\b(?=({NUMBER})\b)",  # Any other, before the first gap.
    ]
    return next((words[found.end():] for place in places if (found := re.search(place, words))), "")


# Which other sections it may be for

def doubts_of(staves, owners):
    """Returns each staff's doubt where it has notes. A weak sound may only be a template's, or another player's."""
    without_weak_sounds = [staff._replace(sound="") if staff.sound.startswith(WEAK_SOUNDS) else staff for staff in staves]
    return list(map(doubt_of, staves, guesses(without_weak_sounds), owners))


def doubt_of(staff, guess, readers):
    if staff.correction:
        return Doubt([], [])
    doubted, named = string_staff_doubt(guess) if readers else other_staff_doubt(staff, guess)
    others = [section for section in SECTIONS if section in doubted and section not in readers]
    return Doubt(others, [section for section in others if section in named])


def string_staff_doubt(guess):
    heading = name_words(guess.heading)
    shared = [pattern for family, (pattern, _) in SHARED_NAMES.items() if family in guess.families]
    own_names = "|".join([*(FAMILY_NAMES[family] for family in guess.families), *shared])
    unexplained = unexplained_pieces(heading, own_names)
    if not unexplained:
        return Doubt(possible_sections([*guess.families, *guess.left_out], guess.names), [])

    # "Violoncelles et C.B." names somebody else, but "Violas (outside)" doesn't.
    names_another = any(piece != heading and not has(piece, f"{own_names}|{WITHOUT}") for piece in unexplained)
    return Doubt(SECTIONS, SECTIONS if names_another else [])


def unexplained_pieces(name, own_names):
    """Returns the pieces of a name that have more in them than labels, known instruments and `own_names`."""
    def is_explained(piece):
        rest = without(piece, KNOWN_DETAILS) if is_known_instrument(piece) else piece
        rest = without(rest, "|".join([own_names, KNOWN_NAMES, LABEL]))
        # A letter is a label in "Viola b", but not in "Vc. C.B." or "Vc. e B.".
        return not rest or labels.is_letter(rest) and rest != piece

    return [piece for piece in pieces_of(labels.merge_letters(name), WITH) if not is_explained(piece)]


def other_staff_doubt(staff, guess):
    if not (staff.sound.startswith(WEAK_SOUNDS) and (guess.families or guess.left_out) or may_be_strings(staff)):
        return Doubt([], [])
    pieces = [piece for piece in pieces_of(name_words(guess.heading), WITH) if not is_known_instrument(piece) and not has(piece, SOLO)]
    return Doubt(SECTIONS, possible_sections(named_families(" ".join(pieces)).union(guess.families), guess.names))


def may_be_strings(staff):
    """Whether a staff that no section reads may have music for one."""
    name = name_words(staff.name)
    if has(name, CONTINUO):  # Its sound is that of only one of its players.
        return True

    unknown = " and ".join(piece for piece in pieces_of(name, WITH) if not is_known_instrument(piece))
    if has(unknown, STRING_NAMES) and has(name, SOLO):
        return True
    if staff.sound.startswith(WINDS_AND_VOICES):
        return False
    if staff.sound.startswith(KNOWN_SOUNDS) and not has(without(name, SINGERS), KNOWN_NAMES):
        return False  # In "Basso (Cembalo)", it would only be the cembalo's sound.
    if has(unknown, STRING_NAMES):
        return True
    if has(unknown, SHARED_WORDS):
        return not has(name, SINGERS)  # "Tenor & Bass" is a choir's staff.
    return not has(name, KNOWN_NAMES)


def is_known_instrument(piece):
    """A piece such as "Contrabass Clarinet" names no string, but "Tenor Viol" may."""
    if has(piece, DOUBLES_THE_BASS) and has(piece, BASS_LINE):
        return False
    return has(piece, KNOWN_NAMES) and not has(piece, r"viol\w*") and named_families(piece) <= {"bass"}


def possible_sections(families, names):
    """Returns those families' sections, leaving out violins that the names' numbers can't stand for."""
    outer, *_ = [*numbered_names(names), ""]
    violins = possible_violins(outer) or list(VIOLIN_NUMBERS)
    return (violins if "violin" in families else []) + [family for family in families if family != "violin"]


# Taking a name apart

def name_words(name):
    """Returns a name's plain words. "Bassi (Fagotti)" names two things, but "Clarinet (Contrabass)" only one."""
    name = SOLO_JOINT.sub(" ", name)
    name = BRACKETS.sub(lambda found: f"&{found[0]}&" if has(plain_words(found[0]), KNOWN_NAMES) else found[0], name)
    return plain_words(ORDINAL_ENDING.sub("", labels.attach_own_label(name)))


def pieces_of(words, *more_joints):
    """Splits a name at each "and"."""
    joints = "|".join([AND, *more_joints])
    return [piece.strip() for piece in re.split(rf"\b(?:{joints})\b", words) if piece.strip()]


def players_in(words):
    """Returns a name's pieces, but not who they rule out, as in "Violoncelli senza Bassi"."""
    return [without(piece, rf"({WITHOUT}) (\w+ ){{0,2}}({STRING_NAMES}|{SHARED_WORDS})\b.*") for piece in pieces_of(words)]
