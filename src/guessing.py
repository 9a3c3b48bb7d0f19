"""Guesses which string sections read a staff, from its names, its sound and the staff above it."""
from typing import NamedTuple

import labels
import violins
from names import name_words, named_families, players_in
from vocabulary import FAMILY_NAMES, FAMILY_SOUNDS, LOOKALIKES, SHARED_NAMES, SHARED_WORDS, SOLO, WEAK_SOUNDS, WINDS_AND_VOICES
from words import has


class Guess(NamedTuple):
    """What a staff's names and sound say.

    `heading` is the name that the families go by. `names` may give the violins their number, outermost first.
    `left_out` has the families that are only in the group's share of the name that's shown.
    """

    families: list
    heading: str
    names: list
    left_out: tuple = ()


def sections_of(staff, guess):
    sections = [family for family in guess.families if family != "violin"]
    return violins.sections_of(staff, guess.names) + sections if "violin" in guess.families else sections


def guesses(staves):
    """Yields two guesses for each staff. The first gives its sections, and the second its doubts.

    The second is made as if no staff had a weak sound. So it may also differ for the staves below one that has.
    """
    guess = without_weak_sounds = Guess(families=[], heading="", names=[])
    name_above = ""
    for staff in staves:
        is_weak = staff.sound.startswith(WEAK_SOUNDS)
        may_differ = is_weak or guess.families != without_weak_sounds.families
        guess = guess_for(staff, guess.families, name_above)
        if may_differ:
            without_weak_sounds = guess_for(staff._replace(sound="") if is_weak else staff, without_weak_sounds.families, name_above)
        else:
            without_weak_sounds = guess
        yield guess, without_weak_sounds
        name_above = name_words(staff.name)


def guess_for(staff, above, name_above):
    """A staff's own name comes first, then its groups' from the inside out, and then its sound.

    `above` has the families of the staff above, and `name_above` the words of its name.
    """
    name = name_words(staff.name)
    families = families_of(name, staff.sound, above, name_above)

    # "Vc." is short enough to pass for a label, so it's shown after its group's name. So is "V.C.", which isn't known.
    for label in reversed(staff.names[1:]):
        own = named_families(name_words(label))
        if own or len(families) > 1 and labels.may_be_an_abbreviation(name_words(label)):
            left_out = tuple(family for family in families if family not in own)
            return Guess([family for family in families if family in own], label, staff.names, left_out)

    if families and not named_families(name) and not has(name, SHARED_WORDS):  # Only its sound makes it a string staff.
        for at, group in reversed(list(enumerate(staff.groups))):
            if named := families_of(name_words(group), "", above, name_above):
                return Guess(named if len(named) == 1 else families, staff.names[0], [*staff.groups[at:], *staff.names])
    return Guess(families, staff.names[0], staff.names)


def families_of(name, sound, above, name_above):
    if has(name, SOLO) or sound.startswith(WINDS_AND_VOICES + WEAK_SOUNDS):
        return []
    words = " and ".join(term for term in players_in(name) if not only_resembles_a_string(term))
    found = named_families(words)
    for family, (pattern, neighbor) in SHARED_NAMES.items():
        # "Altos" below "Altos" is a further staff, and so is "Alto 2" below "Viola". A plain "Alto" there sings.
        is_further = family in above and (labels.marks_a_further_staff(words) or not has(name_above, FAMILY_NAMES[family]))
        if has(words, pattern) and (neighbor in {*above, *found} or is_further):
            found.add(family)
    if not found and not has(name, LOOKALIKES):
        found = {family for family in FAMILY_SOUNDS if sound == FAMILY_SOUNDS[family]}
    return [family for family in FAMILY_NAMES if family in found]


def only_resembles_a_string(term):
    """Whether a term gives the staff to no section. In "Contrabass Clarinet", the bass's name is only a size.

    A cello's name is never a size. Whether such a term still raises a doubt is for `doubts.is_known_instrument`.
    """
    return has(term, LOOKALIKES) and named_families(term) <= {"bass"}
