"""Takes a staff's name apart, into plain words and then into terms. "Vc. e Fagotto" has two terms."""
import re

import labels
from vocabulary import AND, FAMILY_NAMES, KNOWN_NAMES, SHARED_WORDS, STRING_NAMES, WITHOUT
from words import has, plain_words, without

# The place between the two words of "Solocello" or "Cellosolo". It makes "solo" of "soloist" too.
SOLO_JOINT = re.compile(r"(?<=\bsolo)\B|\B(?=sol[oi]\b)", re.IGNORECASE)

BRACKETS = re.compile(r"[(\[][^()\[\]]*[)\]]")

# The end of "1st", "1ers", "1mo" or "1º". That of "2e" or "2a" passes as a label.
ORDINAL_ENDING = re.compile(r"[ºª]|(?<=[0-9])(st|nds?|rd|th|[md]?[oi]|ds?|[eè]?re?s?|[eè]?mes?|es|ten?)\b", re.IGNORECASE)


def name_words(name):
    """Returns a name's plain words. "Bassi (Fagotti)" names two things, but "Clarinet (Contrabass)" only one."""
    name = SOLO_JOINT.sub(" ", name)
    name = BRACKETS.sub(lambda found: f"&{found[0]}&" if has(plain_words(found[0]), KNOWN_NAMES) else found[0], name)
    return plain_words(ORDINAL_ENDING.sub("", labels.attach_own_label(name)))


def terms_of(words, *more_joints):
    """Splits a name at each "and"."""
    joints = "|".join([AND, *more_joints])
    return [term.strip() for term in re.split(rf"\b(?:{joints})\b", words) if term.strip()]


def players_in(words):
    """Returns a name's terms, but not who they rule out, as in "Violoncelli senza Bassi"."""
    return [without(term, rf"({WITHOUT}) (\w+ ){{0,2}}({STRING_NAMES}|{SHARED_WORDS})\b.*") for term in terms_of(words)]


def named_families(words):
    return {family for family, pattern in FAMILY_NAMES.items() if has(words, pattern)}
