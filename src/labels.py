"""The rules for labels, such as "II", "b", "div." or "3. Pult", which only tell a section's staves apart.

No one pattern fits every rule. "1" is a label, but it isn't a further staff's, and "div." is too long to be a bare one.
"""
import re

from vocabulary import DIVIDE, VIOLIN
from words import has

DIV_LABEL = rf"({DIVIDE})( (a|in|en) [0-9]+)?"
DESK = r"desks?|stands?|pulte?|leggio?|pupitres?"

# These raise no doubt, wherever they stand in a name. A letter has to stand beside something: see `is_letter`.
LABEL = (
    rf"[0-9]+|(i|[ivx]{{2,4}})[a-h]?|{DIV_LABEL}|{DESK}"
    r"|first|seconds?|third|(prim|second|terz)[aeio]|erste|zweite|dritte|premiers?"
)


# On a name as the score has it

BARE_LABEL = re.compile(r"\W*([0-9]*|[ivx]+)\W*[a-z]?\W*", re.IGNORECASE)
OWN_LABEL_JOINT = re.compile(rf"\b(i)[. ]*[/,] *(?=[0-9])(?!.*\b({VIOLIN})\b)|, *(?=(?-i:[a-z])$)", re.IGNORECASE)


def is_bare(name):
    """A name such as "II" or "b" only means something after its group's. "Vc." and "Va." are short enough to pass too."""
    return BARE_LABEL.fullmatch(name)


def attach_own_label(name):
    """A slash or a comma usually means "and". In "Violin I/2" or "Viola, b" it only sets off the staff's own label."""
    return OWN_LABEL_JOINT.sub(r"\1 ", name)


# On a name's plain words

def may_be_an_abbreviation(words):
    """A bare label such as "V.C." may be short for an instrument, though it isn't a known name. "VI" is a number."""
    return re.fullmatch("v ?[a-hj-z]", words)


def marks_a_further_staff(words):
    """Whether a label says that a staff isn't its section's first, as in "Alto 2"."""
    return has(words, r"[2-9]|ii|iii|iv|b|div\w*")


def is_letter(words):
    """One letter beside a name is a label, as in "Viola b"."""
    return re.fullmatch("[a-z]", words)


def merge_letters(words):
    """A run of letters from "a", as in "Viola a & b", is one label."""
    return re.sub(r"\b(i*a)(( and)? [b-h]\b)+", r"\1", words)
