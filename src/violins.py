"""Tells the first violins from the seconds, by the numbers in a staff's names. Those are listed outermost first."""
import re

from labels import DESK, DIV_LABEL
from musicxml import BadScore
from names import name_words, named_families, players_in, terms_of
from vocabulary import KNOWN_NAMES, LOOKALIKES, VIOLIN
from words import has, without

FIRST = r"(1|i|first|prim[oi]|erste|premiers?)( ?[a-h]| st)?"
SECOND = r"(2|ii|seconds?|second[oi]|zweite)( ?[a-h]| nd)?"
NUMBERS = {"violin1": FIRST, "violin2": SECOND}
BOTH = list(NUMBERS)
ANY_NUMBER = rf"{FIRST}|{SECOND}|[0-9]+|iii|iv"

# "Violin I 2" has a section's number and then a staff's.
SECTION_THEN_STAFF = r"ii? [12]"

# "2 Violini" may count the violins.
COUNT_OF_TWO = r"2 \w\w"

# "I & II" or "I-II", but not "1, 2nd desk".
BOTH_IN_ORDER = rf"{FIRST} and {SECOND}\b(?! ({DESK})\b)|i ii\b"

# "II & I" or "1st Violins & 2nd". A slash or a comma won't do here, since "Violin II/1" is the seconds' first staff.
BOTH_WITH_A_REAL_AND = rf"({SECOND}( ({VIOLIN}))? and {FIRST}|{FIRST} ({VIOLIN}) and {SECOND})\b"

# Each of these ends where the violins' number begins.
AT_THE_START = rf"^(?=(?>({ANY_NUMBER}|and) )+({VIOLIN})\b)"  # "1. Violine 2"
AFTER_THE_WORD = rf"\b({VIOLIN}) (?=({ANY_NUMBER})\b)"  # "Orch. I Violin II"
BEFORE_THE_WORD = rf"\b(?=({ANY_NUMBER})( and ({ANY_NUMBER}))? ({VIOLIN})\b)"  # "Orch. I 2nd Violins"
ANYWHERE = rf"\b(?=({ANY_NUMBER})\b)"  # "Violini (con sord.) II"


def sections_of(staff, names):
    """The outermost name with a number decides. If it's for both sections, the next may pick one."""
    if has(name_words(staff.name), LOOKALIKES):  # A number might be that instrument's.
        raise BadScore(f'the staff "{staff.name}" names violins and another instrument, so it has to be named for one of them')
    outer, inner, *_ = [*numbered_names(names), "", ""]
    if sections := is_for_both(outer) and sections_by_number(inner) or sections_by_number(outer):
        return sections
    raise BadScore(f'the staff "{staff.name}" has to be named as Violin I, Violin II or a solo')


def possible_sections(names):
    """Returns the sections that the outermost name with a number may stand for, or else both."""
    outer, *_ = [*numbered_names(names), ""]
    return sections_by_any_number(outer) or BOTH


def numbered_names(names):
    return [name for name in names if has_in_phrases(violin_phrases(name), ANY_NUMBER)]


def is_for_both(name):
    return sections_by_any_number(name) == BOTH and not has_in_phrases(violin_phrases(name), SECTION_THEN_STAFF)


def sections_by_any_number(name):
    if re.match(COUNT_OF_TWO, name):
        return BOTH
    phrases = violin_phrases(name)
    return [section for section, number in NUMBERS.items() if has_in_phrases(phrases, number)]


def sections_by_number(name):
    """The first of the violins' numbers decides, unless it's joined to the other section's."""
    phrases = violin_phrases(name)
    rest = from_number(*phrases)
    if re.match(BOTH_IN_ORDER, rest) or re.match(BOTH_WITH_A_REAL_AND, rest) and not re.search("[/,]", name):
        return BOTH
    if not re.match(rf"({FIRST}|{SECOND})\b", rest):
        return []

    # In "1st Violins & 2nd Violins", each term has its own.
    rests = [rest, *(from_number(term) for phrase in phrases for term in terms_of(phrase) if has(term, VIOLIN))]
    return [section for section, number in NUMBERS.items() if any(re.match(rf"{number}\b", each) for each in rests)]


def violin_phrases(name):
    """Returns the words before, between and after the terms that are other instruments', with no "div. a 2".

    That leaves only the numbers that may be a violin section's. "Viola 1 & Violin II" gives "" and "violin ii".
    """
    phrases = [[]]
    for term in players_in(name_words(name)):
        if not has(term, VIOLIN) and (named_families(term) or has(term, KNOWN_NAMES)):
            phrases.append([])
        else:
            phrases[-1].append(without(term, DIV_LABEL))
    return [" and ".join(terms) for terms in phrases]


def has_in_phrases(phrases, pattern):
    return any(has(phrase, pattern) for phrase in phrases)


def from_number(first, *later):
    """Returns a phrase from the violins' number on. In a later phrase, that has to be next to the word for violins."""
    places = [(AT_THE_START, [first]), (AFTER_THE_WORD, [first, *later]), (BEFORE_THE_WORD, [first, *later]), (ANYWHERE, [first])]
    return next((phrase[found.end():] for place, phrases in places for phrase in phrases if (found := re.search(place, phrase))), "")
