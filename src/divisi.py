"""Finds the bars in which a string section is written in several voices."""
import math
import re
from collections import Counter
from fractions import Fraction
from itertools import accumulate, groupby
from typing import NamedTuple

from movements import bar_numbers, chart_numbers, steps_back
from musicxml import BadScore
from vocabulary import DIVIDE
from words import has, plain_words

UNITE = rf"(non|no|not|nicht|sans|pas|senza) (div\w*|{DIVIDE})|ungeth?(eilt)?|unis\w*|unit[ie]|zus|zusammen"
VOICES = r"[1-9][0-9]?"

# "Sul A 3" names a string, and "unis. a 2" or "a 2 unis." counts the players.
BARE_NUMBER = rf"(?<!sul )(?<!unis )a (?P<voices>{VOICES})(?! unis)"

# The limit on a chord's voices while no div. is in force. Each chord is then a double stop.
NO_DIV = 0

# Every staff down to the lowest is counted, so a damaged number mustn't stand for millions of them.
MAX_STAVES = 99


class Chord(NamedTuple):
    """A note, a chord or a rest. `heads` counts its printed noteheads of each kind."""

    start: Fraction
    end: Fraction
    heads: Counter

    def is_played(self):
        return any(kind != "rest" for kind in self.heads)

    def size(self):
        """A harmonic is one note, though it may have a head of each kind."""
        return max(self.heads.values())


class Mark(NamedTuple):
    """From `start` on, the chords may stand for `limit` voices. A bare one, such as "a 3", needs a div. in force."""

    start: Fraction
    limit: float
    is_bare: bool = False


class Split(NamedTuple):
    """A section's written voices in a bar. `correction` is the number of the passage correction that gave them."""

    voices: int
    solos: int = 0
    correction: int | None = None


def passages(staves, corrected):
    """Yields (section, first bar, last bar, split) for each run of bars with the same split.

    `corrected` has the splits that replace the counted ones, by section and index of the bar.
    """
    strings = [staff for staff in staves if staff.sections]
    if len({len(staff.bars) for staff in strings}) > 1:
        raise BadScore("its string staves have different numbers of bars")

    lines = {}
    for staff in strings:
        own_lines = count_voices(staff, is_shared=False) if len(staff.sections) == 1 else [count_shared(staff, corrected)]
        for section in staff.sections:
            lines.setdefault(section, []).extend(own_lines)

    numbers = chart_numbers(staves)
    for section, section_lines in lines.items():
        splits = [corrected.get((section, at)) or Split(voices) for at, voices in enumerate(section_voices(section_lines))]
        # A corrected passage stays whole even where the bar numbers go back.
        stretches = [None if split.correction else restart for split, restart in zip(splits, restarts(numbers))]
        for (_, split), run in groupby(zip(numbers, stretches, splits), key=lambda bar: bar[1:]):
            if split.voices > 1 or split.correction:
                in_run = [number for number, *_ in run]
                yield section, in_run[0], in_run[-1], split


def is_silent(bars):
    """Hidden notes are played, since they may stand for a graphic. Grace notes alone may belong to a cue."""
    notes = (note for bar in bars for note in bar.findall("note"))
    return all(any(note.find(tag) is not None for tag in ["rest", "cue", "grace"]) for note in notes)


def restarts(numbers):
    """Returns, for each bar, how often the numbers have gone back so far."""
    steps = steps_back(numbers)
    return accumulate(int(at in steps) for at in range(len(numbers)))


def section_voices(lines):
    """Adds up each bar of a section's staves, leaving out a unison staff while it rests."""
    bars = list(zip(*lines))
    if len(lines) >= 3 and not any(top and any(lower) for top, *lower in bars):
        return [top or written_voices(lower) for top, *lower in bars]
    return [written_voices(bar) for bar in bars]


def written_voices(counts):
    """Adds up one bar of a section's staves. A silent staff is unused, unless one below it plays."""
    used = max((at + 1 for at, count in enumerate(counts) if count), default=0)
    return sum(max(count, 1) for count in counts[:used])


def count_shared(staff, corrected):
    """Two voices on a staff of two sections are one for each. With more, only corrections can say which section divides."""
    counts = [written_voices(bar) for bar in zip(*count_voices(staff, is_shared=True))]
    for at, (number, count) in enumerate(zip(bar_numbers(staff), counts)):
        if count > len(staff.sections) and not all((section, at) in corrected for section in staff.sections):
            raise BadScore(f'bar {number} of the shared staff "{staff.name}" divides, so each section needs its own staff')
    return [min(count, 1) for count in counts]


def count_voices(staff, is_shared):
    """Returns a list for each five-line staff, top first, of its voices in each bar. A silent bar has 0."""
    bars = [read_bar(bar, number, staff) for bar, number in zip(staff.bars, bar_numbers(staff))]
    lines = []
    for line in range(1, max((line for chords, _ in bars for line in chords), default=1) + 1):
        counts, limit = [], NO_DIV
        for chords, marks in bars:
            limits = limits_in_bar(marks.get(line, []), limit, is_shared)
            counts.append(most_at_once(chords.get(line, []), limits))
            limit = limits[-1][1]
        lines.append(counts)
    return lines


def limits_in_bar(marks, limit, is_shared):
    """Returns, from each time on, how many voices the chords may stand for. `limit` is the last bar's."""
    limits = [(-math.inf, limit)]
    for start in sorted({mark.start for mark in marks}):
        limit = limit_after([mark for mark in marks if mark.start == start], limit, is_shared)
        limits.append((start, limit))
    return limits


def limit_after(marks, limit, is_shared):
    """Of the marks on one beat, the last div. wins."""
    divs = [mark for mark in marks if mark.limit != NO_DIV]
    if not divs or limit == NO_DIV and all(mark.is_bare for mark in divs):
        return NO_DIV
    return math.inf if is_shared else divs[-1].limit  # In "Vc. div. a 2", the number leaves out the basses.


def most_at_once(chords, limits):
    most = 0
    for now in {chord.start for chord in chords} | {start for start, _ in limits[1:]}:
        held = [chord for chord in chords if chord.start <= now < chord.end and chord.heads]
        if any(chord.is_played() for chord in held):
            limit = [limit for start, limit in limits if start <= now][-1]
            most = max(most, len(held), min(sum(chord.size() for chord in held), limit))
    return most


def read_bar(bar, number, staff):
    """Returns a bar's chords and its div. and unis. marks, each by the number of their staff."""
    chords, marks, now, chord = {}, {}, 0, None
    try:
        for element in bar:
            if element.tag == "backup":
                now = max(now - duration(element), 0)  # Going past the bar line would pull the voices apart.
            elif element.tag == "forward":
                now += duration(element)
            elif element.tag == "attributes":
                chords.setdefault(staff_number(element, "staves"), [])  # The lowest staff may have no notes.
            elif element.tag == "direction":
                for mark in marks_of(element, now):
                    marks.setdefault(staff_number(element, "staff"), []).append(mark)
            elif element.tag == "note" and element.find("grace") is None:
                if chord is None or element.find("chord") is None:
                    chord = Chord(now, now + duration(element), Counter())
                    chords.setdefault(staff_number(element, "staff"), []).append(chord)
                    now = chord.end
                if is_written(element):
                    chord.heads[head_kind(element)] += 1
    except ValueError:
        raise BadScore(f'bar {number} of "{staff.name}" has a bad duration, offset or staff number')
    return chords, marks


def is_written(note):
    """Leaves out cues and hidden notes."""
    return note.get("print-object") != "no" and note.find("cue") is None


def head_kind(note):
    """A harmonic may show where to stop the string, where to touch it, and how it sounds."""
    if note.find("rest") is not None:
        return "rest"
    if note.findtext("notehead") == "diamond":
        return "touched"
    return "stopped" if note.find("notations/technical/harmonic/sounding-pitch") is None else "sounding"


def staff_number(element, tag):
    number = int(element.findtext(tag, "1"))
    if not 1 <= number <= MAX_STAVES:
        raise ValueError(number)
    return number


def duration(element):
    length = decimal(element.findtext("duration", "").strip())
    if length < 0:
        raise ValueError(length)
    return length


def offset(direction):
    """How far along the bar a direction is printed from its place in the file."""
    return decimal(direction.findtext("offset", "0").strip())


def decimal(text):
    if not re.fullmatch(r"[+-]?[0-9.]+", text):
        raise ValueError(text)
    return int(text) if text.isdigit() else Fraction(text)


def marks_of(direction, now):
    """Yields a unis., a div., both or neither."""
    words = plain_words(" ".join(text.text or "" for text in direction.findall("direction-type/words")))
    words = re.sub(rf"\b({UNITE})\b", "unis", words)  # That leaves no div. in "non div.".
    if has(words, "unis"):
        yield Mark(now + offset(direction), NO_DIV)
    if split := has(words, rf"({DIVIDE}) (a|in|en|by|par) (?P<voices>{VOICES})"):
        yield Mark(now + offset(direction), int(split["voices"]))
    elif has(words, DIVIDE):
        yield Mark(now + offset(direction), math.inf)
    elif bare := has(words, BARE_NUMBER):
        yield Mark(now + offset(direction), int(bare["voices"]), is_bare=True)
