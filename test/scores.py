"""Writes small MusicXML scores, for the scripts beside it. A bar is four beats long."""
import zipfile
from itertools import count
from typing import NamedTuple
from xml.sax.saxutils import escape


# What's in a bar

def note(extra="", length=4):
    return f"<note>{extra}<pitch><step>C</step><octave>4</octave></pitch><duration>{length}</duration></note>"


def rest(extra="", length=4):
    return f"<note><rest/>{extra}<duration>{length}</duration></note>"


NOTE, REST = note(), rest()


def chord(size):
    return NOTE + note("<chord/>") * (size - 1)


def mark(words, extra=""):
    return f"<direction><direction-type><words>{words}</words></direction-type>{extra}</direction>"


def layers(*voices):
    """Each voice starts at the beginning of the bar."""
    return "<backup><duration>4</duration></backup>".join(voices)


def in_voices(number):
    """A bar with that many voices of one note each."""
    return layers(*[NOTE] * number)


# Whole scores

class Staff(NamedTuple):
    name: str
    bars: tuple
    numbers: list | None
    sound: str


class Group(NamedTuple):
    name: str
    entries: tuple


def staff(name, *bars, numbers=None, sound=""):
    """The bars are numbered from 1, unless `numbers` is given."""
    return Staff(name, bars, numbers, sound)


def group(name, *entries):
    return Group(name, entries)


def score(*entries):
    """Returns the text of a score. Each entry is a staff or a group."""
    parts = []

    def listed(entry, depth):
        if isinstance(entry, Group):
            start = f'<part-group type="start" number="{depth}"><group-name>{escape(entry.name)}</group-name></part-group>'
            inner = "".join(listed(each, depth + 1) for each in entry.entries)
            return f'{start}{inner}<part-group type="stop" number="{depth}"/>'
        part_id = f"P{len(parts)}"
        bars = "".join(f'<measure number="{number}">{bar}</measure>' for number, bar in zip(entry.numbers or count(1), entry.bars))
        parts.append(f'<part id="{part_id}">{bars}</part>')
        sound = f"<score-instrument><instrument-sound>{entry.sound}</instrument-sound></score-instrument>" if entry.sound else ""
        return f'<score-part id="{part_id}"><part-name>{escape(entry.name)}</part-name>{sound}</score-part>'

    part_list = "".join(listed(entry, 1) for entry in entries)
    return f"<score-partwise><part-list>{part_list}</part-list>{''.join(parts)}</score-partwise>"


def one_note_each(*names):
    return score(*(staff(name, NOTE) for name in names))


def save_compressed(path, text):
    with zipfile.ZipFile(path, "w", zipfile.ZIP_DEFLATED) as archive:
        archive.writestr("META-INF/container.xml", '<container><rootfiles><rootfile full-path="a.xml"/></rootfiles></container>')
        archive.writestr("a.xml", text)
