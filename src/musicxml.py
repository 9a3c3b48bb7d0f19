"""Opens a MusicXML file, plain or compressed, and lists its staves."""
import zipfile
import zlib
from typing import NamedTuple
from xml.etree import ElementTree

import labels


class BadScore(Exception):
    """The message says what's wrong with the score, in the librarian's terms."""


class Staff(NamedTuple):
    """What MusicXML calls a part. `sound` is its standard sound, such as strings.viola, or is empty.

    `names` ends with its own name. While the first of them is a bare label, the name of the next group out is put
    before it. `groups` has the names of the remaining groups around it, outermost first.
    """

    names: list
    sound: str
    bars: list
    groups: list

    @property
    def name(self):
        """As the documents show it, and corrections give it."""
        return " ".join(self.names)


def read_staves(path):
    try:
        score = parse_compressed(path) if path.suffix.lower() == ".mxl" else ElementTree.parse(path).getroot()
    except OSError as error:
        raise BadScore((error.strerror or "it can't be read").lower())
    except (ElementTree.ParseError, LookupError, ValueError) as error:  # The last two are for encodings.
        raise BadScore(f"it isn't valid XML ({error})")
    return staves_of(score)


def parse_compressed(path):
    try:
        with zipfile.ZipFile(path) as archive:
            root_file = ElementTree.fromstring(archive.read("META-INF/container.xml")).find(".//{*}rootfile")
            if root_file is None:
                raise BadScore("its archive names no score")
            return ElementTree.fromstring(archive.read(root_file.get("full-path")))
    except (zipfile.BadZipFile, zlib.error, EOFError, KeyError, RuntimeError):
        raise BadScore("it isn't a readable MusicXML archive")


def staves_of(score):
    if score.tag != "score-partwise":
        raise BadScore("it isn't a partwise MusicXML score")
    music = {part.get("id"): part.findall("measure") for part in score.findall("part")}
    entries = score.findall("part-list/score-part")
    if not len(entries) == len(music) == len(score.findall("part")) or music.keys() != {e.get("id") for e in entries}:
        raise BadScore("its list of staves doesn't match its music")

    staves, open_groups = [], {}
    for entry in score.findall("part-list/*"):
        if entry.tag == "part-group":
            open_groups.pop(entry.get("number", "1"), None)
            if entry.get("type") == "start" and (group := text_of(entry, "group-name")):
                open_groups[entry.get("number", "1")] = group
        elif entry.tag == "score-part":
            names, groups = [text_of(entry, "part-name")], list(open_groups.values())
            while groups and labels.is_bare(names[0]):
                names.insert(0, groups.pop())
            names = list(filter(None, names)) or [text_of(entry, "score-instrument/instrument-name") or "(no name)"]
            staves.append(Staff(names, text_of(entry, "score-instrument/instrument-sound"), music[entry.get("id")], groups))
    return staves


def text_of(element, path):
    return " ".join(element.findtext(path, "").split())
