"""Reads made-up scores with the library's Python modules, for the scripts that try too many to run the program on each.

Importing this lets a script import the modules in src/ too.
"""
import sys
from pathlib import Path
from xml.etree import ElementTree

from scores import score

PROJECT = Path(__file__).resolve().parent.parent
sys.path.insert(0, str(PROJECT / "src"))

import assigning
import musicxml


def read_staves(*entries):
    """The entries are those of `score`."""
    return musicxml.staves_of(ElementTree.fromstring(score(*entries)))


def assigned_staves(*entries):
    return assigning.assign(read_staves(*entries), corrected={})
