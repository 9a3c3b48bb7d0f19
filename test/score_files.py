#!/usr/bin/env python3
"""Opens compressed, damaged and foreign files, by calling the library's Python modules."""
import sys
import tempfile
import unittest
from pathlib import Path
from xml.etree import ElementTree

sys.dont_write_bytecode = True
from reader import PROJECT
from scores import save_compressed

import musicxml
from musicxml import BadScore


class Files(unittest.TestCase):
    def setUp(self):
        self.archive = Path(self.enterContext(tempfile.TemporaryDirectory())) / "air.mxl"

    def test_a_compressed_score(self):
        save_compressed(self.archive, (PROJECT / "testdata/scores/air.musicxml").read_bytes())
        self.assertEqual(musicxml.read_staves(self.archive)[0].name, "Oboe")

        # Damage anywhere is reported, unless it's in a byte that doesn't matter.
        whole = self.archive.read_bytes()
        for at in range(len(whole)):
            self.archive.write_bytes(whole[:at] + bytes([whole[at] ^ 0xFF]) + whole[at + 1:])
            try:
                self.assertEqual(len(musicxml.read_staves(self.archive)), 5)
            except BadScore:
                pass

    def test_other_documents_are_refused(self):
        for text in ["<html/>", "<score-timewise/>", '<score-partwise><part id="a"/></score-partwise>']:
            self.assertRaises(BadScore, musicxml.staves_of, ElementTree.fromstring(text))


unittest.main()
