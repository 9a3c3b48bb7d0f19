#!/usr/bin/env python3
"""Tries the library's Python modules on many small scores, which would each be a file in a Stet test."""
import sys
import tempfile
import unittest
import zipfile
from pathlib import Path
from xml.etree import ElementTree

sys.dont_write_bytecode = True
PROJECT = Path(__file__).resolve().parent.parent
sys.path.insert(0, str(PROJECT / "src"))

import instruments
import musicxml
from musicxml import BadScore, Staff


def sections(*names, sound=""):
    return [" ".join(found) for found in instruments.sections_of([Staff(name, sound, []) for name in names])]


class Names(unittest.TestCase):
    def test_usual_names(self):
        for expected, names in {
            "violin1": ["Violin I", "Violins 1", "1st Violins", "1. Violine", "Vln. Ib", "Violin I 2", "Violin I 1 & 2", "1ers Violons"],
            "violin2": ["Violino II", "Second Violins", "Violin 2a", "Violin II 1", "Vl.II", "Violini secondi"],
            "viola": ["Viola", "Viole", "Bratschen", "Violas (outside)", "Viola 2"],
            "cello": ["Cello", "Violoncelles", "Violoncelli", "Vc."],
            "bass": ["Double Bass", "Contrabasses", "Contrabbassi", "Kontrabässe", "Kontrabaß", "Contrebasses", "String Bass"],
            "violin1 violin2": ["Violins I & II", "Violino I e II", "Violin 1, Violin 2"],
            "cello bass": ["Violoncello e Basso", "Cello/Bass", "Vc. & Cb."],
            "": ["Solo Violin", "Viola d'amore", "Contrabass Clarinet", "Contrabassoon", "Bass Trombone", "Flute I", "Bass"],
        }.items():
            for name in names:
                self.assertEqual(sections(name), [expected], name)

    def test_singers_are_told_from_strings_by_their_place(self):
        self.assertEqual(
            sections("Violons II", "Altos", "Sopranos", "Altos", "Ténors", "Basses", "Violoncelles", "Basses"),
            ["violin2", "viola", "", "", "", "", "cello", "bass"],
        )

    def test_the_sound_settles_what_the_name_leaves_open(self):
        self.assertEqual(sections("Cello", "Bass", sound="voice.bass")[1], "")
        self.assertEqual(sections("Альты", sound="strings.viola"), ["viola"])

    def test_a_violin_staff_of_no_known_section_is_refused(self):
        for name in ["Violin", "Violins", "Violin III", "Violin 3 1", "Violin 12"]:
            self.assertRaises(BadScore, sections, name)


class Files(unittest.TestCase):
    def setUp(self):
        self.archive = Path(self.enterContext(tempfile.TemporaryDirectory())) / "air.mxl"

    def test_a_compressed_score(self):
        with zipfile.ZipFile(self.archive, "w", zipfile.ZIP_DEFLATED) as archive:
            archive.writestr("META-INF/container.xml", '<container><rootfiles><rootfile full-path="a.xml"/></rootfiles></container>')
            archive.write(PROJECT / "testdata/scores/air.musicxml", "a.xml")
        self.assertEqual(musicxml.read_staves(self.archive)[0].name, "Oboe")

        # Damage anywhere is reported, unless it's in a byte that doesn't matter.
        whole = self.archive.read_bytes()
        for at in range(len(whole)):
            self.archive.write_bytes(whole[:at] + bytes([whole[at] ^ 0xFF]) + whole[at + 1:])
            try:
                self.assertEqual(len(musicxml.read_staves(self.archive)), 5)
            except BadScore:
                pass

    def test_a_bare_label_takes_its_groups_name(self):
        score = ElementTree.fromstring("""<score-partwise><part-list>
            <part-group type="start"><group-name>Violins</group-name></part-group>
            <score-part id="a"><part-name>I</part-name></score-part>
            <score-part id="b"><part-name>II</part-name></score-part>
            <part-group type="stop"/>
            <score-part id="c"><part-name/></score-part>
            </part-list><part id="a"/><part id="b"/><part id="c"/></score-partwise>""")
        self.assertEqual([staff.name for staff in musicxml.staves_of(score)], ["Violins I", "Violins II", "(no name)"])

    def test_other_documents_are_refused(self):
        for text in ["<html/>", "<score-timewise/>", '<score-partwise><part id="a"/></score-partwise>']:
            self.assertRaises(BadScore, musicxml.staves_of, ElementTree.fromstring(text))


unittest.main()
