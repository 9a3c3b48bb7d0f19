#!/usr/bin/env python3
"""Tries the rules for staves' names, by calling the library's Python modules."""
import sys
import unittest
from contextlib import suppress
from itertools import product
from typing import NamedTuple
from xml.etree import ElementTree

sys.dont_write_bytecode = True
from reader import assigned_staves, read_staves
from scores import group, staff

import musicxml
from musicxml import BadScore
from vocabulary import FAMILY_SOUNDS

SCORE_ORDER = ["violin1", "violin2", "viola", "cello", "bass"]
FIRSTS, SECONDS, VIOLAS, CELLOS, BASSES = ({section} for section in SCORE_ORDER)
VIOLINS, ALL, NOBODY = FIRSTS | SECONDS, set(SCORE_ORDER), set()

# Names that are understood in full, and their sections.
UNDERSTOOD = {
    "Violini I": FIRSTS, "2nd Violins": SECONDS, "1. Violine": FIRSTS, "Viole": VIOLAS, "Vla. 2": VIOLAS,
    "Violoncelles": CELLOS, "Vcl.": CELLOS, "Contrabasso": BASSES, "Violoncello e Basso": CELLOS | BASSES,
}

# The string staves of three scores, from the top down.
STRING_SCORES = [
    {"Violin I": FIRSTS, "Violin II": SECONDS, "Viola": VIOLAS, "Cello": CELLOS, "Double Bass": BASSES},
    {"Violine II": SECONDS, "Bratsche 1": VIOLAS, "Alto 2": VIOLAS, "Vc.": CELLOS, "Kb. I": BASSES, "Bass II": BASSES},
    {"Violons II": SECONDS, "Altos": VIOLAS, "ALTOS": VIOLAS, "Violoncelles": CELLOS, "Basses": BASSES, "BASSES": BASSES},
]

# Instruments beside which a string's name may only be a size, and then all those that are known.
LOOKALIKES = [
    "Flute", "Flauto", "Flöte", "Flûtes", "Piccolo", "Recorder", "Oboe", "Oboi", "Hautbois",
    "Clarinet", "Clarinetto", "Klarinette", "Bassoon", "Fagotto", "Fagott", "Basson", "Saxophone",
    "Horn", "Hörner", "Corni", "Cor", "Trumpet", "Tromba", "Trompete", "Trompette", "Cornet",
    "Trombone", "Posaune", "Tuba", "Timpani", "Pauken", "Timbales", "Drum", "Guitar",
]
KNOWN_INSTRUMENTS = [name for name in LOOKALIKES if name != "Guitar"] + [
    "Fl.", "Picc.", "Hn.", "Cor anglais", "Englischhorn", "Bassklarinette", "Contrabassoon", "Kontrafagott", "Oboe d'amore",
    "Euphonium", "Percussion", "Schlagzeug", "Gran Cassa", "Cymbals", "Triangle", "Glockenspiel", "Xylophone", "Tam-tam",
    "Harp", "Arpa", "Harfe", "Piano", "Klavier", "Celesta", "Harpsichord", "Cembalo", "Organ", "Orgue",
]

SOLOISTS = ["Solo Violin", "Violin I (Solo e Tutti)", "Violoncello piccolo solo", "Contrabbasso solo", "Viola d'amore", "Viol. solo"]
KNOWN_SOUNDS = [
    "voice.bass", "wind.reed.oboe", "brass.tuba", "drum.timpani", "metal.triangle", "wood.castanets", "rattle.maraca",
    "pitched-percussion.xylophone", "pluck.harp", "keyboard.harpsichord",
]

# Ways to put two names together.
AND_JOINTS = ["{} e {}", "{} et {}", "{} u. {}", "{} & {}", "{}, {}", "{}/{}", "{} con {}"]
JOINTS = [*AND_JOINTS, "{} ({})", "{} - {}", "{} {}"]

# Names that may be a section's, and that the library doesn't know.
UNKNOWN = ["C.B.", "K.-B.", "D. B.", "V.C.", "B.c.", "Continuo", "Violoni", "Br.", "Archi", "Скрипки", "低音提琴"]


class Reading(NamedTuple):
    """Whose a staff is, as three sets of sections."""

    sections: set
    doubtful_for: set
    may_name: set

    def not_silenced(self):
        return self.sections | self.doubtful_for


def readings(names, groups=(), sound=""):
    """Reads staves that all have the same sound, and are inside the same groups. Those are listed outermost first."""
    found = []
    for each in assigned_staves(*in_groups(groups, [staff(name, sound=sound) for name in names])):
        lists = [each.sections, each.doubtful_for, each.may_name]
        assert all(listed == [section for section in SCORE_ORDER if section in listed] for listed in lists), each
        found.append(Reading(*map(set, lists)))
    return found


def reading(name, above=(), groups=(), sound=""):
    return readings([*above, name], groups, sound)[-1]


def in_groups(groups, entries):
    for name in reversed(groups):
        entries = [group(name, *entries)]
    return entries


class NameTest(unittest.TestCase):
    def assert_reading(self, name, above=(), groups=(), sound="", **expected):
        """Compares the fields of the staff's Reading that are given."""
        found = reading(name, above, groups, sound)
        self.assertEqual({field: getattr(found, field) for field in expected}, expected, (name, above, groups, sound))

    def assert_sections(self, *staves):
        """Each staff of the score is its name and the sections that should read it."""
        names = [name for name, _ in staves]
        self.assertEqual([(name, found.sections) for name, found in zip(names, readings(names), strict=True)], list(staves))


def with_lookalikes(name):
    for other, number, joint in product(LOOKALIKES, ["", " II", " 1 & 2"], [" e ", " & ", ", ", "/", " und "]):
        yield from [name + joint + other + number, other + number + joint + name]


class SectionNames(NameTest):
    """A staff is read by the sections that it names."""

    def test_usual_names(self):
        for sections, names in [
            (FIRSTS, ["Violin I", "Violins 1", "1st Violins", "1. Violine", "Vln. Ib", "Violin I 2", "Violin I 1 & 2", "1ers Violons", "Violin I/2"]),
            (SECONDS, ["Violino II", "Second Violins", "Violin 2a", "Violin II 1", "Vl.II", "Violini secondi"]),
            (VIOLAS, ["Viola", "Viole", "Bratschen", "Violas (outside)", "Viola 2"]),
            (CELLOS, ["Cello", "Violoncelles", "Violoncelli", "Vc."]),
            (BASSES, ["Double Bass", "Contrabasses", "Contrabbassi", "Kontrabässe", "Kontrabaß", "Contrebasses", "String Bass"]),
            (VIOLINS, ["Violins I & II", "Violino I e II", "Violin 1, Violin 2", "Violini I-II", "Violino I. II.", "Vl. I/II", "Vl. 1/2"]),
            (CELLOS | BASSES, ["Violoncello e Basso", "Cello/Bass", "Vc. & Cb."]),
            (NOBODY, ["Solo Violin", "Viola d'amore", "Contrabass Clarinet", "Contrabassoon", "Bass Trombone", "Flute I", "Bass"]),
        ]:
            for name in names:
                self.assert_reading(name, sections=sections)

    def test_a_section_that_a_name_rules_out_does_not_read_the_staff(self):
        for (own, sections), other, word in product(UNDERSTOOD.items(), [*UNDERSTOOD, "Bassi", "Altos"], ["senza", "without", "ohne", "sans"]):
            if " e " not in other:
                for name in [f"{own} ({word} {other})", f"{own} {word} {other}", f"{own}, {word} {other}"]:
                    self.assert_reading(name, sections=sections, doubtful_for=ALL - sections)
        self.assert_reading("Violini (senza sord.) II", sections=SECONDS)


class AltosAndBasses(NameTest):
    """The names "Alto" and "Bass" may be strings' or singers'."""

    def test_singers_are_told_from_strings_by_their_place(self):
        self.assert_sections(
            ("Violons II", SECONDS), ("Altos", VIOLAS), ("Sopranos", NOBODY), ("Altos", NOBODY), ("Ténors", NOBODY), ("Basses", NOBODY),
            ("Violoncelles", CELLOS), ("Basses", BASSES),
        )

    def test_what_only_resembles_a_string_is_left_out(self):
        self.assert_sections(("Violino II", SECONDS), ("Viola", VIOLAS), ("Alto", NOBODY))
        self.assert_sections(("Cello", CELLOS), ("Double Bass", BASSES), ("Bass", NOBODY))
        self.assert_sections(("Picc. in Db", NOBODY), ("Cello", CELLOS), ("Electric Bass", NOBODY))

    def test_a_singer_below_the_section_of_that_name_is_in_no_section(self):
        for (above, singer), label in product(
            [*product(["Viola", "Viole 2", "Bratschen"], ["Alto", "Altos"]), *product(["Double Bass", "Kb. 2"], ["Bass", "Bassi"])],
            ["", " 1", " I"],
        ):
            _, *singers = readings([above, singer + label, singer + " 2"])
            self.assertEqual([found.sections for found in singers], [NOBODY, NOBODY], (above, singer + label))


class OtherInstruments(NameTest):
    """Another instrument neither gets a section's desks nor takes its staff."""

    LOWER_STRINGS = {
        "Viola": VIOLAS, "Bratschen": VIOLAS, "Violoncelli": CELLOS, "Vc.": CELLOS,
        "Double Bass": BASSES, "Contrabbasso": BASSES, "Kb.": BASSES, "Violoncello e Basso": CELLOS | BASSES,
    }
    BASS_LINES = ["Bassi", "Basso", "Basses", "Contrabasso", "Contrebasses", "Double Bass", "Violoncello e Basso"]

    def test_another_instrument_is_in_no_section_wherever_it_stands(self):
        forms = ["{}", "Alto {}", "{} alto", "Bass {} 2", "{} basso", "Contrabass {}", "Cb. {}", "{} in Db", "Db {}"]
        names = [form.format(other) for form, other in product(forms, LOOKALIKES)] + ["Hn. in Db", "Electric Bass"]
        for strings, name in product(STRING_SCORES, names):
            for count in range(len(strings) + 1):
                self.assert_sections(*list(strings.items())[:count], (name, NOBODY))

    def test_a_staff_shared_with_a_wind_is_still_the_strings(self):
        self.assert_sections(("Viola e Oboe", VIOLAS), ("Cello, Bass & Tuba", CELLOS | BASSES))
        self.assertRaises(BadScore, reading, "Violino I e Oboe I")

    def test_no_section_loses_a_staff_to_another_instrument(self):
        for own_name, sections in self.LOWER_STRINGS.items():
            for name in with_lookalikes(own_name):
                self.assert_reading(name, sections=sections)

    def test_an_instrument_in_brackets_is_read_as_one_after_an_and(self):
        for name, other, above in product([*self.BASS_LINES, "Kb.", "Altos", "Vc."], KNOWN_INSTRUMENTS, ["Violino II", "Violoncello"]):
            for bracketed in [f"{name} ({other})", f"{name} [{other} ad lib.]", f"({other}) {name}"]:
                self.assertEqual(reading(bracketed, [above]), reading(f"{name} e {other}", [above]), (above, bracketed))

    def test_a_size_in_brackets_is_no_section(self):
        for wind, size, above in product(["Clarinet", "Trombone", "Tuba"], ["Alto", "Bass", "Contrabass"], ["Violino II", "Violoncello"]):
            for name in [f"{wind} ({size})", f"{size} {wind} (B flat)", f"{size} (B flat) {wind}", f"{wind} ({size} {wind})"]:
                self.assert_reading(name, above=[above], sections=NOBODY, doubtful_for=NOBODY)
        self.assert_reading("Bass (Electric)", above=["Violoncello"], sections=NOBODY, doubtful_for=ALL)

    def test_the_bass_line_is_never_silenced_by_an_instrument_that_doubles_it(self):
        joints = [*JOINTS, "{} or {}", "{} (senza {})"]
        for name, other, joint in product(self.BASS_LINES, ["Fagotti", "Bassoon", "Fag.", "Cembalo", "Organo"], joints):
            for above, both in product(["Viola", "Violoncello"], [joint.format(name, other), joint.format(other, name)]):
                self.assertIn("bass", reading(both, [above]).not_silenced(), (above, both))
        self.assertIn("bass", reading("Double Bass or Tuba", ["Violoncello"]).not_silenced())


class ViolinNumbers(NameTest):
    """A violin staff's numbers pick its sections, or it's refused."""

    NUMBERS_BEFORE = [("1st", "2nd"), ("1.", "2."), ("First", "Second"), ("1ers", "2ds"), ("Erste", "Zweite"), ("I", "II")]
    NUMBERS_AFTER = [("I", "II"), ("1", "2"), ("1º", "2º"), ("1°", "2°"), ("1mi", "2di"), ("primi", "secondi"), ("Ia", "IIa")]

    def both_violins(self, joint):
        """Yields the names that have both numbers, in either order, with the word for violins once or twice."""
        for word, step in product(["Violins", "Vl.", "Violine"], [1, -1]):
            for one, other in (numbers[::step] for numbers in self.NUMBERS_BEFORE):
                yield from [f"{one}{joint}{other} {word}", f"{one} {word}{joint}{other} {word}"]
            for one, other in (numbers[::step] for numbers in self.NUMBERS_AFTER):
                yield from [f"{word} {one}{joint}{other}", f"{word} {one}{joint}{word} {other}"]

    def test_a_violin_staff_of_no_known_section_is_refused(self):
        for name in ["Violin", "Violins", "Violin III", "Violin 3 1", "Violin 12", "3 " + "1 " * 99 + "x Violin"]:
            self.assertRaises(BadScore, reading, name)

    def test_a_staffs_own_number_never_changes_its_section(self):
        for (numeral, sections), word, joint, label in product(
            {"I": FIRSTS, "II": SECONDS, "i": FIRSTS}.items(),
            ["Violin", "Vl.", "Violini"],
            [" ", "/", " / ", ", ", ",", "., ", "-", ".", ": ", " ("],
            ["1", "2", "3", "2a", "2nd desk", "2. Pult", "1 & 2"],
        ):
            name = f"{word} {numeral}{joint}{label}"
            self.assert_reading(name, sections=sections)

    def test_two_violin_numbers_with_an_and_are_shared(self):
        for joint in [" & ", "+", " and ", " e ", " ed ", " und ", " u. ", " et "]:
            for name in self.both_violins(joint):
                self.assert_reading(name, sections=VIOLINS, doubtful_for=NOBODY)
        for name in ["1st Violins/2nd Violins", "Violin II, Violin I", "Violin I, 2nd Violins", "1st Violins & 2nd", "Violin I div. & Violin II"]:
            self.assert_reading(name, sections=VIOLINS, doubtful_for=NOBODY)

    def test_two_violin_numbers_with_no_and_go_by_the_first(self):
        for name in ["Violins 1-2", "Violins 1.2", "Violin I 2", "Violin I/2", "Violino I Violino II", "Violin 1, 2nd desk", "2nd Violins 1"]:
            sections = SECONDS if name.startswith("2") else FIRSTS
            self.assert_reading(name, sections=sections, doubtful_for=VIOLINS - sections)
        for name in ["Violin II/1", "Violin 2, 1", "2nd Violins, 1", "2 Violini"]:
            self.assert_reading(name, sections=SECONDS, doubtful_for=FIRSTS)

    def test_two_roman_numbers_in_order_are_shared_with_no_and(self):
        for name in ["Violins I-II", "Violin I (II)"]:
            self.assert_reading(name, sections=VIOLINS, doubtful_for=NOBODY)

    def test_a_staff_with_both_violin_numbers_silences_neither_and_doubts_no_other_section(self):
        for joint in [" ", "-", " – ", ". ", ": ", "/", ", "]:
            for name in self.both_violins(joint):
                self.assertEqual(reading(name).not_silenced(), VIOLINS, name)

    def test_another_instruments_number_is_never_taken_for_the_violins(self):
        for own_name, sections in {"Violino I": FIRSTS, "2nd Violins": SECONDS}.items():
            for name in with_lookalikes(own_name):
                with suppress(BadScore):
                    self.assert_reading(name, sections=sections)

    def test_a_number_that_belongs_to_something_else_never_picks_the_violins(self):
        violins = {"Violin I": FIRSTS, "1st Violins": FIRSTS, "Violine II": SECONDS, "2. Violine": SECONDS}
        for (own, sections), number in product(violins.items(), ["I", "II", "1", "2"]):
            names = [f"{owner} {number} {own}" for owner in ["Orch.", "Coro", "Gruppe"]] + [f"{own} (Orch. {number})"]
            for other in [f"Viola {number}", f"{number}. Cello", f"Cembalo {number}"]:
                names += [f"{own} & {other}", f"{other} & {own}"]
            for name in names:
                self.assertEqual(reading(name).sections & VIOLINS, sections, name)
        self.assert_reading("Violin I & Viola 2", sections=FIRSTS | VIOLAS, doubtful_for=NOBODY)
        self.assert_reading("Viola & 1st & 2nd Violins", sections=VIOLINS | VIOLAS, doubtful_for=NOBODY)
        for name in ["Violini e Viole I", "Violini e Viole I e II"]:
            self.assertRaises(BadScore, reading, name)


class SoloistsAndContinuo(NameTest):
    """Their staves are always doubtful."""

    def test_a_soloists_staff_is_no_sections_in_any_language(self):
        words = "solo sola soli sole solos solista soliste solisti solistes solist solistin solisten seul seule seuls seules soloist soloists"
        strings = ["Violine", "Violine 1", "Geige", "Viola", "Bratsche", "Cello", "Violoncello", "Kontrabass"]
        for name, sound in product(strings, ["", *FAMILY_SOUNDS.values()]):
            apart = [form.format(name, word) for word in words.split() for form in ["{} {}", "{} ({})", "{1}-{0}"]]
            for solo in [*apart, f"Solo{name.lower()}", f"{name.split()[0]}solo"]:
                self.assert_reading(solo, sound=sound, sections=NOBODY, doubtful_for=ALL)
        for name in ["Vc. seul Fagotto", "Tenor Bratsche sola"]:
            self.assert_reading(name, sections=NOBODY, doubtful_for=ALL)
        for name in ["Soloflöte", "Oboe sola", "Corno in Sol"]:
            self.assert_reading(name, sections=NOBODY, doubtful_for=NOBODY)

    def test_a_continuo_or_a_string_soloist_is_doubtful_whatever_its_sound(self):
        names = SOLOISTS + ["Continuo", "Basso continuo", "Cembalo (Continuo)", "Basse continue", "B.c."]
        for name, sound in product(names, ["", "strings.cello", "strings.contrabass", *KNOWN_SOUNDS]):
            self.assertTrue(reading(name, sound=sound).doubtful_for, (name, sound))

    def test_a_continuo_keeps_the_section_that_its_name_or_sound_gives_it(self):
        self.assert_reading("Continuo", sound="strings.cello", sections=CELLOS)
        self.assert_reading("Violoncello (Continuo)", sound="strings.cello", sections=CELLOS, doubtful_for=ALL - CELLOS)


class Sounds(NameTest):
    """A sound may give a staff to a section, or keep it from one."""

    def test_the_sound_settles_what_the_name_leaves_open(self):
        self.assert_reading("Bass", above=["Cello"], sound="voice.bass", sections=NOBODY)
        self.assert_reading("Альты", sound="strings.viola", sections=VIOLAS)

    def test_a_sound_does_not_explain_a_name(self):
        for name in [*UNKNOWN, "Bassi", "Violoncelles et C.B."]:
            self.assert_reading(name, sound="strings.cello", sections=CELLOS, doubtful_for=ALL - CELLOS)

    def test_a_winds_or_a_singers_sound_still_settles_a_strings_name(self):
        for sound in ["voice.alto", "wind.reed.oboe", "brass.tuba"]:
            self.assert_reading("Viola", sound=sound, doubtful_for=NOBODY)

    def test_a_staff_that_only_a_keyboards_sound_keeps_from_its_section_is_doubtful(self):
        for names, sound in product(STRING_SCORES, ["keyboard.piano", "keyboard.organ.pipe"]):
            for found in readings(names, sound=sound):
                self.assertEqual((found.sections, found.doubtful_for), (NOBODY, ALL), names)
        staves = readings(["Violins", "Piano", "Bass"], sound="keyboard.piano")
        self.assertEqual([found.doubtful_for for found in staves], [ALL, NOBODY, NOBODY])

    def test_only_a_winds_or_a_singers_sound_silences_a_section_that_is_named(self):
        names = {**UNDERSTOOD, "Basso (Cembalo)": CELLOS | BASSES, "Organo e Bassi": CELLOS | BASSES, "Double Bass or Tuba": BASSES}
        for (name, named), sound in product(names.items(), KNOWN_SOUNDS):
            if sound.startswith(("voice.", "wind.", "brass.")):
                self.assert_reading(name, sound=sound, sections=NOBODY, doubtful_for=NOBODY)
            else:
                self.assertLessEqual(named, reading(name, sound=sound).not_silenced(), (name, sound))


class Doubts(NameTest):
    """A section that a name may stand for has to read the staff or be in doubt. Otherwise it would be tacet."""

    SINGERS = ["Soprano", "Mezzo-soprano", "Contralto", "Tenore", "Ténors", "Baritone", "Voice", "Singstimme", "Coro", "Chœur"]
    UNREAD_STRINGS = ["Bass", "Bassi", "Alto", "Viol. I", "Tenor Viol", "Strings", "Archi"]

    def test_a_known_name_is_not_doubtful(self):
        forms = ["{}", "{} 1 & 2", "{} solo", "Bass {}", "Alto {}", "Contrabass {}", "{} in E flat", "{}, ad lib."]
        for form, name in product(forms, self.SINGERS + KNOWN_INSTRUMENTS):
            self.assert_reading(form.format(name), doubtful_for=NOBODY)
        for name in ["Soprano/Alto", "Tenor & Bass", "Violin I", "Violoncello e Basso"]:
            self.assert_reading(name, doubtful_for=NOBODY)

    def test_any_other_name_is_doubtful_unless_its_sound_is_known(self):
        for name in self.UNREAD_STRINGS + ["Alto solo", "Solo", "outside", "(no name)", "Guitar", "Electric Bass", "Скрипки"]:
            for sound in ["", "strings.group", "pluck.guitar"]:
                self.assertTrue(reading(name, sound=sound).doubtful_for, (name, sound))
            for sound in KNOWN_SOUNDS:
                self.assert_reading(name, sound=sound, doubtful_for=NOBODY)

    def test_a_known_name_beside_a_string_does_not_hide_it(self):
        for name, other, joint in product(self.UNREAD_STRINGS + SOLOISTS, KNOWN_INSTRUMENTS, [" e ", ", ", "/", " con "]):
            for both in [name + joint + other, other + joint + name]:
                self.assertTrue(reading(both).doubtful_for, both)

    def test_a_name_that_is_unknown_alone_is_not_hidden_by_a_known_one(self):
        for (own, sections), unknown, joint in product(UNDERSTOOD.items(), UNKNOWN, JOINTS):
            self.assert_reading(unknown, sections=NOBODY, doubtful_for=ALL)
            for known in [own, f"{own} div.", f"{own} e Cembalo", f"Organo e {own}"]:
                for name in [joint.format(known, unknown), joint.format(unknown, known)]:
                    self.assert_reading(name, sections=sections, doubtful_for=ALL - sections)

    def test_a_letter_after_an_and_may_be_a_section(self):
        for name in ["Vc. e B.", "Vc. 1/B.", "B. & Vc."]:
            self.assert_reading(name, sections=CELLOS, doubtful_for=ALL - CELLOS)

    def test_a_label_or_a_div_raises_no_doubt(self):
        labels = ["a", "B", "3", "III", "3b", "IVa", "3rd", "terzi", "a & b", "a-c", "3/4", "div.", "divisi", "div. a 2", "geteilt", "3. Pult"]
        for (own, sections), label, form in product(UNDERSTOOD.items(), labels, ["{} {}", "{} ({})", "{}: {}"]):
            self.assert_reading(form.format(own, label), sections=sections, doubtful_for=NOBODY)
        for above, name, sections in [("Violons II", "Altos 2", VIOLAS), ("Violoncelli", "Bassi", BASSES), ("Flûte", "1ers Violons", FIRSTS)]:
            self.assert_reading(name, above=[above], sections=sections, doubtful_for=NOBODY)
        for name in ["Viola, b", "Viola a, b", "Viola, 2", "Viola, div."]:
            self.assert_reading(name, sections=VIOLAS, doubtful_for=NOBODY)

    def test_a_known_instrument_raises_no_doubt(self):
        others = [name for name in KNOWN_INSTRUMENTS if "amore" not in name]  # That word makes any staff a soloist's.
        others += ["Bass Clarinet", "Trombone basso", "Fagotti 1 & 2", "Fagotto I ad lib.", "Horn in B flat"]
        for (own, sections), other, joint in product([("Viola", VIOLAS), ("Kb.", BASSES)], others, ["{} e {}", "{} & {}", "{}, {}"]):
            for name in [joint.format(own, other), joint.format(other, own)]:
                self.assert_reading(name, sections=sections, doubtful_for=NOBODY)

    def test_which_sections_a_doubtful_staff_may_name(self):
        for (own, sections), unknown, joint in product(UNDERSTOOD.items(), UNKNOWN, AND_JOINTS):
            for name in [joint.format(own, unknown), joint.format(unknown, own)]:
                self.assert_reading(name, may_name=ALL - sections)
        for own, sections in UNDERSTOOD.items():
            self.assert_reading(own, sound="keyboard.piano", may_name=sections)
            for name in [own, f"{own} (outside)", f"{own}, senza Bassi"]:
                self.assert_reading(name, may_name=NOBODY)
        for name in ["Violoncello solo e Contrabassi", "Contrabasso con Fagotto"]:
            self.assert_reading(name, may_name=BASSES)
        for name, sound in product(["Viola sola", "Violin I solo", "Violins 1-2", "Bassi", "Guitar", *UNKNOWN], ["", "strings.cello"]):
            self.assert_reading(name, sound=sound, may_name=NOBODY)


class ShownNames(NameTest):
    """The documents show a bare label after its groups' names."""

    def test_a_bare_label_takes_its_groups_name(self):
        score = ElementTree.fromstring("""<score-partwise><part-list>
            <part-group type="start"><group-name>Violins</group-name></part-group>
            <score-part id="a"><part-name>I</part-name></score-part>
            <score-part id="b"><part-name>II</part-name></score-part>
            <part-group type="stop"/>
            <score-part id="c"><part-name/></score-part>
            </part-list><part id="a"/><part id="b"/><part id="c"/></score-partwise>""")
        self.assertEqual([each.name for each in musicxml.staves_of(score)], ["Violins I", "Violins II", "(no name)"])

    def test_a_group_with_a_bare_label_takes_the_outer_groups_name(self):
        staves = read_staves(group("Violins", group("I", staff("1"), staff("2")), staff("II")))
        self.assertEqual([each.name for each in staves], ["Violins I 1", "Violins I 2", "Violins II"])

    def test_a_name_is_the_same_however_its_spread_over_groups(self):
        for joints in product([" ", "|", "||"], repeat=2):  # "|" starts a group, and "||" adds one with no name.
            *groups, name = "Strings|Violins{}II{}b".format(*joints).split("|")
            staves = read_staves(*in_groups(groups, [staff(name)]), staff("Viola"))
            self.assertEqual([each.name for each in staves], ["Violins II b", "Viola"], (groups, name))


class Groups(NameTest):
    """A staff that's named for one section, by its own name or else by its group's, is never another's."""

    ONE = {"Violino I": FIRSTS, "2. Violinen": SECONDS, "Viole": VIOLAS, "Violoncelli 1": CELLOS, "Contrabassi": BASSES}
    SEVERAL = {
        "Violoncelli e Bassi": CELLOS | BASSES, "Violas, Cellos": VIOLAS | CELLOS, "Violini I e II": VIOLINS,
        "Violini II e Viole": SECONDS | VIOLAS,
    }
    LABELS = ["", "I", "II", "III", "1", "2.", "b", "IIa"]

    def test_a_staffs_own_name_comes_before_any_groups(self):
        own = {"Va.": VIOLAS, "VA": VIOLAS, "Vla.": VIOLAS, "Vc.": CELLOS, "(Vc)": CELLOS, "Vlc.": CELLOS, "Cb.": BASSES}
        for heading, (name, sections), labels in product([*self.ONE, *self.SEVERAL, "Strings"], own.items(), [[], ["1"], ["II", "a"]]):
            *groups, innermost = [heading, name, *labels]
            self.assert_reading(innermost, groups=groups, sections=sections)

    def test_a_label_keeps_its_groups_one_section_and_raises_no_doubt(self):
        for (heading, sections), outer, inner in product(self.ONE.items(), self.LABELS, self.LABELS):
            self.assert_reading(inner, groups=["Archi", heading, outer], sections=sections, doubtful_for=NOBODY)

    def test_a_sound_does_not_take_a_staff_from_its_groups_one_section(self):
        names = ["I", "2", "1. Pult", "2nd desk", "1-2", "div.", "outside"]
        for (heading, sections), name, sound in product(self.ONE.items(), names, FAMILY_SOUNDS.values()):
            self.assert_reading(name, groups=[heading], sound=sound, sections=sections)
        self.assert_reading("Bassi", groups=["Violoncelli"], sound="strings.contrabass", sections=BASSES, doubtful_for=NOBODY)
        self.assert_reading("div.", groups=["Violoncelli e Bassi"], sound="strings.cello", sections=CELLOS)

    def test_a_number_picks_one_of_a_groups_two_violin_sections(self):
        headings = ["Violini", "Violini I e II", "1st and 2nd Violins", "Violins I-II", "Violins 1-2", "2 Violini"]
        numbers = {"I": FIRSTS, "1.": FIRSTS, "Ib": FIRSTS, "II": SECONDS, "2": SECONDS}
        for heading, between, (number, sections), label in product(headings, ["", "Vl."], numbers.items(), self.LABELS):
            self.assert_reading(label, groups=[heading, between, number], sections=sections)
        self.assert_reading("2", groups=["Violin I 2"], sections=FIRSTS)

    def test_a_section_in_the_name_that_is_shown_reads_the_staff_or_is_in_doubt(self):
        for (heading, named), name in product(self.SEVERAL.items(), [*self.LABELS, "Va.", "Vc."]):
            found = reading(name, groups=[heading])
            self.assertEqual(found.doubtful_for, named - found.sections, (heading, name))
        self.assert_reading("Vc.", groups=["Strings"], sections=CELLOS, doubtful_for=NOBODY)
        self.assert_reading("b", groups=["Violoncelli e Bassi"], sections=CELLOS | BASSES, doubtful_for=NOBODY)

    def test_what_may_be_one_sections_name_is_not_given_to_two(self):
        for sound in ["", "strings.cello", "keyboard.piano"]:
            self.assert_reading("V.C.", groups=["Violoncelli e Bassi"], sound=sound, sections=NOBODY, doubtful_for=ALL)
        self.assert_reading("V.C.", groups=["Violoncelli"], sections=CELLOS)

    def test_a_group_still_completes_a_short_name(self):
        self.assert_reading("Vl.", groups=["Violini II e Viole"], sections=SECONDS, doubtful_for=VIOLAS)
        self.assert_reading("Vc.", groups=["Soli"], sections=NOBODY, doubtful_for=ALL)


unittest.main()
