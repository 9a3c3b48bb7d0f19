#!/usr/bin/env python3
"""Tries the rules for staves' names, by calling the library's Python modules."""
import sys
import unittest
from contextlib import suppress
from itertools import product
from xml.etree import ElementTree

sys.dont_write_bytecode = True
import reader

import musicxml
import vocabulary
from assigning import assign
from musicxml import BadScore, Staff

ALL = {"violin1", "violin2", "viola", "cello", "bass"}
OWN = {
    "Violini I": {"violin1"}, "2nd Violins": {"violin2"}, "1. Violine": {"violin1"}, "Viole": {"viola"}, "Vla. 2": {"viola"},
    "Violoncelles": {"cello"}, "Vcl.": {"cello"}, "Contrabasso": {"bass"}, "Violoncello e Basso": {"cello", "bass"},
}
STRINGS = [
    {"Violin I": "violin1", "Violin II": "violin2", "Viola": "viola", "Cello": "cello", "Double Bass": "bass"},
    {"Violine II": "violin2", "Bratsche 1": "viola", "Alto 2": "viola", "Vc.": "cello", "Kb. I": "bass", "Bass II": "bass"},
    {"Violons II": "violin2", "Altos": "viola", "ALTOS": "viola", "Violoncelles": "cello", "Basses": "bass", "BASSES": "bass"},
]
OTHERS = [
    "Flute", "Flauto", "Flöte", "Flûtes", "Piccolo", "Recorder", "Oboe", "Oboi", "Hautbois",
    "Clarinet", "Clarinetto", "Klarinette", "Bassoon", "Fagotto", "Fagott", "Basson", "Saxophone",
    "Horn", "Hörner", "Corni", "Cor", "Trumpet", "Tromba", "Trompete", "Trompette", "Cornet",
    "Trombone", "Posaune", "Tuba", "Timpani", "Pauken", "Timbales", "Drum", "Guitar",
]
PLAYERS = [name for name in OTHERS if name != "Guitar"] + [
    "Fl.", "Picc.", "Hn.", "Cor anglais", "Englischhorn", "Bassklarinette", "Contrabassoon", "Kontrafagott", "Oboe d'amore",
    "Euphonium", "Percussion", "Schlagzeug", "Gran Cassa", "Cymbals", "Triangle", "Glockenspiel", "Xylophone", "Tam-tam",
    "Harp", "Arpa", "Harfe", "Piano", "Klavier", "Celesta", "Harpsichord", "Cembalo", "Organ", "Orgue",
]
SOLOISTS = ["Solo Violin", "Violin I (Solo e Tutti)", "Violoncello piccolo solo", "Contrabbasso solo", "Viola d'amore", "Viol. solo"]
KNOWN_SOUNDS = [
    "voice.bass", "wind.reed.oboe", "brass.tuba", "drum.timpani", "metal.triangle", "wood.castanets", "rattle.maraca",
    "pitched-percussion.xylophone", "pluck.harp", "keyboard.harpsichord",
]
JOINTS = ["{} e {}", "{} et {}", "{} u. {}", "{} & {}", "{}, {}", "{}/{}", "{} con {}", "{} ({})", "{} - {}", "{} {}"]
UNKNOWN = ["C.B.", "K.-B.", "D. B.", "V.C.", "B.c.", "Continuo", "Violoni", "Br.", "Archi", "Скрипки", "低音提琴"]


def assigned(names, sound=""):
    return assign([Staff([name], sound, [], []) for name in names], corrected={})


def sections(*names, sound=""):
    return [" ".join(staff.sections) for staff in assigned(names, sound)]


def doubts(*names, sound=""):
    return [staff.doubtful_for for staff in assigned(names, sound)]


def is_doubtful(name, sound=""):
    return bool(doubts(name, sound=sound)[0])


def reading(*names, sound=""):
    """Returns the sections that read the last staff, and those that it's doubtful for."""
    return set(sections(*names, sound=sound)[-1].split()), set(doubts(*names, sound=sound)[-1])


def grouped_names(entries):
    return [staff.name for staff in grouped_staves(entries)]


def grouped_staves(entries, sound=""):
    """Returns the staves that are read from a score. An entry is a staff's name, or a group's name and entries."""
    ids = []

    def listed(entry, depth):
        if isinstance(entry, str):
            ids.append(f"P{len(ids)}")
            instrument = f"<score-instrument><instrument-sound>{sound}</instrument-sound></score-instrument>"
            return f'<score-part id="{ids[-1]}"><part-name>{entry}</part-name>{instrument}</score-part>'
        name, inner = entry
        start = f'<part-group type="start" number="{depth}"><group-name>{name}</group-name></part-group>'
        return start + "".join(listed(each, depth + 1) for each in inner) + f'<part-group type="stop" number="{depth}"/>'

    part_list = "".join(listed(entry, 1) for entry in entries)
    parts = "".join(f'<part id="{id}"/>' for id in ids)
    score = ElementTree.fromstring(f"<score-partwise><part-list>{part_list}</part-list>{parts}</score-partwise>")
    return musicxml.staves_of(score)


def grouped_reading(*names, sound=""):
    """Like `reading`, for a staff whose name comes after those of the groups around it."""
    *groups, entry = names
    for group in reversed(groups):
        entry = (group, [entry])
    [staff] = assign(grouped_staves([entry], sound), corrected={})
    return set(staff.sections), set(staff.doubtful_for)


def with_others(name):
    for other, number, joint in product(OTHERS, ["", " II", " 1 & 2"], [" e ", " & ", ", ", "/", " und "]):
        yield from [name + joint + other + number, other + number + joint + name]


class SectionNames(unittest.TestCase):
    """A staff is read by the sections that it names."""

    def test_usual_names(self):
        for expected, names in {
            "violin1": ["Violin I", "Violins 1", "1st Violins", "1. Violine", "Vln. Ib", "Violin I 2", "Violin I 1 & 2", "1ers Violons", "Violin I/2"],
            "violin2": ["Violino II", "Second Violins", "Violin 2a", "Violin II 1", "Vl.II", "Violini secondi"],
            "viola": ["Viola", "Viole", "Bratschen", "Violas (outside)", "Viola 2"],
            "cello": ["Cello", "Violoncelles", "Violoncelli", "Vc."],
            "bass": ["Double Bass", "Contrabasses", "Contrabbassi", "Kontrabässe", "Kontrabaß", "Contrebasses", "String Bass"],
            "violin1 violin2": ["Violins I & II", "Violino I e II", "Violin 1, Violin 2", "Violini I-II", "Violino I. II.", "Vl. I/II", "Vl. 1/2"],
            "cello bass": ["Violoncello e Basso", "Cello/Bass", "Vc. & Cb."],
            "": ["Solo Violin", "Viola d'amore", "Contrabass Clarinet", "Contrabassoon", "Bass Trombone", "Flute I", "Bass"],
        }.items():
            for name in names:
                self.assertEqual(sections(name), [expected], name)

    def test_a_section_that_a_name_rules_out_does_not_read_the_staff(self):
        for (own, readers), other, word in product(OWN.items(), [*OWN, "Bassi", "Altos"], ["senza", "without", "ohne", "sans"]):
            if " e " not in other:
                for name in [f"{own} ({word} {other})", f"{own} {word} {other}", f"{own}, {word} {other}"]:
                    self.assertEqual(reading(name), (readers, ALL - readers), name)
        self.assertEqual(sections("Violini (senza sord.) II"), ["violin2"])


class AltosAndBasses(unittest.TestCase):
    """"Alto" and "Bass" may be strings or singers."""

    def test_singers_are_told_from_strings_by_their_place(self):
        self.assertEqual(
            sections("Violons II", "Altos", "Sopranos", "Altos", "Ténors", "Basses", "Violoncelles", "Basses"),
            ["violin2", "viola", "", "", "", "", "cello", "bass"],
        )

    def test_what_only_resembles_a_string_is_left_out(self):
        self.assertEqual(sections("Violino II", "Viola", "Alto"), ["violin2", "viola", ""])
        self.assertEqual(sections("Cello", "Double Bass", "Bass"), ["cello", "bass", ""])
        self.assertEqual(sections("Picc. in Db", "Cello", "Electric Bass"), ["", "cello", ""])

    def test_a_singer_below_the_section_of_that_name_is_in_no_section(self):
        for (above, singer), label in product(
            [*product(["Viola", "Viole 2", "Bratschen"], ["Alto", "Altos"]), *product(["Double Bass", "Kb. 2"], ["Bass", "Bassi"])],
            ["", " 1", " I"],
        ):
            self.assertEqual(sections(above, singer + label, singer + " 2")[1:], ["", ""], (above, singer + label))


class OtherInstruments(unittest.TestCase):
    """Another instrument neither gets a section's desks nor takes its staff."""

    LOWER_STRINGS = {
        "Viola": "viola", "Bratschen": "viola", "Violoncelli": "cello", "Vc.": "cello",
        "Double Bass": "bass", "Contrabbasso": "bass", "Kb.": "bass", "Violoncello e Basso": "cello bass",
    }
    BASS_LINES = ["Bassi", "Basso", "Basses", "Contrabasso", "Contrebasses", "Double Bass", "Violoncello e Basso"]

    def test_another_instrument_is_in_no_section_wherever_it_stands(self):
        forms = ["{}", "Alto {}", "{} alto", "Bass {} 2", "{} basso", "Contrabass {}", "Cb. {}", "{} in Db", "Db {}"]
        names = [form.format(other) for form, other in product(forms, OTHERS)] + ["Hn. in Db", "Electric Bass"]
        for strings, name in product(STRINGS, names):
            for count in range(len(strings) + 1):
                self.assertEqual(sections(*list(strings)[:count], name), [*list(strings.values())[:count], ""], name)

    def test_a_staff_shared_with_a_wind_is_still_the_strings(self):
        self.assertEqual(sections("Viola e Oboe", "Cello, Bass & Tuba"), ["viola", "cello bass"])
        self.assertRaises(BadScore, sections, "Violino I e Oboe I")

    def test_no_section_loses_a_staff_to_another_instrument(self):
        for own_name, expected in self.LOWER_STRINGS.items():
            for name in with_others(own_name):
                self.assertEqual(sections(name), [expected], name)

    def test_an_instrument_in_brackets_is_read_as_one_after_an_and(self):
        for name, other, above in product([*self.BASS_LINES, "Kb.", "Altos", "Vc."], PLAYERS, ["Violino II", "Violoncello"]):
            for bracketed in [f"{name} ({other})", f"{name} [{other} ad lib.]", f"({other}) {name}"]:
                self.assertEqual(reading(above, bracketed), reading(above, f"{name} e {other}"), (above, bracketed))

    def test_a_size_in_brackets_is_no_section(self):
        for wind, size, above in product(["Clarinet", "Trombone", "Tuba"], ["Alto", "Bass", "Contrabass"], ["Violino II", "Violoncello"]):
            for name in [f"{wind} ({size})", f"{size} {wind} (B flat)", f"{size} (B flat) {wind}", f"{wind} ({size} {wind})"]:
                self.assertEqual(reading(above, name), (set(), set()), (above, name))
        self.assertEqual(reading("Violoncello", "Bass (Electric)"), (set(), ALL))

    def test_the_bass_line_is_never_silenced_by_an_instrument_that_doubles_it(self):
        joints = [*JOINTS, "{} or {}", "{} (senza {})"]
        for name, other, joint in product(self.BASS_LINES, ["Fagotti", "Bassoon", "Fag.", "Cembalo", "Organo"], joints):
            for above, both in product(["Viola", "Violoncello"], [joint.format(name, other), joint.format(other, name)]):
                self.assertIn("bass", set.union(*reading(above, both)), (above, both))
        self.assertIn("bass", set.union(*reading("Violoncello", "Double Bass or Tuba")))


class ViolinNumbers(unittest.TestCase):
    """A violin staff's numbers pick its sections, or it's refused."""

    NUMBERS_BEFORE = [("1st", "2nd"), ("1.", "2."), ("First", "Second"), ("1ers", "2ds"), ("Erste", "Zweite"), ("I", "II")]
    NUMBERS_AFTER = [("I", "II"), ("1", "2"), ("1º", "2º"), ("1°", "2°"), ("1mi", "2di"), ("primi", "secondi"), ("Ia", "IIa")]

    def both_violins(self, joint):
        """Yields the names that have both numbers, in either order, with the word for violins once or twice."""
        for word, step in product(["Violins", "Vl.", "Violine"], [1, -1]):
            for one, other in (numbers[::step] for numbers in self.NUMBERS_BEFORE):
                yield from [f"{one}{joint}{other} {word}", f"{one} {word}{joint}{other} {word}"]
            for one, other in (numbers[::step] for numbers in self.NUMBERS_AFTER):
                yield from [f"{word} {one}{joint}{other}", f"{word} {one}{joint}{word} {other}"]

    def test_a_violin_staff_of_no_known_section_is_refused(self):
        for name in ["Violin", "Violins", "Violin III", "Violin 3 1", "Violin 12", "3 " + "1 " * 99 + "x Violin"]:
            self.assertRaises(BadScore, sections, name)

    def test_a_staffs_own_number_never_changes_its_section(self):
        for (numeral, expected), word, joint, label in product(
            {"I": "violin1", "II": "violin2", "i": "violin1"}.items(),
            ["Violin", "Vl.", "Violini"],
            [" ", "/", " / ", ", ", ",", "., ", "-", ".", ": ", " ("],
            ["1", "2", "3", "2a", "2nd desk", "2. Pult", "1 & 2"],
        ):
            name = f"{word} {numeral}{joint}{label}"
            self.assertEqual(sections(name), [expected], name)

    def test_two_violin_numbers_with_an_and_are_shared(self):
        for joint in [" & ", "+", " and ", " e ", " ed ", " und ", " u. ", " et "]:
            for name in self.both_violins(joint):
                self.assertEqual(reading(name), ({"violin1", "violin2"}, set()), name)
        for name in ["1st Violins/2nd Violins", "Violin II, Violin I", "Violin I, 2nd Violins", "1st Violins & 2nd", "Violin I div. & Violin II"]:
            self.assertEqual(reading(name), ({"violin1", "violin2"}, set()), name)

    def test_two_violin_numbers_with_no_and_go_by_the_first(self):
        for name in ["Violins 1-2", "Violins 1.2", "Violin I 2", "Violin I/2", "Violino I Violino II", "Violin 1, 2nd desk", "2nd Violins 1"]:
            readers = {"violin2"} if name.startswith("2") else {"violin1"}
            self.assertEqual(reading(name), (readers, {"violin1", "violin2"} - readers), name)
        for name in ["Violin II/1", "Violin 2, 1", "2nd Violins, 1", "2 Violini"]:
            self.assertEqual(reading(name), ({"violin2"}, {"violin1"}), name)

    def test_a_staff_with_both_violin_numbers_silences_neither_and_doubts_no_other_section(self):
        for joint in [" ", "-", " – ", ". ", ": ", "/", ", "]:
            for name in self.both_violins(joint):
                self.assertEqual(set.union(*reading(name)), {"violin1", "violin2"}, name)

    def test_another_instruments_number_is_never_taken_for_the_violins(self):
        for own_name, expected in {"Violino I": "violin1", "2nd Violins": "violin2"}.items():
            for name in with_others(own_name):
                with suppress(BadScore):
                    self.assertEqual(sections(name), [expected], name)

    def test_a_number_that_belongs_to_something_else_never_picks_the_violins(self):
        violins = {"Violin I": "violin1", "1st Violins": "violin1", "Violine II": "violin2", "2. Violine": "violin2"}
        for (own, section), number in product(violins.items(), ["I", "II", "1", "2"]):
            names = [f"{owner} {number} {own}" for owner in ["Orch.", "Coro", "Gruppe"]] + [f"{own} (Orch. {number})"]
            for other in [f"Viola {number}", f"{number}. Cello", f"Cembalo {number}"]:
                names += [f"{own} & {other}", f"{other} & {own}"]
            for name in names:
                self.assertEqual(reading(name)[0] & {"violin1", "violin2"}, {section}, name)
        self.assertEqual(reading("Violin I & Viola 2"), ({"violin1", "viola"}, set()))
        self.assertEqual(reading("Viola & 1st & 2nd Violins"), ({"violin1", "violin2", "viola"}, set()))
        for name in ["Violini e Viole I", "Violini e Viole I e II"]:
            self.assertRaises(BadScore, sections, name)


class SoloistsAndContinuo(unittest.TestCase):
    """Their staves are always doubtful."""

    def test_a_soloists_staff_is_no_sections_in_any_language(self):
        words = "solo sola soli sole solos solista soliste solisti solistes solist solistin solisten seul seule seuls seules soloist soloists"
        strings = ["Violine", "Violine 1", "Geige", "Viola", "Bratsche", "Cello", "Violoncello", "Kontrabass"]
        for name, sound in product(strings, ["", *vocabulary.FAMILY_SOUNDS.values()]):
            apart = [form.format(name, word) for word in words.split() for form in ["{} {}", "{} ({})", "{1}-{0}"]]
            for solo in [*apart, f"Solo{name.lower()}", f"{name.split()[0]}solo"]:
                self.assertEqual(reading(solo, sound=sound), (set(), ALL), (solo, sound))
        for name in ["Vc. seul Fagotto", "Tenor Bratsche sola"]:
            self.assertEqual(reading(name), (set(), ALL), name)
        for name in ["Soloflöte", "Oboe sola", "Corno in Sol"]:
            self.assertEqual(reading(name), (set(), set()), name)

    def test_a_continuo_or_a_string_soloist_is_doubtful_whatever_its_sound(self):
        names = SOLOISTS + ["Continuo", "Basso continuo", "Cembalo (Continuo)", "Basse continue", "B.c."]
        for name, sound in product(names, ["", "strings.cello", "strings.contrabass", *KNOWN_SOUNDS]):
            self.assertTrue(is_doubtful(name, sound), (name, sound))

    def test_a_continuo_keeps_the_section_that_its_name_or_sound_gives_it(self):
        self.assertEqual(sections("Continuo", sound="strings.cello"), ["cello"])
        self.assertEqual(reading("Violoncello (Continuo)", sound="strings.cello"), ({"cello"}, ALL - {"cello"}))


class Sounds(unittest.TestCase):
    """A sound may give a staff to a section, or keep it from one."""

    def test_the_sound_settles_what_the_name_leaves_open(self):
        self.assertEqual(sections("Cello", "Bass", sound="voice.bass")[1], "")
        self.assertEqual(sections("Альты", sound="strings.viola"), ["viola"])

    def test_a_sound_does_not_explain_a_name(self):
        for name in [*UNKNOWN, "Bassi", "Violoncelles et C.B."]:
            self.assertEqual(reading(name, sound="strings.cello"), ({"cello"}, ALL - {"cello"}), name)

    def test_a_winds_or_a_singers_sound_still_settles_a_strings_name(self):
        for sound in ["voice.alto", "wind.reed.oboe", "brass.tuba"]:
            self.assertFalse(is_doubtful("Viola", sound), sound)

    def test_a_staff_that_only_a_keyboards_sound_keeps_from_its_section_is_doubtful(self):
        for names, sound in product(STRINGS, ["keyboard.piano", "keyboard.organ.pipe"]):
            self.assertEqual(sections(*names, sound=sound), [""] * len(names))
            self.assertEqual(doubts(*names, sound=sound), [vocabulary.SECTIONS] * len(names), names)
        self.assertEqual(doubts("Violins", "Piano", "Bass", sound="keyboard.piano"), [vocabulary.SECTIONS, [], []])

    def test_only_a_winds_or_a_singers_sound_silences_a_section_that_is_named(self):
        names = {**OWN, "Basso (Cembalo)": {"cello", "bass"}, "Organo e Bassi": {"cello", "bass"}, "Double Bass or Tuba": {"bass"}}
        for (name, named), sound in product(names.items(), KNOWN_SOUNDS):
            if sound.startswith(("voice.", "wind.", "brass.")):
                self.assertEqual(reading(name, sound=sound), (set(), set()), (name, sound))
            else:
                self.assertLessEqual(named, set.union(*reading(name, sound=sound)), (name, sound))


class Doubts(unittest.TestCase):
    """A section that a name may stand for has to read the staff or be in doubt. Otherwise it would be tacet."""

    SINGERS = ["Soprano", "Mezzo-soprano", "Contralto", "Tenore", "Ténors", "Baritone", "Voice", "Singstimme", "Coro", "Chœur"]
    UNREAD_STRINGS = ["Bass", "Bassi", "Alto", "Viol. I", "Tenor Viol", "Strings", "Archi"]

    def test_a_known_name_is_not_doubtful(self):
        forms = ["{}", "{} 1 & 2", "{} solo", "Bass {}", "Alto {}", "Contrabass {}", "{} in E flat", "{}, ad lib."]
        for form, name in product(forms, self.SINGERS + PLAYERS):
            self.assertFalse(is_doubtful(form.format(name)), form.format(name))
        for name in ["Soprano/Alto", "Tenor & Bass", "Violin I", "Violoncello e Basso"]:
            self.assertFalse(is_doubtful(name), name)

    def test_any_other_name_is_doubtful_unless_its_sound_is_known(self):
        for name in self.UNREAD_STRINGS + ["Alto solo", "Solo", "outside", "(no name)", "Guitar", "Electric Bass", "Скрипки"]:
            for sound in ["", "strings.group", "pluck.guitar"]:
                self.assertTrue(is_doubtful(name, sound), (name, sound))
            for sound in KNOWN_SOUNDS:
                self.assertFalse(is_doubtful(name, sound), (name, sound))

    def test_a_known_name_beside_a_string_does_not_hide_it(self):
        for name, other, joint in product(self.UNREAD_STRINGS + SOLOISTS, PLAYERS, [" e ", ", ", "/", " con "]):
            for both in [name + joint + other, other + joint + name]:
                self.assertTrue(is_doubtful(both), both)

    def test_a_name_that_is_unknown_alone_is_not_hidden_by_a_known_one(self):
        for (own, readers), unknown, joint in product(OWN.items(), UNKNOWN, JOINTS):
            self.assertEqual(reading(unknown), (set(), ALL), unknown)
            for known in [own, f"{own} div.", f"{own} e Cembalo", f"Organo e {own}"]:
                for name in [joint.format(known, unknown), joint.format(unknown, known)]:
                    self.assertEqual(reading(name), (readers, ALL - readers), name)

    def test_a_letter_after_an_and_may_be_a_section(self):
        for name in ["Vc. e B.", "Vc. 1/B.", "B. & Vc."]:
            self.assertEqual(reading(name), ({"cello"}, ALL - {"cello"}), name)

    def test_a_label_or_a_div_raises_no_doubt(self):
        labels = ["a", "B", "3", "III", "3b", "IVa", "3rd", "terzi", "a & b", "a-c", "3/4", "div.", "divisi", "div. a 2", "geteilt", "3. Pult"]
        for (own, readers), label, form in product(OWN.items(), labels, ["{} {}", "{} ({})", "{}: {}"]):
            self.assertEqual(reading(form.format(own, label)), (readers, set()), form.format(own, label))
        for above, name, section in [("Violons II", "Altos 2", "viola"), ("Violoncelli", "Bassi", "bass"), ("Flûte", "1ers Violons", "violin1")]:
            self.assertEqual(reading(above, name), ({section}, set()), name)
        for name in ["Viola, b", "Viola a, b", "Viola, 2", "Viola, div."]:
            self.assertEqual(reading(name), ({"viola"}, set()), name)

    def test_a_known_instrument_raises_no_doubt(self):
        others = [name for name in PLAYERS if "amore" not in name]  # That word makes any staff a soloist's.
        others += ["Bass Clarinet", "Trombone basso", "Fagotti 1 & 2", "Fagotto I ad lib.", "Horn in B flat"]
        for (own, section), other, joint in product([("Viola", "viola"), ("Kb.", "bass")], others, ["{} e {}", "{} & {}", "{}, {}"]):
            for name in [joint.format(own, other), joint.format(other, own)]:
                self.assertEqual(reading(name), ({section}, set()), name)

    def test_which_sections_a_doubtful_staff_may_name(self):
        def may_name(name, sound=""):
            return set(assigned([name], sound)[0].may_name)

        for (own, readers), unknown, joint in product(OWN.items(), UNKNOWN, JOINTS[:7]):
            for name in [joint.format(own, unknown), joint.format(unknown, own)]:
                self.assertEqual(may_name(name), ALL - readers, name)
        for own, readers in OWN.items():
            self.assertEqual(may_name(own, "keyboard.piano"), readers, own)
            for name in [own, f"{own} (outside)", f"{own}, senza Bassi"]:
                self.assertEqual(may_name(name), set(), name)
        for name in ["Violoncello solo e Contrabassi", "Contrabasso con Fagotto"]:
            self.assertEqual(may_name(name), {"bass"}, name)
        for name in ["Viola sola", "Violin I solo", "Violins 1-2", "Bassi", "Guitar", *UNKNOWN]:
            self.assertEqual(may_name(name) | may_name(name, "strings.cello"), set(), name)


class ShownNames(unittest.TestCase):
    """The documents show a bare label after its groups' names."""

    def test_a_bare_label_takes_its_groups_name(self):
        score = ElementTree.fromstring("""<score-partwise><part-list>
            <part-group type="start"><group-name>Violins</group-name></part-group>
            <score-part id="a"><part-name>I</part-name></score-part>
            <score-part id="b"><part-name>II</part-name></score-part>
            <part-group type="stop"/>
            <score-part id="c"><part-name/></score-part>
            </part-list><part id="a"/><part id="b"/><part id="c"/></score-partwise>""")
        self.assertEqual([staff.name for staff in musicxml.staves_of(score)], ["Violins I", "Violins II", "(no name)"])

    def test_a_group_with_a_bare_label_takes_the_outer_groups_name(self):
        self.assertEqual(grouped_names([("Violins", [("I", ["1", "2"]), "II"])]), ["Violins I 1", "Violins I 2", "Violins II"])

    def test_a_name_is_the_same_however_its_spread_over_groups(self):
        for joints in product([" ", "|", "||"], repeat=2):  # "|" starts a group, and "||" adds one with no name.
            *groups, entry = "Strings|Violins{}II{}b".format(*joints).split("|")
            for group in reversed(groups):
                entry = (group, [entry])
            self.assertEqual(grouped_names([entry, "Viola"]), ["Violins II b", "Viola"], entry)


class Groups(unittest.TestCase):
    """A staff that's named for one section, by its own name or else by its group's, is never another's."""

    ONE = {"Violino I": "violin1", "2. Violinen": "violin2", "Viole": "viola", "Violoncelli 1": "cello", "Contrabassi": "bass"}
    SEVERAL = {
        "Violoncelli e Bassi": {"cello", "bass"}, "Violas, Cellos": {"viola", "cello"}, "Violini I e II": {"violin1", "violin2"},
        "Violini II e Viole": {"violin2", "viola"},
    }
    LABELS = ["", "I", "II", "III", "1", "2.", "b", "IIa"]

    def test_a_staffs_own_name_comes_before_any_groups(self):
        own = {"Va.": "viola", "VA": "viola", "Vla.": "viola", "Vc.": "cello", "(Vc)": "cello", "Vlc.": "cello", "Cb.": "bass"}
        for group, (name, section), labels in product([*self.ONE, *self.SEVERAL, "Strings"], own.items(), [[], ["1"], ["II", "a"]]):
            self.assertEqual(grouped_reading(group, name, *labels)[0], {section}, (group, name, labels))

    def test_a_label_keeps_its_groups_one_section_and_raises_no_doubt(self):
        for (group, section), outer, inner in product(self.ONE.items(), self.LABELS, self.LABELS):
            self.assertEqual(grouped_reading("Archi", group, outer, inner), ({section}, set()), (group, outer, inner))

    def test_a_sound_does_not_take_a_staff_from_its_groups_one_section(self):
        names = ["I", "2", "1. Pult", "2nd desk", "1-2", "div.", "outside"]
        for (group, section), name, sound in product(self.ONE.items(), names, vocabulary.FAMILY_SOUNDS.values()):
            self.assertEqual(grouped_reading(group, name, sound=sound)[0], {section}, (group, name, sound))
        self.assertEqual(grouped_reading("Violoncelli", "Bassi", sound="strings.contrabass"), ({"bass"}, set()))
        self.assertEqual(grouped_reading("Violoncelli e Bassi", "div.", sound="strings.cello")[0], {"cello"})

    def test_a_number_picks_one_of_a_groups_two_violin_sections(self):
        groups = ["Violini", "Violini I e II", "1st and 2nd Violins", "Violins I-II", "Violins 1-2", "2 Violini"]
        numbers = {"I": "violin1", "1.": "violin1", "Ib": "violin1", "II": "violin2", "2": "violin2"}
        for group, between, (number, section), label in product(groups, ["", "Vl."], numbers.items(), self.LABELS):
            self.assertEqual(grouped_reading(group, between, number, label)[0], {section}, (group, between, number, label))
        self.assertEqual(grouped_reading("Violin I 2", "2")[0], {"violin1"})

    def test_a_section_in_the_name_that_is_shown_reads_the_staff_or_is_in_doubt(self):
        for (group, named), name in product(self.SEVERAL.items(), [*self.LABELS, "Va.", "Vc."]):
            readers, doubted = grouped_reading(group, name)
            self.assertEqual(doubted, named - readers, (group, name))
        self.assertEqual(grouped_reading("Strings", "Vc."), ({"cello"}, set()))
        self.assertEqual(grouped_reading("Violoncelli e Bassi", "b"), ({"cello", "bass"}, set()))

    def test_what_may_be_one_sections_name_is_not_given_to_two(self):
        for sound in ["", "strings.cello", "keyboard.piano"]:
            self.assertEqual(grouped_reading("Violoncelli e Bassi", "V.C.", sound=sound), (set(), ALL), sound)
        self.assertEqual(grouped_reading("Violoncelli", "V.C.")[0], {"cello"})

    def test_a_group_still_completes_a_short_name(self):
        self.assertEqual(grouped_reading("Violini II e Viole", "Vl."), ({"violin2"}, {"viola"}))
        self.assertEqual(grouped_reading("Soli", "Vc."), (set(), ALL))


unittest.main()
