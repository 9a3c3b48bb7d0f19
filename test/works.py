#!/usr/bin/env python3
"""Runs the built program on small works that are written out here, and reads both documents."""
import re
import sys
import tempfile
import unittest
from itertools import combinations, permutations
from pathlib import Path

sys.dont_write_bytecode = True
import program
from scores import NOTE, REST, chord, group, in_voices, mark, note, one_note_each, score, staff


class Work(unittest.TestCase):
    def plan(self, files, staves=(), passages=(), **desks):
        """Plans the work that the first file belongs to. Returns the reasons for what's NOT PLANNED.

        `staves` and `passages` are the work's corrections.
        """
        work = Path(next(iter(files))).parts[0]
        season = {"concerts": [{"name": "Spring", "desks": desks, "works": [work]}]}
        if staves or passages:
            season["corrections"] = [{"work": work, "staves": staves, "passages": passages}]
        return self.plan_season(files, season, work)

    def run_season(self, files, season):
        """Each file has its text, or a Path if it's a link. Returns the run and its folder."""
        folder = Path(self.enterContext(tempfile.TemporaryDirectory(dir=".")))
        for name, text in files.items():
            file = folder / "scores" / name
            file.parent.mkdir(parents=True, exist_ok=True)
            if isinstance(text, Path):
                file.symlink_to(text)
            else:
                file.write_text(text, encoding="utf-8")
        program.write_season(season, folder)
        return program.run(folder), folder

    def plan_season(self, files, season, work):
        """Only `work`, in the concert "Spring", may have anything NOT PLANNED. Returns the reasons."""
        run, folder = self.run_season(files, season)
        reasons = lines_after(f"divisi: Spring: {work}: ", run.stderr)
        self.assertEqual((run.returncode, run.stdout), (1 if reasons else 0, ""), run.stderr)
        self.chart, self.print_list = (program.document(name, folder) for name in program.DOCUMENTS)
        for document in [self.chart, self.print_list]:
            self.assertEqual(lines_after("NOT PLANNED: ", document), reasons)
        return reasons


def lines_after(prefix, text):
    return [line.removeprefix(prefix) for line in text.splitlines() if line.startswith(prefix)]


def staff_correction(name, *sections, **nth):
    return {"name": name, "sections": sections, **nth}


def passage_correction(section, first, last, voices, movement="allegro", **solos):
    return {"movement": movement, "section": section, "from": str(first), "to": str(last), "voices": voices, **solos}


class DoubtfulStaves(Work):
    def test_bassi_may_be_the_cellos_and_the_basses(self):
        files = {"allegro.xml": one_note_each("Violino I", "Violino II", "Viola", "Bassi")}
        self.assertEqual(self.plan(files, violin1=8, violin2=7, viola=6, cello=5, bass=4), [
            "Cello has no staff in allegro (doubtful staves: Bassi)",
            "Double bass has no staff in allegro (doubtful staves: Bassi)",
        ])
        self.assertEqual(self.chart.count("Every desk reads part A."), 3)
        self.assertNotIn("tacet", self.chart + self.print_list)

    def test_an_unknown_abbreviation_may_be_a_sections(self):
        files = {"air.xml": one_note_each("Viol. I", "Viol. II", "Viola")}
        self.assertEqual(self.plan(files, violin1=8, viola=6), ["Violin I has no staff in air (doubtful staves: Viol. I, Viol. II)"])

    def test_one_movement_is_enough(self):
        files = {
            "suite/1.xml": one_note_each("Violin I", "Viola"),
            "suite/2.xml": one_note_each("Flute", "Violin I (Solo e Tutti)", "Viola"),
        }
        self.assertEqual(self.plan(files, violin1=8, viola=6), ["Violin I has no staff in 2 (doubtful staves: Violin I (Solo e Tutti))"])

    def test_the_doubt_comes_before_too_few_desks(self):
        files = {
            "suite/1.xml": one_note_each("Viola 1", "Viola 2"),
            "suite/2.xml": one_note_each("Guitar", "Oboe", "Guitar"),
            "suite/3.xml": one_note_each("Continuo"),
        }
        self.assertEqual(self.plan(files, viola=1), ["Viola has no staff in 2 (doubtful staves: Guitar, Guitar)"])
        self.assertEqual(self.plan(files), ["Viola has 0 desks for 2 voices in 1, bar 1"])

    def test_a_viola_with_a_pianos_sound_is_not_tacet(self):
        def files(bar):
            return {"air.xml": score(staff("Violin I", NOTE), staff("Viola", bar, sound="keyboard.piano"))}

        self.assertEqual(self.plan(files(NOTE), violin1=8, viola=6), ["Viola has no staff in air (doubtful staves: Viola)"])
        self.assertEqual(self.plan(files(REST), violin1=8, viola=6), [])

    def test_a_keyboards_sound_leaves_the_staff_below_doubtful_too(self):
        lower = [staff(name, NOTE, sound="keyboard.piano") for name in ["Violoncello", "Basso"]]
        files = {"allegro.xml": score(staff("Viola", NOTE), *lower)}
        self.assertEqual(self.plan(files, viola=4, bass=2), ["Double bass has no staff in allegro (doubtful staves: Violoncello, Basso)"])

    def test_a_work_with_only_doubtful_staves_has_no_strings(self):
        self.assertEqual(self.plan({"air.xml": one_note_each("Continuo")}, cello=2), ["it has no string staves"])


class StaffNames(Work):
    def test_a_name_that_is_partly_understood_is_doubtful_for_the_other_sections(self):
        for name in ["Violoncelles et C.B.", "Violoncello e Continuo", "Vcl. u. K.-B."]:
            reasons = self.plan({"allegro.xml": one_note_each("Viola", name)}, viola=4, cello=4, bass=2)
            self.assertEqual(reasons, [f"Double bass has no staff in allegro (doubtful staves: {name})"])
            self.assertIn(f"Cello, 4 desks (staves: {name})\nNo divisi.", self.chart)
        self.assertEqual(self.plan({"allegro.xml": one_note_each("Viole e Bassi")}, viola=4, cello=4, bass=2), [
            "Cello has no staff in allegro (doubtful staves: Viole e Bassi)",
            "Double bass has no staff in allegro (doubtful staves: Viole e Bassi)",
        ])

    def test_labels_and_known_instruments_raise_no_doubt(self):
        files = {"allegro.xml": one_note_each("Bass Clarinet", "Clarinet (Contrabass)", "Viola", "Viola b", "Violoncello e Fagotto")}
        self.assertEqual(self.plan(files, viola=4, cello=4, bass=2), [])
        self.assertIn("Double bass, 2 desks: tacet", self.chart)

    def test_brackets_do_not_silence_the_bass_line(self):
        for name in ["Bassi (Fagotti)", "Basso (Cembalo)"]:
            self.assertEqual(self.plan({"allegro.xml": one_note_each("Viola", name)}, viola=4, cello=4, bass=2), [
                f"Cello has no staff in allegro (doubtful staves: {name})",
                f"Double bass has no staff in allegro (doubtful staves: {name})",
            ])
        files = {"allegro.xml": score(staff("Violoncello", NOTE, NOTE), staff("Contrabasso (Fagotto ad lib.)", NOTE, in_voices(2)))}
        self.assertEqual(self.plan(files, viola=4, cello=4, bass=1), ["Double bass has 1 desk for 2 voices in allegro, bar 2"])

    def test_a_staff_that_names_both_violin_sections_is_shared(self):
        for name in ["1st Violins & 2nd Violins", "1. Violine und 2. Violine", "Violini 1º e 2º"]:
            self.assertEqual(self.plan({"allegro.xml": score(staff(name, in_voices(2), NOTE))}, violin1=1, violin2=1), [])
            self.assertEqual(self.chart.count("No divisi. Every desk reads part A."), 2, name)

    def test_two_numbers_with_no_and_are_doubtful_only_for_the_other_violins(self):
        files = {"allegro.xml": score(staff("Violins 1-2", in_voices(2), NOTE))}
        reasons = self.plan(files, violin1=6, violin2=5, viola=4)
        self.assertEqual(reasons, ["Violin II has no staff in allegro (doubtful staves: Violins 1-2)"])
        self.assertRegex(self.chart, r"\nallegro +bar 1 +in 2 ")
        self.assertIn("Viola, 4 desks: tacet", self.chart)
        self.assertEqual(self.plan({"allegro.xml": one_note_each("Guitar", "Violins 1-2")}, violin1=6, violin2=5, viola=4), [
            "Violin II has no staff in allegro (doubtful staves: Guitar, Violins 1-2)",
            "Viola has no staff in allegro (doubtful staves: Guitar)",
        ])

    def test_no_desk_is_seated_on_a_soloists_staff(self):
        for name in ["Viola sola", "Solobratsche"]:
            files = {"allegro.xml": score(staff(name, NOTE, sound="strings.viola"), staff("Viole", NOTE))}
            self.assertEqual(self.plan(files, viola=1), [])
            self.assertIn("Viola, 1 desk (staves: Viole)\nNo divisi.", self.chart)
            self.assertIn(f"Staves in no string section: {name}\n", self.print_list)

    def test_a_staff_in_a_group_of_two_sections_is_only_its_own(self):
        files = {"allegro.xml": score(group("Violoncelli e Bassi", staff("Vc.", in_voices(2), NOTE), staff("Cb.", NOTE, NOTE)))}
        self.assertEqual(self.plan(files, cello=1, bass=2), ["Cello has 1 desk for 2 voices in allegro, bar 1"])
        self.assertEqual(self.plan(files, viola=4, cello=4, bass=2), [])
        self.assertRegex(self.chart, r"Cello, 4 desks \(staves: Violoncelli e Bassi Vc.\)\n.*\n.*\nallegro +bar 1 +in 2 ")
        self.assertIn("Double bass, 2 desks (staves: Cb.)\nNo divisi.", self.chart)

        files = {"allegro.xml": score(group("Violas & Cellos", staff("Va.", NOTE), staff("Vc.", NOTE)))}
        self.assertEqual(self.plan(files, viola=1, cello=1, bass=1), [])

    def test_a_label_picks_one_of_a_groups_two_violin_sections(self):
        files = {"allegro.xml": score(group("Violini I e II", staff("I", NOTE, NOTE), staff("II", in_voices(2), NOTE)))}
        self.assertEqual(self.plan(files, violin1=1, violin2=1), ["Violin II has 1 desk for 2 voices in allegro, bar 1"])

    def test_a_staff_in_a_group_is_corrected_by_the_name_that_is_shown(self):
        files = {"allegro.xml": score(group("Violoncelli e Bassi", staff("Vc.", NOTE), staff("Cb.", NOTE)))}
        self.assertEqual(self.plan(files, [staff_correction("Violoncelli e Bassi Vc.", "viola")], viola=1, cello=1, bass=1), [])
        self.assertIn("Viola, 1 desk (staves: Violoncelli e Bassi Vc.)", self.chart)
        self.assertIn("Cello, 1 desk: tacet", self.chart)

    def test_a_staff_without_the_basses_is_not_theirs(self):
        files = {"allegro.xml": score(staff("Violoncelli (senza Bassi)", in_voices(2), NOTE), staff("Contrabassi", NOTE, NOTE))}
        self.assertEqual(self.plan(files, cello=1, bass=1), ["Cello has 1 desk for 2 voices in allegro, bar 1"])

    def test_an_orchestras_number_is_not_the_violins(self):
        files = {"allegro.xml": one_note_each("Orch. I Violin I", "Orch. I Violin II")}
        self.assertEqual(self.plan(files, violin1=1, violin2=1), [])
        self.assertIn("Violin II, 1 desk (staves: Orch. I Violin II)", self.chart)

    def test_the_sound_of_a_harpsichord_or_a_drum_silences_no_section(self):
        for name, sound in [("Basso (Cembalo)", "keyboard.harpsichord"), ("Contrabasso e Timpani", "drum.timpani")]:
            files = {"allegro.xml": score(staff("Viola", NOTE), staff(name, NOTE, sound=sound))}
            self.assertEqual(self.plan(files, viola=4, bass=2), [f"Double bass has no staff in allegro (doubtful staves: {name})"])

    def test_an_empty_staff_does_not_silence_a_section_that_another_may_name(self):
        def files(*bass):
            return {"allegro.xml": score(staff("Violoncelles et C.B.", NOTE, NOTE), staff("Contrebasses", *bass))}

        reason = "Double bass has no notes on its own staff in allegro (doubtful staves: Violoncelles et C.B.)"
        self.assertEqual(self.plan(files(REST, REST), cello=4, bass=2), [reason])
        self.assertEqual(self.plan(files(REST, NOTE), cello=4, bass=2), [])
        self.assertEqual(self.plan(files(REST, REST), [staff_correction("Violoncelles et C.B.", "cello")], cello=4, bass=2), [])

    def test_an_empty_staff_is_still_tacet_beside_one_that_does_not_name_it(self):
        for name in ["Guitar", "Continuo", "Contrabasso solo", "Violas (outside)", "Violoncelli (senza Bassi)"]:
            files = {"allegro.xml": score(staff("Viola", NOTE), staff("Cello", NOTE), staff(name, NOTE), staff("Contrabassi", REST))}
            self.assertEqual(self.plan(files, viola=2, cello=2, bass=2), [], name)
            self.assertIn("Double bass, 2 desks: tacet", self.chart)

    def test_an_empty_staff_lifts_the_doubt_about_a_name_that_only_hints_at_its_section(self):
        for name, own, section in [
            ("Bassi", "Double bass", "bass"), ("Bassi (Fagotti)", "Double bass", "bass"), ("Vc. (C.B.)", "Double bass", "bass"),
            ("Alto", "Viola", "viola"), ("Viol. I", "Violin I", "violin1"), ("Violins 1-2", "Violin II", "violin2"),
        ]:
            staves = [staff(name, NOTE), staff("Cello", NOTE)]
            reasons = self.plan({"air.xml": score(*staves)}, **{section: 2})
            self.assertIn(f"{own} has no staff in air (doubtful staves: {name})", reasons)
            self.plan({"air.xml": score(*staves, staff(own, REST))}, **{section: 2})
            self.assertIn(f"{own}, 2 desks: tacet", self.chart, name)


class Marks(Work):
    def test_a_bare_number_changes_the_div_in_force(self):
        files = {"elegy.xml": score(staff("Viola", mark("div. a 2") + chord(2), mark("a 3") + chord(3)))}
        self.assertEqual(self.plan(files, viola=2), ["Viola has 2 desks for 3 voices in elegy, bar 2"])

    def test_a_div_beside_a_unis_divides_a_shared_staff(self):
        refusal = 'march.xml: bar 1 of the shared staff "Violoncello e Basso" divides, so each section needs its own staff'
        for marks in [["Vc. div., Cb. unis."], ["Vc. div.", "Cb. unis."], ["Cb. unis.", "Vc. div."], ["Vc. div. a 2, Cb. unis."]]:
            files = {"march.xml": score(staff("Violoncello e Basso", "".join(map(mark, marks)) + chord(3)))}
            self.assertEqual(self.plan(files, cello=5, bass=4), [refusal], marks)

    def test_a_divs_number_is_ignored_on_a_shared_staff(self):
        refusal = 'march.xml: bar 2 of the shared staff "Violoncello e Basso" divides, so each section needs its own staff'
        for first, second in [("Vc. div. a 2", "dolce"), ("div. a 1", "dolce"), ("div.", "a 2")]:
            files = {"march.xml": score(staff("Violoncello e Basso", mark(first) + chord(2), mark(second) + chord(3)))}
            self.assertEqual(self.plan(files, cello=5, bass=4), [refusal], first)

    def test_non_div_says_only_unis(self):
        files = {"march.xml": score(staff("Violoncello e Basso", mark("Vc. non div., Cb. unis.") + chord(3)))}
        self.assertEqual(self.plan(files, cello=5, bass=4), [])


class UnisonStaff(Work):
    def test_no_desk_is_seated_on_its_rests(self):
        others = [staff("Flute", NOTE, NOTE), staff("Harp", NOTE, NOTE)]
        files = {"nocturne.xml": score(*others, staff("Viola", NOTE, REST), staff("Viola a", REST, NOTE), staff("Viola b", REST, NOTE))}
        self.assertEqual(self.plan(files, violin1=8, viola=2), [])
        self.assertRegex(self.chart, r"\nnocturne +bar 2 +in 2 +1 +2\n")


class MovementsInOneFile(Work):
    def test_a_div_ends_with_its_movement(self):
        files = {"symphony.xml": score(staff("Viola", NOTE, mark("div.") + chord(2), chord(4), in_voices(3), numbers=[1, 2, 1, 2]))}
        self.assertEqual(self.plan(files, viola=2), ["Viola has 2 desks for 3 voices in symphony (2), bar 2"])
        self.assertEqual(self.plan(files, viola=3), [])
        self.assertRegex(self.chart, r"\nsymphony \(1\) +bar 2 +in 2 .*\nsymphony \(2\) +bar 2 +in 3 ")

    def test_only_a_return_to_0_or_1_begins_a_movement(self):
        def files(numbers):
            return {"air.xml": score(staff("Viola", mark("div.") + NOTE, NOTE, chord(3), numbers=numbers))}

        for numbers in [[1, 2, 0], [0, 1, 0], [7, 8, 1], [2, "X1", 1], [1, 2, "1a"]]:
            self.assertEqual(self.plan(files(numbers), viola=2), [], numbers)
        for numbers in [[1, 9, 2], [1, 12, 10], [0, 1, 1], [0, "1a", "1b"], [1, 2, "X1"]]:
            reason = f"Viola has 2 desks for 3 voices in air, bar {numbers[-1]}"
            self.assertEqual(self.plan(files(numbers), viola=2), [reason])

    def test_messages_name_the_movement(self):
        numbers = [1, 2, 0, 1]
        files = {"mass.xml": score(staff("Viola", *[NOTE] * 4, numbers=numbers), staff("Bassi", REST, REST, REST, NOTE, numbers=numbers))}
        self.assertEqual(self.plan(files, viola=2, cello=2), ["Cello has no staff in mass (2) (doubtful staves: Bassi)"])
        files = {"mass.xml": score(staff("Cello/Bass", NOTE, NOTE, in_voices(3), numbers=[1, 2, 1]))}
        self.assertEqual(self.plan(files, cello=2), [
            'mass (2): bar 1 of the shared staff "Cello/Bass" divides, so each section needs its own staff',
        ])


class Folders(Work):
    AIR = one_note_each("Viola")

    def test_a_missing_work_costs_no_other(self):
        season = {"concerts": [{"name": "Spring", "desks": {"viola": 4}, "works": ["lost.xml", "allegro.xml"]}]}
        reasons = self.plan_season({"allegro.xml": score(staff("Viola", in_voices(2), NOTE))}, season, "lost.xml")
        self.assertEqual(reasons, ["lost.xml: no such file or directory"])
        self.assertRegex(self.chart, r"\nallegro +bar 1 +in 2 +1 +2\n")
        self.assertRegex(self.print_list, r"\nViola +A +1-2 .*\nViola +B +3-4 ")

    def test_an_act_in_a_subfolder_is_not_skipped(self):
        files = {"opera/overture.xml": self.AIR, "opera/act1/1.xml": score(staff("Viola", in_voices(2)))}
        self.assertEqual(self.plan(files, viola=6), ["its folder has scores in a subfolder: act1"])

    def test_a_movement_in_two_files_is_not_charted_twice(self):
        files = {"suite/1.xml": score(staff("Viola", in_voices(2))), "suite/1.musicxml": score(staff("Viola", in_voices(3)))}
        self.assertEqual(self.plan(files, viola=6), ["its folder has scores whose names differ only in their endings: 1.musicxml, 1.xml"])

    def test_every_subfolder_with_a_score_is_named(self):
        files = {"opera/act1/1.xml": self.AIR, "opera/act2/1.xml": self.AIR}
        self.assertEqual(self.plan(files, viola=6), ["its folder has scores in a subfolder: act1, act2"])

    def test_links_to_folders_are_followed(self):
        files = {"opera/overture.xml": self.AIR, "opera/act1": Path("../acts"), "acts/1.xml": self.AIR}
        self.assertEqual(self.plan(files, viola=6), ["its folder has scores in a subfolder: act1"])
        links = {"opera/parts/a": Path("."), "opera/parts/b": Path("."), "opera/loop": Path("loop"), "opera/notes.pdf": Path("lost")}
        self.assertEqual(self.plan({"opera/overture.xml": self.AIR, **links}, viola=6), [])

    def test_each_score_is_charted_once_or_the_work_is_refused(self):
        # Each extra file has the movement that it adds, or the names that a refusal has to give for it.
        added = {"2.musicxml": "2", "1.old.xml": "1.old", "01.XML": "01"}
        nested = {"act/1.xml": "act", "old/a/b/c/2.MXL": "old", "3.xml/1.musicxml": "3.xml"}
        doubled = {"1.mxl": {"1.mxl", "1.xml"}, "1.XML": {"1.XML", "1.xml"}}
        skipped = ["1.pdf", "._1.xml", ".old/1.xml", "parts/1.pdf", "parts/.1.xml", "parts/.old/1.xml", "parts/a.xml/1.pdf"]
        for extras in combinations([*added, *nested, *doubled, *skipped], 2):
            reasons = self.plan({f"suite/{name}": score(staff("Viola", in_voices(2))) for name in ["1.xml", *extras]}, viola=2)
            named = {name for reason in reasons for name in reason.partition(": ")[2].split(", ")}
            at_fault = {nested[name] for name in extras if name in nested} or {each for name in extras for each in doubled.get(name, [])}
            self.assertEqual(named, at_fault, extras)
            movements = [] if at_fault else ["1", *(added[name] for name in extras if name in added)]
            self.assertCountEqual(re.findall(r"^(\S+) +bar 1 ", self.chart, re.MULTILINE), movements, extras)


class StaffCorrections(Work):
    def test_bassi_can_be_given_to_the_cellos_and_the_basses(self):
        files = {"allegro.xml": one_note_each("Violino I", "Violino II", "Viola", "Bassi")}
        self.assertEqual(self.plan(files, [staff_correction("Bassi", "cello", "bass")], violin1=4, violin2=3, viola=2, cello=2, bass=1), [])
        self.assertIn("Cello, 2 desks (staves: Bassi)\nNo divisi.", self.chart)
        self.assertIn("Double bass, 1 desk (staves: Bassi)\nNo divisi.", self.chart)

    def test_nth_picks_a_soloist_only_in_files_with_several_of_the_name(self):
        files = {
            "concerto/1.xml": score(staff("Violoncello", in_voices(2), in_voices(2)), staff("Viola", NOTE, NOTE), staff("Violoncello", NOTE, NOTE)),
            "concerto/2.xml": score(staff("Viola", NOTE, NOTE), staff("Violoncello", NOTE, in_voices(2))),
        }
        reasons = self.plan(files, [staff_correction("Violoncello", nth=1)], viola=2, cello=1)
        self.assertEqual(reasons, ["Cello has 1 desk for 2 voices in 2, bar 2"])
        self.assertIn("Staves in no string section: Violoncello\n", self.print_list)

    def test_a_corrected_staff_is_not_refused_for_its_name(self):
        files = {"allegro.xml": score(staff("Violins", NOTE, NOTE), staff("Violins", NOTE, in_voices(2)))}
        first, second = staff_correction("Violins", "violin1", nth=1), staff_correction("Violins", "violin2", nth=2)
        self.assertEqual(self.plan(files, [first, second], violin1=1, violin2=1), ["Violin II has 1 desk for 2 voices in allegro, bar 2"])
        self.assertEqual(self.plan(files, [first], violin1=1), ['allegro.xml: the staff "Violins" has to be named as Violin I, Violin II or a solo'])

    def test_a_corrected_staff_is_never_doubtful_whatever_its_sound(self):
        for name, sound in [("Guitar", ""), ("Continuo", "strings.cello"), ("Solo Violin", ""), ("Cello", "keyboard.piano"), ("Oboe", "wind.reed.oboe")]:
            files = {"air.xml": score(staff("Viola", NOTE), staff(name, NOTE, sound=sound))}
            for sections, tacet in [([], 2), (["bass"], 1)]:
                self.assertEqual(self.plan(files, [staff_correction(name, *sections)], viola=2, cello=2, bass=2), [], name)
                self.assertEqual(self.chart.count(": tacet"), tacet, name)

    def test_other_staves_keep_their_guesses(self):
        self.assertEqual(self.plan({"air.xml": one_note_each("Violoncello", "Bassi")}, [staff_correction("Violoncello")], bass=2), [])
        self.assertIn("Double bass, 2 desks (staves: Bassi)", self.chart)
        reasons = self.plan({"air.xml": one_note_each("Viol. III", "Bassi")}, [staff_correction("Viol. III", "cello")], cello=2, bass=2)
        self.assertEqual(reasons, ["Double bass has no staff in air (doubtful staves: Bassi)"])

    def test_the_rules_for_shared_staves_follow_the_correction(self):
        files = {"air.xml": score(staff("Cello/Bass", mark("div. a 2") + chord(3)))}
        self.assertEqual(self.plan(files, [staff_correction("Cello/Bass", "cello")], cello=1), ["Cello has 1 desk for 2 voices in air, bar 1"])
        files = {"air.xml": score(staff("Viola", in_voices(3)))}
        self.assertEqual(self.plan(files, [staff_correction("Viola", "viola", "cello", "bass")], viola=1, cello=1, bass=1), [])
        self.assertEqual(self.plan(files, [staff_correction("Viola", "viola", "cello")], viola=3, cello=3), [
            'air.xml: bar 1 of the shared staff "Viola" divides, so each section needs its own staff',
        ])

    def test_a_name_can_be_copied_from_the_documents(self):
        codes = [*range(0x7F, 0xA2), 0x61C, *range(0x2000, 0x2070), 0x10FE7F, 0x10FE80, 0x10FEFF, 0x10FF00]
        files = {"air.xml": one_note_each("Viola", "", "  Tenor\n Viol " + "x".join(map(chr, codes)))}
        self.plan(files, viola=1)
        [names] = lines_after("Staves in no string section: ", self.print_list)
        self.assertEqual(self.plan(files, [staff_correction(name, "cello") for name in names.split(", ")], viola=1, cello=2), [])
        self.assertIn(f"Cello, 2 desks (staves: {names})", self.chart)

    def test_the_first_that_does_not_fit_is_reported(self):
        files = {"suite/1.xml": one_note_each("Violins", "Violins", "Viola"), "suite/2.xml": one_note_each("Bassi")}
        bassi, viola = staff_correction("Bassi"), staff_correction("Viola")
        for staves, reason in [
            ([bassi, staff_correction("viola")], '2: no staff is named "viola"'),
            ([staff_correction("Viola", nth=1)], '1: "nth" is 1, but no file has 2 or more staves named "Viola"'),
            ([staff_correction("Violins", nth=3)], '1: "nth" is 3, but no file has 3 or more staves named "Violins"'),
            ([staff_correction("Violins", nth=2), bassi, staff_correction("Violins")], '3: "Violins" is already matched by staff correction 1'),
            ([bassi, bassi, viola, viola], '2: "Bassi" is already matched by staff correction 1'),
            ([staff_correction("Bass"), viola, viola], '1: no staff is named "Bass"'),
        ]:
            self.assertEqual(self.plan(files, staves, viola=2), [f"staff correction {reason}"])

    def test_a_misspelled_name_comes_before_the_refusals_that_it_leaves(self):
        files = {"suite/1.xml": score(staff("Violoncello e Basso", in_voices(3), NOTE)), "suite/2.xml": one_note_each("Violins")}
        reasons = self.plan(files, [staff_correction("Violin", "violin1")], violin1=4, cello=4, bass=2)
        self.assertEqual(reasons, ['staff correction 1: no staff is named "Violin"'])


class PassageCorrections(Work):
    def rows(self):
        return [" ".join(row.split()) for row in lines_after("allegro ", self.chart)]

    def test_a_solo_gets_the_front_desk(self):
        files = {"allegro.xml": score(staff("Violin I", in_voices(3), in_voices(3), in_voices(2)))}
        self.assertEqual(self.plan(files, passages=[passage_correction("violin1", 1, 2, 3, solos=1)], violin1=8), [])
        self.assertEqual(self.chart.splitlines()[-4:], [
            "                   Desks             1  2-4  5  6-8",
            "                   Part              A  B    C  D",
            "allegro  bars 1-2  in 3 (corrected)  1  2    2  3",
            "allegro  bar 3     in 2              1  1    2  2",
        ])

    def test_what_is_left_of_a_passage_keeps_its_voices(self):
        files = {"allegro.xml": score(staff("Viola", *[in_voices(3)] * 4))}
        reasons = self.plan(files, passages=[passage_correction("viola", 1, 2, 1)], viola=2)
        self.assertEqual(reasons, ["Viola has 2 desks for 3 voices in allegro, bars 3-4"])
        self.assertEqual(self.plan(files, passages=[passage_correction("viola", 2, 2, 1)], viola=3), [])
        self.assertEqual(self.rows(), ["bar 1 in 3 1 2 3", "bar 2 in 1 (corrected) 1 1 1", "bars 3-4 in 3 1 2 3"])

    def test_each_is_a_row_of_its_own_in_bar_order(self):
        files = {"allegro.xml": score(staff("Viola", in_voices(2), NOTE, REST, in_voices(3), in_voices(2)))}
        self.assertEqual(self.plan(files, passages=[passage_correction("viola", 3, 4, 2), passage_correction("viola", 2, 2, 2)], viola=2), [])
        self.assertEqual(self.rows(), ["bar 1 in 2 1 2", "bar 2 in 2 (corrected) 1 2", "bars 3-4 in 2 (corrected) 1 2", "bar 5 in 2 1 2"])

    def test_bars_are_the_first_with_their_numbers(self):
        files = {"allegro.xml": score(staff("Viola", *[NOTE] * 7, numbers=[2, 3, 3, "4a", 2, 3, "4a"]))}
        self.assertEqual(self.plan(files, passages=[passage_correction("viola", "4a", 3, 2), passage_correction("viola", 2, 3, 1)], viola=2), [])
        self.assertEqual(self.rows(), ["bars 2-3 in 1 (corrected) 1 1", "bars 4a-3 in 2 (corrected) 1 2"])

    def test_a_movement_is_named_as_in_the_chart(self):
        files = {"suite/a\tb\u200e.xml": score(staff("Viola", NOTE, NOTE, in_voices(2), numbers=[1, 2, "0\u2028"]))}
        self.plan(files, viola=2)
        name, number = re.search(r"^(.*)  bar (\S+)", self.chart, re.MULTILINE).groups()
        self.assertEqual(self.plan(files, passages=[passage_correction("viola", number, number, 1, name)], viola=2), [])
        self.assertIn(f"{name}  bar {number}  in 1 (corrected)  1\n", self.chart)

    def test_too_few_desks_are_refused_as_usual(self):
        files = {"allegro.xml": one_note_each("Viola")}
        reasons = self.plan(files, passages=[passage_correction("viola", 1, 1, 3, solos=2)], viola=2)
        self.assertEqual(reasons, ["Viola has 2 desks for 3 voices in allegro, bar 1"])
        self.assertEqual(self.plan(files, passages=[passage_correction("viola", 1, 1, 1)]), ["Viola plays, but has no desks"])

    def test_they_apply_after_the_staves(self):
        files, passages = {"allegro.xml": one_note_each("Viola", "Bassi")}, [passage_correction("cello", 1, 1, 2)]
        self.assertEqual(self.plan(files, [staff_correction("Bassi", "cello")], passages, viola=1, cello=2), [])
        self.assertEqual(self.rows(), ["bar 1 in 2 (corrected) 1 2"])
        reasons = self.plan(files, [staff_correction("Basso", "cello")], passages, cello=2)
        self.assertEqual(reasons, ['staff correction 1: no staff is named "Basso"'])

    def test_the_first_that_does_not_fit_is_reported(self):
        files = {"allegro.xml": score(staff("Viola", *[in_voices(2)] * 4), staff("Cello", REST, note("<cue/>"), "", NOTE))}
        fits = passage_correction("viola", 1, 2, 3)
        for misfit, reason in [
            (passage_correction("viola", 2, 3, 1), "it shares bar 2 of allegro with passage correction 1"),
            (passage_correction("viola", 3, 4, 1, "allegro.xml"), 'no movement is named "allegro.xml"'),
            (passage_correction("viola", "03", 4, 1), "allegro has no bar 03"),
            (passage_correction("viola", 4, 3, 1), "allegro has no bar 3 from bar 4 on"),
            (passage_correction("cello", 1, 3, 2), 'the section "cello" has no notes in those bars of allegro'),
            (passage_correction("bass", 1, 4, 2), 'the section "bass" has no notes in those bars of allegro'),
        ]:
            reasons = self.plan(files, passages=[fits, misfit, passage_correction("viola", 9, 9, 1)], viola=4)
            self.assertEqual(reasons, [f"passage correction 2: {reason}"])
        self.assertEqual(self.plan(files, passages=[fits, passage_correction("cello", 1, 4, 2)], viola=4, cello=2), [])

    def test_a_shared_staff_may_divide_in_bars_corrected_for_each_section(self):
        files = {"allegro.xml": score(staff("Violoncello e Basso", NOTE, mark("Vc. div. a 2") + chord(3), chord(3)))}
        refusal = 'allegro.xml: bar {} of the shared staff "Violoncello e Basso" divides, so each section needs its own staff'
        for passages, reasons in [
            ([passage_correction("cello", 2, 2, 2), passage_correction("bass", 2, 2, 1)], [refusal.format(3)]),
            ([passage_correction("cello", 2, 3, 2)], [refusal.format(2)]),
            ([passage_correction("cello", 2, 3, 2), passage_correction("bass", 1, 2, 1)], [refusal.format(3)]),
            ([passage_correction("cello", 2, 3, 2), passage_correction("bass", 2, 4, 1)], ["passage correction 2: allegro has no bar 4 from bar 2 on"]),
            ([passage_correction("cello", 2, 3, 2), passage_correction("bass", 2, 2, 1), passage_correction("bass", 3, 3, 1)], []),
        ]:
            self.assertEqual(self.plan(files, passages=passages, cello=4, bass=2), reasons)
        self.assertEqual(self.rows(), ["bars 2-3 in 2 (corrected) 1 2", "bar 2 in 1 (corrected) 1", "bar 3 in 1 (corrected) 1"])

    def test_a_misfit_comes_before_what_it_might_have_cured_in_any_file(self):
        scores = {"shared": score(staff("Cello/Bass", in_voices(3))), "unnumbered": one_note_each("Violins"), "torn": "<score"}
        bad_staff, bad_passage = [staff_correction("Violin")], [passage_correction("viola", 1, 1, 2, "3")]
        for first, second in permutations(scores, 2):
            files = {"suite/1.xml": scores[first], "suite/2.xml": scores[second]}
            [uncorrected] = self.plan(files, cello=2)
            self.assertRegex(uncorrected, "^1.xml: ")
            for passages in [[], bad_passage]:
                [reason] = self.plan(files, bad_staff, passages, cello=2)
                self.assertRegex(reason, "valid XML" if "torn" in (first, second) else "^staff correction 1: ")

        # Until every staff has its sections, nothing says whether a passage correction fits.
        for second, expected in [("shared", "^passage correction 1: "), ("unnumbered", '^2.xml: the staff "Violins"')]:
            [reason] = self.plan({"suite/1.xml": scores["shared"], "suite/2.xml": scores[second]}, passages=bad_passage)
            self.assertRegex(reason, expected)

    def test_a_score_with_no_staves_has_no_bars(self):
        reasons = self.plan({"allegro.xml": score()}, passages=[passage_correction("viola", 1, 1, 2)])
        self.assertEqual(reasons, ["passage correction 1: allegro has no bar 1"])


def concert(desks, *reduced, name="Spring", works=("concerto.xml",), **spares):
    """Each of `reduced` has the desks that play the concerto."""
    reductions = [{"work": "concerto.xml", "desks": playing} for playing in reduced]
    return {"name": name, "desks": desks, "spares": spares, "works": works, "reduced": reductions}


class Reductions(Work):
    VIOLINS = staff("Violin I", NOTE, in_voices(2))

    def plan_concerto(self, staves, *concerts, **corrections):
        files = {"concerto.xml": score(*staves), "symphony.xml": score(staff("Viola", in_voices(4), NOTE))}
        season = {"concerts": concerts, "corrections": [{"work": "concerto.xml", **corrections}] if corrections else []}
        return self.plan_season(files, season, "concerto.xml")

    def assert_shows(self, document, *lines):
        """Compares all that's below the name of the only work."""
        [entry] = program.entries(document)
        self.assertEqual(entry.text.splitlines(), list(lines))

    def test_the_back_desks_sit_out(self):
        self.assertEqual(self.plan_concerto([self.VIOLINS], concert({"violin1": 8}, {"violin1": 6}, violin1=3)), [])
        self.assert_shows(
            self.print_list,
            "Section   Part   Desks  Spares  Copies",
            "Violin I  A      1-3         2       5",
            "Violin I  B      4-6         1       4",
            "Violin I  tacet  7-8         0       2",
            "          total              3      11",
        )
        self.assert_shows(
            self.chart,
            "Violin I, 8 desks (staves: Violin I)",
            "Desks 7-8 are tacet.",
            "                 Desks  1-3  4-6",
            "                 Part   A    B",
            "concerto  bar 2  in 2   1    2",
        )

    def test_one_desk_sits_out_and_the_full_count_changes_nothing(self):
        staves = [staff("Viola", NOTE, NOTE), staff("Cello", NOTE, in_voices(2))]
        self.assertEqual(self.plan_concerto(staves, concert({"viola": 6, "cello": 4}, {"viola": 5, "cello": 4})), [])
        self.assert_shows(
            self.print_list,
            "Section  Part   Desks  Spares  Copies",
            "Viola    A      1-5         0       5",
            "Viola    tacet  6           0       1",
            "         total              0       6",
            "Cello    A      1-2         0       2",
            "Cello    B      3-4         0       2",
            "         total              0       4",
        )
        self.assert_shows(
            self.chart,
            "Viola, 6 desks (staves: Viola)",
            "Desk 6 is tacet.",
            "No divisi. Every other desk reads part A.",
            "",
            "Cello, 4 desks (staves: Cello)",
            "                 Desks  1-2  3-4",
            "                 Part   A    B",
            "concerto  bar 2  in 2   1    2",
        )

    def test_other_works_and_concerts_play_in_full(self):
        summer = concert({"viola": 4}, name="Summer", works=["symphony.xml", "concerto.xml"])
        entries = []
        for reduced in [[], [{"viola": 2}]]:
            spring = concert({"viola": 4}, *reduced, works=["concerto.xml", "symphony.xml"])
            self.assertEqual(self.plan_concerto([staff("Viola", NOTE, in_voices(2))], spring, summer), [])
            entries.append([program.entries(document)[1:] for document in [self.chart, self.print_list]])
        self.assertEqual(*entries)
        self.assertEqual(lines_after("Desks ", self.chart), ["3-4 are tacet."])

    def test_a_work_that_is_listed_twice_is_reduced_both_times(self):
        self.assertEqual(self.plan_concerto([self.VIOLINS], concert({"violin1": 8}, {"violin1": 6}, works=["concerto.xml"] * 2)), [])
        self.assertEqual(lines_after("Desks ", self.chart), ["7-8 are tacet."] * 2)

    def test_a_solo_leaves_the_other_playing_desks_to_share(self):
        passages = [passage_correction("violin1", 1, 1, 3, "concerto", solos=1)]
        self.assertEqual(self.plan_concerto([self.VIOLINS], concert({"violin1": 8}, {"violin1": 5}), passages=passages), [])
        self.assert_shows(
            self.chart,
            "Violin I, 8 desks (staves: Violin I)",
            "Desks 6-8 are tacet.",
            "                 Desks             1  2-3  4-5",
            "                 Part              A  B    C",
            "concerto  bar 1  in 3 (corrected)  1  2    3",
            "concerto  bar 2  in 2              1  1    2",
        )

    def test_too_few_desks_are_counted_from_those_that_play(self):
        staves = [self.VIOLINS, staff("Viola", NOTE, in_voices(3))]
        for desks, reduced in [({"viola": 2}, {}), ({"viola": 6}, {"viola": 2})]:
            reasons = self.plan_concerto(staves, concert({"violin1": 8, **desks}, {"violin1": 6, **reduced}))
            self.assertEqual(reasons, ["Viola has 2 desks for 3 voices in concerto, bar 2"])
            self.assertEqual(lines_after("Desks ", self.chart), ["7-8 are tacet."])
            self.assertEqual(lines_after("Viola", self.print_list), [])

    def test_a_silent_section_has_one_tacet_row_however_it_is_reduced(self):
        for playing in range(4):
            spring = concert({"cello": 3, "bass": 3}, {"cello": playing, "bass": playing, "viola": 0}, bass=2)
            self.assertEqual(self.plan_concerto([staff("Cello", REST)], spring), [])
            self.assert_shows(self.chart, "Cello, 3 desks: tacet", "", "Double bass, 3 desks: tacet")
            self.assert_shows(
                self.print_list,
                "Section      Part   Desks  Spares  Copies",
                "Cello        tacet  1-3         0       3",
                "Double bass  tacet  1-3         2       5",
            )

    def test_a_section_cannot_sit_out_music_that_is_or_may_be_its_own(self):
        spring = concert({"violin1": 8, "viola": 4, "bass": 2}, {"violin1": 0, "viola": 0, "bass": 0}, viola=1)
        staves = [self.VIOLINS, staff("Viola", NOTE, NOTE), staff("Bassi", NOTE, NOTE)]
        self.assertEqual(self.plan_concerto(staves, spring), [
            "Violin I has 0 desks for 2 voices in concerto, bar 2",
            "Viola plays, but has no desks",
            "Double bass has no staff in concerto (doubtful staves: Bassi)",
        ])
        self.assertNotIn("tacet", self.chart + self.print_list)

    def test_the_basses_cannot_sit_out_their_own_staff(self):
        staves = [staff("Violoncello", NOTE, NOTE), staff("Contrabasso", NOTE, NOTE)]
        self.assertEqual(self.plan_concerto(staves, concert({"cello": 4, "bass": 2}, {"bass": 0})), ["Double bass plays, but has no desks"])
        self.assertIn("Cello, 4 desks (staves: Violoncello)\nNo divisi.", self.chart)

    def test_a_mistake_stops_the_run_before_anything_is_written(self):
        desks = {"violin1": 8}
        for concerts, reason in [
            ([concert(desks, {"violin1": 9})], "reduces a section to more desks than it has"),
            ([concert(desks, {"violin1": 6}, works=["symphony.xml"]), concert(desks, name="Summer")], "isn't one of its works"),
            ([concert(desks, {"violin1": 6}, {"violin1": 4})], "is reduced twice in Spring"),
        ]:
            run, folder = self.run_season({"concerto.xml": score(self.VIOLINS), "symphony.xml": score(self.VIOLINS)}, {"concerts": concerts})
            self.assertEqual((run.returncode, run.stdout, (folder / "plan").exists()), (2, "", False))
            self.assertIn(reason, run.stderr)


unittest.main()
