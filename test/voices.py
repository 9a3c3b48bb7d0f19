#!/usr/bin/env python3
"""Tries the rules for voices, marks and movements, by calling the library's Python modules."""
import sys
import unittest
from itertools import product

sys.dont_write_bytecode = True
from reader import assigned_staves
from scores import NOTE, REST, chord, in_voices, layers, mark, note, rest, staff

import divisi
import movements
from musicxml import BadScore

TWO, THREE = in_voices(2), in_voices(3)
UPPER_STAFF, LOWER_STAFF = "<staff>1</staff>", "<staff>2</staff>"
LOWER = note(LOWER_STAFF)


def passages(*staves):
    return passages_of(assigned_staves(*staves))


def passages_of(assigned):
    return [f"{section} {first} {last} {split.voices}" for section, first, last, split in divisi.passages(assigned, corrected={})]


class Voices(unittest.TestCase):
    def test_one_bar(self):
        for voices, bar in [
            (1, note("<voice>1</voice>", 2) + note("<voice>2</voice>", 2)),
            (1, layers(NOTE, note("<cue/>"))),
            (1, layers(NOTE, REST.replace("<note>", '<note print-object="no">'))),
            (1, layers(REST, REST)),
            (1, "<note><grace/></note>" + NOTE),
            (1, chord(3)),
            (1, chord(2) + mark("div.") + NOTE),
            (1, mark("div.") + NOTE + note("<chord/><notehead>diamond</notehead>")),
            (1, mark("div.") + layers(NOTE, rest(LOWER_STAFF))),
            (1, mark("div.", LOWER_STAFF) + chord(2)),
            (2, mark("div.", UPPER_STAFF) + chord(2)),
            (1, layers(rest(length=2) + note(length=2), rest(length=2))),
            (2, layers(NOTE, REST)),
            (2, layers(chord(2), "<forward><duration>2</duration></forward>" + mark("div."))),
            (2, layers(NOTE, "<forward><duration>3.5</duration></forward>" + note(length=0.5))),
            (2, layers(note(length=1), note(length=1))),  # The backup is longer than this pickup bar.
            (2, layers(NOTE, LOWER)),
            (2, layers(REST, LOWER)),
            (2, mark("div. a 2") + chord(4)),
            (2, mark("div. à 2") + layers(chord(2), chord(2))),
            (3, mark("pizz., Divisi") + chord(3)),
            (3, mark("geteilt") + layers(chord(2), NOTE)),
            (3, mark("divis.") + chord(3)),
            (3, mark("getheilt") + chord(3)),
            (1, mark("senza div.") + chord(3)),
            (3, layers(NOTE, NOTE, LOWER)),
        ]:
            self.assertEqual(passages(staff("Viola", bar)), [f"viola 1 1 {voices}"] if voices > 1 else [], bar)

    def test_a_passage_ends_where_the_count_changes(self):
        viola = staff("Viola", TWO, TWO, THREE, NOTE, TWO)
        self.assertEqual(passages(viola), ["viola 1 2 2", "viola 3 3 3", "viola 5 5 2"])

    def test_a_passage_ends_where_the_bar_numbers_start_again(self):
        viola = staff("Viola", NOTE, TWO, TWO, TWO, TWO, numbers=[1, 2, 3, 1, 2])
        self.assertEqual(passages(viola), ["viola 2 3 2", "viola 1 2 2"])
        self.assertEqual(passages(staff("Viola", *[TWO] * 4, numbers=[8, 9, 2, 3])), ["viola 8 9 2", "viola 2 3 2"])
        self.assertEqual(passages(staff("Viola", *[TWO] * 5, numbers=["8", "9a", "X1", "9b", "10"])), ["viola 8 10 2"])

    def test_two_movements_in_one_file_have_the_passages_that_they_have_apart(self):
        numberings = [["1", "2"], ["0", "1", "2"], ["1", "9a", "9b", "10"], ["1", "2", "X1"]]
        for first, second in product(numberings, repeat=2):
            for bars in product([NOTE, TWO], repeat=len(first + second)):
                expected = [
                    found
                    for numbers, music in [(first, bars[:len(first)]), (second, bars[len(first):])]
                    for found in passages(staff("Viola", *music, numbers=numbers))
                ]
                found = movements.split(assigned_staves(staff("Viola", *bars, numbers=first + second)))
                self.assertEqual([movements.bar_numbers(viola) for viola, in found], [first, second])
                self.assertEqual([each for movement in found for each in passages_of(movement)], expected)

    def test_every_staff_is_split_where_the_top_string_staff_is(self):
        staves = [staff("Oboe", NOTE), staff("Viola", NOTE, NOTE, NOTE, numbers=[1, 2, 1]), staff("Cello", *[NOTE] * 4)]
        found = movements.split(assigned_staves(*staves))
        self.assertEqual([[len(each.bars) for each in movement] for movement in found], [[1, 2, 2], [0, 1, 2]])
        self.assertEqual(movements.split([]), [[]])

    def test_a_div_mark_lasts_until_it_is_canceled(self):
        for cancel in ["unis.", "non div.", "non-divisi", "nicht geteilt", "zus."]:
            viola = staff("Viola", NOTE + mark("div."), chord(2), mark("tutti") + chord(2), mark(cancel) + chord(2), chord(2))
            self.assertEqual(passages(viola), ["viola 2 3 2"], cancel)

    def test_every_wording_of_a_mark(self):
        """Each word divides, takes a number of voices, and is canceled by its language's negatives."""
        for words, counted, negatives in [
            (["div.", "divis.", "divisi", "divise", "diviso", "divisa"], "a", ["non ", "senza "]),
            (["div.", "divisi", "divide", "divided"], "in", ["no ", "not ", "non-"]),
            (["div.", "divisé", "divisés", "divisée", "divisées"], "en", ["non ", "sans ", "pas "]),
            (["get.", "geteilt", "geth.", "getheilt"], "in", ["nicht ", "un"]),
        ]:
            for word, case, before in product(words, [str.lower, str.title, str.upper], ["", "pizz. ", "arco, "]):
                for text, voices in [(word, 4), (f"{word} {counted} 3", 3), *((no + word, 1) for no in negatives)]:
                    viola = staff("Viola", mark("div. a 2") + NOTE, mark(before + case(text)) + chord(4))
                    self.assertEqual(passages(viola), [f"viola 2 2 {voices}"] if voices > 1 else [], case(text))

    def test_a_unis_never_hides_a_div_on_its_beat(self):
        def together(first, second):
            yield from [mark(f"Vc. {first}{joint}Cb. {second}") for joint in [", ", " ", "/", " - ", "</words><words>"]]
            yield mark(first) + mark(second)
            yield mark(first, extra="<offset>4</offset>") + NOTE + mark(second)

        unis = ["unis.", "uniti", "zus.", "non div.", "nicht geteilt", "ungeteilt", "non div. a 2", "unis. a 2", "a 2 unis."]
        for earlier, div, voices in [("", "div.", 4), ("", "geteilt", 4), ("div.", "div. a 2", 2), ("div. a 2", "a 3", 3)]:
            for other in unis:
                for marks in [*together(div, other), *together(other, div)]:
                    bars = [mark(earlier) + NOTE, marks, chord(4)]
                    self.assertEqual(passages(staff("Viola", *bars)), [f"viola 3 3 {voices}"], marks)
                    self.assertRaises(BadScore, passages, staff("Cello & Bass", *bars[:2], chord(3)))
        for first, second in product(unis, repeat=2):
            for marks in together(first, second):
                self.assertEqual(passages(staff("Viola", mark("div.") + NOTE, marks, chord(4))), [], marks)

    def test_a_bare_number_is_a_div_mark_exactly_while_one_is_in_force(self):
        def after(earlier, last):
            return passages(staff("Viola", *(mark(words) + chord(5) for words in [*earlier, last]), chord(5)))

        for form, number in product(["a {}", "à {}", "A{}", "(a {})", "pizz. a {}", "a {}, arco"], [1, 2, 3, 4]):
            bare = form.format(number)
            for earlier in [["div."], ["div. a 1"], ["div. a 2", "dolce"], ["unis.", "geteilt", "a 3"]]:
                self.assertEqual(after(earlier, bare), after(earlier, f"div. a {number}"), (earlier, bare))
            for earlier in [[], ["a 2"], ["div.", "unis."], ["div. a 2", "non div.", "a 3"]]:
                self.assertEqual(after(earlier, bare), after(earlier, "dolce"), (earlier, bare))

    def test_other_numbers_leave_a_div_alone(self):
        for other in [mark("a tempo 2"), mark("in 2"), mark("sul A 2"), mark("Viola 2"), mark("a 2", LOWER_STAFF)]:
            self.assertEqual(passages(staff("Viola", mark("div.") + chord(3), other + chord(3))), ["viola 1 2 3"], other)

    def test_a_mark_counts_from_where_its_offset_puts_it(self):
        late_unis = staff("Viola", mark("div.") + chord(2), mark("unis.", extra="<offset>3</offset>") + chord(2), chord(2))
        self.assertEqual(passages(late_unis), ["viola 1 2 2"])
        early_div = staff("Viola", chord(2) + mark("div.", extra="<offset>-4</offset>"))
        self.assertEqual(passages(early_div), ["viola 1 1 2"])

    def test_divided_harmonics_are_a_voice_each(self):
        diamond = "<notehead>diamond</notehead>"
        self.assertEqual(passages(staff("Viola", mark("div.") + note(diamond) + note("<chord/>" + diamond))), ["viola 1 1 2"])
        self.assertEqual(passages(staff("Viola", mark("div.") + note(diamond) + note("<chord/>"))), [])

    def test_a_sections_staves_add_up(self):
        upper, lower = staff("Violin Ia", NOTE, TWO, NOTE), staff("Violin Ib", NOTE, NOTE, REST)
        self.assertEqual(passages(upper, lower, staff("Solo Violin", TWO, TWO, TWO)), ["violin1 1 1 2", "violin1 2 2 3"])

    def test_music_has_the_same_voices_with_its_unisons_on_a_staff_of_their_own(self):
        def viola(*bars):
            return passages(*(staff("Viola", *line) for line in zip(*bars)))

        for count in [2, 3]:
            rests = (REST,) * count
            for divided, unison, silence in product(product([REST, NOTE, TWO], repeat=count), [REST, NOTE, TWO], [REST, ""]):
                with_own_staff = viola((unison, *rests), (silence, *divided), (silence, *[NOTE] * count))
                without = viola((unison, *rests[1:]), divided, [NOTE] * count)
                self.assertEqual(with_own_staff, without, (unison, divided))

    def test_any_other_silent_top_staff_keeps_its_desks(self):
        self.assertEqual(passages(staff("Viola", NOTE, REST), staff("Viola b", REST, NOTE)), ["viola 2 2 2"])
        lower = [staff("Viola a", REST, NOTE), staff("Viola b", NOTE, NOTE)]
        self.assertEqual(passages(staff("Viola", NOTE, REST), *lower), ["viola 1 2 3"])

    def test_a_shared_staff_is_one_voice_for_each_section(self):
        self.assertEqual(passages(staff("Cello", NOTE, REST), staff("Cello & Bass", TWO, REST)), ["cello 1 1 2"])
        self.assertRaises(BadScore, passages, staff("Cello & Bass", THREE))

    def test_a_staff_with_nothing_on_it_is_silent(self):
        self.assertEqual(passages(staff("Cello", TWO, NOTE), staff("Cello & Bass", "", "")), ["cello 1 1 2"])
        self.assertEqual(passages(staff("Viola 1", ""), staff("Viola 2", NOTE)), ["viola 1 1 2"])
        self.assertEqual(passages(staff("Viola", LOWER)), ["viola 1 1 2"])
        two_staves = staff("Viola 1", "<attributes><staves>2</staves></attributes>" + NOTE)
        self.assertEqual(passages(two_staves, staff("Viola 2", NOTE)), ["viola 1 1 3"])

    def test_damaged_music_is_refused(self):
        for bar in ["<note/>", note(length=-1), note(length="1.2.3"), note(length="1e999999999"), note("<staff>x</staff>")]:
            self.assertRaises(BadScore, passages, staff("Viola", bar))
        self.assertRaises(BadScore, passages, staff("Viola", mark("div.", extra="<offset>x</offset>") + NOTE))
        for number in [0, -1, 100, 10**12]:
            for bar in [note(f"<staff>{number}</staff>"), f"<attributes><staves>{number}</staves></attributes>"]:
                self.assertRaises(BadScore, passages, staff("Viola", bar))
        self.assertRaises(BadScore, passages, staff("Viola", NOTE), staff("Cello", NOTE, TWO))


unittest.main()
