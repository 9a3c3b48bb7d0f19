#!/usr/bin/env python3
"""Plans a season of drawn scores, and compares the documents with a plain model of the rules.

The model never sees the MusicXML, and shares no code with the reader. It looks at the drawn music a
beat at a time. Each work is planned as it is, and again with drawn corrections, under another
spelling of its name. Then one of those two is planned with fewer desks. The script starts in an empty
folder. Its arguments are a seed and a number of works.
"""
import os
import random
import sys
from collections import Counter
from pathlib import Path
from typing import NamedTuple

sys.dont_write_bytecode = True
import program
from documents import SECTIONS, bars_of, check_copies, check_section

SEED, WORKS = map(int, sys.argv[1:] or [1, 1500])
BEATS = 4
ANY = 1000

# How many voices the chords may make after each direction. None is for one that doesn't say.
MARKS = {
    "div.": ANY, "pizz., Divisi": ANY, "geteilt": ANY, "div. a 2": 2, "div. in 3": 3, "Divisés à 4": 4,
    "unis.": 1, "non div.": 1, "zus.": 1, "tutti": None, "dolce": None, "a tempo": None,
}

# These say the same, but only while a div. is in force.
BARE_MARKS = {"a 2": 2, "à 3": 3, "pizz., a4": 4}

# Each of these says the same as two marks on one beat.
DOUBLE_MARKS = {"Vc. div., Cb. unis.": ["div.", "unis."], "Cb. non div./Vc. div. a 2": ["non div.", "div. a 2"]}

# The sections that read a staff of each name.
SECTIONS_OF = {
    "Violin I": ["violin1"], "Violin Ib": ["violin1"], "Violin II": ["violin2"], "Viola": ["viola"], "Viole": ["viola"],
    "Cello": ["cello"], "Double Bass": ["bass"], "Violins I and II": ["violin1", "violin2"],
    "Violoncello e Basso": ["cello", "bass"], "Solo Violin": [], "Viol. I": [], "Continuo": [], "Oboe": [], "Harp": [],
    "Violoncelles et C.B.": ["cello"], "Contrabasso (Fagotto)": ["bass"], "1. Violine und 2. Violine": ["violin1", "violin2"],
    "Violins 1-2": ["violin1"], "Viola sola": [],
}

# The sections that a staff of each name is doubtful for, and those that may be in the name.
MAY_NAME = {"Violoncelles et C.B.": ["violin1", "violin2", "viola", "bass"]}
DOUBTFUL_FOR = {
    "Solo Violin": SECTIONS, "Viol. I": SECTIONS, "Continuo": SECTIONS, "Viola sola": SECTIONS, "Violins 1-2": ["violin2"], **MAY_NAME,
}
rng = random.Random(SEED)


class Event(NamedTuple):
    """`pitches` is the size of a chord. A gap is written as no note at all."""

    kind: str
    beats: range
    pitches: int


class Bar(NamedTuple):
    """One bar of one five-line staff. `marks` has the directions on each beat, or on BEATS at the bar line."""

    layers: list
    marks: dict


class Instrument(NamedTuple):
    """A name in the score, with a list of bars for each of its five-line staves, top first."""

    name: str
    staves: list
    corrected_to: list | None = None

    def sections(self):
        return SECTIONS_OF[self.name] if self.corrected_to is None else self.corrected_to

    def is_listed_for(self, section, table):
        return self.corrected_to is None and section in table.get(self.name, []) and has_notes(self)


class Case(NamedTuple):
    """A concert of one work. `work` has its movements by name, with the staff corrections applied."""

    concert: dict
    work: dict
    corrections: dict


# Drawing

def draw_layer():
    cuts = [0, *sorted(rng.sample(range(1, BEATS), rng.randrange(BEATS))), BEATS]
    kinds = ["note"] * 6 + ["rest"] * 3 + ["gap", "cue", "hidden note", "hidden rest"]
    return [Event(rng.choice(kinds), range(start, end), rng.choice([1, 1, 2, 3])) for start, end in zip(cuts, cuts[1:])]


def draw_bar(layer_counts):
    layers = [draw_layer() for _ in range(rng.choice(layer_counts))]
    beats = rng.sample(range(BEATS + 1), rng.choice([0, 0, 1, 2]))
    return Bar(layers, {beat: rng.choices([*MARKS, *BARE_MARKS, *DOUBLE_MARKS], k=rng.choice([1, 1, 2, 3])) for beat in beats})


def draw_staff(bars):
    """Some staves are empty all through, and some are thin enough for two sections to share."""
    layer_counts = rng.choice([[0], [0, 1], [1], [0, 1, 1, 1, 2, 2, 3], [0, 1, 1, 1, 2, 2, 3]])
    return [draw_bar(layer_counts) for _ in range(bars)]


def draw_instrument(name, bars):
    """In some, the top staff takes turns with the others."""
    staves = [draw_staff(bars) for _ in range(rng.choice([1, 1, 1, 2, 3]))]
    if len(staves) > 1 and rng.random() < 0.3:
        for bar in range(bars):
            for staff in rng.choice([staves[:1], staves[1:]]):
                staff[bar] = Bar([[Event("rest", range(BEATS), 1)]], {})
    return Instrument(name, staves)


def draw_file():
    """Returns its movements. Bar numbers can only go back to 1 after a second bar."""
    names = rng.choices(list(SECTIONS_OF), k=rng.randint(1, 5))
    lengths = [rng.randint(2, 5) for _ in range(rng.choice([0, 0, 0, 0, 1, 2]))] + [rng.randint(1, 5)]
    return [[draw_instrument(name, bars) for name in names] for bars in lengths]


def draw_concert(number, work):
    """Most sections have desks enough, so that their voices are charted."""
    desks = {section: rng.choice([0, 1, 2, 3, 8, 9, 12, 13, 20]) for section in SECTIONS}
    spares = {section: rng.randrange(7) for section in SECTIONS if desks[section]}
    return {"name": f"Concert {number}", "desks": desks, "spares": spares, "works": [work]}


def draw_reduction(concert):
    """A section may be left out, keep all of its desks, lose one, lose them all or lose any number."""
    counts = {section: rng.choice([desks, max(desks - 1, 0), 0, *rng.choices(range(desks + 1), k=3)]) for section, desks in concert["desks"].items()}
    return {"work": concert["works"][0], "desks": {section: count for section, count in counts.items() if rng.random() < 0.8}}


def draw_staff_corrections(files):
    """Most name a staff that's there."""
    corrections = []
    for _ in range(rng.choice([0, 0, 1, 1, 2])):
        names = [each.name for each in rng.choice(files)[0]]
        name = rng.choice(names if rng.random() < 0.95 else list(SECTIONS_OF))
        nth = {"nth": rng.randint(1, 3)} if rng.random() < (0.8 if names.count(name) > 1 else 0.05) else {}
        corrections.append({"name": name, "sections": rng.sample(list(SECTIONS), rng.choice([0, 1, 1, 2, 3])), **nth})
    return corrections


def draw_passage_corrections(work):
    """Most are for all the sections of some staff, in bars that are there."""
    corrections = []
    for _ in range(rng.choice([0, 1, 1, 2, 3])):
        name, movement = rng.choice(list(work.items()))
        instrument = rng.choice(movement)
        length = len(instrument.staves[0])
        first, last = rng.choice([(1, length), sorted(rng.choices(range(1, length + 1), k=2))])
        sections = instrument.sections()
        if rng.random() < 0.05:
            name, first, last = rng.choice([name, "1", "1 (2)"]), rng.randint(1, 6), rng.randint(1, 6)
        if rng.random() < 0.1:
            sections = [rng.choice(sections or list(SECTIONS))]
        for section in sections:
            voices = rng.randint(1, 5)
            solos = rng.choice([{}, {"solos": rng.randrange(voices)}])
            corrections.append({"movement": name, "section": section, "from": str(first), "to": str(last), "voices": voices, **solos})
    return corrections


def draw_plain_case(number, files):
    return Case(draw_concert(number, str(number)), movements_of(files), {"staves": [], "passages": []})


def draw_corrected_case(number, files):
    """The work's name is spelled another way, so that the corrections don't apply to its plain case."""
    staves = draw_staff_corrections(files)
    work, name = with_staves(movements_of(files), staves), f"./{number}"
    return Case(draw_concert(number, name), work, {"work": name, "staves": staves, "passages": draw_passage_corrections(work)})


def draw_reduced_case(number, in_full):
    concert = draw_concert(number, in_full.concert["works"][0])
    return in_full._replace(concert={**concert, "reduced": [draw_reduction(concert)]})


# The model

def movements_of(files):
    """Returns the movements by name. Nothing else in the model knows which of them share a file."""
    return {
        f"{position} ({number})" if len(file) > 1 else str(position): movement
        for position, file in enumerate(files, 1)
        for number, movement in enumerate(file, 1)
    }


def matches(correction, movement, at):
    names = [each.name for each in movement]
    name = correction["name"]
    return names[at] == name and ("nth" not in correction or names.count(name) > 1 and names[:at + 1].count(name) == correction["nth"])


def with_staves(work, corrections):
    def corrected_to(movement, at):
        return next((each["sections"] for each in corrections if matches(each, movement, at)), None)

    return {name: [each._replace(corrected_to=corrected_to(movement, at)) for at, each in enumerate(movement)] for name, movement in work.items()}


def first_misfit(work, corrections):
    """Returns how the reason begins, if some correction doesn't fit."""
    staves = [(movement, at) for movement in work.values() for at in range(len(movement))]
    for at, correction in enumerate(corrections["staves"]):
        matched = [staff for staff in staves if matches(correction, *staff)]
        if not matched or any(matches(earlier, *staff) for earlier in corrections["staves"][:at] for staff in matched):
            return f"staff correction {at + 1}: "
    for at, correction in enumerate(corrections["passages"]):
        name, section, bars = correction["movement"], correction["section"], bars_of(correction)
        fits = (
            name in work and bars and bars[-1] <= len(work[name][0].staves[0])
            and any(section in each.sections() and has_notes(each, bars) for each in work[name])
            and not any(corrected_voices(corrections["passages"][:at], name, section, bar) for bar in bars)
        )
        if not fits:
            return f"passage correction {at + 1}: "


def corrected_voices(passages, movement, section, bar):
    return next((each["voices"] for each in passages if (each["movement"], each["section"]) == (movement, section) and bar in bars_of(each)), None)


def voices_on_beat(bar, beat, limit):
    now = [event for layer in bar.layers for event in layer if beat in event.beats]
    chords = [event.pitches for event in now if event.kind == "note"]
    if not chords:
        return 0
    voices = len(chords) + sum(event.kind == "rest" for event in now)
    for _ in range(sum(chords) - len(chords)):
        if voices < limit:
            voices += 1
    return voices


def limit_after(marks, limit, is_shared):
    marks = [each for words in marks for each in DOUBLE_MARKS.get(words, [words])]
    said = [MARKS.get(words) or 0 for words in marks]
    if max(limit, *said) > 1:
        said = [BARE_MARKS.get(words, voices) for words, voices in zip(marks, said)]
    divs = [voices for voices in said if voices > 1]
    if divs:
        return ANY if is_shared else divs[-1]
    return 1 if 1 in said else limit


def voices_by_bar(staff, is_shared):
    counts, limit = [], 1
    for bar in staff:
        counts.append(0)
        for beat in range(BEATS + 1):
            if beat in bar.marks:
                limit = limit_after(bar.marks[beat], limit, is_shared)
            counts[-1] = max(counts[-1], voices_on_beat(bar, beat, limit))
    return counts


def added_up(staves):
    """Returns the voices in each bar, from each staff's own counts."""
    totals = []
    for bar in range(len(staves[0])):
        column = [counts[bar] for counts in staves]
        silent = [at for at, count in enumerate(column) if count == 0 and any(column[at + 1:])]
        totals.append(sum(column) + len(silent))
    return totals


def section_voices(staves):
    """A unison staff plays only while the others rest, so a bar has either its voices or theirs."""
    if len(staves) >= 3:
        top, others = staves[0], added_up(staves[1:])
        if not any(map(min, top, others)):
            return list(map(max, top, others))
    return added_up(staves)


def has_notes(instrument, numbers=None):
    bars = [bar for staff in instrument.staves for number, bar in enumerate(staff, 1) if numbers is None or number in numbers]
    return any(event.kind.endswith("note") for bar in bars for layer in bar.layers for event in layer)


def playing_sections(work):
    return {section for movement in work.values() for instrument in movement if has_notes(instrument) for section in instrument.sections()}


def doubts_of(work):
    """Returns why a section can't be planned, for each one whose music may be on a staff that it doesn't read."""
    doubts = {}
    for section, title in SECTIONS.items():
        for name, movement in work.items():
            doubtful = ", ".join(each.name for each in movement if each.is_listed_for(section, DOUBTFUL_FOR))
            if doubtful and not any(section in each.sections() for each in movement):
                doubts.setdefault(section, f"{title} has no staff in {name} (doubtful staves: {doubtful})")
        for name, movement in work.items():
            naming = ", ".join(each.name for each in movement if each.is_listed_for(section, MAY_NAME))
            if naming and section not in playing_sections(work):
                doubts.setdefault(section, f"{title} has no notes on its own staff in {name} (doubtful staves: {naming})")
    return doubts


def divided_bars(work, passages):
    """Returns (movement, bar, voices) for each section that has a staff, or None if a shared staff divides."""
    written = {}
    for name, movement in work.items():
        staves = {}
        for instrument in movement:
            is_shared = len(instrument.sections()) > 1
            counts = [voices_by_bar(staff, is_shared) for staff in instrument.staves]
            if is_shared:
                for bar, voices in enumerate(added_up(counts), 1):
                    if voices > len(instrument.sections()) and not all(corrected_voices(passages, name, each, bar) for each in instrument.sections()):
                        return None
                counts = [[1 if voices else 0 for voices in added_up(counts)]]
            for section in instrument.sections():
                staves[section] = staves.get(section, []) + counts
        for section, counts in staves.items():
            written.setdefault(section, [])
            for bar, voices in enumerate(section_voices(counts), 1):
                if (corrected := corrected_voices(passages, name, section, bar)) or voices > 1:
                    written[section].append((name, bar, corrected or voices))
    return written


# Writing MusicXML, in any of the ways that mean the same

STOPPED, TOUCHED = "", "<notehead>diamond</notehead>"
SOUNDING = "<notations><technical><harmonic><sounding-pitch/></harmonic></technical></notations>"

# The noteheads that one harmonic may be written with.
HARMONICS = [[TOUCHED], [SOUNDING], [TOUCHED, SOUNDING], [STOPPED, TOUCHED], [STOPPED, SOUNDING], [STOPPED, TOUCHED, SOUNDING]]


def event_xml(event, unit, staff_tag):
    duration = f"<duration>{len(event.beats) * unit}</duration>"
    if event.kind == "gap":
        return f"<forward>{duration}</forward>"

    def note(before, after=""):
        hidden = ' print-object="no"' if event.kind.startswith("hidden") else ""
        return f"<note{hidden}>{'<cue/>' * (event.kind == 'cue')}{before}{duration}{after}{staff_tag}</note>"

    if event.kind.endswith("rest"):
        return note("<rest/>")
    pitch = "<pitch><step>C</step><octave>4</octave></pitch>"
    grace = f"<note><grace/>{pitch}{staff_tag}</note><note><grace/><chord/>{pitch}{staff_tag}</note>"
    heads = rng.choice(HARMONICS if rng.random() < 0.3 else [[STOPPED]]) * event.pitches
    heads += [rng.choice([TOUCHED, SOUNDING])] * (set(heads) == {STOPPED} and rng.random() < 0.1)  # Just one is a harmonic.
    rng.shuffle(heads)
    chord = "".join(note("<chord/>" * (at > 0) + pitch, head) for at, head in enumerate(heads))
    return grace * (rng.random() < 0.1) + chord


def passes_of(bar, unit, staff_tag):
    """Returns runs of elements that each begin and end at the start of the bar, and so can go in any order."""
    def move(tag, beats):
        return f"<{tag}><duration>{beats * unit}</duration></{tag}>" if beats else ""

    def directions(beat, written_at):
        offset = f"<offset>{(beat - written_at) * unit}</offset>" if beat != written_at else ""
        direction = f"<direction><direction-type><words>{{}}</words></direction-type>{offset}{staff_tag}</direction>"
        return "".join(map(direction.format, marks.pop(beat)))

    marks, passes = dict(bar.marks), []
    for layer in bar.layers:
        text = ""
        for event in layer:
            if event.beats.start in marks and rng.random() < 0.5:
                text += directions(event.beats.start, event.beats.start)
            text += event_xml(event, unit, staff_tag)
        passes.append(text + move("backup", rng.choice([BEATS] * 9 + [BEATS + 2])))
    for beat in list(marks):
        written_at = rng.choice([beat, rng.randrange(BEATS + 1)])
        passes.append(move("forward", written_at) + directions(beat, written_at) + move("backup", written_at))
    return passes


def measures_xml(instrument, earlier):
    """`earlier` is the instrument in the file's movement before. Its number of staves holds until it's changed."""
    needs_count = len(instrument.staves) != (len(earlier.staves) if earlier else 1)
    unit, music = rng.choice([1, 3, 480, 0.25]), ""
    for number, bars in enumerate(zip(*instrument.staves), 1):
        tags = [rng.choice(["", "<staff>1</staff>"]), "<staff>2</staff>", "<staff>3</staff>"]
        passes = [each for bar, tag in zip(bars, tags) for each in passes_of(bar, unit, tag)]
        rng.shuffle(passes)
        if number == 1 and (needs_count or rng.random() < 0.2):
            passes.insert(0, f"<attributes><staves>{len(bars)}</staves></attributes>")
        music += f'<measure number="{number}">{"".join(passes)}</measure>\n'
    return music


def score_xml(file):
    names = "".join(f'<score-part id="P{n}"><part-name>{each.name}</part-name></score-part>' for n, each in enumerate(file[0]))
    parts = ("".join(map(measures_xml, instruments, [None, *instruments])) for instruments in zip(*file))
    music = "".join(f'<part id="P{n}">\n{part}</part>\n' for n, part in enumerate(parts))
    return f"<score-partwise><part-list>{names}</part-list>\n{music}</score-partwise>"


# Comparing

# What may come of a work or a section. Each refusal has a line on standard error.
REFUSALS = {"staff misfit", "passage misfit", "shared staff", "no strings", "doubtful", "too few desks"}
PLANS = {"tacet", "unison", "divisi", "corrected", "reduced"}


def check_work(case, written, chart, print_list):
    """Returns what came of the work, or of each of its sections."""
    concert, work, corrections = case
    if misfit := first_misfit(work, corrections):
        assert chart == print_list and chart.startswith(f"NOT PLANNED: {misfit}") and chart.count("\n") == 1
        return [f"{misfit.split()[0]} misfit"]
    if not written:
        reason = "needs its own staff" if written is None else "it has no string staves"
        assert chart == print_list and chart.startswith("NOT PLANNED: ") and chart.endswith(f"{reason}\n")
        return ["shared staff" if written is None else "no strings"]

    outcomes, playing, doubts = [], playing_sections(work), doubts_of(work)
    reduced = concert["reduced"][0]["desks"] if "reduced" in concert else {}
    listed = [section for section in SECTIONS if section in playing or concert["desks"][section]]
    for section, table in zip(listed, filter(None, chart.rstrip().split("\n\n")), strict=True):
        title, desks, spares = SECTIONS[section], concert["desks"][section], concert["spares"].get(section)
        front = reduced.get(section, desks)
        if desks and section in doubts:
            assert table == f"NOT PLANNED: {doubts[section]}" and table in print_list.splitlines()
            check_copies(print_list, title, [], 0)
            outcomes.append("doubtful")
        elif section not in playing:
            assert table.startswith(f"{title}, {desks} desk") and table.endswith(": tacet")
            check_copies(print_list, title, [("tacet", range(1, desks + 1))], desks + spares)
            outcomes.append("tacet")
        elif front < max((voices for _, _, voices in written[section]), default=1):
            assert table.startswith(f"NOT PLANNED: {title} ") and table in print_list.splitlines()
            check_copies(print_list, title, [], 0)
            outcomes.append("too few desks")
        else:
            corrected = [each for each in corrections["passages"] if each["section"] == section]
            check_section(table, print_list, title, desks, spares, written[section], corrected, front)
            outcomes.append("reduced" if front < desks else "corrected" if corrected else "divisi" if written[section] else "unison")
    return outcomes


def check_case(case, chart, print_list):
    written = divided_bars(case.work, case.corrections["passages"])
    try:
        return check_work(case, written, chart.text, print_list.text)
    except (AssertionError, ValueError) as error:
        error.add_note(f"Seed {SEED}, {case}\nThe model has {written}\n{chart.text}\n{print_list.text}")
        raise


# The run

def add_to_library(number):
    """Draws a work, saves it in a folder named by its number, and returns its files."""
    files = [draw_file() for _ in range(rng.choice([1, 1, 2]))]
    os.makedirs(f"scores/{number}")
    for position, file in enumerate(files, 1):
        Path(f"scores/{number}/{position}.xml").write_text(score_xml(file), encoding="utf-8")
    return files


def main():
    library = [add_to_library(number) for number in range(WORKS)]
    plain = [draw_plain_case(number, files) for number, files in enumerate(library)]
    corrected = [draw_corrected_case(number, files) for number, files in enumerate(library)]
    reduced = [draw_reduced_case(number, rng.choice(pair)) for number, pair in enumerate(zip(plain, corrected))]
    cases = plain + corrected + reduced

    program.write_season({"concerts": [case.concert for case in cases], "corrections": [case.corrections for case in corrected]})
    run = program.run(timeout=None)
    assert run.returncode == 1, run.stderr

    seen = Counter()
    charts, lists = (program.entries(program.document(name)) for name in program.DOCUMENTS)
    for case, chart, print_list in zip(cases, charts, lists, strict=True):
        seen.update(check_case(case, chart, print_list))
    assert len(program.complaints(run.stderr)) == sum(seen[refusal] for refusal in REFUSALS)
    assert seen.keys() == REFUSALS | PLANS, f"the drawing should reach every kind of outcome: {seen}"


main()
