#!/usr/bin/env python3
"""Plans a season of drawn scores, and compares the documents with a plain model of NOTES.md.

The model never sees the MusicXML, and shares no code with the reader. It looks at the drawn music a
beat at a time. The script starts in an empty folder. Its arguments are a seed and a number of works.
"""
import json
import os
import random
import subprocess
import sys
from pathlib import Path
from typing import NamedTuple

sys.dont_write_bytecode = True
from documents import check_section

SEED, WORKS = map(int, sys.argv[1:] or [1, 1500])
BEATS = 4
ANY = 1000

# How many voices the chords may make after each direction. None is for one that doesn't say.
MARKS = {
    "div.": ANY, "pizz., Divisi": ANY, "geteilt": ANY, "div. a 2": 2, "div. in 3": 3, "Divisés à 4": 4,
    "unis.": 1, "non div.": 1, "zus.": 1, "tutti": None, "dolce": None,
}
rng = random.Random(SEED)


class Event(NamedTuple):
    """`pitches` is the size of a chord. A gap is written as no note at all."""

    kind: str
    beats: range
    pitches: int


class Bar(NamedTuple):
    """One bar of one five-line staff. `marks` has a direction by its beat, or by BEATS at the bar line."""

    layers: list
    marks: dict


# Drawing

def draw_layer():
    cuts = [0, *sorted(rng.sample(range(1, BEATS), rng.randrange(BEATS))), BEATS]
    kinds = ["note"] * 6 + ["rest"] * 3 + ["gap", "cue", "hidden note", "hidden rest"]
    return [Event(rng.choice(kinds), range(start, end), rng.choice([1, 1, 2, 3])) for start, end in zip(cuts, cuts[1:])]


def draw_bar():
    layers = [draw_layer() for _ in range(rng.choice([0, 1, 1, 1, 2, 2, 3]))]
    beats = rng.sample(range(BEATS + 1), rng.choice([0, 0, 1, 2]))
    return Bar(layers, {beat: rng.choice(list(MARKS)) for beat in beats})


# The model

def voices_on_beat(bar, beat, limit):
    now = [event for layer in bar.layers for event in layer if beat in event.beats]
    chords = [event.pitches for event in now if event.kind == "note"]
    if not chords:
        return 0
    voices = len(chords) + sum(event.kind == "rest" for event in now)
    for _ in range(sum(chords) - len(chords)):
        if voices < limit:
            voices += 1
    return voices


def voices_by_bar(staff):
    counts, limit = [], 1
    for bar in staff:
        counts.append(0)
        for beat in range(BEATS + 1):
            limit = MARKS.get(bar.marks.get(beat)) or limit
            counts[-1] = max(counts[-1], voices_on_beat(bar, beat, limit))
    return counts


# Writing MusicXML, in any of the ways that mean the same

def event_xml(event, unit, staff_tag):
    duration = f"<duration>{len(event.beats) * unit}</duration>"
    if event.kind == "gap":
        return f"<forward>{duration}</forward>"

    def note(before, after=""):
        hidden = ' print-object="no"' if event.kind.startswith("hidden") else ""
        return f"<note{hidden}>{'<cue/>' * (event.kind == 'cue')}{before}{duration}{after}{staff_tag}</note>"

    if event.kind.endswith("rest"):
        return note("<rest/>")
    pitch = "<pitch><step>C</step><octave>4</octave></pitch>"
    grace = f"<note><grace/>{pitch}{staff_tag}</note><note><grace/><chord/>{pitch}{staff_tag}</note>"
    harmonic = rng.choice([
        "<notehead>diamond</notehead>",
        "<notations><technical><harmonic><sounding-pitch/></harmonic></technical></notations>",
    ])
    chord = note(pitch) + note("<chord/>" + pitch) * (event.pitches - 1)
    return grace * (rng.random() < 0.1) + chord + note("<chord/>" + pitch, harmonic) * (rng.random() < 0.1)


def passes_of(bar, unit, staff_tag):
    """Returns pieces that each begin and end at the start of the bar, and so can go in any order."""
    def move(tag, beats):
        return f"<{tag}><duration>{beats * unit}</duration></{tag}>" if beats else ""

    def direction(words):
        return f"<direction><direction-type><words>{words}</words></direction-type>{staff_tag}</direction>"

    marks, passes = dict(bar.marks), []
    for layer in bar.layers:
        text = ""
        for event in layer:
            if event.beats.start in marks and rng.random() < 0.5:
                text += direction(marks.pop(event.beats.start))
            text += event_xml(event, unit, staff_tag)
        passes.append(text + move("backup", BEATS))
    return passes + [move("forward", beat) + direction(words) + move("backup", beat) for beat, words in marks.items()]


def score_xml(staff):
    unit, music = rng.choice([1, 3, 480, 0.25]), ""
    for number, bar in enumerate(staff, 1):
        passes = passes_of(bar, unit, rng.choice(["", "<staff>1</staff>"]))
        rng.shuffle(passes)
        music += f'<measure number="{number}">{"".join(passes)}</measure>\n'
    names = '<score-part id="P1"><part-name>Viola</part-name></score-part>'
    return f'<score-partwise><part-list>{names}</part-list>\n<part id="P1">\n{music}</part></score-partwise>'


works = [[draw_bar() for _ in range(rng.randint(1, 5))] for _ in range(WORKS)]
for number, staff in enumerate(works):
    os.makedirs(f"scores/{number}")
    Path(f"scores/{number}/1.xml").write_text(score_xml(staff), encoding="utf-8")

concert = {"name": "Gala", "desks": {"viola": 9}, "works": [str(number) for number in range(WORKS)]}
Path("season.json").write_text(json.dumps({"concerts": [concert]}))
subprocess.run([os.environ["PROGRAM"], "season.json", "--library", "scores", "--out", "plan"], check=True)

charts, lists = (Path(f"plan/{name}.txt").read_text().split("\n-- ")[1:] for name in ["desk-chart", "print-list"])
for number, (staff, chart, print_list) in enumerate(zip(works, charts, lists, strict=True)):
    written = [(1, bar, voices) for bar, voices in enumerate(voices_by_bar(staff), 1) if voices > 1]
    try:
        check_section(chart.partition("\n")[2], print_list, "Viola", 9, 0, written)
    except AssertionError as error:
        error.add_note(f"Work {number} of seed {SEED}: {staff}\nThe model has {written}\n{chart}")
        raise
