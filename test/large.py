#!/usr/bin/env python3
"""Plans a season with a long symphony, and checks the rules on the two documents that come out.

It starts in an empty folder. Its argument is the number of concerts, each of which plays the symphony.
The violas have a correction for every other bar, and are reduced in the last concert.
"""
import os
import random
import sys

sys.dont_write_bytecode = True
import program
from documents import SECTIONS, check_section
from scores import layers, note, save_compressed, score, staff

CONCERTS = int(sys.argv[1]) if sys.argv[1:] else 3
MOVEMENTS, BARS = 12, 200
VOICE = note(length=1) * 4
rng = random.Random(1)


def write_symphony():
    """Returns each section's (movement, bar, voices) for every bar in which it divides."""
    written = {title: [] for title in SECTIONS.values()}
    names = [f"Horn {number}" for number in range(15)] + list(written)
    os.makedirs("scores/symphony")
    for movement in range(1, MOVEMENTS + 1):
        staves = []
        for name in names:
            counts = rng.choices([1, 1, 1, 1, 2, 2, 3, 4, 5] if name in written else [1], k=BARS)
            staves.append(staff(name, *(layers(*[VOICE] * count) for count in counts)))
            if name in written:
                written[name] += [(str(movement), bar, count) for bar, count in enumerate(counts, 1) if count > 1]
        save_compressed(f"scores/symphony/{movement}.mxl", score(*staves))
    return written


written = write_symphony()
corrected = {(str(movement), bar): rng.randint(1, 5) for movement in range(1, MOVEMENTS + 1) for bar in range(1, BARS, 2)}
passages = [
    {"movement": movement, "section": "viola", "from": str(bar), "to": str(bar), "voices": voices, "solos": rng.randrange(voices)}
    for (movement, bar), voices in corrected.items()
]
viola = {(movement, bar): voices for movement, bar, voices in written["Viola"]} | corrected
written["Viola"] = sorted(((*place, voices) for place, voices in viola.items()), key=lambda bar: (int(bar[0]), bar[1]))

concerts = [
    {
        "name": f"Concert {number}",
        "desks": {section: rng.randint(5, 12) for section in SECTIONS},
        "spares": {section: rng.randint(0, 12) for section in SECTIONS},
        "works": ["symphony"],
    }
    for number in range(CONCERTS)
]
concerts[-1]["desks"]["viola"] = 12
concerts[-1]["reduced"] = [{"work": "symphony", "desks": {"viola": 7}}]
program.write_season({"concerts": concerts, "corrections": [{"work": "symphony", "passages": passages}]})
run = program.run(timeout=None)
assert run.returncode == 0, run.stderr

charts, lists = (program.entries(program.document(name)) for name in program.DOCUMENTS)
for concert, chart, print_list in zip(concerts, charts, lists, strict=True):
    assert chart.work == print_list.work == "symphony"
    for (section, title), table in zip(SECTIONS.items(), chart.text.split("\n\n"), strict=True):
        own = passages if section == "viola" else []
        playing = concert["reduced"][0]["desks"].get(section) if "reduced" in concert else None
        check_section(table, print_list.text, title, concert["desks"][section], concert["spares"][section], written[title], own, playing)
