"""Checks the rules on what the desk chart and the print list say, for the scripts beside it."""
import re
from itertools import groupby

SECTIONS = {"violin1": "Violin I", "violin2": "Violin II", "viola": "Viola", "cello": "Cello", "bass": "Double bass"}


def span(text):
    ends = text.split("-")
    return range(int(ends[0]), int(ends[-1]) + 1)


def check_section(chart, print_list, title, desks, spares, written):
    """`written` has (movement, bar, voices) for every bar in which the section divides."""
    heading, *table = chart.strip().splitlines()
    assert heading.startswith(f"{title}, {desks} desk")
    if written:
        parts = check_table(table, desks, written)
    else:
        assert table == ["No divisi. Every desk reads part A."]
        parts = [("A", range(1, desks + 1))]
    check_copies(print_list, title, parts, desks + spares)


def check_table(table, desks, written):
    """Returns each part's label and desks."""
    desk_row, part_row, *rows = table
    spans = [span(text) for text in desk_row.split()[1:]]
    assert [desk for found in spans for desk in found] == list(range(1, desks + 1))

    charted, readings = [], []
    for row in rows:
        movement, rest = row.split("  ", 1)
        _, bars, _, count, *voices = rest.split()
        # A passage doesn't stop until the number of voices changes.
        assert charted[-1:] != [(movement, span(bars)[0] - 1, int(count))]
        charted += [(movement, bar, int(count)) for bar in span(bars)]
        assert [int(voice) for voice, _ in groupby(voices)] == list(range(1, int(count) + 1))
        readings.append(voices)
    assert charted == written
    assert len(set(zip(*readings))) == len(spans)
    return list(zip(part_row.split()[1:], spans))


def check_copies(print_list, title, parts, total):
    listed = [row.split() for row in re.findall(rf"^{title}  +(.*)", print_list, re.MULTILINE)]
    assert [(label, span(text)) for label, text, _, _ in listed] == parts
    assert all(int(copies) == len(span(text)) + int(extra) for _, text, extra, copies in listed)
    assert sum(int(copies) for *_, copies in listed) == total
