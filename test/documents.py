"""Checks the rules on what the desk chart and the print list say, for the scripts beside it."""
import re
from itertools import groupby

SECTIONS = {"violin1": "Violin I", "violin2": "Violin II", "viola": "Viola", "cello": "Cello", "bass": "Double bass"}


def span(text):
    ends = text.split("-")
    return range(int(ends[0]), int(ends[-1]) + 1)


def check_section(chart, print_list, title, desks, spares, written, corrected=(), playing=None):
    """`written` has (movement, bar, voices) for every bar in which the section divides or is corrected.

    `corrected` has the section's passage corrections, as the season file gives them.
    `playing` is the number of desks that the section is reduced to, if it is.
    """
    heading, *table = chart.strip().splitlines()
    assert heading.startswith(f"{title}, {desks} desk")
    playing = desks if playing is None else playing
    out = range(playing + 1, desks + 1)
    if out:
        assert table.pop(0) == (f"Desks {out[0]}-{desks} are tacet." if len(out) > 1 else f"Desk {desks} is tacet.")
    if written:
        parts = check_table(table, playing, written, corrected)
    else:
        assert table == [f"No divisi. Every {'other ' if out else ''}desk reads part A."]
        parts = [("A", range(1, playing + 1))]
    check_copies(print_list, title, parts, desks + spares, out)


def bars_of(correction):
    return range(int(correction["from"]), int(correction["to"]) + 1)


def seating(desks, voices, solos):
    """Returns each desk's voice. Nothing about any other passage comes into it."""
    if solos:
        return [1] + [1 + voice for voice in seating(desks - 1, voices - 1, solos - 1)]
    return [sum(cut * desks <= desk * voices for cut in range(voices)) for desk in range(desks)]


def check_table(table, desks, written, corrected):
    """Returns each part's label and desks."""
    desk_row, part_row, *rows = table
    spans = [span(text) for text in desk_row.split()[1:]]
    assert [desk for found in spans for desk in found] == list(range(1, desks + 1))

    waiting = {(each["movement"], bars_of(each)): each.get("solos", 0) for each in corrected}
    charted, readings, next_bar = [], [], None
    for row in rows:
        movement, rest = row.split("  ", 1)
        _, bars, _, count, *voices = rest.replace(" (corrected)", "").split()
        if "(corrected)" in rest:
            assert (movement, span(bars)) in waiting
            solos, next_bar = waiting.pop((movement, span(bars))), None
        else:
            # Any other passage doesn't stop until the number of voices changes.
            assert next_bar != (movement, span(bars)[0], count)
            solos, next_bar = 0, (movement, span(bars)[-1] + 1, count)
        charted += [(movement, bar, int(count)) for bar in span(bars)]
        assert [int(voice) for voice, _ in groupby(voices)] == list(range(1, int(count) + 1))
        assert [int(voice) for voice, found in zip(voices, spans) for _ in found] == seating(desks, int(count), solos)
        readings.append(voices)
    assert charted == written and not waiting
    assert len(set(zip(*readings))) == len(spans)
    return list(zip(part_row.split()[1:], spans))


def check_copies(print_list, title, parts, total, sitting_out=()):
    listed = [row.split() for row in re.findall(rf"^{title}  +(.*)", print_list, re.MULTILINE)]
    assert [(label, span(text)) for label, text, _, _ in listed] == parts + [("tacet", sitting_out)] * bool(sitting_out)
    assert all(int(copies) == len(span(text)) + int(extra) for _, text, extra, copies in listed)
    assert sum(int(copies) for *_, copies in listed) == total

    # The spares go round the parts from the front, and never to the desks that sit out.
    spares = total - sum(len(span(text)) for _, text, _, _ in listed)
    dealt = [spare % len(parts) for spare in range(spares)]
    assert [int(extra) for _, _, extra, _ in listed] == [dealt.count(at) for at in range(len(listed))]
    totals = re.findall(rf"^{title}  .*\n +total +(\d+) +(\d+)$", print_list, re.MULTILINE)
    assert totals == [(str(spares), str(total))] * (len(listed) > 1)
