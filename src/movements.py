"""Tells a file's movements apart by its bar numbers."""
import re
from itertools import pairwise


def split(staves):
    """Returns each movement's staves, as a file of its own would have them."""
    if not staves:
        return [staves]
    starts = [at for at, value in steps_back(chart_numbers(staves)).items() if value <= 1]
    return list(zip(*(split_staff(staff, starts) for staff in staves)))


def split_staff(staff, starts):
    by_movement = [staff.bars[start:end] for start, end in pairwise([0, *starts, None])]
    for earlier, bars in pairwise(by_movement):
        # A number of five-line staves holds until it's changed, so a later movement may not give its own.
        layouts = [layout for bar in earlier for layout in bar.findall("attributes[staves]")]
        if layouts and bars and bars[0].find("attributes/staves") is None:
            bars[0].insert(0, layouts[-1])
    return [staff._replace(bars=bars) for bars in by_movement]


def chart_numbers(staves):
    """The top string staff gives the bars their numbers, or else the top staff."""
    leaders = [staff for staff in staves if staff.sections] or staves
    return bar_numbers(leaders[0]) if leaders else []


def bar_numbers(staff):
    return [bar.get("number") or str(position) for position, bar in enumerate(staff.bars, 1)]


def steps_back(numbers):
    """Returns what the numbers go back to, by the index of each bar where they do. One such as "X1" is outside the count."""
    values = [(at, int(digits[0])) for at, number in enumerate(numbers) if (digits := re.match(r"[0-9]{1,9}", number))]
    return {at: value for (_, last), (at, value) in pairwise(values) if value < last}
