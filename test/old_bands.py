#!/usr/bin/env python3
"""Checks what the proof of `compare` takes for granted about legacy/depot.py.

That is, its prices depend only on a parcel's zone, and on which of the bands in src/old_tariff.stet
its weight, length and size are in. There are too many parcels to try, so the real `surcharges` is
run on whole bands in place of numbers. It fails if it asks anything whose answer differs within a
band. It also checks that the same file lists just the surcharges that the old code has.
"""
import itertools
import operator
import re
from pathlib import Path

PROJECT = Path(__file__).resolve().parent.parent
DEPOT = (PROJECT / "legacy/depot.py").read_text()


class NotFlat(Exception):
    pass


class Hidden:
    """A value that the old code may pass on, and can't look at."""

    def __init__(self, name):
        self.name = name

    def refuse(self, *_):
        raise NotFlat(f"the price depends on the {self.name} in a way that bands don't capture")

    # Python itself refuses the operations that aren't listed.
    __eq__ = __ne__ = __bool__ = __hash__ = __str__ = __repr__ = __format__ = refuse


class Band(Hidden):
    """Every whole number from low to high at once."""

    def __init__(self, name, low, high):
        self.name, self.low, self.high = name, low, high

    def decide(self, test, limit):
        if test(self.low, limit) != test(self.high, limit):
            raise NotFlat(f"the {self.name} is tested against {limit}, which is inside a band")
        return test(self.low, limit)

    def __lt__(self, limit):
        return self.decide(operator.lt, limit)

    def __le__(self, limit):
        return self.decide(operator.le, limit)

    def __gt__(self, limit):
        return self.decide(operator.gt, limit)

    def __ge__(self, limit):
        return self.decide(operator.ge, limit)

    def __floordiv__(self, divisor):
        return Band(self.name, *sorted([self.low // divisor, self.high // divisor]))


class Sides(Hidden):
    """One side, or the sum of two. Only the sum of all three is known, as the size."""

    def __init__(self, letters, size):
        self.name, self.letters, self.size = "sides", letters, size

    def __add__(self, other):
        letters = "".join(sorted(self.letters + other.letters))
        return self.size if letters == "abc" else Sides(letters, self.size)


def number_list(file, pattern):
    listed = re.search(pattern, (PROJECT / "src" / file).read_text())[1]
    return [int(number) for number in listed.split(",")]


[MAX_GRAMS] = number_list("parcels.stet", r"const max_grams = (\w+)")
[MAX_SIDE] = number_list("parcels.stet", r"const max_side_cm = (\w+)")
LIMITS = {"weight": (1, MAX_GRAMS), "length": (1, MAX_SIDE), "size": (3, 3 * MAX_SIDE)}
THRESHOLDS = {name: number_list("old_tariff.stet", rf":{name} => \[(.*)\]") for name in LIMITS}


def bands(name, thresholds):
    least, most = LIMITS[name]
    edges = [least, *sorted(thresholds[name]), most + 1]
    return [Band(name, start, end - 1) for start, end in itertools.pairwise(edges)]


def check_cell(source, zone, weight, length, size):
    postcode = Hidden("postal code")

    def zone_for(asked):
        return zone if asked is postcode else postcode.refuse()

    def longest(*sides):
        is_each_side = sorted(side.letters for side in sides) == ["a", "b", "c"]
        return length if is_each_side else sides[0].refuse()

    depot = {}
    exec(source, depot)
    depot.update(zone_for=zone_for, max=longest)
    lines = depot["surcharges"](postcode, weight, *(Sides(letter, size) for letter in "abc"))
    if not all(type(cents) is int for cents in lines.values()):
        raise NotFlat("a price isn't a flat amount")
    return lines


def check(source, thresholds):
    """Returns the names of the surcharges that any parcel pays."""
    depot = {}
    exec(source, depot)
    zones = {depot["zone_for"](f"{number:04}") for number in range(10_000)}
    cells = itertools.product(zones, *(bands(name, thresholds) for name in LIMITS))
    return {surcharge for cell in cells for surcharge in check_cell(source, *cell)}


def expect_caught(slip, source, thresholds):
    try:
        check(source, thresholds)
    except (NotFlat, TypeError):
        return
    raise SystemExit(f"the check didn't notice {slip}")


charged = check(DEPOT, THRESHOLDS)
names = re.search(r"const old_surcharges.*", (PROJECT / "src/old_tariff.stet").read_text())[0]
assert charged == set(re.findall(r'"(.*?)"', names)), f"old_surcharges has to list {charged}"

# The check has to fail if a threshold is left off the list, or if the old code gains a quirk.
for name, listed in THRESHOLDS.items():
    for left_out in listed:
        fewer = {**THRESHOLDS, name: [each for each in listed if each != left_out]}
        expect_caught(f"that {name} {left_out} was left out", DEPOT, fewer)

for condition in [
    'zone == "ISLAND" and grams > 50000 and 150 < longest < 152',
    "grams == 12345",
    "grams % 1000 > 0",
    "a + b > 100",
    "max(a, b) > 120",
    'postcode == "8123"',
]:
    quirk = f'    if {condition}:\n        lines["quirk"] = 1\n    return lines'
    expect_caught(condition, DEPOT.replace("    return lines", quirk), THRESHOLDS)

by_weight = DEPOT.replace("    return lines", '    return {"weight": kg}')
expect_caught("a price by the kilogram", by_weight, THRESHOLDS)
