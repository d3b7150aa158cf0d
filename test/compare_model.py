#!/usr/bin/env python3
"""Holds the causes that `compare` names, and their reaches, to a plain model on random tables.

The model knows nothing of the parcels that the program tries. It goes through every weight, and
every length and size that a parcel can have, and groups those that no limit tells apart.
"""
import itertools
import os
import random
import runpy
import subprocess
from collections import namedtuple
from pathlib import Path

DEPOT = runpy.run_path(str(Path(__file__).resolve().parent.parent / "legacy/depot.py"))
POSTCODES = {"local": "1500", "mainland": "3000", "remote": "7100", "island": "8100"}
SHAPES = [(length, size) for length in range(1, 271) for size in range(length + 2, 3 * length + 1)]

# These are in the order weight, length, size.
ANY = (range(1, 70_001), range(1, 271), range(3, 811))
OLD_LIMITS = ([2001, 21_000, 31_500, 50_001], [61, 121, 200], [301])

Rule = namedtuple("Rule", "surcharge zones spans cents")
OLD_NAMES = ["weight", "size", "area"]


def money(cents):
    return f"{cents / 100:.2f}"


def number(measure, value):
    return f"{value / 1000:g}" if measure == 0 else str(value)


def old_charges(zone, grams, length, size):
    rest = size - length
    return DEPOT["surcharges"](POSTCODES[zone], grams, rest // 2, length, rest - rest // 2)


def causes(rules, zone, grams, length, size):
    """Returns the words for each cause of a change in this parcel's total."""
    charges = {}
    for row, rule in enumerate(rules, 2):
        is_within = all(n in span for n, span in zip((grams, length, size), rule.spans))
        if zone in rule.zones and is_within:
            if charges.setdefault(rule.surcharge, (row, rule.cents))[1] != rule.cents:
                return []
    if any(rule.surcharge not in charges for rule in rules):
        return []

    old = old_charges(zone, grams, length, size)
    new = {name: cents for name, (_, cents) in charges.items()}
    if sum(old.values()) == sum(new.values()):
        return []

    def words(name):
        was = f"where the old code charged {money(old.get(name, 0))}"
        if name not in new:
            return f"Changed: the table has no {name} surcharge, {was}"
        row, cents = charges[name]
        return f"Changed: R{row} (row {row}) charges {money(cents)} for {name}, {was}"

    blamed = {name for name in {*old, *new} if old.get(name, 0) != new.get(name, 0)}
    only_new, only_old = new.keys() - OLD_NAMES, old.keys() - new.keys()
    if sum(new[name] for name in only_new) == sum(old[name] for name in only_old):
        blamed -= only_new | only_old
    return map(words, blamed)


def reaches(rules):
    """Returns the first and last line of each "Changed" entry."""

    def bands(measure):
        spans = [rule.spans[measure] for rule in rules]
        limits = {*OLD_LIMITS[measure], *(s.start for s in spans), *(s.stop for s in spans)}
        return list(itertools.accumulate(n in limits for n in range(ANY[measure].stop)))

    weight_band, length_band, size_band = map(bands, range(3))
    weights = [list(own) for _, own in itertools.groupby(ANY[0], weight_band.__getitem__)]
    shapes = {}
    for length, size in SHAPES:
        shapes.setdefault((length_band[length], size_band[size]), []).append((length, size))

    changed = {}
    for alike in shapes.values():
        lengths, sizes = zip(*alike)
        least, greatest = (min(lengths), min(sizes)), (max(lengths), max(sizes))
        for zone, grams in itertools.product(POSTCODES, weights):
            for cause in causes(rules, zone, grams[-1], *alike[len(alike) // 2]):
                ends = [(zone, grams[0], *least), (zone, grams[-1], *greatest)]
                changed.setdefault(cause, []).extend(ends)

    return [(cause, reach_line(*zip(*ends))) for cause, ends in changed.items()]


def reach_line(zones, *measures):
    zone = " or ".join(zone for zone in POSTCODES if zone in zones)
    spans = [f"{number(at, min(ns))} to {number(at, max(ns))}" for at, ns in enumerate(measures)]
    return "  reach: zone {}, weight {} kg, length {} cm, size {} cm".format(zone, *spans)


def random_rules(rng, surcharge, zones=tuple(POSTCODES), spans=ANY, cuts=2):
    """Cuts the parcels into pieces, each with a price. A few have a gap or an overlap between."""
    _, lengths, sizes = spans
    if not zones or not all(spans) or sizes[0] > 3 * lengths[-1] or sizes[-1] < lengths[0] + 2:
        return []
    if cuts == 0:
        return [Rule(surcharge, zones, spans, rng.choice([0, 0, 0, 350, 350, 700, 1200, 1800]))]

    at = rng.randrange(4)
    if at == 3:
        some = rng.sample(zones, rng.randint(1, len(zones)))
        pieces = [(some, spans), ([zone for zone in zones if zone not in some], spans)]
    else:
        span = spans[at]
        cut = rng.choice([rng.randrange(len(span))] * 4 + [1, len(span) - 1])
        slip = rng.choice([0] * 8 + [-1, 1]) if 0 < cut < len(span) else 0
        halves = span[: cut + slip], span[cut:]
        pieces = [(zones, (*spans[:at], half, *spans[at + 1 :])) for half in halves]
    return [rule for piece in pieces for rule in random_rules(rng, surcharge, *piece, cuts - 1)]


def renamed_rules(rng, surcharge):
    """Shares an old surcharge's prices between two new names, now and then with a cent too many."""
    edges = [[whole.start, *limits, whole.stop] for whole, limits in zip(ANY, OLD_LIMITS)]
    bands = [itertools.starmap(range, itertools.pairwise(own)) for own in edges]
    for zone, weights, lengths, sizes in itertools.product(POSTCODES, *bands):
        size = max(sizes[0], lengths[-1] + 2)
        if size <= 3 * lengths[-1]:
            cents = old_charges(zone, weights[0], lengths[-1], size).get(surcharge, 0)
            share, slip = rng.choice([0, cents // 2]), rng.random() < 0.05
            yield Rule(f"{surcharge} a", [zone], (weights, lengths, sizes), share + slip)
            yield Rule(f"{surcharge} b", [zone], (weights, lengths, sizes), cents - share)


def table_text(rules):
    names = sorted({rule.surcharge for rule in rules})
    rows = ["rule,surcharge,zones,weight_kg,length_cm,size_cm,price,reason"]
    for row, (surcharge, zones, spans, cents) in enumerate(rules, 2):
        limits = [f"from {number(m, s[0])} up to {number(m, s[-1])}" for m, s in enumerate(spans)]
        rows.append(f"R{row},{surcharge},{' '.join(zones)},{','.join(limits)},{money(cents)},")
    return "\n".join([*rows, f"surcharges,{';'.join(names)},,,,,,\n"])


def check(seed, renames=0):
    rng = random.Random(seed)
    names = rng.sample(OLD_NAMES, rng.randint(2, 3))
    rules = [rule for name in names for rule in random_rules(rng, name)]
    for name in rng.sample(OLD_NAMES, renames):
        rules = [rule for rule in rules if rule.surcharge != name] + list(renamed_rules(rng, name))
    rng.shuffle(rules)
    Path("t.csv").write_text(table_text(rules))
    command = [os.environ["PROGRAM"], "compare", "t.csv"]
    answer = subprocess.run(command, stdout=subprocess.PIPE, text=True, timeout=60)
    assert answer.returncode == 1, f"seed {seed}"

    lines = answer.stdout.splitlines()
    shown = [(line, lines[at + 3]) for at, line in enumerate(lines) if line.startswith("Changed")]
    for got, wanted in itertools.zip_longest(sorted(shown), sorted(reaches(rules))):
        assert got == wanted, f"seed {seed}: {got} isn't {wanted}"
    assert answer.stdout.count("reach:") == len(shown), f"seed {seed}: another entry has a reach"


for seed in range(16):
    check(seed)
for seed in range(100, 110):
    check(seed, renames=1 + seed % 2)
