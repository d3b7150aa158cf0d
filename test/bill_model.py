#!/usr/bin/env python3
"""Holds the built program's bills, byte for byte, to a plain model of README.md and NOTES.md.

The manifests are random and untidy. Most are small, so that names often clash, within a manifest
and between them. One bill has the 200,000 rows of a large day, and another those of a month.
"""
import csv
import io
import os
import random
import re
import runpy
import subprocess
from decimal import Decimal
from pathlib import Path

ROOT = Path(__file__).resolve().parent.parent
DEPOT = runpy.run_path(str(ROOT / "legacy/depot.py"))
SUPPLIED = (ROOT / "tariff.csv").read_text()

# Each has a gap and a conflict of its own, and their surcharges differ.
TABLES = {
    "new.csv": SUPPLIED.replace("over 50", "over 51")
    .replace("island,under 21", "island,up to 21")
    .replace("4.50", "3.60")
    .replace("weight; size; area", "area; fuel; weight; size")
    + "F1,fuel,any,any,any,any,0.40,\n",
    "last.csv": SUPPLIED.replace("remote,over 2", "remote,over 3").replace("to 50", "to 52"),
}


class Held(Exception):
    pass


def meets(condition, value):
    tests = {"from": value.__ge__, "over": value.__gt__, "under": value.__lt__, "to": value.__le__}
    limits = re.findall(r"(\w+) ([\d.]+)", condition)
    return all(tests[word](Decimal(limit)) for word, limit in limits)


class Table:
    def __init__(self, text):
        rows = [dict(row, row=at) for at, row in enumerate(csv.DictReader(io.StringIO(text)), 2)]
        self.rules = [row for row in rows if row["rule"] != "surcharges"]
        self.names = next(row for row in rows if row not in self.rules)["surcharge"].split("; ")
        self.fitting = {}

    def quote(self, to, kg, sides):
        zone = DEPOT["zone_for"](to)
        if zone is None:
            raise Held(f"the old lookup gives no zone for {to}")
        if zone == "FIELDPOST":
            raise Held(f'the old lookup gives the unknown zone "{zone}" for {to}')

        if (zone, kg, sides) not in self.fitting:
            self.fitting[zone, kg, sides] = [
                rule
                for rule in self.rules
                if (rule["zones"] == "any" or zone.lower() in rule["zones"].split())
                and meets(rule["weight_kg"], kg)
                and meets(rule["length_cm"], Decimal(max(sides)))
                and meets(rule["size_cm"], Decimal(sum(sides)))
            ]

        charges = {}
        for rule in self.fitting[zone, kg, sides]:
            first = charges.setdefault(rule["surcharge"], rule)
            if first["price"] != rule["price"]:
                both = ["{rule} (row {row}) charges {price}".format(**r) for r in (first, rule)]
                name = rule["surcharge"]
                raise Held(f"two rules for the {name} surcharge conflict: {', and '.join(both)}")
        for name in self.names:
            if name not in charges:
                raise Held(f"no rule for the {name} surcharge fits")
        return [charges[name] for name in self.names]


NEW, LAST = Table(TABLES["new.csv"]), Table(TABLES["last.csv"])


def key(name):
    return " ".join(name.replace("\u200b", "").casefold().split())


def customer_key(name):
    # Unlike casefold, lower keeps ß apart from ss.
    return " ".join(name.replace("\u200b", "").lower().split())


def read_scan(name, row, cells, count):
    place = (f"{name} " if name else "") + f"row {row}"
    if count != 5:
        raise Held(f"{place}: wrong number of cells")

    parcel, customer, to, kg, cm = cells
    for column, is_good in [
        ("parcel", key(parcel)),
        ("customer", key(customer)),
        ("to", re.fullmatch(r"\d{4}", to)),
        ("kg", re.fullmatch(r"\d+(\.\d{0,3}0*)?", kg) and 0 < Decimal(kg) <= 70),
        ("cm", re.fullmatch(r"\d+x\d+x\d+", cm) and all(0 < int(n) <= 270 for n in cm.split("x"))),
    ]:
        if not is_good:
            raise Held(f"{place}: bad {column}")
    return customer_key(customer), to, Decimal(kg), tuple(sorted(map(int, cm.split("x"))))


def other_total(against, to, kg, sides):
    if against == "old":
        return Decimal(sum(DEPOT["surcharges"](to, int(kg * 1000), *sides).values())) / 100
    try:
        return sum(Decimal(rule["price"]) for rule in LAST.quote(to, kg, sides))
    except Held:
        return None


def bill(manifests, against):
    """Returns the exit code and the output, given each named manifest's header and rows."""
    parcels, spellings = {}, {"": ""}
    for name, (header, *rows) in manifests.items():
        columns = list(map(key, header))
        for row, typed in enumerate(rows, 2):
            found = dict(zip(columns, typed))
            cells = [found.get(c, "").strip() for c in ["parcel", "customer", "to", "kg", "cm"]]
            if any(map(key, typed)):
                scan = (name if len(manifests) > 1 else None, row, cells, len(typed))
                parcels.setdefault(key(cells[0]) or (name, row), []).append(scan)
                spellings.setdefault(customer_key(cells[1]), cells[1])

    headings = [*NEW.names, "total", *(["was", "change"] if against else [])]
    lines = []
    for scans in parcels.values():
        parcel, customer = scans[0][2][:2]
        numbers = " ".join(f"{name}:{row}" if name else str(row) for name, row, *_ in scans)
        labels = [spellings[customer_key(customer)], parcel if key(parcel) else "", numbers]
        try:
            readings = {read_scan(*scan) for scan in scans}
            if len(readings) > 1:
                raise Held("its rows disagree")
            request = readings.pop()[1:]
            charges = NEW.quote(*request)
        except Held as why:
            lines.append(["held", *labels, *[None] * len(headings), str(why)])
            continue

        amounts = [Decimal(rule["price"]) for rule in charges]
        amounts.append(sum(amounts))
        why = "; ".join(rule["rule"] for rule in charges)
        if against:
            was = other_total(against, *request)
            amounts += [None, None] if was is None else [was, amounts[-1] - was]
            why += "; not compared" if was is None else ""
        lines.append(["billed", *labels, *amounts, why])

    def sums(kind, customer, own):
        columns = range(4, 4 + len(headings))
        amounts = [sum((line[at] or 0 for line in own), Decimal()) for at in columns]
        kinds = [line[0] for line in own]
        why = f"{kinds.count('billed')} billed; {kinds.count('held')} held"
        missed = sum(line[-1].endswith("; not compared") for line in own)
        why += f"; {missed} not compared" if missed else ""
        return [kind, customer, "", "", *amounts, why]

    by_customer = {}
    for line in lines:
        by_customer.setdefault(line[1], []).append(line)
    out = [["line", "customer", "parcel", "rows", *headings, "why"], *lines]
    out += [sums("customer", customer, own) for customer, own in by_customer.items() if customer]
    out.append(sums("all", "", lines))
    text = as_csv([f"{c:.2f}" if isinstance(c, Decimal) else c for c in line] for line in out)
    return int(any(line[0] == "held" for line in lines)), text


def as_csv(rows):
    text = io.StringIO()
    csv.writer(text, lineterminator="\n").writerows(rows)
    return text.getvalue()


def random_rows(rng, count):
    def typed(name):
        spaced = f" {name.replace(' ', '  ')} "
        return rng.choice([name, name, name.upper(), spaced, name + "\u200b"])

    def fresh():
        similar = rng.choice(["Größe", "GRÖẞE", "Ilık", "İlik"])
        similar += f" {rng.randrange(count // 4 + 1)}"
        return [
            f"p {rng.randrange(4 * count)}",
            rng.choice(["Acme", 'Bolt, "Nut"\nand Co', similar]),
            rng.choice(["1500", "4417", "7000", "8100", f"{rng.randrange(10_000):04}"]),
            rng.choice(["0.001", "2", "2.5", "20.999", "21", "25", "31.5", "50.5", "51.5", "70"]),
            "x".join(rng.choices(["1", "60", "121", "200", "270"], [4, 4, 1, 1, 1], k=3)),
        ]

    made = []
    for _ in range(count):
        cells = list(rng.choice(made)) if made and rng.random() < 0.3 else fresh()
        made.append(tuple(cells))
        cells[3] += "0" if "." in cells[3] and rng.random() < 0.5 else ""
        cells[4] = "x".join(rng.sample(cells[4].split("x"), 3))
        for at in range(5):
            if rng.random() < 0.06:
                cells[at] = rng.choice([fresh()[at], fresh()[at], "", "271", "\u200b"])
        yield [typed(cells[0]), typed(cells[1]), *cells[2:]] if rng.random() < 0.97 else [""] * 5


def damaged(rng, cells):
    """Cuts a row off anywhere, or gives it a comma too many or too few, or makes it a footer."""
    # With a line break, such a row would have its manifest refused. manifests.tests has that.
    cells = [cell.replace("\n", " ") for cell in cells]
    at = rng.randrange(5)
    cut = rng.randint(0, len(cells[at]))
    before, start, end, after = cells[:at], cells[at][:cut], cells[at][cut:], cells[at + 1 :]
    return rng.choice([[*before, start], [*before, start, end, *after], before + after, ["End"]])


def check(seed, count, options, days=1):
    rng = random.Random(seed)
    rows = list(random_rows(rng, count))
    cuts = [0, *sorted(rng.randint(0, count) for _ in range(days - 1)), count]
    manifests = {f"day {days - day}.csv": rows[cuts[day] : cuts[day + 1]] for day in range(days)}
    header = ["Parcel", "customer", "TO", "kg", " cm"]
    for name, own in manifests.items():
        order = rng.sample(range(5), 5)
        top, *below = ([row[at] for at in order] for row in [header, *own])
        manifests[name] = [top, *(damaged(rng, r) if rng.random() < 0.05 else r for r in below)]
        Path(name).write_text(as_csv(manifests[name]), encoding="utf-8")
    for against in options:
        command = [os.environ["PROGRAM"], "bill", "new.csv", *manifests]
        command += ["--against", against] if against else []
        answer = subprocess.run(command, stdout=subprocess.PIPE, timeout=60)
        code, expected = bill(manifests, against)
        for got, wanted in zip(answer.stdout.decode().split("\n"), expected.split("\n")):
            assert got == wanted, f"seed {seed}, against {against}: {got!r} isn't {wanted!r}"
        assert (answer.returncode, answer.stdout.decode()) == (code, expected), f"seed {seed}"


for name, text in TABLES.items():
    Path(name).write_text(text)
for seed in range(30):
    check(seed, seed, [None, "old", "last.csv"])
    check(100 + seed, seed, [None, "old", "last.csv"], days=2 + seed % 4)
check(30, 2000, [None, "last.csv"])
check(31, 200_000, ["old"])
check(32, 200_000, ["last.csv"], days=25)
