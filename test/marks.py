#!/usr/bin/env python3
"""Checks that no kind of apostrophe, quotation mark or dash makes a second surcharge.

The marks are chosen by the names that Unicode gives them, and not from the program's own list.
Each is tried in the built program, $PROGRAM, beside the mark that a keyboard has for it.
"""
import csv
import os
import re
import subprocess
import sys
import unicodedata

NAMES = {
    "'": r"""
        (?!.*(DOUBLE|LETTER\ N)) .*APOSTROPHE | .*SINGLE.*QUOTATION\ MARK.*
        | (MODIFIER\ LETTER\ |REVERSED\ |FULLWIDTH\ )? (PRIME|ACUTE\ ACCENT|GRAVE\ ACCENT)
        | MODIFIER\ LETTER\ \w+\ COMMA | .*SALTILLO | .*PUNCTUATION\ GERESH
        | GREEK\ (TONOS|OXIA|VARIA|KORONIS|PSILI|DASIA)
    """,
    '"': r"""
        .*DOUBLE.*(APOSTROPHE|QUOTATION\ MARK.*|PRIME) | FULLWIDTH\ QUOTATION\ MARK
        | DOUBLE\ ACUTE\ ACCENT | .*PUNCTUATION\ GERSHAYIM
    """,
    "-": r"""
        (?!CIRCLED|OCR|.*\ (WITH|BY)\ ) .*\b(HYPHEN|DASH) | .*HYPHEN-MINUS | HYPHEN\ BULLET
        | (MODIFIER\ LETTER\ |HEAVY\ )? MINUS\ SIGN
    """,
}


def marks_like(plain):
    pattern = re.compile(NAMES[plain], re.VERBOSE)
    every_char = map(chr, range(sys.maxunicode))
    named = (c for c in every_char if pattern.fullmatch(unicodedata.name(c, "")))
    # Those that aren't shown by themselves, such as a soft hyphen, aren't marks.
    return [c for c in named if unicodedata.category(c) not in ("Cf", "Mn")]


def total_with(marks, listed):
    """Returns the total with a rule for each of the marks, or None if there's no quote."""
    with open("marks.csv", "w", encoding="utf-8", newline="") as file:
        table = csv.writer(file)
        table.writerow("rule surcharge zones weight_kg length_cm size_cm price reason".split())
        for at, mark in enumerate(marks):
            table.writerow([f"R{at}", f"a{mark}b", "any", "any", "any", "any", "1", ""])
        table.writerow(["surcharges", "; ".join(f"a{mark}b" for mark in listed), *[""] * 6])
    command = [os.environ["PROGRAM"], *"quote marks.csv --to 1000 --kg 1 --cm 1x1x1".split()]
    answer = subprocess.run(command, stdout=subprocess.PIPE)
    return answer.stdout.split()[-1].decode() if answer.returncode == 0 else None


kept_apart = []
for plain in NAMES:
    marks = marks_like(plain)
    assert len(marks) > 10, f"too few marks like {plain} were found"
    for mark in marks:
        if total_with([plain, mark], listed=[plain]) != "1.00":
            kept_apart.append(unicodedata.name(mark))

if kept_apart:
    raise SystemExit(f"{len(kept_apart)} marks make a second surcharge: {', '.join(kept_apart)}")

assert total_with(NAMES, listed=NAMES) == "3.00", "the keyboard's own marks have to stay apart"
