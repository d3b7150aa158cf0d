#!/usr/bin/env python3
"""Runs the commands in README.md in order, and holds each to the output that's shown below it.

They start with just the supplied table and the built program, $PROGRAM, as after a fresh build.
"""
import re
import shutil
import subprocess
from pathlib import Path

ROOT = Path(__file__).resolve().parent.parent
# A command, with any lines that it reads up to END, and then what it prints.
EXAMPLE = re.compile(r"^    \$ (.*<<END\n(?:.*\n)*?    END\n|.*\n)((?:    (?!\$ ).*\n)*)", re.M)


def unindented(lines):
    return re.sub(r"(?m)^    ", "", lines)


shutil.copy(ROOT / "tariff.csv", ".")
program = Path("tmp/main")
program.parent.mkdir()
program.write_text('#!/bin/sh\nexec "$PROGRAM" "$@"\n')
program.chmod(0o755)

build, *examples = EXAMPLE.findall((ROOT / "README.md").read_text(encoding="utf-8"))
assert build == ("stet build\n", ""), "the examples have to begin with the build"
assert examples, "no examples were found"
for command, shown in examples:
    answer = subprocess.run(["sh", "-c", unindented(command)], capture_output=True, text=True)
    if answer.stdout != unindented(shown) or answer.stderr:
        raise SystemExit(f"$ {command}printed:\n{answer.stdout}{answer.stderr}and not:\n{shown}")
