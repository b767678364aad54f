#!/usr/bin/env python3
"""Times $PROGRAM's search for a bookshelf with a recess, with eight cases in each order. It needs four idle cores."""
import pathlib
import sys

sys.path.insert(0, str(pathlib.Path(__file__).resolve().parent.parent / "test"))
from designs import BOOKSHELF, box, shelf
from program import run

CASES = [{"name": str(kg), "shelf_loads": [shelf(kg, 60, 100)]} for kg in range(1, 9)]
DESIGN = {**BOOKSHELF, "keep_percent": 100, "shelf_strip": 3, "shelf_loads": [], "keep_clear": [box(30, 3, 100, 20)]}
NONE_SERVES = "bracket: warning: no bracket up to keep_percent is both sound and within max_sag\n"

for cases in (CASES[::-1], CASES):
    search = run({**DESIGN, "load_cases": cases, "max_sag": 2})
    print(f"{search.seconds:.0f} s, starting with {cases[0]['name']} kg")
    plain = run({**DESIGN, "load_cases": cases})
    assert search.stderr == NONE_SERVES, search.stderr
    assert (search.stdout, search.files["cut.svg"]) == (plain.stdout, plain.files["cut.svg"])
    assert search.seconds < 75, "README.md gives about a minute"
