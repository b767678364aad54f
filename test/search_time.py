#!/usr/bin/env python3
"""Checks that max_sag works out about one case's figures for each candidate, whichever case rules them out."""
import json
import os
import pathlib
import resource
import subprocess

CEILING = 60

# The strip spans a recess, so each case's figures need a finer grid, and cost far more than shaping.
DESIGN = {
    "width": 120, "height": 90, "material": "plywood", "thickness": 12, "keep_percent": CEILING,
    "screws": [{"x": 10, "y": y, "diameter": 4} for y in (20, 75)],
    "shelf_strip": 4,
    "keep_clear": [{"shape": "box", "x": 25, "y": 4, "width": 70, "height": 12}],
}


def run(design):
    """Returns the warnings, and the CPU time on one core, which other work on the machine hardly changes."""
    pathlib.Path("design.json").write_text(json.dumps(design))
    command = [os.environ["PROGRAM"], "design.json", "--out", "out", "--elements", "1000", "--rounds", "8"]
    before = resource.getrusage(resource.RUSAGE_CHILDREN).ru_utime
    result = subprocess.run(command, env={**os.environ, "STET_CORES": "1"}, capture_output=True, encoding="utf-8", check=True)
    return result.stderr, resource.getrusage(resource.RUSAGE_CHILDREN).ru_utime - before


def check(loads, max_sag):
    """Only one of the loads sags too far, and it does at every candidate."""
    cases = [{"name": str(i), "shelf_loads": [{"kg": kg, "from": at, "to": at + 10}]} for i, (kg, at) in enumerate(loads)]
    _, alone = run({**DESIGN, "load_cases": cases})
    warnings, search = run({**DESIGN, "load_cases": cases, "max_sag": max_sag})
    print(f"the search took as long as {search / alone:.1f} runs of {alone:.2f} s")
    assert "no bracket up to keep_percent" in warnings, warnings
    assert search < CEILING / 3 * alone


heaviest_fails = [(kg, 55) for kg in (1, 2, 3, 4, 5, 6, 7, 80)]
lightest_fails = [(kg, 26) for kg in range(21, 28)] + [(20, 55)]
for loads, max_sag in ((heaviest_fails, 2), (lightest_fails, 0.4)):
    check(loads, max_sag)
    check(loads[::-1], max_sag)
