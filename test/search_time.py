#!/usr/bin/env python3
"""Checks that max_sag works out about one case's figures for each candidate, whichever case rules them out."""
import resource

from designs import SMALL, box, shelf
from program import run

CEILING = 60

# The strip spans a recess, so each case's figures need a finer grid, and cost far more than shaping.
DESIGN = {**SMALL, "keep_percent": CEILING, "shelf_strip": 4, "shelf_loads": [], "keep_clear": [box(25, 4, 70, 12)]}


def timed(design):
    """Returns the warnings, and the CPU time on one core, which other work on the machine hardly changes."""
    before = resource.getrusage(resource.RUSAGE_CHILDREN).ru_utime
    result = run(design, elements=1000, rounds=8, cores=1)
    return result.stderr, resource.getrusage(resource.RUSAGE_CHILDREN).ru_utime - before


def check(loads, max_sag):
    """Only one of the loads sags too far, and it does at every candidate."""
    cases = [{"name": str(i), "shelf_loads": [shelf(kg, at, at + 10)]} for i, (kg, at) in enumerate(loads)]
    _, alone = timed({**DESIGN, "load_cases": cases})
    warnings, search = timed({**DESIGN, "load_cases": cases, "max_sag": max_sag})
    print(f"the search took as long as {search / alone:.1f} runs of {alone:.2f} s")
    assert "no bracket up to keep_percent" in warnings, warnings
    assert search < CEILING / 3 * alone


heaviest_fails = [(kg, 55) for kg in (1, 2, 3, 4, 5, 6, 7, 80)]
lightest_fails = [(kg, 26) for kg in range(21, 28)] + [(20, 55)]
for loads, max_sag in ((heaviest_fails, 2), (lightest_fails, 0.4)):
    check(loads, max_sag)
    check(loads[::-1], max_sag)
