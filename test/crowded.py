#!/usr/bin/env python3
"""Runs the built program on designs whose parts nearly touch, on many grids, and measures the files.

usage: crowded.py [COUNT]
"""
import json
import math
import random
import sys

from designs import box, circle, rod, screws, shelf
from measure import check_files
from program import attempt


def any_obstacle(rng, design):
    """It's up against the strip or a pad, and may be far smaller than a cell."""
    hole = rng.choice(design["screws"] + design["rod_loads"])
    gap = rng.choice([0, 0, 0.01, 0.3, 3]) * rng.random()
    reach = hole["diameter"] / 2 + design["hole_margin"] + gap
    width, height = (rng.choice([0.2, 2, 8, 25]) for _ in range(2))
    x, top = rng.uniform(0, design["width"]), design["shelf_strip"] + gap
    turn, away = rng.uniform(0, math.pi), reach + width / 2
    return rng.choice([
        box(x, top, width, height),
        box(hole["x"] + reach, hole["y"] - 0.1, width, height),
        circle(x, top + width / 2, width),
        circle(hole["x"] + away * math.cos(turn), hole["y"] + away * math.sin(turn), width),
    ])


def any_design(rng):
    width, height = rng.randint(80, 240), rng.randint(70, 180)
    strip, margin = rng.choice([3, 6, 6, 7.5]), rng.choice([3, 5])
    x = rng.choice([0, 2 + margin, 12])
    depths = [max(strip, margin) + 2 + rng.choice([0, margin, margin + 0.25, 10]), height - 2 - margin - rng.choice([0, 0.5, 6])]
    design = {
        "width": width,
        "height": height,
        "material": "plywood",
        "thickness": 12,
        "keep_percent": rng.randint(25, 70),
        "shelf_strip": strip,
        "hole_margin": margin,
        "screws": screws(x, *depths, 4),
        "shelf_loads": [shelf(10, 0, width)],
        "rod_loads": [rod(5, width - 6 - margin, rng.randint(14, 40), 12)] * rng.randint(0, 1),
    }
    design["keep_clear"] = [any_obstacle(rng, design) for _ in range(rng.randint(1, 4))]
    return design


def is_made(seed):
    rng = random.Random(seed)
    design, elements = any_design(rng), rng.choice([1000, 2500, 10_000, 30_000]) + rng.randrange(500)
    result = attempt(design, elements=elements, rounds=25)

    # One obstacle may cut into another part, or the grid be too coarse or the budget too small.
    reasons = ["keep_clear[", "over twice hole_margin", "has to be solid"]
    if result.exit_code == 2 and any(reason in result.stderr for reason in reasons):
        return False

    try:
        assert result.exit_code == 0, result.stderr
        check_files(design, result)
    except AssertionError:
        print(f"seed {seed}, at {elements} elements: {json.dumps(design)}")
        raise
    return True


count = int(sys.argv[1]) if len(sys.argv) > 1 else 150
made = sum(map(is_made, range(count)))
print(f"{made} of {count} designs were made")
assert made > count / 2
