#!/usr/bin/env python3
"""Checks the built program's drops for awkward brackets, against far finer models of their cut files."""
import re

from designs import box, circle, rod, screws, shelf
from program import run


def check(expected, design, rounds=60, line="Sag"):
    printed = run(design, rounds=rounds).stdout
    drop = float(re.search(line + r" .*about ([\d.]+) mm", printed).group(1))
    assert abs(drop / expected - 1) < 0.12, f"the {line} line has {drop} mm, and should be about {expected}"
    assert "may be more" not in printed, printed


# The struts under the strip don't meet, so it's a long, bare arm.
check(14.7, {
    "width": 210, "height": 180, "material": "steel", "thickness": 3, "keep_percent": 12,
    "screws": screws(0, 22, 168, 4),
    "shelf_loads": [shelf(13, 27, 111)],
    "rod_loads": [rod(14, 147, 61, 25)],
    "keep_clear": [circle(74, 162, 41)],
})

# A long spur hangs from the strip's end, and rests on nothing.
check(2.4, rounds=5, design={
    "width": 300, "height": 435, "material": "aluminum", "thickness": 4, "keep_percent": 23, "shelf_strip": 3,
    "screws": screws(14, 27, 415, 6),
    "shelf_loads": [shelf(46, 0, 300)],
    "keep_clear": [box(91, 250, 72, 51), box(124, 267, 45, 21)],
})

# The strip passes just above the rod's pad, with no obstacle between them.
check(0.570, rounds=3, design={
    "width": 238, "height": 169, "material": "aluminum", "thickness": 3, "keep_percent": 68, "shelf_strip": 4,
    "screws": screws(0, 28, 157, 6),
    "shelf_loads": [shelf(43, 0, 181)],
    "rod_loads": [rod(280, 166, 28, 19), rod(140, 64, 70, 4)],
    "keep_clear": [box(61, 85, 47, 53)],
})

# Two slender struts carry the rod, and the shelf tilts as the upper one turns on its screw.
check(0.150, {
    "width": 289, "height": 298, "material": "aluminum", "thickness": 3, "keep_percent": 16,
    "hole_margin": 8, "min_strut": 1,
    "screws": screws(14, 30, 276, 3),
    "shelf_loads": [shelf(3.6, 0, 211)],
    "rod_loads": [rod(35, 188, 194, 32)],
})

# A wire that's thinner than a cell digs into a stout bracket.
check(0.473, line="Rod", design={
    "width": 196, "height": 238, "material": "aluminum", "thickness": 3, "keep_percent": 54, "min_strut": 5,
    "screws": screws(14, 18, 218, 6),
    "shelf_loads": [shelf(330, 0, 196)],
    "rod_loads": [rod(3200, 72, 178, 1)],
    "keep_clear": [box(123, 69, 4, 22)],
})
