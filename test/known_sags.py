#!/usr/bin/env python3
"""Checks the built program's drops for awkward brackets, against far finer models of their cut files."""
import json
import os
import pathlib
import re
import subprocess


def screws(x, top, bottom, diameter):
    return [{"x": x, "y": y, "diameter": diameter} for y in (top, bottom)]


def box(x, y, width, height):
    return {"shape": "box", "x": x, "y": y, "width": width, "height": height}


def check(expected, design, rounds=60, line="Sag"):
    pathlib.Path("design.json").write_text(json.dumps(design))
    command = [os.environ["PROGRAM"], "design.json", "--out", "made", "--rounds", str(rounds)]
    printed = subprocess.run(command, capture_output=True, encoding="utf-8", check=True).stdout
    drop = float(re.search(line + r" .*about ([\d.]+) mm", printed).group(1))
    assert abs(drop / expected - 1) < 0.12, f"the {line} line has {drop} mm, and should be about {expected}"
    assert "may be more" not in printed, printed


# The struts under the strip don't meet, so it's a long, bare arm.
check(14.7, {
    "width": 210, "height": 180, "material": "steel", "thickness": 3, "keep_percent": 12,
    "screws": screws(0, 22, 168, 4),
    "shelf_loads": [{"kg": 13, "from": 27, "to": 111}],
    "rod_loads": [{"kg": 14, "x": 147, "y": 61, "diameter": 25}],
    "keep_clear": [{"shape": "circle", "x": 74, "y": 162, "diameter": 41}],
})

# A long spur hangs from the strip's end, and rests on nothing.
check(2.4, rounds=5, design={
    "width": 300, "height": 435, "material": "aluminum", "thickness": 4, "keep_percent": 23, "shelf_strip": 3,
    "screws": screws(14, 27, 415, 6),
    "shelf_loads": [{"kg": 46, "from": 0, "to": 300}],
    "keep_clear": [box(91, 250, 72, 51), box(124, 267, 45, 21)],
})

# The strip passes just above the rod's pad, with no obstacle between them.
check(0.570, rounds=3, design={
    "width": 238, "height": 169, "material": "aluminum", "thickness": 3, "keep_percent": 68, "shelf_strip": 4,
    "screws": screws(0, 28, 157, 6),
    "shelf_loads": [{"kg": 43, "from": 0, "to": 181}],
    "rod_loads": [{"kg": 280, "x": 166, "y": 28, "diameter": 19}, {"kg": 140, "x": 64, "y": 70, "diameter": 4}],
    "keep_clear": [box(61, 85, 47, 53)],
})

# Two slender struts carry the rod, and the shelf tilts as the upper one turns on its screw.
check(0.150, {
    "width": 289, "height": 298, "material": "aluminum", "thickness": 3, "keep_percent": 16,
    "hole_margin": 8, "min_strut": 1,
    "screws": screws(14, 30, 276, 3),
    "shelf_loads": [{"kg": 3.6, "from": 0, "to": 211}],
    "rod_loads": [{"kg": 35, "x": 188, "y": 194, "diameter": 32}],
})

# A wire that's thinner than a cell digs into a stout bracket.
check(0.473, line="Rod", design={
    "width": 196, "height": 238, "material": "aluminum", "thickness": 3, "keep_percent": 54, "min_strut": 5,
    "screws": screws(14, 18, 218, 6),
    "shelf_loads": [{"kg": 330, "from": 0, "to": 196}],
    "rod_loads": [{"kg": 3200, "x": 72, "y": 178, "diameter": 1}],
    "keep_clear": [box(123, 69, 4, 22)],
})
