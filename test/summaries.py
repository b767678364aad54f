#!/usr/bin/env python3
"""Checks the built program's summary for flimsy brackets and brackets for rods, at full size."""
import os
import pathlib
import subprocess


def check(design, summary, options=(), warning=""):
    pathlib.Path("design.json").write_text(design)
    command = [os.environ["PROGRAM"], "design.json", "--out", "out", *options]
    result = subprocess.run(command, capture_output=True, encoding="utf-8", check=True)
    found = result.stdout.split("\n\n")[-1].strip().splitlines()
    assert found == summary + ["Wrote     cut.svg, cut.dxf, preview.svg in out"], found
    assert warning in result.stderr if warning else result.stderr == "", result.stderr


# A bare arm, with thin struts.
check(
    """{
        "width": 210, "height": 180, "material": "steel", "thickness": 15, "keep_percent": 12,
        "screws": [{"x": 0, "y": 22, "diameter": 4}, {"x": 0, "y": 168, "diameter": 4}],
        "shelf_loads": [{"kg": 0.013, "from": 27, "to": 111}],
        "rod_loads": [{"kg": 0.014, "x": 147, "y": 61, "diameter": 25}],
        "keep_clear": [{"shape": "circle", "x": 74, "y": 162, "diameter": 41}]
    }""",
    [
        "Space     210 x 180 mm, as 108 x 93 elements",
        "Material  11.0% kept, 488 g of 15 mm steel",
        "Sag       about 0.003 mm under 0.027 kg, 210 mm from the wall",
        "Rod       drops about 0.000 mm, at x = 147, y = 61",
    ],
    warning="strut",
)

# A spur that rests on nothing.
check(
    """{
        "width": 300, "height": 435, "material": "aluminum", "thickness": 5, "keep_percent": 23,
        "shelf_strip": 3,
        "screws": [{"x": 14, "y": 27, "diameter": 6}, {"x": 14, "y": 415, "diameter": 6}],
        "shelf_loads": [{"kg": 0.046, "from": 0, "to": 300}],
        "keep_clear": [{"shape": "box", "x": 91, "y": 250, "width": 72, "height": 51},
         {"shape": "box", "x": 124, "y": 267, "width": 45, "height": 21}]
    }""",
    [
        "Space     300 x 435 mm, as 83 x 120 elements",
        "Material  23.0% kept, 405 g of 5 mm aluminum",
        "Sag       about 0.002 mm under 0.046 kg, 300 mm from the wall",
    ],
    options=["--rounds", "5"],
)

# A rod alone.
check(
    """{
        "width": 170, "height": 161, "material": "aluminum", "thickness": 4, "keep_percent": 34,
        "shelf_strip": 8, "hole_margin": 3,
        "screws": [{"x": 0, "y": 26, "diameter": 4}, {"x": 0, "y": 146, "diameter": 4}],
        "rod_loads": [{"kg": 7.5, "x": 92, "y": 40, "diameter": 8}]
    }""",
    [
        "Space     170 x 161 mm, as 103 x 97 elements",
        "Material  34.0% kept, 101 g of 4 mm aluminum",
        "Sag       about 0.003 mm under 7.5 kg, 170 mm from the wall",
        "Rod       drops about 0.002 mm, at x = 92, y = 40",
    ],
)

# Too little on the shelf.
check(
    """{
        "width": 100, "height": 79, "material": "aluminum", "thickness": 4, "keep_percent": 36,
        "min_strut": 1,
        "screws": [{"x": 13.25, "y": 21.2, "diameter": 4.5}, {"x": 13.25, "y": 57.8, "diameter": 4.5}],
        "rod_loads": [{"kg": 3, "x": 65, "y": 55, "diameter": 19}],
        "shelf_loads": [{"kg": 0.1, "from": 0, "to": 30}]
    }""",
    [
        "Space     100 x 79 mm, as 113 x 89 elements",
        "Material  35.4% kept, 30 g of 4 mm aluminum",
        "Sag       about 0.001 mm under 3.1 kg, 100 mm from the wall",
        "Rod       drops about 0.002 mm, at x = 65, y = 55",
    ],
)

# Two rods, in the design's order.
check(
    """{
        "width": 300, "height": 220, "material": "steel", "thickness": 6, "keep_percent": 30,
        "screws": [{"x": 15, "y": 40, "diameter": 5}, {"x": 15, "y": 205, "diameter": 5}],
        "shelf_loads": [{"kg": 3, "from": 0, "to": 300}],
        "rod_loads": [{"kg": 4, "x": 260, "y": 170, "diameter": 25}, {"kg": 3, "x": 130, "y": 70, "diameter": 19}]
    }""",
    [
        "Space     300 x 220 mm, as 117 x 86 elements",
        "Material  30.0% kept, 933 g of 6 mm steel",
        "Sag       about 0.003 mm under 10 kg, 300 mm from the wall",
        "Rod       drops about 0.002 mm, at x = 260, y = 170",
        "Rod       drops about 0.001 mm, at x = 130, y = 70",
    ],
)

# A shape in pieces has no rod's drop.
check(
    """{
        "width": 120, "height": 90, "material": "plywood", "thickness": 12, "keep_percent": 100,
        "screws": [{"x": 10, "y": 20, "diameter": 4}, {"x": 10, "y": 75, "diameter": 4}],
        "shelf_loads": [{"kg": 10, "from": 0, "to": 120}],
        "rod_loads": [{"kg": 5, "x": 90, "y": 22, "diameter": 8}],
        "keep_clear": [{"shape": "box", "x": 0, "y": 45, "width": 120, "height": 10}]
    }""",
    [
        "Space     120 x 90 mm, as 26 x 19 elements",
        "Material  83.5% kept, 74 g of 12 mm plywood",
        "Sag       unknown, since the shape is in pieces",
    ],
    options=["--elements", "500", "--rounds", "15"],
    warning="pieces",
)

# The rod's pull lifts the shelf, whose lowest point then hardly moves.
check(
    """{
        "width": 225, "height": 194, "material": "aluminum", "thickness": 3, "keep_percent": 14,
        "hole_margin": 8,
        "screws": [{"x": 0, "y": 26, "diameter": 6}, {"x": 0, "y": 182, "diameter": 6}],
        "rod_loads": [{"kg": 12, "x": 77, "y": 143, "diameter": 19}],
        "keep_clear": [{"shape": "circle", "x": 143, "y": 151, "diameter": 18}]
    }""",
    [
        "Space     225 x 194 mm, as 108 x 93 elements",
        "Material  14.0% kept, 49 g of 3 mm aluminum",
        "Sag       about 0.000 mm under 12 kg, 0 mm from the wall",
        "Rod       drops about 0.009 mm, at x = 77, y = 143",
    ],
)

# A light hook, far below the shelf.
check(
    """{
        "width": 220, "height": 170, "material": "steel", "thickness": 14, "keep_percent": 26,
        "screws": [{"x": 12, "y": 18, "diameter": 4.5}, {"x": 12, "y": 156, "diameter": 4.5}],
        "shelf_loads": [{"kg": 25, "from": 0, "to": 220}],
        "rod_loads": [{"kg": 0.2, "x": 200, "y": 150, "diameter": 8}]
    }""",
    [
        "Space     220 x 170 mm, as 114 x 88 elements",
        "Material  25.9% kept, 1064 g of 14 mm steel",
        "Sag       about 0.004 mm under 25.2 kg, 220 mm from the wall",
        "Rod       drops about 0.002 mm, at x = 200, y = 150",
    ],
)

# A light hook below a heavy rod.
check(
    """{
        "width": 300, "height": 220, "material": "steel", "thickness": 15, "keep_percent": 30,
        "min_strut": 5, "shelf_strip": 10, "hole_margin": 9,
        "screws": [{"x": 0, "y": 24, "diameter": 5}, {"x": 0, "y": 204, "diameter": 5}],
        "shelf_loads": [{"kg": 10, "from": 0, "to": 300}],
        "rod_loads": [{"kg": 20, "x": 255, "y": 75, "diameter": 26}, {"kg": 0.1, "x": 280, "y": 160, "diameter": 8}]
    }""",
    [
        "Space     300 x 220 mm, as 117 x 86 elements",
        "Material  30.0% kept, 2331 g of 15 mm steel",
        "Sag       about 0.006 mm under 30.1 kg, 300 mm from the wall",
        "Rod       drops about 0.004 mm, at x = 255, y = 75",
        "Rod       drops about 0.004 mm, at x = 280, y = 160",
    ],
)
