#!/usr/bin/env python3
"""Checks what the built program prints for designs with load_cases or max_sag, at full size."""
import json
import os
import pathlib
import re
import subprocess

SAMPLES = pathlib.Path(__file__).resolve().parent.parent / "samples"
BOOKSHELF, CLOSET, MOVING = (
    json.loads((SAMPLES / f"{name}.json").read_text()) for name in ("bookshelf", "closet-rod", "moving-books")
)


def run(design, *options):
    pathlib.Path("design.json").write_text(json.dumps(design))
    command = [os.environ["PROGRAM"], "design.json", "--out", "out", *options]
    return subprocess.run(command, capture_output=True, encoding="utf-8")


def cut_files():
    return [pathlib.Path("out", name).read_bytes() for name in ("cut.svg", "cut.dxf")]


def check(design, summary, options=(), warning=""):
    """The summary goes from Material up to Wrote."""
    result = run(design, *options)
    assert result.returncode == 0, result.stderr
    found = result.stdout.split("\n\n")[-1].strip().splitlines()
    assert found[1:-1] == [line.strip() for line in summary.strip().splitlines()], found
    assert warning in result.stderr if warning else result.stderr == "", result.stderr


def check_refused(design, name):
    result = run(design)
    assert (result.returncode, result.stdout) == (2, "") and name in result.stderr, result


def check_same_cut(design):
    """It has to give the cut files of the last run."""
    expected = cut_files()
    assert run(design).returncode == 0 and cut_files() == expected


def shelf(kg, start, end):
    return {"kg": kg, "from": start, "to": end}


def screws(x, top, bottom, diameter):
    return [{"x": x, "y": y, "diameter": diameter} for y in (top, bottom)]


# One bracket holds the books wherever they are, whichever case comes first.
moving = {field: value for field, value in MOVING.items() if field != "max_sag"}
sags = re.findall(r"Sag +about ([\d.]+) mm under 25 kg, \d+ mm from the wall\n", run(moving).stdout)
assert len(sags) == 3 and max(map(float, sags)) <= 0.25, sags
check_same_cut({**moving, "load_cases": moving["load_cases"][::-1]})

books = {"name": "books", "shelf_loads": [shelf(16, 0, 220)]}
check({**BOOKSHELF, "shelf_loads": [shelf(4, 0, 220)], "load_cases": [books]}, """
    Material  26.0% kept, 79 g of 12 mm plywood
    Case      books
    Sag       about 0.078 mm under 20 kg, 220 mm from the wall
""")
check_same_cut({**BOOKSHELF, "shelf_loads": [shelf(4, 0, 220), shelf(16, 0, 220)]})

check({
    "width": 200, "height": 110, "material": "steel", "thickness": 6, "keep_percent": 100,
    "screws": screws(12, 20, 96, 5),
    "shelf_loads": [shelf(5, 0, 200)],
    "rod_loads": [{"kg": 1, "x": x, "y": 50, "diameter": 19} for x in (100, 170)],
    "load_cases": [
        {"name": "books", "shelf_loads": [shelf(8, 0, 150), shelf(6, 180, 200)]},
        {"name": "coats & <bags>", "rod_kg": [0, 11.5]},
        {"name": "empty"},
        {"name": "a little of each", "shelf_loads": [shelf(2, 200, 200)], "rod_kg": [3, 0]},
    ],
}, """
    Material  97.2% kept, 1008 g of 6 mm steel
    Case      books
    Sag       about 0.003 mm under 21 kg, 200 mm from the wall
    Rod       drops about 0.001 mm, at x = 100, y = 50
    Rod       drops about 0.002 mm, at x = 170, y = 50
    Case      coats & <bags>
    Sag       about 0.003 mm under 18.5 kg, 200 mm from the wall
    Rod       drops about 0.001 mm, at x = 100, y = 50
    Rod       drops about 0.003 mm, at x = 170, y = 50
    Case      empty
    Sag       about 0.001 mm under 7 kg, 200 mm from the wall
    Rod       drops about 0.000 mm, at x = 100, y = 50
    Rod       drops about 0.001 mm, at x = 170, y = 50
    Case      a little of each
    Sag       about 0.002 mm under 12 kg, 200 mm from the wall
    Rod       drops about 0.001 mm, at x = 100, y = 50
    Rod       drops about 0.001 mm, at x = 170, y = 50
""")

check({**CLOSET, "max_sag": 1, "load_cases": []}, """
    Material  16.9% kept, 136 g of 18 mm plywood
    Sag       about 0.845 mm under 35 kg, 300 mm from the wall
    Rod       drops about 0.305 mm, at x = 255, y = 75
    Lightest  keep_percent 17 meets max_sag
""")
check_same_cut({**CLOSET, "keep_percent": 17})

# The rod's drop decides, and is printed as just max_sag.
check({
    "width": 170, "height": 160, "material": "aluminum", "thickness": 4, "keep_percent": 40,
    "max_sag": 0.016, "shelf_strip": 8,
    "screws": screws(12, 24, 146, 4),
    "rod_loads": [{"kg": 2, "x": 140, "y": 60, "diameter": 19}],
    "load_cases": [{"name": "empty"}, {"name": "coats", "rod_kg": [8]}],
}, """
    Material  18.8% kept, 55 g of 4 mm aluminum
    Case      empty
    Sag       about 0.002 mm under 2 kg, 76 mm from the wall
    Rod       drops about 0.003 mm, at x = 140, y = 60
    Case      coats
    Sag       about 0.010 mm under 10 kg, 76 mm from the wall
    Rod       drops about 0.016 mm, at x = 140, y = 60
    Lightest  keep_percent 19 meets max_sag
""")

check({**BOOKSHELF, "keep_percent": 12.5, "max_sag": 0.5}, """
    Material  12.5% kept, 38 g of 12 mm plywood
    Sag       about 0.611 mm under 25 kg, 220 mm from the wall
""", warning="no bracket up to keep_percent is both sound and within max_sag")
check_same_cut({**BOOKSHELF, "keep_percent": 12.5})

check({
    "width": 120, "height": 90, "material": "plywood", "thickness": 12, "keep_percent": 100,
    "screws": screws(10, 20, 75, 4),
    "keep_clear": [{"shape": "box", "x": 0, "y": 45, "width": 120, "height": 10}],
    "load_cases": [
        {"name": "back", "shelf_loads": [shelf(10, 0, 60)]},
        {"name": "front", "shelf_loads": [shelf(10, 60, 120)]},
    ],
}, """
    Material  83.9% kept, 74 g of 12 mm plywood
    Sag       unknown, since the shape is in pieces
""", options=["--elements", "500", "--rounds", "15"], warning="pieces")

check_refused({**moving, "load_cases": [books, {"name": "empty"}]}, "load_cases[1]")
cases = [{"name": "empty"}, {"name": "shirts", "rod_kg": [5]}, {"name": "coats", "rod_kg": [20, 0]}]
check_refused({**CLOSET, "load_cases": cases}, "load_cases[2]")
