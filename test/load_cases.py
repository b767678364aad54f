#!/usr/bin/env python3
"""Checks what the built program prints and cuts for designs with load_cases, at full size."""
import re

from checks import check_refused, check_same_cut, check_summary
from designs import BOOKSHELF, CLOSET, MOVING, SPLIT, rod, screws, shelf
from program import run

IN_TURN = {field: value for field, value in MOVING.items() if field != "max_sag"}
BOOKS = {"name": "books", "shelf_loads": [shelf(16, 0, 220)]}

# One bracket holds the books wherever they are, whichever case comes first.
result = run(IN_TURN)
sags = re.findall(r"Sag +about ([\d.]+) mm under 25 kg, \d+ mm from the wall\n", result.stdout)
assert len(sags) == 3 and max(map(float, sags)) <= 0.25, sags
check_same_cut(result, {**IN_TURN, "load_cases": IN_TURN["load_cases"][::-1]})

# A single case is cut as its loads would be if they were written plainly.
result = run({**BOOKSHELF, "shelf_loads": [shelf(4, 0, 220)], "load_cases": [BOOKS]})
check_summary(result, """
    Space     220 x 170 mm, as 114 x 88 elements
    Material  26.0% kept, 79 g of 12 mm plywood
    Case      books
    Sag       about 0.078 mm under 20 kg, 220 mm from the wall
""")
check_same_cut(result, {**BOOKSHELF, "shelf_loads": [shelf(4, 0, 220), shelf(16, 0, 220)]})

# Each case adds to the design's own loads, and has a line for every rod.
check_summary(run({
    "width": 200, "height": 110, "material": "steel", "thickness": 6, "keep_percent": 100,
    "screws": screws(12, 20, 96, 5),
    "shelf_loads": [shelf(5, 0, 200)],
    "rod_loads": [rod(1, x, 50, 19) for x in (100, 170)],
    "load_cases": [
        {"name": "books", "shelf_loads": [shelf(8, 0, 150), shelf(6, 180, 200)]},
        {"name": "coats & <bags>", "rod_kg": [0, 11.5]},
        {"name": "empty"},
        {"name": "a little of each", "shelf_loads": [shelf(2, 200, 200)], "rod_kg": [3, 0]},
    ],
}), """
    Space     200 x 110 mm, as 135 x 74 elements
    Material  97.2% kept, 1008 g of 6 mm steel
    Case      books
    Sag       about 0.003 mm under 21 kg, 200 mm from the wall
    Rod       drops about 0.001 mm, at x = 100, y = 50
    Rod       drops about 0.002 mm, at x = 170, y = 50
    Case      coats & <bags>
    Sag       about 0.003 mm under 18.5 kg, 200 mm from the wall
    Rod       drops about 0.001 mm, at x = 100, y = 50
    Rod       drops about 0.003 mm, at x = 170, y = 50
    Case      empty
    Sag       about 0.001 mm under 7 kg, 200 mm from the wall
    Rod       drops about 0.000 mm, at x = 100, y = 50
    Rod       drops about 0.001 mm, at x = 170, y = 50
    Case      a little of each
    Sag       about 0.002 mm under 12 kg, 200 mm from the wall
    Rod       drops about 0.001 mm, at x = 100, y = 50
    Rod       drops about 0.001 mm, at x = 170, y = 50
""")

# One case is light on the shelf, and in both the hook is light.
check_summary(run({
    "width": 300, "height": 220, "material": "mdf", "thickness": 18, "keep_percent": 35,
    "screws": screws(15, 30, 205, 5),
    "rod_loads": [rod(1, 240, 70, 25), rod(0.1, 270, 170, 8)],
    "load_cases": [{"name": "coats", "rod_kg": [19, 0]}, {"name": "boxes", "shelf_loads": [shelf(15, 0, 300)]}],
}), """
    Space     300 x 220 mm, as 117 x 86 elements
    Material  34.9% kept, 311 g of 18 mm mdf
    Case      coats
    Sag       about 0.109 mm under 20.1 kg, 300 mm from the wall
    Rod       drops about 0.097 mm, at x = 240, y = 70
    Rod       drops about 0.112 mm, at x = 270, y = 170
    Case      boxes
    Sag       about 0.089 mm under 16.1 kg, 300 mm from the wall
    Rod       drops about 0.045 mm, at x = 240, y = 70
    Rod       drops about 0.050 mm, at x = 270, y = 170
""")

# A load right above the screws has its sag doubted, and the other case doesn't.
check_summary(run({
    **BOOKSHELF,
    "shelf_loads": [],
    "load_cases": [
        {"name": "books", "shelf_loads": [shelf(25, 0, 220)]},
        {"name": "vase", "shelf_loads": [shelf(5, 12, 12)]},
    ],
}), """
    Space     220 x 170 mm, as 114 x 88 elements
    Material  26.0% kept, 79 g of 12 mm plywood
    Case      books
    Sag       about 0.098 mm under 25 kg, 220 mm from the wall
    Case      vase
    Sag       about 0.002 mm under 5 kg, 12 mm from the wall, but it may be more
""")

# A shape in pieces has no lines for its cases.
check_summary(run({
    **SPLIT,
    "shelf_loads": [],
    "load_cases": [
        {"name": "back", "shelf_loads": [shelf(10, 0, 60)]},
        {"name": "front", "shelf_loads": [shelf(10, 60, 120)]},
    ],
}, elements=500, rounds=15), """
    Space     120 x 90 mm, as 26 x 19 elements
    Material  83.9% kept, 74 g of 12 mm plywood
    Sag       unknown, since the shape is in pieces
""", warning="pieces")

# A case that leaves no weight on the bracket is refused.
check_refused({**IN_TURN, "load_cases": [BOOKS, {"name": "empty"}]}, "load_cases[1]")

# A case with more weights than there are rods is refused.
cases = [{"name": "empty"}, {"name": "shirts", "rod_kg": [5]}, {"name": "coats", "rod_kg": [20, 0]}]
check_refused({**CLOSET, "load_cases": cases}, "load_cases[2]")
