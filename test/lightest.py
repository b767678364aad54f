#!/usr/bin/env python3
"""Checks the bracket that the built program chooses for designs with a max_sag and no kerf."""
from checks import check_refused, check_same_cut, check_summary
from designs import BOOKSHELF, CLOSET, COAT_RAIL, SMALL, shelf
from program import run

# The lightest bracket is the one that its keep_percent gives.
result = run({**CLOSET, "max_sag": 1, "load_cases": []})
check_summary(result, """
    Space     300 x 220 mm, as 117 x 86 elements
    Material  16.9% kept, 136 g of 18 mm plywood
    Sag       about 0.845 mm under 35 kg, 300 mm from the wall
    Rod       drops about 0.305 mm, at x = 255, y = 75
    Lightest  keep_percent 17 meets max_sag
""")
check_same_cut(result, {**CLOSET, "keep_percent": 17})

# The rod's drop decides, and is printed as just max_sag.
check_summary(run({**COAT_RAIL, "max_sag": 0.016}), """
    Space     170 x 160 mm, as 103 x 97 elements
    Material  18.8% kept, 55 g of 4 mm aluminum
    Case      empty
    Sag       about 0.002 mm under 2 kg, 76 mm from the wall
    Rod       drops about 0.003 mm, at x = 140, y = 60
    Case      coats
    Sag       about 0.010 mm under 10 kg, 76 mm from the wall
    Rod       drops about 0.016 mm, at x = 140, y = 60
    Lightest  keep_percent 19 meets max_sag
""")

# The lightest case decides, though the heaviest is tried first.
check_summary(run({
    **SMALL,
    "material": "acrylic",
    "max_sag": 0.3,
    "shelf_loads": [],
    "load_cases": [
        {"name": "near the wall", "shelf_loads": [shelf(30, 20, 40)]},
        {"name": "at the tip", "shelf_loads": [shelf(4, 100, 120)]},
        {"name": "in the middle", "shelf_loads": [shelf(12, 50, 70)]},
    ],
}, elements=3000, rounds=25), """
    Space     120 x 90 mm, as 63 x 47 elements
    Material  29.0% kept, 45 g of 12 mm acrylic
    Case      near the wall
    Sag       about 0.070 mm under 30 kg, 120 mm from the wall
    Case      at the tip
    Sag       about 0.265 mm under 4 kg, 120 mm from the wall
    Case      in the middle
    Sag       about 0.099 mm under 12 kg, 120 mm from the wall
    Lightest  keep_percent 29 meets max_sag
""")

# If none serves, the maker is warned, and gets the bracket for keep_percent.
result = run({**BOOKSHELF, "keep_percent": 12.5, "max_sag": 0.5})
check_summary(result, """
    Space     220 x 170 mm, as 114 x 88 elements
    Material  12.5% kept, 38 g of 12 mm plywood
    Sag       about 0.611 mm under 25 kg, 220 mm from the wall
""", warning="no bracket up to keep_percent is both sound and within max_sag")
check_same_cut(result, {**BOOKSHELF, "keep_percent": 12.5})

# If every candidate is refused, the reason is the one for keep_percent.
check_refused({**SMALL, "keep_percent": 5, "max_sag": 1}, "keep_percent is below the 12.7% that has to be solid", elements=300)
