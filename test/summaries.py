#!/usr/bin/env python3
"""Checks the built program's summary for designs with no load_cases, max_sag or kerf, at full size."""
from checks import check_summary
from designs import BOOKSHELF, SPLIT, box, circle, rod, screws, shelf
from program import run

# A bare arm, with thin struts.
check_summary(run({
    "width": 210, "height": 180, "material": "steel", "thickness": 15, "keep_percent": 12,
    "screws": screws(0, 22, 168, 4),
    "shelf_loads": [shelf(0.013, 27, 111)],
    "rod_loads": [rod(0.014, 147, 61, 25)],
    "keep_clear": [circle(74, 162, 41)],
}), """
    Space     210 x 180 mm, as 108 x 93 elements
    Material  11.0% kept, 488 g of 15 mm steel
    Sag       about 0.003 mm under 0.027 kg, 210 mm from the wall
    Rod       drops about 0.000 mm, at x = 147, y = 61
""", warning="strut")

# A spur that rests on nothing.
check_summary(run({
    "width": 300, "height": 435, "material": "aluminum", "thickness": 5, "keep_percent": 23,
    "shelf_strip": 3,
    "screws": screws(14, 27, 415, 6),
    "shelf_loads": [shelf(0.046, 0, 300)],
    "keep_clear": [box(91, 250, 72, 51), box(124, 267, 45, 21)],
}, rounds=5), """
    Space     300 x 435 mm, as 83 x 120 elements
    Material  23.0% kept, 405 g of 5 mm aluminum
    Sag       about 0.002 mm under 0.046 kg, 300 mm from the wall
""")

# A rod alone.
check_summary(run({
    "width": 170, "height": 161, "material": "aluminum", "thickness": 4, "keep_percent": 34,
    "shelf_strip": 8, "hole_margin": 3,
    "screws": screws(0, 26, 146, 4),
    "rod_loads": [rod(7.5, 92, 40, 8)],
}), """
    Space     170 x 161 mm, as 103 x 97 elements
    Material  34.0% kept, 101 g of 4 mm aluminum
    Sag       about 0.003 mm under 7.5 kg, 170 mm from the wall
    Rod       drops about 0.002 mm, at x = 92, y = 40
""")

# Too little on the shelf.
check_summary(run({
    "width": 100, "height": 79, "material": "aluminum", "thickness": 4, "keep_percent": 36,
    "min_strut": 1,
    "screws": screws(13.25, 21.2, 57.8, 4.5),
    "rod_loads": [rod(3, 65, 55, 19)],
    "shelf_loads": [shelf(0.1, 0, 30)],
}), """
    Space     100 x 79 mm, as 113 x 89 elements
    Material  35.4% kept, 30 g of 4 mm aluminum
    Sag       about 0.001 mm under 3.1 kg, 100 mm from the wall
    Rod       drops about 0.002 mm, at x = 65, y = 55
""")

# Two rods, in the design's order.
check_summary(run({
    "width": 300, "height": 220, "material": "steel", "thickness": 6, "keep_percent": 30,
    "screws": screws(15, 40, 205, 5),
    "shelf_loads": [shelf(3, 0, 300)],
    "rod_loads": [rod(4, 260, 170, 25), rod(3, 130, 70, 19)],
}), """
    Space     300 x 220 mm, as 117 x 86 elements
    Material  30.0% kept, 933 g of 6 mm steel
    Sag       about 0.003 mm under 10 kg, 300 mm from the wall
    Rod       drops about 0.002 mm, at x = 260, y = 170
    Rod       drops about 0.001 mm, at x = 130, y = 70
""")

# A shape in pieces has no rod's drop.
check_summary(run({**SPLIT, "rod_loads": [rod(5, 90, 22, 8)]}, elements=500, rounds=15), """
    Space     120 x 90 mm, as 26 x 19 elements
    Material  83.5% kept, 74 g of 12 mm plywood
    Sag       unknown, since the shape is in pieces
""", warning="pieces")

# The rod's pull lifts the shelf, whose lowest point then hardly moves.
check_summary(run({
    "width": 225, "height": 194, "material": "aluminum", "thickness": 3, "keep_percent": 14,
    "hole_margin": 8,
    "screws": screws(0, 26, 182, 6),
    "rod_loads": [rod(12, 77, 143, 19)],
    "keep_clear": [circle(143, 151, 18)],
}), """
    Space     225 x 194 mm, as 108 x 93 elements
    Material  14.0% kept, 49 g of 3 mm aluminum
    Sag       about 0.000 mm under 12 kg, 0 mm from the wall
    Rod       drops about 0.009 mm, at x = 77, y = 143
""")

# A light hook, far below the shelf.
check_summary(run({
    "width": 220, "height": 170, "material": "steel", "thickness": 14, "keep_percent": 26,
    "screws": screws(12, 18, 156, 4.5),
    "shelf_loads": [shelf(25, 0, 220)],
    "rod_loads": [rod(0.2, 200, 150, 8)],
}), """
    Space     220 x 170 mm, as 114 x 88 elements
    Material  25.9% kept, 1064 g of 14 mm steel
    Sag       about 0.004 mm under 25.2 kg, 220 mm from the wall
    Rod       drops about 0.002 mm, at x = 200, y = 150
""")

# A light hook below a heavy rod.
check_summary(run({
    "width": 300, "height": 220, "material": "steel", "thickness": 15, "keep_percent": 30,
    "min_strut": 5, "shelf_strip": 10, "hole_margin": 9,
    "screws": screws(0, 24, 204, 5),
    "shelf_loads": [shelf(10, 0, 300)],
    "rod_loads": [rod(20, 255, 75, 26), rod(0.1, 280, 160, 8)],
}), """
    Space     300 x 220 mm, as 117 x 86 elements
    Material  30.0% kept, 2331 g of 15 mm steel
    Sag       about 0.006 mm under 30.1 kg, 300 mm from the wall
    Rod       drops about 0.004 mm, at x = 255, y = 75
    Rod       drops about 0.004 mm, at x = 280, y = 160
""")

# The load is between two screws that are side by side, so the rod beyond them rises.
check_summary(run({
    **BOOKSHELF,
    "keep_percent": 40,
    "screws": [{"x": x, "y": 18, "diameter": 4.5} for x in (12, 90)],
    "shelf_loads": [shelf(25, 40, 60)],
    "rod_loads": [rod(0.01, 205, 18, 10)],
}), """
    Space     220 x 170 mm, as 114 x 88 elements
    Material  40.0% kept, 122 g of 12 mm plywood
    Sag       about 0.006 mm under 25.01 kg, 50 mm from the wall
    Rod       drops about -0.002 mm, at x = 205, y = 18
""")
