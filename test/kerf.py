#!/usr/bin/env python3
"""Checks the built program's cuts, warnings and refusals for designs with a kerf."""
from xml.etree import ElementTree

from checks import check_refused, check_same_cut, check_summary
from designs import BOOKSHELF, CLOSET, COAT_RAIL, PIPE, SMALL, SPLIT, box, rod, screws, shelf
from measure import area, check_dxf, distances, is_material, read_svg
from program import run

TOLERANCE = 0.01

PLATE = {
    "width": 200, "height": 110, "material": "steel", "thickness": 6, "keep_percent": 100,
    "screws": screws(12, 20, 96, 5),
    "shelf_loads": [shelf(40, 0, 200)],
    "rod_loads": [rod(20, 170, 50, 19)],
}

# The cut keeps half a millimeter from each side of this slot.
SLOTTED = {**PLATE, "keep_clear": [box(80, 40, 0.5, 30)]}

# Its openings are so small that the kerf matters to its budget.
TINY = {
    "width": 60, "height": 50, "material": "aluminum", "thickness": 3, "keep_percent": 60,
    "kerf": 2, "min_strut": 1.5, "shelf_strip": 3, "hole_margin": 3,
    "screws": screws(6, 9, 44, 4),
    "shelf_loads": [shelf(200, 0, 60)],
}
QUICK = {"elements": 4000, "rounds": 30}


def check_lines(design, kerf, **options):
    """Measures a run with the kerf against one without, and returns it. The cutter has to fit every gap."""
    plain, result = run(design, **options), run({**design, "kerf": kerf}, **options)
    edges, holes = read_svg(plain.files["cut.svg"])
    lines, circles = read_svg(result.files["cut.svg"])
    half = kerf / 2

    line = f"Kerf      {kerf} mm allowed for in the cut files"
    assert (result.stdout, result.stderr) == (plain.stdout.replace("Wrote", line + "\nWrote"), plain.stderr), result
    assert line in result.files["preview.svg"]

    # Each line runs in the scrap beside its own edge, in the same order, and leaves none of it uncut.
    assert len(lines) == len(edges)
    for cut, edge in zip(lines, edges):
        assert area(cut) > area(edge) and not is_material(edges, *cut[0])
        assert all(abs(away - half) <= TOLERANCE for away in distances([cut], [edge], kerf))
        assert all(abs(away - half) <= TOLERANCE for away in distances([edge], [cut], kerf))
    assert circles == [(x, y, round(radius - half, 3)) for x, y, radius in holes]

    page = ElementTree.fromstring(result.files["cut.svg"])
    width, height = (f"{design[side] + kerf:.3f}" for side in ("width", "height"))
    assert (page.get("width"), page.get("height")) == (width + "mm", height + "mm")
    assert page.get("viewBox") == f"{-half:.3f} {-half:.3f} {width} {height}"
    assert all(-half <= x <= design["width"] + half and -half <= y <= design["height"] + half for x, y in sum(lines, []))

    check_dxf(design, result.files)
    return result


def check_leftover(design, summary, **options):
    """The design's box is right under the strip, so a fillet stays in one of its top corners."""
    result, obstacle = run(design, **options), design["keep_clear"][0]
    corners = [f"x = {x}, y = {obstacle['y']}" for x in (obstacle["x"], obstacle["x"] + obstacle["width"])]
    warning = "the cutter leaves material in keep_clear[0]"
    assert result.stderr in [f"bracket: warning: {warning}, at {corner}\n" for corner in corners], result.stderr
    assert result.stderr.removeprefix("bracket: warning: ").strip() in result.files["preview.svg"]
    check_summary(result, summary, warning)


# ---- The lines move by half the kerf, and all else stays as it was.

check_summary(check_lines(BOOKSHELF, 0.2), """
    Space     220 x 170 mm, as 114 x 88 elements
    Material  26.0% kept, 79 g of 12 mm plywood
    Sag       about 0.097 mm under 25 kg, 220 mm from the wall
    Kerf      0.2 mm allowed for in the cut files
""")

check_summary(check_lines(CLOSET, 1), """
    Space     300 x 220 mm, as 117 x 86 elements
    Material  30.0% kept, 242 g of 18 mm plywood
    Sag       about 0.135 mm under 35 kg, 300 mm from the wall
    Rod       drops about 0.093 mm, at x = 255, y = 75
    Kerf      1 mm allowed for in the cut files
""")

check_summary(check_lines(PLATE, 2), """
    Space     200 x 110 mm, as 135 x 74 elements
    Material  98.5% kept, 1021 g of 6 mm steel
    Sag       about 0.008 mm under 60 kg, 200 mm from the wall
    Rod       drops about 0.007 mm, at x = 170, y = 50
    Kerf      2 mm allowed for in the cut files
""")

check_summary(check_lines({**COAT_RAIL, "max_sag": 0.02}, 0.15, elements=2500, rounds=30), """
    Space     170 x 160 mm, as 52 x 49 elements
    Material  21.6% kept, 64 g of 4 mm aluminum
    Case      empty
    Sag       about 0.004 mm under 2 kg, 85 mm from the wall
    Rod       drops about 0.004 mm, at x = 140, y = 60
    Case      coats
    Sag       about 0.019 mm under 10 kg, 85 mm from the wall
    Rod       drops about 0.018 mm, at x = 140, y = 60
    Lightest  keep_percent 22 meets max_sag
    Kerf      0.15 mm allowed for in the cut files
""")

check_summary(check_lines({**SPLIT, "keep_clear": [box(0, 40, 120, 20)]}, 0.5, elements=2000, rounds=15), """
    Space     120 x 90 mm, as 52 x 39 elements
    Material  75.8% kept, 67 g of 12 mm plywood
    Sag       unknown, since the shape is in pieces
    Kerf      0.5 mm allowed for in the cut files
""", warning="pieces")

check_lines(BOOKSHELF, 2, elements=100_000)
check_lines(SLOTTED, 0.2)
assert run({**PIPE, "kerf": 0}) == run(PIPE)

# ---- What the cutter leaves in a wide obstacle gets a warning.

check_leftover({**BOOKSHELF, "keep_percent": 60, "kerf": 2, "keep_clear": [box(60, 6, 20, 20)]}, """
    Space     220 x 170 mm, as 360 x 278 elements
    Material  60.0% kept, 183 g of 12 mm plywood
    Sag       about 0.028 mm under 25 kg, 220 mm from the wall
    Kerf      2 mm allowed for in the cut files
""", elements=100_000)

check_leftover({**TINY, "max_sag": 0.2, "keep_clear": [box(20, 3, 8, 8)]}, """
    Space     60 x 50 mm, as 69 x 58 elements
    Material  33.6% kept, 8 g of 3 mm aluminum
    Sag       about 0.195 mm under 200 kg, 60 mm from the wall
    Lightest  keep_percent 34 meets max_sag
    Kerf      2 mm allowed for in the cut files
""", **QUICK)

# ---- A search passes over a candidate that the kerf can't cut.

# The 45% bracket sags little enough, but its pinholes would put it over budget.
lightest = run({**TINY, "max_sag": 0.113}, **QUICK)
check_summary(lightest, """
    Space     60 x 50 mm, as 69 x 58 elements
    Material  46.0% kept, 11 g of 3 mm aluminum
    Sag       about 0.108 mm under 200 kg, 60 mm from the wall
    Lightest  keep_percent 46 meets max_sag
    Kerf      2 mm allowed for in the cut files
""")
check_same_cut(lightest, {**TINY, "keep_percent": 46}, **QUICK)

# ---- A kerf that can't be used is refused.

check_refused({**BOOKSHELF, "kerf": -0.1}, "kerf")
check_refused({**BOOKSHELF, "kerf": 2.01}, "kerf")
check_refused({**SLOTTED, "kerf": 2}, "kerf is too wide to cut out keep_clear[0]")
check_refused(
    {**SMALL, "keep_percent": 100, "kerf": 2, "keep_clear": [box(60, 30, 0.5, 30)]},
    "kerf is too wide to cut out keep_clear[0]",
)
check_refused(
    {**SMALL, "kerf": 1, "rod_loads": [rod(1, 60, 40, 1)]},
    "kerf is too wide to cut the hole for rod_loads[0]",
)
check_refused(
    {**TINY, "keep_percent": 45, "max_sag": 0.113},
    "kerf is too wide for this bracket's gaps, and would leave more than keep_percent",
    **QUICK,
)
