#!/usr/bin/env python3
"""Runs the built program with and without a kerf, and measures one run's cuts against the other's."""
import collections
import json
import math
import os
import pathlib
import subprocess

from measure import area, is_material, read_dxf, read_svg, sides, xml

SAMPLES = pathlib.Path(__file__).resolve().parent.parent / "samples"
BOOKSHELF, CLOSET, PIPE = (
    json.loads((SAMPLES / f"{name}.json").read_text()) for name in ("bookshelf", "closet-rod", "around-a-pipe")
)
TOLERANCE = 0.01


def run(design, options=()):
    pathlib.Path("design.json").write_text(json.dumps(design))
    command = [os.environ["PROGRAM"], "design.json", "--out", "out", *options]
    return subprocess.run(command, capture_output=True, encoding="utf-8")


def points_along(outlines):
    """Yields every corner, and points at most 0.5 mm apart between them."""
    for outline in outlines:
        for a, b in sides(outline):
            steps = 2 + int(math.dist(a, b) / 0.5)
            for i in range(steps):
                yield a[0] + (b[0] - a[0]) * i / steps, a[1] + (b[1] - a[1]) * i / steps


def distance_to_side(x, y, a, b):
    run, rise = b[0] - a[0], b[1] - a[1]
    along = min(max(((x - a[0]) * run + (y - a[1]) * rise) / (run * run + rise * rise or 1), 0), 1)
    return math.hypot(a[0] + along * run - x, a[1] + along * rise - y)


def distances(outlines, others, reach):
    """Yields how far each point along `outlines` is from `others`. Beyond `reach`, it may say more."""
    near = collections.defaultdict(list)
    for a, b in (side for other in others for side in sides(other)):
        columns, rows = (range(math.floor(min(ends) - reach), math.floor(max(ends) + reach) + 1) for ends in zip(a, b))
        for square in ((column, row) for column in columns for row in rows):
            near[square].append((a, b))
    for x, y in points_along(outlines):
        yield min((distance_to_side(x, y, *side) for side in near[math.floor(x), math.floor(y)]), default=math.inf)


def check(design, kerf, summary="", options=()):
    """The cutter has to fit every gap. The summary goes from Material up to Kerf."""
    plain = run(design, options)
    edges, holes = read_svg(pathlib.Path("out/cut.svg").read_text())
    result = run({**design, "kerf": kerf}, options)
    lines, circles = read_svg(pathlib.Path("out/cut.svg").read_text())
    half = kerf / 2

    line = f"Kerf      {kerf} mm allowed for in the cut files\n"
    assert (result.returncode, result.stderr) == (0, plain.stderr), result
    assert result.stdout == plain.stdout.replace("Wrote", line + "Wrote")
    assert "".join(each.strip() + "\n" for each in summary.strip().splitlines()) + line in result.stdout
    assert line.strip() in pathlib.Path("out/preview.svg").read_text()

    # Each line runs in the scrap beside its own edge, in the same order, and leaves none of it uncut.
    assert len(lines) == len(edges)
    for cut, edge in zip(lines, edges):
        assert area(cut) > area(edge) and not is_material(edges, *cut[0])
        assert all(abs(away - half) <= TOLERANCE for away in distances([cut], [edge], kerf))
        assert all(abs(away - half) <= TOLERANCE for away in distances([edge], [cut], kerf))
    assert circles == [(x, y, round(radius - half, 3)) for x, y, radius in holes]

    page = xml.parse("out/cut.svg").getroot()
    width, height = (f"{design[side] + kerf:.3f}" for side in ("width", "height"))
    assert (page.get("width"), page.get("height")) == (width + "mm", height + "mm")
    assert page.get("viewBox") == f"{-half:.3f} {-half:.3f} {width} {height}"
    assert all(-half <= x <= design["width"] + half and -half <= y <= design["height"] + half for x, y in sum(lines, []))

    dxf_lines, dxf_circles = read_dxf(pathlib.Path("out/cut.dxf").read_text(), design["height"])
    assert list(map(len, dxf_lines + [dxf_circles])) == list(map(len, lines + [circles]))
    assert all(math.dist(a, b) < 0.002 for a, b in zip(sum(dxf_lines, dxf_circles), sum(lines, circles)))


def check_refused(design, kerf, words="", options=()):
    result = run({**design, "kerf": kerf}, options)
    assert (result.returncode, result.stdout) == (2, "") and "kerf" in result.stderr and words in result.stderr, result


def all_output(design):
    return run(design).stdout, [path.read_bytes() for path in sorted(pathlib.Path("out").iterdir())]


def screws(x, top, bottom, diameter):
    return [{"x": x, "y": y, "diameter": diameter} for y in (top, bottom)]


check(BOOKSHELF, 0.2, """
    Material  26.0% kept, 79 g of 12 mm plywood
    Sag       about 0.097 mm under 25 kg, 220 mm from the wall
""")

check(CLOSET, 1, """
    Material  30.0% kept, 242 g of 18 mm plywood
    Sag       about 0.135 mm under 35 kg, 300 mm from the wall
    Rod       drops about 0.093 mm, at x = 255, y = 75
""")

plate = {
    "width": 200, "height": 110, "material": "steel", "thickness": 6, "keep_percent": 100,
    "screws": screws(12, 20, 96, 5),
    "shelf_loads": [{"kg": 40, "from": 0, "to": 200}],
    "rod_loads": [{"kg": 20, "x": 170, "y": 50, "diameter": 19}],
}
check(plate, 2, """
    Material  98.5% kept, 1021 g of 6 mm steel
    Sag       about 0.008 mm under 60 kg, 200 mm from the wall
    Rod       drops about 0.007 mm, at x = 170, y = 50
""")

check({
    "width": 170, "height": 160, "material": "aluminum", "thickness": 4, "keep_percent": 40,
    "max_sag": 0.02, "shelf_strip": 8,
    "screws": screws(12, 24, 146, 4),
    "rod_loads": [{"kg": 2, "x": 140, "y": 60, "diameter": 19}],
    "load_cases": [{"name": "empty"}, {"name": "coats", "rod_kg": [8]}],
}, 0.15, """
    Material  21.6% kept, 64 g of 4 mm aluminum
    Case      empty
    Sag       about 0.004 mm under 2 kg, 85 mm from the wall
    Rod       drops about 0.004 mm, at x = 140, y = 60
    Case      coats
    Sag       about 0.019 mm under 10 kg, 85 mm from the wall
    Rod       drops about 0.018 mm, at x = 140, y = 60
    Lightest  keep_percent 22 meets max_sag
""", options=["--elements", "2500", "--rounds", "30"])

check({
    "width": 120, "height": 90, "material": "plywood", "thickness": 12, "keep_percent": 100,
    "screws": screws(10, 20, 75, 4),
    "keep_clear": [{"shape": "box", "x": 0, "y": 40, "width": 120, "height": 20}],
    "shelf_loads": [{"kg": 10, "from": 0, "to": 120}],
}, 0.5, """
    Material  75.8% kept, 67 g of 12 mm plywood
    Sag       unknown, since the shape is in pieces
""", options=["--elements", "2000", "--rounds", "15"])

check(BOOKSHELF, 2, options=["--elements", "100000"])
assert all_output({**PIPE, "kerf": 0}) == all_output(PIPE)
check_refused(BOOKSHELF, -0.1)
check_refused(BOOKSHELF, 2.01)

# The cut keeps half a millimeter from each side of this slot.
slotted = {**plate, "keep_clear": [{"shape": "box", "x": 80, "y": 40, "width": 0.5, "height": 30}]}
check(slotted, 0.2)
check_refused(slotted, 2, "keep_clear[0]")

# The 45% bracket sags little enough, but its pinholes would put it over budget.
small = {
    "width": 60, "height": 50, "material": "aluminum", "thickness": 3, "keep_percent": 60,
    "kerf": 2, "min_strut": 1.5, "shelf_strip": 3, "hole_margin": 3,
    "screws": screws(6, 9, 44, 4),
    "shelf_loads": [{"kg": 200, "from": 0, "to": 60}],
}
quick = ["--elements", "4000", "--rounds", "30"]
lightest = run({**small, "max_sag": 0.113}, quick)
assert (lightest.returncode, lightest.stderr) == (0, ""), lightest.stderr
assert """
Material  46.0% kept, 11 g of 3 mm aluminum
Sag       about 0.108 mm under 200 kg, 60 mm from the wall
Lightest  keep_percent 46 meets max_sag
Kerf      2 mm allowed for in the cut files
""" in lightest.stdout, lightest.stdout
cuts = read_svg(pathlib.Path("out/cut.svg").read_text())
assert run({**small, "keep_percent": 46}, quick).returncode == 0 and read_svg(pathlib.Path("out/cut.svg").read_text()) == cuts
check_refused({**small, "keep_percent": 45, "max_sag": 0.113}, 2, "more than keep_percent", quick)


def check_leftover(design, summary, options):
    """The box is right under the strip, so a fillet stays in one of its top corners."""
    result, box = run(design, options), design["keep_clear"][0]
    warnings = [f"the cutter leaves material in keep_clear[0], at x = {x}, y = {box['y']}" for x in (box["x"], box["x"] + box["width"])]
    assert result.returncode == 0 and result.stderr in [f"bracket: warning: {warning}\n" for warning in warnings], result.stderr
    assert result.stderr.removeprefix("bracket: warning: ").strip() in pathlib.Path("out/preview.svg").read_text()
    assert "".join(each.strip() + "\n" for each in summary.strip().splitlines()) + "Kerf " in result.stdout, result.stdout


rail = {"shape": "box", "x": 60, "y": 6, "width": 20, "height": 20}
check_leftover({**BOOKSHELF, "keep_percent": 60, "kerf": 2, "keep_clear": [rail]}, """
    Material  60.0% kept, 183 g of 12 mm plywood
    Sag       about 0.028 mm under 25 kg, 220 mm from the wall
""", ["--elements", "100000"])

notch = {"shape": "box", "x": 20, "y": 3, "width": 8, "height": 8}
check_leftover({**small, "max_sag": 0.2, "keep_clear": [notch]}, """
    Material  33.6% kept, 8 g of 3 mm aluminum
    Sag       about 0.195 mm under 200 kg, 60 mm from the wall
    Lightest  keep_percent 34 meets max_sag
""", quick)
