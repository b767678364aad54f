"""The samples, and the parts that the scripts build designs from. A design is a dictionary."""
import json
import pathlib

SAMPLES = {
    path.stem: json.loads(path.read_text())
    for path in sorted((pathlib.Path(__file__).resolve().parent.parent / "samples").glob("*.json"))
}
BOOKSHELF, CLOSET, MOVING, PIPE = (SAMPLES[name] for name in ("bookshelf", "closet-rod", "moving-books", "around-a-pipe"))


def screws(x, top, bottom, diameter):
    return [{"x": x, "y": y, "diameter": diameter} for y in (top, bottom)]


def shelf(kg, start, end):
    return {"kg": kg, "from": start, "to": end}


def rod(kg, x, y, diameter):
    return {"kg": kg, "x": x, "y": y, "diameter": diameter}


def box(x, y, width, height):
    return {"shape": "box", "x": x, "y": y, "width": width, "height": height}


def circle(x, y, diameter):
    return {"shape": "circle", "x": x, "y": y, "diameter": diameter}


# It's small_design() of src/fixtures.tests.
SMALL = {
    "width": 120, "height": 90, "material": "plywood", "thickness": 12, "keep_percent": 40,
    "screws": screws(10, 20, 75, 4),
    "shelf_loads": [shelf(10, 0, 120)],
}

# An obstacle runs right across it.
SPLIT = {**SMALL, "keep_percent": 100, "keep_clear": [box(0, 45, 120, 10)]}

# It has a rod and no shelf loads, and is meant for a max_sag.
COAT_RAIL = {
    "width": 170, "height": 160, "material": "aluminum", "thickness": 4, "keep_percent": 40,
    "shelf_strip": 8,
    "screws": screws(12, 24, 146, 4),
    "rod_loads": [rod(2, 140, 60, 19)],
    "load_cases": [{"name": "empty"}, {"name": "coats", "rod_kg": [8]}],
}
