"""Reads the cut files, and measures them against the design with no help from the program."""
import collections
import math
import re
import xml.etree.ElementTree as xml

SVG = "{http://www.w3.org/2000/svg}"

# The files round each number to a thousandth of a millimeter.
LAST_DIGIT = 0.001


def sides(outline):
    return zip(outline, outline[1:] + outline[:1])


def area(outline):
    return sum(ax * by - bx * ay for (ax, ay), (bx, by) in sides(outline)) / 2


def is_material(outlines, x, y):
    crossings = sum(
        (ay <= y) != (by <= y) and ax + (y - ay) / (by - ay) * (bx - ax) > x
        for outline in outlines
        for (ax, ay), (bx, by) in sides(outline)
    )
    return crossings % 2 == 1


def points_along(outlines):
    """Yields every corner, and points at most 0.5 mm apart between them."""
    for outline in outlines:
        for a, b in sides(outline):
            steps = 2 + int(math.dist(a, b) / 0.5)
            for i in range(steps):
                yield a[0] + (b[0] - a[0]) * i / steps, a[1] + (b[1] - a[1]) * i / steps


def distance_to_side(x, y, a, b):
    run, rise = b[0] - a[0], b[1] - a[1]
    along = min(max(((x - a[0]) * run + (y - a[1]) * rise) / (run * run + rise * rise or 1), 0), 1)
    return math.hypot(a[0] + along * run - x, a[1] + along * rise - y)


def distances(outlines, others, reach):
    """Yields how far each point along `outlines` is from `others`. Beyond `reach`, it may say more."""
    near = collections.defaultdict(list)
    for a, b in (side for other in others for side in sides(other)):
        columns, rows = (range(math.floor(min(ends) - reach), math.floor(max(ends) + reach) + 1) for ends in zip(a, b))
        for square in ((column, row) for column in columns for row in rows):
            near[square].append((a, b))
    for x, y in points_along(outlines):
        yield min((distance_to_side(x, y, *side) for side in near[math.floor(x), math.floor(y)]), default=math.inf)


def read_svg(text):
    root = xml.fromstring(text)
    outlines = []
    for element in root.iter(SVG + "path"):
        assert element.get("d").endswith(" Z"), "an SVG path is open"
        outlines.append([(float(x), float(y)) for x, y in re.findall(r"(-?[\d.]+),(-?[\d.]+)", element.get("d"))])
    holes = [tuple(float(c.get(name)) for name in ("cx", "cy", "r")) for c in root.iter(SVG + "circle")]
    return outlines, holes


def read_dxf(text, height):
    lines = text.splitlines()
    entities = []
    for code, value in zip(lines[::2], lines[1::2]):
        if code == "0":
            entities.append({})
        entities[-1][code] = value

    outlines = []
    for entity in entities:
        if entity["0"] == "POLYLINE":
            assert entity["70"] == "1", "a DXF line is open"
            outlines.append([])
        elif entity["0"] == "VERTEX":
            outlines[-1].append((float(entity["10"]), height - float(entity["20"])))
    circles = [entity for entity in entities if entity["0"] == "CIRCLE"]
    return outlines, [(float(c["10"]), height - float(c["20"]), float(c["40"])) for c in circles]


def enters_disc(a, b, x, y, radius):
    run, rise = b[0] - a[0], b[1] - a[1]
    along = ((x - a[0]) * run + (y - a[1]) * rise) / (run * run + rise * rise) if a != b else 0
    along = min(max(along, 0), 1)
    return math.hypot(a[0] + along * run - x, a[1] + along * rise - y) < radius - LAST_DIGIT


def enters_box(a, b, x, y, width, height):
    first, last = 0, 1
    for start, end, low, size in ((a[0], b[0], x, width), (a[1], b[1], y, height)):
        low, high = low + LAST_DIGIT, low + size - LAST_DIGIT
        if start != end:
            enters, leaves = sorted((limit - start) / (end - start) for limit in (low, high))
            first, last = max(first, enters), min(last, leaves)
        elif not low < start < high:
            return False
    return first < last


def check_regions(design, outlines):
    """No cut enters a solid part or an obstacle, so one point shows what all of it is."""
    width, height = design["width"], design["height"]
    assert all(0 <= x <= round(width, 3) and 0 <= y <= round(height, 3) for outline in outlines for x, y in outline)

    cuts = [side for outline in outlines for side in sides(outline)]
    depth = design.get("shelf_strip", 6)
    assert not any(enters_box(*cut, 0, 0, width, depth) for cut in cuts), "the strip is cut"
    assert is_material(outlines, width / 2, depth / 2), "the strip is missing"

    off_the_wall = [(a, b) for a, b in cuts if a[0] > 0 or b[0] > 0]
    for hole in design["screws"] + design.get("rod_loads", []):
        x, y, radius = hole["x"], hole["y"], hole["diameter"] / 2 + design.get("hole_margin", 5)
        assert not any(enters_disc(*cut, x, y, radius) for cut in off_the_wall), "a pad is cut"
        assert is_material(outlines, x + radius / 2, y), "a pad is missing"

    for obstacle in design.get("keep_clear", []):
        x, y = obstacle["x"], obstacle["y"]
        if obstacle["shape"] == "circle":
            is_hit = any(enters_disc(*cut, x, y, obstacle["diameter"] / 2) for cut in cuts)
        else:
            is_hit = any(enters_box(*cut, x, y, obstacle["width"], obstacle["height"]) for cut in cuts)
            x, y = x + obstacle["width"] / 2, y + obstacle["height"] / 2
        assert not is_hit and not is_material(outlines, x, y), "an obstacle is hit"


def check_dxf(design, files):
    """It has to have the same cuts as the SVG."""
    outlines, holes = read_svg(files["cut.svg"])
    dxf_outlines, dxf_holes = read_dxf(files["cut.dxf"], design["height"])
    assert list(map(len, dxf_outlines + [dxf_holes])) == list(map(len, outlines + [holes]))
    assert all(math.dist(a, b) < 0.002 for a, b in zip(sum(dxf_outlines, dxf_holes), sum(outlines, holes)))


def check_files(design, result):
    """Checks rules 2 to 4 and the warning about pieces, and returns the share of the budget that's used."""
    outlines, holes = read_svg(result.files["cut.svg"])
    pieces = sum(area(outline) > 0 for outline in outlines)
    assert re.findall(r"fall into (\d+) pieces", result.stderr) == ([str(pieces)] if pieces > 1 else []), (pieces, result.stderr)
    check_regions(design, outlines)
    drilled = [screw for screw in design["screws"] if screw["x"] != 0] + design.get("rod_loads", [])
    assert holes == [(hole["x"], hole["y"], hole["diameter"] / 2) for hole in drilled]

    # Rounding the points may add a trace.
    kept = sum(map(area, outlines)) - sum(math.pi * radius**2 for _, _, radius in holes)
    allowed = design["width"] * design["height"] * design["keep_percent"] / 100
    assert kept < allowed + 0.5, (kept, allowed)

    check_dxf(design, result.files)
    xml.fromstring(result.files["preview.svg"])
    return kept / allowed
