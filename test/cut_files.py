#!/usr/bin/env python3
"""Runs the built program at full size, and measures the files that it writes with code of its own."""
import json
import math
import os
import pathlib
import re
import subprocess
import time
import xml.etree.ElementTree as xml

SAMPLES = pathlib.Path(__file__).resolve().parent.parent / "samples"
SVG = "{http://www.w3.org/2000/svg}"


def sides(outline):
    return zip(outline, outline[1:] + outline[:1])


def area(outline):
    return sum(ax * by - bx * ay for (ax, ay), (bx, by) in sides(outline)) / 2


def is_material(outlines, x, y):
    crossings = sum(
        (ay <= y) != (by <= y) and ax + (y - ay) / (by - ay) * (bx - ax) > x
        for outline in outlines
        for (ax, ay), (bx, by) in sides(outline)
    )
    return crossings % 2 == 1


def ring(x, y, radius):
    return [(x + radius * math.cos(i * math.tau / 24), y + radius * math.sin(i * math.tau / 24)) for i in range(24)]


def read_svg(path):
    root = xml.parse(path).getroot()
    outlines = []
    for element in root.iter(SVG + "path"):
        assert element.get("d").endswith(" Z"), "an SVG path is open"
        outlines.append([(float(x), float(y)) for x, y in re.findall(r"([\d.]+),([\d.]+)", element.get("d"))])
    holes = [tuple(float(c.get(name)) for name in ("cx", "cy", "r")) for c in root.iter(SVG + "circle")]
    return outlines, holes


def read_dxf(path, height):
    lines = path.read_text().splitlines()
    entities = []
    for code, value in zip(lines[::2], lines[1::2]):
        if code == "0":
            entities.append({})
        entities[-1][code] = value

    outlines = []
    for entity in entities:
        if entity["0"] == "POLYLINE":
            assert entity["70"] == "1", "a DXF line is open"
            outlines.append([])
        elif entity["0"] == "VERTEX":
            outlines[-1].append((float(entity["10"]), height - float(entity["20"])))
    return outlines


def check_regions(design, outlines):
    width, height = design["width"], design["height"]
    assert all(0 <= x <= width and 0 <= y <= height for outline in outlines for x, y in outline)

    depths = (0.01, design.get("shelf_strip", 6) - 0.01)
    solid = [(0.01 + (width - 0.02) * i / 20, y) for i in range(21) for y in depths]
    for hole in design["screws"] + design.get("rod_loads", []):
        solid += ring(hole["x"], hole["y"], hole["diameter"] / 2 + design.get("hole_margin", 5))
    assert all(is_material(outlines, x, y) for x, y in solid if x > 0.001), "a solid part is missing"

    for obstacle in design.get("keep_clear", []):
        x, y = obstacle["x"], obstacle["y"]
        if obstacle["shape"] == "circle":
            clear = ring(x, y, obstacle["diameter"] / 2)
        else:
            clear = [(x + obstacle["width"] * i / 8, y + obstacle["height"] * j / 4) for i in range(9) for j in range(5)]
        assert not any(is_material(outlines, *point) for point in clear), "an obstacle is hit"


def check(sample, elements, max_seconds):
    """Returns the sag, in millimeters."""
    design = json.loads(sample.read_text())
    folder = pathlib.Path(f"{sample.stem}-{elements}")
    start = time.monotonic()
    command = [os.environ["PROGRAM"], sample, "--out", folder, "--elements", str(elements)]
    result = subprocess.run(command, capture_output=True, encoding="utf-8", check=True)
    seconds = time.monotonic() - start
    print(f"{folder}: {seconds:.2f} s")
    assert seconds < max_seconds
    assert result.stderr == "", result.stderr

    outlines, holes = read_svg(folder / "cut.svg")
    assert sum(area(outline) > 0 for outline in outlines) == 1, "it's in pieces, with no warning"
    check_regions(design, outlines)
    drilled = [screw for screw in design["screws"] if screw["x"] != 0] + design.get("rod_loads", [])
    assert holes == [(hole["x"], hole["y"], hole["diameter"] / 2) for hole in drilled]

    # The files round each point to a thousandth of a millimeter.
    kept = sum(map(area, outlines)) - sum(math.pi * radius**2 for _, _, radius in holes)
    allowed = design["width"] * design["height"] * design["keep_percent"] / 100
    assert 0.97 * allowed < kept < allowed + 0.5, (kept, allowed)

    from_dxf = read_dxf(folder / "cut.dxf", design["height"])
    assert list(map(len, from_dxf)) == list(map(len, outlines))
    assert all(math.dist(a, b) < 0.002 for a, b in zip(sum(from_dxf, []), sum(outlines, [])))

    xml.parse(folder / "preview.svg")
    return float(re.search(r"Sag +about ([\d.]+) mm", result.stdout).group(1))


sags = {sample.stem: check(sample, 10_000, max_seconds=10) for sample in sorted(SAMPLES.glob("*.json"))}
assert len(sags) == 3

# Ten times the elements give a slightly different shape, which should be about as stiff.
assert 0.85 < check(SAMPLES / "bookshelf.json", 100_000, max_seconds=100) / sags["bookshelf"] < 1.15
