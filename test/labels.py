#!/usr/bin/env python3
"""Checks that the built program's preview can be read: no labels meet or are cut off."""
import itertools
import random
import re
from xml.etree import ElementTree

from designs import BOOKSHELF, rod, screws, shelf
from program import run

NAMES = ["books", "W" * 40, "the quick brown fox jumps over a lazy do", "本" * 40, "a & <b>", "\uffff", "7", "last"]


def ems(text):
    """At least the text's width in a common sans-serif font."""
    return sum(0.35 if c in " .,:" else 0.65 if re.match("[a-ln-vx-z0-9]", c) else 1.0 for c in text)


def labels(element, size, left=0, top=0):
    """Yields each text, its letters' size, and the left, top, right and bottom of its box."""
    if move := re.fullmatch(r"translate\((\S+) (\S+)\)", element.get("transform", "")):
        left, top = left + float(move[1]), top + float(move[2])
    size = float(element.get("font-size", size))
    if element.tag.endswith("}text"):
        text = " ".join(element.text.split())
        x, y, width = left + float(element.get("x")), top + float(element.get("y")), ems(text) * size
        x -= width / 2 if element.get("text-anchor") == "middle" else 0
        yield text, size, (x, y - size, x + width, y + size / 4)
    for child in element:
        yield from labels(child, size, left, top)


def with_eight_cases(width, height):
    return {
        "width": width, "height": height, "material": "steel", "thickness": 6, "keep_percent": 60,
        "screws": screws(10, 16, height - 10, 4),
        "shelf_loads": [shelf(4, 0, width)],
        "rod_loads": [rod(1, width - x, 30, 8) for x in (12, 26)],
        "load_cases": [
            {
                "name": name,
                "shelf_loads": [shelf(1234.125, at, at) for at in (0, width, width)[:i % 4]],
                "rod_kg": [i, 100.5],
            }
            for i, name in enumerate(NAMES)
        ],
    }


def any_design(rng):
    """Its loads crowd each other, and may be so heavy for the sheet that the captions get long."""
    scale = rng.choice([1, 1, 100])
    width, height = (scale * side for side in rng.choice([(220, 170), (600, 60), (80, 400)]))
    weights = rng.choice([[24, 25], [0.2, 5, 12.5], [0.001, 1234.125, 999999.999]])

    def shelf_loads():
        spans = [sorted(rng.choice([0, 0.45, 0.5, 0.55, 1]) * width for _ in range(2)) for _ in range(rng.choice([0, 1, 2, 3, 9]))]
        return [shelf(rng.choice(weights), start, end) for start, end in spans]

    places = [(width - scale * x, scale * y) for x in (8, 18, 28) for y in (10, 20)]
    return {
        "width": width, "height": height, "material": "mdf", "thickness": rng.choice([0.1, 12]), "keep_percent": rng.choice([30, 100]),
        "shelf_strip": 6 * scale, "hole_margin": 5 * scale,
        "screws": screws(10 * scale, 16 * scale, height - 10 * scale, 4 * scale),
        "shelf_loads": shelf_loads(),
        "rod_loads": [rod(rng.choice(weights), x, y, 4 * scale) for x, y in rng.sample(places, rng.randint(1, 4))],
        "load_cases": [{"name": name, "shelf_loads": shelf_loads()} for name in rng.sample(NAMES, rng.choice([0, 0, 0, 1, 3, 8]))],
    }


def check(design, **options):
    picture = ElementTree.fromstring(run(design, **options).files["preview.svg"])
    x, y, across, down = map(float, picture.get("viewBox").split())
    found = list(labels(picture, 0))
    own = len(design["shelf_loads"]) + len(design.get("rod_loads", []))
    weights = sum(own + len(case["shelf_loads"]) for case in design.get("load_cases") or [{"shelf_loads": []}])
    assert sum(text.endswith(" kg") for text, _, _ in found) == weights
    for text, size, (left, top, right, bottom) in found:
        assert x <= left and right <= x + across and y <= top and bottom <= y + down, f"{text} is cut off"
        assert size > across / 200, f"{text} is too small"
    for (first, _, a), (second, _, b) in itertools.combinations(found, 2):
        assert a[2] <= b[0] or b[2] <= a[0] or a[3] <= b[1] or b[3] <= a[1], f"{first} meets {second}"

    # The cases' panels have a white backing, which is drawn over the captions.
    for backing in picture.findall("{*}rect[@fill='white']")[1:]:
        for text, _, box in (label for caption in picture.findall("{*}text") for label in labels(caption, float(picture.get("font-size")))):
            assert box[2] <= float(backing.get("x")), f"{text} runs under the panels"


for width, height in ((220, 170), (400, 60), (70, 300)):
    check(with_eight_cases(width, height))

check({**BOOKSHELF, "shelf_loads": [shelf(25, 0, 220), shelf(24, 100, 120)]})

for seed in range(150):
    try:
        check(any_design(random.Random(seed)), elements=1500, rounds=5)
    except AssertionError as error:
        raise AssertionError(f"seed {seed}: {error}") from None
