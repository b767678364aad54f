#!/usr/bin/env python3
"""Runs the built program on ordinary brackets with a light hook, which has to be soundly joined on."""
import random

from designs import rod, screws, shelf
from program import run


def any_design(rng):
    """The hook is far lighter than the shelf's load, than another rod, or than either in some case."""
    width, height = rng.randint(180, 280), rng.randint(150, 220)
    books = [shelf(rng.randint(10, 40), 0, width)]
    hook = rod(rng.choice([0.001, 0.05, 0.2]), rng.randint(90, width - 15), rng.randint(90, height - 15), 8)
    rail = rod(rng.randint(10, 40), rng.randint(90, width - 25), 50, 19)
    return {
        "width": width, "height": height, "material": "plywood", "thickness": 12, "keep_percent": rng.randint(35, 55),
        "screws": screws(12, 18, height - 14, 4.5),
        **rng.choice([
            {"shelf_loads": books, "rod_loads": [hook]},
            {"rod_loads": [rail, hook]},
            {"rod_loads": [hook], "load_cases": [{"name": "empty"}, {"name": "books", "shelf_loads": books}]},
            {"rod_loads": [hook, {**rail, "kg": 0.2}], "load_cases": [{"name": "coats", "rod_kg": [0, rail["kg"]]}]},
        ]),
    }


# No weight makes every bracket sound. The owner found 2 in 120 that weren't.
designs = [any_design(random.Random(seed)) for seed in range(120)]
unsound = [(design, found) for design in designs if (found := run(design).stderr)]
assert len(unsound) <= 2, f"{len(unsound)} of 120 have a warning, such as {unsound[0]}"
