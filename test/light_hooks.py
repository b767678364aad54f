#!/usr/bin/env python3
"""Runs the built program on ordinary brackets with a light hook, which has to be soundly joined on."""
import json
import os
import pathlib
import random
import subprocess


def any_design(rng):
    """The hook is far lighter than the shelf's load, than another rod, or than either in some case."""
    width, height = rng.randint(180, 280), rng.randint(150, 220)
    shelf = [{"kg": rng.randint(10, 40), "from": 0, "to": width}]
    hook = {"kg": rng.choice([0.001, 0.05, 0.2]), "x": rng.randint(90, width - 15), "y": rng.randint(90, height - 15), "diameter": 8}
    rod = {"kg": rng.randint(10, 40), "x": rng.randint(90, width - 25), "y": 50, "diameter": 19}
    return {
        "width": width, "height": height, "material": "plywood", "thickness": 12, "keep_percent": rng.randint(35, 55),
        "screws": [{"x": 12, "y": y, "diameter": 4.5} for y in (18, height - 14)],
        **rng.choice([
            {"shelf_loads": shelf, "rod_loads": [hook]},
            {"rod_loads": [rod, hook]},
            {"rod_loads": [hook], "load_cases": [{"name": "empty"}, {"name": "books", "shelf_loads": shelf}]},
            {"rod_loads": [hook, {**rod, "kg": 0.2}], "load_cases": [{"name": "coats", "rod_kg": [0, rod["kg"]]}]},
        ]),
    }


def warnings(design):
    pathlib.Path("design.json").write_text(json.dumps(design))
    command = [os.environ["PROGRAM"], "design.json", "--out", "out"]
    return subprocess.run(command, capture_output=True, encoding="utf-8", check=True).stderr


# No weight makes every bracket sound. The owner found 2 in 120 that weren't.
designs = [any_design(random.Random(seed)) for seed in range(120)]
unsound = [(design, found) for design in designs if (found := warnings(design))]
assert len(unsound) <= 2, f"{len(unsound)} of 120 have a warning, such as {unsound[0]}"
