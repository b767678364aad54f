#!/usr/bin/env python3
"""Times builds of the program on a maker's working session, and compares what they write.

usage: bench/session.py PROGRAM [OTHER_PROGRAM...]

The session is forty varied designs at the default size, and then each sample that has no max_sag at
250,000 elements.
"""
import json
import pathlib
import random
import subprocess
import sys
import tempfile
import time

SAMPLES = pathlib.Path(__file__).resolve().parent.parent / "samples"


def random_design(rng):
    width = rng.randint(100, 400)
    height = max(80, round(width * rng.uniform(0.55, 1.0)))
    x, diameter = rng.choice([0, 10, 12, 12, 14]), rng.choice([4, 4.5, 5])
    depths = [rng.randint(16, 24), height - rng.randint(12, 16)]
    if rng.random() < 0.35:
        depths.append(round(depths[0] + (depths[1] - depths[0]) * rng.uniform(0.35, 0.65)))

    design = {
        "width": width,
        "height": height,
        "material": rng.choice(["plywood", "mdf", "acrylic", "aluminum", "steel"]),
        "thickness": rng.choice([4, 6, 12, 18]),
        "keep_percent": rng.randint(22, 50),
        "screws": [{"x": x, "y": y, "diameter": diameter} for y in depths],
        "shelf_loads": [{"kg": rng.randint(5, 30), "from": 0, "to": width}],
    }
    if rng.random() < 0.3:
        design["shelf_loads"].append({"kg": rng.randint(2, 10), "from": round(width * 0.7), "to": round(width * 0.95)})

    extra = rng.random()
    if extra < 0.25:
        place = {"x": round(width * 0.8), "y": max(26, round(height * 0.33))}
        design["rod_loads"] = [{"kg": rng.randint(5, 20), **place, "diameter": rng.choice([12, 19, 25])}]
    elif extra < 0.4:
        place = {"x": round(width * 0.2 + 22), "y": round(height * 0.5)}
        design["keep_clear"] = [{"shape": "circle", **place, "diameter": round(height * 0.25)}]
    elif extra < 0.55:
        place = {"x": round(width * 0.6), "y": round(height * 0.6)}
        design["keep_clear"] = [{"shape": "box", **place, "width": width, "height": height}]
    return design


def run(program, design, elements):
    """Returns the seconds that a run takes, and all that it prints and writes."""
    with tempfile.TemporaryDirectory() as folder:
        command = [program, design, "--out", ".", "--elements", str(elements)]
        start = time.monotonic()
        result = subprocess.run(command, cwd=folder, capture_output=True, check=True)
        seconds = time.monotonic() - start
        files = [path.read_bytes() for path in sorted(pathlib.Path(folder).iterdir())]
    return seconds, (result.stdout, result.stderr, files)


def compare(programs, designs, elements):
    print(f"{len(designs)} runs at {elements} elements")
    expected = None
    for program in programs:
        times, outputs = zip(*(run(program, design, elements) for design in designs))
        expected = expected or outputs
        same = sum(a == b for a, b in zip(outputs, expected))
        print(f"  {program.name}: {sum(times):.3f} s, and {same} wrote the same bytes as {programs[0].name}")


def main():
    programs = [pathlib.Path(name).resolve() for name in sys.argv[1:]]
    if not programs:
        sys.exit(__doc__)

    rng = random.Random(1)
    with tempfile.TemporaryDirectory() as folder:
        designs = [pathlib.Path(folder, f"{number}.json") for number in range(40)]
        for design in designs:
            design.write_text(json.dumps(random_design(rng)))
        compare(programs, designs, 10_000)
    samples = [sample for sample in sorted(SAMPLES.glob("*.json")) if "max_sag" not in sample.read_text()]
    compare(programs, samples, 250_000)


main()
