#!/usr/bin/env python3
"""Runs the built program on the samples at full size, and measures the files that it writes."""
import re

from designs import SAMPLES
from measure import check_files
from program import run


def check(name, elements, max_seconds):
    """Returns the largest sag, in millimeters."""
    design = SAMPLES[name]
    result = run(design, elements=elements)
    print(f"{name} at {elements} elements: {result.seconds:.2f} s")
    assert result.seconds < max_seconds * (6 if "max_sag" in design else 1)
    assert result.stderr == "", result.stderr

    if "max_sag" in design:
        design = {**design, "keep_percent": float(re.search(r"Lightest  keep_percent (\S+)", result.stdout).group(1))}
    assert check_files(design, result) > 0.97
    return max(map(float, re.findall(r"Sag +about ([\d.]+) mm", result.stdout)))


sags = {name: check(name, 10_000, max_seconds=10) for name in SAMPLES}
assert len(sags) == 4
assert sags["moving-books"] <= 0.5

# Ten times the elements give a slightly different shape, which should be about as stiff.
assert 0.85 < check("bookshelf", 100_000, max_seconds=100) / sags["bookshelf"] < 1.15
