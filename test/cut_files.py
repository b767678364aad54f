#!/usr/bin/env python3
"""Runs the built program on the samples at full size, and measures the files that it writes."""
import json
import os
import pathlib
import re
import subprocess
import time

from measure import check_files

SAMPLES = pathlib.Path(__file__).resolve().parent.parent / "samples"


def check(sample, elements, max_seconds):
    """Returns the largest sag, in millimeters."""
    design = json.loads(sample.read_text())
    folder = pathlib.Path(f"{sample.stem}-{elements}")
    start = time.monotonic()
    command = [os.environ["PROGRAM"], sample, "--out", folder, "--elements", str(elements)]
    result = subprocess.run(command, capture_output=True, encoding="utf-8", check=True)
    seconds = time.monotonic() - start
    print(f"{folder}: {seconds:.2f} s")
    assert seconds < max_seconds * (6 if "max_sag" in design else 1)
    assert result.stderr == "", result.stderr

    if "max_sag" in design:
        design["keep_percent"] = float(re.search(r"Lightest  keep_percent (\S+)", result.stdout).group(1))
    assert check_files(design, folder, result.stderr) > 0.97
    return max(map(float, re.findall(r"Sag +about ([\d.]+) mm", result.stdout)))


sags = {sample.stem: check(sample, 10_000, max_seconds=10) for sample in sorted(SAMPLES.glob("*.json"))}
assert len(sags) == 4
assert sags["moving-books"] <= 0.5

# Ten times the elements give a slightly different shape, which should be about as stiff.
assert 0.85 < check(SAMPLES / "bookshelf.json", 100_000, max_seconds=100) / sags["bookshelf"] < 1.15
