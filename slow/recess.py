#!/usr/bin/env python3
"""Times $PROGRAM's search for a bookshelf with a recess, with eight cases in each order. It needs four idle cores."""
import json
import os
import pathlib
import subprocess
import tempfile
import time

BOOKSHELF = json.loads((pathlib.Path(__file__).resolve().parent.parent / "samples/bookshelf.json").read_text())
CASES = [{"name": str(kg), "shelf_loads": [{"kg": kg, "from": 60, "to": 100}]} for kg in range(1, 9)]
DESIGN = {
    **BOOKSHELF, "keep_percent": 100, "shelf_strip": 3, "shelf_loads": [],
    "keep_clear": [{"shape": "box", "x": 30, "y": 3, "width": 100, "height": 20}],
}
NONE_SERVES = "bracket: warning: no bracket up to keep_percent is both sound and within max_sag\n"


def run(design):
    """Returns the seconds, the warnings and the answer."""
    with tempfile.TemporaryDirectory() as folder:
        pathlib.Path(folder, "design.json").write_text(json.dumps(design))
        command = [os.path.abspath(os.environ["PROGRAM"]), "design.json", "--out", "out"]
        start = time.monotonic()
        result = subprocess.run(command, cwd=folder, capture_output=True, encoding="utf-8", check=True)
        return time.monotonic() - start, result.stderr, (result.stdout, pathlib.Path(folder, "out/cut.svg").read_text())


for cases in (CASES[::-1], CASES):
    seconds, warnings, answer = run({**DESIGN, "load_cases": cases, "max_sag": 2})
    print(f"{seconds:.0f} s, starting with {cases[0]['name']} kg")
    assert (warnings, answer) == (NONE_SERVES, run({**DESIGN, "load_cases": cases})[2])
    assert seconds < 75, "README.md gives about a minute"
