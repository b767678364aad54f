#!/usr/bin/env python3
"""Checks that the built program still warns when what it prints can't be written."""
import json
import os
import pathlib
import subprocess

SAMPLE = pathlib.Path(__file__).resolve().parent.parent / "samples" / "bookshelf.json"

wall = {"shape": "box", "x": 0, "y": 80, "width": 220, "height": 10}
pathlib.Path("split.json").write_text(json.dumps(json.loads(SAMPLE.read_text()) | {"keep_clear": [wall]}))


def check(stdout, exit_code):
    command = [os.environ["PROGRAM"], "split.json", "--out", "made", "--rounds", "5"]
    result = subprocess.run(command, stdout=stdout, stderr=subprocess.PIPE, encoding="utf-8")
    assert "would fall into" in result.stderr, result
    assert result.returncode == exit_code, result


reader, closed_pipe = os.pipe()
os.close(reader)
check(closed_pipe, 141)
with open("/dev/full", "w") as full_disk:
    check(full_disk, 3)
