#!/usr/bin/env python3
"""Checks that the built program still warns when what it prints can't be written."""
import os

from designs import BOOKSHELF, box
from program import attempt


def check(stdout, exit_code):
    result = attempt({**BOOKSHELF, "keep_clear": [box(0, 80, 220, 10)]}, rounds=5, stdout=stdout)
    assert "would fall into" in result.stderr, result
    assert result.exit_code == exit_code, result


reader, closed_pipe = os.pipe()
os.close(reader)
check(closed_pipe, 141)
with open("/dev/full", "w") as full_disk:
    check(full_disk, 3)
