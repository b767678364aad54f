"""Runs the built program, $PROGRAM, for the scripts."""
import dataclasses
import json
import os
import pathlib
import subprocess
import tempfile
import time


@dataclasses.dataclass
class Run:
    """What came of a run. `files` has the text of each file that it wrote, by name."""
    exit_code: int
    stdout: str
    stderr: str
    files: dict = dataclasses.field(repr=False)
    seconds: float = dataclasses.field(compare=False)


def attempt(design, *, elements=None, rounds=None, cores=None, stdout=subprocess.PIPE):
    """Runs the program in an empty folder, however that ends. What's left out has its default."""
    command = [os.path.abspath(os.environ["PROGRAM"]), "design.json", "--out", "out"]
    for option, value in (("--elements", elements), ("--rounds", rounds)):
        if value is not None:
            command += [option, str(value)]
    env = {**os.environ, "STET_CORES": str(cores)} if cores else None

    with tempfile.TemporaryDirectory() as folder:
        pathlib.Path(folder, "design.json").write_text(json.dumps(design))
        start = time.monotonic()
        result = subprocess.run(command, cwd=folder, env=env, stdout=stdout, stderr=subprocess.PIPE, encoding="utf-8")
        seconds = time.monotonic() - start
        files = {path.name: path.read_bytes().decode() for path in pathlib.Path(folder).glob("out/*")}
    return Run(result.returncode, result.stdout, result.stderr, files, seconds)


def run(design, **options):
    """Like `attempt`, but the run has to succeed."""
    result = attempt(design, **options)
    assert result.exit_code == 0, result
    return result
