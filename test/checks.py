"""The checks that several scripts make of a run."""
import textwrap

from program import attempt, run


def check_summary(result, summary, warning=None):
    """The summary is every line between the sketch and Wrote. Unless a `warning` is given, there must be none."""
    found = result.stdout.split("\n\n")[-1].lstrip("\n")
    assert found == textwrap.dedent(summary).lstrip("\n") + "Wrote     cut.svg, cut.dxf, preview.svg in out\n", found
    assert warning in result.stderr if warning else result.stderr == "", result.stderr


def check_same_cut(result, design, **options):
    """The design has to give the very cut files that `result` has."""
    other = run(design, **options)
    for name in ("cut.svg", "cut.dxf"):
        assert other.files[name] == result.files[name], f"{name} differs for {design}"


def check_refused(design, reason, **options):
    result = attempt(design, **options)
    assert (result.exit_code, result.stdout, result.files) == (2, "", {}) and reason in result.stderr, result
