#!/usr/bin/env python3
"""Adds the library to a new project, as a user would, and runs the example there."""
import pathlib
import re
import subprocess
import tempfile

library = pathlib.Path(__file__).resolve().parent.parent
example = (library / "examples/swap.stet").read_text()


def stet(folder, *words):
    ran = subprocess.run(["stet", *words], cwd=folder, capture_output=True, text=True)
    assert ran.returncode == 0, ran
    return ran.stdout


with tempfile.TemporaryDirectory() as scratch:
    user = pathlib.Path(scratch, "payroll")
    stet(scratch, "new", "payroll", "tool", "empty")
    stet(user, "add", library, "depot/rebid")
    (user / "src/main.stet").write_text(re.sub(r"(?m)^import rebid", "import depot/rebid", example))
    assert stet(user, "run", "src/main.stet").splitlines() == [
        "Ann is owed 1200.00",
        "Bo is owed 0.00",
        "Ann moves to Express",
        "Bo moves to Yard",
    ]
