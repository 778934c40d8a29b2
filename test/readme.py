#!/usr/bin/env python3
"""Each example in README.md prints just what it shows."""
import pathlib
import re
import subprocess
import textwrap

project = pathlib.Path(__file__).resolve().parent.parent
readme = (project / "README.md").read_text()
examples = re.findall(r"(?m)^    \$ tmp/rebid (.*)\n((?:    .*\n|\n)+)", readme)
assert len(examples) == readme.count("$ tmp/rebid") > 0

for arguments, shown in examples:
    command = f'"$PROGRAM" {arguments}'
    ran = subprocess.run(command, shell=True, cwd=project, check=True, stdout=subprocess.PIPE, text=True)
    assert ran.stdout == textwrap.dedent(shown).rstrip() + "\n", (arguments, ran.stdout)
