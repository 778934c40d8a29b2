#!/usr/bin/env python3
"""A report or help that can't be written mustn't look like a success."""
import os
import subprocess
import sys

if not os.path.exists("/dev/full"):
    with open(os.environ["SKIP_FILE"], "w") as file:
        file.write("there's no /dev/full")
    sys.exit(0)

records = """{"today": "2026-01-05", "paid_through": "2026-01-04", "workers": [],
  "assignments": [], "rounds": [{"date": "2026-01-05"}]}"""


def expect_lost(options, output):
    command = [os.environ["PROGRAM"], *options]
    ran = subprocess.run(command, input=records, stdout=output, stderr=subprocess.PIPE, text=True)
    assert ran.returncode == 3 and ran.stderr.startswith("rebid: output was lost"), ran


reader, closed_pipe = os.pipe()
os.close(reader)
with open("/dev/full", "w") as full:
    for options in [], ["--all"], ["--json"], ["--help"], ["-h"]:
        expect_lost(options, full)
        expect_lost(options, closed_pipe)
