#!/usr/bin/env python3
"""Runs the built program on a round of 1,000 people, in which 250 pass through a job.

Each of those makes the round run again. They're the Anns of 250 groups of four: she is spare and
bids for A and then B, which is posted. Al leaves A for D, so Bo should keep B, and Cy should keep C.
Everyone goes on to rank every job, which makes each run as long as it can be.
"""
import json
import os
import subprocess

GROUPS = range(250)
EVERY_JOB = [f"{job}{n}" for job in "ABCD" for n in GROUPS]

# The most senior come first, with what they hold, what they bid for and what they should get.
ROLES = [
    ("ann", None, "AB", "A"),
    ("al", "A", "DA", "D"),
    ("bo", "B", "CB", "B"),
    ("cy", "C", "C", "C"),
]

records = {
    "today": "2026-01-05",
    "paid_through": "2026-01-04",
    "workers": [
        {
            "id": f"{name}{n}",
            "seniority_date": "2010-01-04",
            "held": [{"assignment": f"{own}{n}", "first_day": "2025-01-06"}] if own else [],
        }
        for name, own, _, _ in ROLES
        for n in GROUPS
    ],
    "assignments": [{"id": job, "routes": []} for job in EVERY_JOB],
    "rounds": [
        {
            "date": "2026-01-05",
            "posted": [f"B{n}" for n in GROUPS],
            "bids": {
                f"{name}{n}": [f"{job}{n}" for job in bid] + EVERY_JOB
                for name, _, bid, _ in ROLES
                for n in GROUPS
            },
        }
    ],
}
command = [os.environ["PROGRAM"], "--json"]
ran = subprocess.run(command, input=json.dumps(records), text=True, check=True, capture_output=True)
awards = [found["history"][0]["should_have_held"] for found in json.loads(ran.stdout)["workers"]]
assert awards == [f"{job}{n}" for _, _, _, job in ROLES for n in GROUPS]
