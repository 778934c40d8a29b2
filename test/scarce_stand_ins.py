#!/usr/bin/env python3
"""Runs the built program on a depot of 1,000 people, where most choices of stand-in have to wait.

Nobody bid for the job that they hold, so all are left empty. The first half of the jobs need no
route, and are held by the juniors. The rest need the hill, which only the juniors still have. So
each of the first half passes over its holder, and then every junior.
"""
import json
import os
import subprocess

CREW, HALF = 1000, 500
hill = {"route": "hill", "first_day": "2026-01-01"}
records = {
    "today": "2026-01-07",
    "paid_through": "2026-01-04",
    "workers": [
        {
            "id": f"w{w}",
            "seniority_date": "2010-01-04",
            "qualifications": [hill if w >= HALF else {**hill, "last_day": "2026-01-06"}],
            "held": [{"assignment": f"j{CREW - 1 - w}", "first_day": "2026-01-05"}],
        }
        for w in range(CREW)
    ],
    "assignments": [{"id": f"j{j}", "routes": ["hill"] if j >= HALF else []} for j in range(CREW)],
    "rounds": [{"date": "2026-01-05"}],
}
command = [os.environ["PROGRAM"], "--json"]
ran = subprocess.run(command, input=json.dumps(records), text=True, check=True, capture_output=True)
expected = [*reversed(range(HALF)), *reversed(range(HALF, CREW))]
assert json.loads(ran.stdout)["stand_ins"] == [
    {"assignment": f"j{j}", "worker": f"w{w}"} for j, w in enumerate(expected)
]
