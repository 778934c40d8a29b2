#!/usr/bin/env python3
"""Runs the built program on a depot of 1,000 people, whose moves leave every job empty.

Nobody bid for the job that they hold. Each job needs ten routes that everyone has renewed yearly,
and one that only the holder of the job before it has today. So each worker is checked on every route
of every job. Nobody is qualified for the first job.
"""
import json
import os
import subprocess

CREW = 1000
COMMON = [f"common{n}" for n in range(10)]
renewals = [
    {"route": route, "first_day": f"{year}-01-01", "last_day": f"{year}-12-31"}
    for route in COMMON
    for year in range(2017, 2027)
]
records = {
    "today": "2026-01-07",
    "paid_through": "2026-01-04",
    "routes": COMMON + [f"r{n}" for n in range(CREW + 1)],
    "workers": [
        {
            "id": f"w{w}",
            "seniority_date": "2010-01-04",
            "qualifications": renewals + [
                {"route": f"r{w}", "first_day": "2026-01-01", "last_day": "2026-01-06"},
                {"route": f"r{w + 1}", "first_day": "2026-01-01"},
            ],
            "held": [{"assignment": f"j{w}", "first_day": "2026-01-05"}],
        }
        for w in range(CREW)
    ],
    "assignments": [{"id": f"j{j}", "routes": COMMON + [f"r{j}"]} for j in range(CREW)],
    "rounds": [{"date": "2026-01-05"}],
}
command = [os.environ["PROGRAM"], "--json"]
ran = subprocess.run(command, input=json.dumps(records), text=True, check=True, capture_output=True)
report = json.loads(ran.stdout)
assert report["moves"] == [{"worker": f"w{w}", "from": f"j{w}", "to": None} for w in range(CREW)]
assert report["stand_ins"] == [
    {"assignment": f"j{j}", "worker": f"w{j - 1}" if j else None} for j in range(CREW)
]
