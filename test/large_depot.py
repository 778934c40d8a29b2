#!/usr/bin/env python3
"""Runs the built program on ten years of a depot of 1,000 people, whose answer is known.

Everyone wants the best-paid job. The most junior worker was taken for the most senior, so they had
job 0, and everyone else was one job too low. In the first round they all rank every job.
"""
import datetime
import json
import os
import random
import subprocess
import tempfile

CREW, FORTNIGHTS = 1000, 260


def date(days):
    return str(datetime.date(2016, 1, 4) + datetime.timedelta(days))


def periods(job):
    return [
        {"first_day": date(14 * n), "last_day": date(14 * n + 13), "amount": 5000 - job}
        for n in range(FORTNIGHTS)
    ]


def real_job(worker):
    return (worker + 1) % CREW


def later_round(week):
    """A tenth of the crew bid for better jobs, which their seniors hold."""
    bidders = rng.sample(range(CREW), CREW // 10)
    bids = {f"w{w}": [f"j{j}" for j in range(max(w - 20, 0), w)] for w in bidders}
    return {"date": date(7 * week), "is_general": week % 26 == 0, "bids": bids}


rng = random.Random(1)
every_job = [f"j{j}" for j in range(CREW)]
records = {
    "today": date(14 * FORTNIGHTS),
    "paid_through": date(14 * FORTNIGHTS - 1),
    "workers": [
        {
            "id": f"w{w}",
            "seniority_date": date(w - 5000),
            "qualifications": [{"route": f"r{r}", "first_day": date(-1)} for r in range(10)],
            "held": [{"assignment": f"j{real_job(w)}", "first_day": date(0)}],
            "pay": periods(real_job(w)),
        }
        for w in range(CREW)
    ],
    "assignments": [
        {"id": f"j{j}", "routes": [f"r{j % 10}", f"r{j % 7}"], "earnings": periods(j)}
        for j in range(CREW)
    ],
    "rounds": [{"date": date(0), "bids": {f"w{w}": every_job for w in range(CREW)}}]
    + [later_round(week) for week in range(1, 2 * FORTNIGHTS)],
}
file = tempfile.NamedTemporaryFile("w", suffix=".json")
file.write(json.dumps(records))
file.flush()


def run(*options):
    command = [os.environ["PROGRAM"], file.name, *options]
    return subprocess.run(command, check=True, stdout=subprocess.PIPE, text=True).stdout


report = json.loads(run("--json"))
assert [w["back_pay"] for w in report["workers"]] == [FORTNIGHTS] * (CREW - 1) + [0]
assert report["moves"] == [
    {"worker": f"w{w}", "from": f"j{real_job(w)}", "to": f"j{w}"} for w in range(CREW)
]
assert report["stand_ins"] == []
assert f"(total)  {FORTNIGHTS * (CREW - 1):,}.00\n" in run()
