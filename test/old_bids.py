#!/usr/bin/env python3
"""An old bid mustn't slow down a later round, unless its bidder needs it then.

Everyone ranks every job in the first round, and ten years of weekly rounds follow. That should take
about as long as the long bids and the later rounds take apart.
"""
import datetime
import json
import os
import subprocess

CREW, WEEKS = 1000, 520
EVERY_JOB = [f"j{j}" for j in range(CREW)]


def date(week):
    return str(datetime.date(2016, 1, 4) + datetime.timedelta(weeks=week))


def cpu_seconds(first_bid, later_rounds, leave=()):
    records = {
        "today": date(WEEKS),
        "paid_through": date(-1),
        "workers": [
            {
                "id": f"w{w}",
                "seniority_date": date(w - CREW),
                "qualifications": [{"route": "main", "first_day": date(0)}],
                "held": [] if leave else [{"assignment": f"j{w}", "first_day": date(0)}],
                "leave": leave,
            }
            for w in range(CREW)
        ],
        "assignments": [{"id": job, "routes": ["main"]} for job in EVERY_JOB],
        "rounds": [{"date": date(0), "bids": {f"w{w}": first_bid(w) for w in range(CREW)}}]
        + later_rounds,
    }
    start = os.times().children_user
    command = [os.environ["PROGRAM"]]
    subprocess.run(command, input=json.dumps(records), text=True, check=True, capture_output=True)
    return os.times().children_user - start


def bump(week):
    """The senior takes the most junior worker's job, who falls back on the one that this frees.

    The posting counts only because the job has a real holder.
    """
    job = EVERY_JOB[-(week % 2)]
    return {"posted": [job], "bids": {"w0": [job]}}


KINDS_OF_ROUND = {
    "empty": lambda _: {},
    "general": lambda _: {"is_general": True},
    "a bid that fails": lambda _: {"bids": {"w0": EVERY_JOB[1:]}},
    "a bump": bump,
}

long_bids_alone = cpu_seconds(lambda _: EVERY_JOB, [])
for kind, contents in KINDS_OF_ROUND.items():
    rounds = [{"date": date(week), **contents(week)} for week in range(1, WEEKS)]
    apart = long_bids_alone + cpu_seconds(lambda w: [EVERY_JOB[w], "j0"], rounds)
    together = cpu_seconds(lambda _: EVERY_JOB, rounds)
    assert together < 5 * apart, f"{kind}: {together:.2f} s together, and {apart:.2f} s apart"

# Someone on extended leave is displaced in every round, but can't use their bid until they're back.
rounds = [{"date": date(week)} for week in range(1, WEEKS)]
leave = [{"first_day": date(1), "is_extended": True}]
apart = long_bids_alone + cpu_seconds(lambda w: [EVERY_JOB[w], "j0"], rounds, leave)
together = cpu_seconds(lambda _: EVERY_JOB, rounds, leave)
assert together < 5 * apart, f"on leave: {together:.2f} s together, and {apart:.2f} s apart"
