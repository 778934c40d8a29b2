#!/usr/bin/env python3
"""Runs ten years of weekly rounds for 1,000 people who all take leave, and whose answer is known.

Everyone should have had their own job, which pays 100 a day, but was left on the spare board. In
each fortnight they have a day at 55%. In every tenth, they also have extended leave over its second
round, and so are back in their job at the start of the next fortnight.
"""
import datetime
import json
import os
import subprocess

CREW, FORTNIGHTS = 1000, 260


def date(days):
    return str(datetime.date(2016, 1, 4) + datetime.timedelta(days))


def days(fortnight, first, last, **more):
    return {"first_day": date(14 * fortnight + first), "last_day": date(14 * fortnight + last), **more}


def periods(amount):
    return [days(n, 0, 13, amount=amount) for n in range(FORTNIGHTS)]


absences = range(0, FORTNIGHTS, 10)
leave = [days(n, 2, 2, percent_paid=55) for n in range(FORTNIGHTS)]
leave += [days(n, 6, 10, is_extended=True) for n in absences]
records = {
    "today": date(14 * FORTNIGHTS - 1),
    "paid_through": date(14 * FORTNIGHTS - 1),
    "workers": [
        {"id": f"w{w}", "seniority_date": date(w - 5000), "pay": periods(700), "leave": leave}
        for w in range(CREW)
    ],
    "assignments": [{"id": f"j{j}", "routes": [], "earnings": periods(1400)} for j in range(CREW)],
    "spare_board_earnings": periods(700),
    "rounds": [{"date": date(0), "bids": {f"w{w}": [f"j{w}"] for w in range(CREW)}}]
    + [{"date": date(7 * week)} for week in range(1, 2 * FORTNIGHTS)],
}
command = [os.environ["PROGRAM"], "--json"]
ran = subprocess.run(command, input=json.dumps(records), check=True, stdout=subprocess.PIPE, text=True)
report = json.loads(ran.stdout)

# With extended leave, a fortnight has five full days in the job, and three on the spare board at 50.
expected = [(6, 705) if n in absences else (1, 1355) for n in range(FORTNIGHTS)]
for worker in report["workers"]:
    assert [(period["leave_days"], period["due"]) for period in worker["pay_periods"]] == expected
    assert sum(stretch["is_on_extended_leave"] for stretch in worker["history"]) == len(absences)
assert report["total_back_pay"] == CREW * sum(due - 700 for _, due in expected)
assert report["moves"] == [{"worker": f"w{w}", "from": None, "to": f"j{w}"} for w in range(CREW)]
