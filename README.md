# rebid

Replays a train crew depot's job bidding after a seniority date is corrected. It reports who should have held what, the pay that each person lost, and the moves needed today. It's a library, with a small command that drives it.

## The command

    stet build
    tmp/main examples/depot.json

In that example Ada was hired in 2009, but the depot had her down for 2019. The report, which is in [examples/depot.txt](examples/depot.txt), ends:

    Back pay through 2026-02-01
    Worker       Owed
    Ada      1,750.00
    Dee        400.00
    (total)  2,150.00

    Moves to make together on 2026-02-04
    Worker  From           To
    Ada     Yard           Express
    Ben     Express        Freight
    Cruz    Freight        (spare board)
    Dee     (spare board)  Yard

With no file it reads standard input. `--all` also lists the days on which people held the right job, and `--json` prints the whole report as JSON, with null for the spare board. It exits with 1 if the records are refused, 2 for a wrong option or an unreadable file, and 3 if output was lost.

Before you trust a correction, run the same records with the old date. If they're complete, and the depot bids by the rules below, nobody will be misplaced.

## The library
`rebid.correct(records)` takes [Records](src/records.stet), and returns a [Report](src/report.stet) or fails with a [Problem](src/problem.stet). It reads no file and no clock. [examples/swap.stet](examples/swap.stet) is a whole program that calls it.

## The records
Dates look like `2026-01-05`, ranges include both ends, and amounts have at most two decimal places. A field marked ? may be left out.

| Field | What it has |
|-|-|
| `today` | The day of the moves |
| `paid_through` | The end of the last closed pay period, where back pay stops |
| `workers` | `id`, the corrected `seniority_date`, `first_day`? and `last_day`? at the depot, `starts_displaced`? if they came to the first round with the right to bump, and the three lists below |
| … `qualifications`? | `route`, `first_day`, `last_day`? |
| … `held`? | What they really held: `assignment`, `first_day`, `last_day`?. Go back to the day before the first round, or the start of its pay period if that's earlier. On any other day they were on the spare board |
| … `pay`? | What they were really paid for each pay period: `first_day`, `last_day`, `amount` |
| `assignments` | `id`, the `routes` that it needs, `first_day`?, `last_day`? if it was abolished, and `earnings`?, as periods like those of `pay` |
| `spare_board_earnings`? | What someone with no assignment earned, as periods |
| `rounds` | The `date` that its awards took effect, `bids`? from each worker's id to their ranked assignments, `posted`? assignments that were up for bid even if held, and `is_general`? if they all were |

Pay and earnings are needed only for the pay periods in which someone was misplaced. If one of those figures is missing, the records are refused.

## How it decides
- **A round.** Workers choose in seniority order, among the jobs that they're qualified for. Anyone may take a job that's vacant, or posted and held by a junior. A job that's given up is offered by seniority in the same round. Someone who gets nothing from their bid keeps their job, unless it's taken.
- **Bumping.** A worker is displaced when a senior takes their job, it's abolished, or they lose a qualification for it. They may then take any junior's job that they bid for, which displaces the junior in turn.
- **Back pay.** For each pay period in which someone was misplaced, they're owed what they should have earned less what they were paid, and never less than nothing.

[NOTES.md](NOTES.md) has the finer rules, and the questions that a depot's agreement might answer differently.

## What's proved and what's tested
Proved, for any records that the library accepts and returns a report for:
- In the replay, nobody has two assignments on one day, and no assignment has two holders.
- Nobody has an assignment on a day when they weren't qualified on all of its routes, weren't at the depot, or it wasn't running.
- In each round, a bidder gets each job that they could hold, or one that they ranked higher, unless it goes to a senior, or it was held and not posted and they weren't displaced. A worker is displaced during a round only if a senior wanted their job, and the job was posted or that senior was displaced too. Every round ends.
- Today's moves take just those whose real place differs from the replay's, from the one to the other.
- Every misplaced day through `paid_through` is in a pay period that's settled. What's owed for one is exactly its shortfall, or nothing if there's none, and a worker's back pay is the sum of those.

Only tested, by examples and against a day-by-day model on random depots:
- Reading and checking the records, including the sort by seniority.
- What carries from one round to the next: who holds what and for how long, who is displaced, and earlier bids.
- Finding the misplaced days, working out what a period should have paid, and putting ids and dates in the report.

The command and its output are tested by examples. A script runs it on ten years of weekly rounds for 1,000 workers, which is 54 MB of records and takes about a second.
