# rebid

Train crews bid for their regular jobs in order of seniority, so one wrong hiring date can put a whole chain of people in the wrong jobs. Once the date is corrected, rebid replays the depot's past rounds of bidding. It reports who should have held what, the pay that each person lost and the moves that put everyone right today. It's a library, with a small command that drives it.

## Running it
Build the command from this folder:

    stet build src/rebid/main.stet -o tmp/rebid

Then give it a depot's records as JSON. In [examples/depot.json](examples/depot.json), Ada was hired in 2009, but the depot had her down for 2019. So the Express went to Ben, who is really her junior. The spare board is where people work when they have no regular job.

    $ tmp/rebid examples/depot.json
    Who should have held what
    Worker  From        To          Should have held  Held
    Ada     2026-01-05  2026-01-18  Express           Local
    Ada     2026-01-19  2026-02-04  Express           Yard
    Ben     2026-01-05  2026-02-04  Freight           Express
    Cruz    2026-01-05  2026-01-18  Local             Freight
    Cruz    2026-01-19  2026-02-04  (spare board)     Freight
    Dee     2026-01-19  2026-02-04  Yard              (spare board)

    Pay periods with a misplacement
    Worker  From        To               Due      Paid      Owed
    Ada     2026-01-05  2026-01-18  3,400.00  2,800.00    600.00
    Ada     2026-01-19  2026-02-01  3,450.00  2,300.00  1,150.00
    Ben     2026-01-05  2026-01-18  3,000.00  3,400.00      0.00
    Ben     2026-01-19  2026-02-01  3,050.00  3,450.00      0.00
    Cruz    2026-01-05  2026-01-18  2,800.00  3,000.00      0.00
    Cruz    2026-01-19  2026-02-01  1,900.00  3,050.00      0.00
    Dee     2026-01-19  2026-02-01  2,300.00  1,900.00    400.00

    Back pay through 2026-02-01
    Worker       Owed
    Ada      1,750.00
    Dee        400.00
    (total)  2,150.00

    Moves to make together on 2026-02-04
    Worker  From           To
    Ada     Yard           Express
    Ben     Express        Freight
    Cruz    Freight        (spare board)
    Dee     (spare board)  Yard

To correct your own depot:
1. Write out [its records](#the-records), and read [the limits](#limits).
2. Run them with the old date first. If they're complete, and the depot bids by [the rules below](#how-it-decides), nobody will be misplaced.
3. Run them with the corrected date.

With no file, the command reads standard input. `--all` also lists the days on which people held the right job. `--json` prints the whole report as JSON, with null for the spare board or extended leave. The command exits with 1 if the records are refused, 2 for a wrong option or an unreadable file, and 3 if output was lost.

### If the moves leave a job empty
The report then names someone from the spare board to stand in. In [examples/stand_in.json](examples/stand_in.json), Ann moves off B, and nobody moves to it.

    $ tmp/rebid examples/stand_in.json | tail -n 3
    Stand-ins until the next round
    Assignment  Stand-in
    B           Di

The JSON always has `stand_ins`, which is a list of `assignment` and `worker`.

### If a bid needs confirming
People filed their bids from the jobs that they really had. In [examples/bid_to_confirm.json](examples/bid_to_confirm.json), Ann should have won A, but was left spare, and so she bid for B a week later. The replay takes that bid as it was filed, and moves her from A to B.

    $ tmp/rebid examples/bid_to_confirm.json | tail -n 3
    Bids to confirm
    Round       Worker  From  To
    2026-01-12  Ann     A     B

Only Ann can say whether she'd have given up A for B, and her job and back pay depend on it. Ask the worker, add the job to their bid where they'd have ranked it, and rerun. The JSON always has `bids_to_confirm`, which is a list of `date`, `worker`, `from` and `to`.

## Using the library
To use it in another project, run `stet add DIR depot/rebid` there, where DIR is this folder, and write `import depot/rebid`. Every type that a caller needs is named in [rebid.stet](rebid.stet).

`rebid.correct(records)` takes [Records](src/records.stet), and returns a [Report](src/report.stet) or fails with a [Problem](src/problem.stet). It reads no file and no clock. [examples/swap.stet](examples/swap.stet) is a whole program that calls it.

## The records
Dates look like `2026-01-05`, ranges include both ends, and amounts have at most two decimal places. A field marked ? may be left out. A job is called an assignment in the records.

| Field | What it has |
|-|-|
| `today` | The day of the moves |
| `paid_through` | The end of the last closed pay period, where back pay stops |
| `routes`? | The name of every route. One may go unused, or be listed twice |
| `workers` | `id`, the corrected `seniority_date`, `first_day`? and `last_day`? at the depot, `starts_displaced`? if they came to the first round with the right to bump, and the four lists below |
| … `qualifications`? | `route`, `first_day`, `last_day`? |
| … `held`? | What they really held: `assignment`, `first_day`, `last_day`?. Go back to the day before the first round, or the start of its pay period if that's earlier. On any other day they were on the spare board, or on extended leave |
| … `pay`? | What they were really paid for each pay period: `first_day`, `last_day`, `amount`. Leave out any benefit that doesn't depend on the job |
| … `leave`? | In any order: `first_day`, `last_day`? if it has ended, `percent_paid`?, a whole number from 0 to 100 that's 0 if left out, and `is_extended`? if they gave up their job |
| `assignments` | `id`, the `routes` that it needs, `first_day`?, `last_day`? if it was abolished, and `earnings`?, as periods like those of `pay`. Each is what the job paid, or would have paid if it stood vacant, on the days of that period when it ran, and not a rate for a full period |
| `spare_board_earnings`? | What someone with no assignment earned, as periods |
| `rounds` | The `date` that its awards took effect, `bids`? from each worker's id to their ranked assignments, `posted`? assignments that were up for bid even if held, `is_general`? if they all were, and `is_bump`? if it's only someone's bump |

A misspelled route would cost someone their job, so an unknown one is refused. If `routes` lists any, each route in a qualification or an assignment has to be among them. Otherwise each has to be both needed by some assignment and in some worker's qualifications, whatever their dates. Names match exactly. Without the list, a misspelling that's made on both sides can get through.

A forgotten qualification would cost someone their job too. So the records are refused if someone really held a job that needs a route for which they have no qualification at all. One with any dates will do, even future ones.

Pay and earnings are needed only for the pay periods in which someone was misplaced. A day of leave at 0% needs no earnings. If any other of those figures is missing, the records are refused.

## How it decides
- **A round.** Workers choose in seniority order, among the jobs that they're qualified for. Of two with the same date, the one listed first is senior. Anyone may take a job that's vacant, or posted and held by a junior. A job that's given up is offered by seniority in the same round. Someone who gets nothing from their bid keeps their job, unless it's taken.
- **Posting.** A job in `posted` counts as posted only if someone really held it on the day before the round, and may still hold it on the round's day. So a bulletin's vacancies can be copied in. `is_general` posts every job.
- **Bumping.** A worker is displaced when a senior takes their job, or when it's abolished, they lose a qualification for it or they give it up for extended leave. They may then take any junior's job that they bid for, which displaces the junior in turn. If they filed no bid, they ask for their own job back, and then fall back on their latest bid. The right to bump lasts for one round, though a marked bump or extended leave can put that off, as the next two rules say. Someone who gets nothing goes to the spare board, and needs a new bid to leave it.
- **A bump between bulletins** has to be entered as a round of its own, marked `is_bump`. Nobody falls back on an earlier bid in it, and someone who comes to it displaced and files no bid takes no job. A displaced worker who filed no bid, and ends it with no job, keeps the right to bump for the next round, and the job that they lost still counts as their own. Otherwise it's like any round. If it isn't marked, it uses up the right to bump for everyone who isn't on extended leave.
- **Extended leave** is unpaid, and the worker holds no job and can win none. Their job is vacant from its first day, so the real holding has to end before then. They aren't misplaced on those days, which the history marks with `is_on_extended_leave`, and `--all` shows as "(on leave)". They come back to the spare board. Any right to bump waits for their first round back, and the job that they last lost in the replay still counts as their own.
- **Ordinary leave** changes only the pay. The worker holds, bids, is bumped and moves as usual.
- **Passing through.** A worker passes through a job if they take it from its holder, and end the round with a better one. The round is then settled as if their choices had ended at the job that they end with, so that the bump costs nobody anything. That result counts only if they still get that job or a better one, and so does everyone whose choices were already cut short. Otherwise the bump was needed, and it stands, with all that follows from it. The holder may then bump in turn, even if their own job ends up empty, or may lose it to someone who couldn't have taken it from them. Each worker is tried once in a round, the most senior first.
- **Back pay.** For each pay period in which someone was misplaced, they're owed what they should have earned less what they were paid, and never less than nothing. Pay periods are never set against each other.
- **Pay on leave.** A day of leave is due its `percent_paid` of what would otherwise be due, in the rightful job or on the spare board. The period's total is rounded down once. Leave a benefit that doesn't depend on the job out of `pay`, such as a flat sickness benefit, or it will be counted against what they're owed. Each pay period in the report has its `leave_days`, and the text has a column for them if there are any.
- **Stand-ins.** Each job that someone really holds today, and that nobody holds once the moves are made, is listed in the order of `assignments`. Its stand-in holds it from straight after the moves until the next round. They have to be at the depot today, on neither kind of leave, on the spare board after the moves, and qualified for the job today. If there's nobody, `worker` is null and the text shows "(nobody)", which isn't an error.
- **Choosing the stand-ins.** They cover as many jobs as possible. First, job by job, each present holder who meets those conditions stays on. Then each remaining job, in order, gets the most junior who does and is still left. At each step, anyone is passed over if choosing them would mean that fewer jobs can be covered in the end.
- **Standing in is no part of the replay.** It changes no history, back pay or move, so a stand-in's move to the spare board is still listed. If later records have those days in `held`, they count as misplaced.
- **Bids to confirm.** A bid is listed if the worker comes to the round still holding a job in the replay, didn't really hold it the day before, leaves it out of the bid, and ends the round with another job. They're in order of date, and then seniority. Listing one changes nothing else.

[NOTES.md](NOTES.md) has the finer rules.

## Limits
- **The replay knows little of what came before its first round.** Someone who held no job the day before it has no right to bump unless you set `starts_displaced`. That's so even if `held` shows that they had just lost one, or given it up for extended leave. An earlier bid can be fallen back on only if its round is replayed too.
- **Overtime offsets a loss in the same pay period,** since there's one figure for a period's pay.
- **Everyone's pay periods have to close by `paid_through`.** If workers are paid on different calendars, choose a day on which all of their periods end.
- **An empty bid counts as filed, and wipes out the one before.** It also uses up a right to bump in a marked round. So don't write `[]` for someone who didn't bid.
- **Someone who is simply spare doesn't fall back on an old bid.** Only a displaced worker does, so a junior can get a job that a spare senior once asked for.
- **A job that really stood vacant can't be reposted against its rightful holder,** except in a general round.
- **The moves can give a job to someone on ordinary leave.** It then has a holder, so it gets no stand-in.
- **Confirming bids can bring up new ones,** so rerun until none is listed. Four trial depots took from 2 to 11 reruns.
- **Busy rounds are slow in a very large depot,** since a round is run again for each worker who passes through a job. With a fifth of the jobs posted each week and everyone listing 20, ten years for 1,000 workers take 20 to 30 seconds, and one year for 5,000 takes about 70. Ten quiet years for 1,000 take about a second.

## What's proved and what's tested
These are proved of each report that `rebid.correct` returns, against the Records that it was given. The claims are at the top of [that function](rebid.stet), and their terms are in [src/specs](src/specs).

The proofs take the records as true and complete. If a holding, a bid or `starts_displaced` is left out, the report can be wrong with no warning.

**The records**
- Every route that they name is known, by the rule above.
- Whoever really held a job has a qualification, with some dates, for each of its routes.

**Who should have held what**
- Every worker is listed once, in order of the corrected dates, with ties as they were listed. That order is what "senior" means below.
- A worker's history has each day from the first round to today that they were at the depot, just once, with the replay's job and the one that they really held.
- In the replay, nobody holds two assignments on one day, and no assignment has two holders.
- In the replay, a worker holds an assignment only on days when it's running, and they're at the depot and qualified on all of its routes.
- The history marks just the days of extended leave as such, and has no job on them, rightful or real.
- A job counts as posted, here and below, just when the rule above says so.
- If a bidder could hold a job and ranked it above what they get, it goes to a senior. That goes by their whole bid, even if their choices were cut short. There's one exception: if the bidder wasn't displaced, an unposted job can stay with its junior holder, or go to another junior who bumps that holder.
- Someone who comes to a round with a job that they may still hold keeps it, unless they get one that they bid for or it goes to a senior.
- A worker is displaced during a round only if a senior wanted their job and had the right to take it. That means that the senior was displaced too, or that the job was posted and they ranked it above their own. The senior may still end the round with a better job.
- A worker is always displaced if their job ends up with a senior, and either it was posted or that senior was displaced.
- A displaced worker who files no bid falls back on their latest one, ranked below their own job. Nobody else's old bid is used, and nobody's is in a round marked `is_bump`.
- In a marked round, someone who comes displaced and files no bid takes no job. Nobody loses the right to bump in it without filing a bid or getting a job, and the job that they lost still counts as their own.
- A worker keeps the job that they're awarded until the next round. If there's a day before then when they may not hold it, they lose it, and come to that round displaced.
- Extended leave never uses up a right to bump. The right waits for the worker's first round back, and the job that they lost still counts as their own. Someone who was simply spare comes back spare.
- The first round starts from what was really held the day before. Someone who held no job that day has the right to bump only if `starts_displaced` is set, even if the records show that they had just lost one.

**Moves**
- Whoever is in the wrong place today moves once, from there to the right one, and nobody else moves.

**Stand-ins**
- Every job that the moves leave empty is listed once, in the order of `assignments`, and no other is.
- A stand-in has just one job. Today they're qualified for it, at the depot and on neither kind of leave, and they're spare after the moves.
- No other choice of stand-ins that meets those conditions covers more jobs. So a job gets nobody only if everyone who could take it stands in on another.
- Present holders come first, job by job, and then the most junior for each remaining job. Someone is passed over at a step only if no choice that has them, and all the earlier steps, covers as many jobs.

**Bids to confirm**
- Every bid that meets the rule above is listed once, in order of date and then seniority, and no other is.

**Back pay**
- The report lists each of a worker's pay periods that has a misplaced day, once, and no other. Each has what was really paid, and the number of days of leave. Together they include every misplaced day through `paid_through`.
- What was due for a period is the sum of its days at the depot, rounded down once. A day is due what the rightful job or the spare board earned that day, and a day of leave is due its percentage of that.
- A job's earnings for a period are spread evenly over the days when it ran. No figure that a day needs is missing, and a day at 0% needs none.
- What's owed for a period is exactly what was due less what was paid, and never less than nothing. So extra pay on some of its days counts against a loss on others, but never against another period.
- A worker's back pay is the sum of those, and the total is the sum for all workers.

**Where the proofs stop.** They say nothing about a call that's refused or that panics, and they don't fix every detail of a report. These are only tested:
- That sound records are accepted, and that a missing figure is refused only if it's needed, with the right name and day. Random depots check that against a day-by-day model, which also checks every figure, stand-in and bid to confirm of the report. It finds the stand-ins by trying every choice. They have both kinds of leave and marked rounds, and their real holdings come from a replay in the wrong order, or from no rule at all.
- That records which contradict themselves are refused, with the right message. That's tested by examples.
- That a stretch of history ends only where something changes, so that ordinary leave splits none.
- That no records cause a panic. Indexes and a few assumptions, such as that a round starts with one holder for each job, are checked at run time. Each round is proved to end, but the search for stand-ins isn't.
- That a choice that's passed through costs nobody anything, unless the bump was needed. Examples check that, and so do crowded random rounds, both against the model and against the same round without that choice. The rule covers only a job that's taken from its holder. Listing a vacant job, and ending with a better one, can still cost someone else theirs.
- Which outcome a round has otherwise, if more than one meets the rules above. For example, only tests check that two people can't simply trade unposted jobs. They can if one of them moves to a vacant job on the way.

Of the command, it's proved only that it exits with 3 just when a write of the report or the help fails. Reading JSON, the rest of the command and its text and JSON output are tested by examples.

**Speed is only tested.** These scripts in [test](test) run the built command on depots of 1,000 workers:

| Script | What it runs |
|-|-|
| large_depot.py | Ten years of weekly rounds, in which no job changes hands after the first. That's 54 MB of records |
| large_leave.py | Ten years in which everyone has nearly 300 entries of leave |
| old_bids.py | Ten years after a round of long bids, which mustn't slow the later rounds |
| many_pass_through.py | A round in which 250 people pass through a job, with every job in every bid |
| many_stand_ins.py | Moves that leave 1,000 jobs empty, with few people qualified for each |
| scarce_stand_ins.py | Stand-ins for which 500 people are passed over on each of 500 jobs |

There are three other scripts. as_package.py adds the library to a new project, lost_output.py checks the exit code when output is lost, and readme.py runs the command's examples on this page.

To run every proof and test, use `stet prove --thorough` and then `stet test --thorough --scripts`.
