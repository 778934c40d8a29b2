# Notes

## Rules that must always hold
1. Nobody holds two assignments at once, even as a stand-in, and no assignment has two holders.
2. Nobody holds an assignment, even as a stand-in, on a day when they aren't qualified for it or are on extended leave.
3. No junior worker keeps a job that an eligible senior preferred in that round, judged by the senior's whole bid.
4. Nobody is put out of a job in a round except by a senior who has the right to take it.
5. A choice that a worker passes through costs nobody anything, unless the bump was needed, as README.md defines those.
6. A right to bump is never used up by extended leave, nor by a round marked `is_bump` in which the worker files no bid and gets no job.
7. Nobody is charged for earning more through the error, or for leave, even by a deduction from their back pay.
8. Whoever was misplaced gets all the pay that they lost, and a day of leave is due exactly its percentage. A missing figure that the pay depends on is refused, and never taken as zero.
9. After today's moves, everyone holds what they should. Standing in is a step after that, and changes no history, back pay or move.
10. Every job that the moves leave empty is listed once in `stand_ins`, and no other is. No other choice of stand-ins covers more of them.
11. Every bid to confirm is listed once, and listing it changes nothing else.
12. No report is made from records with an unknown route, or in which someone held a job with no qualification at all for one of its routes.

## Other rules
These are the ones that neither SPEC.md nor README.md gives.

### Rounds
- A seniority date only sets the order, and doesn't say when someone joined the depot.
- A qualified worker is eligible for a job that's vacant, posted or falls vacant during the round, and for any junior's job if they're displaced. So a junior can keep an unposted job, or bump into one, though a senior who wasn't displaced listed it. A bump that the worker keeps wins even if the holder was leaving anyway.
- A job in `posted` still counts if its real holder moves to another job or to the spare board on the round's day, or is on ordinary leave.
- A worker's own job ranks just below their bid, unless the bid lists it.
- A choice that the bidder may not hold on the round's day is passed over, and one that's listed twice counts where it first appears.
- Jobs are awarded only in rounds. Someone who loses a job between two is on the spare board until the next, even if they requalify or come back from extended leave first.
- Qualifications that touch or overlap count as one.

### The right to bump
- Anyone who really held a job on the eve of the first round, and may not hold it on the round's day, starts out displaced. `starts_displaced` counts only for someone who held no job on that eve. It gives them no job of their own, so they need a bid that lists the one that they lost.
- A bid that's filed on extended leave wins nothing, and doesn't use up the right to bump, even in a marked round.
- The latest bid, which a displaced worker falls back on, can be one that was filed in a marked round or on extended leave.

### Passing through
- The next worker to be tried is the most senior untried one who passes through a job in the latest result that counted. Someone who was cut short earlier has to get the job that they were cut at or a better one, even if they had done better in between.
- A bump that was needed when it was tried stands, even if a later cut makes it needless. Nobody is tried again for passing through one of the choices that were left to them.
- A worker whose choices are cut short above their own job holds it until they leave it or it's taken, and can't go back to it.
- An earlier bid that's fallen back on is cut short like any other. A cut lasts for one round, so a later one falls back on the whole bid.

### Back pay
- In a period where someone wasn't misplaced, they're owed nothing, whatever they were paid. They can be misplaced on ordinary leave, even if it's unpaid.
- A period with a misplaced day needs its pay, even if all of its days are at 0%.
- Leave counts only on days when the worker is at the depot, including those of a pay period that come before the first round.
- A period's earnings are spread over its calendar days, and it's ignored if the job ran on none of them. The running total is rounded down, so the shares add up to the cent. For exact figures on a job with rest days, give shorter periods.
- Someone who has left the depot is still owed their back pay. Days before they joined or after they left earn nothing.

### Stand-ins and bids to confirm
- A job that the moves leave empty is listed even if today is its last day.
- A present holder who is passed over for their own job, or isn't qualified for it today, can still stand in on another.
- A stand-in is chosen by today's facts alone, as the next round's date isn't known. Like any holder, they lose the job early if it's abolished, or they leave, lose a qualification or begin extended leave. The report names no successor.
- A bid is listed to confirm even if a senior takes the worker's job in that round, so long as they end it with another. An earlier bid that's fallen back on is never listed.
- A saved report that has no `stand_ins` or `bids_to_confirm` reads as having none.

### Refusals
- Two rounds can't share a date, and none can be after today.
- A real holding with no last day ends when the worker leaves or the job is abolished. Real holdings that overlap, or fall outside those dates, are refused.
- A real holding that includes a day of extended leave is refused, even if the holding has no last day and the leave begins after today.
- Leave that runs backward, shares a day with other leave, or is both extended and paid is refused, even if its days fall outside the worker's time at the depot.
- Every entry of `held` needs its qualifications, even one from before the replay or after today. Only the first that lacks one is named, and an unknown route is reported ahead of it.
- An unknown worker, assignment or JSON field, a repeated id, a negative amount, a percentage with a decimal point (even 60.0), overlapping periods and a pay period that ends after `paid_through` are all refused.
