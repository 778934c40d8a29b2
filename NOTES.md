# Notes

## Rules that must always hold
1. Nobody holds two assignments at once, even as a stand-in, and no assignment has two holders.
2. Nobody holds an assignment on a day when they weren't qualified for it, even as a stand-in.
3. No junior worker keeps a job that an eligible senior preferred in that round, judged by the senior's whole bid.
4. Nobody is put out of a job in a round except by a senior who has the right to take it.
5. Nobody is charged for earning more through the error, even by a deduction from their back pay.
6. Whoever was misplaced gets all the pay that they lost. A missing figure that it depends on is refused, and never taken as zero.
7. After today's moves, everyone holds what they should. Standing in is a step after that.
8. A choice that a worker passes through costs nobody anything, unless the bump was needed, as README.md defines those.
9. No report is made from records with an unknown route, or in which someone held a job with no qualification at all for one of its routes.
10. Nobody holds a job on a day of extended leave, and the leave never uses up their right to bump.
11. A day of leave is due exactly its percentage, and never makes anyone owe money.
12. Every job that the moves leave empty is listed once in `stand_ins`, and no other is.
13. Standing in changes no history, back pay or move.
14. Every bid to confirm is listed once, and listing it changes nothing else.
15. In a round marked `is_bump`, nobody loses the right to bump without filing a bid or getting a job.
16. A stand-in is qualified for the job today, and no other choice of stand-ins covers more jobs.

## Other rules
- Of two workers with the same seniority date, the one listed first is senior. The date only sets the order, and doesn't say when someone joined the depot.
- A qualified worker is eligible for a job that's vacant or posted, or that falls vacant during the round. Only a displaced worker may take an unposted job from its holder. So a junior can keep an unposted job, or bump into one, though a senior who wasn't displaced listed it.
- A job in `posted` still counts if its real holder moves to another job or to the spare board on the round's day, or is on ordinary leave. It doesn't if they've left, lost a qualification for it or begun extended leave.
- A bump that a displaced worker keeps wins even if the holder was leaving anyway, so the job isn't offered to a senior who bid for it.
- A displaced worker who filed no bid for the round falls back on their latest one, unless the round is marked `is_bump`. A bid that was filed in a marked round can be the latest. Bids that were filed are taken at face value, so one that leaves out a worker's rightful job can move them from it to a worse one.
- A bid is listed to confirm even if a senior takes the worker's job in that round, so long as they end it with another. An earlier bid that's fallen back on is never listed.
- The replay starts from what was really held on the day before the first round. Anyone who may not hold that job on the round's day starts out displaced. `starts_displaced` counts only for someone who held no job on the eve of the first round.
- Someone who gave up a job for extended leave before the replay begins needs `starts_displaced`. Without it they come back spare, even if `held` shows a job that ended the day before their leave. With it they may bump, but that job isn't their own, so they need a bid that lists it.
- Jobs are awarded only in rounds, so a bump between two bulletins has to be entered as a round of its own, marked `is_bump`. Two rounds can't share a date, and none can be after today.
- Someone who loses a job between rounds is on the spare board until the next one, even if they requalify first. Qualifications that touch or overlap count as one.
- The right to bump lasts for one round, the first that the worker doesn't sit out, by being on extended leave or by filing no bid in a marked round. A bid that's filed on extended leave doesn't use it up, even in a marked round. Someone who gets nothing goes to the spare board, and needs a new bid to leave it.
- Extended leave costs a worker their job even if it's over before the next round. They're on the spare board until that round, and their own job in it is the one that they last lost in the replay. Someone who was simply spare comes back spare.
- A bid that's filed on extended leave wins nothing then, but can be the latest one that's fallen back on.
- A worker's own job ranks just below their bid, unless the bid lists it. An earlier bid that's used for a displaced worker ranks below their own job.
- Each worker is tried once in a round. So a bump that was needed when it was tried stands, even if a later cut makes it needless, and nobody is tried again for passing through one of the choices that were left to them.
- Of the workers who pass through a job, the most senior who hasn't been tried is tried next, going by the latest result that counted. Someone who was cut short earlier has to get the job that they were cut at or a better one, even if they had done better in between.
- A worker whose choices are cut short above their own job holds it until they leave it or it's taken, and can't go back to it.
- An earlier bid that's fallen back on is cut short like any other. A cut lasts for one round, so a later one falls back on the whole bid.
- A choice that the bidder may not hold on the round's day is passed over, and one that's listed twice counts where it first appears.
- A present holder who is passed over for their own job, or isn't qualified for it today, can still stand in on another.
- A stand-in is chosen by today's facts alone, as the next round's date isn't known. Like any holder, they lose the job early if it's abolished, or they leave, lose a qualification or begin extended leave. The report names no successor.
- A job that the moves leave empty is listed even if today is its last day. One that nobody really holds today isn't, even if it's running.
- A report that was saved before there were stand-ins, or bids to confirm, reads as having none.
- Pay periods are never set against each other. Days within one period do offset each other, as there's one figure for its pay.
- In a period where someone wasn't misplaced, they're owed nothing, whatever they were paid. They can be misplaced on ordinary leave, even if it's unpaid, but never on extended leave.
- A day of leave is due its percentage of that day's share of the earnings, even before the first round. Fractions of a cent are added up over the pay period, and its total is rounded down once.
- A day at 0% needs no earnings figure, but a period with a misplaced day always needs its pay.
- A period's earnings are spread evenly over its calendar days, leaving out any before the job was created or after it was abolished. A period with no other days is ignored. The running total is rounded down, so the shares add up to the cent. For exact figures on a job with rest days, give shorter periods.
- Someone who has left the depot is still owed their back pay. Days before they joined or after they left earn nothing.
- A real holding with no last day ends when the worker leaves or the job is abolished. Real holdings that overlap, or fall outside those dates, are refused.
- Leave counts only on days when the worker is at the depot. But leave that runs backward, shares a day with other leave, or is both extended and paid is refused wherever its days fall.
- A real holding that includes a day of extended leave is refused, even if the holding has no last day and the leave begins after today.
- Every entry of `held` needs its qualifications, even one from before the replay or after today. Only the first that lacks one is named, and an unknown route is reported ahead of it.
- An unknown worker, assignment or JSON field, a repeated id, a negative amount, a percentage with a decimal point (even 60.0), overlapping periods and a pay period that ends after `paid_through` are all refused.
