# Reviews
Each review describes the program as it was then. Gaps 5, 11, 12 and 17 have since been closed, and so has the "Coast" example in 9. The bid in gap 2 still stands, but is listed to confirm. The others are open.

## 2027-01-09, at f90954a
**No bug found.** The gaps below all follow the written rules, but could hurt someone.

### What was tried
- 30,000 random depots through the built command, against a separate day-by-day model in Python. They had ties, both kinds of leave, lapsed qualifications, abolished jobs, people who join or leave, unsorted lists and missing figures. Every history, amount, move, stand-in and refusal agreed, and so did the text, which was compared for a tenth of the seeds.
- Odd JSON: repeated fields and bidders, nulls, misspelled fields, exponents, fractions of a cent, the largest amounts, bad dates, years 0000 and 9999, a byte order mark, UTF-16, and ids with control or wide characters. Each was read rightly or refused.
- A file that's empty, cut short, doubled or reached through a link, the report piped back in, and output that's full or closed.
- Depots of 1,000 to 5,000 workers with up to 520 rounds, and each script in test/.

### Gaps for the owner to decide
Workers are given most senior first, and a job that nobody holds is vacant. "The example" is examples/depot.json. None of these gives a warning.

1. **A choice that's never awarded can still cost someone their job, if that choice was vacant.** C is posted. Ann holds A, and bids B, E. Bo holds B, and bids E, C. Cy holds C, and bids D. Di holds D. Ann gets B and Bo gets E, but Cy goes to D, Di is spare and C stands empty. If Ann bids only B, she and Bo get the same jobs, and Cy and Di keep theirs. Taking a vacant job isn't passing through, so Bo's bump counts as needed. This is the harm that the ticket on passing through set out to stop. It's rare: a search of 500,000 small random rounds in the model found 16.
2. **A real bid can take away a rightful job, and its back pay.** In the example, post the Yard on 01-19, and have Ada bid only for it, as she might when her real job is abolished. The replay moves her off the Express, so she's owed 600.00 and not 1,750.00, and isn't moved back. Cruz stands in on the Express.
3. **A right to bump from just before the first round is lost without `starts_displaced`,** even if the records show it. Ann's job B is abolished after 01-02, and she really bumps Bo from A in the first round, on 01-05. The report sends her to the spare board, and gives A back to Bo. If B lasts through 01-04, nobody is misplaced. The same goes for a job that was given up for extended leave, which is the only case that README.md warns of in bold.
4. **Extra pay on rightful days is taken out of a loss in the same period.** In the example, Dee earns 400.00 of overtime on the Yard before 01-19. She's still owed 400.00 for her days on the spare board. If her four weeks are one pay period of 4,600.00, she's owed nothing.
5. **A job can get "(nobody)" when every job could have been covered.** E and then B are left empty. Cy and Di are spare, and only Di is qualified for B. E gets Di and B gets nobody, while Cy stays idle. This goes with the open question in NOTES.md.
6. **A stand-in is judged by today alone, and later counts as misplaced.** In examples/stand_in.json, give Di extended leave from tomorrow. She's still named for B, though Cy is free. Or leave her at work, carry out the report, and run it two days later. She's then misplaced, and is both moved off B and named to stand in on it.
7. **A bump that turns out to be needless stands.** A is posted. Ann is spare, and bids D, C, A. Bo holds A, and bids B, E. Cy is displaced, and bids A, D. Di holds B. Ed holds C, and bids F. Flo holds D. Ann gets C, and Di ends up spare because Ann listed A. The owner has already chosen this.
8. **Two people can trade unposted jobs by listing a vacant one.** Ann holds A and bids B, and Bo holds B and bids A, so neither moves. If Ann bids B and then the vacant V, they swap, and V stays empty.
9. **Some slips in the records are accepted.** In the example, with no `routes`, write "Coast" in both Ada's qualification and the Freight. She's owed 750.00 and not 1,750.00. Or leave out Ben's holding before the first round, and he's sent to the spare board and not the Freight.
10. **Rounds with many posted jobs are slow in a very large depot,** as each worker who passes through a job reruns the round. With random bids and a fifth of the jobs posted each week, these were single runs:

    | Workers | Rounds | Bids in each | Time | With every job posted |
    |-|-|-|-|-|
    | 1,000 | 520 | everyone lists 20 jobs | 31 s | 5 s |
    | 1,000 | 520 | 30% list 100 jobs, of 5 routes each | 80 s | 8 s |
    | 5,000 | 52 | everyone lists 20 jobs | 71 s | 2 s |

## 2027-01-09, at 76ec56b
**No bug found.** This review looked where the one above didn't. Its ten gaps are still open, and there are eight more below.

### What was tried
- 9,000 random depots with one wrong date, checked with no model. With the old date, or with the report's jobs as the real ones, nobody was misplaced. An earlier `today` gave the same history and pay up to that day. None of these changed any history, pay or move: shuffling the lists, repeating choices, bidding for jobs that can't be held, adding seniors who are away, posting every job in place of `is_general`, splitting holdings, qualifications and leave, and giving earnings by the day.
- The library from another project, on 300 depots: calling it twice, matching on a Problem, and saving and reading back the Records and the Report. A report from before there were leave and stand-ins was read too.
- The command on a folder, a pipe that stalls for 70 s, closed input, odd file names and options, a million nested brackets, and a limit on the size of its output file. Ids that are empty or look like "(total)" are printed as they are.
- Speed, in single runs. A round in which 1,000 workers rank every job much alike took under 1 s. For 300 workers, ten years of daily rounds took 0.4 s, and ten years of weekly rounds with ten routes renewed each month took 3.5 s, or 13 s if they were renewed each week.

### More gaps for the owner to decide
These follow the written rules. Workers are given most senior first, dates are in 2026, and nothing is posted unless it says so. Only the last gives a warning. README.md's advice to run the old date doesn't catch 11, 14 or 15.

11. **Copying a bulletin's vacancies into `posted` can take away a rightful job.** On 01-05 Zed files no bid, and Ann and Bo bid for the vacant A, which wrongly goes to Bo. He leaves after 01-11, so A is on the bulletin of 01-12, and Zed wins it. If that round has `"posted": ["A"]`, Ann should have held A only through 01-11, and there's no move. Without it, she keeps A and is moved to it today. Nothing says to leave out a job that was up for bid only because it was vacant.
12. **Entering one person's bump as a round uses up everyone else's right to bump.** NOTES.md says to enter it that way. Ann's and Bo's jobs are abolished after the round of 01-05. Ann bumps Di from B on 01-07, and Bo bumps Cy from C on 01-12, each in a round with just that bid. No date is wrong, but the report sends Bo to the spare board and gives C back to Cy. Without the round of 01-07, Bo keeps C. A chain fails too: if Ann bumps Bo on 01-05, and he bumps Cy on 01-07, his bump is undone.
13. **An empty bid isn't the same as no bid, and it wipes out the one before.** Ann bids A, B on 01-05, and wins A, which is abolished after 01-11. With no bid on 01-12, she falls back and takes B from Bo. With `"Ann": []` in that round, or in one on 01-08, she's sent to the spare board. An export could easily write `[]` for everyone who didn't bid.
14. **Someone who had no reason to bid is left spare while a junior gets a job that they'd asked for.** On 01-05 Ann bids A, and Bo bids A, B, though B doesn't start until 01-12. A wrongly goes to Bo, so he doesn't bid on 01-12, when Cy wins B. The report sends Bo to the spare board, and Cy keeps B. Bo's old bid isn't used, as he's spare in the replay and not displaced.
15. **The moves can take the crew off a train for someone who is off sick.** In the example, give Ada ordinary leave from 02-02, with no last day. Ben is moved off the Express, and Ada to it. It has a holder, so no stand-in is named, though Cruz is spare and qualified.
16. **A bid from before the first round can't be fallen back on.** In 13, with no bid on 01-12, start the records at that round, as one would if the error began then. Ann is sent to the spare board. There's no field for an earlier bid, so the only remedy is to replay more rounds.
17. **A qualification that's left out is accepted, even if the worker really held a job that needs it.** In the example, delete Ada's qualification, with `"routes": ["coast"]`. She really held the Local, which needs that route. She's owed nothing and not 1,750.00, and is moved to the spare board.
18. **Workers who are paid on different calendars can't all be paid up to date.** In the example, give Dee one pay period for all of January, and leave out any period that ends after `paid_through`. With `paid_through` on 02-01 the records are refused for Dee's pay, and on 01-31 for Ada's. They're accepted on 01-18, when Ada is owed only 600.00.
