# Reviews

## 2027-01-09, at f90954a
**No bug found.** The gaps below all follow the written rules, but could hurt someone.

### What was tried
- 30,000 random depots through the built command, against a separate day-by-day model in Python. They had ties, both kinds of leave, lapsed qualifications, abolished jobs, people who join or leave, unsorted lists and missing figures. Every history, amount, move, stand-in and refusal agreed, and so did the text, which was compared for a tenth of the seeds.
- Odd JSON: repeated fields and bidders, nulls, misspelled fields, exponents, fractions of a cent, the largest amounts, bad dates, years 0000 and 9999, a byte order mark, UTF-16, and ids with control or wide characters. Each was read rightly or refused.
- A file that's empty, cut short, doubled or reached through a link, the report piped back in, and output that's full or closed.
- Depots of 1,000 to 5,000 workers with up to 520 rounds, and each script in test/.

### Gaps for the owner to decide
Workers are given most senior first, and a job that nobody holds is vacant. "The example" is examples/depot.json. None of these gives a warning.

1. **A choice that's never awarded can still cost someone their job, if that choice was vacant.** C is posted. Ann holds A, and bids B, E. Bo holds B, and bids E, C. Cy holds C, and bids D. Di holds D. Ann gets B and Bo gets E, but Cy goes to D, Di is spare and C stands empty. If Ann bids only B, she and Bo get the same jobs, and Cy and Di keep theirs. Taking a vacant job isn't passing through, so Bo's bump counts as needed. This is the harm that the ticket on passing through set out to stop. It's rare: a search of 500,000 small random rounds in the model found 16.
2. **A real bid can take away a rightful job, and its back pay.** In the example, post the Yard on 01-19, and have Ada bid only for it, as she might when her real job is abolished. The replay moves her off the Express, so she's owed 600.00 and not 1,750.00, and isn't moved back. Cruz stands in on the Express.
3. **A right to bump from just before the first round is lost without `starts_displaced`,** even if the records show it. Ann's job B is abolished after 01-02, and she really bumps Bo from A in the first round, on 01-05. The report sends her to the spare board, and gives A back to Bo. If B lasts through 01-04, nobody is misplaced. The same goes for a job that was given up for extended leave, which is the only case that README.md warns of in bold.
4. **Extra pay on rightful days is taken out of a loss in the same period.** In the example, Dee earns 400.00 of overtime on the Yard before 01-19. She's still owed 400.00 for her days on the spare board. If her four weeks are one pay period of 4,600.00, she's owed nothing.
5. **A job can get "(nobody)" when every job could have been covered.** E and then B are left empty. Cy and Di are spare, and only Di is qualified for B. E gets Di and B gets nobody, while Cy stays idle. This goes with the open question in NOTES.md.
6. **A stand-in is judged by today alone, and later counts as misplaced.** In examples/stand_in.json, give Di extended leave from tomorrow. She's still named for B, though Cy is free. Or leave her at work, carry out the report, and run it two days later. She's then misplaced, and is both moved off B and named to stand in on it.
7. **A bump that turns out to be needless stands.** A is posted. Ann is spare, and bids D, C, A. Bo holds A, and bids B, E. Cy is displaced, and bids A, D. Di holds B. Ed holds C, and bids F. Flo holds D. Ann gets C, and Di ends up spare because Ann listed A. The owner has already chosen this.
8. **Two people can trade unposted jobs by listing a vacant one.** Ann holds A and bids B, and Bo holds B and bids A, so neither moves. If Ann bids B and then the vacant V, they swap, and V stays empty.
9. **Some slips in the records are accepted.** In the example, with no `routes`, write "Coast" in both Ada's qualification and the Freight. She's owed 750.00 and not 1,750.00. Or leave out Ben's holding before the first round, and he's sent to the spare board and not the Freight.
10. **Rounds with many posted jobs are slow in a very large depot,** as each worker who passes through a job reruns the round. With random bids and a fifth of the jobs posted each week, these were single runs:

    | Workers | Rounds | Bids in each | Time | With every job posted |
    |-|-|-|-|-|
    | 1,000 | 520 | everyone lists 20 jobs | 31 s | 5 s |
    | 1,000 | 520 | 30% list 100 jobs, of 5 routes each | 80 s | 8 s |
    | 5,000 | 52 | everyone lists 20 jobs | 71 s | 2 s |
