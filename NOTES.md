# Notes

## Open questions for the owner
SPEC.md is a brief, and a depot's agreement may settle these differently. Each gives what the program does today.

1. **Who is "eligible" for a job?** A qualified worker is eligible for one that's vacant or posted, or that falls vacant during the round. Only a displaced worker is also eligible for a job that a junior holds. So a junior can keep an unposted job, or bump into one, though a senior who wasn't displaced listed it. In a general round every job is posted, and seniority alone decides.
2. **What does someone want who is displaced in the replay, but filed no bid for that round?** Their latest earlier bid is used. Bids that were filed are taken at face value, though a worker with the right job might have bid differently.
3. **Is an overpaid period set against an underpaid one?** No, since that would charge the worker for the error. Each pay period is settled alone. Days within one period do offset each other, as there's one figure for its pay.
4. **Is unpaid leave deducted?** No. In a period where someone was misplaced, they're owed the right assignment's earnings less their actual pay. In any other period they're owed nothing, whatever they were paid.

## Rules that must always hold
1. Nobody holds two assignments at once, and no assignment has two holders.
2. Nobody holds an assignment on a day when they weren't qualified for it.
3. No junior worker keeps a job that an eligible senior preferred in that round.
4. Nobody is put out of a job in a round except by a senior who has the right to take it.
5. Nobody is charged for earning more through the error, even by a deduction from their back pay.
6. Whoever was misplaced gets all the pay that they lost. A missing figure is refused, and never taken as zero.
7. After today's moves, everyone holds what they should.
