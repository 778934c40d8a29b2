# rebid

Replays a train crew depot's job bidding after a seniority date is corrected. SPEC.md has the brief, and NOTES.md the rules.
