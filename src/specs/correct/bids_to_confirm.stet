// The rule on bids to confirm, in terms of just the records and the report.

part of rebid

// The worker came to the round still holding `from`, which they didn't really hold the day before.
// They filed a bid that leaves it out, and ended the round with `to`.
spec fn needs_confirming(
  found: Finding,
  given: Records,
  round: records.Round,
  from: Text,
  to: Text,
) -> Bool {
  day = round.date.day_number()
  should_hold(found, day - 1, from)
    and may_work(given, found.worker, from, day)
    and not really_held(given, found.worker, from, day - 1)
    and (round.bids.get(found.worker) is some(bid) and not bid.has(from))
    and should_hold(found, day, to)
    and to != from
}

// Every such bid is listed once, in order of date and then seniority, and no other is.
spec fn are_bids_to_confirm_listed(
  entries: [BidToConfirm],
  findings: [Finding],
  given: Records,
) -> Bool {
  opaque
  (every round in given.rounds, found in findings, from: Text, to: Text {
    if needs_confirming(found, given, round, from, to) {
      any entry in entries {
        entry.date == round.date
          and entry.worker == found.worker
          and entry.from == from
          and entry.to == to
      }
    }
  })
    and (every entry in entries {
      any round in given.rounds, found in findings {
        entry.date == round.date
          and entry.worker == found.worker
          and needs_confirming(found, given, round, entry.from, entry.to)
      }
    })
    and every a in 0..entries.size, b in a + 1..entries.size {
      entries[a].date < entries[b].date
        or (entries[a].date == entries[b].date
          and any i in 0..findings.size, j in i + 1..findings.size {
            findings[i].worker == entries[a].worker and findings[j].worker == entries[b].worker
          })
    }
}
