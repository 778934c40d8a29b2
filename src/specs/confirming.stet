// Which bids need confirming, and what it means to list them.

part of confirming

// The worker came to the round still holding `from`, which they didn't really hold the day before.
// They filed a bid that leaves it out, and ended the round with `to`.
pub spec fn needs_confirming(depot: Depot, careers: [Timeline<Job>], entry: BidToConfirm) -> Bool {
  round = depot.rounds.get(entry.round) else return false
  member = depot.crew.get(entry.worker) else return false
  career = careers.get(entry.worker) else return false
  career.has(round.day - 1, entry.from)
    and replay.may_hold(depot, entry.worker, entry.from, round.day)
    and not member.held.has(round.day - 1, entry.from)
    and (round.bids.get(entry.worker) is some(bid) and not bid.has(entry.from))
    and career.has(round.day, entry.to)
    and entry.to != entry.from
}

// These are just the bids to confirm that come before this round and worker, once each and in
// order.
pub spec fn lists_bids_to_confirm(
  depot: Depot,
  careers: [Timeline<Job>],
  entries: [BidToConfirm],
  round: Int,
  worker: Int,
) -> Bool {
  (every entry: BidToConfirm {
    entries.has(entry)
      == (needs_confirming(depot, careers, entry) and (entry.round, entry.worker) < (round, worker))
  })
    and every a in 0..entries.size, b in a + 1..entries.size {
      (entries[a].round, entries[a].worker) < (entries[b].round, entries[b].worker)
    }
}
