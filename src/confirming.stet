// Finds the bids that cost someone a rightful job, and that they filed without really holding it.

import ./bidding { Job, Worker }
import ./days { Timeline }
import ./depot { Depot }
import ./replay

// `round` is a position in the depot's rounds.
pub data BidToConfirm { round: Size, worker: Worker, from: Job, to: Job }

// The worker came to the round still holding `from`, which they didn't really hold the day before.
// They filed a bid that leaves it out, and ended the round with `to`.
pub spec fn needs_confirming(depot: Depot, careers: [Timeline<Job>], entry: BidToConfirm) -> Bool {
  round = depot.rounds.get(entry.round) else return false
  member = depot.crew.get(entry.worker) else return false
  career = careers.get(entry.worker) else return false
  career.has(round.day - 1, entry.from)
    and replay.may_hold(depot, entry.worker, entry.from, round.day)
    and not member.held.has(round.day - 1, entry.from)
    and (round.bids.get(entry.worker) is some(bid) and not bid.has(entry.from))
    and career.has(round.day, entry.to)
    and entry.to != entry.from
}

// These are just the bids to confirm that come before this round and worker, once each and in
// order.
pub spec fn lists_bids_to_confirm(
  depot: Depot,
  careers: [Timeline<Job>],
  entries: [BidToConfirm],
  round: Int,
  worker: Int,
) -> Bool {
  (every entry: BidToConfirm {
    entries.has(entry)
      == (needs_confirming(depot, careers, entry) and (entry.round, entry.worker) < (round, worker))
  })
    and every a in 0..entries.size, b in a + 1..entries.size {
      (entries[a].round, entries[a].worker) < (entries[b].round, entries[b].worker)
    }
}

// Returns them in order of date, and then seniority.
pub fn bids_to_confirm(depot: Depot, careers: [Timeline<Job>]) -> List<BidToConfirm> {
  require careers.size == depot.crew.size
  claim lists_bids_to_confirm(depot, careers, result, depot.rounds.size, 0)

  var found = List<BidToConfirm>()
  for at, round in depot.rounds {
    for worker, career in careers {
      invariant lists_bids_to_confirm(depot, careers, found, at, worker)

      bid = round.bids.get(worker) else continue
      from = career.at(round.day - 1) else continue
      to = career.at(round.day) else continue
      if to != from
          and not bid.has(from)
          and depot.crew[worker].held.at(round.day - 1) != from
          and replay.may_hold_on(depot, worker, from, round.day) {
        found.push(BidToConfirm { round: at, worker, from, to })
      }
    }
  }

  found
}
