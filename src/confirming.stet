// Finds the bids that cost someone a rightful job, and that they filed without really holding it.

part specs/confirming

import ./bidding { Job, Worker }
import ./days { Timeline }
import ./depot { Depot }
import ./replay

// The bid moved the worker `from` a rightful job `to` another. `round` is a position in the depot's
// rounds.
pub data BidToConfirm { round: Size, worker: Worker, from: Job, to: Job }

// Returns the bids to confirm, in order of date, and then seniority.
pub fn bids_to_confirm(depot: Depot, careers: [Timeline<Job>]) -> List<BidToConfirm> {
  require careers.size == depot.crew.size
  claim lists_bids_to_confirm(depot, careers, result, depot.rounds.size, 0)

  var found = List<BidToConfirm>()
  for at, round in depot.rounds {
    for worker, career in careers {
      invariant lists_bids_to_confirm(depot, careers, found, at, worker)

      bid = round.bids.get(worker) else continue
      from = career.at(round.day - 1) else continue
      to = career.at(round.day) else continue
      if to != from
          and not bid.has(from)
          and depot.crew[worker].held.at(round.day - 1) != from
          and replay.may_hold_on(depot, worker, from, round.day) {
        found.push(BidToConfirm { round: at, worker, from, to })
      }
    }
  }

  found
}
