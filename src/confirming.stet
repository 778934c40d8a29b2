// Finds the bids that cost someone a rightful job, and that they filed without really holding it.

import ./bidding { Job, Worker }
import ./days { Timeline }
import ./depot { Depot }
import ./replay

// `round` is a position in the depot's rounds.
pub data Doubt { round: Size, worker: Worker, from: Job, to: Job }

// The worker came to the round still holding `from`, which they didn't really hold the day before.
// They filed a bid that leaves it out, and ended the round with `to`.
pub spec fn is_real(depot: Depot, careers: [Timeline<Job>], doubt: Doubt) -> Bool {
  round = depot.rounds.get(doubt.round) else return false
  member = depot.crew.get(doubt.worker) else return false
  career = careers.get(doubt.worker) else return false
  career.has(round.day - 1, doubt.from)
    and replay.may_hold(depot, doubt.worker, doubt.from, round.day)
    and not member.held.has(round.day - 1, doubt.from)
    and (round.bids.get(doubt.worker) is some(bid) and not bid.has(doubt.from))
    and career.has(round.day, doubt.to)
    and doubt.to != doubt.from
}

// These are just the real doubts that come before this round and worker, once each and in order.
pub spec fn are_listed(
  depot: Depot,
  careers: [Timeline<Job>],
  doubts: [Doubt],
  round: Int,
  worker: Int,
) -> Bool {
  (every doubt: Doubt {
    doubts.has(doubt)
      == (is_real(depot, careers, doubt) and (doubt.round, doubt.worker) < (round, worker))
  })
    and every a in 0..doubts.size, b in a + 1..doubts.size {
      (doubts[a].round, doubts[a].worker) < (doubts[b].round, doubts[b].worker)
    }
}

// Returns them in order of date, and then seniority.
pub fn doubts(depot: Depot, careers: [Timeline<Job>]) -> List<Doubt> {
  require careers.size == depot.crew.size
  claim are_listed(depot, careers, result, depot.rounds.size, 0)

  var found = List<Doubt>()
  for at, round in depot.rounds {
    for worker, career in careers {
      invariant are_listed(depot, careers, found, at, worker)

      bid = round.bids.get(worker) else continue
      from = career.at(round.day - 1) else continue
      to = career.at(round.day) else continue
      if to != from
          and not bid.has(from)
          and depot.crew[worker].held.at(round.day - 1) != from
          and replay.may_hold_on(depot, worker, from, round.day) {
        found.push(Doubt { round: at, worker, from, to })
      }
    }
  }

  found
}
