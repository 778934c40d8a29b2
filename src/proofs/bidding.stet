// What stays true while a round is being settled.

part of bidding

// Each job names its holder, and each holder their job.
spec fn are_holders(holders: [Worker?], standings: [Standing]) -> Bool {
  (every worker in 0..standings.size {
    if standings[worker].job() is some(job) { job < holders.size and holders[job] == worker }
  })
    and every job in 0..holders.size {
      if holders[job] is some(worker) { worker < standings.size and standings[worker].job() == job }
    }
}

spec fn is_cut_off(cuts: Cuts, worker: Worker, place: Int) -> Bool {
  cuts.get(worker) is some(last) and place > last
}

// Each job has its bidders, the most senior first. So far, those are everyone who has had a turn,
// and the next worker for their first few places. A choice can be left out if it's cut off, or no
// better than what they have.
spec fn are_bidders(
  lists: [List<Bidder>],
  standings: [Standing],
  cuts: Cuts,
  turns: Int,
  places: Int,
) -> Bool {
  (every job, bidders in lists {
    (every bidder in bidders {
      (bidder.worker, bidder.place) < (turns, places)
        and bidder.worker < standings.size
        and standings[bidder.worker].choices.get(bidder.place) == job
    })
      and every a in 0..bidders.size, b in a..bidders.size {
        bidders[a].worker <= bidders[b].worker
      }
  })
    and every worker, standing in standings, place, job in standing.choices {
      if (worker, place) < (turns, places)
          and place < standing.place
          and not is_cut_off(cuts, worker, place) {
        job < lists.size
          and any bidder in lists[job] { bidder.worker == worker and bidder.place == place }
      }
    }
}

// Everyone who has lost a job is displaced, and was displaced by a senior with the right to do it.
// Those who are still waiting for a turn have gained nothing yet.
spec fn Board.follows_from(self, before: [Standing], is_posted: [Bool], turns: Int) -> Bool {
  @standings.size == before.size
    and @holders.size == is_posted.size
    and every worker in 0..before.size {
      spec now = @standings[worker]
      spec was = before[worker]
      (if worker >= turns or not now.is_displaced { now.choices == was.choices })
        and (if was.is_displaced or now.place > was.place { now.is_displaced })
        and (if worker >= turns { now.place == was.place or now.place == now.choices.size })
        and if now.is_displaced and not was.is_displaced {
          was.job() is some(job) and job < is_posted.size and any senior in 0..worker {
            senior < turns and had_right_to(job, before[senior], @standings[senior], is_posted[job])
          }
        }
    }
}

// A senior who had the right to a junior's job, and has nothing better, has displaced them.
spec fn Board.has_bumped(
  self,
  before: [Standing],
  is_posted: [Bool],
  cuts: Cuts,
  turns: Int,
) -> Bool {
  @standings.size == before.size
    and every worker in 0..before.size, senior in 0..min(worker, turns) {
      spec now = @standings[senior]
      every place, job in now.choices {
        if place <= now.place
            and not is_cut_off(cuts, senior, place)
            and before[worker].job() == job
            and (is_posted.get(job) == true or now.is_displaced) {
          @standings[worker].is_displaced
        }
      }
    }
}

// Whoever has had a turn can do no better, except by taking the vacancy that is on offer.
spec fn Board.is_fair(
  self,
  incumbents: [Worker?],
  is_posted: [Bool],
  cuts: Cuts,
  turns: Int,
  vacancy: Job?,
) -> Bool {
  turns <= @standings.size and every worker in 0..turns, place in 0..@standings[worker].place {
    spec job = @standings[worker].choices[place]
    vacancy == job
      or is_cut_off(cuts, worker, place)
      or @is_out_of_reach(worker, job, incumbents, is_posted)
  }
}

spec fn Board.is_out_of_reach(
  self,
  worker: Int,
  job: Int,
  incumbents: [Worker?],
  is_posted: [Bool],
) -> Bool {
  if not 0 <= worker < @standings.size { return false }
  holder = (@holders.get(job) else none) else return false
  if holder <= worker { return true }
  if @standings[worker].is_displaced or is_posted.get(job) != false { return false }
  incumbent = (incumbents.get(job) else none) else return false
  holder <= incumbent < @standings.size
    and (holder == incumbent
      or (@standings[holder].is_displaced and @standings[incumbent].is_displaced))
}
