// The rules on jobs and moves in NOTES.md, in terms of just the records and the report.

part of rebid

spec fn should_hold(found: Finding, day: Int, assignment: Text) -> Bool {
  any stretch in found.history {
    includes(stretch, day) and stretch.should_have_held == assignment
  }
}

spec fn lists_everyone_by_seniority(findings: [Finding], given: Records) -> Bool {
  ids = findings.map(found => found.worker)
  depot.are_unique(ids) and depot.are_in_seniority_order(ids, given.workers)
}

// Nobody has two assignments on one day, and no assignment has two holders.
spec fn is_nothing_held_twice(findings: [Finding]) -> Bool {
  opaque
  every a in 0..findings.size, b in 0..findings.size, day: Int, one: Text, other: Text {
    if should_hold(findings[a], day, one) and should_hold(findings[b], day, other) {
      (a == b) == (one == other)
    }
  }
}

// On this day the worker is at the depot, not on extended leave and qualified on every route, and
// the assignment is running.
spec fn may_work(given: Records, worker_id: Text, job_id: Text, day: Int) -> Bool {
  any worker in given.workers, assignment in given.assignments {
    worker.id == worker_id
      and assignment.id == job_id
      and depot.is_within(day, worker.first_day, worker.last_day)
      and depot.is_within(day, assignment.first_day, assignment.last_day)
      and not depot.is_on_extended_leave(worker.leave, day)
      and every route in assignment.routes { depot.is_qualified(worker.qualifications, route, day) }
  }
}

spec fn is_everyone_qualified(findings: [Finding], given: Records) -> Bool {
  opaque
  every found in findings, day: Int, id: Text {
    if should_hold(found, day, id) { may_work(given, found.worker, id, day) }
  }
}

// The history shows just the days of extended leave as such, with no job on either side. So nobody
// is misplaced on one, or moved.
spec fn is_nobody_placed_on_leave(findings: [Finding], given: Records) -> Bool {
  opaque
  every found in findings, stretch in found.history, day: Int {
    if includes(stretch, day) {
      stretch.is_on_extended_leave == is_away(given, found.worker, day)
        and if stretch.is_on_extended_leave {
          stretch.should_have_held is none and stretch.held is none
        }
    }
  }
}

// On this day the worker is on extended leave from the depot.
spec fn is_away(given: Records, worker_id: Text, day: Int) -> Bool {
  any worker in given.workers {
    worker.id == worker_id
      and depot.is_within(day, worker.first_day, worker.last_day)
      and depot.is_on_extended_leave(worker.leave, day)
  }
}

spec fn is_every_round_fair(findings: [Finding], given: Records) -> Bool {
  opaque
  every round in given.rounds, worker in 0..findings.size {
    is_bid_honored(findings, given, round, worker) and is_job_safe(findings, given, round, worker)
  }
}

// A bidder gets each job that they may hold, or one that they ranked above it, unless it goes to a
// senior, or it was a junior's and wasn't posted and the bidder had no right to bump.
spec fn is_bid_honored(
  findings: [Finding],
  given: Records,
  round: records.Round,
  worker: Int,
) -> Bool {
  found = findings.get(worker) else return false
  bid = round.bids.get(found.worker) else return true
  day = round.date.day_number()
  every rank, id in bid {
    if may_work(given, found.worker, id, day) {
      (any better in 0..=rank { should_hold(found, day, bid[better]) })
        or any holder in 0..findings.size {
          should_hold(findings[holder], day, id)
            and (holder < worker
              or ((any incumbent in holder..findings.size {
                came_with(findings[incumbent], given, round, id)
              })
                and not is_posted(given, round, id)
                and not has_unused_right(found, given, round)))
        }
    }
  }
}

// The round is general. Or it lists the job, and someone who really held it the day before may
// still hold it.
spec fn is_posted(given: Records, round: records.Round, id: Text) -> Bool {
  day = round.date.day_number()
  round.is_general
    or (round.posted.has(id) and any worker in given.workers {
      really_held(given, worker.id, id, day - 1) and may_work(given, worker.id, id, day)
    })
}

// Someone who comes to a round with a job that they may still hold keeps it, unless they get one
// that they bid for or it goes to a senior.
spec fn is_job_safe(
  findings: [Finding],
  given: Records,
  round: records.Round,
  worker: Int,
) -> Bool {
  found = findings.get(worker) else return false
  day = round.date.day_number()
  every id: Text {
    if came_with(found, given, round, id) and may_work(given, found.worker, id, day) {
      (any holder in 0..=worker { should_hold(findings[holder], day, id) })
        or (round.bids.get(found.worker) is some(bid)
          and any wanted in bid { should_hold(found, day, wanted) })
    }
  }
}

// The worker was displaced on some day, and has sat out any round that there was from then until
// this one.
spec fn has_unused_right(found: Finding, given: Records, round: records.Round) -> Bool {
  opaque
  any since: Day {
    since <= round.date.day_number()
      and is_displaced_on(found, given, since)
      and every other in given.rounds {
        if since <= other.date.day_number() < round.date.day_number() {
          sits_out(given, found.worker, other)
        }
      }
  }
}

// The worker is on extended leave, or files no bid in a round that's marked as a bump.
spec fn sits_out(given: Records, worker_id: Text, round: records.Round) -> Bool {
  is_away(given, worker_id, round.date.day_number())
    or (round.is_bump and not round.bids.has(worker_id))
}

// The worker had a job the day before and has lost it, or starts out displaced.
spec fn is_displaced_on(found: Finding, given: Records, day: Int) -> Bool {
  (any own: Text {
    should_hold(found, day - 1, own) and has_lost(found, given, own, day)
  })
    or (is_first_rounds_day(given, day)
      and ((any own: Text {
        really_held(given, found.worker, own, day - 1) and has_lost(found, given, own, day)
      })
        or ((any worker in given.workers { worker.id == found.worker and worker.starts_displaced })
          and every own: Text { not really_held(given, found.worker, own, day - 1) })))
}

// The worker may no longer hold their own job, or is left with none.
spec fn has_lost(found: Finding, given: Records, own: Text, day: Int) -> Bool {
  not may_work(given, found.worker, own, day) or every id: Text { not should_hold(found, day, id) }
}

spec fn is_first_rounds_day(given: Records, day: Int) -> Bool {
  (any round in given.rounds { round.date.day_number() == day })
    and every round in given.rounds { round.date.day_number() >= day }
}

// The worker had the job on the day before the round: really if it's the first round, and otherwise
// in the report.
spec fn came_with(found: Finding, given: Records, round: records.Round, id: Text) -> Bool {
  eve = round.date.day_number() - 1
  if every other in given.rounds { other.date.day_number() > eve } {
    really_held(given, found.worker, id, eve)
  } else {
    should_hold(found, eve, id)
  }
}

spec fn really_held(given: Records, worker_id: Text, job_id: Text, day: Int) -> Bool {
  any worker in given.workers, assignment in given.assignments {
    worker.id == worker_id
      and assignment.id == job_id
      and depot.is_within(day, worker.first_day, worker.last_day)
      and depot.is_within(day, assignment.first_day, assignment.last_day)
      and any holding in worker.held {
        holding.assignment == job_id and depot.is_within(day, holding.first_day, holding.last_day)
      }
  }
}

// Whoever is in the wrong place today moves once, from there to the right one. Nobody else moves.
spec fn do_moves_put_all_right(moves: [Move], findings: [Finding], today: Int) -> Bool {
  opaque
  depot.are_unique(moves.map(move => move.worker))
    and (every move in moves {
      move.from != move.to and any found in findings, stretch in found.history {
        is_move_for(move, found, stretch, today)
      }
    })
    and every found in findings, stretch in found.history {
      if includes(stretch, today) and stretch.held != stretch.should_have_held {
        any move in moves { is_move_for(move, found, stretch, today) }
      }
    }
}

spec fn is_move_for(move: Move, found: Finding, stretch: Stretch, today: Int) -> Bool {
  move.worker == found.worker
    and includes(stretch, today)
    and move.from == stretch.held
    and move.to == stretch.should_have_held
}
