// The rules in NOTES.md, in terms of just the records and the report.

part of rebid

pub spec fn should_hold(found: Finding, day: Int, assignment: Text) -> Bool {
  any stretch in found.history {
    includes(stretch, day) and stretch.should_have_held == assignment
  }
}

pub spec fn lists_everyone_by_seniority(findings: [Finding], given: Records) -> Bool {
  ids = findings.map(found => found.worker)
  depot.are_unique(ids) and depot.are_in_seniority_order(ids, given.workers)
}

// Nobody has two assignments on one day, and no assignment has two holders.
pub spec fn is_nothing_held_twice(findings: [Finding]) -> Bool {
  opaque
  every a in 0..findings.size, b in 0..findings.size, day: Int, one: Text, other: Text {
    if should_hold(findings[a], day, one) and should_hold(findings[b], day, other) {
      (a == b) == (one == other)
    }
  }
}

// On this day the worker is at the depot and qualified on every route, and the assignment is
// running.
pub spec fn may_work(given: Records, worker_id: Text, job_id: Text, day: Int) -> Bool {
  any worker in given.workers, assignment in given.assignments {
    worker.id == worker_id
      and assignment.id == job_id
      and depot.is_within(day, worker.first_day, worker.last_day)
      and depot.is_within(day, assignment.first_day, assignment.last_day)
      and every route in assignment.routes { depot.is_qualified(worker.qualifications, route, day) }
  }
}

pub spec fn is_everyone_qualified(findings: [Finding], given: Records) -> Bool {
  opaque
  every found in findings, day: Int, id: Text {
    if should_hold(found, day, id) { may_work(given, found.worker, id, day) }
  }
}

// Whoever is in the wrong place today moves once, from there to the right one. Nobody else moves.
pub spec fn do_moves_put_all_right(moves: [Move], findings: [Finding], today: Int) -> Bool {
  opaque
  depot.are_unique(moves.map(move => move.worker))
    and (every move in moves {
      move.from != move.to and any found in findings, stretch in found.history {
        is_move_for(move, found, stretch, today)
      }
    })
    and every found in findings, stretch in found.history {
      if includes(stretch, today) and stretch.held != stretch.should_have_held {
        any move in moves { is_move_for(move, found, stretch, today) }
      }
    }
}

pub spec fn is_move_for(move: Move, found: Finding, stretch: Stretch, today: Int) -> Bool {
  move.worker == found.worker
    and includes(stretch, today)
    and move.from == stretch.held
    and move.to == stretch.should_have_held
}
