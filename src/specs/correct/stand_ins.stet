// The rules on stand-ins, in terms of just the records and the report.

part of rebid

// Someone really holds the job today, and nobody does after the moves.
spec fn is_left_empty(findings: [Finding], given: Records, id: Text) -> Bool {
  today = given.today.day_number()
  (any worker in given.workers { really_held(given, worker.id, id, today) })
    and every found in findings { not should_hold(found, today, id) }
}

// Every job that the moves leave empty is listed once, in the order of the records, and no other
// is.
spec fn are_empty_jobs_listed(entries: [StandIn], findings: [Finding], given: Records) -> Bool {
  opaque
  (every id: Text {
    is_left_empty(findings, given, id) == any entry in entries { entry.assignment == id }
  })
    and every a in 0..entries.size, b in a + 1..entries.size {
      entries[a].assignment != entries[b].assignment
        and any i in 0..given.assignments.size, j in i + 1..given.assignments.size {
          given.assignments[i].id == entries[a].assignment
            and given.assignments[j].id == entries[b].assignment
        }
    }
}

// The worker is at the depot today, on neither kind of leave, and has no job after the moves.
spec fn is_spare_today(found: Finding, given: Records) -> Bool {
  today = given.today.day_number()
  (any worker in given.workers {
    worker.id == found.worker
      and depot.is_within(today, worker.first_day, worker.last_day)
      and every leave in worker.leave {
        not depot.is_within(today, leave.first_day, leave.last_day)
      }
  }) and every id: Text { not should_hold(found, today, id) }
}

spec fn could_stand_in(found: Finding, given: Records, id: Text) -> Bool {
  is_spare_today(found, given) and may_work(given, found.worker, id, given.today.day_number())
}

// Whatever the order of choosing, nobody is given a second job, one that they aren't qualified for
// or one while they're away. And no job goes without while someone who could take it is idle.
spec fn are_stand_ins_harmless(entries: [StandIn], findings: [Finding], given: Records) -> Bool {
  opaque
  (every a in 0..entries.size, b in a + 1..entries.size {
    entries[a].worker is none or entries[a].worker != entries[b].worker
  })
    and (every entry in entries {
      entry.worker is none or any found in findings {
        entry.worker == found.worker and could_stand_in(found, given, entry.assignment)
      }
    })
    and every entry in entries, found in findings {
      if entry.worker is none and could_stand_in(found, given, entry.assignment) {
        any other in entries { other.worker == found.worker }
      }
    }
}

// For each entry, this has nobody or the rank of someone who could stand in. Nobody is in it twice.
spec fn is_choice(ranks: [Size?], entries: [StandIn], findings: [Finding], given: Records) -> Bool {
  ranks.size == entries.size
    and (every at, entry in entries {
      if ranks[at] is some(rank) {
        rank < findings.size and could_stand_in(findings[rank], given, entry.assignment)
      }
    })
    and every a in 0..ranks.size, b in a + 1..ranks.size {
      ranks[a] is none or ranks[a] != ranks[b]
    }
}

// No other choice of stand-ins covers more jobs.
spec fn do_stand_ins_cover_most(entries: [StandIn], findings: [Finding], given: Records) -> Bool {
  opaque
  every other: List<Size?> {
    if is_choice(other, entries, findings, given) {
      other.count(rank => rank is not none) <= entries.count(entry => entry.worker is not none)
    }
  }
}

spec fn could_stay_on(found: Finding, given: Records, id: Text) -> Bool {
  could_stand_in(found, given, id)
    and really_held(given, found.worker, id, given.today.day_number())
}

// The other choice has the entry's stand-in, if it has one.
spec fn shares(other: [Size?], entries: [StandIn], findings: [Finding], at: Int) -> Bool {
  0 <= at < other.size and other.size == entries.size and every rank, found in findings {
    if entries[at].worker == found.worker { other[at] == rank }
  }
}

// The other choice has each holder who stays on in the entries before `end`.
spec fn shares_holders(
  other: [Size?],
  entries: [StandIn],
  findings: [Finding],
  given: Records,
  end: Int,
) -> Bool {
  every at, entry in entries, found in findings {
    if at < end and entry.worker == found.worker and could_stay_on(found, given, entry.assignment) {
      shares(other, entries, findings, at)
    }
  }
}

// Holders come first, job by job, and then the most junior for each job. Nobody is passed over at
// a step if some choice that has them, and all the earlier steps, covers as many jobs.
spec fn are_stand_ins_in_turn(entries: [StandIn], findings: [Finding], given: Records) -> Bool {
  opaque
  every at in 0..entries.size, other: List<Size?> {
    if is_choice(other, entries, findings, given)
        and other.count(rank => rank is not none)
          >= entries.count(entry => entry.worker is not none) {
      had_turn(other, entries, findings, given, at)
    }
  }
}

// If the other choice shares all the steps before this one, its worker for the job wasn't passed
// over.
spec fn had_turn(
  other: [Size?],
  entries: [StandIn],
  findings: [Finding],
  given: Records,
  at: Int,
) -> Bool {
  entry = entries.get(at) else return false
  rank = (other.get(at) else none) else return true
  found = findings.get(rank) else return false
  (if could_stay_on(found, given, entry.assignment)
      and shares_holders(other, entries, findings, given, at) {
    entry.worker == found.worker
  })
    and if shares_holders(other, entries, findings, given, entries.size)
        and every earlier in 0..at { shares(other, entries, findings, earlier) } {
          any junior in rank..findings.size { entry.worker == findings[junior].worker }
        }
}
