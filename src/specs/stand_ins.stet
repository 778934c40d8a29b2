// The rules on stand-ins, in terms of just the records and the report.

part of rebid

// Someone really holds the job today, and nobody does after the moves.
spec fn is_left_empty(findings: [Finding], given: Records, id: Text) -> Bool {
  today = given.today.day_number()
  (any worker in given.workers { really_held(given, worker.id, id, today) })
    and every found in findings { not should_hold(found, today, id) }
}

// Every job that the moves leave empty is listed once, in the order of the records, and no other
// is.
spec fn are_empty_jobs_listed(entries: [StandIn], findings: [Finding], given: Records) -> Bool {
  opaque
  (every id: Text {
    is_left_empty(findings, given, id) == any entry in entries { entry.assignment == id }
  })
    and every a in 0..entries.size, b in a + 1..entries.size {
      entries[a].assignment != entries[b].assignment
        and any i in 0..given.assignments.size, j in i + 1..given.assignments.size {
          given.assignments[i].id == entries[a].assignment
            and given.assignments[j].id == entries[b].assignment
        }
    }
}

// The worker is at the depot today, on neither kind of leave, and has no job after the moves.
spec fn is_spare_today(found: Finding, given: Records) -> Bool {
  today = given.today.day_number()
  (any worker in given.workers {
    worker.id == found.worker
      and depot.is_within(today, worker.first_day, worker.last_day)
      and every leave in worker.leave {
        not depot.is_within(today, leave.first_day, leave.last_day)
      }
  }) and every id: Text { not should_hold(found, today, id) }
}

spec fn could_stand_in(found: Finding, given: Records, id: Text) -> Bool {
  is_spare_today(found, given) and may_work(given, found.worker, id, given.today.day_number())
}

// Whatever the order of choosing, nobody is given a second job, one that they aren't qualified for
// or one while they're away. And no job goes without while someone who could take it is idle.
spec fn are_stand_ins_harmless(entries: [StandIn], findings: [Finding], given: Records) -> Bool {
  opaque
  (every a in 0..entries.size, b in a + 1..entries.size {
    entries[a].worker is none or entries[a].worker != entries[b].worker
  })
    and (every entry in entries {
      entry.worker is none or any found in findings {
        entry.worker == found.worker and could_stand_in(found, given, entry.assignment)
      }
    })
    and every entry in entries, found in findings {
      if entry.worker is none and could_stand_in(found, given, entry.assignment) {
        any other in entries { other.worker == found.worker }
      }
    }
}

// For each entry, this has nobody or the rank of someone who could stand in. Nobody is in it twice.
spec fn is_choice(ranks: [Size?], entries: [StandIn], findings: [Finding], given: Records) -> Bool {
  ranks.size == entries.size
    and (every at, entry in entries {
      if ranks[at] is some(rank) {
        rank < findings.size and could_stand_in(findings[rank], given, entry.assignment)
      }
    })
    and every a in 0..ranks.size, b in a + 1..ranks.size {
      ranks[a] is none or ranks[a] != ranks[b]
    }
}

// No other choice of stand-ins covers more jobs.
spec fn do_stand_ins_cover_most(entries: [StandIn], findings: [Finding], given: Records) -> Bool {
  opaque
  every other: List<Size?> {
    if is_choice(other, entries, findings, given) {
      other.count(rank => rank is not none) <= entries.count(entry => entry.worker is not none)
    }
  }
}

spec fn could_stay_on(found: Finding, given: Records, id: Text) -> Bool {
  could_stand_in(found, given, id)
    and really_held(given, found.worker, id, given.today.day_number())
}

// A holder who can stay on does. Otherwise, anyone who could take the job is its stand-in or senior
// to them, unless they have an earlier job or stay on their own.
spec fn are_stand_ins_in_turn(entries: [StandIn], findings: [Finding], given: Records) -> Bool {
  opaque
  every at, entry in entries {
    if any holder in findings { could_stay_on(holder, given, entry.assignment) } {
      any holder in findings {
        entry.worker == holder.worker and could_stay_on(holder, given, entry.assignment)
      }
    } else {
      every rank, found in findings {
        if could_stand_in(found, given, entry.assignment) {
          (any junior in rank..findings.size { entry.worker == findings[junior].worker })
            or (any earlier in 0..at { entries[earlier].worker == found.worker })
            or any own in entries { could_stay_on(found, given, own.assignment) }
        }
      }
    }
  }
}
