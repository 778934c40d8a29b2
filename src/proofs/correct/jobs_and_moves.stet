// Why what's true of the replay is true of the records and the report.

part of rebid

spec fn has_unique_ids(checked: Depot) -> Bool {
  (every a in 0..checked.crew.size, b in 0..checked.crew.size {
    if checked.crew[a].id == checked.crew[b].id { a == b }
  })
    and every a in 0..checked.assignments.size, b in 0..checked.assignments.size {
      if checked.assignments[a].id == checked.assignments[b].id { a == b }
    }
}

proof fn findings_list_everyone(
  findings: [Finding],
  checked: Depot,
  careers: [Timeline<Job>],
  given: Records,
) {
  require checked.is_read_from(given), are_findings(findings, checked, careers)
  claim lists_everyone_by_seniority(findings, given)
  claim has_unique_ids(checked)
}

proof fn history_is_career(
  found: Finding,
  checked: Depot,
  member: Member,
  career: Timeline<Job>,
  day: Int,
  id: Text,
) {
  require is_finding(found, checked, member, career)
  claim should_hold(found, day, id)
    == (checked.replayed.first <= day <= checked.replayed.last
      and member.employed.has(day)
      and career.at(day) is some(job)
      and job < checked.assignments.size
      and checked.assignments[job].id == id)
}

proof fn findings_are_exclusive(findings: [Finding], checked: Depot, careers: [Timeline<Job>]) {
  require has_unique_ids(checked),
    are_findings(findings, checked, careers),
    replay.are_exclusive(careers)
  claim is_nothing_held_twice(findings)

  prove every a in 0..findings.size, b in 0..findings.size, day: Int, one: Text, other: Text {
    if should_hold(findings[a], day, one) and should_hold(findings[b], day, other) {
      (a == b) == (one == other)
    }
  } by {
    history_is_career(findings[a], checked, checked.crew[a], careers[a], day, one)
    history_is_career(findings[b], checked, checked.crew[b], careers[b], day, other)
  }
}

// Only one record has a member's id.
proof fn member_is_read_from(checked: Depot, given: Records, worker: Int, listed: records.Worker) {
  require checked.is_read_from(given), 0 <= worker < checked.crew.size
  require any other in given.workers { identical(other, listed) }
  require listed.id == checked.crew[worker].id
  claim checked.crew[worker].is_read_from(listed, checked.assignments)
}

proof fn may_work_is_may_hold(checked: Depot, given: Records, worker: Int, job: Int, day: Day) {
  require checked.is_read_from(given), has_unique_ids(checked)
  require 0 <= worker < checked.crew.size, 0 <= job < checked.assignments.size
  claim may_work(given, checked.crew[worker].id, checked.assignments[job].id, day)
    == replay.may_hold(checked, worker, job, day)

  member = checked.crew[worker]
  assignment = given.assignments[job]

  prove every listed in given.workers {
    if listed.id == member.id {
      replay.may_hold(checked, worker, job, day)
        == (depot.is_within(day, listed.first_day, listed.last_day)
          and depot.is_within(day, assignment.first_day, assignment.last_day)
          and not depot.is_on_extended_leave(listed.leave, day)
          and every route in assignment.routes {
            depot.is_qualified(listed.qualifications, route, day)
          })
    }
  } by {
    member_is_read_from(checked, given, worker, listed)
  }
}

proof fn findings_are_qualified(
  findings: [Finding],
  checked: Depot,
  careers: [Timeline<Job>],
  given: Records,
) {
  require checked.is_read_from(given), has_unique_ids(checked)
  require are_findings(findings, checked, careers), replay.are_qualified(checked, careers)
  claim is_everyone_qualified(findings, given)

  prove every worker in 0..findings.size, day: Int, id: Text {
    if should_hold(findings[worker], day, id) { may_work(given, findings[worker].worker, id, day) }
  } by {
    history_is_career(findings[worker], checked, checked.crew[worker], careers[worker], day, id)
    if careers[worker].at(day) is some(job) {
      may_work_is_may_hold(checked, given, worker, job, day)
    }
  }
}

proof fn away_is_away(checked: Depot, given: Records, worker: Int, day: Day) {
  require checked.is_read_from(given), 0 <= worker < checked.crew.size
  claim is_away(given, checked.crew[worker].id, day) == replay.is_away(checked, worker, day)

  member = checked.crew[worker]
  prove every listed in given.workers {
    if listed.id == member.id {
      member.extended_leave.covers(day)
        == (depot.is_within(day, listed.first_day, listed.last_day)
          and depot.is_on_extended_leave(listed.leave, day))
    }
  } by {
    member_is_read_from(checked, given, worker, listed)
  }
}

proof fn findings_show_leave(
  findings: [Finding],
  checked: Depot,
  careers: [Timeline<Job>],
  given: Records,
) {
  require checked.is_read_from(given)
  require are_findings(findings, checked, careers), replay.are_qualified(checked, careers)
  claim is_nobody_placed_on_leave(findings, given)

  prove every worker, found in findings, stretch in found.history, day: Int {
    if includes(stretch, day) {
      stretch.is_on_extended_leave == is_away(given, found.worker, day)
        and if stretch.is_on_extended_leave {
          stretch.should_have_held is none and stretch.held is none
        }
    }
  } by {
    away_is_away(checked, given, worker, day)
    prove checked.crew[worker].gives_up_jobs()
  }
}

proof fn really_held_is_held(checked: Depot, given: Records, worker: Int, job: Job, day: Int) {
  require checked.is_read_from(given), has_unique_ids(checked)
  require 0 <= worker < checked.crew.size, job < checked.assignments.size, day <= days.latest
  claim really_held(given, checked.crew[worker].id, checked.assignments[job].id, day)
    == checked.crew[worker].held.has(day, job)

  member = checked.crew[worker]
  assignment = given.assignments[job]

  prove every listed in given.workers {
    if listed.id == member.id {
      member.held.has(day, job)
        == (depot.is_within(day, listed.first_day, listed.last_day)
          and depot.is_within(day, assignment.first_day, assignment.last_day)
          and any holding in listed.held {
            holding.assignment == assignment.id
              and depot.is_within(day, holding.first_day, holding.last_day)
          })
    }
  } by {
    member_is_read_from(checked, given, worker, listed)
  }
}

spec fn is_job_id(checked: Depot, id: Text) -> Bool {
  any job in 0..checked.assignments.size { checked.assignments[job].id == id }
}

spec fn is_round_at(checked: Depot, at: Int, round: records.Round) -> Bool {
  0 <= at < checked.rounds.size
    and checked.rounds[at].day == round.date.day_number()
    and checked.rounds[at].is_read_from(
      round,
      checked.crew.map(member => member.id),
      checked.assignments.map(assignment => assignment.id),
    )
}

// On a round's day and its eve, the report and the records say by id what the replay says by
// position.
spec fn is_same_round(
  findings: [Finding],
  given: Records,
  round: records.Round,
  checked: Depot,
  careers: [Timeline<Job>],
  at: Int,
) -> Bool {
  day = round.date.day_number()
  findings.size == careers.size and every worker, found in findings {
    (every job in 0..checked.assignments.size {
      spec id = checked.assignments[job].id
      should_hold(found, day, id) == careers[worker].has(day, job)
        and may_work(given, found.worker, id, day) == replay.may_hold(checked, worker, job, day)
        and came_with(found, given, round, id)
          == replay.comes_with(checked, careers, at, worker, job)
    })
      and (every id: Text {
        if came_with(found, given, round, id) { is_job_id(checked, id) }
      })
      and every job: Job {
        if careers[worker].has(day, job) { job < checked.assignments.size }
      }
  }
}

proof fn rounds_correspond(
  findings: [Finding],
  given: Records,
  round: records.Round,
  checked: Depot,
  careers: [Timeline<Job>],
  at: Int,
) {
  require checked.is_read_from(given), has_unique_ids(checked)
  require are_findings(findings, checked, careers), replay.are_qualified(checked, careers)
  require 0 <= at < checked.rounds.size, checked.rounds[at].day == round.date.day_number()
  claim is_same_round(findings, given, round, checked, careers, at)

  day = round.date.day_number()

  prove any other in given.rounds { other.date.day_number() == checked.rounds[0].day }
  prove every worker, found in findings, job in 0..checked.assignments.size {
    spec id = checked.assignments[job].id
    should_hold(found, day, id) == careers[worker].has(day, job)
      and may_work(given, found.worker, id, day) == replay.may_hold(checked, worker, job, day)
      and came_with(found, given, round, id) == replay.comes_with(checked, careers, at, worker, job)
  } by {
    history_is_career(
      found,
      checked,
      checked.crew[worker],
      careers[worker],
      day,
      checked.assignments[job].id,
    )
    history_is_career(
      found,
      checked,
      checked.crew[worker],
      careers[worker],
      day - 1,
      checked.assignments[job].id,
    )
    may_work_is_may_hold(checked, given, worker, job, day)
    really_held_is_held(checked, given, worker, job, day - 1)
  }

  prove every worker, found in findings, id: Text {
    if came_with(found, given, round, id) { is_job_id(checked, id) }
  } by {
    history_is_career(found, checked, checked.crew[worker], careers[worker], day - 1, id)
  }
}

proof fn posted_is_posted(given: Records, round: records.Round, checked: Depot, at: Int, job: Job) {
  require checked.is_read_from(given), has_unique_ids(checked)
  require is_round_at(checked, at, round), job < checked.assignments.size
  claim is_posted(given, round, checked.assignments[job].id)
    == replay.is_posted(checked, checked.rounds[at], job)

  day = round.date.day_number()
  id = checked.assignments[job].id
  prove every worker, member in checked.crew {
    (really_held(given, member.id, id, day - 1) and may_work(given, member.id, id, day))
      == replay.could_stay(checked, worker, job, day)
  } by {
    really_held_is_held(checked, given, worker, job, day - 1)
    may_work_is_may_hold(checked, given, worker, job, day)
  }

  prove every listed in given.workers {
    any member in checked.crew { member.id == listed.id }
  }
}

proof fn round_is_fair(
  findings: [Finding],
  given: Records,
  round: records.Round,
  checked: Depot,
  careers: [Timeline<Job>],
  at: Int,
  worker: Int,
) {
  require 0 <= at < checked.rounds.size,
    0 <= worker < findings.size,
    findings.size == checked.crew.size
  require findings[worker].worker == checked.crew[worker].id
  require checked.rounds[at].is_read_from(
    round,
    checked.crew.map(member => member.id),
    checked.assignments.map(assignment => assignment.id),
  )
  require is_same_round(findings, given, round, checked, careers, at),
    replay.respects_seniority(checked, careers, at)
  require every job, assignment in checked.assignments {
    is_posted(given, round, assignment.id) == replay.is_posted(checked, checked.rounds[at], job)
  }

  require if has_unused_right(findings[worker], given, round) {
    replay.has_unused_right(checked, careers, at, worker)
  }

  claim is_bid_honored(findings, given, round, worker)
  claim is_job_safe(findings, given, round, worker)

  prove if round.bids.get(findings[worker].worker) is some(filed) {
    checked.rounds[at].bids.get(worker) is some(bid)
      and bid.size == filed.size
      and every rank, job in bid {
        job < checked.assignments.size and checked.assignments[job].id == filed[rank]
      }
  } else {
    not checked.rounds[at].bids.has(worker)
  }
}

proof fn displaced_is_displaced(
  findings: [Finding],
  given: Records,
  checked: Depot,
  careers: [Timeline<Job>],
  worker: Int,
  day: Day,
) {
  require checked.is_read_from(given), has_unique_ids(checked)
  require are_findings(findings, checked, careers), 0 <= worker < findings.size
  require replay.are_qualified(checked, careers), day <= checked.replayed.last
  require is_displaced_on(findings[worker], given, day)
  claim checked.replayed.first <= day and replay.is_displaced_on(checked, careers, worker, day)

  found = findings[worker]
  member = checked.crew[worker]
  prove if is_first_rounds_day(given, day) { day == checked.replayed.first }
  prove every job in 0..checked.assignments.size {
    spec id = checked.assignments[job].id
    may_work(given, member.id, id, day) == replay.may_hold(checked, worker, job, day)
      and really_held(given, member.id, id, day - 1) == member.held.has(day - 1, job)
  } by {
    may_work_is_may_hold(checked, given, worker, job, day)
    really_held_is_held(checked, given, worker, job, day - 1)
  }

  prove every id: Text {
    if should_hold(found, day - 1, id) {
      checked.replayed.first < day
        and careers[worker].at(day - 1) is some(job)
        and job < checked.assignments.size
        and checked.assignments[job].id == id
    }
  } by {
    history_is_career(found, checked, member, careers[worker], day - 1, id)
  }

  if careers[worker].at(day) is some(job) {
    history_is_career(found, checked, member, careers[worker], day, checked.assignments[job].id)
  }

  prove every listed in given.workers {
    if listed.id == member.id { listed.starts_displaced == member.starts_displaced }
  } by {
    member_is_read_from(checked, given, worker, listed)
  }
}

proof fn unused_right_is_unused(
  findings: [Finding],
  given: Records,
  round: records.Round,
  checked: Depot,
  careers: [Timeline<Job>],
  at: Int,
  worker: Int,
) {
  require checked.is_read_from(given), has_unique_ids(checked)
  require are_findings(findings, checked, careers), 0 <= worker < findings.size
  require replay.are_qualified(checked, careers)
  require 0 <= at < checked.rounds.size, checked.rounds[at].day == round.date.day_number()
  claim if has_unused_right(findings[worker], given, round) {
    replay.has_unused_right(checked, careers, at, worker)
  }

  prove every since: Day {
    if since <= checked.replayed.last and is_displaced_on(findings[worker], given, since) {
      checked.replayed.first <= since and replay.is_displaced_on(checked, careers, worker, since)
    }
  } by {
    displaced_is_displaced(findings, given, checked, careers, worker, since)
  }

  prove every earlier in 0..at {
    any other in given.rounds {
      other.date.day_number() == checked.rounds[earlier].day
        and sits_out(given, findings[worker].worker, other)
          == replay.sits_out(checked, checked.rounds[earlier], worker)
    }
  } by {
    away_is_away(checked, given, worker, checked.rounds[earlier].day)
    prove any other in given.rounds { is_round_at(checked, earlier, other) }
  }
}

proof fn findings_are_fair(
  findings: [Finding],
  checked: Depot,
  careers: [Timeline<Job>],
  given: Records,
) {
  require checked.is_read_from(given), has_unique_ids(checked)
  require are_findings(findings, checked, careers), replay.are_qualified(checked, careers)
  require every at in 0..checked.rounds.size { replay.respects_seniority(checked, careers, at) }
  claim is_every_round_fair(findings, given)

  worker_ids = checked.crew.map(member => member.id)
  job_ids = checked.assignments.map(assignment => assignment.id)
  prove every round in given.rounds, at in 0..checked.rounds.size, worker in 0..findings.size {
    if checked.rounds[at].is_read_from(round, worker_ids, job_ids) {
      is_bid_honored(findings, given, round, worker) and is_job_safe(findings, given, round, worker)
    }
  } by {
    rounds_correspond(findings, given, round, checked, careers, at)
    unused_right_is_unused(findings, given, round, checked, careers, at, worker)
    prove every job, assignment in checked.assignments {
      is_posted(given, round, assignment.id) == replay.is_posted(checked, checked.rounds[at], job)
    } by {
      posted_is_posted(given, round, checked, at, job)
    }

    round_is_fair(findings, given, round, checked, careers, at, worker)
  }
}

spec fn are_absentees_idle(checked: Depot, careers: [Timeline<Job>]) -> Bool {
  today = checked.replayed.last
  careers.size == checked.crew.size and every worker, member in checked.crew {
    member.employed.has(today)
      or (member.held.at(today) is none and careers[worker].at(today) is none)
  }
}

proof fn absentees_hold_nothing(checked: Depot, careers: [Timeline<Job>], given: Records) {
  require checked.is_read_from(given), replay.are_qualified(checked, careers)
  claim are_absentees_idle(checked, careers)
}

proof fn moves_match_findings(
  moves: [Move],
  needed: [placement.Move],
  findings: [Finding],
  checked: Depot,
  careers: [Timeline<Job>],
) {
  require has_unique_ids(checked),
    are_findings(findings, checked, careers),
    are_absentees_idle(checked, careers)
  require placement.are_todays_moves(needed, checked, careers), names_moves(moves, needed, checked)
  claim do_moves_put_all_right(moves, findings, checked.replayed.last)

  today = checked.replayed.last

  prove every worker, found in findings, stretch in found.history {
    if includes(stretch, today) and stretch.held != stretch.should_have_held {
      any move in moves { is_move_for(move, found, stretch, today) }
    }
  } by {
    prove is_name(stretch.held, checked, checked.crew[worker].held.at(today))
      and is_name(stretch.should_have_held, checked, careers[worker].at(today))
  }
}
