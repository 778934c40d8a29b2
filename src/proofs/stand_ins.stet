// Why what's true of the chosen stand-ins is true of the records and the report.

part of rebid

// The report's entries say by id what the chosen ones say by position.
spec fn are_named(entries: [StandIn], chosen: [standing_in.StandIn], checked: Depot) -> Bool {
  entries.size == chosen.size and every at, choice in chosen {
    is_name(entries[at].assignment, checked, choice.job)
      and if choice.worker is some(worker) {
        worker < checked.crew.size and entries[at].worker == checked.crew[worker].id
      } else {
        entries[at].worker is none
      }
  }
}

// So do the terms that describe today.
spec fn is_same_today(
  findings: [Finding],
  given: Records,
  checked: Depot,
  careers: [Timeline<Job>],
) -> Bool {
  today = checked.replayed.last
  findings.size == checked.crew.size and every worker, found in findings {
    found.worker == checked.crew[worker].id and every job, assignment in checked.assignments {
      could_stand_in(found, given, assignment.id)
          == (standing_in.is_spare_today(checked, careers, worker)
            and replay.may_hold(checked, worker, job, today))
        and really_held(given, found.worker, assignment.id, given.today.day_number())
          == (checked.crew[worker].held.at(today) == job)
    }
  }
}

proof fn leave_is_leave(member: Member, listed: records.Worker, checked: Depot, day: Day) {
  require member.is_read_from(listed, checked.assignments)
  claim member.leave.covers(day)
    == (member.employed.has(day)
      and any leave in listed.leave { depot.is_within(day, leave.first_day, leave.last_day) })

  prove every entry in member.leave.entries {
    if entry.span.has(day) { member.leave.has(day, entry.value) }
  }

  prove every leave in listed.leave {
    if member.employed.has(day) and depot.is_within(day, leave.first_day, leave.last_day) {
      member.leave.has(day, leave.percent_paid)
    }
  }
}

proof fn spare_is_spare(
  findings: [Finding],
  given: Records,
  checked: Depot,
  careers: [Timeline<Job>],
  worker: Int,
) {
  require checked.is_read_from(given), are_findings(findings, checked, careers)
  require replay.are_qualified(checked, careers), 0 <= worker < findings.size
  claim is_spare_today(findings[worker], given)
    == standing_in.is_spare_today(checked, careers, worker)

  today = checked.replayed.last
  found = findings[worker]
  member = checked.crew[worker]
  prove every listed in given.workers {
    if listed.id == member.id {
      member.employed.has(today) == depot.is_within(today, listed.first_day, listed.last_day)
        and member.leave.covers(today)
          == (member.employed.has(today) and any leave in listed.leave {
            depot.is_within(today, leave.first_day, leave.last_day)
          })
    }
  } by {
    member_is_read_from(checked, given, worker, listed)
    leave_is_leave(member, listed, checked, today)
  }

  prove every id: Text {
    if should_hold(found, today, id) { careers[worker].at(today) is not none }
  } by {
    history_is_career(found, checked, member, careers[worker], today, id)
  }

  if careers[worker].at(today) is some(job) {
    history_is_career(found, checked, member, careers[worker], today, checked.assignments[job].id)
  }
}

proof fn todays_correspond(
  findings: [Finding],
  given: Records,
  checked: Depot,
  careers: [Timeline<Job>],
) {
  require checked.is_read_from(given), has_unique_ids(checked)
  require are_findings(findings, checked, careers), replay.are_qualified(checked, careers)
  claim is_same_today(findings, given, checked, careers)

  today = checked.replayed.last
  prove every worker, found in findings, job, assignment in checked.assignments {
    could_stand_in(found, given, assignment.id)
        == (standing_in.is_spare_today(checked, careers, worker)
          and replay.may_hold(checked, worker, job, today))
      and really_held(given, found.worker, assignment.id, today)
        == (checked.crew[worker].held.at(today) == job)
  } by {
    spare_is_spare(findings, given, checked, careers, worker)
    may_work_is_may_hold(checked, given, worker, job, today)
    really_held_is_held(checked, given, worker, job, today)
  }
}

proof fn empty_is_empty(
  findings: [Finding],
  given: Records,
  checked: Depot,
  careers: [Timeline<Job>],
  job: Job,
) {
  require checked.is_read_from(given), has_unique_ids(checked), job < checked.assignments.size
  require are_findings(findings, checked, careers), replay.are_qualified(checked, careers)
  claim is_left_empty(findings, given, checked.assignments[job].id)
    == standing_in.is_left_empty(checked, careers, job)

  today = checked.replayed.last
  id = checked.assignments[job].id
  prove every worker, member in checked.crew {
    really_held(given, member.id, id, today) == (member.held.at(today) == job)
      and should_hold(findings[worker], today, id) == (careers[worker].at(today) == job)
  } by {
    really_held_is_held(checked, given, worker, job, today)
    history_is_career(findings[worker], checked, member, careers[worker], today, id)
  }

  prove every listed in given.workers {
    any member in checked.crew { member.id == listed.id }
  }
}

proof fn stand_ins_list_empty_jobs(
  entries: [StandIn],
  chosen: [standing_in.StandIn],
  findings: [Finding],
  checked: Depot,
  careers: [Timeline<Job>],
  given: Records,
) {
  require checked.is_read_from(given), has_unique_ids(checked)
  require are_findings(findings, checked, careers), replay.are_qualified(checked, careers)
  require are_named(entries, chosen, checked)
  require standing_in.lists_empty_jobs(checked, careers, chosen, checked.assignments.size)
  claim are_empty_jobs_listed(entries, findings, given)

  prove every job, assignment in checked.assignments {
    is_left_empty(findings, given, assignment.id)
      == standing_in.is_left_empty(checked, careers, job)
  } by {
    empty_is_empty(findings, given, checked, careers, job)
  }

  prove every id: Text {
    if is_left_empty(findings, given, id) { is_job_id(checked, id) }
  }
}

// The job at this position went to its holder, to the worker or to a junior. Or else the worker has
// an earlier job, or stays on their own.
spec fn is_accounted_for(
  chosen: [standing_in.StandIn],
  checked: Depot,
  careers: [Timeline<Job>],
  at: Int,
  worker: Int,
) -> Bool {
  choice = chosen.get(at) else return false
  (choice.worker is some(named)
      and (worker <= named or standing_in.stays_on(checked, careers, named, choice.job)))
    or any other in 0..chosen.size {
      chosen[other].worker == worker
        and (other < at or standing_in.stays_on(checked, careers, worker, chosen[other].job))
    }
}

proof fn nobody_is_overlooked(
  chosen: [standing_in.StandIn],
  checked: Depot,
  careers: [Timeline<Job>],
  at: Int,
  worker: Int,
) {
  require standing_in.lists_empty_jobs(checked, careers, chosen, checked.assignments.size)
  require standing_in.are_rightly_filled(checked, careers, chosen)
  require depot.have_single_holders(checked.crew), 0 <= at < chosen.size
  require standing_in.is_spare_today(checked, careers, worker)
  require replay.may_hold(checked, worker, chosen[at].job, checked.replayed.last)
  claim is_accounted_for(chosen, checked, careers, at, worker)

  // A job has only one real holder, so it's they who stay on it.
  prove every choice in chosen {
    if standing_in.stays_on(checked, careers, worker, choice.job) { choice.worker == worker }
  }

  prove standing_in.is_rightly_filled(checked, careers, chosen[..at], chosen[at])
}

proof fn stand_ins_follow_the_rules(
  entries: [StandIn],
  chosen: [standing_in.StandIn],
  findings: [Finding],
  checked: Depot,
  careers: [Timeline<Job>],
  given: Records,
) {
  require has_unique_ids(checked), is_same_today(findings, given, checked, careers)
  require are_named(entries, chosen, checked)
  require standing_in.lists_empty_jobs(checked, careers, chosen, checked.assignments.size)
  require standing_in.are_rightly_filled(checked, careers, chosen)
  require depot.have_single_holders(checked.crew)
  claim are_stand_ins_harmless(entries, findings, given)
  claim are_stand_ins_in_turn(entries, findings, given)

  prove every at, choice in chosen, worker, found in findings {
    could_stay_on(found, given, entries[at].assignment)
      == standing_in.stays_on(checked, careers, worker, choice.job)
  }

  prove every at, entry in entries, rank, found in findings {
    if could_stand_in(found, given, entry.assignment) {
      is_accounted_for(chosen, checked, careers, at, rank)
    }
  } by {
    nobody_is_overlooked(chosen, checked, careers, at, rank)
  }
}
