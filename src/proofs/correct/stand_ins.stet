// Why what's true of the chosen stand-ins is true of the records and the report.

part of rebid

// For today, the report and the records say by id what the replay says by position.
spec fn is_same_today(
  findings: [Finding],
  given: Records,
  checked: Depot,
  careers: [Timeline<Job>],
) -> Bool {
  today = checked.replayed.last
  findings.size == checked.crew.size and every worker, found in findings {
    found.worker == checked.crew[worker].id and every job, assignment in checked.assignments {
      could_stand_in(found, given, assignment.id)
          == (standing_in.is_spare_today(checked, careers, worker)
            and replay.may_hold(checked, worker, job, today))
        and really_held(given, found.worker, assignment.id, given.today.day_number())
          == (checked.crew[worker].held.at(today) == job)
    }
  }
}

proof fn leave_is_leave(member: Member, listed: records.Worker, checked: Depot, day: Day) {
  require member.is_read_from(listed, checked.assignments)
  claim member.leave.covers(day)
    == (member.employed.has(day)
      and any leave in listed.leave { depot.is_within(day, leave.first_day, leave.last_day) })

  prove every entry in member.leave.entries {
    if entry.span.has(day) { member.leave.has(day, entry.value) }
  }

  prove every leave in listed.leave {
    if member.employed.has(day) and depot.is_within(day, leave.first_day, leave.last_day) {
      member.leave.has(day, leave.percent_paid)
    }
  }
}

proof fn spare_is_spare(
  findings: [Finding],
  given: Records,
  checked: Depot,
  careers: [Timeline<Job>],
  worker: Int,
) {
  require checked.is_read_from(given), are_findings(findings, checked, careers)
  require replay.are_qualified(checked, careers), 0 <= worker < findings.size
  claim is_spare_today(findings[worker], given)
    == standing_in.is_spare_today(checked, careers, worker)

  today = checked.replayed.last
  found = findings[worker]
  member = checked.crew[worker]
  prove every listed in given.workers {
    if listed.id == member.id {
      member.employed.has(today) == depot.is_within(today, listed.first_day, listed.last_day)
        and member.leave.covers(today)
          == (member.employed.has(today) and any leave in listed.leave {
            depot.is_within(today, leave.first_day, leave.last_day)
          })
    }
  } by {
    member_is_read_from(checked, given, worker, listed)
    leave_is_leave(member, listed, checked, today)
  }

  prove every id: Text {
    if should_hold(found, today, id) { careers[worker].at(today) is not none }
  } by {
    history_is_career(found, checked, member, careers[worker], today, id)
  }

  if careers[worker].at(today) is some(job) {
    history_is_career(found, checked, member, careers[worker], today, checked.assignments[job].id)
  }
}

proof fn todays_correspond(
  findings: [Finding],
  given: Records,
  checked: Depot,
  careers: [Timeline<Job>],
) {
  require checked.is_read_from(given), has_unique_ids(checked)
  require are_findings(findings, checked, careers), replay.are_qualified(checked, careers)
  claim is_same_today(findings, given, checked, careers)

  today = checked.replayed.last
  prove every worker, found in findings, job, assignment in checked.assignments {
    could_stand_in(found, given, assignment.id)
        == (standing_in.is_spare_today(checked, careers, worker)
          and replay.may_hold(checked, worker, job, today))
      and really_held(given, found.worker, assignment.id, today)
        == (checked.crew[worker].held.at(today) == job)
  } by {
    spare_is_spare(findings, given, checked, careers, worker)
    may_work_is_may_hold(checked, given, worker, job, today)
    really_held_is_held(checked, given, worker, job, today)
  }
}

proof fn empty_is_empty(
  findings: [Finding],
  given: Records,
  checked: Depot,
  careers: [Timeline<Job>],
  job: Job,
) {
  require checked.is_read_from(given), has_unique_ids(checked), job < checked.assignments.size
  require are_findings(findings, checked, careers), replay.are_qualified(checked, careers)
  claim is_left_empty(findings, given, checked.assignments[job].id)
    == standing_in.is_left_empty(checked, careers, job)

  today = checked.replayed.last
  id = checked.assignments[job].id
  prove every worker, member in checked.crew {
    really_held(given, member.id, id, today) == (member.held.at(today) == job)
      and should_hold(findings[worker], today, id) == (careers[worker].at(today) == job)
  } by {
    really_held_is_held(checked, given, worker, job, today)
    history_is_career(findings[worker], checked, member, careers[worker], today, id)
  }

  prove every listed in given.workers {
    any member in checked.crew { member.id == listed.id }
  }
}

proof fn stand_ins_list_empty_jobs(
  entries: [StandIn],
  chosen: [standing_in.StandIn],
  findings: [Finding],
  checked: Depot,
  careers: [Timeline<Job>],
  given: Records,
) {
  require checked.is_read_from(given), has_unique_ids(checked)
  require are_findings(findings, checked, careers), replay.are_qualified(checked, careers)
  require names_stand_ins(entries, chosen, checked)
  require standing_in.lists_empty_jobs(checked, careers, chosen)
  claim are_empty_jobs_listed(entries, findings, given)

  prove every job, assignment in checked.assignments {
    is_left_empty(findings, given, assignment.id)
      == standing_in.is_left_empty(checked, careers, job)
  } by {
    empty_is_empty(findings, given, checked, careers, job)
  }

  prove every id: Text {
    if is_left_empty(findings, given, id) { is_job_id(checked, id) }
  }
}

// The candidates and the choice say by position what the records and the entries say by id.
spec fn is_same_choice(
  entries: [StandIn],
  findings: [Finding],
  given: Records,
  able: [BitSet],
  holders: [Size?],
  choice: [Size?],
) -> Bool {
  able.size == findings.size
    and holders.size == entries.size
    and choice.size == entries.size
    and (every at, entry in entries { (entry.worker is none) == (choice[at] is none) })
    and every at, entry in entries, rank, found in findings {
      could_stand_in(found, given, entry.assignment) == able[rank].has(at)
        and could_stay_on(found, given, entry.assignment) == (holders[at] == rank)
        and (entry.worker == found.worker) == (choice[at] == rank)
    }
}

proof fn choices_correspond(
  entries: [StandIn],
  chosen: [standing_in.StandIn],
  findings: [Finding],
  checked: Depot,
  careers: [Timeline<Job>],
  given: Records,
  able: [BitSet],
  holders: [Size?],
) {
  require has_unique_ids(checked), is_same_today(findings, given, checked, careers)
  require names_stand_ins(entries, chosen, checked), depot.have_single_holders(checked.crew)
  require standing_in.are_candidates(
    checked,
    careers,
    chosen.map(entry => entry.job),
    able,
    holders,
  )
  claim is_same_choice(entries, findings, given, able, holders, chosen.map(entry => entry.worker))

  // A job has only one real holder, so it's they who could stay on it.
  prove every at, choice in chosen, worker in 0..findings.size {
    standing_in.could_stay_on(checked, careers, worker, choice.job) == (holders[at] == worker)
  }
}

proof fn as_many_are_covered(entries: [StandIn], choice: [Size?]) {
  require choice.size == entries.size,
    every at, entry in entries { (entry.worker is none) == (choice[at] is none) }
  claim matching.covered(choice) == entries.count(entry => entry.worker is not none)

  if choice.size > 0 {
    as_many_are_covered(entries[..entries.size - 1], choice[..choice.size - 1])
  }
}

proof fn best_choice_covers_most(
  entries: [StandIn],
  findings: [Finding],
  given: Records,
  able: [BitSet],
  holders: [Size?],
  choice: [Size?],
) {
  require is_same_choice(entries, findings, given, able, holders, choice),
    matching.is_best(able, holders, choice)
  claim do_stand_ins_cover_most(entries, findings, given)

  as_many_are_covered(entries, choice)
}

proof fn best_choice_is_in_turn(
  entries: [StandIn],
  findings: [Finding],
  given: Records,
  able: [BitSet],
  holders: [Size?],
  choice: [Size?],
) {
  require is_same_choice(entries, findings, given, able, holders, choice),
    matching.is_best(able, holders, choice)
  claim are_stand_ins_in_turn(entries, findings, given)

  as_many_are_covered(entries, choice)
  prove every at in 0..entries.size, other: List<Size?> {
    if is_choice(other, entries, findings, given)
        and matching.covered(other) >= matching.covered(choice) {
      had_turn(other, entries, findings, given, at)
    }
  } by {
    prove matching.is_choice(able, choice.size, other)
    prove every job in 0..entries.size {
      if shares(other, entries, findings, job) { choice[job] is none or other[job] == choice[job] }
    }

    prove every end in 0..=entries.size {
      if shares_holders(other, entries, findings, given, end) {
        matching.keeps_holders(other, choice, holders, end)
      }
    }

    prove if every earlier in 0..at { shares(other, entries, findings, earlier) } {
      matching.follows(other, choice, at)
    }
  }
}

proof fn best_choice_is_harmless(
  entries: [StandIn],
  findings: [Finding],
  given: Records,
  able: [BitSet],
  holders: [Size?],
  choice: [Size?],
) {
  require is_same_choice(entries, findings, given, able, holders, choice),
    matching.is_best(able, holders, choice)
  claim are_stand_ins_harmless(entries, findings, given)
}

proof fn stand_ins_follow_the_rules(
  entries: [StandIn],
  chosen: [standing_in.StandIn],
  findings: [Finding],
  checked: Depot,
  careers: [Timeline<Job>],
  given: Records,
) {
  require has_unique_ids(checked), is_same_today(findings, given, checked, careers)
  require names_stand_ins(entries, chosen, checked)
  require standing_in.are_rightly_filled(checked, careers, chosen)
  require depot.have_single_holders(checked.crew)
  claim are_stand_ins_harmless(entries, findings, given)
  claim are_stand_ins_in_turn(entries, findings, given)
  claim do_stand_ins_cover_most(entries, findings, given)

  jobs = chosen.map(entry => entry.job)
  choice = chosen.map(entry => entry.worker)
  prove every able: List<BitSet>, holders: List<Size?> {
    if standing_in.are_candidates(checked, careers, jobs, able, holders)
        and matching.is_best(able, holders, choice) {
      are_stand_ins_harmless(entries, findings, given)
        and are_stand_ins_in_turn(entries, findings, given)
        and do_stand_ins_cover_most(entries, findings, given)
    }
  } by {
    choices_correspond(entries, chosen, findings, checked, careers, given, able, holders)
    best_choice_is_harmless(entries, findings, given, able, holders, choice)
    best_choice_is_in_turn(entries, findings, given, able, holders, choice)
    best_choice_covers_most(entries, findings, given, able, holders, choice)
  }
}
