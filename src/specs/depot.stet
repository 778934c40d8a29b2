// What it means for a Depot to say just what its records say.

part of depot

pub spec fn Depot.is_read_from(self, given: Records) -> Bool {
  worker_ids = @crew.map(member => member.id)
  job_ids = @assignments.map(assignment => assignment.id)
  @replayed.last == given.today.day_number()
    and @paid_through == given.paid_through.day_number()
    and are_unique(worker_ids)
    and are_unique(job_ids)
    and are_in_seniority_order(worker_ids, given.workers)
    and (every member in @crew {
      any worker in given.workers { member.is_read_from(worker, @assignments) }
    })
    and @assignments.size == given.assignments.size
    and (every job, assignment in @assignments { assignment.is_read_from(given.assignments[job]) })
    and has_periods(@spare_board_earnings, given.spare_board_earnings)
    and are_read_from(@rounds, given.rounds, worker_ids, job_ids)
}

// Each route that a qualification or an assignment names is known.
pub spec fn are_routes_known(given: Records) -> Bool {
  (every worker in given.workers, qualification in worker.qualifications {
    is_known_route(given, qualification.route)
  })
    and every assignment in given.assignments, route in assignment.routes {
      is_known_route(given, route)
    }
}

// It's listed. Or none are, and it's both needed by an assignment and in someone's qualifications.
pub spec fn is_known_route(given: Records, route: Text) -> Bool {
  if not given.routes.is_empty() { return given.routes.has(route) }
  (any assignment in given.assignments { assignment.routes.has(route) })
    and any worker in given.workers, qualification in worker.qualifications {
      qualification.route == route
    }
}

// Whoever really held a job has a qualification for each of its routes, whatever its dates.
pub spec fn is_no_qualification_missing(given: Records) -> Bool {
  every worker in given.workers, holding in worker.held, assignment in given.assignments {
    if assignment.id == holding.assignment {
      every route in assignment.routes {
        any line in worker.qualifications { line.route == route }
      }
    }
  }
}

pub spec fn are_unique(ids: [Text]) -> Bool {
  every a in 0..ids.size, b in a + 1..ids.size { ids[a] != ids[b] }
}

// Compares two positions in the corrected list. Of two who share a date, the first listed is
// senior.
pub spec fn is_senior(listed: [records.Worker], a: Int, b: Int) -> Bool {
  0 <= a < listed.size
    and 0 <= b < listed.size
    and (listed[a].seniority_date < listed[b].seniority_date
      or (listed[a].seniority_date == listed[b].seniority_date and a < b))
}

// The ids name each listed worker once, with every senior ahead of their juniors.
pub spec fn are_in_seniority_order(ids: [Text], listed: [records.Worker]) -> Bool {
  opaque
  is_permutation(ids, listed.map(worker => worker.id))
    and every a in 0..ids.size, b in a + 1..ids.size {
      any i in 0..listed.size, j in 0..listed.size {
        listed[i].id == ids[a] and listed[j].id == ids[b] and is_senior(listed, i, j)
      }
    }
}

spec fn are_positions(found: Map<Text, Size>, ids: [Text]) -> Bool {
  found.size == ids.size
    and (every position, id in ids { found.get(id) == position })
    and every id, position in found { position < ids.size and ids[position] == id }
}

spec fn is_period(entry: Entry<Amount>, period: records.Period) -> Bool {
  entry.span.first == period.first_day.day_number()
    and entry.span.last == period.last_day.day_number()
    and entry.value == period.amount
}

pub spec fn has_periods(amounts: Timeline<Amount>, periods: [records.Period]) -> Bool {
  (every entry in amounts.entries {
    any period in periods { is_period(entry, period) }
  })
    and every period in periods {
      any entry in amounts.entries { is_period(entry, period) }
    }
}

// The entry has the period's whole amount, on just the days when the assignment ran.
spec fn is_earned_period(entry: Entry<Amount>, period: records.Period, running: Span) -> Bool {
  entry.span.first == max(period.first_day.day_number(), running.first)
    and entry.span.last == min(period.last_day.day_number(), running.last)
    and entry.value == period.amount
}

// A period is left out only if the assignment ran on none of its days.
pub spec fn has_earnings(
  earnings: Timeline<Amount>,
  periods: [records.Period],
  running: Span,
) -> Bool {
  (every entry in earnings.entries {
    any period in periods { is_earned_period(entry, period, running) }
  })
    and every period in periods {
      if period.first_day.day_number() <= running.last
          and running.first <= period.last_day.day_number() {
        any entry in earnings.entries { is_earned_period(entry, period, running) }
      }
    }
}

pub spec fn is_within(day: Int, first: Date?, last: Date?) -> Bool {
  (if first is some(date) { date.day_number() <= day })
    and if last is some(date) { day <= date.day_number() }
}

pub spec fn is_span(span: Span, first: Date?, last: Date?) -> Bool {
  span.first == (if first is some(date) { date.day_number() } else { days.earliest })
    and span.last == if last is some(date) { date.day_number() } else { days.latest }
}

pub spec fn Assignment.is_read_from(self, given: records.Assignment) -> Bool {
  @id == given.id
    and @routes == given.routes
    and is_span(@running, given.first_day, given.last_day)
    and has_earnings(@earnings, given.earnings, @running)
}

pub spec fn Member.is_read_from(self, given: records.Worker, assignments: [Assignment]) -> Bool {
  opaque
  @id == given.id
    and is_span(@employed, given.first_day, given.last_day)
    and @starts_displaced == given.starts_displaced
    and has_qualifications(@qualified, given.qualifications)
    and has_holdings(@held, given.held, @employed, assignments)
    and has_periods(@pay, given.pay)
    and has_leave(@leave, given.leave, @employed)
    and has_extended_leave(@extended_leave, given.leave, @employed)
    and is_extended_leave_unpaid(given.leave)
    and @gives_up_jobs()
}

// Leave counts only on days at the depot.
pub spec fn has_leave(taken: Timeline<Percent>, given: [records.Leave], employed: Span) -> Bool {
  every day: Day, percent: Percent {
    taken.has(day, percent)
      == (employed.has(day) and any leave in given {
        is_within(day, leave.first_day, leave.last_day) and leave.percent_paid == percent
      })
  }
}

pub spec fn has_extended_leave(
  taken: Timeline<Away>,
  given: [records.Leave],
  employed: Span,
) -> Bool {
  every day: Day {
    taken.covers(day) == (employed.has(day) and is_on_extended_leave(given, day))
  }
}

pub spec fn is_on_extended_leave(given: [records.Leave], day: Int) -> Bool {
  any leave in given {
    leave.is_extended and is_within(day, leave.first_day, leave.last_day)
  }
}

pub spec fn is_extended_leave_unpaid(given: [records.Leave]) -> Bool {
  every leave in given {
    if leave.is_extended { leave.percent_paid == 0 }
  }
}

// No real holding includes a day of extended leave.
pub spec fn Member.gives_up_jobs(self) -> Bool {
  every day: Int { not (@extended_leave.covers(day) and @held.covers(day)) }
}

// No assignment is really held by two people on one day.
pub spec fn have_single_holders(crew: [Member]) -> Bool {
  opaque
  every a in 0..crew.size, b in 0..crew.size, day: Int, job: Job {
    if crew[a].held.has(day, job) and crew[b].held.has(day, job) { a == b }
  }
}

// The worker's holding is among those of its job.
spec fn is_filed(holders: [List<Entry<Worker>>], worker: Int, holding: Entry<Job>) -> Bool {
  holding.value < holders.size
    and any entry in holders[holding.value] { entry.span == holding.span and entry.value == worker }
}

pub spec fn is_qualified(given: [records.Qualification], route: Str, day: Int) -> Bool {
  any listed in given {
    listed.route == route and is_within(day, listed.first_day, listed.last_day)
  }
}

pub spec fn has_qualifications(
  qualified: Map<Text, Coverage>,
  given: [records.Qualification],
) -> Bool {
  every route: Text, day: Day {
    (qualified.get(route) is some(coverage) and coverage.has(day))
      == is_qualified(given, route, day)
  }
}

// A holding with no last day ends when the worker leaves or the job is abolished.
pub spec fn has_holdings(
  held: Timeline<Job>,
  given: [records.Holding],
  employed: Span,
  assignments: [Assignment],
) -> Bool {
  every job: Job, day: Day {
    held.has(day, job)
      == (job < assignments.size
        and employed.has(day)
        and assignments[job].running.has(day)
        and any holding in given {
          holding.assignment == assignments[job].id
            and is_within(day, holding.first_day, holding.last_day)
        })
  }
}

// No round is left out or made up.
pub spec fn are_read_from(
  rounds: [Round],
  given: [records.Round],
  worker_ids: [Text],
  job_ids: [Text],
) -> Bool {
  rounds.size == given.size
    and (every round in rounds {
      any listed in given { round.is_read_from(listed, worker_ids, job_ids) }
    })
    and every listed in given {
      any round in rounds { round.is_read_from(listed, worker_ids, job_ids) }
    }
}

pub spec fn Round.is_read_from(
  self,
  given: records.Round,
  worker_ids: [Text],
  job_ids: [Text],
) -> Bool {
  opaque
  @day == given.date.day_number()
    and @is_general == given.is_general
    and @is_bump == given.is_bump
    and @is_in_posted.size == job_ids.size
    and (every job, id in job_ids { @is_in_posted[job] == given.posted.has(id) })
    and every worker, id in worker_ids {
      if given.bids.get(id) is some(filed) {
        @bids.get(worker) is some(bid) and is_bid(bid, filed, job_ids)
      } else {
        not @bids.has(worker)
      }
    }
}

pub spec fn is_bid(bid: [Job], filed: [Text], job_ids: [Text]) -> Bool {
  bid.size == filed.size
    and every rank, job in bid { job < job_ids.size and job_ids[job] == filed[rank] }
}
