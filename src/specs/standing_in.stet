// What it means for the stand-ins to be chosen by the rules.

part of standing_in

// Someone really holds the job today, and nobody does after the moves.
pub spec fn is_left_empty(depot: Depot, careers: [Timeline<Job>], job: Int) -> Bool {
  (any member in depot.crew { member.held.at(depot.replayed.last) == job })
    and every career in careers { career.at(depot.replayed.last) != job }
}

pub spec fn is_spare_today(depot: Depot, careers: [Timeline<Job>], worker: Int) -> Bool {
  member = depot.crew.get(worker) else return false
  career = careers.get(worker) else return false
  today = depot.replayed.last
  member.employed.first <= today <= member.employed.last
    and not member.leave.covers(today)
    and career.at(today) is none
}

// The worker holds a job that's left empty, and can go on holding it as its stand-in.
pub spec fn stays_on(depot: Depot, careers: [Timeline<Job>], worker: Int, job: Int) -> Bool {
  member = depot.crew.get(worker) else return false
  member.held.at(depot.replayed.last) == job
    and is_left_empty(depot, careers, job)
    and is_spare_today(depot, careers, worker)
    and replay.may_hold(depot, worker, job, depot.replayed.last)
}

// The worker is spare, doesn't stay on a job, and isn't named in these earlier entries.
pub spec fn is_left(
  depot: Depot,
  careers: [Timeline<Job>],
  earlier: [StandIn],
  worker: Int,
) -> Bool {
  is_spare_today(depot, careers, worker)
    and (every job in 0..depot.assignments.size { not stays_on(depot, careers, worker, job) })
    and every entry in earlier { entry.worker != worker }
}

// The holder stays on, or else the job gets the most junior who is left and may hold it, if any.
pub spec fn is_rightly_filled(
  depot: Depot,
  careers: [Timeline<Job>],
  earlier: [StandIn],
  entry: StandIn,
) -> Bool {
  opaque
  today = depot.replayed.last
  if any holder in 0..depot.crew.size { stays_on(depot, careers, holder, entry.job) } {
    return entry.worker is some(named) and stays_on(depot, careers, named, entry.job)
  }

  (if entry.worker is some(named) {
    is_left(depot, careers, earlier, named) and replay.may_hold(depot, named, entry.job, today)
  })
    and every other in 0..depot.crew.size {
      if is_left(depot, careers, earlier, other)
          and replay.may_hold(depot, other, entry.job, today) {
        entry.worker is some(named) and other <= named
      }
    }
}

pub spec fn are_rightly_filled(depot: Depot, careers: [Timeline<Job>], entries: [StandIn]) -> Bool {
  every at, entry in entries { is_rightly_filled(depot, careers, entries[..at], entry) }
}

// The entries are for just the jobs before `end` that are left empty, once each and in order.
pub spec fn lists_empty_jobs(
  depot: Depot,
  careers: [Timeline<Job>],
  entries: [StandIn],
  end: Int,
) -> Bool {
  (every entry in entries { entry.job < end and is_left_empty(depot, careers, entry.job) })
    and (every a in 0..entries.size, b in a + 1..entries.size { entries[a].job < entries[b].job })
    and every job in 0..end {
      if is_left_empty(depot, careers, job) {
        any entry in entries { entry.job == job }
      }
    }
}
