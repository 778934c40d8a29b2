// What it means for the stand-ins to be chosen by the rules.

part of standing_in

// Someone really holds the job today, and nobody does after the moves.
pub spec fn is_left_empty(depot: Depot, careers: [Timeline<Job>], job: Int) -> Bool {
  (any member in depot.crew { member.held.at(depot.replayed.last) == job })
    and every career in careers { career.at(depot.replayed.last) != job }
}

pub spec fn is_spare_today(depot: Depot, careers: [Timeline<Job>], worker: Int) -> Bool {
  member = depot.crew.get(worker) else return false
  career = careers.get(worker) else return false
  today = depot.replayed.last
  member.employed.first <= today <= member.employed.last
    and not member.leave.covers(today)
    and career.at(today) is none
}

pub spec fn could_cover(depot: Depot, careers: [Timeline<Job>], worker: Int, job: Int) -> Bool {
  is_spare_today(depot, careers, worker)
    and replay.may_hold(depot, worker, job, depot.replayed.last)
}

// The worker really holds the job today, and could go on holding it as its stand-in.
pub spec fn could_stay_on(depot: Depot, careers: [Timeline<Job>], worker: Int, job: Int) -> Bool {
  member = depot.crew.get(worker) else return false
  member.held.at(depot.replayed.last) == job and could_cover(depot, careers, worker, job)
}

// `able` says who could cover each of the jobs, by its position, and `holders` who could stay on
// it.
pub spec fn are_candidates(
  depot: Depot,
  careers: [Timeline<Job>],
  jobs: [Job],
  able: [BitSet],
  holders: [Worker?],
) -> Bool {
  able.size == depot.crew.size
    and holders.size == jobs.size
    and (every worker in 0..able.size, at, job in jobs {
      able[worker].has(at) == could_cover(depot, careers, worker, job)
    })
    and every at, job in jobs {
      if holders[at] is some(worker) {
        could_stay_on(depot, careers, worker, job)
      } else {
        every worker in 0..able.size { not could_stay_on(depot, careers, worker, job) }
      }
    }
}

// The entries cover the most jobs that the candidates can, and were chosen in turn.
pub spec fn are_rightly_filled(depot: Depot, careers: [Timeline<Job>], entries: [StandIn]) -> Bool {
  opaque
  any able: List<BitSet>, holders: List<Worker?> {
    are_candidates(depot, careers, entries.map(entry => entry.job), able, holders)
      and matching.is_best(able, holders, entries.map(entry => entry.worker))
  }
}

// The entries are for just the jobs that are left empty, once each and in order.
pub spec fn lists_empty_jobs(depot: Depot, careers: [Timeline<Job>], entries: [StandIn]) -> Bool {
  (every entry in entries {
    entry.job < depot.assignments.size and is_left_empty(depot, careers, entry.job)
  })
    and (every a in 0..entries.size, b in a + 1..entries.size { entries[a].job < entries[b].job })
    and every job in 0..depot.assignments.size {
      if is_left_empty(depot, careers, job) {
        any entry in entries { entry.job == job }
      }
    }
}
