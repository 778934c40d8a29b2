// Finds the jobs that today's moves leave empty, and someone from the spare board to cover each.

part specs/standing_in

import bitset { BitSet }
import ./bidding { Job, Worker }
import ./days { Timeline }
import ./depot { Depot }
import ./matching
import ./replay

pub data StandIn { job: Job, worker: Worker? }

// Returns an entry for each job that the moves leave empty, in the order of the assignments.
pub fn choose(depot: Depot, careers: [Timeline<Job>]) -> List<StandIn> {
  require careers.size == depot.crew.size
  claim lists_empty_jobs(depot, careers, result, depot.assignments.size)

  is_empty = left_empty(depot, careers)
  jobs = List.filled_by(is_empty.size, job => job).filter(job => is_empty[job])
  var able = List.filled(depot.crew.size, BitSet()), holders = List<Worker?>.filled(jobs.size, none)
  for worker, member in depot.crew {
    if not is_available(depot, careers, worker) { continue }
    held = member.held.at(depot.replayed.last)
    for at, job in jobs {
      if not may_cover(depot, worker, job) { continue }
      able[worker].add(at)
      if held == job { holders[at] = worker }
    }
  }

  chosen = matching.choose(able, holders)
  List.filled_by(jobs.size, at => StandIn { job: jobs[at], worker: chosen[at] })
}

// Says of each job whether someone really holds it today, and nobody does after the moves.
fn left_empty(depot: Depot, careers: [Timeline<Job>]) -> List<Bool> {
  claim result.size == depot.assignments.size
  claim every job in 0..result.size { result[job] == is_left_empty(depot, careers, job) }

  var is_empty = List.filled(depot.assignments.size, false)
  for member in depot.crew {
    if member.held.at(depot.replayed.last) is some(job) { is_empty[job] = true }
  }

  for career in careers {
    if career.at(depot.replayed.last) is some(job) { is_empty[job] = false }
  }

  is_empty
}

// The worker is at the depot today, on neither kind of leave, and spare after the moves.
fn is_available(depot: Depot, careers: [Timeline<Job>], worker: Worker) -> Bool {
  claim result == is_spare_today(depot, careers, worker)

  today = depot.replayed.last
  member = depot.crew[worker]
  member.employed.has(today)
    and member.leave.at(today) is none
    and careers[worker].at(today) is none
}

// A stand-in holds the job, and so has to be qualified for it like any other holder.
fn may_cover(depot: Depot, worker: Worker, job: Job) -> Bool {
  claim result == replay.may_hold(depot, worker, job, depot.replayed.last)

  replay.may_hold_through(depot, worker, job, depot.replayed.last) is not none
}
