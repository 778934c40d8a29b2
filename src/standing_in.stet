// Finds the jobs that today's moves leave empty, and someone from the spare board to cover each.

part specs/standing_in

import bitset { BitSet }
import ./bidding { Job, Worker }
import ./days { Timeline }
import ./depot { Depot }
import ./matching
import ./replay

pub data StandIn { job: Job, worker: Worker? }

// Returns an entry for each job that the moves leave empty, in the order of the assignments.
pub fn choose(depot: Depot, careers: [Timeline<Job>]) -> List<StandIn> {
  require careers.size == depot.crew.size
  claim lists_empty_jobs(depot, careers, result)
  claim are_rightly_filled(depot, careers, result)

  is_empty = left_empty(depot, careers)
  jobs = List.filled_by(is_empty.size, job => Job(job)).filter(job => is_empty[job])
  (able, holders) = candidates(depot, careers, jobs)
  chosen = matching.choose(able, holders)
  stand_ins = List.filled_by(jobs.size, at => StandIn { job: jobs[at], worker: chosen[at] })
  prove stand_ins.map(entry => entry.job) == jobs and stand_ins.map(entry => entry.worker) == chosen
  stand_ins
}

// Returns the positions in `jobs` that each worker could cover, and each job's holder if they
// could. A stand-in holds the job, and so has to be qualified for it like any other holder.
fn candidates(
  depot: Depot,
  careers: [Timeline<Job>],
  jobs: [Job],
) -> (List<BitSet>, List<Worker?>) {
  claim are_candidates(depot, careers, jobs, result.0, result.1)

  var able = List<BitSet>(), holders = List<Worker?>.filled(jobs.size, none)
  for worker, member in depot.crew {
    var covers = BitSet()
    if is_available(depot, careers, worker) {
      held = member.held.at(depot.replayed.last)
      spec earlier = holders
      for at, job in jobs {
        invariant every other: Int {
          covers.has(other)
            == (0 <= other < at and could_cover(depot, careers, worker, jobs[other]))
        }

        invariant holders.size == jobs.size and every other in 0..jobs.size {
          holders[other]
            == if other < at and could_stay_on(depot, careers, worker, jobs[other]) {
              some(worker)
            } else {
              earlier[other]
            }
        }

        if not replay.may_hold_on(depot, worker, job, depot.replayed.last) { continue }
        covers.add(at)
        if held == job { holders[at] = worker }
      }
    }

    able.push(covers)
  }

  (able, holders)
}

// Says of each job whether someone really holds it today, and nobody does after the moves.
fn left_empty(depot: Depot, careers: [Timeline<Job>]) -> List<Bool> {
  claim result.size == depot.assignments.size
  claim every job in 0..result.size { result[job] == is_left_empty(depot, careers, job) }

  var is_empty = List.filled(depot.assignments.size, false)
  for member in depot.crew {
    if member.held.at(depot.replayed.last) is some(job) { is_empty[job] = true }
  }

  for career in careers {
    if career.at(depot.replayed.last) is some(job) { is_empty[job] = false }
  }

  is_empty
}

// The worker is at the depot today, on neither kind of leave, and spare after the moves.
fn is_available(depot: Depot, careers: [Timeline<Job>], worker: Worker) -> Bool {
  claim result == is_spare_today(depot, careers, worker)

  today = depot.replayed.last
  member = depot.crew[worker]
  member.employed.has(today)
    and member.leave.at(today) is none
    and careers[worker].at(today) is none
}
