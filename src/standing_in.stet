// Finds the jobs that today's moves leave empty, and someone from the spare board to cover each.

part specs/standing_in

import ./bidding { Job, Worker }
import ./days { Timeline }
import ./depot { Depot }
import ./replay

pub data StandIn { job: Job, worker: Worker? }

// Returns an entry for each job that the moves leave empty, in the order of the assignments.
pub fn choose(depot: Depot, careers: [Timeline<Job>]) -> List<StandIn> {
  require careers.size == depot.crew.size
  claim lists_empty_jobs(depot, careers, result, depot.assignments.size)
  claim are_rightly_filled(depot, careers, result)

  is_empty = left_empty(depot, careers)
  var staying = List<Worker?>.filled(depot.assignments.size, none), left = List<Worker>()
  for worker, member in depot.crew {
    invariant staying.size == depot.assignments.size and every job, holder in staying {
      if holder is some(named) {
        stays_on(depot, careers, named, job)
      } else {
        every other in 0..worker { not stays_on(depot, careers, other, job) }
      }
    }

    invariant is_ascending(left)
    invariant every other: Worker {
      left.has(other) == (other < worker and is_left(depot, careers, [], other))
    }

    if not is_available(depot, careers, worker) { continue }
    if member.held.at(depot.replayed.last) is some(job)
        and is_empty[job]
        and may_cover(depot, worker, job) {
      staying[job] = worker
    } else {
      left.push(worker)
    }
  }

  var stand_ins = List<StandIn>()
  for job in 0..depot.assignments.size {
    invariant lists_empty_jobs(depot, careers, stand_ins, job)
    invariant are_rightly_filled(depot, careers, stand_ins)
    invariant every other: Worker { left.has(other) == is_left(depot, careers, stand_ins, other) }

    if not is_empty[job] { continue }
    worker = staying[job] else take_most_junior(depot, job, edit left)
    stand_ins.push(StandIn { job, worker })
  }

  stand_ins
}

// Says of each job whether someone really holds it today, and nobody does after the moves.
fn left_empty(depot: Depot, careers: [Timeline<Job>]) -> List<Bool> {
  claim result.size == depot.assignments.size
  claim every job in 0..result.size { result[job] == is_left_empty(depot, careers, job) }

  var is_empty = List.filled(depot.assignments.size, false)
  for member in depot.crew {
    if member.held.at(depot.replayed.last) is some(job) { is_empty[job] = true }
  }

  for career in careers {
    if career.at(depot.replayed.last) is some(job) { is_empty[job] = false }
  }

  is_empty
}

// The worker is at the depot today, on neither kind of leave, and spare after the moves.
fn is_available(depot: Depot, careers: [Timeline<Job>], worker: Worker) -> Bool {
  claim result == is_spare_today(depot, careers, worker)

  today = depot.replayed.last
  member = depot.crew[worker]
  member.employed.has(today)
    and member.leave.at(today) is none
    and careers[worker].at(today) is none
}

// A stand-in holds the job, and so has to be qualified for it like any other holder.
fn may_cover(depot: Depot, worker: Worker, job: Job) -> Bool {
  claim result == replay.may_hold(depot, worker, job, depot.replayed.last)

  replay.may_hold_through(depot, worker, job, depot.replayed.last) is not none
}

// Removes and returns the most junior who may cover the job.
fn take_most_junior(depot: Depot, job: Job, edit left: List<Worker>) -> Worker? {
  proved require is_ascending(left)
  claim is_ascending(left)
  claim every other: Worker {
    left.has(other) == ((old left).has(other) and result != other)
  }

  claim if result is some(named) {
    (old left).has(named) and replay.may_hold(depot, named, job, depot.replayed.last)
  }

  claim every other in old left {
    if replay.may_hold(depot, other, job, depot.replayed.last) {
      result is some(named) and other <= named
    }
  }

  at = try left.find_last_where(worker => may_cover(depot, worker, job))
  left.remove(at)
}
