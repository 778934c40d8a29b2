// Matches workers to jobs, so that as many jobs as possible are covered. It knows nothing of dates,
// names or qualifications: `able` has, for each worker, the jobs that they could take.

part specs/matching, proofs/matching

import bitset { BitSet }
import ./bidding { Worker }

// A position in the list of jobs that need covering.
pub type Job = Size

// Returns each job's worker, if it gets one. First each of the `holders` keeps their job, in order,
// and then each remaining job gets the most junior. Anyone is passed over if choosing them would
// mean that fewer jobs can be covered.
pub fn choose(able: [BitSet], holders: [Worker?]) -> List<Worker?> {
  claim is_best(able, holders, result)

  // The plan is one way to cover the most jobs, and always has those who are named so far.
  var named = List<Worker?>.filled(holders.size, none), plan = copy named
  spare = fill_up(able, named, edit plan)
  spec most = covered(plan)
  proof first_plan_covers_most(able, named, plan, spare)
  for job, holder in holders {
    invariant named.size == holders.size
      and is_plan(able, named, most, plan)
      and covered(plan) == most

    // No holder so far was passed over without need.
    invariant are_holders_tried(able, holders, named, most, job)

    spec before = named
    if holder is some(worker) {
      name_one(able, job, worker, worker + 1, edit named, edit plan)
    }

    proof next_holder_is_tried(able, holders, before, named, most, job)
  }

  spec staying = named
  for job in 0..holders.size {
    // Nor was any junior.
    invariant are_juniors_tried(able, staying, named, most, job)

    spec before = named
    if named[job] is none { name_one(able, job, 0, able.size, edit named, edit plan) }
    proof next_junior_is_tried(able, staying, before, named, most, job)
  }

  proof best_plan_leaves_nobody_idle(able, plan)
  proof steps_are_in_turn(able, holders, staying, named, plan, most)
  named
}

// Gives the job to the most junior, from `first` up to but not including `end`, with whom as many
// jobs can still be covered.
fn name_one(
  able: [BitSet],
  job: Job,
  first: Worker,
  end: Worker,
  edit named: List<Worker?>,
  edit plan: List<Worker?>,
) {
  require end <= able.size and job < named.size and named[job] is none
  proved require is_plan(able, named, covered(plan), plan)
    and covers_most(able, named.size, covered(plan))
  claim is_plan(able, named, covered(plan), plan) and covered(plan) == covered(old plan)
  claim differs_only_at(named, old named, job)
    and if named[job] is some(worker) { first <= worker < end }
  claim is_most_junior(able, old named, covered(plan), job, named[job], first, end)

  spec most = covered(plan)
  var candidates = idle(able.size, named)
  for worker in reverse first..end {
    invariant named == old named and plan == old plan
    invariant every one in named { not is_among(one, candidates) }
    invariant every other in first..end {
      (other < worker and candidates.has(other)) or is_ruled_out(able, old named, most, job, other)
    }

    if not candidates.has(worker) or not able[worker].has(job) { continue }
    var trial = copy plan
    if trial.find(worker) is some(other_job) { trial[other_job] = none }
    trial[job] = worker
    named[job] = worker

    // If this trial fails, the next is with someone who can be spared, so there's no third.
    candidates = fill_up(able, named, edit trial)
    if trial.count(one => one is not none) >= plan.count(one => one is not none) {
      plan = trial
      return
    }

    proof failure_rules_out(able, old named, most, job, named, trial, candidates)
    named[job] = none
  }
}

// Returns the workers who have none of the jobs.
fn idle(crew_size: Size, choice: [Worker?]) -> BitSet {
  claim every worker: Int {
    result.has(worker) == (0 <= worker < crew_size and every one in choice { one != worker })
  }

  var workers = BitSet().complement(crew_size)
  for one in choice {
    if one is some(worker) { workers.remove(worker) }
  }

  workers
}

// The worker at position `by` in a list of spares could take over the job.
data Relief { job: Job, by: Size }

// Someone whom a plan can do without, since they have no job in it or can be relieved of theirs.
data Spare { worker: Worker, relief: Relief? = none }

// Covers as many more jobs as it can without moving those who are named. Returns the workers who
// could then be spared, each without a job going short.
fn fill_up(able: [BitSet], named: [Worker?], edit plan: List<Worker?>) -> BitSet {
  proved require is_plan(able, named, 0, plan)
  claim is_plan(able, named, 0, plan) and is_closed(able, named, plan, result)

  loop {
    (spares, opening) = search(able, named, plan)
    relief = opening else return BitSet.of(spares.map(spare => spare.worker))

    // Fill the opening, and then each job that this leaves, until someone moves who had none.
    var step = relief
    loop {
      invariant is_plan(able, named, 0, plan) and are_spares(able, named, plan, spares, step.by + 1)
      invariant can_relieve(able, named, spares, step) and plan[step.job] is none

      plan[step.job] = spares[step.by].worker
      step = spares[step.by].relief else break
      plan[step.job] = none
    }
  }
}

// Lists those who can be spared, and stops early if one of them could take a job that has nobody.
fn search(able: [BitSet], named: [Worker?], plan: [Worker?]) -> (List<Spare>, Relief?) {
  proved require is_plan(able, named, 0, plan)
  claim are_spares(able, named, plan, result.0, result.0.size)
  claim if result.1 is some(opening) {
    can_relieve(able, named, result.0, opening) and plan[opening.job] is none
  } else {
    lists_idle(able, plan, result.0) and are_followed(able, named, plan, result.0, result.0.size)
  }

  var spares = idle(able.size, plan).list().map(worker => Spare { worker })
  var unreached = BitSet()
  for job, one in named {
    invariant every other: Int {
      unreached.has(other) == (0 <= other < job and named[other] is none)
    }

    if one is none { unreached.add(job) }
  }

  var by: Size = 0
  while by < spares.size {
    invariant lists_idle(able, plan, spares) and are_followed(able, named, plan, spares, by)
    invariant are_unreached(named, plan, spares, unreached)

    spec before = spares
    var reached = copy able[spares[by].worker]
    reached.retain_all(unreached)
    jobs = reached.list()
    for at, job in jobs {
      invariant before.is_prefix_of(spares) and spares.size == before.size + at
      invariant every done in 0..at { plan[jobs[done]] == spares[before.size + done].worker }
      invariant are_spares(able, named, plan, spares, spares.size)

      worker = plan[job] else return (spares, Relief { job, by })
      spares.push(Spare { worker, relief: Relief { job, by } })
    }

    unreached.remove_all(reached)
    by += 1
  }

  (spares, none)
}
