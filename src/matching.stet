// Matches workers to jobs, so that as many jobs as possible are covered. It knows nothing of dates,
// names or qualifications: `able` has, for each worker, the jobs that they could take.

import bitset { BitSet }
import ./bidding { Worker }

// A position in the list of jobs that need covering.
pub type Job = Size

// Returns each job's worker, if it gets one. First each of the `holders` keeps their job, in order,
// and then each remaining job gets the most junior. Anyone is passed over if choosing them would
// mean that fewer jobs can be covered.
pub fn choose(able: [BitSet], holders: [Worker?]) -> List<Worker?> {
  // The plan is one way to cover the most jobs, and always has those who are named so far.
  var named = List<Worker?>.filled(holders.size, none), plan = copy named
  _ = fill_up(able, named, edit plan)
  for job, holder in holders {
    if holder is some(worker) {
      name_one(able, job, worker, worker + 1, edit named, edit plan)
    }
  }

  for job in 0..holders.size {
    if named[job] is none { name_one(able, job, 0, able.size, edit named, edit plan) }
  }

  named
}

// Gives the job to the most junior, from `first` up to but not including `end`, with whom as many
// jobs can still be covered.
fn name_one(
  able: [BitSet],
  job: Job,
  first: Worker,
  end: Worker,
  edit named: List<Worker?>,
  edit plan: List<Worker?>,
) {
  var candidates = idle(able.size, named)
  for worker in reverse first..end {
    if not candidates.has(worker) or not able[worker].has(job) { continue }
    var trial = copy plan
    if trial.find(worker) is some(other_job) { trial[other_job] = none }
    trial[job] = worker
    named[job] = worker

    // If this trial fails, the next is with someone who can be spared, so there's no third.
    candidates = fill_up(able, named, edit trial)
    if trial.count(one => one is not none) >= plan.count(one => one is not none) {
      plan = trial
      return
    }

    named[job] = none
  }
}

// Returns the workers who have none of the jobs.
fn idle(crew_size: Size, choice: [Worker?]) -> BitSet {
  var workers = BitSet().complement(crew_size)
  for one in choice {
    if one is some(worker) { workers.remove(worker) }
  }

  workers
}

// The worker at position `by` in a list of spares could take over the job.
data Relief { job: Job, by: Size }

// Someone whom a plan can do without, since they have no job in it or can be relieved of theirs.
data Spare { worker: Worker, relief: Relief? = none }

// Covers as many more jobs as it can without moving those who are named. Returns the workers who
// could then be spared, each without a job going short.
fn fill_up(able: [BitSet], named: [Worker?], edit plan: List<Worker?>) -> BitSet {
  loop {
    (spares, opening) = search(able, named, plan)
    relief = opening else return BitSet.of(spares.map(spare => spare.worker))
    shift(spares, relief, edit plan)
  }
}

// Lists those who can be spared, and stops early if one of them could take a job that has nobody.
fn search(able: [BitSet], named: [Worker?], plan: [Worker?]) -> (List<Spare>, Relief?) {
  var spares = idle(able.size, plan).list().map(worker => Spare { worker })
  var unreached = BitSet()
  for job, one in named {
    if one is none { unreached.add(job) }
  }

  var by: Size = 0
  while by < spares.size {
    var reached = copy able[spares[by].worker]
    reached.retain_all(unreached)
    for job in reached.list() {
      worker = plan[job] else return (spares, Relief { job, by })
      spares.push(Spare { worker, relief: Relief { job, by } })
    }

    unreached.remove_all(reached)
    by += 1
  }

  (spares, none)
}

// Fills the opening, and then each job that this leaves, until someone moves who had none.
fn shift(spares: [Spare], opening: Relief, edit plan: List<Worker?>) {
  var step = opening
  loop {
    plan[step.job] = spares[step.by].worker
    step = spares[step.by].relief else return
    plan[step.job] = none
  }
}
