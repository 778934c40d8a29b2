// Matches workers to slots, so that as many slots as possible are covered. It knows nothing of
// dates, names or qualifications: `able` has, for each worker, the slots that they could take.

part specs/matching, proofs/matching

import bitset { BitSet }
import ./bidding { Worker }

// A position in the list of jobs that need covering, and not in the depot's list of assignments.
pub type Slot = Size

// Returns each slot's worker, if it gets one. First each of the `holders` keeps their slot, in
// order, and then each remaining slot gets the most junior. Anyone is passed over if choosing them
// would mean that fewer slots can be covered.
pub fn choose(able: [BitSet], holders: [Worker?]) -> List<Worker?> {
  claim is_best(able, holders, result)

  // The plan is one way to cover the most slots, and always has those who are named so far.
  var named = List<Worker?>.filled(holders.size, none), plan = copy named
  releasable = fill_up(able, named, edit plan)
  spec most = covered(plan)
  proof first_plan_covers_most(able, named, plan, releasable)
  for slot, holder in holders {
    // Naming someone never makes the plan cover fewer slots.
    invariant named.size == holders.size
      and is_plan(able, named, most, plan)
      and covered(plan) == most

    // No holder so far was passed over without need.
    invariant are_holders_tried(able, holders, named, most, slot)

    spec before = named
    if holder is some(worker) and able[worker].has(slot) and not named.has(holder) {
      _ = try_to_name(able, slot, worker, edit named, edit plan)
    }

    proof next_holder_is_tried(able, holders, before, named, most, slot)
  }

  spec staying = named
  for slot in 0..holders.size {
    // Nor was any junior.
    invariant are_juniors_tried(able, staying, named, most, slot)

    spec before = named
    if named[slot] is none { name_most_junior(able, slot, edit named, edit plan) }
    proof next_junior_is_tried(able, staying, before, named, most, slot)
  }

  proof best_plan_leaves_nobody_idle(able, plan)
  proof steps_are_in_turn(able, holders, staying, named, plan, most)
  named
}

// Gives the slot to the most junior with whom as many slots can still be covered.
fn name_most_junior(
  able: [BitSet],
  slot: Slot,
  edit named: List<Worker?>,
  edit plan: List<Worker?>,
) {
  require slot < named.size and named[slot] is none
  proved require is_plan(able, named, covered(plan), plan)
    and covers_most(able, named.size, covered(plan))
  claim is_plan(able, named, covered(plan), plan) and covered(plan) == covered(old plan)
  claim differs_only_at(named, old named, slot)
    and if named[slot] is some(worker) { worker < able.size }
  claim is_most_junior(able, old named, covered(plan), slot, named[slot])

  spec most = covered(plan)
  var candidates = idle(able.size, named)
  for worker in reverse 0..able.size {
    invariant named == old named and plan == old plan
    invariant every one in named { not is_among(one, candidates) }
    invariant every other in 0..able.size {
      (other < worker and candidates.has(other)) or is_ruled_out(able, old named, most, slot, other)
    }

    if not candidates.has(worker) or not able[worker].has(slot) { continue }

    // A trial is a whole search, so it would be slow to try everyone in turn. But one that fails
    // says who could succeed, and skipping the rest means that a slot needs at most two.
    match try_to_name(able, slot, worker, edit named, edit plan) {
      :named => return
      :passed_over(others) => candidates = others
    }
  }
}

// If a worker is passed over, only the `others` could have the slot without another going short.
type Outcome = named | passed_over(others: BitSet)

// Gives the slot to the worker if as many slots can still be covered, and otherwise changes
// nothing.
fn try_to_name(
  able: [BitSet],
  slot: Slot,
  worker: Worker,
  edit named: List<Worker?>,
  edit plan: List<Worker?>,
) -> Outcome {
  require worker < able.size and slot < named.size and named[slot] is none
  proved require able[worker].has(slot) and every one in named { one != worker }
  proved require is_plan(able, named, covered(plan), plan)
    and covers_most(able, named.size, covered(plan))
  claim is_plan(able, named, covered(plan), plan) and covered(plan) == covered(old plan)
  claim if result is :passed_over(others) {
    named == old named
      and plan == old plan
      and not others.has(worker)
      and (every one in named { not is_among(one, others) })
      and every other in 0..able.size {
        others.has(other) or is_ruled_out(able, old named, covered(old plan), slot, other)
      }
  } else {
    differs_only_at(named, old named, slot) and named[slot] == worker
  }

  spec most = covered(plan)
  var trial = copy plan
  if trial.find(worker) is some(other_slot) { trial[other_slot] = none }
  trial[slot] = worker
  named[slot] = worker
  releasable = fill_up(able, named, edit trial)
  if trial.count(one => one is not none) >= plan.count(one => one is not none) {
    plan = trial
    return :named
  }

  proof failure_rules_out(able, old named, most, slot, named, trial, releasable)
  named[slot] = none
  :passed_over(releasable)
}

// Returns the workers who have none of the slots.
fn idle(crew_size: Size, choice: [Worker?]) -> BitSet {
  claim every worker: Int {
    result.has(worker) == (0 <= worker < crew_size and every one in choice { one != worker })
  }

  var workers = BitSet().complement(crew_size)
  for one in choice {
    if one is some(worker) { workers.remove(worker) }
  }

  workers
}

// The worker at position `by` in a list of the releasable could take over the slot.
data Relief { slot: Slot, by: Size }

// Someone whom a plan can do without, since they have no slot in it or can be relieved of theirs.
data Releasable { worker: Worker, relief: Relief? = none }

// Covers as many more slots as it can without moving those who are named. Returns the workers who
// could then be released, each without a slot going short.
fn fill_up(able: [BitSet], named: [Worker?], edit plan: List<Worker?>) -> BitSet {
  proved require is_plan(able, named, 0, plan)
  claim is_plan(able, named, 0, plan) and is_closed(able, named, plan, result)

  loop {
    (releasable, opening) = search(able, named, plan)
    relief = opening else return BitSet.of(releasable.map(one => one.worker))

    // Fill the opening, and then each slot that this leaves, until someone moves who had none.
    var step = relief
    loop {
      invariant is_plan(able, named, 0, plan)
        and are_releasable(able, named, plan, releasable, step.by + 1)
      invariant can_relieve(able, named, releasable, step) and plan[step.slot] is none

      plan[step.slot] = releasable[step.by].worker
      step = releasable[step.by].relief else break
      plan[step.slot] = none
    }
  }
}

// Lists those who can be released, and stops early if one of them could take a slot that has
// nobody.
fn search(able: [BitSet], named: [Worker?], plan: [Worker?]) -> (List<Releasable>, Relief?) {
  proved require is_plan(able, named, 0, plan)
  claim are_releasable(able, named, plan, result.0, result.0.size)
  claim if result.1 is some(opening) {
    can_relieve(able, named, result.0, opening) and plan[opening.slot] is none
  } else {
    lists_idle(able, plan, result.0) and are_followed(able, named, plan, result.0, result.0.size)
  }

  var releasable = idle(able.size, plan).list().map(worker => Releasable { worker })
  var unreached = BitSet()
  for slot, one in named {
    invariant every other: Int {
      unreached.has(other) == (0 <= other < slot and named[other] is none)
    }

    if one is none { unreached.add(slot) }
  }

  var by: Size = 0
  while by < releasable.size {
    invariant lists_idle(able, plan, releasable) and are_followed(able, named, plan, releasable, by)
    invariant are_unreached(named, plan, releasable, unreached)

    spec before = releasable
    var reached = copy able[releasable[by].worker]
    reached.retain_all(unreached)
    slots = reached.list()
    for at, slot in slots {
      invariant before.is_prefix_of(releasable) and releasable.size == before.size + at
      invariant every done in 0..at { plan[slots[done]] == releasable[before.size + done].worker }
      invariant are_releasable(able, named, plan, releasable, releasable.size)

      worker = plan[slot] else return (releasable, Relief { slot, by })
      releasable.push(Releasable { worker, relief: Relief { slot, by } })
    }

    unreached.remove_all(reached)
    by += 1
  }

  (releasable, none)
}
