// Why a plan covers the most slots, and why nobody is passed over without need.

part of matching

// The choice covers `most` slots or more, and has everyone who is named.
spec fn is_plan(able: [BitSet], named: [Worker?], most: Int, choice: [Worker?]) -> Bool {
  is_choice(able, named.size, choice)
    and covered(choice) >= most
    and follows(choice, named, named.size)
}

// No plan with those who are named gives the slot to this worker.
spec fn is_ruled_out(able: [BitSet], named: [Worker?], most: Int, slot: Slot, worker: Int) -> Bool {
  opaque
  every other: List<Worker?> {
    if is_plan(able, named, most, other) and slot < other.size { other[slot] != worker }
  }
}

// The first `count` of these have no slot in the plan, or one that an earlier of them could take.
spec fn are_releasable(
  able: [BitSet],
  named: [Worker?],
  plan: [Worker?],
  releasable: [Releasable],
  count: Int,
) -> Bool {
  count <= releasable.size and every at in 0..count {
    spec worker = releasable[at].worker
    worker < able.size
      and if releasable[at].relief is some(relief) {
        relief.by < at
          and can_relieve(able, named, releasable, relief)
          and plan.get(relief.slot) == some(some(worker))
          and every earlier in 0..=relief.by { releasable[earlier].worker != worker }
      } else {
        every one in plan { one != worker }
      }
  }
}

spec fn can_relieve(
  able: [BitSet],
  named: [Worker?],
  releasable: [Releasable],
  relief: Relief,
) -> Bool {
  relief.by < releasable.size
    and releasable[relief.by].worker < able.size
    and able[releasable[relief.by].worker].has(relief.slot)
    and relief.slot < named.size
    and named[relief.slot] is none
}

spec fn is_reached(one: Worker?, releasable: [Releasable]) -> Bool {
  any entry in releasable { one == entry.worker }
}

spec fn lists_idle(able: [BitSet], plan: [Worker?], releasable: [Releasable]) -> Bool {
  every worker in 0..able.size {
    (any entry in releasable { entry.worker == worker }) or any one in plan { one == worker }
  }
}

// Whoever has a slot that one of the first `count` of these could take is among them too.
spec fn are_followed(
  able: [BitSet],
  named: [Worker?],
  plan: [Worker?],
  releasable: [Releasable],
  count: Int,
) -> Bool {
  plan.size == named.size
    and count <= releasable.size
    and every at in 0..count, slot in 0..plan.size {
      if releasable[at].worker < able.size
          and able[releasable[at].worker].has(slot)
          and named[slot] is none {
        is_reached(plan[slot], releasable)
      }
    }
}

// These are the slots that aren't named, and whose workers haven't been reached yet.
spec fn are_unreached(
  named: [Worker?],
  plan: [Worker?],
  releasable: [Releasable],
  slots: BitSet,
) -> Bool {
  plan.size == named.size and every slot: Int {
    slots.has(slot)
      == (0 <= slot < named.size and named[slot] is none and not is_reached(plan[slot], releasable))
  }
}

// Everyone with no slot is in the set, and nobody who is named. Any other slot that one of them
// could take is covered by one of them already.
spec fn is_closed(able: [BitSet], named: [Worker?], plan: [Worker?], workers: BitSet) -> Bool {
  plan.size == named.size
    and (every worker in 0..able.size {
      workers.has(worker) or any one in plan { one == worker }
    })
    and (every one in named { not is_among(one, workers) })
    and every worker in 0..able.size, slot in 0..plan.size {
      if workers.has(worker) and able[worker].has(slot) and named[slot] is none {
        is_among(plan[slot], workers)
      }
    }
}

spec fn is_among(one: Worker?, workers: BitSet) -> Bool {
  one is some(worker) and workers.has(worker)
}

spec fn is_outside(one: Worker?, workers: BitSet) -> Bool {
  one is some(worker) and not workers.has(worker)
}

// If the plan has each worker outside the set that the other choice has, it has as many of them.
proof fn outsiders_fit(other: [Worker?], plan: [Worker?], workers: BitSet) {
  require has_nobody_twice(other)
  require every one in other {
    if is_outside(one, workers) { plan.has(one) }
  }

  decreases other.size
  claim other.count(one => is_outside(one, workers)) <= plan.count(one => is_outside(one, workers))

  if other.last() is some(last) {
    rest = other[..other.size - 1]
    if is_outside(last, workers) and plan.find(last) is some(slot) {
      outsiders_fit(rest, plan.with_item_at(slot, none), workers)
    } else {
      outsiders_fit(rest, plan, workers)
    }
  }
}

// Another choice can't use the set's workers on more slots than the plan does, nor the rest, whom
// the plan uses already. That's unless it puts one of the set on a slot that's named.
proof fn closed_plan_is_best(
  able: [BitSet],
  named: [Worker?],
  plan: [Worker?],
  workers: BitSet,
  other: [Worker?],
) {
  require is_closed(able, named, plan, workers), is_choice(able, named.size, other)
  require every slot, one in named { one is none or not is_among(other[slot], workers) }
  claim covered(other) <= covered(plan)

  outsiders_fit(other, plan, workers)
  insiders_fit(other, plan, workers)
  covered_splits(other, workers)
  covered_splits(plan, workers)
}

proof fn insiders_fit(other: [Worker?], plan: [Worker?], workers: BitSet) {
  require other.size == plan.size
  require every slot, one in other {
    if is_among(one, workers) { is_among(plan[slot], workers) }
  }

  claim other.count(one => is_among(one, workers)) <= plan.count(one => is_among(one, workers))

  if other.size > 0 {
    insiders_fit(other[..other.size - 1], plan[..plan.size - 1], workers)
  }
}

proof fn covered_splits(choice: [Worker?], workers: BitSet) {
  claim covered(choice)
    == choice.count(one => is_among(one, workers)) + choice.count(one => is_outside(one, workers))
}

proof fn first_plan_covers_most(
  able: [BitSet],
  named: [Worker?],
  plan: [Worker?],
  workers: BitSet,
) {
  require is_closed(able, named, plan, workers), every one in named { one is none }
  claim covers_most(able, named.size, covered(plan))

  prove every other: List<Worker?> {
    if is_choice(able, named.size, other) { covered(other) <= covered(plan) }
  } by {
    closed_plan_is_best(able, named, plan, workers, other)
  }
}

// If a trial falls short, so would one with anybody whom it can't release.
proof fn failure_rules_out(
  able: [BitSet],
  named: [Worker?],
  most: Int,
  slot: Slot,
  tried: [Worker?],
  trial: [Worker?],
  workers: BitSet,
) {
  require is_closed(able, tried, trial, workers), covered(trial) < most, slot < named.size
  require tried.size == named.size,
    every other_slot, one in tried { other_slot == slot or one == named[other_slot] }
  claim every worker in 0..able.size {
    workers.has(worker) or is_ruled_out(able, named, most, slot, worker)
  }

  prove every other: List<Worker?> {
    if is_plan(able, named, most, other) { is_among(other[slot], workers) }
  } by {
    if not is_among(other[slot], workers) {
      closed_plan_is_best(able, tried, trial, workers, other)
    }
  }
}

// A holder before `end` is named for their slot, unless no plan has them and those named before.
spec fn are_holders_tried(
  able: [BitSet],
  holders: [Worker?],
  named: [Worker?],
  most: Int,
  end: Int,
) -> Bool {
  opaque
  holders.size == named.size and every slot in 0..named.size, other: List<Worker?> {
    if slot < end
        and is_choice(able, named.size, other)
        and covered(other) >= most
        and follows(other, named, slot)
        and holders[slot] is not none
        and other[slot] == holders[slot] {
      named[slot] == holders[slot]
    }
  }
}

// Each slot before `end` has the most junior that any plan gives it, with those who were named
// before.
spec fn are_juniors_tried(
  able: [BitSet],
  staying: [Worker?],
  named: [Worker?],
  most: Int,
  end: Int,
) -> Bool {
  opaque
  staying.size == named.size and every slot in 0..named.size, other: List<Worker?> {
    if slot < end
        and is_plan(able, staying, most, other)
        and follows(other, named, slot)
        and other[slot] is some(worker) {
      named[slot] is some(junior) and worker <= junior
    }
  }
}

// Only this slot's entry has changed.
spec fn differs_only_at(after: [Worker?], before: [Worker?], slot: Int) -> Bool {
  after.size == before.size
    and every other in 0..after.size { other == slot or after[other] == before[other] }
}

// Everyone who is junior to the slot's worker is ruled out, or everyone if it has none.
spec fn is_most_junior(
  able: [BitSet],
  before: [Worker?],
  most: Int,
  slot: Slot,
  one: Worker?,
) -> Bool {
  every worker in 0..able.size {
    (one is some(junior) and worker <= junior) or is_ruled_out(able, before, most, slot, worker)
  }
}

proof fn next_holder_is_tried(
  able: [BitSet],
  holders: [Worker?],
  before: [Worker?],
  after: [Worker?],
  most: Int,
  slot: Slot,
) {
  require are_holders_tried(able, holders, before, most, slot),
    slot < before.size,
    holders.size == before.size
  require differs_only_at(after, before, slot),
    every later in slot..before.size { before[later] is none }
  require if holders[slot] is some(worker) {
    after[slot] == worker or is_ruled_out(able, before, most, slot, worker)
  }

  claim are_holders_tried(able, holders, after, most, slot + 1)
}

proof fn next_junior_is_tried(
  able: [BitSet],
  staying: [Worker?],
  before: [Worker?],
  after: [Worker?],
  most: Int,
  slot: Slot,
) {
  require are_juniors_tried(able, staying, before, most, slot),
    slot < before.size,
    staying.size == before.size
  require differs_only_at(after, before, slot),
    every later in slot..before.size { before[later] == staying[later] }
  require if before[slot] is none {
    is_most_junior(able, before, most, slot, after[slot])
  } else {
    after[slot] == before[slot]
  }

  claim are_juniors_tried(able, staying, after, most, slot + 1)

  prove every other: List<Worker?> {
    if is_plan(able, staying, most, other)
        and follows(other, before, slot)
        and other[slot] is some(worker) {
      after[slot] is some(junior) and worker <= junior
    }
  } by {
    if before[slot] is none and other[slot] is some(worker) {
      prove worker < able.size and not is_ruled_out(able, before, most, slot, worker)
    }
  }
}

proof fn steps_are_in_turn(
  able: [BitSet],
  holders: [Worker?],
  staying: [Worker?],
  named: [Worker?],
  plan: List<Worker?>,
  most: Int,
) {
  require is_plan(able, named, most, plan),
    follows(named, staying, staying.size),
    holders.size == named.size
  require every slot, one in staying { one is none or one == holders[slot] }
  require are_holders_tried(able, holders, staying, most, named.size)
  require are_juniors_tried(able, staying, named, most, named.size)
  claim named == plan
  claim is_in_turn(able, holders, named)

  prove every end in 0..=named.size, other: List<Worker?> {
    if keeps_holders(other, named, holders, end) { follows(other, staying, end) }
  }
}

proof fn best_plan_leaves_nobody_idle(able: [BitSet], plan: List<Worker?>) {
  require is_choice(able, plan.size, plan), covers_most(able, plan.size, covered(plan))
  claim is_nobody_idle(able, plan)

  // Otherwise giving them the slot would cover one more.
  prove every slot in 0..plan.size, worker in 0..able.size {
    if plan[slot] is none and able[worker].has(slot) {
      any one in plan { one == worker }
    }
  } by {
    better = plan.with_item_at(slot, worker)
    prove covered(better) == covered(plan) + 1
  }
}
