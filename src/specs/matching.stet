// What it means for a choice of workers to cover the most slots, and to be made in turn.

part of matching

// All that `choose` guarantees.
pub spec fn is_best(able: [BitSet], holders: [Worker?], choice: [Worker?]) -> Bool {
  is_choice(able, holders.size, choice)
    and covers_most(able, holders.size, covered(choice))
    and is_nobody_idle(able, choice)
    and is_in_turn(able, holders, choice)
}

// Each slot has nobody or someone who could take it, and nobody has two.
pub spec fn is_choice(able: [BitSet], slot_count: Int, choice: [Worker?]) -> Bool {
  choice.size == slot_count
    and (every slot, one in choice {
      if one is some(worker) { worker < able.size and able[worker].has(slot) }
    })
    and has_nobody_twice(choice)
}

pub spec fn has_nobody_twice(choice: [Worker?]) -> Bool {
  every a in 0..choice.size, b in 0..choice.size {
    if choice[a] is not none and choice[a] == choice[b] { a == b }
  }
}

pub spec fn covered(choice: [Worker?]) -> Int { choice.count(one => one is not none) }

pub spec fn covers_most(able: [BitSet], slot_count: Int, most: Int) -> Bool {
  opaque
  every other: List<Worker?> {
    if is_choice(able, slot_count, other) { covered(other) <= most }
  }
}

// A slot has nobody only if everyone who could take it has another.
pub spec fn is_nobody_idle(able: [BitSet], choice: [Worker?]) -> Bool {
  every slot in 0..choice.size, worker in 0..able.size {
    if choice[slot] is none and able[worker].has(slot) {
      any one in choice { one == worker }
    }
  }
}

// The other choice has the same workers as this one on the slots before `end`, where this has any.
pub spec fn follows(other: [Worker?], choice: [Worker?], end: Int) -> Bool {
  other.size == choice.size and every slot, one in choice {
    if slot < end and one is not none { other[slot] == one }
  }
}

// The other choice keeps each holder that this one does, on the slots before `end`.
pub spec fn keeps_holders(
  other: [Worker?],
  choice: [Worker?],
  holders: [Worker?],
  end: Int,
) -> Bool {
  other.size == choice.size and holders.size == choice.size and every slot, one in choice {
    if slot < end and one is not none and one == holders[slot] { other[slot] == one }
  }
}

// Nobody is passed over at a step, if another choice has them and all the earlier steps, and covers
// as many slots.
pub spec fn is_in_turn(able: [BitSet], holders: [Worker?], choice: [Worker?]) -> Bool {
  opaque
  every slot in 0..choice.size, other: List<Worker?> {
    if is_choice(able, choice.size, other)
        and covered(other) >= covered(choice)
        and other[slot] is some(worker) {
      (if keeps_holders(other, choice, holders, slot) and holders[slot] == worker {
        choice[slot] == worker
      })
        and if keeps_holders(other, choice, holders, choice.size) and follows(other, choice, slot) {
          choice[slot] is some(named) and worker <= named
        }
    }
  }
}
