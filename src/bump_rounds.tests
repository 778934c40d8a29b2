// A round that's marked `is_bump` leaves the right to bump with those who took no part in it.

import ../rebid
import ./outcomes { is_nobody_misplaced }
import ./records { Records, Round, Worker }
import ./report { Move }
import ./samples { extended_leave, held, jan, jobs, round, sample, worker }

fn bump(day: Int, bids: [Str] = []) -> Round { Round { ..round(day, bids), is_bump: true } }

// X and Y are abolished after `last`, and B and C aren't. Today is the 14th.
fn abolishing(take crew: List<Worker>, take rounds: List<Round>, last: Int) -> Records {
  sample(crew, rounds, jobs(["X", "Y"], last) + jobs(["B", "C"]), today: 14, paid_through: 4)
}

fn is_bos_bump_undone(given: Records) -> Bool {
  rebid.correct(given).moves
    == [Move { worker: "bo", from: "C", to: none }, Move { worker: "cy", from: none, to: "C" }]
}

// Ann and bo lose their jobs together. She bumps di on the 7th, and he bumps cy on the 12th.
fn two_bumps() -> Records {
  crew = [
    worker("ann", holdings: [held("X", 1), held("B", 7)]),
    worker("bo", holdings: [held("Y", 1), held("C", 12)]),
    worker("cy", holdings: [held("C", 1, 11)]),
    worker("di", holdings: [held("B", 1, 6)]),
  ]

  abolishing(crew, [round(5), bump(7, ["ann B"]), round(12, ["bo C"])], 5)
}

test "one person's bump leaves everyone else's right to bump" {
  expect is_nobody_misplaced(two_bumps())
}

test "an earlier bid is fallen back on in the next unmarked round" {
  var given = two_bumps()
  given.rounds = [round(5, ["bo C"]), bump(7, ["ann B"]), round(12)]
  expect is_nobody_misplaced(given)
}

test "an empty bid wipes out the one that would have been fallen back on" {
  crew = [
    worker("ann", holdings: [held("X", 5), held("B", 12)]),
    worker("bo", holdings: [held("B", 1, 11)]),
  ]
  var given = abolishing(crew, [round(5, ["ann X B"]), round(8), round(12)], 11)
  expect is_nobody_misplaced(given)
  given.rounds[1] = round(8, ["ann"])
  expect rebid.correct(given).moves
    == [Move { worker: "ann", from: "B", to: none }, Move { worker: "bo", from: none, to: "B" }]
}

test "the right is used up by an unmarked round, or by any bid in a marked one" {
  var given = two_bumps()
  given.rounds[1] = each(round(7, ["ann B"]), bump(7, ["ann B", "bo B"]), bump(7, ["ann B", "bo"]))
  expect is_bos_bump_undone(given)
}

test "someone who is bumped in a marked round may bump in the next" {
  crew = [
    worker("ann", holdings: [held("X", 1), held("B", 5)]),
    worker("bo", holdings: [held("B", 1, 4), held("C", 7)]),
    worker("cy", holdings: [held("C", 1, 6)]),
  ]

  var given = abolishing(crew, [bump(5, ["ann B"]), bump(7, ["bo C"])], 4)
  expect is_nobody_misplaced(given)
  given.rounds[0].is_bump = false
  expect is_bos_bump_undone(given)
}

test "someone who is bumped in a marked round doesn't fall back until later" {
  crew = [
    worker("ann", holdings: [held("X", 1), held("B", 7)]),
    worker("bo", holdings: [held("B", 1, 6), held("C", 12)]),
    worker("cy", holdings: [held("C", 1, 11)]),
  ]

  expect is_nobody_misplaced(
    abolishing(crew, [round(5, ["bo C"]), bump(7, ["ann B"]), round(12)], 5)
  )
}

test "with no bid, the job that was lost isn't taken back in a marked round, but is still their own" {
  ann = Worker {
    ..worker("ann", holdings: [held("B", 1, 5), held("B", 12)]),
    leave: [extended_leave(6, 6)],
  }

  crew = [ann, worker("bo", holdings: [held("B", 9, 11)])]
  expect is_nobody_misplaced(abolishing(crew, [round(5), bump(7), bump(9, ["bo B"]), round(12)], 5))
}

test "a job that's lost in a marked round is still their own" {
  ann = Worker { ..worker("ann", holdings: [held("X", 1), held("B", 7)]), last_day: jan(8) }
  crew = [ann, worker("bo", holdings: [held("B", 1, 6), held("B", 12)])]
  expect is_nobody_misplaced(abolishing(crew, [round(5), bump(7, ["ann B"]), round(12)], 5))
}

test "a bid that's filed on extended leave doesn't use up the right, even in a marked round" {
  var given = two_bumps()
  given.workers[1].leave = [extended_leave(7, 7)]
  given.rounds[1].bids["bo"] = ["B"]
  expect is_nobody_misplaced(given)
}

test "a marked round gives no right to someone who was simply spare" {
  crew = [worker("ann"), worker("bo", holdings: [held("B", 1)])]
  expect is_nobody_misplaced(abolishing(crew, [bump(5), round(12, ["ann B"])], 5))
}
