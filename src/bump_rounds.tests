// A round that's marked `is_bump` leaves the right to bump with those who took no part in it.

import ../rebid
import ./outcomes { is_nobody_misplaced }
import ./records { Assignment, Holding, Records, Round, Worker }
import ./report { Move }
import ./samples { extended_leave, held, jan, round, sample, worker }

fn bump(day: Int, bids: [Str] = []) -> Round { Round { ..round(day, bids), is_bump: true } }

fn holder(id: Str, take holdings: List<Holding>) -> Worker {
  Worker { ..worker(id), held: holdings }
}

// Today is the 14th. X and Y are abolished after `last`.
fn depot(take crew: List<Worker>, take rounds: List<Round>, last: Int) -> Records {
  Records {
    ..sample(crew, rounds),
    today: jan(14),
    paid_through: jan(4),
    assignments: ["X", "Y"].map(id => Assignment { id, routes: [], last_day: jan(last) })
      + ["B", "C"].map(id => Assignment { id, routes: [] }),
  }
}

fn is_bos_bump_undone(given: Records) -> Bool {
  rebid.correct(given).moves
    == [Move { worker: "bo", from: "C", to: none }, Move { worker: "cy", from: none, to: "C" }]
}

// Ann and bo lose their jobs together. She bumps di on the 7th, and he bumps cy on the 12th.
fn two_bumps() -> Records {
  crew = [
    holder("ann", [held("X", 1), held("B", 7)]),
    holder("bo", [held("Y", 1), held("C", 12)]),
    holder("cy", [held("C", 1, 11)]),
    holder("di", [held("B", 1, 6)]),
  ]

  depot(crew, [round(5), bump(7, ["ann B"]), round(12, ["bo C"])], 5)
}

test "one person's bump leaves everyone else's right to bump" {
  expect is_nobody_misplaced(two_bumps())
}

test "an earlier bid is fallen back on in the next unmarked round" {
  var given = two_bumps()
  given.rounds = [round(5, ["bo C"]), bump(7, ["ann B"]), round(12)]
  expect is_nobody_misplaced(given)
}

test "an empty bid wipes out the one that would have been fallen back on" {
  crew = [holder("ann", [held("X", 5), held("B", 12)]), holder("bo", [held("B", 1, 11)])]
  var given = depot(crew, [round(5, ["ann X B"]), round(8), round(12)], 11)
  expect is_nobody_misplaced(given)
  given.rounds[1] = round(8, ["ann"])
  expect rebid.correct(given).moves
    == [Move { worker: "ann", from: "B", to: none }, Move { worker: "bo", from: none, to: "B" }]
}

test "the right is used up by an unmarked round, or by any bid in a marked one" {
  var given = two_bumps()
  given.rounds[1] = each(round(7, ["ann B"]), bump(7, ["ann B", "bo B"]), bump(7, ["ann B", "bo"]))
  expect is_bos_bump_undone(given)
}

test "someone who is bumped in a marked round may bump in the next" {
  crew = [
    holder("ann", [held("X", 1), held("B", 5)]),
    holder("bo", [held("B", 1, 4), held("C", 7)]),
    holder("cy", [held("C", 1, 6)]),
  ]

  var given = depot(crew, [bump(5, ["ann B"]), bump(7, ["bo C"])], 4)
  expect is_nobody_misplaced(given)
  given.rounds[0].is_bump = false
  expect is_bos_bump_undone(given)
}

test "someone who is bumped in a marked round doesn't fall back until later" {
  crew = [
    holder("ann", [held("X", 1), held("B", 7)]),
    holder("bo", [held("B", 1, 6), held("C", 12)]),
    holder("cy", [held("C", 1, 11)]),
  ]

  expect is_nobody_misplaced(depot(crew, [round(5, ["bo C"]), bump(7, ["ann B"]), round(12)], 5))
}

test "with no bid, the job that was lost isn't taken back in a marked round, but is still their own" {
  ann = Worker { ..holder("ann", [held("B", 1, 5), held("B", 12)]), leave: [extended_leave(6, 6)] }
  crew = [ann, holder("bo", [held("B", 9, 11)])]
  expect is_nobody_misplaced(depot(crew, [round(5), bump(7), bump(9, ["bo B"]), round(12)], 5))
}

test "a job that's lost in a marked round is still their own" {
  ann = Worker { ..holder("ann", [held("X", 1), held("B", 7)]), last_day: jan(8) }
  crew = [ann, holder("bo", [held("B", 1, 6), held("B", 12)])]
  expect is_nobody_misplaced(depot(crew, [round(5), bump(7, ["ann B"]), round(12)], 5))
}

test "a bid that's filed on extended leave doesn't use up the right, even in a marked round" {
  var given = two_bumps()
  given.workers[1].leave = [extended_leave(7, 7)]
  given.rounds[1].bids["bo"] = ["B"]
  expect is_nobody_misplaced(given)
}

test "a marked round gives no right to someone who was simply spare" {
  crew = [worker("ann"), holder("bo", [held("B", 1)])]
  expect is_nobody_misplaced(depot(crew, [bump(5), round(12, ["ann B"])], 5))
}
