// Someone on extended leave gives up their job, and may bump when they're back.

import ../rebid
import ./outcomes { awards, is_nobody_misplaced, stretch }
import ./records { Records, Worker }
import ./report { Move, Stretch }
import ./samples { extended_leave, held, jan, jobs, leave, round, sample, worker }

// Jobs A and B have rounds on the 5th, the 19th and the 33rd, which is today.
fn three_rounds(take crew: List<Worker>, first_bids: [Str] = [], last_bids: [Str] = []) -> Records {
  rounds = [round(5, first_bids), round(19), round(33, last_bids)]
  sample(crew, rounds, jobs(["A", "B"]), today: 33, paid_through: 4)
}

fn on_leave(first: Int, last: Int) -> Stretch {
  Stretch { ..stretch(first, last, none, none), is_on_extended_leave: true }
}

// Ann gives up A on the 5th, and everyone really held what they should have.
fn ann_away() -> Records {
  three_rounds(
    [
      Worker {
        ..worker("ann"),
        held: [held("A", 1, 4), held("A", 33)],
        leave: [extended_leave(5, 25)],
      },
      worker("bo", holdings: [held("B", 1, 4), held("A", 5, 32), held("B", 33)]),
      worker("cy", holdings: [held("B", 5, 32)]),
    ],
    ["ann B A", "bo A B", "cy B"],
  )
}

test "the job is vacant from the first day, and its holder bumps in the first round back" {
  var given = ann_away()
  given.workers[0].leave[0].last_day = jan(each(25, 32))
  expect awards(given, each(5, 32)) == "ann -, bo A, cy B"
  expect awards(given, 33) == "ann A, bo B, cy -"
  expect is_nobody_misplaced(given) and rebid.correct(given).moves.is_empty()
}

test "a stretch ends where extended leave begins or ends, and ordinary leave splits none" {
  var given = ann_away()
  given.workers[0].leave =
    each([extended_leave(5, 25)], [leave(26, 28), extended_leave(10, 25), extended_leave(5, 9)])
  expect rebid.correct(given).workers[0].history
    == [on_leave(5, 25), stretch(26, 32, none, none), stretch(33, 33, "A", "A")]
}

test "someone who is still on leave gets no job and no move" {
  var given = ann_away()
  given.workers[0].leave = [extended_leave(5, each(33, none))]
  given.workers[0].held = [held("A", 1, 4)]
  expect awards(given, 33) == "ann -, bo A, cy B"

  found = rebid.correct(given)
  expect found.workers[0].history == [on_leave(5, 33)]
  expect found.moves.all(move => move.worker != "ann")
}

test "someone who can't take their job back falls back on a bid that they filed on leave" {
  var given = ann_away()
  given.workers[1].seniority_date = jan(-2000)
  expect awards(given, 33) == "bo A, ann B, cy -"
  expect rebid.correct(given).moves
    == [Move { worker: "bo", from: "B", to: "A" }, Move { worker: "ann", from: "A", to: "B" }]
}

// Sam is spare, and bids for Di's job on coming back. B is abolished just before the leave.
fn sam_away() -> Records {
  sam = Worker { ..worker("sam"), leave: [extended_leave(12, 25)] }
  var given = three_rounds([sam, worker("di", "A")], last_bids: ["sam A"])
  given.assignments[1].last_day = jan(9)
  given
}

test "someone who was simply spare comes back spare" {
  expect awards(sam_away(), 33) == "sam -, di A"
}

test "a right to bump from before the leave waits for its end" {
  var given = sam_away()
  if each(false, true) {
    given.workers[0].held = [held("B", 1, 9)]
  } else {
    given.workers[0].starts_displaced = true
    given.workers[0].leave = [extended_leave(1, 25)]
  }

  expect awards(given, 33) == "sam A, di -"
}

test "a right that was brought to a round, before or between leaves, is gone" {
  var given = sam_away()
  given.workers[0].starts_displaced = true
  given.workers[0].leave =
    each([extended_leave(6, 25)], [extended_leave(1, 18), extended_leave(20, 25)])
  expect awards(given, 33) == "sam -, di A"
}

test "the right and the job that was lost outlast a return that had no round" {
  var given = ann_away()
  given.workers[0].leave = [extended_leave(5, 10), extended_leave(15, 25)]
  expect awards(given, 33) == "ann A, bo B, cy -"
}

test "leave between two rounds costs the job until the next, unless it's ordinary" {
  ann = Worker { ..worker("ann"), held: [held("A", 1, 4)], leave: [extended_leave(8, 9)] }
  var given = three_rounds([ann])
  expect [7, 8, 18, 19].map(day => awards(given, day)) == ["ann A", "ann -", "ann -", "ann A"]
  given.workers[0].leave = [leave(8, 9)]
  expect awards(given, each(8, 18)) == "ann A"
}

test "leave from before someone joined doesn't keep their right to bump" {
  var given = sam_away()
  given.workers[0].starts_displaced = true
  given.workers[0].first_day = jan(10)
  given.workers[0].leave = [extended_leave(1, 25)]
  expect awards(given, 33) == "sam -, di A"
}

test "a job that was given up before the replay counts only through starts_displaced" {
  var given = sam_away()
  given.workers[0].held = [held("B", -10, 0)]
  given.workers[0].leave = [extended_leave(1, 25)]
  expect awards(given, 33) == "sam -, di A"
  given.workers[0].starts_displaced = true
  expect awards(given, 33) == "sam A, di -"
}
