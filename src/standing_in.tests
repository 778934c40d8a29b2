import random { Rng }
import ./example_depot { ada, example }
import ./model
import ../rebid
import ./records { Assignment, Records }
import ./report { Move }
import ./samples { extended_leave, held, jan, jobs, leave, qualified, round, sample, worker }

// Today is the 7th. Ann moves from B to A, bo from A to C and cy from C to the spare board, where
// di is already.
fn b_left_empty() -> Records {
  crew = [
    worker("ann", holdings: [held("B", 1)], hired: -500),
    worker("bo", holdings: [held("C", 1, 4), held("A", 5)], hired: -400),
    worker("cy", holdings: [held("C", 5)], hired: -300),
    worker("di", hired: -200),
  ]

  rounds = [round(5, ["ann A", "bo A", "cy C"])]
  sample(crew, rounds, jobs(["A", "B", "C"]), today: 7, paid_through: 4)
}

// Ed is the most junior, and moves from D to the spare board.
fn b_and_d_left_empty() -> Records {
  var given = b_left_empty()
  given.assignments += jobs(["D"])
  given.workers.push(worker("ed", holdings: [held("D", 5)], hired: -100))
  given
}

// Eve is the most senior, and moves from E to F. Nobody has ever held G.
fn e_and_b_left_empty() -> Records {
  var given = b_left_empty()
  given.assignments = jobs(["E", "A", "B", "C", "F", "G"])
  given.workers.push(worker("eve", holdings: [held("F", 1, 4), held("E", 5)], hired: -600))
  given
}

// These are positions in `workers`.
const ann = 0
const bo = 1
const cy = 2
const di = 3
const ed = 4
const eve = 4

// Shows the entries, as in "B di, D -".
fn stand_ins(given: Records) -> Text {
  rebid.correct(given).stand_ins
    .map(entry => "{entry.assignment} {entry.worker else "-"}")
    .join(", ")
}

test "a job that the moves leave empty gets the most junior on the spare board" {
  expect stand_ins(b_left_empty()) == "B di"
  expect rebid.correct(b_left_empty()).moves == [
    Move { worker: "ann", from: "B", to: "A" },
    Move { worker: "bo", from: "A", to: "C" },
    Move { worker: "cy", from: "C", to: none },
  ]
}

test "the corrected dates say who is junior, and then the order of the list" {
  var given = b_left_empty()
  given.workers[di].seniority_date = jan(-350)
  expect stand_ins(given) == "B cy"
  given.workers[di].seniority_date = given.workers[cy].seniority_date
  expect stand_ins(given) == "B di"
}

test "someone who is on either kind of leave today is passed over" {
  var given = b_left_empty()
  given.workers[di].leave = [each(leave(7, 7, 100), extended_leave(7, 7))]
  expect stand_ins(given) == "B cy"
  given.workers[di].leave = [each(leave(5, 6), extended_leave(5, 6), extended_leave(8))]
  expect stand_ins(given) == "B di"
}

test "a stand-in has to be at the depot today" {
  var given = b_left_empty()
  (first, last, expected) = each((1, 6, "B cy"), (8, 30, "B cy"), (7, 7, "B di"))
  given.workers[di].first_day = jan(first)
  given.workers[di].last_day = jan(last)
  expect stand_ins(given) == expected
}

test "a job is listed even if there's nobody for it" {
  var given = b_left_empty()
  for away in [cy, di] { given.workers[away].leave = [leave(7, 7)] }
  expect stand_ins(given) == "B -"
  expect rebid.correct(given).moves == rebid.correct(b_left_empty()).moves
}

test "a holder who moves to the spare board stays on, and their move is still listed" {
  var given = b_and_d_left_empty()
  expect stand_ins(given) == "B di, D ed"
  expect rebid.correct(given).moves.has(Move { worker: "ed", from: "D", to: none })
  given.workers[ed].leave = [leave(7, 7)]
  expect stand_ins(given) == "B di, D cy"
}

test "jobs are filled in the order that they're listed, and one that was vacant isn't" {
  var given = e_and_b_left_empty()
  expect stand_ins(given) == "E di, B cy"

  var e_last = copy given
  e_last.assignments.push(e_last.assignments.remove(0))
  expect stand_ins(e_last) == "B di, E cy"

  given.workers[di].leave = [leave(7, 7)]
  expect stand_ins(given) == "E cy, B -"
}

test "a job is listed on its last day, and not after it" {
  var given = b_left_empty()
  given.assignments[1].last_day = jan(7)
  expect stand_ins(given) == "B di"
  given.assignments[1].last_day = jan(6)
  expect stand_ins(given) == ""
}

test "a stand-in has to be qualified today on all of the job's routes" {
  var given = b_left_empty()
  given.assignments[1].routes = ["main", "hill"]
  given.workers[ann].qualifications.push(qualified("hill", 1))
  expect stand_ins(given) == "B -"
  given.workers[cy].qualifications.push(qualified("hill", 1))
  expect stand_ins(given) == "B cy"

  (first, last, expected) = each((1, 6, "B cy"), (8, 30, "B cy"), (7, 7, "B di"))
  given.workers[di].qualifications.push(qualified("hill", first, last))
  expect stand_ins(given) == expected
}

test "someone who isn't qualified for one job is still left for the next" {
  var given = e_and_b_left_empty()
  given.assignments[0].routes = ["hill"]
  given.workers[eve].qualifications.push(qualified("hill", 1))
  expect stand_ins(given) == "E -, B di"
  given.workers[cy].qualifications.push(qualified("hill", 1))
  expect stand_ins(given) == "E cy, B di"
}

test "a holder who isn't qualified doesn't stay on, but can cover another job" {
  var given = b_and_d_left_empty()
  given.assignments[3].routes = ["hill"]
  given.workers[ed].qualifications.push(qualified("hill", 1, 6))
  given.workers[cy].qualifications.push(qualified("hill", 1))
  expect stand_ins(given) == "B ed, D cy"
}

// Gives B a route that only these workers have.
fn with_b_on_the_hill(take given: Records, qualifiers: [Size]) -> Records {
  edit b = given.assignments.first_where(one => one.id == "B") else panic("every sample has B")
  b.routes = ["hill"]
  for one in qualifiers { given.workers[one].qualifications.push(qualified("hill", 1)) }
  given
}

test "the most junior is passed over if a later job needs them, unless that covers no more" {
  var given = with_b_on_the_hill(e_and_b_left_empty(), [ann, di])
  expect stand_ins(given) == "E cy, B di"
  given.workers[cy].leave = [leave(7, 7)]
  expect stand_ins(given) == "E di, B -"
}

test "a present holder is passed over if another job needs them" {
  expect stand_ins(with_b_on_the_hill(b_and_d_left_empty(), [ann, ed])) == "B ed, D di"
  expect stand_ins(with_b_on_the_hill(b_and_d_left_empty(), [ann, ed, cy])) == "B cy, D ed"
}

test "a present holder stays on if moving them would cover no more" {
  var given = with_b_on_the_hill(b_and_d_left_empty(), [ann, ed])
  for away in [cy, di] { given.workers[away].leave = [leave(7, 7)] }
  expect stand_ins(given) == "B -, D ed"
}

// Each of these jobs needs just the route of the same name.
fn with_own_routes(ids: [Text]) -> List<Assignment> {
  ids.map(id => Assignment { id, routes: [id] })
}

test "every present holder is passed over if that's the only way to cover every job" {
  crew = [
    worker("ann", holdings: [held("P", 5)]),
    worker("bo", holdings: [held("Q", 5)]),
    worker("cy", holdings: [held("R", 5)]),
  ]

  var given = sample(crew, [round(5)], with_own_routes(["P", "Q", "R"]), today: 14, paid_through: 4)
  given.routes = ["P", "Q", "R"]
  given.workers[ann].qualifications = [qualified("P", 1), qualified("Q", 1)]
  given.workers[bo].qualifications = [qualified("Q", 1), qualified("R", 1)]
  given.workers[cy].qualifications = [qualified("P", 1), qualified("R", 1, 6)]
  expect stand_ins(given) == "P cy, Q ann, R bo"
  given.workers[cy].leave = [leave(14, 14)]
  expect stand_ins(given) == "P ann, Q bo, R -"
}

test "a job that's moved to someone on ordinary leave gets no stand-in" {
  var given = example()
  given.workers[ada].leave = [leave(33)]
  found = rebid.correct(given)
  expect found.moves == rebid.correct(example()).moves and found.moves.size == 4
  expect found.moves.has(Move { worker: "Ada", from: "Yard", to: "Express" })
  expect found.stand_ins.is_empty()
}

// Nobody bid for the job that they hold, so all six are left empty. Each has a route of its own,
// which few people know today.
fn short_of_routes(edit rng: Rng) -> Records {
  ids = List.filled_by(6, n => "j{n}")
  var crew = List.filled_by(6 + rng.below(2), n => worker("w{n}"))
  for at, id in ids {
    crew[at].held = [held(id, 5)]
    crew[at].qualifications.push(qualified(id, 1, 6 + rng.below(2)))
  }

  rarity = 2 + rng.below(5)
  for edit one in crew {
    for id in ids {
      if rng.below(rarity) == 0 { one.qualifications.push(qualified(id, 1)) }
    }

    if rng.below(6) == 0 { one.leave = [leave(7)] }
  }

  rng.shuffle(edit crew)
  Records { ..sample(crew, [round(5)], with_own_routes(ids), today: 7), routes: ids + ["main"] }
}

test "when routes are scarce, the stand-ins agree with a model that tries every choice" (
  seed: u32,
) {
  var rng = random.new(seed)
  for _ in 0..5 {
    given = short_of_routes(edit rng)
    diary = model.replay(given, given.workers, jan(5))
    expect rebid.correct(given).stand_ins == model.stand_ins(given, given.workers, diary)
  }
}
