// Checks the library on small, crowded depots whose past was really run in the wrong order.

import random { Rng }
import ./model
import ./rebid
import ./records { Assignment, Money, Period, Records, Round, Worker }
import ./report { Move }
import ./samples { held, jan, period, qualified }

const start = 3  // The first round falls inside the first pay period.
const today = 24

fn one_in(edit rng: Rng, n: Int) -> Bool { rng.below(n) == 0 }

// Covers days 1 to 20 with periods of uneven lengths.
fn periods(edit rng: Rng) -> List<Period> {
  var made = List<Period>(), first = 1
  while first <= 20 {
    last = min(first + rng.below(9), 20)
    made.push(period(first, last, Money.units(rng.below(10_000 * (last - first + 1)))))
    first = last + 1
  }

  made
}

fn random_worker(edit rng: Rng, id: Str) -> Worker {
  var made = Worker { id, seniority_date: jan(-100 - rng.below(6)), pay: periods(edit rng) }
  made.starts_displaced = one_in(edit rng, 4)
  if one_in(edit rng, 8) { made.first_day = jan(1 + rng.below(10)) }
  if one_in(edit rng, 8) { made.last_day = jan(10 + rng.below(20)) }
  for route in ["north", "south"] {
    if one_in(edit rng, 2) { made.qualifications.push(qualified(route, -50)) }
    for _ in 0..rng.below(3) {
      first = rng.below(25) - 5
      made.qualifications.push(qualified(route, first, first + rng.below(15)))
    }
  }

  made
}

fn random_assignment(edit rng: Rng, id: Str) -> Assignment {
  var made = Assignment { id, routes: [], earnings: periods(edit rng) }
  for route in ["north", "south"] {
    if one_in(edit rng, 3) { made.routes.push(route) }
  }

  if one_in(edit rng, 6) { made.first_day = jan(1 + rng.below(10)) }
  if one_in(edit rng, 4) { made.last_day = jan(10 + rng.below(12)) }
  made
}

fn random_round(edit rng: Rng, day: Int, given: Records) -> Round {
  var made = Round { date: jan(day), is_general: one_in(edit rng, 6) }
  for assignment in given.assignments {
    if one_in(edit rng, 5) { made.posted.push(assignment.id) }
  }

  for worker in given.workers {
    if one_in(edit rng, 3) { continue }
    var bid = List<Text>()
    for _ in 0..rng.below(6) {
      bid.push(given.assignments[rng.below(given.assignments.size)].id)
    }

    made.bids[worker.id] = bid
  }

  made
}

// The real holdings are what the order of `workers` gave, and the seniority dates are unrelated.
fn random_depot(seed: u32) -> Records {
  var rng = random.new(seed)
  var given = Records {
    today: jan(today),
    paid_through: jan(20),
    workers: [],
    assignments: [],
    rounds: [],
  }

  given.spare_board_earnings = periods(edit rng)
  for n in 0..2 + rng.below(6) { given.workers.push(random_worker(edit rng, "w{n}")) }
  for n in 0..1 + rng.below(6) { given.assignments.push(random_assignment(edit rng, "a{n}")) }
  for day in start..=today {
    if day == start or one_in(edit rng, 5) { given.rounds.push(random_round(edit rng, day, given)) }
  }

  rng.shuffle(edit given.rounds)
  var openings = given.assignments.filter(assignment => assignment.first_day is none)
  rng.shuffle(edit openings)
  for edit worker in given.workers {
    if worker.first_day is none and not one_in(edit rng, 4) and openings.pop() is some(job) {
      worker.held.push(held(job.id, -9, start - 1))
    }
  }

  past = model.replay(given, given.workers, jan(start))
  for edit worker in given.workers {
    for day in start..=today {
      if model.should_hold(past, worker, jan(day)) is some(job) {
        worker.held.push(held(job, day, day))
      }
    }
  }

  given
}

test "the report agrees with the model" (seed: u32) {
  given = random_depot(seed)
  found = rebid.correct(given)
  crew = given.workers.sorted_by(worker => worker.seniority_date)
  diary = model.replay(given, crew, jan(start))
  expect found.workers.map(finding => finding.worker) == crew.map(worker => worker.id)

  var moves = List<Move>()
  for rank, worker in crew {
    finding = found.workers[rank]
    expect finding.back_pay == model.back_pay(given, diary, worker)
    expect finding.history.flat_map(stretch => stretch.first_day.through(stretch.last_day))
      == jan(start)
        .through(jan(today))
        .filter(day => model.is_within(day, worker.first_day, worker.last_day))
    for stretch in finding.history {
      for day in stretch.first_day.through(stretch.last_day) {
        expect stretch.should_have_held == model.should_hold(diary, worker, day)
        expect stretch.held == model.really_held(worker, day)
      }
    }

    from = model.really_held(worker, jan(today))
    to = model.should_hold(diary, worker, jan(today))
    if from != to { moves.push(Move { worker: worker.id, from, to }) }
  }

  expect found.moves == moves
}

test "after the moves, everyone is qualified and no job has two holders" (seed: u32) {
  given = random_depot(seed)
  moves = rebid.correct(given).moves
  var taken = Set<Text>()
  for worker in given.workers {
    var holds = model.really_held(worker, given.today)
    if moves.first_where(move => move.worker == worker.id) is some(move) { holds = move.to }
    job = holds else continue
    expect model.can_work(given, worker, job, given.today) and not taken.has(job)
    taken.add(job)
  }
}

test "if the order was right all along, nobody moves or is paid" (seed: u32) {
  var given = random_depot(seed)
  for rank in 0..given.workers.size { given.workers[rank].seniority_date = jan(rank - 100) }
  found = rebid.correct(given)
  expect found.moves.is_empty() and found.total_back_pay == 0
}

test "paying the back pay leaves nothing owed" (seed: u32) {
  var given = random_depot(seed)
  for finding in rebid.correct(given).workers {
    edit worker = given.workers.first_where(other => other.id == finding.worker)
      else panic("it's in the records")
    for settled in finding.pay_periods {
      edit pay = worker.pay.first_where(other => other.first_day == settled.first_day)
        else panic("it's their period")
      pay.amount += settled.owed
    }
  }

  expect rebid.correct(given).total_back_pay == 0
}

test "the random depots often have something to put right" {
  reports = List.filled_by(100, seed => rebid.correct(random_depot(u32(seed))))
  expect reports.count(found => found.total_back_pay > 0) >= 30
  expect reports.count(found => found.moves.size >= 2) >= 30
}
