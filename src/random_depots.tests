// Checks the library on small, crowded depots, whose past was run in the wrong order or by no rule.

import random { Rng }
import ./model
import ../rebid
import ./records { Assignment, Leave, Money, Period, Records, Round, Worker }
import ./report { Move }
import ./samples { extended_leave, held, jan, leave, period, qualified }

const start = 3  // The first round falls inside the first pay period.
const today = 24

fn one_in(edit rng: Rng, n: Int) -> Bool { rng.below(n) == 0 }

// Covers days 1 to 20 with periods of uneven lengths.
fn periods(edit rng: Rng) -> List<Period> {
  var made = List<Period>(), first = 1
  while first <= 20 {
    last = min(first + rng.below(9), 20)
    made.push(period(first, last, Money.units(rng.below(10_000 * (last - first + 1)))))
    first = last + 1
  }

  made
}

fn unpaid(figures: [Period]) -> List<Period> {
  figures.map(figure => Period { ..figure, amount: 0 })
}

// Entries often touch, come in any order, and may lie outside the replay or have no end.
fn random_leave(edit rng: Rng) -> List<Leave> {
  var made = List<Leave>(), first = rng.below(20) - 3
  for _ in 0..1 + rng.below(3) {
    last = first + rng.below(8)
    percent_paid = if one_in(edit rng, 3) { 0 } else { rng.below(101) }
    made.push(
      if one_in(edit rng, 2) {
        extended_leave(first, last)
      } else {
        leave(first, last, percent_paid)
      }
    )
    first = last + 1 + rng.below(3)
  }

  if one_in(edit rng, 5) { made[made.size - 1].last_day = none }
  rng.shuffle(edit made)
  made
}

fn random_worker(edit rng: Rng, id: Str) -> Worker {
  var made = Worker { id, seniority_date: jan(-100 - rng.below(6)), pay: periods(edit rng) }
  made.starts_displaced = one_in(edit rng, 4)
  if one_in(edit rng, 8) { made.first_day = jan(1 + rng.below(10)) }
  if one_in(edit rng, 8) { made.last_day = jan(10 + rng.below(20)) }
  for route in ["north", "south"] {
    if one_in(edit rng, 2) { made.qualifications.push(qualified(route, -50)) }
    for _ in 0..rng.below(3) {
      first = rng.below(25) - 5
      made.qualifications.push(qualified(route, first, first + rng.below(15)))
    }
  }

  made
}

fn random_assignment(edit rng: Rng, id: Str) -> Assignment {
  var made = Assignment { id, routes: [], earnings: periods(edit rng) }
  for route in ["north", "south"] {
    if one_in(edit rng, 3) { made.routes.push(route) }
  }

  if one_in(edit rng, 6) { made.first_day = jan(1 + rng.below(10)) }
  if one_in(edit rng, 4) { made.last_day = jan(10 + rng.below(12)) }
  made
}

fn random_round(edit rng: Rng, day: Int, given: Records) -> Round {
  var made = Round { date: jan(day), is_general: one_in(edit rng, 6), is_bump: one_in(edit rng, 3) }
  for assignment in given.assignments {
    if one_in(edit rng, 5) { made.posted.push(assignment.id) }
  }

  for worker in given.workers {
    if one_in(edit rng, 3) { continue }
    var bid = List<Text>()
    for _ in 0..rng.below(6) {
      bid.push(given.assignments[rng.below(given.assignments.size)].id)
    }

    made.bids[worker.id] = bid
  }

  made
}

fn takes_extended_leave(worker: Worker, first: Int, last: Int) -> Bool {
  jan(first).through(jan(last)).any(day => model.is_on_extended_leave(worker, day))
}

// Says whether the worker ever really held a job that needs the route.
fn has_worked(given: Records, worker: Worker, route: Text) -> Bool {
  given.assignments.any(
    job => job.routes.has(route) and worker.held.any(holding => holding.assignment == job.id)
  )
}

// A holder with no qualification is refused. These begin after today, so they qualify nobody.
fn qualify_holders(edit given: Records) {
  for at, worker in copy given.workers {
    for route in copy given.routes {
      if has_worked(given, worker, route)
          and not worker.qualifications.any(line => line.route == route) {
        given.workers[at].qualifications.push(qualified(route, 2 * today))
      }
    }
  }
}

// The real holdings are what the order of `workers` gave, and the seniority dates are unrelated.
fn random_depot(seed: u32) -> Records {
  var rng = random.new(seed)
  var given = Records {
    today: jan(today),
    paid_through: jan(20),
    routes: ["north", "south"],
    workers: [],
    assignments: [],
    rounds: [],
  }

  given.spare_board_earnings = periods(edit rng)
  for n in 0..2 + rng.below(6) { given.workers.push(random_worker(edit rng, "w{n}")) }
  if not one_in(edit rng, 3) {
    for edit worker in given.workers {
      if one_in(edit rng, 2) { worker.leave = random_leave(edit rng) }
    }
  }

  for n in 0..1 + rng.below(6) { given.assignments.push(random_assignment(edit rng, "a{n}")) }
  for day in start..=today {
    if day == start or one_in(edit rng, 5) { given.rounds.push(random_round(edit rng, day, given)) }
  }

  rng.shuffle(edit given.rounds)
  var openings = given.assignments.filter(assignment => assignment.first_day is none)
  rng.shuffle(edit openings)
  for edit worker in given.workers {
    is_present = worker.first_day is none and not takes_extended_leave(worker, -9, start - 1)
    if is_present and not one_in(edit rng, 4) and openings.pop() is some(job) {
      worker.held.push(held(job.id, -9, start - 1))
    }
  }

  past = model.run_as_posted(given, given.workers, jan(start))
  for edit worker in given.workers {
    for day in start..=today {
      if past[jan(day)].get(worker.id) is some(job) { worker.held.push(held(job, day, day)) }
    }
  }

  qualify_holders(edit given)
  given
}

// Hands each assignment to anyone who is free, qualified or not, on days that needn't have a round.
fn scramble_holdings(edit rng: Rng, edit given: Records) {
  for edit worker in given.workers { worker.held.clear() }
  for assignment in copy given.assignments {
    for first in -2..=today + 2 {
      is_held =
        given.workers.any(other => model.really_held(given, other, jan(first)) == assignment.id)
      if is_held { continue }

      last = if one_in(edit rng, 4) { none } else { some(first + rng.below(10)) }
      chosen = rng.below(given.workers.size)
      worker = given.workers[chosen]
      is_in_service = [first, last else first].all(
        day => model.is_within(jan(day), worker.first_day, worker.last_day)
          and model.is_within(jan(day), assignment.first_day, assignment.last_day)
      )
      is_free = jan(first)
        .through(jan(last else today + 2))
        .all(day => model.really_held(given, worker, day) is none)
      if is_in_service
          and is_free
          and not takes_extended_leave(worker, first, last else (2 * today)) {
        given.workers[chosen].held.push(held(assignment.id, first, last))
      }
    }
  }

  qualify_holders(edit given)
}

// Now and then, this leaves out a period or just its first day.
fn lose_figures(edit rng: Rng, edit figures: List<Period>) {
  rng.shuffle(edit figures)
  if not one_in(edit rng, 6) { return }
  lost = figures.pop() else return
  second_day = lost.first_day.plus_days(1) else panic("it's a recent date")
  if one_in(edit rng, 2) and second_day <= lost.last_day {
    figures.push(Period { ..lost, first_day: second_day })
  }
}

type Flaw = wrong_order | any_holdings | missing_figures | both

fn flawed_depot(seed: u32, flaw: Flaw) -> Records {
  var given = random_depot(seed), rng = random.new(~seed)
  if flaw is :any_holdings | :both { scramble_holdings(edit rng, edit given) }
  if flaw is :missing_figures | :both {
    // Pay periods may then end before `paid_through`, which leaves days with no pay.
    if one_in(edit rng, 6) { given.paid_through = jan(21 + rng.below(today - 20)) }
    lose_figures(edit rng, edit given.spare_board_earnings)
    for edit assignment in given.assignments { lose_figures(edit rng, edit assignment.earnings) }
    for edit worker in given.workers { lose_figures(edit rng, edit worker.pay) }
  }

  given
}

test "the report agrees with the model, and only a missing figure is refused" (seed: u32) {
  given = flawed_depot(seed, each(Flaw.all))
  crew = given.workers.sorted_by(worker => worker.seniority_date)
  diary = model.replay(given, crew, jan(start))
  missing = crew.flat_map(worker => model.missing_figures(given, diary, worker))
  found = rebid.correct(given) catch problem {
    expect missing.has(problem)
    return
  }

  expect missing == []
  expect found.today == given.today and found.paid_through == given.paid_through
  expect found.total_back_pay == found.workers.sum(finding => finding.back_pay)
  expect found.workers.map(finding => finding.worker) == crew.map(worker => worker.id)

  var moves = List<Move>()
  for rank, worker in crew {
    finding = found.workers[rank]
    pay_periods = model.pay_periods(given, diary, worker)
    expect finding.pay_periods == pay_periods
    expect finding.back_pay == pay_periods.sum(settled => settled.owed)
    expect finding.history.flat_map(stretch => stretch.first_day.through(stretch.last_day))
      == jan(start)
        .through(jan(today))
        .filter(day => model.is_within(day, worker.first_day, worker.last_day))
    for stretch in finding.history {
      for day in stretch.first_day.through(stretch.last_day) {
        expect stretch.should_have_held == model.should_hold(given, diary, worker, day)
        expect stretch.held == model.really_held(given, worker, day)
        expect stretch.is_on_extended_leave == model.is_on_extended_leave(worker, day)
      }
    }

    // A new stretch begins only where something changes.
    states =
      finding.history.map(days => (days.should_have_held, days.held, days.is_on_extended_leave))
    for at in 1..states.size { expect states[at - 1] != states[at] }

    from = model.really_held(given, worker, jan(today))
    to = model.should_hold(given, diary, worker, jan(today))
    if from != to { moves.push(Move { worker: worker.id, from, to }) }
  }

  expect found.moves == moves
  expect found.stand_ins == model.stand_ins(given, crew, diary)
  expect found.bids_to_confirm == model.bids_to_confirm(given, crew, diary)
}

test "after the moves, everyone is qualified and no job has two holders" (seed: u32) {
  given = flawed_depot(seed, each(Flaw.wrong_order, Flaw.any_holdings))
  moves = rebid.correct(given).moves
  var taken = Set<Text>()
  for worker in given.workers {
    var holds = model.really_held(given, worker, given.today)
    if moves.first_where(move => move.worker == worker.id) is some(move) { holds = move.to }
    job = holds else continue
    expect model.can_work(given, worker, job, given.today) and not taken.has(job)
    taken.add(job)
  }
}

// This needs no replay: it carries out the report, as the depot would.
test "after the moves and the stand-ins, a job is lost only if nobody could take it" (seed: u32) {
  given = flawed_depot(seed, each(Flaw.wrong_order, Flaw.any_holdings))
  found = rebid.correct(given)
  before = Map.of(given.workers, one => (one.id, model.really_held(given, one, given.today)))
  var after = copy before
  for move in found.moves { after[move.worker] = move.to }
  for entry in found.stand_ins {
    expect before.values().has(entry.assignment) and not after.values().has(entry.assignment)
    id = entry.worker else continue
    worker = given.workers.first_where(other => other.id == id) else panic("it's in the records")
    expect after[id] is none and not model.is_on_leave(worker, given.today)
    expect model.can_work(given, worker, entry.assignment, given.today)
    after[id] = entry.assignment
  }

  for _, place in before {
    job = place else continue
    if after.values().has(job) { continue }
    expect found.stand_ins.count(entry => entry.assignment == job) == 1
    for worker in given.workers {
      expect after[worker.id] is not none
        or model.is_on_leave(worker, given.today)
        or not model.can_work(given, worker, job, given.today)
    }
  }
}

test "if the order was right all along, nobody moves or is paid" (seed: u32) {
  var given = random_depot(seed)
  for rank in 0..given.workers.size { given.workers[rank].seniority_date = jan(rank - 100) }
  found = rebid.correct(given)
  expect found.moves.is_empty() and found.total_back_pay == 0
  expect found.stand_ins.is_empty() and found.bids_to_confirm.is_empty()
}

// This needs no model. Nobody takes part in these rounds, so they can't use up anyone's right.
test "marked rounds with no bids change nothing, however many there are" (seed: u32) {
  given = flawed_depot(seed, each(Flaw.wrong_order, Flaw.any_holdings))
  var padded = copy given
  for day in start..=today {
    if not given.rounds.any(round => round.date == jan(day)) {
      padded.rounds.push(Round { date: jan(day), is_bump: true })
    }
  }

  expect rebid.correct(padded) == rebid.correct(given)
}

// This needs no replay. It copies each bulletin's vacancies into `posted`, as an export might.
test "posting the jobs that really stood vacant changes nothing" (seed: u32) {
  given = flawed_depot(seed, each(Flaw.wrong_order, Flaw.any_holdings))
  var copied = copy given
  for edit round in copied.rounds {
    for job in given.assignments {
      if not model.has_real_holder(given, job.id, round.date) { round.posted.push(job.id) }
    }
  }

  expect rebid.correct(copied) == rebid.correct(given)
}

test "paying the back pay leaves nothing owed" (seed: u32) {
  var given = flawed_depot(seed, each(Flaw.wrong_order, Flaw.any_holdings))
  for finding in rebid.correct(given).workers {
    edit worker = given.workers.first_where(other => other.id == finding.worker)
      else panic("it's in the records")
    for settled in finding.pay_periods {
      edit pay = worker.pay.first_where(other => other.first_day == settled.first_day)
        else panic("it's their period")
      pay.amount += settled.owed
    }
  }

  expect rebid.correct(given).total_back_pay == 0
}

test "ordinary leave moves nobody, and can only lower what's due" (seed: u32) {
  given = flawed_depot(seed, each(Flaw.wrong_order, Flaw.any_holdings))
  var without = copy given
  for edit worker in without.workers { worker.leave.retain(entry => entry.is_extended) }
  found = rebid.correct(given)
  working = rebid.correct(without)
  expect found.moves == working.moves
  for rank, finding in found.workers {
    expect finding.history == working.workers[rank].history
    expect finding.pay_periods.size == working.workers[rank].pay_periods.size
    for at, settled in finding.pay_periods {
      expect settled.due <= working.workers[rank].pay_periods[at].due
    }
  }
}

test "a route that's misspelled in any one place never gets a report" (seed: u32) {
  var given = random_depot(seed)
  if each(false, true) { given.routes.clear() }
  for at, worker in given.workers {
    for line in 0..worker.qualifications.size {
      var misspelled = copy given
      misspelled.workers[at].qualifications[line].route += " "
      expect rebid.correct(misspelled) fails rebid.Problem { fault: :unknown_route(_), .. }
    }
  }

  for at, assignment in given.assignments {
    for line in 0..assignment.routes.size {
      var misspelled = copy given
      misspelled.assignments[at].routes[line] += " "
      expect rebid.correct(misspelled) fails rebid.Problem { fault: :unknown_route(_), .. }
    }
  }
}

test "leaving out someone's route is refused just if they held a job that needs it" (seed: u32) {
  given = flawed_depot(seed, each(Flaw.wrong_order, Flaw.any_holdings))
  for at, worker in given.workers {
    for route in given.routes {
      var forgotten = copy given
      forgotten.workers[at].qualifications.retain(line => line.route != route)
      if has_worked(given, worker, route) {
        expect rebid.correct(forgotten) fails rebid.Problem { fault: :no_qualification(_, _), .. }
      } else {
        _ = rebid.correct(forgotten)
      }
    }
  }
}

// This needs no model, and no rule on how an amount is spread over its days.
test "someone who was kept out of a job for all of its life is owed all that it paid" (seed: u32) {
  var rng = random.new(seed)
  first = 1 + rng.below(20)
  last = first + rng.below(21 - first)
  earnings = periods(edit rng)
  given = Records {
    today: jan(today),
    paid_through: jan(20),
    routes: ["main"],
    workers: [Worker { ..samples.worker("ann"), pay: unpaid(periods(edit rng)) }],
    assignments: [
      Assignment { id: "A", routes: [], first_day: jan(first), last_day: jan(last), earnings },
    ],
    spare_board_earnings: unpaid(periods(edit rng)),
    rounds: [samples.round(first, ["ann A"])],
  }

  while_running =
    earnings.filter(paid => paid.first_day <= jan(last) and jan(first) <= paid.last_day)
  expect rebid.correct(given).total_back_pay == while_running.sum(paid => paid.amount)
}

test "the random depots often have something to put right" {
  reports = List.filled_by(100, seed => rebid.correct(random_depot(u32(seed))))
  expect reports.count(found => found.total_back_pay > 0) >= 30
  expect reports.count(found => found.moves.size >= 2) >= 30
  expect reports.count(found => not found.bids_to_confirm.is_empty()) >= 10
}

test "the random depots often have each kind of stand-in" {
  kinds = List
    .filled_by(300, seed => rebid.correct(flawed_depot(u32(seed), :any_holdings)))
    .flat_map(found => found.stand_ins.map(entry => {
      id = entry.worker else return "nobody"
      stays = found.moves.any(move => move.worker == id and move.from == entry.assignment)
      if stays { "holder" } else { "junior" }
    }))

  for kind in ["holder", "junior", "nobody"] { expect kinds.count(found => found == kind) >= 30 }
}

test "the depots with missing figures often lack each kind, and often need none of them" {
  outcomes = List.filled_by(1000, seed => {
    _ = rebid.correct(flawed_depot(u32(seed), :missing_figures)) catch problem {
      return match problem.subject {
        :worker(_) => "pay"
        :assignment(_) => "earnings"
        else => "spare board"
      }
    }

    "accepted"
  })

  for outcome in ["pay", "earnings", "spare board", "accepted"] {
    expect outcomes.count(found => found == outcome) >= 25
  }
}
