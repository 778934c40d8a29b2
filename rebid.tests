import ./src/example_depot { ada, example }
import ./src/outcomes { stretch }
import ./src/samples { held, jan, round, sample, swapped }

test "two people in each other's jobs have to swap" {
  found = correct(swapped())
  expect found.workers[0].history == [stretch(1, 30, "A", "B")]
  expect found.workers[1].history == [stretch(1, 30, "B", "A")]
  expect found.moves
    == [Move { worker: "ann", from: "B", to: "A" }, Move { worker: "bo", from: "A", to: "B" }]
}

test "an error that has since worked itself out needs no move" {
  var given = swapped()
  given.rounds.push(round(10, ["ann C", "bo A"]))
  given.workers[0].held = [held("B", 1, 9), held("C", 10)]
  given.workers[1].held = [held("A", 1, 4), held("A", 5)]
  found = correct(given)
  expect found.workers[0].history == [stretch(1, 9, "A", "B"), stretch(10, 30, "C", "C")]
  expect found.workers[1].history == [stretch(1, 9, "B", "A"), stretch(10, 30, "A", "A")]
  expect found.moves.is_empty()
}

test "someone who has left is reported up to their last day, and isn't moved" {
  var given = swapped()
  given.workers[0].last_day = jan(20)
  found = correct(given)
  expect found.workers[0].history == [stretch(1, 20, "A", "B")]
  expect found.moves == [Move { worker: "bo", from: "A", to: "B" }]
}

test "someone who left before the first round is listed with no history" {
  var given = swapped()
  given.workers[0].last_day = jan(0)
  given.workers[0].held = [held("A", -10)]
  found = correct(given)
  expect found.workers[0] == Finding { worker: "ann", back_pay: 0, history: [], pay_periods: [] }
  expect found.workers[1].history == [stretch(1, 30, "A", "A")] and found.moves.is_empty()
}

test "a move can be to or from the spare board" {
  var given = swapped()
  given.rounds = [round(1, ["ann A", "bo A"])]
  given.workers[0].held = []
  expect correct(given).moves
    == [Move { worker: "ann", from: none, to: "A" }, Move { worker: "bo", from: "A", to: none }]
}

test "a holder whose qualification begins after today is accepted, and moved off the job" {
  var given = example()
  given.workers[ada].qualifications[0].first_day = jan(60)
  found = correct(given)
  expect found.workers[ada].back_pay == 0
  expect found.moves[0] == Move { worker: "Ada", from: "Yard", to: none }
}

test "a depot with nobody in it has an empty report" {
  found = correct(sample([], [round(1)]))
  expect found.workers.is_empty() and found.moves.is_empty() and found.total_back_pay == 0
}

test "the replay can run from the first date that there is to the last" {
  first_day = date(days.earliest)
  last_day = date(days.latest)
  var given = swapped()
  given.today = last_day
  given.paid_through = last_day
  given.rounds = [
    records.Round { ..round(1, ["ann A B", "bo A B"]), date: first_day },
    records.Round { date: last_day },
  ]
  given.assignments[0].earnings = [records.Period { first_day, last_day, amount: 1000 }]
  given.assignments[1].earnings = [records.Period { first_day, last_day, amount: 800 }]
  for edit each_worker in given.workers {
    each_worker.qualifications[0].first_day = first_day
    each_worker.held[0].first_day = first_day
    each_worker.pay = [records.Period { first_day, last_day, amount: 900 }]
  }

  found = correct(given)
  expect found.workers[0].history
    == [Stretch { first_day, last_day, should_have_held: "A", held: "B" }]
  expect found.workers[0].pay_periods
    == [PayPeriod { first_day, last_day, due: 1000, paid: 900, owed: 100 }]
  expect found.workers[1].pay_periods
    == [PayPeriod { first_day, last_day, due: 800, paid: 900, owed: 0 }]
  expect found.moves.size == 2
}
