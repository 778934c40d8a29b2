import ./samples { held, jan, round, sample, worker }

fn stretch(first: Int, last: Int, should_have_held: Str?, was_held: Str?) -> Stretch {
  Stretch { first_day: jan(first), last_day: jan(last), should_have_held, held: was_held }
}

// Ann is senior, but was taken for the junior, so bo won A on the 1st and she got B.
fn swapped() -> Records {
  var given = sample([worker("ann"), worker("bo")], [round(1, ["ann A B", "bo A B"])])
  given.workers[0].held = [held("B", 1)]
  given.workers[1].held = [held("A", 1)]
  given
}

test "two people in each other's jobs have to swap" {
  found = correct(swapped())
  expect found.workers[0].history == [stretch(1, 30, "A", "B")]
  expect found.workers[1].history == [stretch(1, 30, "B", "A")]
  expect found.moves
    == [Move { worker: "ann", from: "B", to: "A" }, Move { worker: "bo", from: "A", to: "B" }]
}

test "an error that has since worked itself out needs no move" {
  var given = swapped()
  given.rounds.push(round(10, ["ann C", "bo A"]))
  given.workers[0].held = [held("B", 1, 9), held("C", 10)]
  given.workers[1].held = [held("A", 1, 4), held("A", 5)]
  found = correct(given)
  expect found.workers[0].history == [stretch(1, 9, "A", "B"), stretch(10, 30, "C", "C")]
  expect found.workers[1].history == [stretch(1, 9, "B", "A"), stretch(10, 30, "A", "A")]
  expect found.moves.is_empty()
}

test "someone who has left is reported up to their last day, and isn't moved" {
  var given = swapped()
  given.workers[0].last_day = jan(20)
  found = correct(given)
  expect found.workers[0].history == [stretch(1, 20, "A", "B")]
  expect found.moves == [Move { worker: "bo", from: "A", to: "B" }]
}

test "a move can be to or from the spare board" {
  var given = swapped()
  given.rounds = [round(1, ["ann A", "bo A"])]
  given.workers[0].held = []
  expect correct(given).moves
    == [Move { worker: "ann", from: none, to: "A" }, Move { worker: "bo", from: "A", to: none }]
}
