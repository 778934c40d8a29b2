import ../rebid
import ./records { Records }
import ./samples { held, jan, round, sample, worker }

// Ann should have won A on the 1st, but really stayed spare. On the 10th she bids only for B.
fn bid_from_the_spare_board() -> Records {
  sample([worker("ann"), worker("bo")], [round(1, ["ann A"]), round(10, ["ann B"])])
}

// Shows the entries with their days in January, as in "10 ann A B".
fn listed(given: Records) -> List<Text> {
  rebid.correct(given).bids_to_confirm
    .map(entry => "{entry.date.day} {entry.worker} {entry.from} {entry.to}")
}

test "only what was really held on the day before the round counts" {
  var given = bid_from_the_spare_board()
  given.workers[0].held = [each(held("A", 1, 8), held("A", 10), held("C", 1))]
  expect listed(given) == ["10 ann A B"]
  given.workers[0].held = [held("A", 9, 9)]
  expect listed(given) == []
}

test "a bid isn't listed if the job was lost before the round" {
  var given = bid_from_the_spare_board()
  given.assignments[0].last_day = jan(10)
  expect listed(given) == ["10 ann A B"]
  given.assignments[0].last_day = jan(each(8, 9))
  expect listed(given) == []
}

test "a bid isn't listed if it wins nothing" {
  var given = bid_from_the_spare_board()
  given.workers[1].held = [held("B", -10)]
  expect listed(given) == []
}

test "a bid is listed even if a senior takes the job in that round, but one fallen back on isn't" {
  var given = sample(
    [worker("ann"), worker("bo")],
    [round(1, ["bo A B"]), records.Round { ..round(10, ["ann A"]), is_general: true }],
  )
  expect listed(given) == []
  given.rounds[1].bids["bo"] = ["B"]
  expect listed(given) == ["10 bo A B"]
}

test "bids are listed by date, and then by seniority" {
  ann = worker("ann", hired: -2000)
  given = sample(
    [worker("bo"), ann],
    [round(20, ["ann B"]), round(10, ["bo A", "ann C"]), round(1, ["ann A", "bo B"])],
  )
  expect listed(given) == ["10 ann A C", "10 bo B A", "20 ann C B"]
}
