import ../rebid
import ./records { Records }
import ./samples { held, jan, leave, period, round, swapped }

// Ann should have had A, which pays 100 a day, but had B, which pays 80. Two pay periods of ten
// days have closed.
fn underpaid() -> Records {
  var given = swapped()
  given.paid_through = jan(20)
  given.assignments[0].earnings = [period(1, 10, 1000), period(11, 20, 1000)]
  given.assignments[1].earnings = [period(1, 10, 800), period(11, 20, 800)]
  given.workers[0].pay = given.assignments[1].earnings
  given.workers[1].pay = given.assignments[0].earnings
  given
}

// Shows what's owed to each worker, or why that can't be said.
fn owed(given: Records) -> Text {
  found = rebid.correct(given) catch e { return "{e}" }
  found.workers.map(finding => "{finding.worker} {finding.back_pay}").join(", ")
}

test "the loser is made whole, and the gainer isn't charged" {
  expect owed(underpaid()) == "ann 400.00, bo 0.00"
  expect rebid.correct(underpaid()).total_back_pay == 400
}

test "a gain in one period isn't set against a loss in another" {
  var given = underpaid()
  given.workers[0].pay[1].amount = 5000
  expect owed(given) == "ann 200.00, bo 0.00"
}

test "low pay in the right job isn't the error's doing" {
  var given = underpaid()
  given.workers[0].held = [held("B", 1, 10), held("A", 11)]
  given.workers[1].held = [held("A", 1, 10), held("B", 11)]
  given.workers[0].pay[1].amount = 0
  expect owed(given) == "ann 200.00, bo 0.00"
}

test "a round in the middle of a pay period counts from its own day" {
  var given = underpaid()
  given.rounds[0].date = jan(6)
  given.workers[1].held = [held("A", 6)]
  given.spare_board_earnings = [period(1, 10, 500)]
  given.workers[1].pay[0].amount = 750
  expect owed(given) == "ann 300.00, bo 0.00"
}

test "days after someone has left earn nothing" {
  var given = underpaid()
  given.workers[0].last_day = jan(15)
  given.workers[0].pay[1].amount = 400
  expect owed(given) == "ann 300.00, bo 0.00"
}

test "a job that's abolished during a period paid all of that period's amount before it ended" {
  var given = underpaid()
  given.assignments[0].last_day = jan(15)
  given.assignments[0].earnings[1].amount = 500
  given.spare_board_earnings = [period(11, 20, 800)]
  given.workers[1].pay[1].amount = 900

  // For the second period, ann is due all 500 from A, and 400 for five days on the spare board.
  expect owed(given) == "ann 300.00, bo 0.00"
}

test "a job that's created during a period paid all of that period's amount after it began" {
  var given = underpaid()
  given.rounds[0].date = jan(6)
  given.assignments[0].first_day = jan(6)
  given.assignments[0].earnings[0].amount = 500
  given.spare_board_earnings = [period(1, 10, 800)]
  given.workers[0].held = [held("B", 6)]
  given.workers[1].held = [held("A", 6)]
  given.workers[1].pay[0].amount = 900
  expect owed(given) == "ann 300.00, bo 0.00"
}

test "a missing figure is refused, and not taken as zero" {
  var given = underpaid()
  given.workers[0].pay[1].first_day = jan(12)
  expect owed(given)
    == "worker ann: was misplaced on 2026-01-11, but no pay period includes that day"

  given = underpaid()
  given.assignments[0].earnings[1].last_day = jan(19)
  expect owed(given)
    == "assignment A: back pay depends on its earnings for 2026-01-20, which aren't given"

  given = underpaid()
  given.rounds = [round(1, ["ann A", "bo A"])]
  expect owed(given)
    == "the spare board: back pay depends on its earnings for 2026-01-01, which aren't given"
}

test "the largest amount is paid exactly, and a total beyond it is refused" {
  var given = underpaid()
  given.assignments[0].earnings = [period(1, 20, Money.units(Int.max_value()))]
  expect owed(given) == "ann 92233720368546158.07, bo 0.00"
  given.assignments[1].earnings = given.assignments[0].earnings
  expect owed(given) == "the records: the amounts are too large to add up"
}

test "fractions of a cent are added up over a pay period, and rounded down once" {
  var given = underpaid()
  given.assignments[0].earnings = [period(1, 20, 0.20)]
  for edit pay in given.workers[0].pay { pay.amount = 0 }

  // Each day earns a cent, so these make 8.99 cents in the first period and 9.01 in the second.
  given.workers[0].leave = [leave(2, 2, 50), leave(4, 4, 50), leave(6, 6, 99), leave(20, none, 1)]
  expect rebid.correct(given).workers[0].pay_periods.map(settled => settled.due) == [0.08, 0.09]
}

test "leave counts before the first round, but not after someone has left" {
  var given = underpaid()
  given.rounds[0].date = jan(6)
  given.workers[1].held = [held("A", 6)]
  given.spare_board_earnings = [period(1, 10, 500)]
  given.workers[0].last_day = jan(15)
  given.workers[0].leave = [leave(14, none, 10), leave(-5, 2, 25)]
  settled = rebid.correct(given).workers[0].pay_periods
  expect settled.map(one => (one.leave_days, one.due)) == [(2, 780), (2, 320)]
}

test "the largest amount is paid exactly on leave too, and a total beyond it is refused" {
  var given = underpaid()
  largest = Money.units(Int.max_value())
  given.assignments[0].earnings = [period(1, 5, largest), period(6, 20, 0)]
  given.workers[0].leave = [leave(1, 5, 100)]
  expect rebid.correct(given).workers[0].pay_periods[0].due == largest
  given.assignments[0].earnings[1].amount = 1
  expect owed(given) == "the records: the amounts are too large to add up"
}

test "two people who split a period share all of it, to the cent" (
  amount: Amount,
  first_days: u8,
  other_days: u8,
) {
  split = Int(first_days)
  whole = Entry { span: Span { first: 0, last: split + 1 + other_days }, value: amount }
  earlier = share(whole, Span { first: -5, last: split })
  later = share(whole, Span { first: split + 1, last: 1000 })
  expect earlier + later == amount
  expect i128(earlier.units) == i128(amount.units) * (split + 1) / whole.span.size()
}
