// What's due and owed in the example depot, when its pay or leave is changed.

import ../rebid
import ./example_depot { ada, dee, example, yard }
import ./records { Records }
import ./report { Report }
import ./samples { leave, period }

// Shows the leave days, what's due and what's owed for each of a worker's pay periods.
fn figures(found: Report, rank: Int) -> List<Text> {
  found.workers[rank].pay_periods.map(one => "{one.leave_days} {one.due} {one.owed}")
}

fn has_examples_jobs(found: Report) -> Bool {
  plain = rebid.correct(example())
  found.moves == plain.moves
    and found.workers.map(one => one.history) == plain.workers.map(one => one.history)
}

test "extra pay in one period leaves what's owed for another" {
  var given = example()
  given.workers[dee].pay[0].amount = 2700
  expect rebid.correct(given).workers[dee].back_pay == 400
}

test "extra pay on rightful days offsets a loss in the same period" {
  var given = example()
  given.workers[dee].pay = [period(5, 32, 4600)]
  found = rebid.correct(given)
  expect figures(found, dee) == ["0 4600.00 0.00"] and found.workers[dee].back_pay == 0
}

test "leave on full pay is counted, and changes nothing that's due" {
  var given = example()
  given.workers[ada].leave = [leave(12, 25, 100)]
  found = rebid.correct(given)
  expect figures(found, ada) == ["7 3400.00 600.00", "7 3450.00 1150.00"]
  expect found.workers[ada].back_pay == 1750
}

test "unpaid leave isn't owed, and pay for it isn't taken back" {
  var given = example()
  given.workers[ada].leave = [leave(12, 18)]
  paid_anyway = rebid.correct(given)
  expect figures(paid_anyway, ada) == ["7 1700.00 0.00", "0 3450.00 1150.00"]
  expect paid_anyway.workers[ada].back_pay == 1150

  given.workers[ada].pay[0].amount = 1400
  docked = rebid.correct(given)
  expect figures(docked, ada) == ["7 1700.00 300.00", "0 3450.00 1150.00"]
  expect docked.workers[ada].back_pay == 1450 and has_examples_jobs(docked)

  given.workers[ada].leave.clear()
  expect rebid.correct(given).workers[ada].back_pay == 3150
}

// Ada has a week of leave at 60%, across two pay periods, and was paid less for it.
pub fn ada_on_paid_leave() -> Records {
  var given = example()
  given.workers[ada].leave = [leave(15, 21, 60)]
  given.workers[ada].pay[0].amount = 2480
  given.workers[ada].pay[1].amount = 2100
  given
}

test "paid leave is due its percentage" {
  found = rebid.correct(ada_on_paid_leave())
  expect figures(found, ada) == ["4 3011.42 531.42", "3 3154.28 1054.28"]
  expect found.total_back_pay == 1985.70 and has_examples_jobs(found)
}

test "a day at 0% needs no earnings, but its period still needs its pay" {
  var given = example()
  given.assignments[yard].earnings.clear()
  given.workers[dee].leave = [leave(19, 41)]
  given.workers[dee].pay[1].amount = 0
  found = rebid.correct(given)
  expect figures(found, dee) == ["14 0.00 0.00"] and has_examples_jobs(found)

  var half_paid = copy given
  half_paid.workers[dee].leave[0].percent_paid = 50
  expect rebid.correct(half_paid) fails rebid.Problem {
    subject: :assignment("Yard"),
    fault: :no_earnings(_),
  }

  given.workers[dee].pay.truncate(1)
  expect rebid.correct(given) fails rebid.Problem { subject: :worker("Dee"), fault: :no_pay(_) }
}
