// What's due and owed in the example depot, when its pay or leave is changed.

import ../rebid
import ./example_depot { ada, dee, example }
import ./report { Report }
import ./samples { leave, period }

// Shows the leave days, what's due and what's owed for each of a worker's pay periods.
fn figures(found: Report, rank: Int) -> List<Text> {
  found.workers[rank].pay_periods.map(one => "{one.leave_days} {one.due} {one.owed}")
}

test "extra pay in one period leaves what's owed for another" {
  var given = example()
  given.workers[dee].pay[0].amount = 2700
  expect rebid.correct(given).workers[dee].back_pay == 400
}

test "extra pay on rightful days offsets a loss in the same period" {
  var given = example()
  given.workers[dee].pay = [period(5, 32, 4600)]
  found = rebid.correct(given)
  expect figures(found, dee) == ["0 4600.00 0.00"] and found.workers[dee].back_pay == 0
}

test "leave on full pay is counted, and changes nothing that's due" {
  var given = example()
  given.workers[ada].leave = [leave(12, 25, 100)]
  found = rebid.correct(given)
  expect figures(found, ada) == ["7 3400.00 600.00", "7 3450.00 1150.00"]
  expect found.workers[ada].back_pay == 1750
}
