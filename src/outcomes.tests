// Sums up what the library reports, for the tests.

import ../rebid
import ./records { Records }
import ./report { Stretch }
import ./samples { jan }

// Shows what everyone should have held on a day in January, as in "ann A, bo -".
pub fn awards(given: Records, day: Int = 1) -> Text {
  rebid.correct(given).workers
    .map(found => {
      days =
        found.history.first_where(other => jan(day) <= other.last_day) else panic("nobody leaves")
      "{found.worker} {days.should_have_held else "-"}"
    })
    .join(", ")
}

pub fn is_nobody_misplaced(given: Records) -> Bool {
  rebid.correct(given).workers
    .all(one => one.history.all(days => days.held == days.should_have_held))
}

// Builds the stretch of history that a test expects.
pub fn stretch(first: Int, last: Int, should_have_held: Str?, held: Str?) -> Stretch {
  Stretch { first_day: jan(first), last_day: jan(last), should_have_held, held }
}
