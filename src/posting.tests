// A job in `posted` is up for bid only if its real holder could have stayed on it.

import ../rebid
import ./records { Assignment, Records, Round }
import ./report { Move }
import ./samples { extended_leave, held, jan, leave, qualified, round, sample, worker }

// Ann should have won A on the 5th, but bo did. It's posted on the 12th, and zed has had it since.
fn reposted() -> Records {
  crew = [
    worker("zed", holdings: [held("A", 12)]),
    worker("ann"),
    worker("bo", holdings: [held("A", 5, 11)]),
  ]

  rounds = [round(5, ["ann A", "bo A"]), Round { ..round(12, ["zed A"]), posted: ["A"] }]
  sample(crew, rounds, [Assignment { id: "A", routes: ["main"] }], today: 14, paid_through: 4)
}

const bo = 2  // This is a position in `workers`.

// Shows the days in January on which ann should have held A, as in "5-11".
fn anns_days(given: Records) -> List<Text> {
  rebid.correct(given).workers[1].history
    .filter(days => days.should_have_held == "A")
    .map(days => "{days.first_day.day}-{days.last_day.day}")
}

test "a job that was up for bid because its wrongful holder lost it stays with the rightful one" {
  var given = reposted()
  match each("leaves", "begins extended leave", "loses the route", "gave it up earlier") {
    "leaves" => given.workers[bo].last_day = jan(11)
    "begins extended leave" => given.workers[bo].leave = [extended_leave(12)]
    "loses the route" => given.workers[bo].qualifications[0].last_day = jan(11)
    else => given.workers[bo].held = [held("A", 5, 10)]
  }

  expect anns_days(given) == ["5-14"]
  expect rebid.correct(given).moves
    == [Move { worker: "zed", from: "A", to: none }, Move { worker: "ann", from: none, to: "A" }]
}

test "a job is posted if its real holder may still hold it on the round's day" {
  var given = reposted()
  given.workers[bo].last_day = each(none, jan(12))
  given.workers[bo].leave = each([], [leave(12)])
  expect anns_days(given) == ["5-11"] and rebid.correct(given).moves.is_empty()
}

test "a general round posts even a job that really stood vacant" {
  var given = reposted()
  given.workers[bo].last_day = jan(11)
  given.rounds[1].is_general = true
  expect anns_days(given) == ["5-11"] and rebid.correct(given).moves.is_empty()
}
