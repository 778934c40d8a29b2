// Builds small depots for the tests. Every date is in January 2026, and is given by its day.

import time { Date }
import ./records {
  Amount, Assignment, Holding, Leave, Percent, Period, Qualification, Records, Round, Worker,
}

// Day 0 is the last day of December.
pub fn jan(day: Int) -> Date {
  eve = Date.of(2025, 12, 31) else panic("that's a date")
  eve.plus_days(day) else panic("tests use nearby days")
}

// A worker who has always been qualified on the main line, and who began by holding `holds`.
pub fn worker(id: Str, holds: Str? = none) -> Worker {
  Worker {
    id,
    seniority_date: jan(-1000),
    qualifications: [qualified("main", -1000)],
    held: if holds is some(assignment) { [held(assignment, -10)] } else { [] },
  }
}

pub fn qualified(route: Str, first: Int, last: Int? = none) -> Qualification {
  Qualification { route, first_day: jan(first), last_day: last.map(day => jan(day)) }
}

pub fn held(assignment: Str, first: Int, last: Int? = none) -> Holding {
  Holding { assignment, first_day: jan(first), last_day: last.map(day => jan(day)) }
}

pub fn leave(first: Int, last: Int? = none, percent_paid: Percent = 0) -> Leave {
  Leave { first_day: jan(first), last_day: last.map(day => jan(day)), percent_paid }
}

pub fn extended_leave(first: Int, last: Int? = none) -> Leave {
  Leave { ..leave(first, last), is_extended: true }
}

pub fn period(first: Int, last: Int, amount: Amount) -> Period {
  Period { first_day: jan(first), last_day: jan(last), amount }
}

// Takes bids such as "ann A B", which ranks A above B.
pub fn round(day: Int, bids: [Str] = []) -> Round {
  Round {
    date: jan(day),
    bids: Map.of(bids, bid => {
      words = bid.words().map(word => Text(word))
      (words[0], copy words[1..])
    }),
  }
}

// The workers are in seniority order. Assignments A, B and C are on the main line, today is the
// 30th, and no pay period has closed since the 1st.
pub fn sample(take workers: List<Worker>, take rounds: List<Round>) -> Records {
  assignments = ["A", "B", "C"].map(id => Assignment { id, routes: ["main"] })
  Records {
    today: jan(30),
    paid_through: jan(0),
    routes: ["main", "hill"],
    workers,
    assignments,
    rounds,
  }
}

// Ann is senior, but was taken for the junior, so bo won A on the 1st and she got B.
pub fn swapped() -> Records {
  var given = sample([worker("ann"), worker("bo")], [round(1, ["ann A B", "bo A B"])])
  given.workers[0].held = [held("B", 1)]
  given.workers[1].held = [held("A", 1)]
  given
}
