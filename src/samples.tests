// Builds small depots for the tests. Every date is in January 2026, and is given by its day.

import time { Date }
import ./records {
  Amount, Assignment, Holding, Leave, Percent, Period, Qualification, Records, Round, Worker,
}

// Day 0 is the last day of December.
pub fn jan(day: Int) -> Date {
  eve = Date.of(2025, 12, 31) else panic("that's a date")
  eve.plus_days(day) else panic("tests use nearby days")
}

// A worker who has always been qualified on the main line. They have really held `holds` since
// before January, or else they have the `holdings`. Workers who are `hired` on one day rank as
// they're listed.
pub fn worker(
  id: Str,
  holds: Str? = none,
  take holdings: List<Holding> = [],
  hired: Int = -1000,
) -> Worker {
  Worker {
    id,
    seniority_date: jan(hired),
    qualifications: [qualified("main", -1000)],
    held: if holds is some(assignment) { [held(assignment, -10)] } else { holdings },
  }
}

// Assignments that need no route, and that are abolished after `last` if there is one.
pub fn jobs(ids: [Str], last: Int? = none) -> List<Assignment> {
  ids.map(id => Assignment { id, routes: [], last_day: last.map(day => jan(day)) })
}

pub fn qualified(route: Str, first: Int, last: Int? = none) -> Qualification {
  Qualification { route, first_day: jan(first), last_day: last.map(day => jan(day)) }
}

pub fn held(assignment: Str, first: Int, last: Int? = none) -> Holding {
  Holding { assignment, first_day: jan(first), last_day: last.map(day => jan(day)) }
}

pub fn leave(first: Int, last: Int? = none, percent_paid: Percent = 0) -> Leave {
  Leave { first_day: jan(first), last_day: last.map(day => jan(day)), percent_paid }
}

pub fn extended_leave(first: Int, last: Int? = none) -> Leave {
  Leave { ..leave(first, last), is_extended: true }
}

pub fn period(first: Int, last: Int, amount: Amount) -> Period {
  Period { first_day: jan(first), last_day: jan(last), amount }
}

// Takes bids such as "ann A B", which ranks A above B.
pub fn round(day: Int, bids: [Str] = []) -> Round {
  Round {
    date: jan(day),
    bids: Map.of(bids, bid => {
      words = bid.words().map(word => Text(word))
      (words[0], copy words[1..])
    }),
  }
}

// Unless a test says otherwise, assignments A, B and C are on the main line, today is the 30th, and
// no pay period has closed since the 1st.
pub fn sample(
  take workers: List<Worker>,
  take rounds: List<Round>,
  take assignments: List<Assignment> = main_line(),
  today: Int = 30,
  paid_through: Int = 0,
) -> Records {
  Records {
    today: jan(today),
    paid_through: jan(paid_through),
    routes: ["main", "hill"],
    workers,
    assignments,
    rounds,
  }
}

fn main_line() -> List<Assignment> {
  ["A", "B", "C"].map(id => Assignment { id, routes: ["main"] })
}

// Ann is senior, but was taken for the junior, so bo won A on the 1st and she got B.
pub fn swapped() -> Records {
  crew = [worker("ann", holdings: [held("B", 1)]), worker("bo", holdings: [held("A", 1)])]
  sample(crew, [round(1, ["ann A B", "bo A B"])])
}
