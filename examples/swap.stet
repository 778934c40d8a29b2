// Calls the library from code. Ann is senior, but the depot gave the job that she bid for to Bo.

import rebid { Amount, Assignment, Holding, Period, Records, Round, Worker }
import time { Date }

fn date(text: Str) -> Date { Date.read(text) else panic("that's a date") }

fn january(amount: Amount) -> List<Period> {
  [Period { first_day: date("2026-01-01"), last_day: date("2026-01-31"), amount }]
}

fn worker(id: Str, hired: Str, assignment: Str, paid: Amount) -> Worker {
  held: List<Holding> = [Holding { assignment, first_day: date("2026-01-01") }]
  Worker { id, seniority_date: date(hired), held, pay: january(paid) }
}

fn main() {
  ranking: List<Text> = ["Express", "Yard"]
  found = rebid.correct(Records {
    today: date("2026-02-02"),
    paid_through: date("2026-01-31"),
    workers: [
      worker("Ann", "2010-05-03", "Yard", 5000),
      worker("Bo", "2014-09-01", "Express", 6200),
    ],
    assignments: [
      Assignment { id: "Express", routes: [], earnings: january(6200) },
      Assignment { id: "Yard", routes: [], earnings: january(5000) },
    ],
    rounds: [
      Round { date: date("2026-01-01"), bids: Map.of_pairs([("Ann", ranking), ("Bo", ranking)]) },
    ],
  })

  for finding in found.workers { Console.print("{finding.worker} is owed {finding.back_pay}") }
  for move in found.moves {
    Console.print("{move.worker} moves to {move.to else "the spare board"}")
  }
}
