// A slow, plain version of the whole library, written from the rules in README.md and NOTES.md. It
// goes through the raw records a day at a time, and calls none of the library's code.

import time { Date }
import ./records { Assignment, Money, Period, Records, Round, Worker }

// For each day, the assignment of each worker who has one.
pub type Diary = Map<Date, Map<Text, Text>>

pub fn is_within(day: Date, first: Date?, last: Date?) -> Bool {
  (first else day) <= day <= (last else day)
}

fn assignment_named(given: Records, id: Str) -> Assignment {
  given.assignments.first_where(assignment => assignment.id == id) else panic("ids are known")
}

pub fn can_work(given: Records, worker: Worker, id: Str, day: Date) -> Bool {
  assignment = assignment_named(given, id)
  is_within(day, worker.first_day, worker.last_day)
    and is_within(day, assignment.first_day, assignment.last_day)
    and assignment.routes.all(
      route => worker.qualifications.any(
        q => q.route == route and is_within(day, q.first_day, q.last_day)
      )
    )
}

pub fn really_held(worker: Worker, day: Date) -> Text? {
  worker.held.first_where(
    holding => is_within(day, holding.first_day, holding.last_day)
  )?.assignment
}

// Replays the days from `start`, the first round's date, for workers in this order of seniority.
pub fn replay(given: Records, crew: [Worker], start: Date) -> Diary {
  var diary = Diary(), jobs = Map<Text, Text>(), lost = Map<Text, List<Text>>()
  for worker in crew {
    if really_held(worker, start.plus_days(-1) else panic("it's a recent date")) is some(job) {
      jobs[worker.id] = job
    } else if worker.starts_displaced {
      lost[worker.id] = []
    }
  }

  for day in start.through(given.today) {
    for worker in crew {
      if jobs.get(worker.id) is some(job) and not can_work(given, worker, job, day) {
        lost[worker.id] = [job]
        _ = jobs.swap_remove(worker.id)
      }
    }

    if given.rounds.first_where(round => round.date == day) is some(round) {
      run_round(given, crew, round, lost, edit jobs)
      lost.clear()
    }

    diary[day] = jobs
  }

  diary
}

fn wishes(given: Records, id: Str, round: Round, own: List<Text>?) -> List<Text> {
  if round.bids.get(id) is some(bid) { return bid + (own else []) }
  kept = own else return []
  earlier = given.rounds.filter(other => other.date < round.date and other.bids.has(id))
  latest = earlier.max_by(other => other.date) else return kept
  kept + (latest.bids.get(id) else [])
}

// The most senior worker who can do better does so, until nobody can.
fn run_round(
  given: Records,
  crew: [Worker],
  round: Round,
  lost: Map<Text, List<Text>>,
  edit jobs: Map<Text, Text>,
) {
  var displaced = Set.of(lost.keys())
  wanted = crew.map(worker => {
    own: List<Text>? = if jobs.get(worker.id) is some(job) { [job] } else { lost.get(worker.id) }
    wishes(given, worker.id, round, own).filter(job => can_work(given, worker, job, round.date))
  })

  var rank = 0
  while rank < crew.size {
    id = crew[rank].id
    var has_moved = false
    for job in wanted[rank] {
      if jobs.get(id) == job { break }
      if crew.find_where(other => jobs.get(other.id) == job) is some(holder) {
        is_open = round.is_general or round.posted.has(job) or displaced.has(id)
        if holder < rank or not is_open { continue }
        _ = jobs.swap_remove(crew[holder].id)
        displaced.add(crew[holder].id)
      }

      jobs[id] = job
      has_moved = true
      break
    }

    rank = if has_moved { 0 } else { rank + 1 }
  }
}

pub fn cents_earned(given: Records, job: Text?, day: Date) -> Int {
  periods = if job is some(id) {
    assignment_named(given, id).earnings
  } else {
    given.spare_board_earnings
  }

  period =
    periods.first_where(p => p.first_day <= day <= p.last_day) else panic("every day is given")
  length = time.days_between(period.first_day, period.last_day) + 1
  earlier = time.days_between(period.first_day, day)
  period.amount.units * (earlier + 1) / length - period.amount.units * earlier / length
}

pub fn should_hold(diary: Diary, worker: Worker, day: Date) -> Text? {
  jobs = diary.get(day) else return really_held(worker, day)
  jobs.get(worker.id)
}

pub fn back_pay(given: Records, diary: Diary, worker: Worker) -> Money {
  Money.units(worker.pay.sum(pay => {
    days = pay.first_day.through(pay.last_day)
      .filter(day => is_within(day, worker.first_day, worker.last_day))
    if days.all(day => should_hold(diary, worker, day) == really_held(worker, day)) { return 0 }
    max(
      days.sum(day => cents_earned(given, should_hold(diary, worker, day), day)) - pay.amount.units,
      0,
    )
  }))
}
