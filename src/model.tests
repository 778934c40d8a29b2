// A slow, plain version of the whole library, written from the rules in README.md and NOTES.md. It
// goes through the raw records a day at a time, and calls none of the library's code.

import time { Date }
import ./problem { Problem }
import ./records { Assignment, Leave, Money, Period, Records, Round, Worker }
import ./report { BidToConfirm, PayPeriod, StandIn }

// For each day, the assignment of each worker who has one.
pub type Diary = Map<Date, Map<Text, Text>>

pub fn is_within(day: Date, first: Date?, last: Date?) -> Bool {
  (first else day) <= day <= (last else day)
}

fn assignment_named(given: Records, id: Str) -> Assignment {
  given.assignments.first_where(assignment => assignment.id == id) else panic("ids are known")
}

fn leave_on(worker: Worker, day: Date) -> Leave? {
  if not is_within(day, worker.first_day, worker.last_day) { return none }
  worker.leave.first_where(leave => is_within(day, leave.first_day, leave.last_day))
}

pub fn is_on_extended_leave(worker: Worker, day: Date) -> Bool {
  leave_on(worker, day)?.is_extended == true
}

pub fn can_work(given: Records, worker: Worker, id: Str, day: Date) -> Bool {
  assignment = assignment_named(given, id)
  is_within(day, worker.first_day, worker.last_day)
    and not is_on_extended_leave(worker, day)
    and is_within(day, assignment.first_day, assignment.last_day)
    and assignment.routes.all(
      route => worker.qualifications.any(
        q => q.route == route and is_within(day, q.first_day, q.last_day)
      )
    )
}

// A holding with no last day ends when the worker leaves or the job is abolished.
pub fn really_held(given: Records, worker: Worker, day: Date) -> Text? {
  worker.held.first_where(
    holding => is_within(day, holding.first_day, holding.last_day)
      and is_within(day, none, worker.last_day)
      and is_within(day, none, assignment_named(given, holding.assignment).last_day)
  )?.assignment
}

fn day_before(day: Date) -> Date { day.plus_days(-1) else panic("it's a recent date") }

// Replays the days from `start`, the first round's date, for workers in this order of seniority.
pub fn replay(given: Records, crew: [Worker], start: Date) -> Diary {
  var counted = copy given
  for edit round in counted.rounds {
    day = round.date
    round.posted.retain(id => has_real_holder(given, id, day))
  }

  run_as_posted(counted, crew, start)
}

// Someone really held the job the day before, and may still hold it.
pub fn has_real_holder(given: Records, id: Str, day: Date) -> Bool {
  given.workers.any(
    worker => really_held(given, worker, day_before(day)) == id and can_work(given, worker, id, day)
  )
}

// Takes every posting at face value, as the depot did, and so needs no holdings from `start` on.
pub fn run_as_posted(given: Records, crew: [Worker], start: Date) -> Diary {
  var diary = Diary(), jobs = Map<Text, Text>(), lost = Map<Text, List<Text>>()
  for worker in crew {
    if really_held(given, worker, day_before(start)) is some(job) {
      jobs[worker.id] = job
    } else if worker.starts_displaced {
      lost[worker.id] = []
    }
  }

  for day in start.through(given.today) {
    for worker in crew {
      if jobs.get(worker.id) is some(job) and not can_work(given, worker, job, day) {
        lost[worker.id] = [job]
        _ = jobs.swap_remove(worker.id)
      }
    }

    if given.rounds.first_where(round => round.date == day) is some(round) {
      brought = copy jobs
      run_round(given, crew, round, lost, edit jobs)
      for worker in crew {
        if round.is_bump and not round.bids.has(worker.id) and not jobs.has(worker.id) {
          if brought.get(worker.id) is some(job) { lost[worker.id] = [job] }
        } else if not is_on_extended_leave(worker, day) {
          _ = lost.swap_remove(worker.id)
        }
      }
    }

    diary[day] = jobs
  }

  diary
}

fn wishes(given: Records, id: Str, round: Round, own: List<Text>?) -> List<Text> {
  if round.bids.get(id) is some(bid) { return bid + (own else []) }
  kept = own else return []
  if round.is_bump { return kept }
  earlier = given.rounds.filter(other => other.date < round.date and other.bids.has(id))
  latest = earlier.max_by(other => other.date) else return kept
  kept + (latest.bids.get(id) else [])
}

data Awards {
  jobs: Map<Text, Text>,
  seized: Set<(Text, Text)> = Set(),  // Each worker and job, if they took it from its holder.
}

// Whoever passes through a job is tried once, with their choices ending at the job they end with.
fn run_round(
  given: Records,
  crew: [Worker],
  round: Round,
  lost: Map<Text, List<Text>>,
  edit jobs: Map<Text, Text>,
) {
  var wanted = Map.of(crew, worker => {
    if round.is_bump and lost.has(worker.id) and not round.bids.has(worker.id) {
      return (worker.id, List<Text>())
    }

    own: List<Text>? = if jobs.get(worker.id) is some(job) { [job] } else { lost.get(worker.id) }
    all = wishes(given, worker.id, round, own)
    (worker.id, all.filter(job => can_work(given, worker, job, round.date)))
  })

  var latest = award(crew, round, wanted, jobs, lost.keys())
  var tried = Set<Text>(), cut_short = List<Text>()
  loop {
    passer = crew.first_where(
      worker => not tried.has(worker.id)
        and latest.seized.any(((id, job)) => id == worker.id and latest.jobs.get(id) != job)
    ) else break
    tried.add(passer.id)

    var shorter = copy wanted
    edit choices = shorter.get(passer.id) else panic("everyone has choices")
    last = choices.find_where(job => latest.jobs.get(passer.id) == job) else panic("they chose it")
    choices.truncate(last + 1)
    trial = award(crew, round, shorter, jobs, lost.keys())
    if (cut_short + [passer.id]).all(
      id => trial.jobs.get(id) is some(job) and (shorter.get(id) else []).has(job)
    ) {
      cut_short.push(passer.id)
      wanted = shorter
      latest = trial
    }
  }

  jobs = latest.jobs
}

// The most senior worker who can do better does so, until nobody can.
fn award(
  crew: [Worker],
  round: Round,
  wanted: Map<Text, List<Text>>,
  held: Map<Text, Text>,
  came_displaced: [Text],
) -> Awards {
  var now = Awards { jobs: held }, displaced = Set.of(came_displaced), rank = 0
  while rank < crew.size {
    id = crew[rank].id
    var has_moved = false
    for job in wanted.get(id) else panic("everyone has choices") {
      if now.jobs.get(id) == job { break }
      if crew.find_where(other => now.jobs.get(other.id) == job) is some(holder) {
        is_open = round.is_general or round.posted.has(job) or displaced.has(id)
        if holder < rank or not is_open { continue }
        _ = now.jobs.swap_remove(crew[holder].id)
        displaced.add(crew[holder].id)
        now.seized.add((id, job))
      }

      now.jobs[id] = job
      has_moved = true
      break
    }

    rank = if has_moved { 0 } else { rank + 1 }
  }

  now
}

fn period_on(periods: [Period], day: Date) -> Period? {
  periods.first_where(period => period.first_day <= day <= period.last_day)
}

// The spare board always runs.
fn runs(given: Records, job: Text?, day: Date) -> Bool {
  assignment = assignment_named(given, job else return true)
  is_within(day, assignment.first_day, assignment.last_day)
}

// Returns none if the records don't say.
fn cents_earned(given: Records, job: Text?, day: Date) -> Int? {
  periods = if job is some(id) {
    assignment_named(given, id).earnings
  } else {
    given.spare_board_earnings
  }

  period = try period_on(periods, day)
  earning_days = period.first_day.through(period.last_day).filter(other => runs(given, job, other))
  length = earning_days.size
  earlier = earning_days.count(other => other < day)
  period.amount.units * (earlier + 1) / length - period.amount.units * earlier / length
}

pub fn should_hold(given: Records, diary: Diary, worker: Worker, day: Date) -> Text? {
  jobs = diary.get(day) else return really_held(given, worker, day)
  jobs.get(worker.id)
}

fn is_misplaced(given: Records, diary: Diary, worker: Worker, day: Date) -> Bool {
  should_hold(given, diary, worker, day) != really_held(given, worker, day)
}

fn days_at_depot(worker: Worker, pay: Period) -> List<Date> {
  pay.first_day.through(pay.last_day)
    .filter(day => is_within(day, worker.first_day, worker.last_day))
}

fn percent_paid(worker: Worker, day: Date) -> Int { leave_on(worker, day)?.percent_paid else 100 }

fn misplaced_periods(given: Records, diary: Diary, worker: Worker) -> List<Period> {
  worker.pay
    .filter(pay => days_at_depot(worker, pay).any(day => is_misplaced(given, diary, worker, day)))
    .sorted_by(pay => pay.first_day)
}

// Lists every figure that the worker's back pay needs, and that the records don't give.
pub fn missing_figures(given: Records, diary: Diary, worker: Worker) -> List<Problem> {
  var missing = List<Problem>()
  for day, _ in diary {
    if day <= given.paid_through
        and is_misplaced(given, diary, worker, day)
        and period_on(worker.pay, day) is none {
      missing.push(Problem { subject: :worker(worker.id), fault: :no_pay(day) })
    }
  }

  for pay in misplaced_periods(given, diary, worker) {
    for day in days_at_depot(worker, pay) {
      job = should_hold(given, diary, worker, day)
      if percent_paid(worker, day) > 0 and cents_earned(given, job, day) is none {
        missing.push(Problem {
          subject: if job is some(id) { :assignment(id) } else { :spare_board },
          fault: :no_earnings(day),
        })
      }
    }
  }

  missing
}

pub fn pay_periods(given: Records, diary: Diary, worker: Worker) -> List<PayPeriod> {
  misplaced_periods(given, diary, worker).map(pay => {
    paid_days = days_at_depot(worker, pay).filter(day => percent_paid(worker, day) > 0)
    hundredths = paid_days.sum(day => {
      cents = cents_earned(given, should_hold(given, diary, worker, day), day)
        else panic("no figure is missing")
      cents * percent_paid(worker, day)
    })

    due = hundredths / 100
    PayPeriod {
      first_day: pay.first_day,
      last_day: pay.last_day,
      leave_days: days_at_depot(worker, pay).count(day => leave_on(worker, day) is not none),
      due: Money.units(due),
      paid: pay.amount,
      owed: Money.units(max(due - pay.amount.units, 0)),
    }
  })
}

pub fn is_on_leave(worker: Worker, day: Date) -> Bool { leave_on(worker, day) is not none }

// A job that's left empty, and someone who could stand in on it.
data Offer { job: Text, worker: Text, is_holder: Bool }

fn left_by(taken: Offer, offers: [Offer]) -> List<Offer> {
  offers.filter(offer => offer.job != taken.job and offer.worker != taken.worker)
}

// Tries every choice.
fn most_covered(offers: [Offer]) -> Int {
  first = offers.first() else return 0
  max(1 + most_covered(left_by(first, offers)), most_covered(offers[1..]))
}

// The crew is in order of seniority.
pub fn stand_ins(given: Records, crew: [Worker], diary: Diary) -> List<StandIn> {
  today = given.today
  left_empty = given.assignments
    .map(assignment => assignment.id)
    .filter(id => crew.any(worker => really_held(given, worker, today) == id))
    .filter(id => not crew.any(worker => should_hold(given, diary, worker, today) == id))
  spare = crew.filter(
    worker => is_within(today, worker.first_day, worker.last_day)
      and should_hold(given, diary, worker, today) is none
      and not is_on_leave(worker, today)
  )

  by_turn = left_empty.flat_map(
    id => spare.reversed()
      .filter(worker => can_work(given, worker, id, today))
      .map(worker => Offer {
        job: id,
        worker: worker.id,
        is_holder: really_held(given, worker, today) == id,
      })
  )
  var open = by_turn.filter(offer => offer.is_holder) + by_turn.filter(offer => not offer.is_holder)
  var named = Map<Text, Text>()
  while open.first() is some(offer) {
    if 1 + most_covered(left_by(offer, open)) == most_covered(open) {
      named[offer.job] = offer.worker
      open = left_by(offer, open)
    } else {
      _ = open.remove(0)
    }
  }

  left_empty.map(id => StandIn { assignment: id, worker: named.get(id) })
}

// The crew is in order of seniority.
pub fn bids_to_confirm(given: Records, crew: [Worker], diary: Diary) -> List<BidToConfirm> {
  var listed = List<BidToConfirm>()
  for round in given.rounds.sorted_by(round => round.date) {
    for worker in crew {
      from = should_hold(given, diary, worker, day_before(round.date)) else continue
      to = should_hold(given, diary, worker, round.date) else continue
      bid = round.bids.get(worker.id) else continue
      if can_work(given, worker, from, round.date)
          and really_held(given, worker, day_before(round.date)) != from
          and not bid.has(from)
          and to != from {
        listed.push(BidToConfirm { date: round.date, worker: worker.id, from, to })
      }
    }
  }

  listed
}
