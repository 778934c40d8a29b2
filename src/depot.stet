// Checks a depot's records, and puts them in the form that the replay uses: workers in seniority
// order, rounds in date order, positions in place of ids, and day numbers in place of dates.

part specs/depot

import time { Date }
import ./bidding { Job, Worker }
import ./days { Coverage, Day, Entry, Span, Timeline }
import ./problem { Fault, Problem, Subject }
import ./records { Amount, Percent, Records }

pub type Depot {
  pub readonly replayed: Span,  // From the first round to today.
  pub readonly paid_through: Day,
  pub readonly crew: List<Member>,             // A Worker is a position here.
  pub readonly assignments: List<Assignment>,  // A Job is a position here.
  pub readonly spare_board_earnings: Timeline<Amount>,
  pub readonly rounds: List<Round>,
}
  claim @rounds.size > 0 and @rounds[0].day == @replayed.first
  claim every a in 0..@rounds.size, b in a + 1..@rounds.size { @rounds[a].day < @rounds[b].day }
  claim every round in @rounds { round.day <= @replayed.last }
  claim every round in @rounds, worker in 0..@crew.size {
    if round.bids.get(worker) is some(bid) {
      every job in bid { job < @assignments.size }
    }
  }

  claim @paid_through <= @replayed.last
  claim every member in @crew, pay in member.pay.entries { pay.span.last <= @paid_through }

  // None of what an assignment paid is put on a day when nobody could have earned it.
  claim every assignment in @assignments, period in assignment.earnings.entries {
    assignment.running.has(period.span.first) and assignment.running.has(period.span.last)
  }

pub data Member {
  id: Text,
  employed: Span,
  starts_displaced: Bool,
  qualified: Map<Text, Coverage>,  // The key is a route.
  held: Timeline<Job>,
  pay: Timeline<Amount>,
  // Both kinds, on just their days at the depot, with the part that's paid.
  leave: Timeline<Percent>,
  // Just the days of extended leave, so that a round needn't search the rest.
  extended_leave: Timeline<Away>,
}

// Marks a day of extended leave. That's always unpaid, so there's nothing more to say about it.
pub data Away {}

pub fn Member.is_on_extended_leave(self, day: Int) -> Bool {
  claim result == @extended_leave.covers(day)

  @extended_leave.at(day) is not none
}

pub data Assignment { id: Text, routes: List<Text>, running: Span, earnings: Timeline<Amount> }

pub data Round {
  day: Day,
  is_general: Bool,
  is_bump: Bool,
  is_in_posted: List<Bool>,  // Says of each job whether it's in `posted`, which may not count.
  bids: Map<Worker, List<Job>>,
}

pub fn Depot.new(given: Records) -> Depot fails Problem {
  claim if succeeds { result.is_read_from(given) and are_routes_known(given) }
  claim if succeeds {
    have_single_holders(result.crew) and is_no_qualification_missing(given)
  }

  if given.paid_through > given.today { refuse(:records, :paid_through_after_today) }

  assignments = given.assignments.map(assignment => read_assignment(assignment))
  jobs = positions(assignments.map(assignment => assignment.id), id => :assignment(id))

  by_seniority = in_seniority_order(given.workers)
  worker_ids = by_seniority.map(worker => worker.id)
  workers = positions(worker_ids, id => :worker(id))
  crew = by_seniority.map(worker => read_member(worker, assignments, jobs, given.paid_through))
  prove crew.map(member => member.id) == worker_ids

  check_single_holders(crew, assignments)

  rounds = read_rounds(given.rounds, given.today, workers, jobs)
  first_round = rounds.first() else refuse(:records, :no_rounds)
  spare_board_earnings = read_amounts(given.spare_board_earnings, :spare_board)
  check_routes(given)
  check_qualifications(given, jobs)
  Depot {
    replayed: Span { first: first_round.day, last: given.today.day_number() },
    paid_through: given.paid_through.day_number(),
    crew,
    assignments,
    spare_board_earnings,
    rounds,
  }
}

// The sort is stable, so a tie keeps the order of the corrected list.
fn in_seniority_order(listed: [records.Worker]) -> List<records.Worker> {
  claim is_permutation(result, listed)
  claim are_in_seniority_order(result.map(worker => worker.id), listed)

  listed.sorted_by(worker => worker.seniority_date)
}

fn refuse(take subject: Subject, take fault: Fault) -> never { fail Problem { subject, fault } }

fn positions(ids: [Text], subject: fn(Text) -> Subject) -> Map<Text, Size> {
  claim if succeeds { result.keys() == ids and are_positions(result, ids) }

  var found = Map<Text, Size>()
  for position, id in ids {
    if found.has(id) { refuse(subject(id), :listed_twice) }
    found[id] = position
  }

  found
}

fn find_job(id: Str, jobs: Map<Text, Job>, subject: Subject) -> Job {
  claim if succeeds { jobs.get(id) == result }

  jobs.get(id) else refuse(subject, :unknown_assignment(id))
}

fn read_span(first_day: Date?, last_day: Date?, subject: Subject) -> Span {
  claim if succeeds { is_span(result, first_day, last_day) }

  first = first_day else Date.from_day_number(days.earliest)
  last = last_day else Date.from_day_number(days.latest)
  Span.of(first.day_number(), last.day_number()) else refuse(subject, :backward_dates(first, last))
}

fn read_amounts(periods: [records.Period], subject: Subject) -> Timeline<Amount> {
  claim if succeeds { has_periods(result, periods) }

  entries = periods.map(period => Entry {
    span: read_span(period.first_day, period.last_day, subject),
    value: period.amount,
  })

  Timeline<Amount>.of(entries) catch clash { refuse(subject, :two_amounts(clash.date)) }
}

fn read_assignment(given: records.Assignment) -> Assignment {
  claim if succeeds { result.is_read_from(given) }

  subject = Subject.assignment(given.id)
  running = read_span(given.first_day, given.last_day, subject)

  // If it began or ended during a period, it paid that whole amount on the days when it ran.
  earnings = read_amounts(given.earnings, subject).within(running)
  Assignment { id: given.id, routes: given.routes, running, earnings }
}

fn read_member(
  given: records.Worker,
  assignments: [Assignment],
  jobs: Map<Text, Job>,
  paid_through: Date,
) -> Member {
  proved require are_positions(jobs, assignments.map(assignment => assignment.id))
  claim if succeeds {
    result.id == given.id and result.is_read_from(given, assignments)
  }

  claim if succeeds {
    every pay in result.pay.entries { pay.span.last <= paid_through.day_number() }
  }

  subject = Subject.worker(given.id)
  if given.pay.first_where(period => period.last_day > paid_through) is some(period) {
    refuse(subject, :unclosed_pay_period(period.last_day))
  }

  employed = read_span(given.first_day, given.last_day, subject)
  holdings = given.held.map(holding => {
    job = find_job(holding.assignment, jobs, subject)
    Entry {
      span: read_holding(holding, employed.overlap(assignments[job].running), subject),
      value: job,
    }
  })

  member = Member {
    id: given.id,
    employed,
    starts_displaced: given.starts_displaced,
    qualified: read_qualifications(given.qualifications, subject),
    held: Timeline<Job>.of(holdings) catch clash { refuse(subject, :two_assignments(clash.date)) },
    pay: read_amounts(given.pay, subject),
    leave: read_leave(given.leave, employed, subject),
    extended_leave: read_extended_leave(given.leave, employed, subject),
  }

  check_jobs_are_given_up(member)
  member
}

fn read_leave(given: [records.Leave], employed: Span, subject: Subject) -> Timeline<Percent> {
  claim if succeeds { has_leave(result, given, employed) }

  entries = given.map(leave => Entry {
    span: read_span(leave.first_day, leave.last_day, subject),
    value: leave.percent_paid,
  })

  leave_at_the_depot(entries, employed, subject)
}

fn read_extended_leave(given: [records.Leave], employed: Span, subject: Subject) -> Timeline<Away> {
  claim if succeeds {
    is_extended_leave_unpaid(given) and has_extended_leave(result, given, employed)
  }

  extended = given.filter(leave => leave.is_extended)
  if extended.first_where(leave => leave.percent_paid > 0) is some(leave) {
    refuse(subject, :paid_extended_leave(leave.first_day))
  }

  entries = extended.map(leave => Entry {
    span: read_span(leave.first_day, leave.last_day, subject),
    value: Away {},
  })

  leave_at_the_depot(entries, employed, subject)
}

// Entries that share a day are refused wherever it falls, but only days at the depot are kept.
fn leave_at_the_depot<T: Plain>(
  entries: [Entry<T>],
  employed: Span,
  subject: Subject,
) -> Timeline<T> {
  all = Timeline<T>.of(entries) catch clash { refuse(subject, :two_leaves(clash.date)) }
  all.within(employed)
}

fn check_jobs_are_given_up(member: Member) fails Problem {
  claim if succeeds { member.gives_up_jobs() }

  for leave in member.extended_leave.entries {
    if member.held.next_day(leave.span.first) is some(day) and day <= leave.span.last {
      refuse(:worker(member.id), :held_on_extended_leave(Date.from_day_number(day)))
    }
  }
}

// `in_service` is when the worker was at the depot and the assignment was running. A holding with
// no last day lasts as long as that does.
fn read_holding(given: records.Holding, in_service: Span?, subject: Subject) -> Span {
  claim if succeeds {
    in_service is some(possible) and every day: Day {
      result.has(day) == (possible.has(day) and is_within(day, given.first_day, given.last_day))
    }
  }

  stated = read_span(given.first_day, given.last_day, subject)
  if in_service is some(possible) and possible.has(stated.first) {
    if given.last_day is none { return Span { first: stated.first, last: possible.last } }
    if possible.has(stated.last) { return stated }
  }

  refuse(subject, :held_out_of_service(given.assignment))
}

fn read_qualifications(given: [records.Qualification], subject: Subject) -> Map<Text, Coverage> {
  claim if succeeds { has_qualifications(result, given) }

  var spans = Map<Text, List<Span>>()
  for at, qualification in given {
    invariant every route: Text, day: Day {
      (spans.get(route) is some(on_route) and any span in on_route { span.has(day) })
        == is_qualified(given[..at], route, day)
    }

    span = read_span(qualification.first_day, qualification.last_day, subject)
    spans.get_or_insert(qualification.route, []).push(span)
  }

  Map.of_pairs(spans.map((route, on_route) => (route, Coverage(on_route))))
}

// A misspelled route would make someone count as unqualified, and cost them a job and its back pay.
fn check_routes(given: Records) fails Problem {
  claim succeeds == are_routes_known(given)

  known = known_routes(given)
  for worker in given.workers {
    if worker.qualifications.first_where(line => not known.has(line.route)) is some(line) {
      refuse(:worker(worker.id), :unknown_route(line.route))
    }
  }

  for assignment in given.assignments {
    if assignment.routes.first_where(route => not known.has(route)) is some(route) {
      refuse(:assignment(assignment.id), :unknown_route(route))
    }
  }
}

fn known_routes(given: Records) -> Set<Text> {
  claim every route: Text { result.has(route) == is_known_route(given, route) }

  if not given.routes.is_empty() { return Set.of(given.routes) }
  needed = given.assignments.flat_map(assignment => assignment.routes)
  qualified = given.workers.flat_map(worker => worker.qualifications.map(line => line.route))
  Set.of(needed).intersection(Set.of(qualified))
}

// A qualification that's left out would cost someone a job and its back pay. It shows if they
// really held a job that needs it.
fn check_qualifications(given: Records, jobs: Map<Text, Job>) fails Problem {
  proved require are_positions(jobs, given.assignments.map(assignment => assignment.id))
  claim if succeeds { is_no_qualification_missing(given) }

  for worker in given.workers {
    subject = Subject.worker(worker.id)
    routes = Set.of(worker.qualifications.map(line => line.route))
    for holding in worker.held {
      needed = given.assignments[find_job(holding.assignment, jobs, subject)].routes
      if needed.first_where(route => not routes.has(route)) is some(route) {
        refuse(subject, :no_qualification(holding.assignment, route))
      }
    }
  }
}

fn check_single_holders(crew: [Member], assignments: [Assignment]) {
  claim if succeeds { have_single_holders(crew) }

  var holders = List.filled(assignments.size, List<Entry<Worker>>())
  for worker, member in crew {
    invariant every other in 0..worker, entry in crew[other].held.entries {
      is_filed(holders, other, entry)
    }

    for holding in member.held.entries {
      holders[holding.value].push(Entry { span: holding.span, value: worker })
    }
  }

  for job, assignment in assignments {
    _ = Timeline<Worker>.of(holders[job]) catch clash {
      refuse(:assignment(assignment.id), :two_holders(clash.date))
    }
  }
}

fn read_rounds(
  given: [records.Round],
  today: Date,
  workers: Map<Text, Worker>,
  jobs: Map<Text, Job>,
) -> List<Round> {
  proved require are_positions(workers, workers.keys()) and are_positions(jobs, jobs.keys())
  claim if succeeds {
    every a in 0..result.size, b in a + 1..result.size { result[a].day < result[b].day }
  }

  claim if succeeds {
    every round in result { round.day <= today.day_number() }
  }

  claim if succeeds { are_read_from(result, given, workers.keys(), jobs.keys()) }

  var rounds = List<Round>()
  for round in given.sorted_by(round => round.date) {
    if round.date > today { refuse(:round(round.date), :after_today) }
    if rounds.last()?.day == round.date.day_number() { refuse(:round(round.date), :listed_twice) }
    rounds.push(read_round(round, workers, jobs))
  }

  rounds
}

fn read_round(given: records.Round, workers: Map<Text, Worker>, jobs: Map<Text, Job>) -> Round {
  proved require are_positions(workers, workers.keys()) and are_positions(jobs, jobs.keys())
  claim if succeeds { result.day == given.date.day_number() }
  claim if succeeds { result.is_read_from(given, workers.keys(), jobs.keys()) }

  subject = Subject.round(given.date)
  var is_in_posted = List.filled(jobs.size, false), bids = Map<Worker, List<Job>>()
  for at, id in given.posted {
    invariant is_in_posted.size == jobs.size
      and every job, job_id in jobs.keys() { is_in_posted[job] == given.posted[..at].has(job_id) }

    is_in_posted[find_job(id, jobs, subject)] = true
  }

  for bidder, choices in given.bids {
    invariant every worker, id in workers.keys() {
      if given.bids.get(id) is some(filed) and not _rest.has(id) {
        bids.get(worker) is some(bid) and is_bid(bid, filed, jobs.keys())
      } else {
        not bids.has(worker)
      }
    }

    worker = workers.get(bidder) else refuse(subject, :unknown_worker(bidder))
    bids[worker] = choices.map(id => find_job(id, jobs, subject))
  }

  Round {
    day: given.date.day_number(),
    is_general: given.is_general,
    is_bump: given.is_bump,
    is_in_posted,
    bids,
  }
}
