// Reruns every round with the corrected seniority, to find who should have held what on each day.

import ./bidding { Job, Standing }
import ./days { Day, Span, Timeline }
import ./depot { Assignment, Depot, Member, Round }

// What a worker brings to a round.
type Seat =
  | spare
  | holding(Job)
  | displaced(lost: Job?)  // The job is unknown if it was lost before the replay begins.

// Returns what each worker should have held, from the first round to today.
pub fn replay(depot: Depot) -> List<Timeline<Job>> {
  var careers = List.filled(depot.crew.size, Timeline<Job>.new())
  var seats =
    depot.crew.map(member => opening_seat(member, depot.assignments, depot.replayed.first))
  var latest_bids = List.filled(depot.crew.size, List<Job>())
  for at, round in depot.rounds {
    last = if depot.rounds.get(at + 1) is some(next) { next.day - 1 } else { depot.replayed.last }
    standings = run_round(depot, round, seats, latest_bids)
    seats = serve_term(depot, standings, Span { first: round.day, last }, edit careers)
    for worker, bid in round.bids { latest_bids[worker] = bid }
  }

  careers
}

// Returns the last day of the unbroken run from `day` on which the worker may hold the assignment,
// or none if they may not on that day.
fn may_hold_through(member: Member, assignment: Assignment, day: Day) -> Day? {
  if not member.employed.has(day) or not assignment.running.has(day) { return none }
  var last = min(member.employed.last, assignment.running.last)
  for route in assignment.routes {
    qualified = try member.qualified.get(route)
    last = min(last, try qualified.through(day))
  }

  last
}

// The replay starts from what was really held on the day before the first round.
fn opening_seat(member: Member, assignments: [Assignment], day: Day) -> Seat {
  job = member.held.at(day - 1) else {
    return if member.starts_displaced { :displaced(none) } else { :spare }
  }

  if may_hold_through(member, assignments[job], day) is none {
    :displaced(job)
  } else {
    :holding(job)
  }
}

fn run_round(
  depot: Depot,
  round: Round,
  seats: [Seat],
  latest_bids: [List<Job>],
) -> List<Standing> {
  var before = List<Standing>()
  for worker, member in depot.crew {
    wanted = preferences(seats[worker], round.bids.get(worker), latest_bids[worker])
    choices =
      wanted.filter(job => may_hold_through(member, depot.assignments[job], round.day) is not none)
    before.push(standing(seats[worker], choices))
  }

  bidding.settle(before, round.is_posted)
}

// Ranks the jobs that a worker wants in a round, whether or not they may hold them.
fn preferences(seat: Seat, bid: read List<Job>?, earlier_bid: [Job]) -> List<Job> {
  own: List<Job> = match seat {
    :holding(job) | :displaced(some(job)) => [job]
    :spare | :displaced(none) => []
  }

  if bid is some(filed) { return filed + own }

  // The replay can displace someone who never had a reason to bid. Their earlier bid comes after
  // their own job, so it moves them only if they lose that.
  if seat is :spare { [] } else { own + earlier_bid }
}

fn standing(seat: Seat, take choices: List<Job>) -> Standing {
  place = match seat {
    :holding(job) => choices.find(job) else panic("a job is kept only by someone who may hold it")
    :spare | :displaced(_) => choices.size
  }

  Standing { choices, place, is_displaced: seat is :displaced(_) }
}

// Records a round's awards for the days until the next round, and returns what each worker brings
// to that one. A job ends early if it's abolished, or its holder leaves or loses a qualification.
fn serve_term(
  depot: Depot,
  standings: [Standing],
  term: Span,
  edit careers: List<Timeline<Job>>,
) -> List<Seat> {
  var seats = List.filled(depot.crew.size, Seat.spare)
  for worker, member in depot.crew {
    job = standings[worker].job() else continue
    last = may_hold_through(member, depot.assignments[job], term.first)
      else panic("a worker's choices are jobs that they may hold")
    careers[worker].extend(Span { first: term.first, last: min(last, term.last) }, job)
    seats[worker] = if last > term.last { :holding(job) } else { :displaced(job) }
  }

  seats
}
