// Reruns every round with the corrected seniority, to find who should have held what on each day.

part right_to_bump, specs/replay, proofs/replay

import ./bidding { Job, Standing, Worker }
import ./days { Day, Span, Timeline }
import ./depot { Depot, Round }

// Returns what each worker should have held, from the first round to today.
pub fn replay(depot: Depot) -> List<Timeline<Job>> {
  claim are_qualified(depot, result)
  claim are_exclusive(result)
  claim follows_the_rules(depot, result)
  claim every at in 0..depot.rounds.size { respects_seniority(depot, result, at) }

  var careers = List.filled(depot.crew.size, Timeline<Job>.new())
  var seats = List.filled_by(depot.crew.size, worker => opening_seat(depot, worker))
  var latest_bids = List.filled(depot.crew.size, List<Job>())
  spec var bulletins = List<Bulletin>()
  for at, round in depot.rounds {
    // All that has been awarded lies before this round, so its awards can't clash with any of it.
    invariant at >= depot.rounds.size or every career in careers, day: Int, job: Job {
      if career.has(day, job) { day < depot.rounds[at].day }
    }

    invariant bulletins.size == at
      and seats.size == depot.crew.size
      and careers.size == depot.crew.size
    invariant are_qualified(depot, careers)
    invariant are_exclusive(careers)
    invariant are_by_the_rules(depot, bulletins)
    invariant are_served(depot, bulletins, careers)
    invariant at >= depot.rounds.size or are_seats(depot, bulletins, seats)
    invariant are_latest_bids(depot, at, latest_bids)
    invariant every bid in latest_bids, job in bid { job < depot.assignments.size }

    last = if depot.rounds.get(at + 1) is some(next) { next.day - 1 } else { depot.replayed.last }
    standings = run_round(depot, round, seats, latest_bids)
    spec bulletin = Bulletin { seats, earlier_bids: latest_bids, after: standings }
    spec served = careers
    serve_term(depot, round, standings, last, edit seats, edit careers)
    proof next_round_is_by_the_rules(depot, bulletins, bulletin)
    proof next_term_is_served(depot, bulletins, bulletin, served, careers)
    spec bulletins = bulletins + [bulletin]
    remember_bids(round, edit latest_bids)
  }

  proof bulletins_suffice(depot, bulletins, careers)
  prove every at in 0..depot.rounds.size { respects_seniority(depot, careers, at) } by {
    round_respects_seniority(depot, bulletins, careers, at)
  }

  careers
}

fn remember_bids(round: Round, edit latest_bids: List<List<Job>>) {
  claim latest_bids.size == old latest_bids.size
  claim every worker in 0..latest_bids.size {
    latest_bids[worker] == (round.bids.get(worker) else (old latest_bids)[worker])
  }

  for worker, bid in round.bids {
    invariant latest_bids.size == old latest_bids.size and every other in 0..latest_bids.size {
      latest_bids[other]
        == if round.bids.get(other) is some(filed) and not _rest.has(other) {
          filed
        } else {
          (old latest_bids)[other]
        }
    }

    latest_bids[worker] = bid
  }
}

// Says whether the worker may hold the assignment on this day.
pub fn may_hold_on(depot: Depot, worker: Worker, job: Job, day: Day) -> Bool {
  claim result == may_hold(depot, worker, job, day)

  may_hold_through(depot, worker, job, day) is not none
}

// Returns the last day of the unbroken run from `day` on which the worker may hold the assignment,
// or none if they may not on that day.
fn may_hold_through(depot: Depot, worker: Worker, job: Job, day: Day) -> Day? {
  claim (result is not none) == may_hold(depot, worker, job, day)
  claim if result is some(last) {
    day <= last
      and not may_hold(depot, worker, job, last + 1)
      and every each_day in day..=last { may_hold(depot, worker, job, each_day) }
  }

  member = depot.crew[worker]
  assignment = depot.assignments[job]
  if not member.employed.has(day) or not assignment.running.has(day) { return none }
  var last = min(member.employed.last, assignment.running.last)
  if member.extended_leave.next_day(day) is some(away) {
    if away == day { return none }
    last = min(last, away - 1)
  }

  for route in assignment.routes {
    qualified = try member.qualified.get(route)
    last = min(last, try qualified.through(day))
  }

  last
}

fn run_round(
  depot: Depot,
  round: Round,
  seats: [Seat],
  latest_bids: [List<Job>],
) -> List<Standing> {
  proved require seats.size == depot.crew.size and latest_bids.size == depot.crew.size
  proved require every bid in latest_bids, job in bid { job < depot.assignments.size }
  proved require every worker, seat in seats {
    if seat is :holding(job) { may_hold(depot, worker, job, round.day) }
  }

  claim is_fair_round(depot, round, seats, latest_bids, result)
  claim result.size == depot.crew.size and bidding.have_own_jobs(result)
  claim are_awards_sound(depot, round, seats, result)
  claim are_bids_honored(depot, round, seats, result)
  claim are_jobs_safe(round, seats, result)

  before =
    List.filled_by(depot.crew.size, worker => enter_round(depot, round, worker, seats[worker]))
  bidding.settle(
    before,
    posted_jobs(depot, round),
    worker => fallback(depot, round, worker, latest_bids[worker]),
  )
}

// Says of each job whether it's up for bid even if it's held. One that was listed because it really
// stood vacant isn't, since the error may be why it did.
fn posted_jobs(depot: Depot, round: Round) -> List<Bool> {
  claim are_postings(depot, round, result)

  var posted = List.filled(depot.assignments.size, round.is_general)
  for worker, member in depot.crew {
    job = member.held.at(round.day - 1) else continue
    if round.is_in_posted[job] and may_hold_on(depot, worker, job, round.day) { posted[job] = true }
  }

  posted
}

// Returns where a worker stands as the round begins. Their choices are those of their preferences
// that they may hold.
fn enter_round(depot: Depot, round: Round, worker: Worker, seat: Seat) -> Standing {
  proved require if seat is :holding(job) { may_hold(depot, worker, job, round.day) }
  claim is_entered(depot, round, worker, seat, result)
  claim every job in result.choices { may_hold(depot, worker, job, round.day) }
  claim result.is_displaced == (seat is :displaced(_))
  claim if seat is :holding(job) { result.job() == job } else { result.job() is none }
  claim if round.bids.get(worker) is some(bid) {
    every rank, job in bid {
      if may_hold(depot, worker, job, round.day) { keeps_rank(result.choices, bid, rank) }
    }
  }

  filed = round.bids.get(worker)

  // This block only saves time, for the many who file no bid. Any job that they hold has been
  // looked up already.
  if filed is none {
    if seat is :holding(own) {
      return Standing { choices: [own], place: 0, is_displaced: false }
    }

    if own_choice(round, seat, has_bid: false) is none {
      return Standing { choices: [], place: 0, is_displaced: seat is :displaced(_) }
    }
  }

  wanted = preferences(round, seat, filed)
  var choices = List<Job>()
  for at, job in wanted {
    invariant choices == wanted[..at].filter(other => may_hold(depot, worker, other, round.day))
    invariant every chosen in choices {
      may_hold(depot, worker, chosen, round.day) and wanted[..at].has(chosen)
    }

    invariant every rank in 0..at {
      if may_hold(depot, worker, wanted[rank], round.day) { keeps_rank(choices, wanted, rank) }
    }

    if may_hold_on(depot, worker, job, round.day) { choices.push(job) }
  }

  place = match seat {
    :holding(job) => choices.find(job) else panic("a job is kept only by someone who may hold it")
    :spare | :displaced(_) => choices.size
  }

  Standing { choices, place, is_displaced: seat is :displaced(_) }
}

// Records a round's awards for the days until the next round, and sets what each worker brings to
// that one. A job ends early if it's abolished, or its holder leaves, loses a qualification or
// begins extended leave.
fn serve_term(
  depot: Depot,
  round: Round,
  standings: [Standing],
  term_end: Day,
  edit seats: List<Seat>,
  edit careers: List<Timeline<Job>>,
) {
  require standings.size == depot.crew.size and careers.size == depot.crew.size
  require seats.size == depot.crew.size and round.day <= term_end
  claim careers.size == old careers.size
  claim every worker in 0..depot.crew.size, day: Int, job: Job {
    careers[worker].has(day, job)
      == ((old careers)[worker].has(day, job)
        or (round.day <= day <= term_end
          and standings[worker].job() == job
          and keeps(depot, worker, job, round.day, day)))
  }

  claim seats.size == depot.crew.size and every worker in 0..depot.crew.size {
    is_next_seat(
      depot,
      worker,
      (old seats)[worker],
      standings[worker].job(),
      round,
      term_end + 1,
      seats[worker],
    )
  }

  for worker, standing in standings {
    if standing.job() is some(job) {
      last = may_hold_through(depot, worker, job, round.day)
        else panic("a worker's choices are jobs that they may hold")
      careers[worker].extend(Span { first: round.day, last: min(last, term_end) }, job)
      seats[worker] = seat_after_job(job, last, term_end)
    } else {
      seats[worker] = seat_after_no_job(depot, round, worker, seats[worker])
    }
  }
}
