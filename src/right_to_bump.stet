// Who comes to a round with the right to bump, what they ask for with it, and how long it lasts.
// What the right lets them take during the round is in bidding.stet.

part of replay

// What a worker brings to a round. Only someone who is displaced brings the right to bump.
pub type Seat =
  | spare
  | holding(Job)
  | displaced(lost: Job?)  // The job is unknown if it was lost before the replay begins.

// The replay starts from what was really held on the day before the first round.
fn opening_seat(depot: Depot, worker: Worker) -> Seat {
  claim is_opening_seat(depot, worker, result)

  member = depot.crew[worker]
  day = depot.replayed.first
  job = member.held.at(day - 1) else {
    return if member.starts_displaced { :displaced(none) } else { :spare }
  }

  if may_hold_on(depot, worker, job, day) { :holding(job) } else { :displaced(job) }
}

// Returns what a worker brings to the next round, if this one gave them a job that they may hold
// through `last`. Losing it before the next round gives them the right to bump.
fn seat_after_job(job: Job, last: Day, term_end: Day) -> Seat {
  if last > term_end { :holding(job) } else { :displaced(job) }
}

// Returns what a worker brings to the next round, if this one left them with no job. The right to
// bump lasts for one round, which is the first that they don't sit out.
fn seat_after_no_job(depot: Depot, round: Round, worker: Worker, brought: Seat) -> Seat {
  if brought is :spare or not is_sitting_out(depot, round, worker) { return :spare }

  // They keep the right that they brought, or gain it if they were bumped in this round.
  if brought is :holding(lost) { :displaced(lost) } else { brought }
}

// The worker files no bid in a round that's marked as a bump, or is on extended leave.
fn is_sitting_out(depot: Depot, round: Round, worker: Worker) -> Bool {
  claim result == sits_out(depot, round, worker)

  (round.is_bump and not round.bids.has(worker))
    or depot.crew[worker].is_on_extended_leave(round.day)
}

// Ranks the jobs that a worker asks for as a round begins, whether or not they may hold them.
fn preferences(round: Round, seat: Seat, bid: read List<Job>?) -> List<Job> {
  own: List<Job> = if own_choice(round, seat, bid is not none) is some(job) { [job] } else { [] }
  if bid is some(filed) { filed + own } else { own }
}

// Returns the job that a worker asks for without listing it, which is the one that they hold or
// last lost. In a marked round, it takes a bid to get back one that was lost.
fn own_choice(round: Round, seat: Seat, has_bid: Bool) -> Job? {
  match seat {
    :holding(job) => job
    :displaced(lost) => if round.is_bump and not has_bid { none } else { lost }
    :spare => none
  }
}

// Returns the choices that a displaced worker has below their preferences. The replay can displace
// someone who never had a reason to bid, so if they filed none, their earlier bid is used. A marked
// round is only someone else's bump, so nobody falls back in it.
fn fallback(depot: Depot, round: Round, worker: Worker, earlier_bid: [Job]) -> List<Job> {
  require worker < depot.crew.size and earlier_bid.all(job => job < depot.assignments.size)
  claim result == further_wishes(depot, round, worker, earlier_bid)
  claim never panics
  claim terminates

  if round.is_bump or round.bids.has(worker) { return [] }

  // Otherwise a long bid would be searched in vain in every round of a long leave.
  if depot.crew[worker].is_on_extended_leave(round.day) { return [] }
  earlier_bid.filter(job => may_hold_on(depot, worker, job, round.day))
}
