// What it means for the careers to be a true replay of a depot's rounds.

part of replay

// On this day the worker is at the depot, not on extended leave and qualified on every route, and
// the assignment is running.
pub spec fn may_hold(depot: Depot, worker: Int, job: Int, day: Int) -> Bool {
  member = depot.crew.get(worker) else return false
  assignment = depot.assignments.get(job) else return false
  member.employed.first <= day <= member.employed.last
    and not member.extended_leave.covers(day)
    and assignment.running.first <= day <= assignment.running.last
    and every route in assignment.routes {
      member.qualified.get(route) is some(qualified) and qualified.has(day)
    }
}

pub spec fn is_away(depot: Depot, worker: Int, day: Int) -> Bool {
  depot.crew.get(worker) is some(member) and member.extended_leave.covers(day)
}

// The worker is on extended leave, or files no bid in a round that's marked as a bump.
pub spec fn sits_out(depot: Depot, round: Round, worker: Worker) -> Bool {
  is_away(depot, worker, round.day) or (round.is_bump and not round.bids.has(worker))
}

// The worker really held the job the day before, and may still hold it.
pub spec fn could_stay(depot: Depot, worker: Int, job: Int, day: Int) -> Bool {
  member = depot.crew.get(worker) else return false
  member.held.at(day - 1) == job and may_hold(depot, worker, job, day)
}

// The round is general, or else it lists the job, whose real holder could have stayed on it.
pub spec fn is_posted(depot: Depot, round: Round, job: Int) -> Bool {
  round.is_general
    or (round.is_in_posted.get(job) == true
      and any holder in 0..depot.crew.size { could_stay(depot, holder, job, round.day) })
}

pub spec fn are_postings(depot: Depot, round: Round, posted: [Bool]) -> Bool {
  posted.size == depot.assignments.size
    and every job in 0..posted.size { posted[job] == is_posted(depot, round, job) }
}

// Nobody has a job on a day when they may not hold it.
pub spec fn are_qualified(depot: Depot, careers: [Timeline<Job>]) -> Bool {
  careers.size == depot.crew.size and every worker in 0..careers.size, day: Int, job: Job {
    if careers[worker].has(day, job) { may_hold(depot, worker, job, day) }
  }
}

// No job has two holders on one day.
pub spec fn are_exclusive(careers: [Timeline<Job>]) -> Bool {
  every a in 0..careers.size, b in 0..careers.size, day: Int, job: Job {
    if careers[a].has(day, job) and careers[b].has(day, job) { a == b }
  }
}

// One round of the replay: what everyone brought to it, and where they stood after it.
pub spec data Bulletin { seats: List<Seat>, earlier_bids: List<List<Job>>, after: List<Standing> }

// Every round was run by the rules, and the careers have its awards and nothing else.
pub spec fn follows_the_rules(depot: Depot, careers: [Timeline<Job>]) -> Bool {
  opaque
  any bulletins: List<Bulletin> {
    bulletins.size == depot.rounds.size
      and are_by_the_rules(depot, bulletins)
      and are_served(depot, bulletins, careers)
  }
}

pub spec fn are_by_the_rules(depot: Depot, bulletins: [Bulletin]) -> Bool {
  opaque
  every at, bulletin in bulletins { is_by_the_rules(depot, bulletins[..at], bulletin) }
}

// Everyone comes with what the earlier rounds left them, and the round is fair.
pub spec fn is_by_the_rules(depot: Depot, earlier: [Bulletin], bulletin: Bulletin) -> Bool {
  round = depot.rounds.get(earlier.size) else return false
  are_seats(depot, earlier, bulletin.seats)
    and are_latest_bids(depot, earlier.size, bulletin.earlier_bids)
    and is_fair_round(depot, round, bulletin.seats, bulletin.earlier_bids, bulletin.after)
    and are_awards_sound(depot, round, bulletin.seats, bulletin.after)
    and are_bids_honored(depot, round, bulletin.seats, bulletin.after)
    and are_jobs_safe(round, bulletin.seats, bulletin.after)
}

pub spec fn is_fair_round(
  depot: Depot,
  round: Round,
  seats: [Seat],
  earlier_bids: [List<Job>],
  after: [Standing],
) -> Bool {
  opaque
  seats.size == depot.crew.size
    and earlier_bids.size == depot.crew.size
    and after.size == depot.crew.size
    and any before: List<Standing>, posted: List<Bool> {
      before.size == depot.crew.size
        and are_postings(depot, round, posted)
        and (every worker, standing in before {
          is_entered(depot, round, worker, seats[worker], standing)
            and after[worker].choices
              == if after[worker].is_displaced {
                standing.choices + further_wishes(depot, round, worker, earlier_bids[worker])
              } else {
                standing.choices
              }
        })
        and bidding.is_settled(before, after, posted)
    }
}

// Only jobs that a worker may hold are awarded to them. Whoever came with a job and ends with none,
// or came without one because they'd lost it, is displaced. Someone who sits the round out gets no
// job but the one that they came with.
pub spec fn are_awards_sound(depot: Depot, round: Round, seats: [Seat], after: [Standing]) -> Bool {
  after.size == depot.crew.size and seats.size == after.size and every worker, standing in after {
    (every job in standing.choices { may_hold(depot, worker, job, round.day) })
      and (if sits_out(depot, round, worker) and standing.job() is some(job) {
        seats[worker] == :holding(job)
      })
      and if seats[worker] is :displaced(_)
          or (seats[worker] is :holding(_) and standing.job() is none) {
            standing.is_displaced
          }
  }
}

// A bidder gets each job that they may hold, or one that they ranked above it, unless it goes to a
// senior, or a junior held it and it wasn't posted and the bidder had no right to bump.
pub spec fn are_bids_honored(depot: Depot, round: Round, seats: [Seat], after: [Standing]) -> Bool {
  seats.size == after.size and every worker in 0..after.size {
    if round.bids.get(worker) is some(bid) {
      every rank, job in bid {
        if may_hold(depot, worker, job, round.day) {
          (any better in 0..=rank { after[worker].job() == bid[better] })
            or any holder in 0..after.size {
              after[holder].job() == job
                and (holder < worker
                  or ((any incumbent in holder..seats.size { seats[incumbent] == :holding(job) })
                    and not is_posted(depot, round, job)
                    and not after[worker].is_displaced))
            }
        }
      }
    }
  }
}

// Someone who comes with a job keeps it, unless they get one that they bid for or a senior ends up
// with it.
pub spec fn are_jobs_safe(round: Round, seats: [Seat], after: [Standing]) -> Bool {
  seats.size == after.size and every worker, seat in seats {
    if seat is :holding(job) {
      (any holder in 0..=worker { after[holder].job() == job })
        or (round.bids.get(worker) is some(bid)
          and any wanted in bid { after[worker].job() == wanted })
    }
  }
}

// These are what everyone brings to the round that follows the earlier ones.
pub spec fn are_seats(depot: Depot, earlier: [Bulletin], seats: [Seat]) -> Bool {
  round = depot.rounds.get(earlier.size) else return false
  seats.size == depot.crew.size and every worker, seat in seats {
    if earlier.last() is some(previous) {
      previous.seats.size == seats.size
        and is_next_seat(
          depot,
          worker,
          previous.seats[worker],
          previous.award(worker),
          depot.rounds[earlier.size - 1],
          round.day,
          seat,
        )
    } else {
      is_opening_seat(depot, worker, seat)
    }
  }
}

pub spec fn Bulletin.award(self, worker: Int) -> Job? { (try @after.get(worker)).job() }

// The replay starts from what was really held on the day before the first round.
pub spec fn is_opening_seat(depot: Depot, worker: Int, seat: Seat) -> Bool {
  member = depot.crew.get(worker) else return false
  if member.held.at(depot.replayed.first - 1) is some(job) {
    seat
      == if may_hold(depot, worker, job, depot.replayed.first) {
        :holding(job)
      } else {
        :displaced(job)
      }
  } else {
    seat == if member.starts_displaced { :displaced(none) } else { :spare }
  }
}

// An award is brought to the next round, unless it's lost on the way, which gives the right to
// bump. Someone who sits a round out and ends it with no job keeps any right, and the job that they
// lost.
pub spec fn is_next_seat(
  depot: Depot,
  worker: Worker,
  brought: Seat,
  award: Job?,
  round: Round,
  next_round: Int,
  seat: Seat,
) -> Bool {
  job = award else {
    if not sits_out(depot, round, worker) { return seat == :spare }
    return seat == if brought is :holding(lost) { :displaced(lost) } else { brought }
  }

  seat
    == if keeps(depot, worker, job, round.day, next_round) {
      :holding(job)
    } else {
      :displaced(job)
    }
}

pub spec fn keeps(depot: Depot, worker: Int, job: Int, first: Int, last: Int) -> Bool {
  every day in first..=last { may_hold(depot, worker, job, day) }
}

pub spec fn are_latest_bids(depot: Depot, rounds_done: Int, bids: [List<Job>]) -> Bool {
  0 <= rounds_done <= depot.rounds.size
    and bids.size == depot.crew.size
    and every worker in 0..depot.crew.size {
      bids[worker] == latest_bid(depot.rounds[..rounds_done], worker)
    }
}

pub spec fn latest_bid(rounds: [Round], worker: Worker) -> [Job] {
  last = rounds.last() else return []
  if last.bids.get(worker) is some(bid) {
    bid
  } else {
    latest_bid(rounds[..rounds.size - 1], worker)
  }
}

// A worker's own job ranks just below their bid. In a marked round, it takes a bid to get it back.
pub spec fn wishes(round: Round, worker: Worker, seat: Seat) -> [Job] {
  if round.bids.get(worker) is some(bid) {
    return if seat is :holding(own) | :displaced(some(own)) { bid + [own] } else { bid }
  }

  if round.is_bump and seat is :displaced(_) { return [] }
  if seat is :holding(own) | :displaced(some(own)) { [own] } else { [] }
}

// Someone who is displaced and filed no bid also wants what they may hold of their earlier one,
// unless the round is marked as a bump.
pub spec fn further_wishes(
  depot: Depot,
  round: Round,
  worker: Worker,
  earlier_bid: [Job],
) -> [Job] {
  if round.is_bump or round.bids.has(worker) { return [] }
  earlier_bid.filter(job => may_hold(depot, worker, job, round.day))
}

// The worker's choices are those of their wishes that they may hold, and they start in their seat.
pub spec fn is_entered(
  depot: Depot,
  round: Round,
  worker: Worker,
  seat: Seat,
  standing: Standing,
) -> Bool {
  standing.choices
      == wishes(round, worker, seat).filter(job => may_hold(depot, worker, job, round.day))
    and standing.is_displaced == (seat is :displaced(_))
    and if seat is :holding(job) {
      standing.job() == job and not standing.choices[..standing.place].has(job)
    } else {
      standing.job() is none
    }
}

// The job at this rank of the bid is among the choices, behind only jobs that the bid ranks above
// it.
spec fn keeps_rank(choices: [Job], bid: [Job], rank: Int) -> Bool {
  0 <= rank < bid.size and any place in 0..choices.size {
    choices[place] == bid[rank] and every ahead in 0..place {
      any better in 0..rank { choices[ahead] == bid[better] }
    }
  }
}

// A round's term runs until the next round, or through today.
pub spec fn is_in_term(depot: Depot, at: Int, day: Int) -> Bool {
  round = depot.rounds.get(at) else return false
  round.day <= day
    and if depot.rounds.get(at + 1) is some(next) {
      day < next.day
    } else {
      day <= depot.replayed.last
    }
}

// Each award is held from its round's day until its term ends, or until the first day on which the
// worker may not hold it. Nothing else is held.
pub spec fn are_served(depot: Depot, bulletins: [Bulletin], careers: [Timeline<Job>]) -> Bool {
  opaque
  careers.size == depot.crew.size and every worker in 0..careers.size, day: Int, job: Job {
    careers[worker].has(day, job) == any at in 0..bulletins.size {
      is_in_term(depot, at, day)
        and bulletins[at].award(worker) == job
        and keeps(depot, worker, job, depot.rounds[at].day, day)
    }
  }
}

// Says whether the worker had the job on the day before a round: really if it's the first round,
// and otherwise in the replay.
pub spec fn comes_with(
  depot: Depot,
  careers: [Timeline<Job>],
  at: Int,
  worker: Int,
  job: Job,
) -> Bool {
  round = depot.rounds.get(at) else return false
  member = depot.crew.get(worker) else return false
  career = careers.get(worker) else return false
  if at == 0 { member.held.has(round.day - 1, job) } else { career.has(round.day - 1, job) }
}

// What `are_bids_honored` and `are_jobs_safe` mean for the careers, on one round's day.
pub spec fn respects_seniority(depot: Depot, careers: [Timeline<Job>], at: Int) -> Bool {
  opaque
  round = depot.rounds.get(at) else return false
  every worker, career in careers {
    (every job: Job {
      if comes_with(depot, careers, at, worker, job) and may_hold(depot, worker, job, round.day) {
        (any holder in 0..=worker { careers[holder].has(round.day, job) })
          or (round.bids.get(worker) is some(bid)
            and any wanted in bid { career.has(round.day, wanted) })
      }
    })
      and if round.bids.get(worker) is some(bid) {
        every rank, job in bid {
          if may_hold(depot, worker, job, round.day) {
            (any better in 0..=rank { career.has(round.day, bid[better]) })
              or any holder in 0..careers.size {
                careers[holder].has(round.day, job)
                  and (holder < worker
                    or ((any incumbent in holder..careers.size {
                      comes_with(depot, careers, at, incumbent, job)
                    })
                      and not is_posted(depot, round, job)
                      and not has_unused_right(depot, careers, at, worker)))
              }
          }
        }
      }
  }
}

// The worker was displaced on some day, and has sat out any round that there was from then until
// this one.
pub spec fn has_unused_right(
  depot: Depot,
  careers: [Timeline<Job>],
  at: Int,
  worker: Worker,
) -> Bool {
  opaque
  any since: Day { has_right_since(depot, careers, at, worker, since) }
}

pub spec fn has_right_since(
  depot: Depot,
  careers: [Timeline<Job>],
  at: Int,
  worker: Worker,
  since: Day,
) -> Bool {
  round = depot.rounds.get(at) else return false
  depot.replayed.first <= since <= round.day
    and is_displaced_on(depot, careers, worker, since)
    and every earlier in 0..at {
      if since <= depot.rounds[earlier].day { sits_out(depot, depot.rounds[earlier], worker) }
    }
}

// The worker had a job the day before, and may no longer hold it or is left with none. Or they
// start out displaced.
pub spec fn is_displaced_on(depot: Depot, careers: [Timeline<Job>], worker: Int, day: Day) -> Bool {
  member = depot.crew.get(worker) else return false
  career = careers.get(worker) else return false
  is_first = day == depot.replayed.first
  own = if is_first { member.held.at(day - 1) } else { career.at(day - 1) }
  if own is some(job) {
    not may_hold(depot, worker, job, day) or career.at(day) is none
  } else {
    is_first and member.starts_displaced
  }
}
