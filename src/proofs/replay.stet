// Why the replay follows the rules, a round at a time.

part of replay

proof fn next_round_is_by_the_rules(depot: Depot, earlier: [Bulletin], bulletin: Bulletin) {
  require are_by_the_rules(depot, earlier), is_by_the_rules(depot, earlier, bulletin)
  claim are_by_the_rules(depot, earlier + [bulletin])
}

proof fn next_term_is_served(
  depot: Depot,
  earlier: [Bulletin],
  bulletin: Bulletin,
  before: [Timeline<Job>],
  after: [Timeline<Job>],
) {
  require are_served(depot, earlier, before), earlier.size < depot.rounds.size
  require before.size == depot.crew.size, after.size == depot.crew.size
  require every worker in 0..after.size, day: Int, job: Job {
    after[worker].has(day, job)
      == (before[worker].has(day, job)
        or (is_in_term(depot, earlier.size, day)
          and bulletin.award(worker) == job
          and keeps(depot, worker, job, depot.rounds[earlier.size].day, day)))
  }

  claim are_served(depot, earlier + [bulletin], after)
}

proof fn bulletins_suffice(depot: Depot, bulletins: List<Bulletin>, careers: [Timeline<Job>]) {
  require bulletins.size == depot.rounds.size,
    are_by_the_rules(depot, bulletins),
    are_served(depot, bulletins, careers)
  claim follows_the_rules(depot, careers)
}

// On a day of a round's term, the careers have only that round's awards.
proof fn term_has_its_awards(
  depot: Depot,
  bulletins: [Bulletin],
  careers: [Timeline<Job>],
  at: Int,
  day: Day,
) {
  require bulletins.size == depot.rounds.size,
    are_served(depot, bulletins, careers),
    is_in_term(depot, at, day)
  claim careers.size == depot.crew.size and every worker in 0..careers.size, job: Job {
    careers[worker].has(day, job)
      == (bulletins[at].award(worker) == job
        and keeps(depot, worker, job, depot.rounds[at].day, day))
  }
}

spec fn do_seats_match(depot: Depot, careers: [Timeline<Job>], at: Int, seats: [Seat]) -> Bool {
  round = depot.rounds.get(at) else return false
  every worker, seat in seats, job: Job {
    (seat == :holding(job))
        == (comes_with(depot, careers, at, worker, job) and may_hold(depot, worker, job, round.day))
      and if comes_with(depot, careers, at, worker, job) {
        seat is not :spare and (seat == :holding(job) or seat == :displaced(job))
      }
  }
}

proof fn seats_match_careers(
  depot: Depot,
  bulletins: [Bulletin],
  careers: [Timeline<Job>],
  at: Int,
) {
  require bulletins.size == depot.rounds.size,
    0 <= at < bulletins.size,
    careers.size == depot.crew.size
  require are_served(depot, bulletins, careers),
    are_seats(depot, bulletins[..at], bulletins[at].seats)
  claim do_seats_match(depot, careers, at, bulletins[at].seats)

  if at > 0 {
    term_has_its_awards(depot, bulletins, careers, at - 1, depot.rounds[at].day - 1)
  }
}

// Nothing is awarded to someone who sits a round out, so their right is passed on to the next.
proof fn right_is_kept(
  depot: Depot,
  bulletins: [Bulletin],
  careers: [Timeline<Job>],
  at: Int,
  worker: Worker,
  since: Day,
) {
  require bulletins.size == depot.rounds.size, 0 <= at < bulletins.size
  require are_by_the_rules(depot, bulletins), are_served(depot, bulletins, careers)
  require has_right_since(depot, careers, at, worker, since)
  decreases at
  claim bulletins[at].seats.get(worker) is some(seat)
    and (seat is :displaced(_) or (seat is :holding(_) and bulletins[at].award(worker) is none))

  prove is_by_the_rules(depot, bulletins[..at], bulletins[at])

  term_has_its_awards(depot, bulletins, careers, at, depot.rounds[at].day)

  if at > 0 {
    if since > depot.rounds[at - 1].day {
      term_has_its_awards(depot, bulletins, careers, at - 1, since - 1)
      if since < depot.rounds[at].day {
        term_has_its_awards(depot, bulletins, careers, at - 1, since)
      }
    } else {
      prove is_by_the_rules(depot, bulletins[..at - 1], bulletins[at - 1])
      right_is_kept(depot, bulletins, careers, at - 1, worker, since)
    }
  }
}

proof fn round_respects_seniority(
  depot: Depot,
  bulletins: [Bulletin],
  careers: [Timeline<Job>],
  at: Int,
) {
  require bulletins.size == depot.rounds.size, 0 <= at < bulletins.size
  require are_by_the_rules(depot, bulletins), are_served(depot, bulletins, careers)
  claim respects_seniority(depot, careers, at)

  bulletin = bulletins[at]
  day = depot.rounds[at].day
  prove is_by_the_rules(depot, bulletins[..at], bulletin)
  term_has_its_awards(depot, bulletins, careers, at, day)
  seats_match_careers(depot, bulletins, careers, at)
  prove every worker in 0..careers.size, job: Job {
    careers[worker].has(day, job) == (bulletin.after[worker].job() == job)
  }

  prove every worker in 0..careers.size, since: Day {
    if has_right_since(depot, careers, at, worker, since) { bulletin.after[worker].is_displaced }
  } by {
    right_is_kept(depot, bulletins, careers, at, worker, since)
  }

  prove every worker in 0..careers.size {
    if has_unused_right(depot, careers, at, worker) { bulletin.after[worker].is_displaced }
  }
}
