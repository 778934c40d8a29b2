// Why the replay follows the rules, a round at a time.

part of replay

proof fn next_round_is_by_the_rules(depot: Depot, earlier: [Bulletin], bulletin: Bulletin) {
  require are_by_the_rules(depot, earlier), is_by_the_rules(depot, earlier, bulletin)
  claim are_by_the_rules(depot, earlier + [bulletin])

  prove every at in 0..=earlier.size { identical((earlier + [bulletin])[..at], earlier[..at]) }
}

proof fn next_term_is_served(
  depot: Depot,
  earlier: [Bulletin],
  bulletin: Bulletin,
  before: [Timeline<Job>],
  after: [Timeline<Job>],
) {
  require are_served(depot, earlier, before), earlier.size < depot.rounds.size
  require before.size == depot.crew.size, after.size == depot.crew.size
  require every worker in 0..after.size, day: Int, job: Job {
    after[worker].has(day, job)
      == (before[worker].has(day, job)
        or (is_in_term(depot, earlier.size, day)
          and bulletin.award(worker) == job
          and keeps(depot, worker, job, depot.rounds[earlier.size].day, day)))
  }

  claim are_served(depot, earlier + [bulletin], after)
}

proof fn bulletins_suffice(depot: Depot, bulletins: List<Bulletin>, careers: [Timeline<Job>]) {
  require bulletins.size == depot.rounds.size,
    are_by_the_rules(depot, bulletins),
    are_served(depot, bulletins, careers)
  claim follows_the_rules(depot, careers)
}
