// Why what's true of the replay's bids to confirm is true of the records and the report.

part of rebid

proof fn same_bids_need_confirming(
  findings: [Finding],
  given: Records,
  round: records.Round,
  checked: Depot,
  careers: [Timeline<Job>],
  listed: confirming.BidToConfirm,
) {
  require checked.is_read_from(given), has_unique_ids(checked)
  require are_findings(findings, checked, careers), replay.are_qualified(checked, careers)
  require replay.follows_the_rules(checked, careers)
  require is_round_at(checked, listed.round, round), listed.worker < findings.size
  require listed.from < checked.assignments.size, listed.to < checked.assignments.size
  claim confirming.needs_confirming(checked, careers, listed) == needs_confirming(
    findings[listed.worker],
    given,
    round,
    checked.assignments[listed.from].id,
    checked.assignments[listed.to].id,
  )

  day = round.date.day_number()
  found = findings[listed.worker]
  member = checked.crew[listed.worker]
  career = careers[listed.worker]
  from = checked.assignments[listed.from].id
  history_is_career(found, checked, member, career, day - 1, from)
  history_is_career(found, checked, member, career, day, checked.assignments[listed.to].id)
  may_work_is_may_hold(checked, given, listed.worker, listed.from, day)
  really_held_is_held(checked, given, listed.worker, listed.from, day - 1)
  prove if career.has(day - 1, listed.from) { checked.replayed.first <= day - 1 }
  prove (round.bids.get(found.worker) is some(filed) and not filed.has(from))
    == (checked.rounds[listed.round].bids.get(listed.worker) is some(bid)
      and not bid.has(listed.from))
}

proof fn bids_to_confirm_are_listed(
  entries: [BidToConfirm],
  bids: [confirming.BidToConfirm],
  findings: [Finding],
  checked: Depot,
  careers: [Timeline<Job>],
  given: Records,
) {
  require checked.is_read_from(given), has_unique_ids(checked)
  require are_findings(findings, checked, careers), replay.are_qualified(checked, careers)
  require replay.follows_the_rules(checked, careers)
  require confirming.lists_bids_to_confirm(checked, careers, bids, checked.rounds.size, 0)
  require names_bids(entries, bids, checked)
  claim are_bids_to_confirm_listed(entries, findings, given)

  prove every round in given.rounds, at in 0..checked.rounds.size, worker, found in findings, from: Text, to: Text {
    if is_round_at(checked, at, round) and needs_confirming(found, given, round, from, to) {
      any entry in entries {
        entry.date == round.date
          and entry.worker == found.worker
          and entry.from == from
          and entry.to == to
      }
    }
  } by {
    day = round.date.day_number()
    history_is_career(found, checked, checked.crew[worker], careers[worker], day - 1, from)
    history_is_career(found, checked, checked.crew[worker], careers[worker], day, to)
    if careers[worker].at(day - 1) is some(left) and careers[worker].at(day) is some(won) {
      listed = confirming.BidToConfirm { round: at, worker, from: left, to: won }
      same_bids_need_confirming(findings, given, round, checked, careers, listed)
      prove bids.has(listed)
    }
  }

  prove every at, listed in bids, round in given.rounds {
    if is_round_at(checked, listed.round, round) {
      entries[at].date == round.date
        and needs_confirming(
          findings[listed.worker],
          given,
          round,
          entries[at].from,
          entries[at].to,
        )
    }
  } by {
    same_bids_need_confirming(findings, given, round, checked, careers, listed)
  }
}
