// Why what's true of the replay's doubts is true of the records and the report.

part of rebid

// The entry says by date and id what the doubt says by position.
spec fn is_entry_for(entry: BidToConfirm, doubt: confirming.Doubt, checked: Depot) -> Bool {
  round = checked.rounds.get(doubt.round) else return false
  member = checked.crew.get(doubt.worker) else return false
  entry.date.day_number() == round.day
    and entry.worker == member.id
    and is_name(entry.from, checked, doubt.from)
    and is_name(entry.to, checked, doubt.to)
}

proof fn doubt_is_doubt(
  findings: [Finding],
  given: Records,
  round: records.Round,
  checked: Depot,
  careers: [Timeline<Job>],
  doubt: confirming.Doubt,
) {
  require checked.is_read_from(given), has_unique_ids(checked)
  require are_findings(findings, checked, careers), replay.are_qualified(checked, careers)
  require replay.follows_the_rules(checked, careers)
  require is_round_at(checked, doubt.round, round), doubt.worker < findings.size
  require doubt.from < checked.assignments.size, doubt.to < checked.assignments.size
  claim confirming.is_real(checked, careers, doubt) == is_bid_in_doubt(
    findings[doubt.worker],
    given,
    round,
    checked.assignments[doubt.from].id,
    checked.assignments[doubt.to].id,
  )

  day = round.date.day_number()
  found = findings[doubt.worker]
  member = checked.crew[doubt.worker]
  career = careers[doubt.worker]
  from = checked.assignments[doubt.from].id
  history_is_career(found, checked, member, career, day - 1, from)
  history_is_career(found, checked, member, career, day, checked.assignments[doubt.to].id)
  may_work_is_may_hold(checked, given, doubt.worker, doubt.from, day)
  really_held_is_held(checked, given, doubt.worker, doubt.from, day - 1)
  prove if career.has(day - 1, doubt.from) { checked.replayed.first <= day - 1 }
  prove (round.bids.get(found.worker) is some(filed) and not filed.has(from))
    == (checked.rounds[doubt.round].bids.get(doubt.worker) is some(bid) and not bid.has(doubt.from))
}

proof fn doubts_are_listed(
  entries: [BidToConfirm],
  doubts: [confirming.Doubt],
  findings: [Finding],
  checked: Depot,
  careers: [Timeline<Job>],
  given: Records,
) {
  require checked.is_read_from(given), has_unique_ids(checked)
  require are_findings(findings, checked, careers), replay.are_qualified(checked, careers)
  require replay.follows_the_rules(checked, careers)
  require confirming.are_listed(checked, careers, doubts, checked.rounds.size, 0)
  require entries.size == doubts.size,
    every at, doubt in doubts { is_entry_for(entries[at], doubt, checked) }
  claim are_bids_to_confirm_listed(entries, findings, given)

  prove every round in given.rounds, at in 0..checked.rounds.size, worker, found in findings, from: Text, to: Text {
    if is_round_at(checked, at, round) and is_bid_in_doubt(found, given, round, from, to) {
      any entry in entries {
        entry.date == round.date
          and entry.worker == found.worker
          and entry.from == from
          and entry.to == to
      }
    }
  } by {
    day = round.date.day_number()
    history_is_career(found, checked, checked.crew[worker], careers[worker], day - 1, from)
    history_is_career(found, checked, checked.crew[worker], careers[worker], day, to)
    if careers[worker].at(day - 1) is some(left) and careers[worker].at(day) is some(won) {
      doubt = confirming.Doubt { round: at, worker, from: left, to: won }
      doubt_is_doubt(findings, given, round, checked, careers, doubt)
      prove doubts.has(doubt)
    }
  }

  prove every at, doubt in doubts, round in given.rounds {
    if is_round_at(checked, doubt.round, round) {
      entries[at].date == round.date
        and is_bid_in_doubt(findings[doubt.worker], given, round, entries[at].from, entries[at].to)
    }
  } by {
    doubt_is_doubt(findings, given, round, checked, careers, doubt)
  }

  prove every round in given.rounds {
    any at in 0..checked.rounds.size { is_round_at(checked, at, round) }
  }
}
