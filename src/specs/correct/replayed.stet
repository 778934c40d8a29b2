// What it means for a report to say just what the replay found.

part of rebid

// Each shortfall is made up exactly, and nothing is taken back for an excess, either in its own
// period or out of the worker's total.
spec fn is_made_whole(found: Finding) -> Bool {
  found.back_pay == found.pay_periods.sum(period => period.owed)
    and every period in found.pay_periods {
      period.owed >= 0
        and period.paid + period.owed == max(period.due, period.paid)
        and found.back_pay >= period.due - period.paid
    }
}

// The findings are what a replay of these records gives, when it's run by the rules.
spec fn is_true_replay(reported: Report, given: Records) -> Bool {
  any checked: Depot, careers: List<Timeline<Job>> {
    checked.is_read_from(given)
      and replay.follows_the_rules(checked, careers)
      and are_findings(reported.workers, checked, careers)
  }
}

// Everyone has a finding, in the crew's order.
spec fn are_findings(findings: [Finding], checked: Depot, careers: [Timeline<Job>]) -> Bool {
  findings.size == checked.crew.size
    and careers.size == checked.crew.size
    and every worker, found in findings {
      is_finding(found, checked, checked.crew[worker], careers[worker])
    }
}

spec fn is_finding(found: Finding, checked: Depot, member: Member, career: Timeline<Job>) -> Bool {
  found.worker == member.id
    and is_history(found.history, checked, member, career)
    and are_pay_periods(found.pay_periods, checked, member, career)
}

// The history has each day of the replay that the worker was at the depot just once, in order, with
// what they should have held, what they really held and whether they were on extended leave.
spec fn is_history(
  history: [Stretch],
  checked: Depot,
  member: Member,
  career: Timeline<Job>,
) -> Bool {
  opaque
  (every a in 0..history.size, b in a + 1..history.size {
    history[a].last_day.day_number() < history[b].first_day.day_number()
  })
    and (every day in checked.replayed.first..=checked.replayed.last {
      if member.employed.has(day) {
        any stretch in history { includes(stretch, day) }
      }
    })
    and every stretch in history {
      stretch.first_day.day_number() <= stretch.last_day.day_number() and every day: Int {
        if includes(stretch, day) {
          checked.replayed.has(day)
            and member.employed.has(day)
            and is_name(stretch.should_have_held, checked, career.at(day))
            and is_name(stretch.held, checked, member.held.at(day))
            and stretch.is_on_extended_leave == member.extended_leave.covers(day)
        }
      }
    }
}

spec fn includes(stretch: Stretch, day: Int) -> Bool {
  stretch.first_day.day_number() <= day <= stretch.last_day.day_number()
}

spec fn is_name(id: Text?, checked: Depot, place: Job?) -> Bool {
  job = place else return id is none
  job < checked.assignments.size and id == checked.assignments[job].id
}

spec fn is_misplaced(checked: Depot, member: Member, career: Timeline<Job>, day: Int) -> Bool {
  checked.replayed.first <= day <= checked.replayed.last
    and member.employed.has(day)
    and career.at(day) != member.held.at(day)
}

// These are just the worker's pay periods that have a misplaced day, once each, with their days of
// leave, what was paid and what was due. They include every misplaced day through `paid_through`.
spec fn are_pay_periods(
  periods: [PayPeriod],
  checked: Depot,
  member: Member,
  career: Timeline<Job>,
) -> Bool {
  opaque
  (every a in 0..periods.size, b in a + 1..periods.size {
    periods[a].last_day.day_number() < periods[b].first_day.day_number()
  })
    and (every day: Int {
      if day <= checked.paid_through and is_misplaced(checked, member, career, day) {
        any period in periods {
          period.first_day.day_number() <= day <= period.last_day.day_number()
        }
      }
    })
    and every period in periods {
      spec first = period.first_day.day_number()
      spec last = period.last_day.day_number()
      (any day in first..=last { is_misplaced(checked, member, career, day) })
        and (any pay in member.pay.entries {
          pay.span.first == first and pay.span.last == last and pay.value == period.paid
        })
        and period.leave_days == range_list(first, last + 1).count(day => member.leave.covers(day))
        and back_pay.is_due(period.due.units, checked, member, career, first, last)
    }
}

// The report's moves are today's moves, by id.
spec fn are_moves(moves: [Move], checked: Depot, careers: [Timeline<Job>]) -> Bool {
  opaque
  any needed: List<placement.Move> {
    placement.are_todays_moves(needed, checked, careers) and names_moves(moves, needed, checked)
  }
}

spec fn names_moves(moves: [Move], needed: [placement.Move], checked: Depot) -> Bool {
  moves.size == needed.size and every at, move in needed {
    move.worker < checked.crew.size
      and moves[at].worker == checked.crew[move.worker].id
      and is_name(moves[at].from, checked, move.from)
      and is_name(moves[at].to, checked, move.to)
  }
}

// The report's stand-ins are ones that were chosen by the rules, by id.
spec fn are_stand_ins(entries: [StandIn], checked: Depot, careers: [Timeline<Job>]) -> Bool {
  opaque
  any chosen: List<standing_in.StandIn> {
    standing_in.lists_empty_jobs(checked, careers, chosen)
      and standing_in.are_rightly_filled(checked, careers, chosen)
      and names_stand_ins(entries, chosen, checked)
  }
}

spec fn names_stand_ins(entries: [StandIn], chosen: [standing_in.StandIn], checked: Depot) -> Bool {
  entries.size == chosen.size and every at, choice in chosen {
    is_name(entries[at].assignment, checked, choice.job)
      and if choice.worker is some(worker) {
        worker < checked.crew.size and entries[at].worker == checked.crew[worker].id
      } else {
        entries[at].worker is none
      }
  }
}

// The report's bids to confirm are those of the replay, by date and id.
spec fn are_bids_to_confirm(
  entries: [BidToConfirm],
  checked: Depot,
  careers: [Timeline<Job>],
) -> Bool {
  opaque
  any bids: List<confirming.BidToConfirm> {
    confirming.lists_bids_to_confirm(checked, careers, bids, checked.rounds.size, 0)
      and names_bids(entries, bids, checked)
  }
}

spec fn names_bids(
  entries: [BidToConfirm],
  bids: [confirming.BidToConfirm],
  checked: Depot,
) -> Bool {
  entries.size == bids.size
    and every at, listed in bids { is_entry_for(entries[at], listed, checked) }
}

spec fn is_entry_for(entry: BidToConfirm, listed: confirming.BidToConfirm, checked: Depot) -> Bool {
  round = checked.rounds.get(listed.round) else return false
  member = checked.crew.get(listed.worker) else return false
  entry.date.day_number() == round.day
    and entry.worker == member.id
    and is_name(entry.from, checked, listed.from)
    and is_name(entry.to, checked, listed.to)
}
