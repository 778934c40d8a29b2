// Builds each part of the report from the replay's careers. The stages work with positions and day
// numbers, which become its ids and dates here.

part of rebid

fn report_findings(checked: Depot, careers: [Timeline<Job>]) -> List<Finding> {
  proved require careers.size == checked.crew.size
  claim if succeeds { are_findings(result, checked, careers) }
  claim if succeeds {
    every found in result { is_made_whole(found) }
  }

  var findings = List<Finding>()
  for worker, member in checked.crew { findings.push(finding(checked, member, careers[worker])) }
  findings
}

fn finding(checked: Depot, member: Member, career: Timeline<Job>) -> Finding {
  proved require every pay in member.pay.entries { pay.span.last <= checked.replayed.last }
  claim if succeeds { is_made_whole(result) }
  claim if succeeds { is_finding(result, checked, member, career) }

  placements = placement.compare(member, career, checked.replayed)
  history = placements.entries.map(entry => Stretch {
    first_day: date(entry.span.first),
    last_day: date(entry.span.last),
    should_have_held: name_place(checked, entry.value.rightful),
    held: name_place(checked, entry.value.actual),
    is_on_extended_leave: entry.value.is_on_extended_leave,
  })

  prove every day in checked.replayed.first..=checked.replayed.last {
    if member.employed.has(day) {
      placements.has(day, Placement {
        rightful: career.at(day),
        actual: member.held.at(day),
        is_on_extended_leave: member.extended_leave.covers(day),
      })
    }
  }

  prove is_history(history, checked, member, career)
  prove every day: Int {
    back_pay.is_misplaced(placements, day) == is_misplaced(checked, member, career, day)
  }

  pay_periods = back_pay.settle(checked, member, career, placements).map(settled => PayPeriod {
    first_day: date(settled.period.first),
    last_day: date(settled.period.last),
    leave_days: member.leave.days_in(settled.period),
    due: settled.due,
    paid: settled.paid,
    owed: settled.owed(),
  })

  prove are_pay_periods(pay_periods, checked, member, career)
  owed = back_pay.total(pay_periods.map(period => period.owed))
  Finding { worker: member.id, back_pay: owed, history, pay_periods }
}

fn report_moves(checked: Depot, careers: [Timeline<Job>]) -> List<Move> {
  claim are_moves(result, checked, careers)

  placement.moves_today(checked, careers).map(move => Move {
    worker: name_worker(checked, move.worker),
    from: name_place(checked, move.from),
    to: name_place(checked, move.to),
  })
}

fn report_stand_ins(checked: Depot, careers: [Timeline<Job>]) -> List<StandIn> {
  claim are_stand_ins(result, checked, careers)

  standing_in.choose(checked, careers).map(entry => StandIn {
    assignment: name_job(checked, entry.job),
    worker: entry.worker.map(worker => name_worker(checked, worker)),
  })
}

fn report_bids_to_confirm(checked: Depot, careers: [Timeline<Job>]) -> List<BidToConfirm> {
  claim are_bids_to_confirm(result, checked, careers)

  confirming.bids_to_confirm(checked, careers).map(bid => BidToConfirm {
    date: date(checked.rounds[bid.round].day),
    worker: name_worker(checked, bid.worker),
    from: name_job(checked, bid.from),
    to: name_job(checked, bid.to),
  })
}

fn date(day: Day) -> Date {
  claim result.day_number() == day

  Date.from_day_number(day)
}

fn name_worker(checked: Depot, worker: bidding.Worker) -> Text { checked.crew[worker].id }

fn name_job(checked: Depot, job: Job) -> Text { checked.assignments[job].id }

// A place is a job, or none for the spare board or extended leave.
fn name_place(checked: Depot, place: Job?) -> Text? {
  claim is_name(result, checked, place)

  name_job(checked, try place)
}
