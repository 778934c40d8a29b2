// The library's entry point. Give `correct` a depot's Records, and it returns a Report or fails
// with a Problem. It reads no file and no clock.

pub module

part src/specs/correct/findings
part src/specs/correct/jobs_and_moves
part src/specs/correct/stand_ins
part src/specs/correct/bids_to_confirm
part src/proofs/correct/jobs_and_moves
part src/proofs/correct/stand_ins
part src/proofs/correct/bids_to_confirm

import bitset { BitSet }
import time { Date }
import ./src/back_pay
import ./src/bidding { Job }
import ./src/confirming
import ./src/days { Day, Timeline }
import ./src/depot { Depot, Member }
import ./src/matching
import ./src/placement { Placement }
import ./src/problem
import ./src/records
import ./src/replay
import ./src/report
import ./src/standing_in

pub type Records = records.Records
pub type Worker = records.Worker
pub type Qualification = records.Qualification
pub type Holding = records.Holding
pub type Leave = records.Leave
pub type Assignment = records.Assignment
pub type Round = records.Round
pub type Period = records.Period
pub type Money = records.Money
pub type Amount = records.Amount
pub type Percent = records.Percent

pub type Report = report.Report
pub type Finding = report.Finding
pub type Stretch = report.Stretch
pub type PayPeriod = report.PayPeriod
pub type Move = report.Move
pub type StandIn = report.StandIn
pub type BidToConfirm = report.BidToConfirm

pub type Problem = problem.Problem
pub type Subject = problem.Subject
pub type Fault = problem.Fault

// Replays the bidding with the corrected seniority, and reports what has to be put right.
pub fn correct(given: Records) -> Report fails Problem {
  // This says what the findings are, by way of the replay.
  claim if succeeds { is_true_replay(result, given) }

  // These speak only of the records and the report, so they hold even if the first has a slip.
  claim if succeeds { lists_everyone_by_seniority(result.workers, given) }
  claim if succeeds { is_nothing_held_twice(result.workers) }
  claim if succeeds { is_everyone_qualified(result.workers, given) }
  claim if succeeds { is_nobody_placed_on_leave(result.workers, given) }
  claim if succeeds { depot.are_routes_known(given) }
  claim if succeeds { depot.is_no_qualification_missing(given) }
  claim if succeeds { is_every_round_fair(result.workers, given) }
  claim if succeeds {
    do_moves_put_all_right(result.moves, result.workers, given.today.day_number())
  }

  claim if succeeds {
    are_empty_jobs_listed(result.stand_ins, result.workers, given)
  }

  claim if succeeds {
    are_stand_ins_in_turn(result.stand_ins, result.workers, given)
  }

  claim if succeeds {
    are_stand_ins_harmless(result.stand_ins, result.workers, given)
  }

  claim if succeeds {
    do_stand_ins_cover_most(result.stand_ins, result.workers, given)
  }

  claim if succeeds {
    are_bids_to_confirm_listed(result.bids_to_confirm, result.workers, given)
  }

  claim if succeeds {
    result.today == given.today and result.paid_through == given.paid_through
  }

  claim if succeeds {
    every found in result.workers { is_made_whole(found) }
  }

  claim if succeeds {
    result.total_back_pay == result.workers.sum(found => found.back_pay)
  }

  checked = Depot(given)
  careers = replay.replay(checked)
  var workers = List<Finding>()
  for worker, member in checked.crew { workers.push(finding(checked, member, careers[worker])) }

  proof findings_list_everyone(workers, checked, careers, given)
  proof findings_are_exclusive(workers, checked, careers)
  proof findings_are_qualified(workers, checked, careers, given)
  proof findings_show_leave(workers, checked, careers, given)
  proof findings_are_fair(workers, checked, careers, given)

  needed = placement.moves_today(checked, careers)
  moves = needed.map(move => Move {
    worker: checked.crew[move.worker].id,
    from: assignment_id(checked, move.from),
    to: assignment_id(checked, move.to),
  })

  proof absentees_hold_nothing(checked, careers, given)
  proof moves_match_findings(moves, needed, workers, checked, careers)

  chosen = standing_in.choose(checked, careers)
  stand_ins = chosen.map(entry => StandIn {
    assignment: checked.assignments[entry.job].id,
    worker: entry.worker.map(worker => checked.crew[worker].id),
  })

  proof todays_correspond(workers, given, checked, careers)
  proof stand_ins_list_empty_jobs(stand_ins, chosen, workers, checked, careers, given)
  proof stand_ins_follow_the_rules(stand_ins, chosen, workers, checked, careers, given)

  bids = confirming.bids_to_confirm(checked, careers)
  bids_to_confirm = bids.map(bid => BidToConfirm {
    date: date(checked.rounds[bid.round].day),
    worker: checked.crew[bid.worker].id,
    from: checked.assignments[bid.from].id,
    to: checked.assignments[bid.to].id,
  })

  proof bids_to_confirm_are_listed(bids_to_confirm, bids, workers, checked, careers, given)
  total_back_pay = back_pay.total(workers.map(worker => worker.back_pay))
  Report {
    today: given.today,
    paid_through: given.paid_through,
    total_back_pay,
    workers,
    moves,
    stand_ins,
    bids_to_confirm,
  }
}

fn finding(checked: Depot, member: Member, career: Timeline<Job>) -> Finding {
  proved require every pay in member.pay.entries { pay.span.last <= checked.replayed.last }
  claim if succeeds { is_made_whole(result) }
  claim if succeeds { is_finding(result, checked, member, career) }

  placements = placement.compare(member, career, checked.replayed)
  history = placements.entries.map(entry => Stretch {
    first_day: date(entry.span.first),
    last_day: date(entry.span.last),
    should_have_held: assignment_id(checked, entry.value.rightful),
    held: assignment_id(checked, entry.value.actual),
    is_on_extended_leave: entry.value.is_on_extended_leave,
  })

  prove every day in checked.replayed.first..=checked.replayed.last {
    if member.employed.has(day) {
      placements.has(day, Placement {
        rightful: career.at(day),
        actual: member.held.at(day),
        is_on_extended_leave: member.extended_leave.covers(day),
      })
    }
  }

  prove is_history(history, checked, member, career)
  prove every day: Int {
    back_pay.is_misplaced(placements, day) == is_misplaced(checked, member, career, day)
  }

  pay_periods = back_pay.settle(checked, member, career, placements).map(settled => PayPeriod {
    first_day: date(settled.period.first),
    last_day: date(settled.period.last),
    leave_days: member.leave.days_in(settled.period),
    due: settled.due,
    paid: settled.paid,
    owed: settled.owed(),
  })

  prove are_pay_periods(pay_periods, checked, member, career)
  owed = back_pay.total(pay_periods.map(period => period.owed))
  Finding { worker: member.id, back_pay: owed, history, pay_periods }
}

fn date(day: Day) -> Date {
  claim result.day_number() == day

  Date.from_day_number(day)
}

fn assignment_id(checked: Depot, job: Job?) -> Text? {
  claim is_name(result, checked, job)

  checked.assignments[try job].id
}
