// The library's entry point. Give `correct` a depot's Records, and it returns a Report or fails
// with a Problem. It reads no file and no clock.

pub module

part src/reporting
part src/specs/correct/replayed
part src/specs/correct/jobs_and_moves
part src/specs/correct/stand_ins
part src/specs/correct/bids_to_confirm
part src/proofs/correct/whole_report
part src/proofs/correct/jobs_and_moves
part src/proofs/correct/stand_ins
part src/proofs/correct/bids_to_confirm

import bitset { BitSet }
import time { Date }
import ./src/back_pay
import ./src/bidding { Job }
import ./src/confirming
import ./src/days { Day, Timeline }
import ./src/depot { Depot, Member }
import ./src/matching
import ./src/placement { Placement }
import ./src/problem
import ./src/records
import ./src/replay
import ./src/report
import ./src/standing_in

pub type Records = records.Records
pub type Worker = records.Worker
pub type Qualification = records.Qualification
pub type Holding = records.Holding
pub type Leave = records.Leave
pub type Assignment = records.Assignment
pub type Round = records.Round
pub type Period = records.Period
pub type Money = records.Money
pub type Amount = records.Amount
pub type Percent = records.Percent

pub type Report = report.Report
pub type Finding = report.Finding
pub type Stretch = report.Stretch
pub type PayPeriod = report.PayPeriod
pub type Move = report.Move
pub type StandIn = report.StandIn
pub type BidToConfirm = report.BidToConfirm

pub type Problem = problem.Problem
pub type Subject = problem.Subject
pub type Fault = problem.Fault

// Replays the bidding with the corrected seniority, and reports what has to be put right.
pub fn correct(given: Records) -> Report fails Problem {
  // The findings are those of a replay that's run by the rules. The other claims speak only of the
  // records and the report, so they hold even if this one has a slip.
  claim if succeeds { is_true_replay(result, given) }

  // The records are sound, and the report has their dates.
  claim if succeeds { depot.are_routes_known(given) }
  claim if succeeds { depot.is_no_qualification_missing(given) }
  claim if succeeds {
    result.today == given.today and result.paid_through == given.paid_through
  }

  // Who should have held what
  claim if succeeds { lists_everyone_by_seniority(result.workers, given) }
  claim if succeeds { is_nothing_held_twice(result.workers) }
  claim if succeeds { is_everyone_qualified(result.workers, given) }
  claim if succeeds { is_nobody_placed_on_leave(result.workers, given) }
  claim if succeeds { is_every_round_fair(result.workers, given) }

  // Back pay
  claim if succeeds {
    every found in result.workers { is_made_whole(found) }
  }

  claim if succeeds {
    result.total_back_pay == result.workers.sum(found => found.back_pay)
  }

  // Moves
  claim if succeeds {
    do_moves_put_all_right(result.moves, result.workers, given.today.day_number())
  }

  // Stand-ins
  claim if succeeds {
    are_empty_jobs_listed(result.stand_ins, result.workers, given)
  }

  claim if succeeds {
    are_stand_ins_harmless(result.stand_ins, result.workers, given)
  }

  claim if succeeds {
    do_stand_ins_cover_most(result.stand_ins, result.workers, given)
  }

  claim if succeeds {
    are_stand_ins_in_turn(result.stand_ins, result.workers, given)
  }

  // Bids to confirm
  claim if succeeds {
    are_bids_to_confirm_listed(result.bids_to_confirm, result.workers, given)
  }

  checked = Depot(given)
  careers = replay.replay(checked)
  workers = report_findings(checked, careers)
  reported = Report {
    today: given.today,
    paid_through: given.paid_through,
    total_back_pay: back_pay.total(workers.map(found => found.back_pay)),
    workers,
    moves: report_moves(checked, careers),
    stand_ins: report_stand_ins(checked, careers),
    bids_to_confirm: report_bids_to_confirm(checked, careers),
  }

  proof report_keeps_the_rules(reported, given, checked, careers)
  reported
}
