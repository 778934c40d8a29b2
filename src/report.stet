// What the library gives back. Wherever an assignment is optional, none is the spare board,
// unless it's in a stretch of extended leave.

import json { Json }
import time { Date }
import ./records { Amount }

pub data Report {
  today: Date,
  paid_through: Date,
  total_back_pay: Amount,
  workers: List<Finding>,                    // Everyone, in seniority order.
  moves: List<Move>,                         // These are to be made together.
  stand_ins: List<StandIn> = [],             // One for each job that the moves leave empty.
  bids_to_confirm: List<BidToConfirm> = [],  // In order of date, and then seniority.
}

pub data Finding {
  worker: Text,
  back_pay: Amount,
  history: List<Stretch>,  // Each day from the first round to today that they were at the depot.
  pay_periods: List<PayPeriod>,  // Just those in which they were misplaced.
}

pub data Stretch {
  first_day: Date,
  last_day: Date,
  should_have_held: Text?,
  held: Text?,
  is_on_extended_leave: Bool = false,  // Both jobs are then none.
}

pub data PayPeriod {
  first_day: Date,
  last_day: Date,
  leave_days: Int = 0,  // Of either kind.
  due: Amount,
  paid: Amount,
  owed: Amount,
}

pub data Move { worker: Text, from: Text?, to: Text? }

// The worker holds the assignment from after the moves until the next round. None is nobody.
pub data StandIn { assignment: Text, worker: Text? }

// In the round of this date, the replay moved the worker from a job that they didn't really have,
// on a bid that leaves it out. Only they can say whether they'd have given it up.
pub data BidToConfirm { date: Date, worker: Text, from: Text, to: Text }

pub Report is Json
pub Finding is Json
pub PayPeriod is Json
pub BidToConfirm is Json
pub Stretch is Json { writes_null = true }
pub Move is Json { writes_null = true }
pub StandIn is Json { writes_null = true }
