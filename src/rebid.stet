// The library's entry point. Give `correct` a depot's Records, and it returns a Report or fails
// with a Problem. It reads no file and no clock.

import time { Date }
import ./back_pay
import ./bidding { Job }
import ./days { Timeline }
import ./depot { Depot, Member }
import ./placement
import ./problem { Problem }
import ./records { Records }
import ./replay
import ./report { Finding, Move, PayPeriod, Report, Stretch }

// Each shortfall is made up exactly, and nothing is taken back for an excess, either in its own
// period or out of the worker's total.
pub spec fn is_made_whole(found: Finding) -> Bool {
  found.back_pay == found.pay_periods.sum(period => period.owed)
    and every period in found.pay_periods {
      period.owed >= 0
        and period.paid + period.owed == max(period.due, period.paid)
        and found.back_pay >= period.due - period.paid
    }
}

// Replays the bidding with the corrected seniority, and reports what has to be put right.
pub fn correct(given: Records) -> Report fails Problem {
  claim if succeeds {
    every found in result.workers { is_made_whole(found) }
  }

  claim if succeeds {
    result.total_back_pay == result.workers.sum(found => found.back_pay)
  }

  checked = Depot(given)
  careers = replay.replay(checked)
  var workers = List<Finding>()
  for worker, member in checked.crew { workers.push(finding(checked, member, careers[worker])) }

  moves = placement.moves_today(checked, careers).map(move => Move {
    worker: checked.crew[move.worker].id,
    from: assignment_id(checked, move.from),
    to: assignment_id(checked, move.to),
  })

  total_back_pay = back_pay.total(workers.map(worker => worker.back_pay))
  Report { today: given.today, paid_through: given.paid_through, total_back_pay, workers, moves }
}

fn finding(checked: Depot, member: Member, career: Timeline<Job>) -> Finding {
  claim if succeeds { is_made_whole(result) }

  placements = placement.compare(member, career, checked.replayed)
  history = placements.entries.map(entry => Stretch {
    first_day: Date.from_day_number(entry.span.first),
    last_day: Date.from_day_number(entry.span.last),
    should_have_held: assignment_id(checked, entry.value.rightful),
    held: assignment_id(checked, entry.value.actual),
  })

  pay_periods = back_pay.settle(checked, member, career, placements).map(settled => PayPeriod {
    first_day: Date.from_day_number(settled.period.first),
    last_day: Date.from_day_number(settled.period.last),
    due: settled.due,
    paid: settled.paid,
    owed: settled.owed(),
  })

  owed = back_pay.total(pay_periods.map(period => period.owed))
  Finding { worker: member.id, back_pay: owed, history, pay_periods }
}

fn assignment_id(checked: Depot, job: Job?) -> Text? { checked.assignments[try job].id }
