// Works out the pay that each worker lost. Each pay period is settled alone, so what someone gained
// in one is never taken out of what they lost in another.

import time { Date }
import ./bidding { Job }
import ./days { Entry, Span, Timeline }
import ./depot { Depot, Member }
import ./placement { Placement }
import ./problem { Problem, Subject }
import ./records { Amount, Money }

// A pay period in which the worker was misplaced for at least a day.
pub data Settlement { period: Span, due: Amount, paid: Amount }

pub fn Settlement.owed(self) -> Amount {
  // A shortfall is made up exactly, and an excess is kept.
  claim result >= 0 and @paid + result == max(@due, @paid)

  if @due > @paid { @due - @paid } else { 0 }
}

pub spec fn is_misplaced(placements: Timeline<Placement>, day: Int) -> Bool {
  any entry in placements.entries {
    entry.span.first <= day <= entry.span.last and entry.value.rightful != entry.value.actual
  }
}

// Returns the worker's settlements in date order.
pub fn settle(
  depot: Depot,
  member: Member,
  career: Timeline<Job>,
  placements: Timeline<Placement>,
) -> List<Settlement> fails Problem {
  // No misplaced day is left out, unless its pay period is still open.
  claim if succeeds {
    every day: Int {
      if day <= depot.paid_through and is_misplaced(placements, day) {
        any settled in result { settled.period.has(day) }
      }
    }
  }

  // Each is one of the worker's pay periods, with what they were paid for it.
  claim if succeeds {
    every settled in result {
      member.pay.entries.has(Entry { span: settled.period, value: settled.paid })
    }
  }

  // No period is settled twice, and none is settled without a misplaced day.
  claim if succeeds {
    every a in 0..result.size, b in a + 1..result.size {
      result[a].period.last < result[b].period.first
    }
  }

  claim if succeeds {
    every settled in result {
      any day in settled.period.first..=settled.period.last { is_misplaced(placements, day) }
    }
  }

  check_pay_is_known(depot, member, placements)
  member.pay.entries.filter(pay => has_misplaced_day(placements, pay.span)).map(pay => Settlement {
    period: pay.span,
    due: due(depot, member, career, pay.span),
    paid: pay.value,
  })
}

fn has_misplaced_day(placements: Timeline<Placement>, period: Span) -> Bool {
  claim result == any day in period.first..=period.last { is_misplaced(placements, day) }

  prove every entry in placements.during(period) {
    if entry.value.is_wrong() {
      is_misplaced(placements, max(entry.span.first, period.first))
    }
  }

  placements.during(period).any(entry => entry.value.is_wrong())
}

// Without this, a pay period that was left out of the records would be a loss that's never paid.
fn check_pay_is_known(depot: Depot, member: Member, placements: Timeline<Placement>) {
  claim if succeeds {
    every day: Int {
      if day <= depot.paid_through and is_misplaced(placements, day) {
        any pay in member.pay.entries { pay.span.has(day) }
      }
    }
  }

  for entry in placements.entries {
    if not entry.value.is_wrong() { continue }
    closed = Span.of(entry.span.first, min(entry.span.last, depot.paid_through)) else break
    if member.pay.first_gap(closed) is some(day) {
      fail Problem { subject: :worker(member.id), fault: :no_pay(Date.from_day_number(day)) }
    }
  }
}

// Returns what the worker should have earned in a pay period.
fn due(depot: Depot, member: Member, career: Timeline<Job>, period: Span) -> Amount {
  present = period.overlap(member.employed) else panic("they were misplaced in this period")
  var places = List<Entry<Job?>>()

  // The period may begin before the first round, and until then what they held was right.
  if Span.of(present.first, depot.replayed.first - 1) is some(earlier) {
    places.append(member.held.pieces(earlier))
  }

  if present.overlap(depot.replayed) is some(replayed) { places.append(career.pieces(replayed)) }

  amounts = places.map(place => match place.value {
    some(job) =>
      earned(depot.assignments[job].earnings, place.span, :assignment(depot.assignments[job].id))
    none => earned(depot.spare_board_earnings, place.span, :spare_board)
  })

  total(amounts)
}

fn earned(earnings: Timeline<Amount>, worked: Span, subject: Subject) -> Amount {
  if earnings.first_gap(worked) is some(day) {
    fail Problem { subject, fault: :no_earnings(Date.from_day_number(day)) }
  }

  total(earnings.during(worked).map(period => share(period, worked)))
}

// Returns the part of a period's amount that falls on the days worked. It's a difference of running
// totals, so the shares of people who split a period add up to the cent.
fn share(period: Entry<Amount>, worked: Span) -> Amount {
  shared = period.span.overlap(worked) else return 0
  accrued(period, shared.last) - accrued(period, shared.first - 1)
}

// Returns what a period has earned by the end of a day, rounded down.
fn accrued(period: Entry<Amount>, day: Int) -> Money {
  period.value.mul_div(day - period.span.first + 1, period.span.size(), :down)
    else panic("a part is no more than the whole")
}

pub fn total(amounts: [Amount]) -> Amount fails Problem {
  claim if succeeds { result == amounts.sum() }

  var sum: Money = 0
  for amount in amounts {
    sum = sum.checked_add(amount) else fail Problem { subject: :records, fault: :too_much_money }
  }

  sum
}
