// Works out the pay that each worker lost. Each pay period is settled alone, so what someone gained
// in one is never taken out of what they lost in another.

part specs/back_pay, proofs/back_pay

import time { Date }
import ./bidding { Job }
import ./days { Day, Entry, Span, Timeline }
import ./depot { Depot, Member }
import ./placement { Placement }
import ./problem { Problem, Subject }
import ./records { Amount, Money }

// A pay period in which the worker was misplaced for at least a day.
pub data Settlement { period: Span, due: Amount, paid: Amount }

pub fn Settlement.owed(self) -> Amount {
  // A shortfall is made up exactly, and an excess is kept.
  claim result >= 0 and @paid + result == max(@due, @paid)

  if @due > @paid { @due - @paid } else { 0 }
}

// Returns the worker's settlements in date order.
pub fn settle(
  depot: Depot,
  member: Member,
  career: Timeline<Job>,
  placements: Timeline<Placement>,
) -> List<Settlement> fails Problem {
  proved require every pay in member.pay.entries { pay.span.last <= depot.replayed.last }

  // No misplaced day is left out, unless its pay period is still open.
  claim if succeeds {
    every day: Int {
      if day <= depot.paid_through and is_misplaced(placements, day) {
        any settled in result { settled.period.has(day) }
      }
    }
  }

  // Each is one of the worker's pay periods, with what they were paid for it.
  claim if succeeds {
    every settled in result {
      member.pay.entries.has(Entry { span: settled.period, value: settled.paid })
    }
  }

  // What was due is what the rightful jobs earned, day by day, or its percentage on leave.
  claim if succeeds {
    every settled in result {
      is_due(settled.due.units, depot, member, career, settled.period.first, settled.period.last)
    }
  }

  // No period is settled twice, and none is settled without a misplaced day.
  claim if succeeds {
    every a in 0..result.size, b in a + 1..result.size {
      result[a].period.last < result[b].period.first
    }
  }

  claim if succeeds {
    every settled in result {
      any day in settled.period.first..=settled.period.last { is_misplaced(placements, day) }
    }
  }

  check_pay_is_known(depot, member, placements)
  member.pay.entries.filter(pay => has_misplaced_day(placements, pay.span)).map(pay => Settlement {
    period: pay.span,
    due: due(depot, member, career, pay.span),
    paid: pay.value,
  })
}

fn has_misplaced_day(placements: Timeline<Placement>, period: Span) -> Bool {
  claim result == any day in period.first..=period.last { is_misplaced(placements, day) }

  prove every entry in placements.during(period) {
    if entry.value.is_wrong() {
      is_misplaced(placements, max(entry.span.first, period.first))
    }
  }

  placements.during(period).any(entry => entry.value.is_wrong())
}

// Without this, a pay period that was left out of the records would be a loss that's never paid.
fn check_pay_is_known(depot: Depot, member: Member, placements: Timeline<Placement>) {
  claim if succeeds {
    every day: Int {
      if day <= depot.paid_through and is_misplaced(placements, day) {
        any pay in member.pay.entries { pay.span.has(day) }
      }
    }
  }

  for entry in placements.entries {
    if not entry.value.is_wrong() { continue }
    closed = Span.of(entry.span.first, min(entry.span.last, depot.paid_through)) else break
    if member.pay.first_gap(closed) is some(day) {
      fail Problem { subject: :worker(member.id), fault: :no_pay(Date.from_day_number(day)) }
    }
  }
}

// Returns what the worker should have been paid for a pay period.
fn due(depot: Depot, member: Member, career: Timeline<Job>, period: Span) -> Amount {
  proved require period.last <= depot.replayed.last
  claim if succeeds {
    is_due(result.units, depot, member, career, period.first, period.last)
  }

  present = period.overlap(member.employed) else panic("they were misplaced in this period")

  // This is only a shortcut. The loop below would give the same amount, but most periods have no
  // leave, and cutting each into pieces adds about 1% to the work for a large depot.
  if member.leave.during(present).is_empty() {
    pay = full_pay(depot, member, career, present)
    proof piece_adds_up(depot, member, career, present.first, 0, present, 100, pay.units)
    proof absence_adds_nothing(depot, member, career, period, present, 100 * pay.units)
    return pay
  }

  // Fractions of a cent are kept until the end, so that the total is rounded only once.
  var hundredths: i128 = 0
  pieces = member.leave.pieces(present)
  for at, piece in pieces {
    invariant are_hundredths_due(
      hundredths,
      depot,
      member,
      career,
      present.first,
      if at == 0 { present.first - 1 } else { pieces[at - 1].span.last },
    )

    // Days at 0% need no earnings figure.
    percent = piece.value else 100
    cents = if percent == 0 { 0 } else { full_pay(depot, member, career, piece.span).units }
    proof piece_adds_up(
      depot, member, career, present.first, hundredths, piece.span, percent, cents,
    )
    hundredths += i128(cents) * percent
  }

  proof absence_adds_nothing(depot, member, career, period, present, hundredths)
  Money.units(Int.of(hundredths / 100)
    else fail Problem { subject: :records, fault: :too_much_money })
}

// Returns what the worker should have earned on some of their days at the depot, without leave.
fn full_pay(depot: Depot, member: Member, career: Timeline<Job>, present: Span) -> Amount {
  proved require member.employed.has(present.first) and member.employed.has(present.last)
  proved require present.last <= depot.replayed.last
  claim if succeeds {
    is_full_pay(result.units, depot, member, career, present.first, present.last)
  }

  var places = List<Entry<Job?>>()

  // The days may begin before the first round, and until then what they held was right.
  if Span.of(present.first, min(present.last, depot.replayed.first - 1)) is some(earlier) {
    places.append(member.held.pieces(earlier))
  }

  if present.overlap(depot.replayed) is some(replayed) { places.append(career.pieces(replayed)) }

  amounts = places.map(place => earned_in(depot, place))
  proof places_add_up(depot, member, career, places, amounts, present.first, present.last + 1)
  total(amounts)
}

fn earned_in(depot: Depot, place: Entry<Job?>) -> Amount {
  claim if succeeds { is_earned_in(result, depot, place) }

  job = place.value else return earned(depot.spare_board_earnings, place.span, :spare_board)
  earned(depot.assignments[job].earnings, place.span, :assignment(depot.assignments[job].id))
}

fn earned(earnings: Timeline<Amount>, worked: Span, subject: Subject) -> Amount {
  claim if succeeds {
    result.units == cents_from(earnings, worked.first, worked.last)
      and every day in worked.first..=worked.last { cents_on(earnings, day) is not none }
  }

  if earnings.first_gap(worked) is some(day) {
    fail Problem { subject, fault: :no_earnings(Date.from_day_number(day)) }
  }

  periods = earnings.during(worked)
  shares = periods.map(period => share(period, worked))
  proof shares_add_up(earnings, periods, shares, worked.first, worked.last)
  total(shares)
}

// Returns the part of a period's amount that falls on the days worked. It's a difference of running
// totals, so the shares of people who split a period add up to the cent.
fn share(period: Entry<Amount>, worked: Span) -> Amount {
  claim if period.span.overlap(worked) is some(shared) {
    result.units == cents_by(period, shared.last) - cents_by(period, shared.first - 1)
  }

  shared = period.span.overlap(worked) else return 0
  accrued(period, shared.last) - accrued(period, shared.first - 1)
}

// Returns what a period has earned by the end of a day, rounded down.
fn accrued(period: Entry<Amount>, day: Int) -> Money {
  claim if day >= period.span.first - 1 { result.units == cents_by(period, day) }

  period.value.mul_div(day - period.span.first + 1, period.span.size(), :down)
    else panic("a part is no more than the whole")
}

pub fn total(amounts: [Amount]) -> Amount fails Problem {
  claim if succeeds { result == amounts.sum() }

  var sum: Money = 0
  for amount in amounts {
    sum = sum.checked_add(amount) else fail Problem { subject: :records, fault: :too_much_money }
  }

  sum
}
