// Why sums over runs of days equal sums over single days.

part of back_pay

spec fn cents_from(earnings: Timeline<Amount>, first: Int, last: Int) -> Int {
  range_list(first, last + 1).sum(day => cents_on(earnings, day) else 0)
}

spec fn is_earned_in(amount: Amount, depot: Depot, place: Entry<Job?>) -> Bool {
  amount.units == range_list(place.span.first, place.span.last + 1)
      .sum(day => cents_in(depot, place.value, day) else 0)
    and every day in place.span.first..=place.span.last {
      cents_in(depot, place.value, day) is not none
    }
}

// Within one period, the days' earnings add up to a difference of running totals.
proof fn days_add_up(earnings: Timeline<Amount>, period: Entry<Amount>, first: Int, last: Int) {
  require earnings.entries.has(period)
  require period.span.first <= first <= last + 1, last <= period.span.last
  decreases last - first + 1
  claim cents_from(earnings, first, last) == cents_by(period, last) - cents_by(period, first - 1)

  if first <= last { days_add_up(earnings, period, first, last - 1) }
}

// If some periods leave no gap from `first` to `last`, their shares add up to those days' earnings.
proof fn shares_add_up(
  earnings: Timeline<Amount>,
  periods: [Entry<Amount>],
  shares: [Amount],
  first: Int,
  last: Int,
) {
  require shares.size == periods.size
  require every a in 0..periods.size, b in a + 1..periods.size {
    periods[a].span.last < periods[b].span.first
  }

  require every day in first..=last {
    any period in periods { period.span.first <= day <= period.span.last }
  }

  require every at, period in periods {
    spec from = max(period.span.first, first)
    spec to = min(period.span.last, last)
    earnings.entries.has(period)
      and from <= to
      and shares[at].units == cents_by(period, to) - cents_by(period, from - 1)
  }

  claim shares.sum(amount => amount.units) == cents_from(earnings, first, last)

  if periods.last() is some(period) {
    from = max(period.span.first, first)
    shares_add_up(earnings, periods[..periods.size - 1], shares[..shares.size - 1], first, from - 1)
    days_add_up(earnings, period, from, last)
  }
}

// If the places have each day from `first` up to `end`, their earnings add up to what's due.
proof fn places_add_up(
  depot: Depot,
  member: Member,
  career: Timeline<Job>,
  places: [Entry<Job?>],
  amounts: [Amount],
  first: Int,
  end: Int,
) {
  require amounts.size == places.size, days.are_tiles(places, first, end)
  require every at, place in places { is_earned_in(amounts[at], depot, place) }
  require every place in places, day in place.span.first..=place.span.last {
    member.employed.has(day) and place.value == rightful_job(depot, member, career, day)
  }

  claim first <= end
  claim is_due(amounts.sum(amount => amount.units), depot, member, career, first, end - 1)

  if places.last() is some(place) {
    places_add_up(
      depot,
      member,
      career,
      places[..places.size - 1],
      amounts[..amounts.size - 1],
      first,
      place.span.first,
    )
    prove every day in place.span.first..end {
      cents_due_on(depot, member, career, day) == cents_in(depot, place.value, day)
    }

    sum_same(
      range_list(place.span.first, end),
      day => cents_due_on(depot, member, career, day) else 0,
      day => cents_in(depot, place.value, day) else 0,
    )
  }
}

// Days before someone joined or after they left earn nothing.
proof fn absence_adds_nothing(
  depot: Depot,
  member: Member,
  career: Timeline<Job>,
  period: Span,
  present: Span,
  cents: Int,
) {
  require period.overlap(member.employed) == present
  require is_due(cents, depot, member, career, present.first, present.last)
  claim is_due(cents, depot, member, career, period.first, period.last)

  prove every day in period.first..=period.last {
    present.has(day) or cents_due_on(depot, member, career, day) == 0
  }

  prove range_list(period.first, present.first)
      .sum(day => cents_due_on(depot, member, career, day) else 0)
    == 0
  prove range_list(present.last + 1, period.last + 1)
      .sum(day => cents_due_on(depot, member, career, day) else 0)
    == 0
}
