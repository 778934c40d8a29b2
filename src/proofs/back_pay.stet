// Why sums over runs of days equal sums over single days.

part of back_pay

spec fn cents_from(earnings: Timeline<Amount>, first: Int, last: Int) -> Int {
  range_list(first, last + 1).sum(day => cents_on(earnings, day) else 0)
}

spec fn is_earned_in(amount: Amount, depot: Depot, place: Entry<Job?>) -> Bool {
  amount.units == range_list(place.span.first, place.span.last + 1)
      .sum(day => cents_in(depot, place.value, day) else 0)
    and every day in place.span.first..=place.span.last {
      cents_in(depot, place.value, day) is not none
    }
}

// What the worker would have earned on one day without leave, or none if the records don't say.
spec fn full_cents_on(depot: Depot, member: Member, career: Timeline<Job>, day: Int) -> Int? {
  opaque
  if not member.employed.first <= day <= member.employed.last { return 0 }
  cents_in(depot, rightful_job(depot, member, career, day), day)
}

spec fn is_full_pay(
  cents: Int,
  depot: Depot,
  member: Member,
  career: Timeline<Job>,
  first: Int,
  last: Int,
) -> Bool {
  cents == range_list(first, last + 1).sum(day => full_cents_on(depot, member, career, day) else 0)
    and every day in first..=last { full_cents_on(depot, member, career, day) is not none }
}

spec fn are_hundredths_due(
  hundredths: Int,
  depot: Depot,
  member: Member,
  career: Timeline<Job>,
  first: Int,
  last: Int,
) -> Bool {
  hundredths == range_list(first, last + 1)
      .sum(day => hundredths_due_on(depot, member, career, day) else 0)
    and every day in first..=last { hundredths_due_on(depot, member, career, day) is not none }
}

// Within one period, the days' earnings add up to a difference of running totals.
proof fn days_add_up(earnings: Timeline<Amount>, period: Entry<Amount>, first: Int, last: Int) {
  require earnings.entries.has(period)
  require period.span.first <= first <= last + 1, last <= period.span.last
  decreases last - first + 1
  claim cents_from(earnings, first, last) == cents_by(period, last) - cents_by(period, first - 1)

  if first <= last { days_add_up(earnings, period, first, last - 1) }
}

// If some periods leave no gap from `first` to `last`, their shares add up to those days' earnings.
proof fn shares_add_up(
  earnings: Timeline<Amount>,
  periods: [Entry<Amount>],
  shares: [Amount],
  first: Int,
  last: Int,
) {
  require shares.size == periods.size
  require every a in 0..periods.size, b in a + 1..periods.size {
    periods[a].span.last < periods[b].span.first
  }

  require every day in first..=last {
    any period in periods { period.span.first <= day <= period.span.last }
  }

  require every at, period in periods {
    spec from = max(period.span.first, first)
    spec to = min(period.span.last, last)
    earnings.entries.has(period)
      and from <= to
      and shares[at].units == cents_by(period, to) - cents_by(period, from - 1)
  }

  claim shares.sum(amount => amount.units) == cents_from(earnings, first, last)

  if periods.last() is some(period) {
    from = max(period.span.first, first)
    shares_add_up(earnings, periods[..periods.size - 1], shares[..shares.size - 1], first, from - 1)
    days_add_up(earnings, period, from, last)
  }
}

// If the places have each day from `first` up to `end`, their earnings add up to full pay.
proof fn places_add_up(
  depot: Depot,
  member: Member,
  career: Timeline<Job>,
  places: [Entry<Job?>],
  amounts: [Amount],
  first: Int,
  end: Int,
) {
  require amounts.size == places.size, days.are_tiles(places, first, end)
  require every at, place in places { is_earned_in(amounts[at], depot, place) }
  require every place in places, day in place.span.first..=place.span.last {
    member.employed.has(day) and place.value == rightful_job(depot, member, career, day)
  }

  claim first <= end
  claim is_full_pay(amounts.sum(amount => amount.units), depot, member, career, first, end - 1)

  if places.last() is some(place) {
    places_add_up(
      depot,
      member,
      career,
      places[..places.size - 1],
      amounts[..amounts.size - 1],
      first,
      place.span.first,
    )
    prove every day in place.span.first..end {
      full_cents_on(depot, member, career, day) == cents_in(depot, place.value, day)
    }

    sum_same(
      range_list(place.span.first, end),
      day => full_cents_on(depot, member, career, day) else 0,
      day => cents_in(depot, place.value, day) else 0,
    )
  }
}

// A run of days at one percentage adds that much of its full pay to what was due before it.
proof fn piece_adds_up(
  depot: Depot,
  member: Member,
  career: Timeline<Job>,
  first: Int,
  earlier: Int,
  span: Span,
  percent: Int,
  cents: Int,
) {
  require first <= span.first,
    are_hundredths_due(earlier, depot, member, career, first, span.first - 1)
  require every day in span.first..=span.last { (member.leave.at(day) else 100) == percent }
  require percent == 0 or is_full_pay(cents, depot, member, career, span.first, span.last)
  claim are_hundredths_due(earlier + cents * percent, depot, member, career, first, span.last)

  run = range_list(span.first, span.last + 1)
  prove every day in span.first..=span.last {
    hundredths_due_on(depot, member, career, day)
      == percent * (full_cents_on(depot, member, career, day) else 0)
  }

  sum_scaled(
    run,
    percent,
    day => full_cents_on(depot, member, career, day) else 0,
    day => hundredths_due_on(depot, member, career, day) else 0,
  )
}

// Days before someone joined or after they left earn nothing.
proof fn absence_adds_nothing(
  depot: Depot,
  member: Member,
  career: Timeline<Job>,
  period: Span,
  present: Span,
  hundredths: Int,
) {
  require period.overlap(member.employed) == present
  require are_hundredths_due(hundredths, depot, member, career, present.first, present.last)
  claim are_hundredths_due(hundredths, depot, member, career, period.first, period.last)

  prove range_list(period.first, present.first)
      .sum(day => hundredths_due_on(depot, member, career, day) else 0)
    == 0
  prove range_list(present.last + 1, period.last + 1)
      .sum(day => hundredths_due_on(depot, member, career, day) else 0)
    == 0
}
