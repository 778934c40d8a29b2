// What a worker was due, a day at a time.

part of back_pay

pub spec fn is_misplaced(placements: Timeline<Placement>, day: Int) -> Bool {
  any entry in placements.entries {
    entry.span.first <= day <= entry.span.last and entry.value.rightful != entry.value.actual
  }
}

// What a period has earned by the end of a day, in cents. It's spread evenly, and rounded down.
pub spec fn cents_by(period: Entry<Amount>, day: Int) -> Int {
  period.value.units * (day - period.span.first + 1) / (period.span.last - period.span.first + 1)
}

// What some periods earned on one day, in cents, or none if they don't include it.
pub spec fn cents_on(earnings: Timeline<Amount>, day: Int) -> Int? {
  opaque
  period = try earnings.entries.first_where(entry => entry.span.first <= day <= entry.span.last)
  cents_by(period, day) - cents_by(period, day - 1)
}

// The same for a job, or for the spare board if there's none.
pub spec fn cents_in(depot: Depot, place: Job?, day: Int) -> Int? {
  job = place else return cents_on(depot.spare_board_earnings, day)
  cents_on((try depot.assignments.get(job)).earnings, day)
}

// Until the first round, what someone really held was right.
pub spec fn rightful_job(depot: Depot, member: Member, career: Timeline<Job>, day: Day) -> Job? {
  if day < depot.replayed.first { member.held.at(day) } else { career.at(day) }
}

// What the worker should have been paid for one day, in hundredths of a cent, or none if the
// records don't say.
pub spec fn hundredths_due_on(
  depot: Depot,
  member: Member,
  career: Timeline<Job>,
  day: Int,
) -> Int? {
  opaque
  if not member.employed.first <= day <= member.employed.last { return 0 }
  percent = member.leave.at(day) else 100
  if percent == 0 { return 0 }
  percent * (try cents_in(depot, rightful_job(depot, member, career, day), day))
}

// The amount is the sum of what was due on each day from `first` to `last`, rounded down once, and
// none of those figures is missing.
pub spec fn is_due(
  cents: Int,
  depot: Depot,
  member: Member,
  career: Timeline<Job>,
  first: Int,
  last: Int,
) -> Bool {
  cents
      == range_list(first, last + 1)
          .sum(day => hundredths_due_on(depot, member, career, day) else 0)
        / 100
    and every day in first..=last { hundredths_due_on(depot, member, career, day) is not none }
}
