// Runs of days, and what was true on each. Nothing here visits days one at a time, so a date far in
// the future costs no more than any other.

part specs/days, proofs/days

import time

pub type Day = time.DayNumber

// The first and last days that a date can name, which stand for "always has" and "hasn't ended".
pub const earliest: Day = -719_528
pub const latest: Day = 2_932_896

// Includes both of its ends.
pub data Span { first: Day, last: Day } where first <= last

// Returns the span, or none if it would have no days.
pub fn Span.of(first: Int, last: Int) -> Span? {
  if first <= last { Span { first, last } } else { none }
}

pub fn Span.has(self, day: Int) -> Bool { @first <= day <= @last }

pub fn Span.size(self) -> Int { @last - @first + 1 }

pub fn Span.overlap(self, other: Span) -> Span? {
  claim every day: Int {
    (result is some(shared) and shared.first <= day <= shared.last)
      == (@first <= day <= @last and other.first <= day <= other.last)
  }

  Span.of(max(@first, other.first), min(@last, other.last))
}

// Some days, given as spans that may touch or overlap.
pub type Coverage { pub readonly spans: List<Span> }
  claim every a in 0..@spans.size, b in a..@spans.size { @spans[a].first <= @spans[b].first }

pub fn Coverage.new(spans: [Span]) -> Coverage {
  claim is_permutation(result.spans, spans)

  Coverage { spans: spans.sorted_by(span => span.first) }
}

// Returns the last day of the unbroken run that includes `day`, or none if that day isn't covered.
pub fn Coverage.through(self, day: Day) -> Day? {
  claim (result is not none) == @has(day)
  claim if result is some(last) {
    day <= last and not @has(last + 1) and every each_day in day..=last { @has(each_day) }
  }

  var last = day - 1
  for span in @spans {
    if span.first > last + 1 { break }
    last = max(last, span.last)
  }

  if last >= day { last } else { none }
}

pub data Entry<T: Plain> { span: Span, value: T }

// Has at most one value for each day.
pub type Timeline<T: Plain> { pub readonly entries: List<Entry<T>> }
  claim every a in 0..@entries.size, b in a + 1..@entries.size {
    @entries[a].span.last < @entries[b].span.first
  }

// The first day that two entries have in common.
pub data Clash { date: time.Date }

pub fn Timeline.new() -> Timeline<T> { Timeline { entries: [] } }

// Takes entries in any order.
pub fn Timeline.of(entries: [Entry<T>]) -> Timeline<T> fails Clash {
  claim if succeeds { is_permutation(result.entries, entries) }

  var timeline = Timeline<T>.new()
  for entry in entries.sorted_by(entry => entry.span.first) {
    if not timeline.ends_before(entry.span.first) {
      fail Clash { date: time.Date.from_day_number(entry.span.first) }
    }

    timeline.entries.push(entry)
  }

  timeline
}

pub fn Timeline.ends_before(self, day: Int) -> Bool {
  claim result == every entry in @entries { entry.span.last < day }

  previous = @entries.last() else return true
  previous.span.last < day
}

// Adds days at the end. They join the last entry if they carry straight on from it.
pub fn Timeline.extend<T: Plain + Equal>(edit self, span: Span, value: T) {
  require @ends_before(span.first)
  claim every day: Int, other: T {
    @has(day, other) == ((old self).has(day, other) or (span.has(day) and other == value))
  }

  if @entries.last() is some(previous)
      and previous.value == value
      and previous.span.last + 1 == span.first {
    @entries[@entries.size - 1].span.last = span.last
  } else {
    @entries.push(Entry { span, value })
  }
}

// Returns the entries that have a day in the span.
pub fn Timeline.during(self, span: Span) -> [Entry<T>] {
  claim every entry in result {
    entry.span.first <= span.last
      and span.first <= entry.span.last
      and any own in @entries { identical(own, entry) }
  }

  claim every own in @entries {
    if own.span.first <= span.last and span.first <= own.span.last {
      any entry in result { identical(own, entry) }
    }
  }

  claim every a in 0..result.size, b in a + 1..result.size {
    result[a].span.last < result[b].span.first
  }

  rest = @entries[@entries.partition_point(entry => entry.span.last < span.first)..]
  rest[..rest.partition_point(entry => entry.span.first <= span.last)]
}

// Cuts each entry down to its days in the span, and leaves out those that have none.
pub fn Timeline.within(self, span: Span) -> Timeline<T> {
  entries = @during(span).map(entry => Entry {
    span: Span { first: max(entry.span.first, span.first), last: min(entry.span.last, span.last) },
    value: entry.value,
  })

  Timeline { entries }
}

pub fn Timeline.at<T: Plain + Equal>(self, day: Int) -> T? {
  claim every value: T { (result == value) == @has(day, value) }

  entry = try @entries.get(@entries.partition_point(entry => entry.span.last < day))
  if entry.span.has(day) { entry.value } else { none }
}

// Returns the first day that has a value, from `day` on.
pub fn Timeline.next_day(self, day: Day) -> Day? {
  claim if result is some(found) { day <= found and @covers(found) }
  claim every other: Int {
    if day <= other and @covers(other) { result is some(found) and found <= other }
  }

  entry = try @entries.get(@entries.partition_point(entry => entry.span.last < day))
  max(entry.span.first, day)
}

// Returns how many days in the span have a value.
pub fn Timeline.days_in(self, span: Span) -> Int {
  claim result == range_list(span.first, span.last + 1).count(day => @covers(day))

  proof entries_add_up(self, @during(span), span.first, span.last)
  @during(span)
    .sum(entry => min(entry.span.last, span.last) - max(entry.span.first, span.first) + 1)
}

// Cuts the whole span into pieces, in order: one for each entry, and one with none for each gap.
pub fn Timeline.pieces<T: Plain + Equal>(self, span: Span) -> List<Entry<T?>> {
  claim are_tiles(result, span.first, span.last + 1)
  claim every piece in result, day in piece.span.first..=piece.span.last {
    span.has(day) and @at(day) == piece.value
  }

  var pieces = List<Entry<T?>>(), next: Int = span.first
  entries = @during(span)
  for at, entry in entries {
    invariant next
      == if at == 0 { span.first } else { min(entries[at - 1].span.last, span.last) + 1 }
    invariant are_tiles(pieces, span.first, next)
    invariant every piece in pieces, day in piece.span.first..=piece.span.last {
      span.has(day) and @at(day) == piece.value
    }

    shared = entry.span.overlap(span) else panic("the entry has a day in the span")
    if Span.of(next, shared.first - 1) is some(gap) {
      pieces.push(Entry { span: gap, value: none })
    }

    pieces.push(Entry { span: shared, value: entry.value })
    next = shared.last + 1
  }

  if Span.of(next, span.last) is some(gap) { pieces.push(Entry { span: gap, value: none }) }
  pieces
}

// Returns the first day in the span that has no value.
pub fn Timeline.first_gap(self, span: Span) -> Day? {
  claim if result is none {
    every day in span.first..=span.last {
      any entry in @entries { entry.span.has(day) }
    }
  }

  claim if result is some(day) {
    span.has(day) and every entry in @entries { not entry.span.has(day) }
  }

  var next: Int = span.first
  entries = @during(span)
  for at, entry in entries {
    invariant next == if at == 0 { span.first } else { entries[at - 1].span.last + 1 }
    invariant next >= span.first and every day in span.first..next {
      any own in @entries { own.span.has(day) }
    }

    if entry.span.first > next { break }
    next = entry.span.last + 1
  }

  if next <= span.last { next } else { none }
}
