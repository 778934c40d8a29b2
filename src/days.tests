// Generated spans fall within a few days of each other, so that they often touch and overlap.
type Small = Int where 0 <= it <= 12
data Run { first: Small, extra_days: Small }

fn Run.span(self) -> Span { span(@first, @first + @extra_days / 3) }

fn span(first: Day, last: Day) -> Span { Span { first, last } }

test "the open ends are the first and last dates" {
  expect "{time.Date.from_day_number(earliest)}" == "0000-01-01"
  expect "{time.Date.from_day_number(latest)}" == "9999-12-31"
}

test "coverage runs on through spans that touch or overlap, and stops at a gap" {
  coverage = Coverage([span(11, 20), span(22, latest), span(1, 10), span(3, 4)])
  expect coverage.through(0) is none
  expect coverage.through(2) == 20
  expect coverage.through(21) is none
  expect coverage.through(22) == latest
}

test "a timeline refuses two values for one day" {
  entries = [Entry { span: span(5, 9), value: 1 }, Entry { span: span(1, 5), value: 2 }]
  expect Timeline<Int>.of(entries) fails Clash { date: time.Date.from_day_number(5) }
}

test "extending a timeline joins only the same value on the next day" {
  var timeline = Timeline<Int>.new()
  for (first, last, value) in [(1, 2, 7), (3, 4, 7), (5, 5, 8), (7, 7, 8)] {
    timeline.extend(span(first, last), value)
  }

  expect timeline.entries.map(entry => entry.span) == [span(1, 4), span(5, 5), span(7, 7)]
}

test "a timeline agrees with a search of its entries on each day" (runs: List<Run>, asked: Run) {
  var entries = List<Entry<Int>>()
  for value, run in runs {
    if entries.all(entry => entry.span.overlap(run.span()) is none) {
      entries.push(Entry { span: run.span(), value })
    }
  }

  timeline = Timeline<Int>.of(entries)
  var expected = List<(Int, Int?)>(), found = List<(Int, Int?)>()
  for day in asked.span().first..=asked.span().last {
    value = entries.first_where(entry => entry.span.has(day))?.value
    expect timeline.at(day) == value
    expected.push((day, value))
  }

  for piece in timeline.pieces(asked.span()) {
    for day in piece.span.first..=piece.span.last { found.push((day, piece.value)) }
  }

  expect found == expected
  expect timeline.first_gap(asked.span()) == expected.first_where(pair => pair.1 is none)?.0
  expect timeline.days_in(asked.span()) == expected.count(pair => pair.1 is not none)
  first = asked.span().first
  expect timeline.next_day(first) == List
    .filled_by(20, later => first + later)
    .first_where(day => entries.any(entry => entry.span.has(day)))
}
