// Why the sizes of a timeline's entries add up to a count of days.

part of days

// If some entries have all the days from `first` to `last` that have a value, their sizes add up.
proof fn entries_add_up<T: Plain>(
  timeline: Timeline<T>,
  entries: [Entry<T>],
  first: Int,
  last: Int,
) {
  require every a in 0..entries.size, b in a + 1..entries.size {
    entries[a].span.last < entries[b].span.first
  }

  require every entry in entries { max(entry.span.first, first) <= min(entry.span.last, last) }
  require every day in first..=last {
    timeline.covers(day) == any entry in entries { entry.span.first <= day <= entry.span.last }
  }

  claim entries.sum(entry => min(entry.span.last, last) - max(entry.span.first, first) + 1)
    == range_list(first, last + 1).count(day => timeline.covers(day))

  if entries.last() is some(entry) {
    from = max(entry.span.first, first)
    end = min(entry.span.last, last) + 1
    entries_add_up(timeline, entries[..entries.size - 1], first, from - 1)
    prove range_list(from, end).count(day => timeline.covers(day)) == end - from
    prove range_list(end, last + 1).count(day => timeline.covers(day)) == 0
  }
}
