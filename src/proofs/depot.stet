// Why the records read as they should.

part of depot

spec fn are_positions(found: Map<Text, Size>, ids: [Text]) -> Bool {
  found.size == ids.size
    and (every position, id in ids { found.get(id) == position })
    and every id, position in found { position < ids.size and ids[position] == id }
}

proof fn holdings_are_kept(
  held: Timeline<Job>,
  entries: [Entry<Job>],
  given: [records.Holding],
  employed: Span,
  assignments: [Assignment],
) {
  require is_permutation(held.entries, entries), entries.size == given.size
  require are_unique(assignments.map(assignment => assignment.id))
  require every at, entry in entries {
    entry.value < assignments.size
      and assignments[entry.value].id == given[at].assignment
      and every day: Day {
        entry.span.has(day)
          == (employed.has(day)
            and assignments[entry.value].running.has(day)
            and is_within(day, given[at].first_day, given[at].last_day))
      }
  }

  claim has_holdings(held, given, employed, assignments)
}
