// What it means for a Depot to say just what its records say.

part of depot

// Compares two positions in the corrected list. Of two who share a date, the first listed is
// senior.
pub spec fn is_senior(listed: [records.Worker], a: Int, b: Int) -> Bool {
  0 <= a < listed.size
    and 0 <= b < listed.size
    and (listed[a].seniority_date < listed[b].seniority_date
      or (listed[a].seniority_date == listed[b].seniority_date and a < b))
}

// The ids name each listed worker once, with every senior ahead of their juniors.
pub spec fn are_in_seniority_order(ids: [Text], listed: [records.Worker]) -> Bool {
  opaque
  is_permutation(ids, listed.map(worker => worker.id))
    and every a in 0..ids.size, b in a + 1..ids.size {
      any i in 0..listed.size, j in 0..listed.size {
        listed[i].id == ids[a] and listed[j].id == ids[b] and is_senior(listed, i, j)
      }
    }
}

spec fn are_positions(found: Map<Text, Size>, ids: [Text]) -> Bool {
  found.size == ids.size
    and (every position, id in ids { found.get(id) == position })
    and every id, position in found { position < ids.size and ids[position] == id }
}

spec fn is_period(entry: Entry<Amount>, period: records.Period) -> Bool {
  entry.span.first == period.first_day.day_number()
    and entry.span.last == period.last_day.day_number()
    and entry.value == period.amount
}

pub spec fn has_periods(amounts: Timeline<Amount>, periods: [records.Period]) -> Bool {
  (every entry in amounts.entries {
    any period in periods { is_period(entry, period) }
  })
    and every period in periods {
      any entry in amounts.entries { is_period(entry, period) }
    }
}
