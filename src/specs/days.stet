// What it means for a coverage or a timeline to have a day.

part of days

pub spec fn Coverage.has(self, day: Int) -> Bool {
  any span in @spans { span.first <= day <= span.last }
}

pub spec fn Timeline.has<T: Plain + Equal>(self, day: Int, value: T) -> Bool {
  any entry in @entries {
    entry.span.first <= day <= entry.span.last and entry.value == value
  }
}

pub spec fn Timeline.covers(self, day: Int) -> Bool {
  any entry in @entries { entry.span.first <= day <= entry.span.last }
}

// The pieces are in order, and have each day from `first` up to but not including `end` just once.
pub spec fn are_tiles<T: Plain>(pieces: [Entry<T>], first: Int, end: Int) -> Bool {
  if pieces.size == 0 { return first == end }
  pieces[0].span.first == first
    and pieces[pieces.size - 1].span.last + 1 == end
    and every at in 1..pieces.size { pieces[at].span.first == pieces[at - 1].span.last + 1 }
}
