// What it means for the placements and today's moves to be right.

part of placement

// The placements cover just the days from `first` up to but not including `end` on which the worker
// was at the depot, and say what the career, the real holdings and the leave have on each.
pub spec fn are_compared(
  placements: Timeline<Placement>,
  member: Member,
  career: Timeline<Job>,
  first: Int,
  end: Int,
) -> Bool {
  every day: Int, placed: Placement {
    placements.has(day, placed)
      == (first <= day < end
        and member.employed.has(day)
        and placed.rightful == career.at(day)
        and placed.actual == member.held.at(day)
        and placed.is_on_extended_leave == member.extended_leave.covers(day))
  }
}

// Each move takes someone from where they are to where they should be, and nobody moves twice.
// Anyone who doesn't move is in the right place already.
pub spec fn are_todays_moves(moves: [Move], depot: Depot, careers: [Timeline<Job>]) -> Bool {
  today = depot.replayed.last
  careers.size == depot.crew.size
    and (every move in moves {
      move.worker < careers.size
        and move.from == depot.crew[move.worker].held.at(today)
        and move.to == careers[move.worker].at(today)
        and move.from != move.to
    })
    and (every a in 0..moves.size, b in a + 1..moves.size { moves[a].worker < moves[b].worker })
    and every worker in 0..careers.size {
      moves.any(move => move.worker == worker)
        or depot.crew[worker].held.at(today) == careers[worker].at(today)
    }
}
