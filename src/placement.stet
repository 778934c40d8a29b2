// Sets what people should have held beside what they really held.

import ./bidding { Job, Worker }
import ./days { Span, Timeline }
import ./depot { Depot, Member }

// For each job, none is the spare board or extended leave.
pub data Placement { rightful: Job?, actual: Job?, is_on_extended_leave: Bool }

pub fn Placement.is_wrong(self) -> Bool { @rightful != @actual }

// The placements cover just the days from `first` up to but not including `end` on which the worker
// was at the depot, and say what the career, the real holdings and the leave have on each.
pub spec fn are_compared(
  placements: Timeline<Placement>,
  member: Member,
  career: Timeline<Job>,
  first: Int,
  end: Int,
) -> Bool {
  every day: Int, placed: Placement {
    placements.has(day, placed)
      == (first <= day < end
        and member.employed.has(day)
        and placed.rightful == career.at(day)
        and placed.actual == member.held.at(day)
        and placed.is_on_extended_leave == member.extended_leave.covers(day))
  }
}

// Covers each day of the replay on which the worker was at the depot.
pub fn compare(member: Member, career: Timeline<Job>, replayed: Span) -> Timeline<Placement> {
  claim are_compared(result, member, career, replayed.first, replayed.last + 1)

  var placements = Timeline<Placement>.new()
  present = replayed.overlap(member.employed) else return placements
  spec var next: Int = present.first
  leave_pieces = member.extended_leave.pieces(present)
  for outer, leave in leave_pieces {
    invariant next == if outer == 0 { present.first } else { leave_pieces[outer - 1].span.last + 1 }
    invariant are_compared(placements, member, career, replayed.first, next)

    rightful_pieces = career.pieces(leave.span)
    for middle, rightful in rightful_pieces {
      invariant next
        == if middle == 0 { leave.span.first } else { rightful_pieces[middle - 1].span.last + 1 }
      invariant are_compared(placements, member, career, replayed.first, next)

      actual_pieces = member.held.pieces(rightful.span)
      for inner, actual in actual_pieces {
        invariant next
          == if inner == 0 { rightful.span.first } else { actual_pieces[inner - 1].span.last + 1 }
        invariant are_compared(placements, member, career, replayed.first, next)

        spec next = actual.span.last + 1
        placements.extend(actual.span, Placement {
          rightful: rightful.value,
          actual: actual.value,
          is_on_extended_leave: leave.value is not none,
        })
      }
    }
  }

  placements
}

pub data Move { worker: Worker, from: Job?, to: Job? }

// Each move takes someone from where they are to where they should be, and nobody moves twice.
// Anyone who doesn't move is in the right place already.
pub spec fn are_todays_moves(moves: [Move], depot: Depot, careers: [Timeline<Job>]) -> Bool {
  today = depot.replayed.last
  careers.size == depot.crew.size
    and (every move in moves {
      move.worker < careers.size
        and move.from == depot.crew[move.worker].held.at(today)
        and move.to == careers[move.worker].at(today)
        and move.from != move.to
    })
    and (every a in 0..moves.size, b in a + 1..moves.size { moves[a].worker < moves[b].worker })
    and every worker in 0..careers.size {
      moves.any(move => move.worker == worker)
        or depot.crew[worker].held.at(today) == careers[worker].at(today)
    }
}

// Returns the moves that put everyone in their rightful place today, in seniority order. They have
// to be made together, since two people may need to swap.
pub fn moves_today(depot: Depot, careers: [Timeline<Job>]) -> List<Move> {
  require careers.size == depot.crew.size
  claim are_todays_moves(result, depot, careers)

  var moves = List<Move>()
  for worker, member in depot.crew {
    from = member.held.at(depot.replayed.last)
    to = careers[worker].at(depot.replayed.last)
    if from != to { moves.push(Move { worker, from, to }) }
  }

  moves
}
