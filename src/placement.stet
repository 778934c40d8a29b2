// Sets what people should have held beside what they really held.

part specs/placement

import ./bidding { Job, Worker }
import ./days { Span, Timeline }
import ./depot { Depot, Member }

// For each job, none is the spare board or extended leave.
pub data Placement { rightful: Job?, actual: Job?, is_on_extended_leave: Bool }

pub fn Placement.is_wrong(self) -> Bool { @rightful != @actual }

// Covers each day of the replay on which the worker was at the depot.
pub fn compare(member: Member, career: Timeline<Job>, replayed: Span) -> Timeline<Placement> {
  claim are_compared(result, member, career, replayed.first, replayed.last + 1)

  var placements = Timeline<Placement>.new()
  present = replayed.overlap(member.employed) else return placements
  spec var next: Int = present.first
  leave_pieces = member.extended_leave.pieces(present)
  for outer, leave in leave_pieces {
    invariant next == if outer == 0 { present.first } else { leave_pieces[outer - 1].span.last + 1 }
    invariant are_compared(placements, member, career, replayed.first, next)

    rightful_pieces = career.pieces(leave.span)
    for middle, rightful in rightful_pieces {
      invariant next
        == if middle == 0 { leave.span.first } else { rightful_pieces[middle - 1].span.last + 1 }
      invariant are_compared(placements, member, career, replayed.first, next)

      actual_pieces = member.held.pieces(rightful.span)
      for inner, actual in actual_pieces {
        invariant next
          == if inner == 0 { rightful.span.first } else { actual_pieces[inner - 1].span.last + 1 }
        invariant are_compared(placements, member, career, replayed.first, next)

        spec next = actual.span.last + 1
        placements.extend(actual.span, Placement {
          rightful: rightful.value,
          actual: actual.value,
          is_on_extended_leave: leave.value is not none,
        })
      }
    }
  }

  placements
}

pub data Move { worker: Worker, from: Job?, to: Job? }

// Returns the moves that put everyone in their rightful place today, in seniority order. They have
// to be made together, since two people may need to swap.
pub fn moves_today(depot: Depot, careers: [Timeline<Job>]) -> List<Move> {
  require careers.size == depot.crew.size
  claim are_todays_moves(result, depot, careers)

  var moves = List<Move>()
  for worker, member in depot.crew {
    from = member.held.at(depot.replayed.last)
    to = careers[worker].at(depot.replayed.last)
    if from != to { moves.push(Move { worker, from, to }) }
  }

  moves
}
