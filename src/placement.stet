// Sets what people should have held beside what they really held.

import ./bidding { Job, Worker }
import ./days { Span, Timeline }
import ./depot { Depot, Member }

// For each of these, none is the spare board.
pub data Placement { rightful: Job?, actual: Job? }

pub fn Placement.is_wrong(self) -> Bool { @rightful != @actual }

// Covers each day of the replay on which the worker was at the depot.
pub fn compare(member: Member, career: Timeline<Job>, replayed: Span) -> Timeline<Placement> {
  var placements = Timeline<Placement>.new()
  present = replayed.overlap(member.employed) else return placements
  for rightful in career.pieces(present) {
    for actual in member.held.pieces(rightful.span) {
      placements.extend(actual.span, Placement { rightful: rightful.value, actual: actual.value })
    }
  }

  placements
}

pub data Move { worker: Worker, from: Job?, to: Job? }

// Returns the moves that put everyone in their rightful place today, in seniority order. They have
// to be made together, since two people may need to swap.
pub fn moves_today(depot: Depot, careers: [Timeline<Job>]) -> List<Move> {
  require careers.size == depot.crew.size
  spec today = depot.replayed.last

  // Each move takes someone from where they are to where they should be, and nobody moves twice.
  claim every move in result {
    move.worker < careers.size
      and move.from == depot.crew[move.worker].held.at(today)
      and move.to == careers[move.worker].at(today)
      and move.from != move.to
  }

  claim every a in 0..result.size, b in a + 1..result.size { result[a].worker < result[b].worker }

  // Anyone who doesn't move is in the right place already.
  claim every worker in 0..careers.size {
    result.any(move => move.worker == worker)
      or depot.crew[worker].held.at(today) == careers[worker].at(today)
  }

  var moves = List<Move>()
  for worker, member in depot.crew {
    from = member.held.at(depot.replayed.last)
    to = careers[worker].at(depot.replayed.last)
    if from != to { moves.push(Move { worker, from, to }) }
  }

  moves
}
