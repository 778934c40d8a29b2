// Runs one bidding round. It knows nothing of dates, names or qualifications: each worker comes
// with a ranked list of just the jobs that they may hold.

part specs/bidding, proofs/bidding

// A position on the seniority list, so a smaller number is more senior.
pub type Worker = Size

// A position in the depot's list of assignments.
pub type Job = Size

// Where one worker stands, before, during or after a round.
pub data Standing {
  choices: List<Job>,  // The best comes first.
  place: Size,  // The position in `choices` of the job held. Past the last one is the spare board.
  is_displaced: Bool,  // They've lost a job, and so may take a junior's.
} where place <= choices.size

// Returns the job held, or none for the spare board.
pub fn Standing.job(self) -> Job? { @choices.get(@place) }

// Adds choices below all the others, without giving the worker any of them.
fn Standing.fall_back(edit self, further: [Job]) {
  is_spare = @job() is none
  @choices.extend(further)
  if is_spare { @place = @choices.size }
}

// One line of a worker's choices.
data Bidder { worker: Worker, place: Size }

type Board {
  standings: List<Standing>,
  holders: List<Worker?>,
  bumps: List<Bidder> = [],  // The choices that were taken from a holder, the most senior's first.
}

// For each worker whose choices are cut short, the last place that counts.
type Cuts = Map<Worker, Size>

// Returns how many of the worker's choices count, out of the first `places`.
fn uncut(cuts: Cuts, worker: Worker, places: Size) -> Size {
  if cuts.get(worker) is some(last) and last < places { last + 1 } else { places }
}

// Returns where everyone stands after the round. Both lists of standings are in seniority order,
// and `is_posted` says for each job whether it's up for bid even if somebody holds it. `fallback`
// gives a worker's further choices. It's asked only about those who are displaced, who are few.
pub fn settle(
  before: [Standing],
  is_posted: [Bool],
  fallback: pure fn(Worker) -> List<Job>,
) -> List<Standing> {
  // Everyone ends with their whole list of choices, so the round is judged by that.
  claim is_settled(before, result, is_posted)
  claim every worker, now in result {
    if now.is_displaced {
      now.choices == before[worker].choices + fallback(worker)
    } else {
      now.choices == before[worker].choices
    }
  }

  claim terminates

  // A bump shouldn't cost anyone their job if the senior then moves on. So the round is run again
  // without that choice, unless the bump turns out to be what let someone move on.
  var cuts = Cuts(), is_tried = List.filled(before.size, false)
  var latest = take_turns(before, is_posted, fallback, cuts)
  while latest.next_to_try(is_tried) is some(worker) {
    invariant is_settled(before, latest.standings, is_posted)
    decreases is_tried.count(tried => not tried)

    is_tried[worker] = true
    var shorter = copy cuts
    shorter[worker] = latest.standings[worker].place
    trial = take_turns(before, is_posted, fallback, shorter)
    if trial.meets(shorter) {
      cuts = shorter
      latest = trial
    }
  }

  latest.standings
}

// Returns the most senior untried worker who passed through a job: they took it from its holder,
// and ended with a better one.
fn Board.next_to_try(self, is_tried: [Bool]) -> Worker? {
  @bumps.first_where(
    bump => @standings[bump.worker].place < bump.place and not is_tried[bump.worker]
  )?.worker
}

fn Board.meets(self, cuts: Cuts) -> Bool {
  claim result == are_met(cuts, @standings)

  cuts.all((worker, last) => @standings[worker].place <= last)
}

// Runs the round once. Nobody moves to a choice that's cut off, though they may start with one.
fn take_turns(
  before: [Standing],
  is_posted: [Bool],
  fallback: pure fn(Worker) -> List<Job>,
  cuts: Cuts,
) -> Board {
  claim if are_met(cuts, result.standings) { is_settled(before, result.standings, is_posted) }
  claim result.standings.size == before.size and every worker, now in result.standings {
    if now.is_displaced {
      now.choices == before[worker].choices + fallback(worker)
    } else {
      now.choices == before[worker].choices
    }
  }

  claim terminates

  var bidders = List.filled(is_posted.size, List<Bidder>())
  var board = Board { standings: copy before, holders: holders_by_job(before, is_posted.size) }
  spec incumbents = board.holders
  for turn in 0..before.size {
    // Between turns, the board is consistent, and fair to everyone who has had one.
    invariant are_holders(board.holders, board.standings)
    invariant board.follows_from(before, is_posted, turn)
    invariant board.is_fair(incumbents, is_posted, cuts, turn, none)
    invariant board.has_bumped(before, is_posted, cuts, turn)
    invariant bidders.size == is_posted.size
      and are_bidders(bidders, board.standings, cuts, turn, 0)
    invariant every worker in 0..turn {
      spec now = board.standings[worker]
      if now.is_displaced { now.choices == before[worker].choices + fallback(worker) }
    }

    if board.standings[turn].is_displaced { board.standings[turn].fall_back(fallback(turn)) }
    var vacancy = board.take_turn(turn, is_posted, cuts)
    list_bidder(turn, board.standings, cuts, edit bidders)

    // A job that's given up goes back to those who have had their turn, and whoever takes it gives
    // up another. Nobody who has had a turn ever moves down their list, so each chain ends.
    while vacancy is some(job) {
      invariant are_holders(board.holders, board.standings)
      invariant board.follows_from(before, is_posted, turn + 1)
      invariant board.is_fair(incumbents, is_posted, cuts, turn + 1, vacancy)
      invariant board.has_bumped(before, is_posted, cuts, turn + 1)
      invariant if vacancy is some(vacant) {
        vacant < board.holders.size and board.holders[vacant] is none
      }

      decreases board.standings.sum(standing => standing.place)
        + if vacancy is none { 0 } else { 1 }

      vacancy = board.offer(bidders[job])
    }
  }

  board
}

fn holders_by_job(standings: [Standing], job_count: Size) -> List<Worker?> {
  claim result.size == job_count and are_holders(result, standings)

  var holders: List<Worker?> = List.filled(job_count, none)
  for worker, standing in standings {
    job = standing.job() else continue
    if holders[job] is not none { panic("a round starts with one holder for each job") }
    holders[job] = worker
  }

  holders
}

// Files a worker under each job that they'd still move to. They're junior to everyone who is there
// already.
fn list_bidder(
  worker: Worker,
  standings: [Standing],
  cuts: Cuts,
  edit bidders: List<List<Bidder>>,
) {
  proved require are_bidders(bidders, standings, cuts, worker, 0)
  claim bidders.size == old bidders.size and are_bidders(bidders, standings, cuts, worker + 1, 0)

  standing = standings[worker]
  for place, job in standing.choices[..uncut(cuts, worker, standing.place)] {
    invariant bidders.size == old bidders.size
      and are_bidders(bidders, standings, cuts, worker, place)

    bidders[job].push(Bidder { worker, place })
  }
}

fn Board.may_take(self, worker: Worker, job: Job, is_posted: [Bool]) -> Bool {
  holder = @holders[job] else return true
  worker < holder and (is_posted[job] or @standings[worker].is_displaced)
}

// Moves a worker to the best job that they may take, if it beats their own, and returns the one
// that they gave up.
fn Board.take_turn(edit self, worker: Worker, is_posted: [Bool], cuts: Cuts) -> Job? {
  standing = @standings[worker]
  better = standing.choices[..uncut(cuts, worker, standing.place)]
  place = try better.find_where(job => @may_take(worker, job, is_posted))
  if @holders[better[place]] is some(junior) {
    @standings[junior].place = @standings[junior].choices.size
    @standings[junior].is_displaced = true
    @bumps.push(Bidder { worker, place })
  }

  @move(worker, place)
}

// Gives a vacant job to the first of its bidders who prefers it to their own, and returns the one
// that they gave up.
fn Board.offer(edit self, bidders: [Bidder]) -> Job? {
  taker = try bidders.first_where(bidder => bidder.place < @standings[bidder.worker].place)
  @move(taker.worker, taker.place)
}

// Returns the job that the worker gave up.
fn Board.move(edit self, worker: Worker, place: Size) -> Job? {
  given_up = @standings[worker].job()
  if given_up is some(job) { @holders[job] = none }
  @standings[worker].place = place
  @holders[@standings[worker].choices[place]] = worker
  given_up
}
