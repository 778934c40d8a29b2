// A worker passes through a job if they take it from its holder, and end the round with a better
// one. These check that it costs nobody anything, unless the bump was needed.

import random { Rng }
import ./model
import ../rebid
import ./outcomes { awards, is_nobody_misplaced }
import ./records { Assignment, Records }
import ./samples { held, jan, period, round, sample, worker }

const jobs: List<Text> = ["A", "B", "C", "D", "E", "F", "G", "H"]

// Builds a depot with one round, on the 1st. The most senior worker comes first, and "bo B: C D"
// holds B and bids for C and D. In place of a job, they can be spare or displaced.
fn one_round(crew: [Str], take posted: List<Text> = []) -> Records {
  var given = sample([], [records.Round { date: jan(1), posted }])
  given.assignments = jobs.map(id => Assignment { id, routes: ["main"] })
  for line in crew {
    (start, bid) = line.cut(':')
    [id, seat] = start.words().list() else panic("a line begins with a name and a seat")
    holds = if seat is "spare" | "displaced" { none } else { some(seat) }
    given.workers.push(records.Worker {
      ..worker(id, holds),
      starts_displaced: seat == "displaced",
    })

    if bid is some(ranked) {
      given.rounds[0].bids[id] = ranked.words().map(job => Text(job))
    }
  }

  given
}

fn second_choice_is_posted() -> Records {
  one_round(["ann spare: A B", "al A: D", "bo B: C", "cy C"], ["B"])
}

test "someone whose job was only passed through keeps it, and bumps nobody" {
  expect awards(second_choice_is_posted()) == "ann A, al D, bo B, cy C"
}

test "if that's what they really held, nobody is misplaced, moved or paid" {
  var given = second_choice_is_posted()
  given.workers[0].held = [held("A", 1)]
  given.workers[1].held = [held("A", -10, 0), held("D", 1)]
  given.paid_through = jan(20)
  given.spare_board_earnings = [period(1, 20, 500)]
  for edit assignment in given.assignments { assignment.earnings = [period(1, 20, 1000)] }
  for edit each_worker in given.workers { each_worker.pay = [period(1, 20, 900)] }

  found = rebid.correct(given)
  expect is_nobody_misplaced(given)
  expect found.moves.is_empty() and found.total_back_pay == 0
}

test "an unposted job that was passed through doesn't go to someone with no right to it" {
  given = one_round(["al A: B", "ann displaced: A C", "sam spare: C", "bo B: D", "cy C"])
  expect awards(given) == "al B, ann A, sam -, bo D, cy C"
}

test "a bump stands if the senior keeps the job" {
  given = one_round(["ann spare: A B", "al A", "bo B: C", "cy C"], ["B"])
  expect awards(given) == "ann B, al A, bo C, cy -"
}

test "a bump stands if the senior wouldn't get their better job without it" {
  given = one_round(["al A: B", "ann B: A C", "cy C: D", "di D"], ["C"])
  expect awards(given) == "al B, ann A, cy D, di -"
}

test "several workers can have their choices cut short in one round" {
  given = one_round(
    [
      "ann spare: A B", "eve spare: E F", "al A: D", "ed E: H", "bo B: C", "flo F: G", "cy C",
      "gus G",
    ],
    ["B", "F"],
  )
  expect awards(given) == "ann A, eve E, al D, ed H, bo B, flo F, cy C, gus G"
}

test "a bump stands if someone whose choices were already cut short needs it" {
  given = one_round(
    ["ann C: B E A", "bo A: C E B", "cy displaced: A B", "di B: C A", "ed E: A D"],
    ["A", "C"],
  )
  expect awards(given) == "ann B, bo C, cy A, di -, ed D"
}

test "someone who was cut short needs only the job that they were cut at" {
  // Ann is cut at B, and then gets C only because Bo passes through it.
  given = one_round(["ann A: C B D", "bo displaced: A C", "cy B: E", "di C", "ed D"], ["D"])
  expect awards(given) == "ann B, bo A, cy E, di C, ed D"
}

test "a worker doesn't go back to their own job once it's cut off and taken" {
  // Ann takes B, and moves on. If Cy took it back, Di wouldn't make room for Bo, nor Bo for Cy.
  given = one_round(["ann spare: D A B", "bo A: C E", "cy B: E D", "di C: B", "ed D"], ["B"])
  expect awards(given) == "ann A, bo C, cy E, di B, ed D"
}

test "the most senior worker who passes through is tried first" {
  // Cy passes through D only because Ann passes through A.
  given = one_round(["ann spare: C A", "bo A: B", "cy B: A D", "di C: E", "ed D"], ["A"])
  expect awards(given) == "ann C, bo A, cy B, di E, ed D"
}

test "a senior who passes through only after a junior's cut is tried too" {
  crew = ["ann spare: C B", "bo A: D E", "cy B: A C", "di C: B", "ed D: F", "flo E"]
  expect awards(one_round(crew, ["B", "E"])) == "ann C, bo D, cy A, di B, ed F, flo E"
}

test "a bump that was needed when it was tried stands, whatever is cut later" {
  // Ann needs to take A until Cy is cut short. After that she'd get C without it, and Di keep B.
  crew = ["ann spare: D C A", "bo A: B E", "cy displaced: A D", "di B", "ed C: F", "flo D"]
  expect awards(one_round(crew, ["A"])) == "ann C, bo B, cy A, di -, ed F, flo D"
}

test "an earlier bid is cut short too, but only for that round" {
  // Ann gets H on the 1st. It's abolished before the 10th, and so is A before the 20th.
  var given = one_round(["al A", "ann spare: A B H", "bo B", "cy C", "ed E"])
  given.rounds += [round(10, ["al E", "bo C", "ed D"]), round(20)]
  given.assignments[7].last_day = jan(9)
  given.assignments[0].last_day = jan(19)
  expect awards(given, 1) == "al A, ann H, bo B, cy C, ed E"
  expect awards(given, 10) == "al E, ann A, bo B, cy C, ed D"
  expect awards(given, 20) == "al E, ann B, bo C, cy -, ed D"
}

// Seven workers, of whom most hold a job, each bid for up to `longest_bid` jobs.
fn crowded_round(edit rng: Rng, longest_bid: Int) -> Records {
  var free = copy jobs
  rng.shuffle(edit free)
  crew = List.filled_by(7, rank => {
    seat = match rng.below(8) {
      0 => "spare"
      1 => "displaced"
      else => free[rank]
    }

    bid = List.filled_by(1 + rng.below(longest_bid), _ => jobs[rng.below(jobs.size)])
    "w{rank} {seat}: {bid.join(" ")}"
  })

  one_round(crew.map(line => line[..]), jobs.filter(_ => rng.below(3) == 0))
}

// This needs no model. Everyone else has one choice, so nobody else can pass through a job.
test "if a senior gets their first choice anyway, their second costs nobody anything" (seed: u32) {
  var rng = random.new(seed)
  given = crowded_round(edit rng, 1)
  without = rebid.correct(given)
  for rank, senior in given.workers {
    first = (given.rounds[0].bids.get(senior.id) else panic("everyone bids"))[0]
    if without.workers[rank].history[0].should_have_held != first { continue }
    for second in given.workers[rank + 1..].flat_map(junior => junior.held) {
      if not senior.starts_displaced and not given.rounds[0].posted.has(second.assignment) {
        continue
      }

      var longer = copy given
      longer.rounds[0].bids[senior.id] = [first, second.assignment]
      found = rebid.correct(longer)
      if found.workers[rank] == without.workers[rank] { expect found == without }
    }
  }
}

test "crowded rounds agree with the model" (seed: u32) {
  var rng = random.new(seed)
  for _ in 0..10 {
    var given = crowded_round(edit rng, 4)

    // In a second round, whoever files no bid falls back on their first.
    var second = records.Round { ..crowded_round(edit rng, 4).rounds[0], date: jan(2) }
    second.bids.retain((_, _) => rng.below(3) > 0)
    given.rounds.push(second)
    given.today = jan(2)
    for day, rightful in model.replay(given, given.workers, jan(1)) {
      expected = given.workers.map(one => "{one.id} {rightful.get(one.id) else "-"}")
      expect awards(given, day.day) == expected.join(", ")
    }
  }
}
