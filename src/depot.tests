import ./samples { extended_leave, held, jan, leave, period, qualified, round, sample, worker }

// Returns the message for a sound depot's records after they've been changed.
fn refusal(change: fn(edit Records)) -> Text {
  var given = sample([worker("ann", "A"), worker("bo", "B")], [round(1, ["ann C"])])
  change(edit given)
  _ = Depot(given) catch e { return "{e}" }
  "accepted"
}

test "workers are put in seniority order, and a tie keeps the list's order" {
  early = worker("cy", hired: -2000)
  depot = Depot(sample([worker("bo"), worker("ann"), early], [round(1)]))
  expect depot.crew.map(member => member.id) == ["cy", "bo", "ann"]
}

test "rounds are put in date order" {
  depot = Depot(sample([], [round(9), round(30), round(2)]))
  expect depot.rounds.map(each_round => Date.from_day_number(each_round.day))
    == [jan(2), jan(9), jan(30)]
  expect depot.replayed == Span { first: jan(2).day_number(), last: jan(30).day_number() }
}

test "an id has to name exactly one thing" {
  expect refusal(r => r.workers.push(worker("bo"))) == "worker bo: it's listed twice"
  expect refusal(r => r.assignments[2].id = "A") == "assignment A: it's listed twice"
  expect refusal(r => r.workers.push(worker("cy", "Z"))) == "worker cy: there's no assignment Z"
  expect refusal(r => r.rounds = [round(1, ["cy A"])])
    == "the round of 2026-01-01: there's no worker cy"
  expect refusal(r => r.rounds = [round(1, ["bo Z"])])
    == "the round of 2026-01-01: there's no assignment Z"
  expect refusal(r => r.rounds[0].posted = ["Z"])
    == "the round of 2026-01-01: there's no assignment Z"
}

test "a route has to be listed exactly, if any are" {
  expect refusal(r => r.routes = ["main", "unused", "main"]) == "accepted"
  expect refusal(r => r.routes = [each("Main", "main ", "")])
    .starts_with(`worker ann: the route "main" is unknown`)
  expect refusal(r => r.assignments[2].routes.push("valley"))
    .starts_with(`assignment C: the route "valley" is unknown`)
}

test "if none are listed, a job has to need a route and someone has to qualify, on any dates" {
  (is_needed, is_qualified, expected) = each(
    (true, true, "accepted"),
    (true, false, `assignment C: the route "hill" is unknown`),
    (false, true, `worker bo: the route "hill" is unknown`),
  )

  expect refusal(r => {
    r.routes.clear()
    r.assignments[2].first_day = jan(500)
    if is_needed { r.assignments[2].routes.push("hill") }
    if is_qualified {
      r.workers[1].qualifications.push(qualified("hill", -500, -400))
    }
  }).starts_with(expected)
}

test "a holder needs a qualification for each route, even of a job long before the replay" {
  (lines, expected): (List<records.Qualification>, Str) = each(
    ([], `worker bo: held C, but has no qualification for its route "hill"`),
    ([qualified("hill", -900, -800)], "accepted"),
    ([qualified("hill", 900)], "accepted"),
  )

  expect refusal(r => {
    r.assignments[2].routes.push("hill")
    r.workers[0].qualifications.push(qualified("hill", 1))
    r.workers[1].qualifications += lines
    r.workers[1].held.push(held("C", -500, -400))
  }) == expected
}

test "there has to be a round, and each has its own day in the past" {
  expect refusal(r => r.rounds = []) == "the records: there's no round to replay"
  expect refusal(r => r.rounds.push(round(1))) == "the round of 2026-01-01: it's listed twice"
  expect refusal(r => r.rounds.push(round(31))) == "the round of 2026-01-31: it's after today"
}

test "dates have to run forward" {
  expect refusal(r => r.workers[0].qualifications.push(qualified("main", 5, 4)))
    == "worker ann: the dates 2026-01-05 to 2026-01-04 run backward"
}

test "the real holdings have to be possible" {
  expect refusal(r => r.workers[0].held.push(held("C", 5)))
    == "worker ann: held two assignments on 2026-01-05"
  expect refusal(r => r.workers[1].held = [held("A", 7)])
    == "assignment A: had two holders on 2026-01-07"

  out_of_service = "worker ann: held A while it wasn't running, or they weren't at the depot"
  expect refusal(r => r.assignments[0].first_day = jan(1)) == out_of_service
  expect refusal(r => {
    r.workers[0].last_day = jan(5)
    r.workers[0].held = [held("A", 1, 6)]
  }) == out_of_service
}

test "a holding with no last day ends when the worker leaves" {
  expect refusal(r => {
    r.workers[0].last_day = jan(6)
    r.workers[1].held = [held("A", 7)]
  }) == "accepted"
}

test "periods can't overlap, and pay has to be for closed ones" {
  twice = [period(-5, 0, 10), period(0, 0, 10)]
  expect refusal(r => r.workers[0].pay = twice) == "worker ann: two periods include 2025-12-31"
  expect refusal(r => r.assignments[0].earnings = twice)
    == "assignment A: two periods include 2025-12-31"
  expect refusal(r => r.spare_board_earnings = twice)
    == "the spare board: two periods include 2025-12-31"
  expect refusal(r => r.workers[0].pay = [period(0, 1, 10)])
    == "worker ann: a pay period ends on 2026-01-01, which is after paid_through"
  expect refusal(r => r.paid_through = jan(31)) == "the records: paid_through is after today"
}

test "leave has to make sense, even if it's for days away from the depot" {
  (taken, expected): (List<records.Leave>, Str) = each(
    ([leave(8, 8, 100), extended_leave(9), leave(5, 7)], "accepted"),
    ([leave(7, 5)], "worker cy: the dates 2026-01-07 to 2026-01-05 run backward"),
    ([leave(7, 9), leave(5, 7)], "worker cy: two entries of leave include 2026-01-07"),
    ([extended_leave(9, 9), leave(5)], "worker cy: two entries of leave include 2026-01-09"),
    (
      [records.Leave { ..extended_leave(5), percent_paid: 1 }],
      "worker cy: the leave from 2026-01-05 is extended, so it can't be paid",
    ),
  )

  cy = records.Worker { ..worker("cy"), last_day: each(jan(1), jan(30)), leave: taken }
  expect refusal(r => r.workers.push(cy)) == expected
}

test "a real holding can't include a day of extended leave" {
  (holding, clash) = each(
    (held("A", 1, 5), jan(5)),
    (held("A", 6, 6), jan(6)),
    (held("A", 9), jan(9)),
    (held("A", 1), jan(5)),
  )

  expect refusal(r => {
    r.workers[0].held = [holding]
    r.workers[0].leave = [extended_leave(5, 9)]
  }) == "worker ann: held an assignment on {clash}, while on extended leave"
}

test "a holding with no last day runs into extended leave, unless something ends it first" {
  ann = records.Worker { ..worker("ann", "A"), leave: [extended_leave(31)] }
  expect refusal(r => r.workers[0] = ann)
    == "worker ann: held an assignment on 2026-01-31, while on extended leave"
  expect refusal(r => r.workers[0] = records.Worker { ..ann, last_day: jan(30) }) == "accepted"
  expect refusal(r => {
    r.workers[0] = ann
    r.assignments[0].last_day = jan(30)
  }) == "accepted"
}

test "a real holding can touch extended leave, and run through ordinary leave" {
  expect refusal(r => {
    r.workers[0].held = [held("A", 1, 4), held("A", 10)]
    r.workers[0].leave = [extended_leave(5, 9), leave(12)]
  }) == "accepted"
}
