import ./records { Records }
import ./samples { held, jan, qualified, round, sample, worker }

// Shows each worker's jobs with their days in January, as in "ann A1-9 B10-30, bo".
fn history(given: Records) -> Text {
  checked = Depot(given)
  eve = jan(0).day_number()
  var lines = List<Text>()
  for at, career in replay(checked) {
    var line = copy checked.crew[at].id
    for entry in career.entries {
      line += " {checked.assignments[entry.value].id}{entry.span.first - eve}-{entry.span.last - eve}"
    }

    lines.push(line)
  }

  lines.join(", ")
}

test "each round starts from the replay's own last result" {
  given = sample(
    [worker("ann"), worker("bo")],
    [round(1, ["ann A", "bo A B"]), round(10, ["ann C", "bo A"])],
  )
  expect history(given) == "ann A1-9 C10-30, bo B1-9 A10-30"
}

test "someone who doesn't bid, or whose bid fails, keeps their job" {
  given = sample([worker("ann", "A"), worker("bo", "B")], [round(1, ["bo A"]), round(10)])
  expect history(given) == "ann A1-30, bo B1-30"
}

test "a general round posts every job" {
  var given = sample([worker("ann", "A"), worker("bo", "B")], [round(1, ["ann B", "bo B A"])])
  expect history(given) == "ann A1-30, bo B1-30"
  given.rounds[0].is_general = true
  expect history(given) == "ann B1-30, bo A1-30"
}

test "a bid needs every route's qualification on the day of the round" {
  var given = sample([worker("ann"), worker("bo")], [round(5, ["ann A B", "bo A"])])
  given.assignments[0].routes.push("hill")
  given.workers[0].qualifications.push(qualified("hill", 6))
  given.workers[1].qualifications.push(qualified("hill", 5))
  expect history(given) == "ann B5-30, bo A5-30"
}

test "an abolished job ends on its last day, and its holder may bump in the next round" {
  var given =
    sample([worker("ann", "A"), worker("bo", "B")], [round(1), round(10, ["ann A B", "bo B C"])])
  last = each(6, 9)
  given.assignments[0].last_day = jan(last)
  expect history(given) == "ann A1-{last} B10-30, bo B1-9 C10-30"
}

test "a job ends when a qualification lapses, unless it's renewed with no gap" {
  var given = sample([worker("ann", "A")], [round(1), round(20)])
  given.workers[0].qualifications = [qualified("main", -10, 5), qualified("main", 6)]
  expect history(given) == "ann A1-30"
  given.workers[0].qualifications[1] = qualified("main", 7)
  expect history(given) == "ann A1-5 A20-30"
}

test "someone who really held a job without its qualification loses it in the first round" {
  var given = sample([worker("ann", "A"), worker("bo", "B")], [round(1, ["ann A B"])])
  given.assignments[0].routes = ["hill"]
  given.workers[0].qualifications.push(qualified("hill", 31))
  expect history(given) == "ann B1-30, bo"
}

test "a qualification for a route that no job needs qualifies for nothing" {
  var given = sample([worker("ann", "A")], [round(1, ["ann A B"])])
  given.workers[0].qualifications = [qualified("hill", -1000), qualified("main", 31)]
  expect history(given) == "ann"
}

test "a leaver's job is vacant in the next round, and their bids don't count" {
  leaver = records.Worker { ..worker("ann", "A"), last_day: jan(4) }
  given = sample([leaver, worker("bo")], [round(1), round(10, ["ann A", "bo A"])])
  expect history(given) == "ann A1-4, bo A10-30"
}

test "an earlier bid is used only by someone who is displaced and files none" {
  var given = sample(
    [worker("ann"), worker("bo"), worker("cy")],
    [round(1, ["bo A B", "cy A B"]), round(10, ["ann A"])],
  )
  expect history(given) == "ann, bo A1-30, cy B1-30"
  given.rounds[1].posted = ["A"]
  given.workers[1].held = [held("A", 1, 9)]
  expect history(given) == "ann A10-30, bo A1-9 B10-30, cy B1-9"

  // Here A falls vacant, but cy's old bid for it has lapsed.
  given.rounds[1] = round(10, ["bo C"])
  expect history(given) == "ann, bo A1-9 C10-30, cy B1-30"
}

test "the right to bump lasts for one round" {
  ann = records.Worker { ..worker("ann"), starts_displaced: true }
  crew = [ann, worker("bo", "A")]
  expect history(sample(copy crew, [round(1, ["ann A"])])) == "ann A1-30, bo"
  expect history(sample(copy crew, [round(1), round(10, ["ann A"])])) == "ann, bo A1-30"
}

test "someone who held a job on the eve of the first round doesn't start displaced" {
  ann = records.Worker { ..worker("ann", "B"), starts_displaced: true }
  expect history(sample([ann, worker("bo", "A")], [round(1, ["ann A"])])) == "ann B1-30, bo A1-30"
}
