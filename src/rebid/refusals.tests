// Records that are refused exit with 1, say why and print no report.

import json
import rebid { Records }
import server/scenarios { CommandResult, run_command }
import ../example_depot { ada, cruz, dee, example, express, freight }
import ../samples { leave, qualified }
import ./main { example_report, with_field, with_tool }

fn is_refused(input: Str, message: Str) -> Bool {
  ran = run_command("", input: input)
  ran.exit_code == 1 and ran.stdout == "" and ran.stderr.contains(message)
}

fn refusal(message: Str) -> CommandResult {
  CommandResult { exit_code: 1, stderr: "rebid: {message}\n" }
}

fn unknown_route(subject: Str, route: Str) -> CommandResult {
  advice = "If it's real, list it and every other route in `routes`"
  refusal("{subject}: the route \"{route}\" is unknown. {advice}")
}

test "a field that can't be right is refused" with scenarios {
  (path, written, message) = each(
    ("rounds.0.bids", `{"Bem": ["Express"]}`, "the round of 2026-01-05: there's no worker Bem"),
    ("rounds.0.bids", `{"Ada": ["Express"], "Ada": ["Express"]}`, "appears twice"),
    ("rounds.0.post", `["Express"]`, "Did you mean posted?"),
    ("workers.0.pay.0.amount", "-1", "can't be negative"),
    ("workers.0.pay.0.amount", "1.005", "at most 2 digits"),
    ("today", `"2026-02-30"`, "must be a date"),
  )

  with_tool(() => {
    expect is_refused(with_field(example(), path, written), message)
  })
}

// Routes and qualifications

// Spells the coast with a capital in Ada's qualification if `for_ada` is set, and in the assignment
// if there is one.
fn misspelled(for_ada: Bool = false, assignment: Size? = none) -> Records {
  var given = example()
  if for_ada { given.workers[ada].qualifications[0].route = "Coast" }
  if assignment is some(job) { given.assignments[job].routes = ["Coast"] }
  given
}

fn dee_on_the_hill() -> Records {
  var given = example()
  given.workers[dee].qualifications = [qualified("hill", -1000)]
  given
}

test "an unknown route is refused, with someone or something that names it" with scenarios {
  (given, routes, subject, route): (Records, Str?, Str, Str) = each(
    (misspelled(for_ada: true), none, "worker Ada", "Coast"),
    (misspelled(assignment: express), none, "assignment Express", "Coast"),
    (misspelled(for_ada: true, assignment: express), `["coast"]`, "worker Ada", "Coast"),
    (dee_on_the_hill(), none, "worker Dee", "hill"),
    (dee_on_the_hill(), "[]", "worker Dee", "hill"),
    (dee_on_the_hill(), `["hill"]`, "worker Ada", "coast"),
  )

  input = with_field(given, "routes", routes)
  with_tool(() => {
    expect run_command("", input: input) == unknown_route(subject, route)
  })
}

test "a route that's listed needn't be used" with scenarios {
  input = with_field(dee_on_the_hill(), "routes", `["coast", "hill", "valley"]`)
  with_tool(() => {
    expect run_command("", input: input) == CommandResult { stdout: example_report }
  })
}

test "a holder with no qualification at all for the job's route is refused" with scenarios {
  var forgotten = example()
  forgotten.routes = ["coast"]
  forgotten.workers[ada].qualifications.clear()
  given = each(forgotten, misspelled(for_ada: true, assignment: freight))
  with_tool(() => {
    expect run_command("", input: json.encode(given))
      == refusal(`worker Ada: held Local, but has no qualification for its route "coast"`)
  })
}

test "the first missing qualification is named, unless a route is unknown" with scenarios {
  var given = example()
  given.routes = ["coast"]
  for one in [ada, cruz] { given.workers[one].qualifications.clear() }
  given.workers.insert(0, given.workers.remove(cruz))
  with_tool(() => {
    expect run_command("", input: json.encode(given))
      == refusal(`worker Cruz: held Freight, but has no qualification for its route "coast"`)

    given.workers[dee].qualifications = [qualified("hill", 1)]
    expect run_command("", input: json.encode(given)) == unknown_route("worker Dee", "hill")
  })
}

// Leave

test "leave that can't be right is refused" with scenarios {
  (worker, entries, message) = each(
    (
      ada,
      `{"first_day": "2026-01-12", "last_day": "2026-01-14"}, `
        + `{"first_day": "2026-01-14", "last_day": "2026-01-16"}`,
      "worker Ada: two entries of leave include 2026-01-14",
    ),
    (
      ada,
      `{"first_day": "2026-01-14", "last_day": "2026-01-12"}`,
      "worker Ada: the dates 2026-01-14 to",
    ),
    (
      ada,
      `{"first_day": "2026-01-26", "last_day": "2026-01-28", "is_extended": true}`,
      "worker Ada: held an assignment on 2026-01-26",
    ),
    (
      dee,
      `{"first_day": "2026-01-26", "last_day": "2026-01-28", "is_extended": true, "percent_paid": 50}`,
      "worker Dee: the leave from 2026-01-26",
    ),
  )

  with_tool(() => {
    expect is_refused(with_field(example(), "workers.{worker}.leave", "[{entries}]"), message)
  })
}

fn with_percent_paid(written: Str) -> Text {
  var given = example()
  given.workers[ada].leave = [leave(12, 25)]
  with_field(given, "workers.{ada}.leave.0.percent_paid", written)
}

test "a percentage has to be a whole number from 0 to 100, with no decimal point" with scenarios {
  (written, message) = each(
    ("101", `percent_paid": must be 0 to 100`),
    ("-1", `percent_paid": must be 0 to 100`),
    ("12.5", `percent_paid": must be a whole number`),
    ("100.0", `percent_paid": must be a whole number`),
  )

  with_tool(() => {
    expect is_refused(with_percent_paid(written), message)
    expect run_command("", input: with_percent_paid("100")).exit_code == 0
  })
}

test "unpaid extended leave from the spare board is accepted" with scenarios {
  entries = `[{"first_day": "2026-01-26", "last_day": "2026-01-28", "is_extended": true}]`
  input = with_field(example(), "workers.{dee}.leave", entries)
  with_tool(() => { expect run_command("", input: input).exit_code == 0 })
}
