import rebid { Report }
import server/scenarios { CommandResult, run_command }
import ../example_depot { ada, cruz, dee }
import ../example_pay
import ../samples { held, jobs, qualified, round, sample, worker }

const example: Str = embed "../../examples/depot.json"
const example_report: Str = embed "../../examples/depot.txt"

fn with_tool(scene: fn()) {
  scenarios.run(main, autostart: false, files: [("depot.json", example)], scene)
}

test "the example is read from a file or from standard input" with scenarios {
  with_tool(() => {
    expect run_command("depot.json") == CommandResult { stdout: example_report }
    expect run_command("", input: example) == CommandResult { stdout: example_report }
  })
}

test "with the date that the depot went by, the replay is what really happened" with scenarios {
  with_tool(() => {
    uncorrected = example.replace("2009-03-02", "2019-03-02")
    expect run_command("", input: uncorrected).stdout == """
      Who should have held what
      Nobody was misplaced.

      Pay periods with a misplacement
      There are none.

      Back pay through 2026-02-01
      None is owed.

      Moves to make together on 2026-02-04
      None is needed.

      """
  })
}

test "--all adds the days in the right job" with scenarios {
  with_tool(() => {
    line = "Dee     2026-01-05  2026-01-18  Yard              Yard\n"
    expect not example_report.contains(line)
    expect run_command("depot.json --all").stdout.contains(line)
  })
}

test "--json prints the library's report" with scenarios {
  with_tool(() => {
    printed = run_command("depot.json --json").stdout
    expect json.decode<Report>(printed) == rebid.correct(json.decode<Records>(example))
    expect printed.contains(`"should_have_held": null`)
  })
}

test "an id can't forge a line of the report" with scenarios {
  with_tool(() => {
    printed = run_command("", input: example.replace("Dee", `Dee\n\u001b[2J`)).stdout
    expect printed.lines().size == example_report.lines().size and not printed.has(0x1b)
  })
}

test "refused records exit with 1, say why and print no report" with scenarios {
  (from, to, message) = each(
    (`"Ben": [`, `"Bem": [`, "the round of 2026-01-05: there's no worker Bem"),
    (`"Ben": [`, `"Ada": [`, "appears twice"),
    (`"posted"`, `"post"`, "Did you mean posted?"),
    ("2800.00", "-1", "can't be negative"),
    ("2800.00", "1.005", "at most 2 digits"),
    ("2026-02-04", "2026-02-30", "must be a date"),
  )

  with_tool(() => {
    ran = run_command("", input: example.replace(from, to))
    expect ran.exit_code == 1 and ran.stdout == "" and ran.stderr.contains(message)
  })
}

const qualified_on_coast = `"route": "coast", "first_day": "2010-01-04"`  // This is Ada's.
const express_on_coast = `"Express", "routes": ["coast"]`

fn misspell(records: Str, part: Str) -> Text {
  records.replace(part, part.replace("coast", "Coast"))
}

fn with_routes(records: Str, routes: Str) -> Text {
  records.replace(`"workers":`, "\"routes\": {routes}, \"workers\":")
}

fn with_dee_on_the_hill() -> Text {
  qualification = `"qualifications": [{"route": "hill", "first_day": "2023-01-02"}]`
  example.replace(`"id": "Dee",`, "\"id\": \"Dee\", {qualification},")
}

test "an unknown route is refused, with someone or something that names it" with scenarios {
  both_misspelled = misspell(misspell(example, qualified_on_coast), express_on_coast)
  (input, subject, route) = each(
    (misspell(example, qualified_on_coast), "worker Ada", "Coast"),
    (misspell(example, express_on_coast), "assignment Express", "Coast"),
    (with_routes(both_misspelled, `["coast"]`), "worker Ada", "Coast"),
    (with_dee_on_the_hill(), "worker Dee", "hill"),
    (with_routes(with_dee_on_the_hill(), "[]"), "worker Dee", "hill"),
    (with_routes(with_dee_on_the_hill(), `["hill"]`), "worker Ada", "coast"),
  )

  with_tool(() => {
    advice = "If it's real, list it and every other route in `routes`"
    stderr = "rebid: {subject}: the route \"{route}\" is unknown. {advice}\n"
    expect run_command("", input: input) == CommandResult { exit_code: 1, stderr }
  })
}

test "a route that's listed needn't be used" with scenarios {
  with_tool(() => {
    input = with_routes(with_dee_on_the_hill(), `["coast", "hill", "valley"]`)
    expect run_command("", input: input) == CommandResult { stdout: example_report }
  })
}

test "a holder with no qualification at all for the job's route is refused" with scenarios {
  input = each(
    with_routes(example.replace("\{{qualified_on_coast}}", ""), `["coast"]`),
    misspell(misspell(example, qualified_on_coast), `"Freight", "routes": ["coast"]`),
  )

  with_tool(() => {
    stderr = "rebid: worker Ada: held Local, but has no qualification for its route \"coast\"\n"
    expect run_command("", input: input) == CommandResult { exit_code: 1, stderr }
  })
}

// Takes entries such as `"first_day": "01-12", "percent_paid": 60`, whose dates are in 2026.
fn with_leave(records: Str, id: Str, entries: [Str]) -> Text {
  leave = entries.map(entry => "\{{entry.replace(`_day": "`, `_day": "2026-`)}}").join(", ")
  records.replace("\"id\": \"{id}\",", "\"id\": \"{id}\", \"leave\": [{leave}],")
}

const three_days_extended = `"first_day": "01-26", "last_day": "01-28", "is_extended": true`

test "leave that can't be right is refused" with scenarios {
  (id, entries, message): (Str, List<Text>, Str) = each(
    (
      "Ada",
      [`"first_day": "01-12", "last_day": "01-14"`, `"first_day": "01-14", "last_day": "01-16"`],
      "worker Ada: two entries of leave include 2026-01-14",
    ),
    ("Ada", [`"first_day": "01-14", "last_day": "01-12"`], "worker Ada: the dates 2026-01-14 to"),
    ("Ada", [`"first_day": "01-12", "percent_paid": 101`], `percent_paid": must be 0 to 100`),
    ("Ada", [`"first_day": "01-12", "percent_paid": -1`], `percent_paid": must be 0 to 100`),
    (
      "Ada",
      [`"first_day": "01-12", "percent_paid": 12.5`],
      `percent_paid": must be a whole number`,
    ),
    ("Ada", [three_days_extended], "worker Ada: held an assignment on 2026-01-26"),
    (
      "Dee",
      [three_days_extended + `, "percent_paid": 50`],
      "worker Dee: the leave from 2026-01-26",
    ),
  )

  with_tool(() => {
    ran = run_command("", input: with_leave(example, id, entries.map(entry => entry[..])))
    expect ran.exit_code == 1 and ran.stdout == "" and ran.stderr.contains(message)
  })
}

test "unpaid extended leave from the spare board is accepted" with scenarios {
  with_tool(() => {
    expect run_command("", input: with_leave(example, "Dee", [three_days_extended])).exit_code == 0
  })
}

fn corrected(records: Str) -> Report { rebid.correct(json.decode_strict<Records>(records)) }

test "the text gains a column for leave" with scenarios {
  input = json.encode(example_pay.ada_on_paid_leave())
  with_tool(() => {
    expect run_command("--json", input: input).stdout.contains(`"leave_days": 4,`)
    expect run_command("", input: input).stdout.contains("""
      Worker  From        To          Leave days       Due      Paid      Owed
      Ada     2026-01-05  2026-01-18           4  3,011.42  2,480.00    531.42
      Ada     2026-01-19  2026-02-01           3  3,154.28  2,100.00  1,054.28
      Ben     2026-01-05  2026-01-18           0  3,000.00  3,400.00      0.00
      """)
  })
}

test "leave in a period that isn't listed doesn't change the text" with scenarios {
  with_tool(() => {
    input = with_leave(example, "Dee", [`"first_day": "01-05", "last_day": "01-18"`])
    expect run_command("", input: input) == CommandResult { stdout: example_report }
  })
}

test "extended leave is a stretch of its own, on which nobody is misplaced" with scenarios {
  with_tool(() => {
    input = with_leave(example, "Dee", [three_days_extended])
    expect not run_command("", input: input).stdout.contains("(on leave)")
    expect run_command("--json", input: input).stdout.count(`"is_on_extended_leave": true`) == 1
    expect run_command("--all", input: input).stdout.contains("""
      Dee     2026-01-19  2026-01-25  Yard              (spare board)
      Dee     2026-01-26  2026-01-28  (on leave)        (on leave)
      Dee     2026-01-29  2026-02-04  (spare board)     (spare board)
      """)
  })
}

const short_handed: Str = embed "../../examples/stand_in.json"

test "with no job left empty, the JSON still has stand_ins" with scenarios {
  with_tool(() => {
    expect run_command("depot.json --json").stdout.contains(`"stand_ins": []`)
  })
}

test "the text ends with the stand-ins, if there are any" with scenarios {
  with_tool(() => {
    expect run_command("", input: short_handed).stdout.ends_with("""
      Cy      C     (spare board)

      Stand-ins until the next round
      Assignment  Stand-in
      B           Di

      """)
  })
}

test "having nobody to stand in isn't an error" with scenarios {
  day_off = `"first_day": "01-07", "last_day": "01-07"`
  input = with_leave(with_leave(short_handed, "Cy", [day_off]), "Di", [day_off])
  with_tool(() => {
    usual = run_command("", input: short_handed).stdout
    expect run_command("", input: input)
      == CommandResult { stdout: usual.replace("B           Di", "B           (nobody)") }
    printed = json.parse(run_command("--json", input: input).stdout)
    expect printed.at("stand_ins").json().replace(" ", "").replace("\n", "")
      == `[{"assignment":"B","worker":null}]`
  })
}

test "a stand-in's id can't forge a line of the report" with scenarios {
  with_tool(() => {
    usual = run_command("", input: short_handed).stdout
    printed = run_command("", input: short_handed.replace("Di", `Di\n\u001b[2J`)).stdout
    expect printed.lines().size == usual.lines().size and not printed.has(0x1b)
  })
}

// Ada comes to the round of 01-19 with the Express in the replay, but really had the Local.
fn with_yard_posted(adas_bid: Str) -> Text {
  example.replace(
    `"bids": {"Ada": ["Express", "Freight", "Yard"]}`,
    "\"posted\": [\"Yard\"], \"bids\": \{\"Ada\": {adas_bid}}",
  )
}

test "a bid that leaves out a rightful job stands, but is listed to confirm" with scenarios {
  input = with_yard_posted(`["Yard"]`)
  expect corrected(input).workers[0].back_pay == 600
  with_tool(() => {
    expect run_command("", input: input).stdout.ends_with("""
      Stand-ins until the next round
      Assignment  Stand-in
      Express     Cruz

      Bids to confirm
      Round       Worker  From     To
      2026-01-19  Ada     Express  Yard

      """)
    printed = json.parse(run_command("--json", input: input).stdout)
    expect printed.at("bids_to_confirm").json().replace(" ", "").replace("\n", "")
      == `[{"date":"2026-01-19","worker":"Ada","from":"Express","to":"Yard"}]`
  })
}

test "a bid that ranks the rightful job needs no confirming" with scenarios {
  (input, owed) = each(
    (with_yard_posted(`["Express", "Yard"]`), "1750.00"),
    (with_yard_posted(`["Yard", "Express"]`), "600.00"),
    (Text(example), "1750.00"),
  )

  expect "{corrected(input).workers[0].back_pay}" == owed
  with_tool(() => {
    expect not run_command("", input: input).stdout.contains("Bids to confirm")
    expect run_command("--json", input: input).stdout.contains(`"bids_to_confirm": []`)
  })
}

// Returns the records as JSON, with one field written just as it's given here. A path such as
// "workers.0.leave" names the field.
fn with_field(given: Records, path: Str, written: Str) -> Text {
  var tree = json.Tree.read_json(json.encode(given)) else panic("records are written as JSON")
  if not tree.put_at(path.split('.').list(), :text("(field)")) { panic("the path leads nowhere") }
  tree.json().replace(`"(field)"`, written)
}

test "a round can be both general and a bump" with scenarios {
  crew = [("ann", "A"), ("bo", "B"), ("cy", "C")].map(((id, job)) => worker(id, holdings: [
    held(job, 1),
  ]))
  given = sample(crew, [], jobs(["A", "B", "C"]), today: 14, paid_through: 4)
  input = with_field(
    given,
    "rounds",
    """
      [
        \{"date": "2026-01-05", "bids": \{"bo": ["C"]}},
        \{"date": "2026-01-07", "is_bump": true, "is_general": true, "bids": \{"ann": ["B"]}},
        \{"date": "2026-01-12"}
      ]
      """,
  )
  with_tool(() => {
    printed = run_command("--all", input: input).stdout
    expect printed.contains("""
      bo      2026-01-05  2026-01-06  B                 B
      bo      2026-01-07  2026-01-11  (spare board)     B
      bo      2026-01-12  2026-01-14  C                 B
      """)
    expect printed.ends_with("""
      Worker  From  To
      ann     A     B
      bo      B     C
      cy      C     (spare board)

      Stand-ins until the next round
      Assignment  Stand-in
      A           cy

      """)
  })
}

test "bids to confirm follow the moves if there are no stand-ins" with scenarios {
  ann = worker("Ann", holdings: [held("B", 12)])
  rounds = [round(5, ["Ann A"]), round(12, ["Ann B"])]
  input = json.encode(sample([ann], rounds, jobs(["A", "B"]), today: 14, paid_through: 4))
  with_tool(() => {
    printed = run_command("", input: input).stdout
    expect not printed.contains("Stand-ins") and printed.ends_with("""
      Moves to make together on 2026-01-14
      None is needed.

      Bids to confirm
      Round       Worker  From  To
      2026-01-12  Ann     A     B

      """)
    as_json = run_command("--json", input: input)
    expect as_json.exit_code == 0 and run_command("--json --all", input: input) == as_json
  })
}

test "a percentage is refused if it has a decimal point" with scenarios {
  var given = example_depot.example()
  given.workers[ada].leave = [samples.leave(12, 25)]
  (percent, exit_code) = each(("100", 0), ("100.0", 1))
  with_tool(() => {
    input = with_field(given, "workers.{ada}.leave.0.percent_paid", percent)
    expect run_command("", input: input).exit_code == exit_code
  })
}

test "the first missing qualification in the list is named, unless a route is unknown"
    with scenarios {
  var given = example_depot.example()
  given.routes = ["coast"]
  for one in [ada, cruz] { given.workers[one].qualifications.clear() }
  given.workers.insert(0, given.workers.remove(cruz))
  with_tool(() => {
    stderr = "rebid: worker Cruz: held Freight, but has no qualification for its route \"coast\"\n"
    expect run_command("", input: json.encode(given)) == CommandResult { exit_code: 1, stderr }

    given.workers[dee].qualifications = [qualified("hill", 1)]
    ran = run_command("", input: json.encode(given))
    expect ran.exit_code == 1
    expect ran.stderr.starts_with(`rebid: worker Dee: the route "hill" is unknown`)
  })
}

test "--help prints the usage" with scenarios {
  with_tool(() => {
    ran = run_command("--help")
    expect ran.exit_code == 0 and ran.stderr == ""
    expect ran.stdout.starts_with("usage: rebid [options] [FILE]\nReplays")
    expect ran.stdout.ends_with("as JSON\n  -h, --help\n")
  })
}

test "a missing file or a wrong option exits with 2" with scenarios {
  with_tool(() => {
    expect run_command("x")
      == CommandResult { exit_code: 2, stderr: "rebid: \"x\": no such file or folder\n" }
    expect run_command("--nope").exit_code == 2
  })
}

// Changing digits keeps the JSON whole, so the damage gets as far as the replay.
test "records with wrong digits are refused or reported, with no panic" (changes: List<(u16, u8)>) {
  var input = copy example.bytes
  digits = List.filled_by(input.size, at => at).filter(at => input[at].is_digit())
  for (position, digit) in changes.first_items(3) {
    input[digits[position % digits.size]] = '0' + digit % 10
  }

  given = json.decode_strict<Records>(input) catch _ { return }
  found = rebid.correct(given) catch _ { return }
  expect found.workers.size == 4 and tables.render(found).contains("Moves")
}
