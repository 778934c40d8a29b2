// What the command prints, as text and as JSON, in the order of the report's sections.

import json
import rebid { Records }
import server/scenarios { CommandResult, run_command }
import ../example_depot { ada, dee, example }
import ../example_pay { ada_on_paid_leave }
import ../samples { extended_leave, held, jobs, leave, round, sample, worker }
import ./main { example_report, with_field, with_tool }

fn printed(given: Records, options: Str = "") -> Text {
  run_command(options, input: json.encode(given)).stdout
}

// Returns one field of the JSON report, without its spaces and line breaks.
fn printed_field(given: Records, name: Str) -> Text {
  json.parse(printed(given, "--json")).at(name).json().replace(" ", "").replace("\n", "")
}

test "with the date that the depot went by, the replay is what really happened" with scenarios {
  with_tool(() => {
    uncorrected = with_field(example(), "workers.{ada}.seniority_date", `"2019-03-02"`)
    expect run_command("", input: uncorrected).stdout == """
      Who should have held what
      Nobody was misplaced.

      Pay periods with a misplacement
      There are none.

      Back pay through 2026-02-01
      None is owed.

      Moves to make together on 2026-02-04
      None is needed.

      """
  })
}

const forged_line = "\n\u{1b}[2J"

test "an id can't forge a line of the report" with scenarios {
  var given = example()
  given.workers[dee].id += forged_line
  bid = given.rounds[0].bids.swap_remove("Dee") else panic("Dee bids in the first round")
  given.rounds[0].bids[given.workers[dee].id] = bid
  with_tool(() => {
    text = printed(given)
    expect text.lines().size == example_report.lines().size and not text.has(0x1b)
  })
}

// Leave

test "extended leave is a stretch of its own, on which nobody is misplaced" with scenarios {
  var given = example()
  given.workers[dee].leave = [extended_leave(26, 28)]
  with_tool(() => {
    expect not printed(given).contains("(on leave)")
    expect printed(given, "--json").count(`"is_on_extended_leave": true`) == 1
    expect printed(given, "--all").contains("""
      Dee     2026-01-19  2026-01-25  Yard              (spare board)
      Dee     2026-01-26  2026-01-28  (on leave)        (on leave)
      Dee     2026-01-29  2026-02-04  (spare board)     (spare board)
      """)
  })
}

test "the pay periods gain a column for leave" with scenarios {
  with_tool(() => {
    expect printed(ada_on_paid_leave(), "--json").contains(`"leave_days": 4,`)
    expect printed(ada_on_paid_leave()).contains("""
      Worker  From        To          Leave days       Due      Paid      Owed
      Ada     2026-01-05  2026-01-18           4  3,011.42  2,480.00    531.42
      Ada     2026-01-19  2026-02-01           3  3,154.28  2,100.00  1,054.28
      Ben     2026-01-05  2026-01-18           0  3,000.00  3,400.00      0.00
      """)
  })
}

test "leave in a period that isn't listed doesn't change the text" with scenarios {
  entries = `[{"first_day": "2026-01-05", "last_day": "2026-01-18"}]`
  input = with_field(example(), "workers.{dee}.leave", entries)
  with_tool(() => {
    expect run_command("", input: input) == CommandResult { stdout: example_report }
  })
}

// Stand-ins

const short_handed_json: Str = embed "../../examples/stand_in.json"

// The moves leave B empty, and Cy and Di on the spare board.
fn short_handed() -> Records { json.decode_strict<Records>(short_handed_json) }

// These are positions in its `workers`.
const cy = 2
const di = 3

test "with no job left empty, the JSON still has stand_ins" with scenarios {
  with_tool(() => {
    expect run_command("depot.json --json").stdout.contains(`"stand_ins": []`)
  })
}

test "the text ends with the stand-ins, if there are any" with scenarios {
  with_tool(() => {
    expect run_command("", input: short_handed_json).stdout.ends_with("""
      Cy      C     (spare board)

      Stand-ins until the next round
      Assignment  Stand-in
      B           Di

      """)
  })
}

test "having nobody to stand in isn't an error" with scenarios {
  var given = short_handed()
  for away in [cy, di] { given.workers[away].leave = [leave(7, 7)] }
  with_tool(() => {
    expected = printed(short_handed()).replace("B           Di", "B           (nobody)")
    expect run_command("", input: json.encode(given)) == CommandResult { stdout: expected }
    expect printed_field(given, "stand_ins") == `[{"assignment":"B","worker":null}]`
  })
}

test "a stand-in's id can't forge a line of the report" with scenarios {
  var given = short_handed()
  given.workers[di].id += forged_line
  with_tool(() => {
    text = printed(given)
    expect text.lines().size == printed(short_handed()).lines().size and not text.has(0x1b)
  })
}

// Bids to confirm

// Ada comes to the round of 01-19 with the Express in the replay, but really had the Local.
fn with_yard_posted(take adas_bid: List<Text>) -> Records {
  var given = example()
  given.rounds[1].posted = ["Yard"]
  given.rounds[1].bids["Ada"] = adas_bid
  given
}

test "a bid that leaves out a rightful job stands, but is listed to confirm" with scenarios {
  given = with_yard_posted(["Yard"])
  expect rebid.correct(given).workers[ada].back_pay == 600
  with_tool(() => {
    expect printed(given).ends_with("""
      Stand-ins until the next round
      Assignment  Stand-in
      Express     Cruz

      Bids to confirm
      Round       Worker  From     To
      2026-01-19  Ada     Express  Yard

      """)
    expect printed_field(given, "bids_to_confirm")
      == `[{"date":"2026-01-19","worker":"Ada","from":"Express","to":"Yard"}]`
  })
}

test "a bid that ranks the rightful job needs no confirming" with scenarios {
  (given, owed) = each(
    (with_yard_posted(["Express", "Yard"]), "1750.00"),
    (with_yard_posted(["Yard", "Express"]), "600.00"),
    (example(), "1750.00"),
  )

  expect "{rebid.correct(given).workers[ada].back_pay}" == owed
  with_tool(() => {
    expect not printed(given).contains("Bids to confirm")
    expect printed(given, "--json").contains(`"bids_to_confirm": []`)
  })
}

test "bids to confirm follow the moves if there are no stand-ins" with scenarios {
  ann = worker("Ann", holdings: [held("B", 12)])
  rounds = [round(5, ["Ann A"]), round(12, ["Ann B"])]
  given = sample([ann], rounds, jobs(["A", "B"]), today: 14, paid_through: 4)
  with_tool(() => {
    expect not printed(given).contains("Stand-ins")
    expect printed(given).ends_with("""
      Moves to make together on 2026-01-14
      None is needed.

      Bids to confirm
      Round       Worker  From  To
      2026-01-12  Ann     A     B

      """)
    as_json = run_command("--json", input: json.encode(given))
    expect as_json.exit_code == 0
      and run_command("--json --all", input: json.encode(given)) == as_json
  })
}
