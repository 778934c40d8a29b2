import rebid { Report }
import server/scenarios { CommandResult, run_command }
import ../example_pay
import ../samples { held, jobs, round, sample, worker }

const example: Str = embed "../../examples/depot.json"
pub const example_report: Str = embed "../../examples/depot.txt"

pub fn with_tool(scene: fn()) {
  scenarios.run(main, autostart: false, files: [("depot.json", example)], scene)
}

test "the example is read from a file or from standard input" with scenarios {
  with_tool(() => {
    expect run_command("depot.json") == CommandResult { stdout: example_report }
    expect run_command("", input: example) == CommandResult { stdout: example_report }
  })
}

test "with the date that the depot went by, the replay is what really happened" with scenarios {
  with_tool(() => {
    uncorrected = example.replace("2009-03-02", "2019-03-02")
    expect run_command("", input: uncorrected).stdout == """
      Who should have held what
      Nobody was misplaced.

      Pay periods with a misplacement
      There are none.

      Back pay through 2026-02-01
      None is owed.

      Moves to make together on 2026-02-04
      None is needed.

      """
  })
}

test "--all adds the days in the right job" with scenarios {
  with_tool(() => {
    line = "Dee     2026-01-05  2026-01-18  Yard              Yard\n"
    expect not example_report.contains(line)
    expect run_command("depot.json --all").stdout.contains(line)
  })
}

test "--json prints the library's report" with scenarios {
  with_tool(() => {
    printed = run_command("depot.json --json").stdout
    expect json.decode<Report>(printed) == rebid.correct(json.decode<Records>(example))
    expect printed.contains(`"should_have_held": null`)
  })
}

test "an id can't forge a line of the report" with scenarios {
  with_tool(() => {
    printed = run_command("", input: example.replace("Dee", `Dee\n\u001b[2J`)).stdout
    expect printed.lines().size == example_report.lines().size and not printed.has(0x1b)
  })
}

// Takes entries such as `"first_day": "01-12", "percent_paid": 60`, whose dates are in 2026.
fn with_leave(records: Str, id: Str, entries: [Str]) -> Text {
  leave = entries.map(entry => "\{{entry.replace(`_day": "`, `_day": "2026-`)}}").join(", ")
  records.replace("\"id\": \"{id}\",", "\"id\": \"{id}\", \"leave\": [{leave}],")
}

const three_days_extended = `"first_day": "01-26", "last_day": "01-28", "is_extended": true`

fn corrected(records: Str) -> Report { rebid.correct(json.decode_strict<Records>(records)) }

test "the text gains a column for leave" with scenarios {
  input = json.encode(example_pay.ada_on_paid_leave())
  with_tool(() => {
    expect run_command("--json", input: input).stdout.contains(`"leave_days": 4,`)
    expect run_command("", input: input).stdout.contains("""
      Worker  From        To          Leave days       Due      Paid      Owed
      Ada     2026-01-05  2026-01-18           4  3,011.42  2,480.00    531.42
      Ada     2026-01-19  2026-02-01           3  3,154.28  2,100.00  1,054.28
      Ben     2026-01-05  2026-01-18           0  3,000.00  3,400.00      0.00
      """)
  })
}

test "leave in a period that isn't listed doesn't change the text" with scenarios {
  with_tool(() => {
    input = with_leave(example, "Dee", [`"first_day": "01-05", "last_day": "01-18"`])
    expect run_command("", input: input) == CommandResult { stdout: example_report }
  })
}

test "extended leave is a stretch of its own, on which nobody is misplaced" with scenarios {
  with_tool(() => {
    input = with_leave(example, "Dee", [three_days_extended])
    expect not run_command("", input: input).stdout.contains("(on leave)")
    expect run_command("--json", input: input).stdout.count(`"is_on_extended_leave": true`) == 1
    expect run_command("--all", input: input).stdout.contains("""
      Dee     2026-01-19  2026-01-25  Yard              (spare board)
      Dee     2026-01-26  2026-01-28  (on leave)        (on leave)
      Dee     2026-01-29  2026-02-04  (spare board)     (spare board)
      """)
  })
}

const short_handed: Str = embed "../../examples/stand_in.json"

test "with no job left empty, the JSON still has stand_ins" with scenarios {
  with_tool(() => {
    expect run_command("depot.json --json").stdout.contains(`"stand_ins": []`)
  })
}

test "the text ends with the stand-ins, if there are any" with scenarios {
  with_tool(() => {
    expect run_command("", input: short_handed).stdout.ends_with("""
      Cy      C     (spare board)

      Stand-ins until the next round
      Assignment  Stand-in
      B           Di

      """)
  })
}

test "having nobody to stand in isn't an error" with scenarios {
  day_off = `"first_day": "01-07", "last_day": "01-07"`
  input = with_leave(with_leave(short_handed, "Cy", [day_off]), "Di", [day_off])
  with_tool(() => {
    usual = run_command("", input: short_handed).stdout
    expect run_command("", input: input)
      == CommandResult { stdout: usual.replace("B           Di", "B           (nobody)") }
    printed = json.parse(run_command("--json", input: input).stdout)
    expect printed.at("stand_ins").json().replace(" ", "").replace("\n", "")
      == `[{"assignment":"B","worker":null}]`
  })
}

test "a stand-in's id can't forge a line of the report" with scenarios {
  with_tool(() => {
    usual = run_command("", input: short_handed).stdout
    printed = run_command("", input: short_handed.replace("Di", `Di\n\u001b[2J`)).stdout
    expect printed.lines().size == usual.lines().size and not printed.has(0x1b)
  })
}

// Ada comes to the round of 01-19 with the Express in the replay, but really had the Local.
fn with_yard_posted(adas_bid: Str) -> Text {
  example.replace(
    `"bids": {"Ada": ["Express", "Freight", "Yard"]}`,
    "\"posted\": [\"Yard\"], \"bids\": \{\"Ada\": {adas_bid}}",
  )
}

test "a bid that leaves out a rightful job stands, but is listed to confirm" with scenarios {
  input = with_yard_posted(`["Yard"]`)
  expect corrected(input).workers[0].back_pay == 600
  with_tool(() => {
    expect run_command("", input: input).stdout.ends_with("""
      Stand-ins until the next round
      Assignment  Stand-in
      Express     Cruz

      Bids to confirm
      Round       Worker  From     To
      2026-01-19  Ada     Express  Yard

      """)
    printed = json.parse(run_command("--json", input: input).stdout)
    expect printed.at("bids_to_confirm").json().replace(" ", "").replace("\n", "")
      == `[{"date":"2026-01-19","worker":"Ada","from":"Express","to":"Yard"}]`
  })
}

test "a bid that ranks the rightful job needs no confirming" with scenarios {
  (input, owed) = each(
    (with_yard_posted(`["Express", "Yard"]`), "1750.00"),
    (with_yard_posted(`["Yard", "Express"]`), "600.00"),
    (Text(example), "1750.00"),
  )

  expect "{corrected(input).workers[0].back_pay}" == owed
  with_tool(() => {
    expect not run_command("", input: input).stdout.contains("Bids to confirm")
    expect run_command("--json", input: input).stdout.contains(`"bids_to_confirm": []`)
  })
}

// Returns the records as JSON, with one field written just as it's given here, or left out if
// that's none. A path such as "workers.0.leave" names the field.
pub fn with_field(given: Records, path: Str, written: Str?) -> Text {
  var tree = json.Tree.read_json(json.encode(given)) else panic("records are written as JSON")
  steps = path.split('.').list()
  value = written else {
    _ = tree.remove_at(steps) else panic("there's no such field")
    return tree.json()
  }

  // A Tree can't hold every mistake, such as a repeated name, so the value goes in as text.
  if not tree.put_at(steps, :text("(field)")) { panic("the path leads nowhere") }
  tree.json().replace(`"(field)"`, value)
}

test "a round can be both general and a bump" with scenarios {
  crew = [("ann", "A"), ("bo", "B"), ("cy", "C")].map(((id, job)) => worker(id, holdings: [
    held(job, 1),
  ]))
  given = sample(crew, [], jobs(["A", "B", "C"]), today: 14, paid_through: 4)
  input = with_field(
    given,
    "rounds",
    """
      [
        \{"date": "2026-01-05", "bids": \{"bo": ["C"]}},
        \{"date": "2026-01-07", "is_bump": true, "is_general": true, "bids": \{"ann": ["B"]}},
        \{"date": "2026-01-12"}
      ]
      """,
  )
  with_tool(() => {
    printed = run_command("--all", input: input).stdout
    expect printed.contains("""
      bo      2026-01-05  2026-01-06  B                 B
      bo      2026-01-07  2026-01-11  (spare board)     B
      bo      2026-01-12  2026-01-14  C                 B
      """)
    expect printed.ends_with("""
      Worker  From  To
      ann     A     B
      bo      B     C
      cy      C     (spare board)

      Stand-ins until the next round
      Assignment  Stand-in
      A           cy

      """)
  })
}

test "bids to confirm follow the moves if there are no stand-ins" with scenarios {
  ann = worker("Ann", holdings: [held("B", 12)])
  rounds = [round(5, ["Ann A"]), round(12, ["Ann B"])]
  input = json.encode(sample([ann], rounds, jobs(["A", "B"]), today: 14, paid_through: 4))
  with_tool(() => {
    printed = run_command("", input: input).stdout
    expect not printed.contains("Stand-ins") and printed.ends_with("""
      Moves to make together on 2026-01-14
      None is needed.

      Bids to confirm
      Round       Worker  From  To
      2026-01-12  Ann     A     B

      """)
    as_json = run_command("--json", input: input)
    expect as_json.exit_code == 0 and run_command("--json --all", input: input) == as_json
  })
}

test "--help prints the usage" with scenarios {
  with_tool(() => {
    ran = run_command("--help")
    expect ran.exit_code == 0 and ran.stderr == ""
    expect ran.stdout.starts_with("usage: rebid [options] [FILE]\nReplays")
    expect ran.stdout.ends_with("as JSON\n  -h, --help\n")
  })
}

test "a missing file or a wrong option exits with 2" with scenarios {
  with_tool(() => {
    expect run_command("x")
      == CommandResult { exit_code: 2, stderr: "rebid: \"x\": no such file or folder\n" }
    expect run_command("--nope").exit_code == 2
  })
}

// Changing digits keeps the JSON whole, so the damage gets as far as the replay.
test "records with wrong digits are refused or reported, with no panic" (changes: List<(u16, u8)>) {
  var input = copy example.bytes
  digits = List.filled_by(input.size, at => at).filter(at => input[at].is_digit())
  for (position, digit) in changes.first_items(3) {
    input[digits[position % digits.size]] = '0' + digit % 10
  }

  given = json.decode_strict<Records>(input) catch _ { return }
  found = rebid.correct(given) catch _ { return }
  expect found.workers.size == 4 and tables.render(found).contains("Moves")
}
