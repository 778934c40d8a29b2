// The command's input, options and exit codes. What it refuses is tested in refusals.tests, and the
// sections of its report in output.tests.

import rebid { Report }
import server/scenarios { CommandResult, run_command }
import ../example_depot { example, example_json }
import ../samples { held, jobs, sample, worker }

pub const example_report: Str = embed "../../examples/depot.txt"

// Runs a scene on a machine that has the example as depot.json.
pub fn with_tool(scene: fn()) {
  scenarios.run(main, autostart: false, files: [("depot.json", example_json)], scene)
}

// Returns the records as JSON, with one field written just as it's given here, or left out if
// that's none. A path such as "workers.0.leave" names the field.
pub fn with_field(given: Records, path: Str, written: Str?) -> Text {
  var tree = json.Tree.read_json(json.encode(given)) else panic("records are written as JSON")
  steps = path.split('.').list()
  value = written else {
    _ = tree.remove_at(steps) else panic("there's no such field")
    return tree.json()
  }

  // A Tree can't hold every mistake, such as a repeated name, so the value goes in as text.
  if not tree.put_at(steps, :text("(field)")) { panic("the path leads nowhere") }
  tree.json().replace(`"(field)"`, value)
}

test "the example is read from a file or from standard input" with scenarios {
  with_tool(() => {
    expect run_command("depot.json") == CommandResult { stdout: example_report }
    expect run_command("", input: example_json) == CommandResult { stdout: example_report }
  })
}

test "a round can be read as both general and a bump" with scenarios {
  crew = [
    worker("ann", holdings: [held("A", 1)]),
    worker("bo", holdings: [held("B", 1)]),
    worker("cy", holdings: [held("C", 1)]),
  ]

  rounds = """
    [
      \{"date": "2026-01-05", "bids": \{"bo": ["C"]}},
      \{"date": "2026-01-07", "is_bump": true, "is_general": true, "bids": \{"ann": ["B"]}},
      \{"date": "2026-01-12"}
    ]
    """
  given = sample(crew, [], jobs(["A", "B", "C"]), today: 14, paid_through: 4)
  input = with_field(given, "rounds", rounds)
  with_tool(() => {
    printed = run_command("--all", input: input).stdout
    expect printed.contains("""
      bo      2026-01-05  2026-01-06  B                 B
      bo      2026-01-07  2026-01-11  (spare board)     B
      bo      2026-01-12  2026-01-14  C                 B
      """)
    expect printed.ends_with("""
      Worker  From  To
      ann     A     B
      bo      B     C
      cy      C     (spare board)

      Stand-ins until the next round
      Assignment  Stand-in
      A           cy

      """)
  })
}

test "--all adds the days in the right job" with scenarios {
  with_tool(() => {
    line = "Dee     2026-01-05  2026-01-18  Yard              Yard\n"
    expect not example_report.contains(line)
    expect run_command("depot.json --all").stdout.contains(line)
  })
}

test "--json prints the library's report" with scenarios {
  with_tool(() => {
    printed = run_command("depot.json --json").stdout
    expect json.decode<Report>(printed) == rebid.correct(example())
    expect printed.contains(`"should_have_held": null`)
  })
}

test "--help prints the usage" with scenarios {
  with_tool(() => {
    ran = run_command("--help")
    expect ran.exit_code == 0 and ran.stderr == ""
    expect ran.stdout.starts_with("usage: rebid [options] [FILE]\nReplays")
    expect ran.stdout.ends_with("as JSON\n  -h, --help\n")
  })
}

test "a missing file or a wrong option exits with 2" with scenarios {
  with_tool(() => {
    expect run_command("x")
      == CommandResult { exit_code: 2, stderr: "rebid: \"x\": no such file or folder\n" }
    expect run_command("--nope").exit_code == 2
  })
}

// Changing digits keeps the JSON whole, so the damage gets as far as the replay.
test "records with wrong digits are refused or reported, with no panic" (changes: List<(u16, u8)>) {
  var input = copy example_json.bytes
  digits = List.filled_by(input.size, at => at).filter(at => input[at].is_digit())
  for (position, digit) in changes.first_items(3) {
    input[digits[position % digits.size]] = '0' + digit % 10
  }

  given = json.decode_strict<Records>(input) catch _ { return }
  found = rebid.correct(given) catch _ { return }
  expect found.workers.size == 4 and tables.render(found).contains("Moves")
}
