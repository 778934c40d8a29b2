// rebid [FILE] [--all] [--json]
//
// Drives the library in rebid.stet from a JSON file. It exits with 1 if the records are refused,
// with 2 for a wrong option or a file that can't be read, and with 3 if output was lost.

import cli
import io
import json
import rebid { Records }
import system
import ./tables

// Replays a depot's job bidding with corrected seniority, and reports who should have held what,
// the pay that they lost and today's moves.
data Options {
  file: cli.File?,  // the depot's records as JSON, or else standard input
  all: Bool,        // also list the days on which people held the right job
  json: Bool,       // print the whole report as JSON
}

Options is cli.Cli { file as "FILE" }

fn complain(exit_code: u8, message: Str) -> u8 {
  io.report(exit_code, "rebid: {system.unquoted_line(message)}")
}

// Returns the exit code.
fn print(output: Str) -> u8 {
  io.write_stdout(output) catch e { return complain(3, "output was lost: {e}") }

  0
}

fn main() -> u8 {
  // Lost output exits with 3. The buffered ways to print couldn't tell that it was lost.
  claim (result == 3) == (io.write_stdout failed)
  claim Console.print never called and Console.line never called and Stdout.write never called

  options = cli.read<Options>("rebid", prints_help: false) catch e {
    if e.reason is :help { return print(e.help.map(line => "{line}\n").join("")) }
    return cli.report(e)
  }

  input = io.reader_or_stdin(options.file?.path()).read_all() catch e { return complain(2, "{e}") }

  // A misspelled field would otherwise be skipped, and change who gets paid.
  given = json.decode_strict<Records>(input) catch e { return complain(1, "{e}") }
  found = rebid.correct(given) catch e { return complain(1, e.text()) }
  output = if options.json {
    "{json.pretty(json.encode(found))}\n"
  } else {
    tables.render(found, options.all)
  }

  print(output)
}
