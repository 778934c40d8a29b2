// Lays a report out as plain text for people.

import printf
import rebid { Amount, Report }
import unicode { Align }

// The history has just the days on which someone was misplaced, unless `shows_all` is set.
pub fn render(found: Report, shows_all: Bool = false) -> Text {
  var sections: List<Text> = [
    section("Who should have held what", history(found, shows_all), "Nobody was misplaced."),
    section("Pay periods with a misplacement", pay_periods(found), "There are none."),
    section("Back pay through {found.paid_through}", back_pay(found), "None is owed."),
    section("Moves to make together on {found.today}", moves(found), "None is needed."),
  ]
  if not found.stand_ins.is_empty() {
    sections.push(section("Stand-ins until the next round", stand_ins(found)))
  }

  if not found.bids_to_confirm.is_empty() {
    sections.push(section("Bids to confirm", bids_to_confirm(found)))
  }

  sections.join("\n")
}

data Table { header: List<Text>, rows: List<List<Text>>, amount_columns: Size = 0 }

fn history(found: Report, shows_all: Bool) -> Table {
  var rows = List<List<Text>>()
  for finding in found.workers {
    for stretch in finding.history {
      if not shows_all and stretch.should_have_held == stretch.held { continue }
      rows.push([
        finding.worker,
        "{stretch.first_day}",
        "{stretch.last_day}",
        place(stretch.should_have_held, stretch.is_on_extended_leave),
        place(stretch.held, stretch.is_on_extended_leave),
      ])
    }
  }

  Table { header: ["Worker", "From", "To", "Should have held", "Held"], rows }
}

fn pay_periods(found: Report) -> Table {
  has_leave = found.workers.any(finding => finding.pay_periods.any(period => period.leave_days > 0))
  var rows = List<List<Text>>()
  for finding in found.workers {
    for period in finding.pay_periods {
      var row: List<Text> = [
        finding.worker,
        "{period.first_day}",
        "{period.last_day}",
        money(period.due),
        money(period.paid),
        money(period.owed),
      ]
      if has_leave { row.insert(3, "{period.leave_days}") }
      rows.push(row)
    }
  }

  var header: List<Text> = ["Worker", "From", "To", "Due", "Paid", "Owed"]
  if has_leave { header.insert(3, "Leave days") }
  Table { amount_columns: header.size - 3, header, rows }
}

fn back_pay(found: Report) -> Table {
  var rows = List<List<Text>>()
  for finding in found.workers {
    if finding.back_pay > 0 { rows.push([finding.worker, money(finding.back_pay)]) }
  }

  if not rows.is_empty() { rows.push(["(total)", money(found.total_back_pay)]) }
  Table { header: ["Worker", "Owed"], rows, amount_columns: 1 }
}

fn moves(found: Report) -> Table {
  var rows = List<List<Text>>()
  for move in found.moves { rows.push([move.worker, place(move.from), place(move.to)]) }
  Table { header: ["Worker", "From", "To"], rows }
}

fn stand_ins(found: Report) -> Table {
  var rows = List<List<Text>>()
  for entry in found.stand_ins { rows.push([entry.assignment, entry.worker else "(nobody)"]) }
  Table { header: ["Assignment", "Stand-in"], rows }
}

fn bids_to_confirm(found: Report) -> Table {
  var rows = List<List<Text>>()
  for bid in found.bids_to_confirm { rows.push(["{bid.date}", bid.worker, bid.from, bid.to]) }
  Table { header: ["Round", "Worker", "From", "To"], rows }
}

fn place(assignment: Text?, is_on_leave: Bool = false) -> Text {
  if is_on_leave { "(on leave)" } else { assignment else "(spare board)" }
}

fn money(amount: Amount) -> Text { amount.text().with_commas() }

fn section(title: Str, contents: Table, if_empty: Str = "") -> Text {
  if contents.rows.is_empty() { return "{title}\n{if_empty}\n" }

  // Ids come from the records, and mustn't be able to start a line or control the terminal.
  rows = ([contents.header] + contents.rows).map(
    row => row.map(cell => printf.replace_control_chars(cell))
  )
  columns = contents.header.size
  alignments = List.filled_by(columns, column => if column < columns - contents.amount_columns {
    Align.left
  } else {
    Align.right
  })

  "{title}\n{unicode.format_table(rows, alignments)}"
}
