import json
import ../rebid
import ./example_depot { example }

// Returns the report as JSON, without these fields wherever it has them.
fn saved_without(found: Report, fields: [Text]) -> Text {
  var tree = json.Tree.read_json(json.encode(found)) else panic("a report is written as JSON")
  for field in fields {
    _ = tree.remove(field)
    for rank, finding in found.workers {
      for (list, size) in [
        ("history", finding.history.size),
        ("pay_periods", finding.pay_periods.size),
      ] {
        for at in 0..size {
          _ = tree.remove_at(["workers", "{rank}", list, "{at}", field])
        }
      }
    }
  }

  tree.json()
}

test "a report that was saved before there was leave, stand-ins or bids to confirm still reads" {
  (feature, fields): (Str, List<Text>) = each(
    ("leave", ["leave_days", "is_on_extended_leave"]),
    ("stand_ins", ["stand_ins"]),
    ("confirm", ["bids_to_confirm"]),
  )

  found = rebid.correct(example())
  saved = saved_without(found, fields)
  expect not saved.contains(feature) and json.decode<Report>(saved) == found
}
