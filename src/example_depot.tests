// The depot in examples/depot.json, for tests that change it.

import json
import ./records { Records }

pub const example_json: Str = embed "../examples/depot.json"

pub fn example() -> Records {
  json.decode_strict<Records>(example_json) catch _ { panic("the example is sound") }
}

// These are positions in its `workers`, which are in seniority order.
pub const ada = 0
pub const cruz = 2
pub const dee = 3

// These are positions in its `assignments`.
pub const express = 0
pub const freight = 1
pub const yard = 3
