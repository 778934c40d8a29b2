// What the library gives back. Wherever an assignment is optional, none is the spare board.

import json { Json }
import time { Date }

pub data Report {
  today: Date,
  workers: List<Finding>,  // Everyone, in seniority order.
  moves: List<Move>,       // These are to be made together.
}

pub data Finding {
  worker: Text,
  history: List<Stretch>,  // Each day from the first round to today that they were at the depot.
}

pub data Stretch { first_day: Date, last_day: Date, should_have_held: Text?, held: Text? }

pub data Move { worker: Text, from: Text?, to: Text? }

pub Report is Json
pub Finding is Json
pub Stretch is Json { writes_null = true }
pub Move is Json { writes_null = true }
