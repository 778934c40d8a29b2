// What a caller gives the library: the depot's records, as they're built in code or read from JSON.
// A first or last day is included in its range, and one that's left out means that there's no
// limit.

import json { Json }
import time { Date }

pub type Money = Decimal(2)
pub type Amount = Money where it >= 0, "can't be negative"
pub type Percent = Int where 0 <= it <= 100

pub data Records is Json {
  today: Date,
  paid_through: Date,  // The end of the last pay period that has closed. Back pay stops here.
  // Every route's name. If it's empty, a route has to be in both a qualification and an assignment.
  routes: List<Text> = [],
  workers: List<Worker>,
  assignments: List<Assignment>,
  spare_board_earnings: List<Period> = [],  // What someone with no assignment earned.
  rounds: List<Round>,  // Every round from the first that the error could have touched.
}

pub data Worker is Json {
  id: Text,
  seniority_date: Date,     // The corrected date. Of two who share one, the first listed is senior.
  first_day: Date? = none,  // These two are their time at this depot.
  last_day: Date? = none,
  // They had lost a job, and came to the first round with the right to bump.
  starts_displaced: Bool = false,
  qualifications: List<Qualification> = [],
  // What they really held, from the day before the first round or the start of its pay period,
  // whichever is earlier. On any other day they were on the spare board, or on extended leave.
  held: List<Holding> = [],
  pay: List<Period> = [],  // What they were really paid, by pay period.
  leave: List<Leave> = [],
}

pub data Qualification is Json { route: Text, first_day: Date, last_day: Date? = none }

pub data Holding is Json { assignment: Text, first_day: Date, last_day: Date? = none }

pub data Leave is Json {
  first_day: Date,
  last_day: Date? = none,
  percent_paid: Percent = 0,  // Of what would otherwise be due for each day.
  is_extended: Bool = false,  // They give up their job, and it's unpaid.
}

pub data Period is Json { first_day: Date, last_day: Date, amount: Amount }

pub data Assignment is Json {
  id: Text,
  routes: List<Text>,  // Its holder has to be qualified on all of these.
  first_day: Date? = none,
  last_day: Date? = none,       // It's abolished after this day, which displaces its holder.
  earnings: List<Period> = [],  // What it paid whoever held it, on the days when it ran.
}

pub data Round is Json {
  date: Date,                // The day on which its awards take effect.
  is_general: Bool = false,  // Every assignment is posted.
  is_bump: Bool = false,     // Someone who is displaced and files no bid keeps their right to bump.
  // These are up for bid even if they're held. A vacant one always is. One counts only if someone
  // really held it the day before, and may still hold it.
  posted: List<Text> = [],
  bids: Map<Text, List<Text>> = Map(),  // Each bidder's assignments, with the best first.
}
