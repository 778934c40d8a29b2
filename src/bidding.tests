// In these tests, a worker who holds a job lists it last.
fn holding(take choices: List<Job>) -> Standing {
  Standing { place: choices.size - 1, choices, is_displaced: false }
}

fn spare(take choices: List<Job>) -> Standing {
  Standing { place: choices.size, choices, is_displaced: false }
}

fn displaced(take choices: List<Job>) -> Standing {
  Standing { ..spare(choices), is_displaced: true }
}

// Runs a round over jobs 0 to 3, and shows each worker's job, with a dash for the spare board.
fn outcome(before: [Standing], posted: [Job] = []) -> Text {
  after = settle(before, List.filled_by(4, job => posted.has(job)), _ => [])
  after.map(standing => if standing.job() is some(job) { "{job}" } else { "-" }).join(" ")
}

test "vacant jobs go by seniority" {
  expect outcome([spare([1, 0]), spare([1, 0]), spare([1, 0])]) == "1 0 -"
}

test "a round with no workers or no choices changes nothing" {
  expect outcome([]) == ""
  expect outcome([spare([]), displaced([])]) == "- -"
}

test "a senior who isn't displaced can take a junior's job only if it's posted" {
  expect outcome([holding([1, 0]), holding([1])]) == "0 1"
  expect outcome([holding([1, 0]), holding([1])], posted: [1]) == "1 -"
}

test "a senior doesn't take a posted job that they rank below their own" {
  senior = Standing { choices: [0, 1], place: 0, is_displaced: false }
  expect outcome([senior, holding([1])], posted: [1]) == "0 1"
}

test "each displaced worker may take a junior's job in turn" {
  expect outcome([displaced([0]), holding([1, 0]), holding([2, 1]), holding([2])]) == "0 1 2 -"
}

test "a displaced worker can't take a senior's job, even a posted one" {
  expect outcome([holding([0]), displaced([0, 1]), holding([1])], posted: [0]) == "0 1 -"
}

test "losing a posted job gives the right to take a junior's" {
  expect outcome([spare([0]), holding([1, 0]), holding([1])], posted: [0]) == "0 1 -"
}

test "someone whose job is taken may bump, even if a vacancy beats their old job" {
  expect outcome([spare([0]), holding([1, 2, 0]), holding([1])], posted: [0]) == "0 1 -"
}

test "two people don't trade unposted jobs" {
  expect outcome([holding([1, 0]), holding([0, 1])]) == "0 1"
}

test "a job that a junior gives up goes to a senior who has had a turn" {
  // Worker 2 leaves job 2, which sets off two moves above them, and worker 3 gets what's left.
  expect outcome([holding([2, 0]), holding([0, 1]), holding([3, 2]), spare([2, 0, 1])]) == "2 0 3 1"
}

test "a job that's given up waits for a senior who hasn't had a turn" {
  expect outcome([holding([1, 0]), spare([0]), spare([0])]) == "1 0 -"
}

test "a bumped worker gets their job back if the senior moves on" {
  // Worker 1 takes job 2, until worker 3's move lets worker 0 give up job 0.
  expect outcome([holding([1, 0]), displaced([0, 2]), holding([2]), holding([3, 1])]) == "1 0 2 3"
}

test "a bumped worker doesn't bump in turn if the senior moves on" {
  // Worker 0 would take job 1 until job 0 fell vacant.
  others = [holding([3, 0]), holding([2, 1]), holding([2])]
  expect outcome([spare([0, 1])] + others, posted: [1]) == "0 3 1 2"
  expect outcome([spare([0])] + others, posted: [1]) == "0 3 1 2"
}

test "an unposted job that a bumping senior would leave stays with its holder" {
  // Worker 1 would take job 2 until job 0 fell vacant. Worker 2 couldn't have taken it from
  // worker 4.
  before = [holding([1, 0]), displaced([0, 2]), spare([2]), holding([3, 1]), holding([2])]
  expect outcome(before) == "1 0 - 3 2"
}

test "a job that's bumped into isn't offered to seniors, even if its holder was leaving anyway" {
  expect outcome([spare([0]), displaced([0]), holding([1, 0])]) == "- 0 1"
  expect outcome([spare([0]), spare([0]), holding([1, 0])]) == "0 - 1"
}

test "further choices count only for someone who is displaced, and rank below the rest" {
  before = [displaced([0]), holding([0]), holding([1]), holding([2])]
  after = settle(before, List.filled(4, false), _ => [3, 1])
  expect after.map(standing => standing.job()) == [0, 3, 1, 2]
  expect after.map(standing => standing.choices.size) == [3, 3, 1, 1]
}

test "a job that's listed twice counts where it first appears" {
  expect outcome([holding([0, 1, 0]), spare([2, 2, 1])]) == "0 2"
}
