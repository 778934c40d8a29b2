// What it means for a round to be settled fairly.

part of bidding

// Says whether the junior's hold on a job stands against a senior who wants it. The senior has no
// right to bump, and the job was never open: the junior held it already, or bumped its holder.
pub spec fn is_closed_to(
  senior: Int,
  junior: Int,
  job: Int,
  before: [Standing],
  after: [Standing],
  is_posted: [Bool],
) -> Bool {
  not after[senior].is_displaced and not is_posted[job] and any incumbent in junior..before.size {
    before[incumbent].job() == job
      and (incumbent == junior or (after[junior].is_displaced and after[incumbent].is_displaced))
  }
}

// Says whether a senior had the right to take a junior's job. They were displaced, or it was posted
// and they ranked it above their own. And they wanted it, since they ended with it or a better one.
pub spec fn had_right_to(job: Int, before: Standing, after: Standing, is_posted: Bool) -> Bool {
  any place in after.place..after.choices.size {
    after.choices[place] == job and (after.is_displaced or (is_posted and place < before.place))
  }
}

// All that a round guarantees, given where everyone stood before it.
pub spec fn is_settled(before: [Standing], after: [Standing], is_posted: [Bool]) -> Bool {
  after.size == before.size
    and have_own_jobs(after)
    and is_nobody_passed_over(before, after, is_posted)
    and is_bumping_rightful(before, after, is_posted)
    and is_no_bump_denied(before, after, is_posted)
}

// No job has two holders.
pub spec fn have_own_jobs(standings: [Standing]) -> Bool {
  every a in 0..standings.size, b in 0..standings.size {
    if standings[a].job() is some(job) and standings[b].job() == job { a == b }
  }
}

// A job that someone prefers to their own is never left vacant, and a junior has it only if it was
// closed to them.
pub spec fn is_nobody_passed_over(
  before: [Standing],
  after: [Standing],
  is_posted: [Bool],
) -> Bool {
  after.size == before.size and every worker in 0..after.size, place in 0..after[worker].place {
    spec job = after[worker].choices[place]
    job < is_posted.size and any holder in 0..after.size {
      after[holder].job() == job
        and (holder <= worker or is_closed_to(worker, holder, job, before, after, is_posted))
    }
  }
}

// Nobody loses the right to bump, and nobody ends up worse off without getting it. Only a senior
// with the right to take someone's job can displace them.
pub spec fn is_bumping_rightful(before: [Standing], after: [Standing], is_posted: [Bool]) -> Bool {
  after.size == before.size and every worker in 0..after.size {
    spec was = before[worker]
    spec now = after[worker]
    (if was.is_displaced or now.place > was.place { now.is_displaced })
      and if now.is_displaced and not was.is_displaced {
        was.job() is some(job) and job < is_posted.size and any senior in 0..worker {
          had_right_to(job, before[senior], after[senior], is_posted[job])
        }
      }
  }
}

// Whoever's job goes to a senior with the right to take it is displaced. That's so even if they end
// with a job that they like better, since the right to bump might get them a better one still.
pub spec fn is_no_bump_denied(before: [Standing], after: [Standing], is_posted: [Bool]) -> Bool {
  after.size == before.size and every worker in 0..after.size, senior in 0..worker {
    if before[worker].job() is some(job)
        and after[senior].job() == job
        and (is_posted.get(job) == true or after[senior].is_displaced) {
      after[worker].is_displaced
    }
  }
}

// Everyone whose choices are cut short has one of those that are left.
spec fn are_met(cuts: Cuts, standings: [Standing]) -> Bool {
  every worker, last in cuts { worker < standings.size and standings[worker].place <= last }
}
