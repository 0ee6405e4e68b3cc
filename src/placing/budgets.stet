// What stops the search for a placing. Meeting overlapping minimums is as hard as set cover, so a
// search could go on for years. It's held to two measures of work, and stops when either runs out:
//
// - The *effort* is the caller's limit. It's about how many times a pair may be weighed, for its
//   credit or for a need.
// - A *step* is a fairer measure of time, since it counts the solver's work too. One pass of the
//   solver can look at each pair dozens of times, so the effort alone could last for minutes.
//
// Even then, a search may open a few free branches, so that it follows its first lead to the end.
//
// No clock is read, so a season always gets the same answer. But a change to any number here can
// change the answer of a season whose search doesn't finish.

pub const default_effort = 1_000_000_000

// The steps that go with the default effort, on a board where up to `usual_side` replacements can
// be placed. The number is set by time, and has no other meaning: it's about five seconds' work.
const default_steps = 1_250_000_000
const usual_side = 100

// The search takes a few tenths of a second before it stops to rework its best plan.
pub const steps_before_reworking = 100_000_000

// The most steps for reworking a plan, in all and for each part of it that's placed again.
const most_reworking_steps = 300_000_000
pub const steps_per_part = 2_000_000

// In place of a number of steps, for a stage that may use all that's left.
pub const all_steps = Int.max_value()

pub type Budget {
  effort_left: Int,
  pub readonly steps_left: i128,
  free_branches: Int,  // how many more may be opened, even if the rest is spent
}

// `side` is how many replacements can be placed at once. Each branch of the first lead meets one
// more need, so there's a free branch for each.
pub fn for_search(effort: Size, side: Size, needs: Size) -> Budget {
  // A smaller effort stops the search by itself, so only a larger one changes the steps. They also
  // grow with the square of a larger side, since even its first few plans take that much longer.
  steps = i128(max(effort, default_effort)) * default_steps / default_effort
  width = i128(max(side, usual_side))
  Budget {
    effort_left: effort,
    steps_left: steps * width * width / (usual_side * usual_side),
    free_branches: needs,
  }
}

// Reworking takes nothing from the search's budget, and is limited by steps alone. A caller who
// gives little effort wants a quick answer, so it gets at most one step for each unit of effort.
pub fn for_reworking(effort: Size) -> Budget {
  Budget {
    effort_left: Int.max_value(),
    steps_left: min(effort, most_reworking_steps),
    free_branches: 0,
  }
}

pub fn Budget.is_spent(self) -> Bool { @effort_left <= 0 or @steps_left <= 0 }

pub fn Budget.spend(edit self, effort: Int, steps: Int) {
  @effort_left -= effort
  @steps_left -= steps
}

// Uses up a free branch, and returns whether the search may open another branch.
pub fn Budget.pay_for_branch(edit self) -> Bool {
  @free_branches -= 1
  @free_branches >= 0 or not @is_spent()
}
