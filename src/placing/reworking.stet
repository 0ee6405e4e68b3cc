// A way to better plans for a search that's lost among ties.
part of placing

// How many of a plan's pairs are placed again at once. A part needs enough of them to trade places,
// and few enough to be searched in `budgets.steps_per_part`. The range is a matter of tuning: 2 to
// 8 and 32 to 64 also settle test/hard_searches.sh's seasons of one minimum, but no sooner.
const smallest_part = 8
const largest_part = 32

// Pricing the whole board takes about as long as several parts.
const parts_per_pricing = 16

// Improves on the best plan so far, by placing a random part of it again and again. Where many
// replacements are alike, the whole search gets lost among placings that tie, but a part is small
// enough to search. A better plan also gives better prices, so the root's ceiling falls to meet it.
fn Board.rework(self, edit root: Branch, so_far: Search, budget: Budget) -> Search {
  var search = Search { budget, found: so_far.found, credit: so_far.credit }
  var rng = random.new(0), round = 0  // The seed is fixed, so a season always gets the same answer.
  while not search.budget.is_spent() and search.can_improve_in(root) {
    plan = search.found else panic("there's no plan to rework")
    freed = min(rng.between(smallest_part, largest_part), plan.size)
    search.open = [Branch { ..root, reserved: rng.sample(plan, plan.size - freed) }]
    @work_through(edit search, budgets.steps_per_part)

    round += 1
    if round % parts_per_pricing == 0 { @tighten(edit root, edit search) }
  }

  search
}
