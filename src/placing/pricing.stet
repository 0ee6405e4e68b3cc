// Prices on the needs, which lower a branch's ceiling and lead the search to better plans.
part of placing

// How many times a branch's prices are adjusted before it's split.
const pricing_rounds = 25

// Prices the whole board, once the search has a plan.
fn Board.price_root(self, edit root: Branch, richest: [Pair], edit search: Search) {
  @reprice(edit root, richest, search.credit)
  @tighten(edit root, edit search)

  // Prices that aim at a poor plan overshoot. So if they haven't settled it, find a better one, and
  // start them again.
  if search.can_improve_in(root) {
    @bid_for_needs(richest, edit search)
    root.prices = List.filled(@needs.size, 0)
    @reprice(edit root, richest, search.credit)
  }
}

// Adjusts a branch's prices for some rounds, or until its ceiling rules it out.
fn Board.tighten(self, edit branch: Branch, edit search: Search) {
  for _ in 0..pricing_rounds {
    if search.budget.is_spent() or not search.can_improve_in(branch) { break }

    plan = search.solve_and_keep(self, branch, @priced_needs(branch).filter(need => need.price > 0))
    @reprice(edit branch, plan, search.credit)
  }
}

fn Board.priced_needs(self, branch: Branch) -> List<Need> {
  List.filled_by(@needs.size, at => Need { ..@needs[at], price: branch.prices[at] })
}

// Lowers a branch's ceiling by Lagrangian relaxation. `plan` has to be its best at its prices.
//
// Suppose that a plan were paid a need's price for each pair by which it passes that need, and
// charged it for each by which it falls short. One that meets every need is never charged, so its
// credit is at most what `plan` gets in all. That holds for any prices that aren't negative.
fn Board.reprice(self, edit branch: Branch, plan: [Pair], credit_to_beat: Int) {
  needs = @priced_needs(branch)
  paid = needs.sum(need => need.price * @surplus(plan, need)) + @total_credit(plan)
  if paid < branch.ceiling { branch.ceiling = Int(max(paid, 0)) / @grain * @grain }

  // Polyak's rule moves the prices toward those that give the lowest ceiling.
  slopes = needs.map(need => {
    surplus = @surplus(plan, need)
    if need.price > 0 { surplus } else { min(surplus, 0) }
  })

  steepness = slopes.sum(slope => slope * slope)
  if steepness == 0 { return }

  for at, slope in slopes {
    price = branch.prices[at] - (paid - credit_to_beat) * slope / steepness
    branch.prices[at] = min(max(price, 0), top_price)
  }
}

// Looks for a plan that meets the needs cheaply, since the first that the search finds meets them
// at any cost. As in an auction, each unmet need raises its price until they're all met.
fn Board.bid_for_needs(self, richest: [Pair], edit search: Search) {
  var needs = @needs.map(need => Need { ..need, price: 0 }), plan = copy richest

  // Small raises give up the least credit. They grow, so there are at most about 270 rounds.
  at_stake = i128(@total_credit(richest) - search.credit)
  var raise = at_stake / 4_096 + 1
  while raise <= at_stake and not search.budget.is_spent() {
    if needs.all(need => @surplus(plan, need) >= 0) { return }

    for edit need in needs {
      if @surplus(plan, need) < 0 { need.price = min(need.price + raise, top_price) }
    }

    plan = search.solve_and_keep(self, Branch {}, needs.filter(need => need.price > 0))
    raise += raise / 32 + 1
  }
}
