// Chooses a place for each replacement. Of the placings that meet every minimum, or of them all if
// none does, it looks for the one that earns the most credit.
//
// The season is first reduced to a *board* of lost places, offers and *needs*, which are the
// minimums that are missed without replacements. A *plan* pairs offers with places. The *richest*
// plan, which ignores the needs, is quick to find (placing/board.stet). If it meets them, it's the
// answer. Otherwise `Board.meet_needs` searches by branch and bound, in five stages:
//
// 1. Split the plans into branches, until one meets every need (placing/branching.stet).
// 2. Put prices on the needs, which gives a ceiling on the credit. If the plan is below it, hold an
//    auction for a better one (placing/pricing.stet).
// 3. For a short while, search the branches whose ceilings are above the best plan.
// 4. Rework the best plan, a small part at a time (placing/reworking.stet).
// 5. Go on with the search of stage 3.
//
// The search ends as soon as no branch can beat its best plan. All that can stop it sooner is in
// placing/budgets.stet.
part placing/board, placing/branching, placing/pricing, placing/reworking

import random
import ./assignment
import ./contracts { Contract, Minimum, Points }
import ./placing/budgets { Budget, default_effort }
import ./problems { Problem }
import ./replacements { Offer }
import ./seasons { Place }
import ./termination

pub data Placing {
  places: List<Int?>,  // the position of each offer's place, or none if it gets none
  // the most that the placings which the search didn't reach could add to the credit
  headroom: Points,
}

// The places have to have passed `losses.check_can_be_priced`. Fails if the budget runs out
// before it's known whether the minimums can be met.
pub fn choose(
  contract: Contract,
  places: [Place],
  offers: [Offer],
  effort: Size = default_effort,
) -> Placing {
  // Sorting by id keeps the order of the input from settling a tie.
  lost =
    positions(places.size).filter(at => places[at].fate is :lost).sorted_by(at => places[at].id)

  // An offer that can fill no place would use up effort, and could tip a tie.
  usable = positions(offers.size)
    .filter(at => lost.any(place => offers[at].may_fill(places[place], contract)))
    .sorted_by(at => offers[at].id)

  board = Board(contract, places, lost.map(at => places[at]), usable.map(at => offers[at]))
  (found, unexplored) = board.meet_needs(effort)
  if found is none and not unexplored.is_empty() { fail Problem.replacements_too_entangled }

  plan = found else board.best(Branch {}, []).plan
  var chosen = List<Int?>.filled(offers.size, none)
  for pair in plan { chosen[usable[pair.offer]] = lost[pair.place] }
  credit = board.total_credit(plan)
  ceiling = unexplored.map(branch => branch.ceiling).max() else credit
  Placing { places: chosen, headroom: max(ceiling - credit, 0) }
}

// Runs the stages. Returns the best plan that it found to meet every need, and the branches that
// its budget left no room for.
fn Board.meet_needs(self, effort: Size) -> (List<Pair>?, List<Branch>) {
  side = min(@offers.size, @places.size)
  var search = Search { budget: budgets.for_search(effort, side, @needs.size) }
  var root = Branch { prices: List.filled(@needs.size, 0) }

  // 1. Find any plan that meets the needs.
  richest = @explore(root, edit search)
  @find_first_plan(edit search)
  if search.found is none { return (none, search.open) }

  // 2. Price the needs. Prices need a plan to aim at, so they couldn't come first.
  @price_root(edit root, richest, edit search)

  // 3. Search for a short while. Starting over lets every branch inherit the root's prices.
  search.open = [root]
  @work_through(edit search, budgets.steps_before_reworking)
  if search.open.is_empty() { return (search.found, []) }

  // 4. Rework the best plan. The result is kept apart, since it would change the prices that the
  // search tries, and so could keep it from a better plan that it would have found.
  reworked = @rework(edit root, search, budgets.for_reworking(effort))
  if not reworked.can_improve_in(root) { return (reworked.found, []) }

  // 5. Search on, and take the better plan.
  @work_through(edit search, budgets.all_steps)
  best = if reworked.credit > search.credit { reworked.found } else { search.found }
  (best, search.open.map(branch => Branch { ..branch, ceiling: min(branch.ceiling, root.ceiling) }))
}
