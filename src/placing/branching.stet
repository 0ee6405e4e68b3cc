// The state of the search, and how it divides the plans into branches and works through them.
part of placing

// A part of the search: the plans that have all of the reserved pairs and none of the banned ones.
data Branch {
  reserved: List<Pair> = [],
  banned: List<Pair> = [],
  ceiling: Int = Int.max_value(),  // No plan here that meets every need earns more credit.
  prices: List<Price> = [],        // one for each need
}

// Divides a branch by the first of these pairs that a plan lacks. The last part has them all.
fn Branch.split(self, pairs: [Pair]) -> List<Branch> {
  List.filled_by(pairs.size + 1, kept => Branch {
    ..self,
    reserved: @reserved + pairs[..kept],
    banned: @banned + pairs[kept..].first_items(1),
  })
}

type Search {
  budget: Budget,
  open: List<Branch> = [],
  found: List<Pair>? = none,  // the best plan so far that meets every need
  credit: Int = -1,           // what that plan earns
}

fn Search.next(edit self) -> Branch? {
  if @budget.pay_for_branch() { @open.pop() } else { none }
}

fn Search.can_improve_in(self, branch: Branch) -> Bool { branch.ceiling > @credit }

// Finds a branch's best plan for these needs, and pays for it and for its tallies.
fn Search.solve(edit self, board: Board, branch: Branch, favored: [Need]) -> List<Pair> {
  Solution { plan, steps } = board.best(branch, favored)
  pairs = board.offers.size * board.places.size
  tallies = plan.size * board.needs.size
  @budget.spend(effort: pairs * (favored.size + 1) + tallies, steps: steps + tallies)
  plan
}

// The same, and keeps the plan if it's the best so far.
fn Search.solve_and_keep(edit self, board: Board, branch: Branch, favored: [Need]) -> List<Pair> {
  plan = @solve(board, branch, favored)
  credit = board.total_credit(plan)
  if credit > @credit and board.needs.all(need => board.surplus(plan, need) >= 0) {
    @found = plan
    @credit = credit
  }

  plan
}

// Explores the open branches, with no prices, until a plan meets every need or it has to stop.
fn Board.find_first_plan(self, edit search: Search) {
  while search.found is none { _ = @explore(search.next() else return, edit search) }
}

// Explores the open branches until there are none, or the budget or these steps have run out.
fn Board.work_through(self, edit search: Search, steps: Int) {
  stop_at = search.budget.steps_left - steps
  while search.budget.steps_left > stop_at {
    var branch = search.next() else return
    @tighten(edit branch, edit search)
    if search.can_improve_in(branch) { _ = @explore(branch, edit search) }
  }
}

// Returns a branch's richest plan, and splits the branch unless that plan settles it.
fn Board.explore(self, take branch: Branch, edit search: Search) -> List<Pair> {
  richest = search.solve_and_keep(self, branch, [])
  branch.ceiling = min(branch.ceiling, @total_credit(richest))
  if search.can_improve_in(branch)
      and @pairs_to_reserve(branch, richest, edit search) is some(pairs) {
    search.open.append(branch.split(pairs))
  }

  richest
}

// Gathers the needs that compete with one that the richest plan leaves unmet, and returns just
// enough pairs to meet one of them. Returns none if they can't all be met.
fn Board.pairs_to_reserve(
  self,
  branch: Branch,
  richest: [Pair],
  edit search: Search,
) -> List<Pair>? {
  var plan = copy richest, rivals = List<Need>()
  loop {
    unmet = @needs.first_where(need => @surplus(plan, need) < 0 and not rivals.has(need)) else break
    rivals.push(unmet)
    plan = try @best_if_enough(branch, [unmet], edit search)
    if rivals.size > 1 { plan = try @best_if_enough(branch, rivals, edit search) }
  }

  // The best pairs to try are those that help most, and give up least of their place's credit.
  var displaced = List.filled(@places.size, 0)
  for pair in richest { displaced[pair.place] = @credit(pair) }
  already = branch.reserved.size
  plan[already..].sort_by(pair => displaced[pair.place] - @gain(pair, rivals))

  for end in already + 1..=plan.size {
    if rivals.any(need => @surplus(plan[..end], need) >= 0) { return copy plan[already..end] }
  }

  panic("a plan with as many pairs as the rivals want in all meets one of them")
}

// Returns none if even the best plan for these needs helps them less than they want in all.
fn Board.best_if_enough(self, branch: Branch, needs: [Need], edit search: Search) -> List<Pair>? {
  plan = search.solve(self, branch, needs)
  if needs.sum(need => @surplus(plan, need)) >= 0 { plan } else { none }
}
