// Chooses a place for each replacement. Of the placings that meet every minimum, or of them all if
// none does, it looks for the one that earns the most credit.
import random
import ./assignment
import ./contracts { Contract, Minimum, Points }
import ./placing/budgets { Budget, default_effort }
import ./problems { Problem }
import ./replacements { Offer }
import ./seasons { Place }
import ./termination

// An offer and a place, by their positions on the board.
data Pair { offer: Int, place: Int }

// This outweighs all the credit that a season can earn.
const top_price: i128 = 1 << 63

// A negative price would let the search rule out the best plan.
type Price = i128 where 0 <= it <= top_price

// A minimum that's missed unless `shortfall` replacements count toward it. When the need is
// favored, each that does gains `price`.
data Need { position: Int, shortfall: Int, price: Price = top_price }

// A lost place. Its category is a position among those of the lost places.
data Vacancy { points: Points, category: Int }

// An offer, and what the contract makes of it in each lost place.
data Candidate {
  points: Points,
  may_fill: List<Bool>,      // for each place
  counts: List<List<Bool>>,  // for each need, and then for each category of place
}

// All that the search knows. It holds no names, so a pair takes the same time to weigh however long
// the input's lists are.
type Board {
  places: List<Vacancy>,
  offers: List<Candidate>,
  needs: List<Need>,
  grain: Int,  // Every credit is a multiple of this.
}

pub data Placing {
  places: List<Int?>,  // the position of each offer's place, or none if it gets none
  // the most that the placings which the search didn't reach could add to the credit
  headroom: Points,
}

// How many times a branch's prices are adjusted before it's split.
const pricing_rounds = 25

// The points of all the places have to add up to an Int above 0. Fails if the budget runs out
// before it's known whether the minimums can be met.
pub fn choose(
  contract: Contract,
  places: [Place],
  offers: [Offer],
  effort: Size = default_effort,
) -> Placing {
  // Sorting by id keeps the order of the input from settling a tie.
  lost =
    positions(places.size).filter(at => places[at].fate is :lost).sorted_by(at => places[at].id)

  // An offer that can fill no place would use up effort, and could tip a tie.
  usable = positions(offers.size)
    .filter(at => lost.any(place => offers[at].may_fill(places[place], contract)))
    .sorted_by(at => offers[at].id)

  board = Board(contract, places, lost.map(at => places[at]), usable.map(at => offers[at]))
  (found, unexplored) = board.meet_needs(effort)
  if found is none and not unexplored.is_empty() { fail Problem.replacements_too_entangled }

  plan = found else board.best(Branch {}, []).plan
  var chosen = List<Int?>.filled(offers.size, none)
  for pair in plan { chosen[usable[pair.offer]] = lost[pair.place] }
  credit = board.total_credit(plan)
  ceiling = unexplored.map(branch => branch.ceiling).max() else credit
  Placing { places: chosen, headroom: max(ceiling - credit, 0) }
}

// `places` is the whole season's, and the board has those that are `lost`.
fn Board.new(contract: Contract, places: [Place], lost: [Place], offers: [Offer]) -> Board {
  // The search takes the needs in turn, so their order mustn't be the input's.
  var needs = List<Need>(), missed = List<Minimum>()
  for minimum in contract.minimums.sorted_by(one => one.name) {
    tally = termination.tally(contract, minimum, places)
    if tally.is_missed() {
      needs.push(Need { position: needs.size, shortfall: tally.required - tally.counted })
      missed.push(minimum)
    }
  }

  var categories = Map<Text, Int>(), vacancies = List<Vacancy>()
  for place in lost {
    category = categories.get_or_insert(place.promised.category, categories.size)
    vacancies.push(Vacancy { points: place.promised.points, category })
  }

  names = categories.keys()
  candidates = offers.map(offer => Candidate {
    points: offer.airing.points,
    may_fill: lost.map(place => offer.may_fill(place, contract)),
    counts: missed.map(
      minimum => names.map(name => termination.counts_toward(contract, minimum, name, offer.airing))
    ),
  })

  Board { places: vacancies, offers: candidates, needs, grain: common_grain(places, offers) }
}

spec fn divides(divisor: Int, n: Int) -> Bool { n == 0 or (divisor > 0 and n % divisor == 0) }

// Ceilings are rounded down to a multiple of this, which is only safe if every credit is one.
fn common_grain(places: [Place], offers: [Offer]) -> Int {
  claim every place in places { divides(result, place.promised.points) }
  claim every offer in offers { divides(result, offer.airing.points) }

  common_divisor(
    places.map(place => place.promised.points) + offers.map(offer => offer.airing.points)
  )
}

fn common_divisor(values: [Points]) -> Points {
  claim every value in values { divides(result, value) }

  var divisor: Points = 0
  for value in values { divisor = divisor.gcd(value) }
  divisor
}

// A part of the search: the plans that have all of the reserved pairs and none of the banned ones.
data Branch {
  reserved: List<Pair> = [],
  banned: List<Pair> = [],
  ceiling: Int = Int.max_value(),  // No plan here that meets every need earns more credit.
  prices: List<Price> = [],        // one for each need
}

// Divides a branch by the first of these pairs that a plan lacks. The last part has them all.
fn Branch.split(self, pairs: [Pair]) -> List<Branch> {
  List.filled_by(pairs.size + 1, kept => Branch {
    ..self,
    reserved: @reserved + pairs[..kept],
    banned: @banned + pairs[kept..].first_items(1),
  })
}

type Search {
  budget: Budget,
  open: List<Branch> = [],
  found: List<Pair>? = none,  // the best plan so far that meets every need
  credit: Int = -1,           // what that plan earns
}

fn Search.next(edit self) -> Branch? {
  if @budget.pay_for_branch() { @open.pop() } else { none }
}

fn Search.can_improve_in(self, branch: Branch) -> Bool { branch.ceiling > @credit }

// Finds a branch's best plan for these needs, and pays for it and for its tallies.
fn Search.solve(edit self, board: Board, branch: Branch, favored: [Need]) -> List<Pair> {
  Solution { plan, steps } = board.best(branch, favored)
  pairs = board.offers.size * board.places.size
  tallies = plan.size * board.needs.size
  @budget.spend(effort: pairs * (favored.size + 1) + tallies, steps: steps + tallies)
  plan
}

// The same, and keeps the plan if it's the best so far.
fn Search.solve_and_keep(edit self, board: Board, branch: Branch, favored: [Need]) -> List<Pair> {
  plan = @solve(board, branch, favored)
  credit = board.total_credit(plan)
  if credit > @credit and board.needs.all(need => board.surplus(plan, need) >= 0) {
    @found = plan
    @credit = credit
  }

  plan
}

// Searches by branch and bound. Returns the best plan that it found to meet every need, and the
// branches that its budget left no room for.
fn Board.meet_needs(self, effort: Size) -> (List<Pair>?, List<Branch>) {
  side = min(@offers.size, @places.size)
  var search = Search { budget: budgets.for_search(effort, side, @needs.size) }
  var root = Branch { prices: List.filled(@needs.size, 0) }
  richest = @explore(root, edit search)
  while search.found is none {
    _ = @explore(search.next() else return (none, search.open), edit search)
  }

  // Prices need a plan to aim at. Starting over with one lets every branch inherit the root's.
  @reprice(edit root, richest, search.credit)
  @tighten(edit root, edit search)

  // Prices that aim at a poor plan overshoot. So if they haven't settled it, find a better one, and
  // start them again.
  if search.can_improve_in(root) {
    @bid_for_needs(richest, edit search)
    root.prices = List.filled(@needs.size, 0)
    @reprice(edit root, richest, search.credit)
  }

  search.open = [root]
  @work_through(edit search, budgets.steps_before_reworking)
  if search.open.is_empty() { return (search.found, []) }

  // The reworked plan is kept apart. It would change the prices that the search tries, and so could
  // keep it from a better plan that it would have found.
  reworked = @rework(edit root, search, budgets.for_reworking(effort))
  if not reworked.can_improve_in(root) { return (reworked.found, []) }

  @work_through(edit search, budgets.all_steps)
  best = if reworked.credit > search.credit { reworked.found } else { search.found }
  (best, search.open.map(branch => Branch { ..branch, ceiling: min(branch.ceiling, root.ceiling) }))
}

// Explores the open branches until there are none, or the budget or these steps have run out.
fn Board.work_through(self, edit search: Search, steps: Int) {
  stop_at = search.budget.steps_left - steps
  while search.budget.steps_left > stop_at {
    var branch = search.next() else return
    @tighten(edit branch, edit search)
    if search.can_improve_in(branch) { _ = @explore(branch, edit search) }
  }
}

// Improves on the best plan so far, by placing a random part of it again and again. Where many
// replacements are alike, the whole search gets lost among placings that tie, but a part is small
// enough to search. A better plan also gives better prices, so the root's ceiling falls to meet it.
fn Board.rework(self, edit root: Branch, so_far: Search, budget: Budget) -> Search {
  var search = Search { budget, found: so_far.found, credit: so_far.credit }
  var rng = random.new(0), round = 0  // The seed is fixed, so a season always gets the same answer.
  while not search.budget.is_spent() and search.can_improve_in(root) {
    plan = search.found else panic("there's no plan to rework")
    freed = min(rng.between(8, 32), plan.size)
    search.open = [Branch { ..root, reserved: rng.sample(plan, plan.size - freed) }]
    @work_through(edit search, budgets.steps_per_part)

    // Pricing the whole board takes about as long as several parts.
    round += 1
    if round % 16 == 0 { @tighten(edit root, edit search) }
  }

  search
}

// Adjusts a branch's prices for some rounds, or until its ceiling rules it out.
fn Board.tighten(self, edit branch: Branch, edit search: Search) {
  for _ in 0..pricing_rounds {
    if search.budget.is_spent() or not search.can_improve_in(branch) { break }

    plan = search.solve_and_keep(self, branch, @priced_needs(branch).filter(need => need.price > 0))
    @reprice(edit branch, plan, search.credit)
  }
}

// Looks for a plan that meets the needs cheaply, since the first that the search finds meets them
// at any cost. As in an auction, each unmet need raises its price until they're all met.
fn Board.bid_for_needs(self, richest: [Pair], edit search: Search) {
  var needs = @needs.map(need => Need { ..need, price: 0 }), plan = copy richest

  // Small raises give up the least credit. They grow, so there are at most about 270 rounds.
  at_stake = i128(@total_credit(richest) - search.credit)
  var raise = at_stake / 4_096 + 1
  while raise <= at_stake and not search.budget.is_spent() {
    if needs.all(need => @surplus(plan, need) >= 0) { return }

    for edit need in needs {
      if @surplus(plan, need) < 0 { need.price = min(need.price + raise, top_price) }
    }

    plan = search.solve_and_keep(self, Branch {}, needs.filter(need => need.price > 0))
    raise += raise / 32 + 1
  }
}

// Returns a branch's richest plan, and splits the branch unless that plan settles it.
fn Board.explore(self, take branch: Branch, edit search: Search) -> List<Pair> {
  richest = search.solve_and_keep(self, branch, [])
  branch.ceiling = min(branch.ceiling, @total_credit(richest))
  if search.can_improve_in(branch)
      and @pairs_to_reserve(branch, richest, edit search) is some(pairs) {
    search.open.append(branch.split(pairs))
  }

  richest
}

fn Board.priced_needs(self, branch: Branch) -> List<Need> {
  List.filled_by(@needs.size, at => Need { ..@needs[at], price: branch.prices[at] })
}

// Lowers a branch's ceiling by Lagrangian relaxation. `plan` has to be its best at its prices.
//
// Suppose that a plan were paid a need's price for each pair by which it passes that need, and
// charged it for each by which it falls short. One that meets every need is never charged, so its
// credit is at most what `plan` gets in all. That holds for any prices that aren't negative.
fn Board.reprice(self, edit branch: Branch, plan: [Pair], credit_to_beat: Int) {
  needs = @priced_needs(branch)
  paid = needs.sum(need => need.price * @surplus(plan, need)) + @total_credit(plan)
  if paid < branch.ceiling { branch.ceiling = Int(max(paid, 0)) / @grain * @grain }

  // Polyak's rule moves the prices toward those that give the lowest ceiling.
  slopes = needs.map(need => {
    surplus = @surplus(plan, need)
    if need.price > 0 { surplus } else { min(surplus, 0) }
  })

  steepness = slopes.sum(slope => slope * slope)
  if steepness == 0 { return }

  for at, slope in slopes {
    price = branch.prices[at] - (paid - credit_to_beat) * slope / steepness
    branch.prices[at] = min(max(price, 0), top_price)
  }
}

// Gathers the needs that compete with one that the richest plan leaves unmet, and returns just
// enough pairs to meet one of them. Returns none if they can't all be met.
fn Board.pairs_to_reserve(
  self,
  branch: Branch,
  richest: [Pair],
  edit search: Search,
) -> List<Pair>? {
  var plan = copy richest, rivals = List<Need>()
  loop {
    unmet = @needs.first_where(need => @surplus(plan, need) < 0 and not rivals.has(need)) else break
    rivals.push(unmet)
    plan = try @best_if_enough(branch, [unmet], edit search)
    if rivals.size > 1 { plan = try @best_if_enough(branch, rivals, edit search) }
  }

  // The best pairs to try are those that help most, and give up least of their place's credit.
  var displaced = List.filled(@places.size, 0)
  for pair in richest { displaced[pair.place] = @credit(pair) }
  already = branch.reserved.size
  plan[already..].sort_by(pair => displaced[pair.place] - @gain(pair, rivals))

  for end in already + 1..=plan.size {
    if rivals.any(need => @surplus(plan[..end], need) >= 0) { return copy plan[already..end] }
  }

  panic("a plan that covers the rivals' combined shortfall meets one of them")
}

// Returns none if even the best plan for these needs is short of their combined shortfall.
fn Board.best_if_enough(self, branch: Branch, needs: [Need], edit search: Search) -> List<Pair>? {
  plan = search.solve(self, branch, needs)
  if needs.sum(need => @surplus(plan, need)) >= 0 { plan } else { none }
}

data Solution { plan: List<Pair>, steps: Int }

// Finds the plan that gains the most, in credit and from the favored needs. It starts with the
// reserved pairs.
fn Board.best(self, branch: Branch, favored: [Need]) -> Solution {
  var plan = branch.reserved
  offers = positions_except(@offers.size, plan.map(pair => pair.offer))
  places = positions_except(@places.size, plan.map(pair => pair.place))
  var allowed = @offers.map(offer => offer.may_fill)
  for pair in branch.banned { allowed[pair.offer][pair.place] = false }

  pairing = assignment.best_pairs(offers.size, places.size, (row, column) => {
    pair = Pair { offer: offers[row], place: places[column] }
    if allowed[pair.offer][pair.place] { @gain(pair, favored) } else { 0 }
  })

  // The solver pairs all that it can, even where nothing is gained.
  for row, column in pairing.columns {
    pair = Pair { offer: offers[row], place: places[column else continue] }
    if allowed[pair.offer][pair.place] { plan.push(pair) }
  }

  // These are about the steps that it takes to list the pairs, and to weigh those that are free.
  listing = 20 * (@offers.size + @places.size) + @offers.size * @places.size / 16
  weighing = offers.size * places.size * (1 + favored.size / 2)
  Solution { plan, steps: listing + weighing + pairing.steps }
}

fn Board.gain(self, pair: Pair, favored: [Need]) -> i128 {
  favored.sum(need => if @helps(pair, need) { need.price } else { 0 }) + @credit(pair)
}

fn Board.credit(self, pair: Pair) -> Int {
  min(@offers[pair.offer].points, @places[pair.place].points)
}

fn Board.total_credit(self, plan: [Pair]) -> Int { plan.sum(pair => @credit(pair)) }

fn Board.surplus(self, plan: [Pair], need: Need) -> Int {
  plan.count(pair => @helps(pair, need)) - need.shortfall
}

fn Board.helps(self, pair: Pair, need: Need) -> Bool {
  @offers[pair.offer].counts[need.position][@places[pair.place].category]
}

fn positions(size: Size) -> List<Int> { List.filled_by(size, at => at) }

fn positions_except(size: Size, taken: [Int]) -> List<Int> {
  var is_taken = List.filled(size, false)
  for at in taken { is_taken[at] = true }
  positions(size).filter(at => not is_taken[at])
}
