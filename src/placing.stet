// Chooses a place for each replacement, so that together they earn the most credit. If that would
// miss a minimum, and another placing would meet them all, the minimums come first.
import ./assignment
import ./contracts { Contract, Minimum }
import ./problems { Problem }
import ./replacements { Offer }
import ./seasons { Place }
import ./termination

// An offer and a place, by their positions.
data Pair { offer: Int, place: Int }

// A minimum that's missed unless `shortfall` replacements count toward it.
data Need { minimum: Minimum, shortfall: Int }

type Board { contract: read Contract, places: [Place], offers: [Offer], needs: List<Need> }

// Meeting several overlapping minimums at once is as hard as set cover, so a contrived season could
// keep the search going for years. It refuses the season after this many wrong turns, and never
// guesses.
const default_max_dead_ends = 1000

// Returns the position of each offer's place, or none if it gets none. The points of all the places
// have to add up to an Int.
pub fn choose(
  contract: Contract,
  places: [Place],
  offers: [Offer],
  max_dead_ends: Size = default_max_dead_ends,
) -> List<Int?> {
  var needs = List<Need>()
  for minimum in contract.minimums {
    tally = termination.tally(contract, minimum, places)
    if tally.is_missed() {
      needs.push(Need { minimum, shortfall: tally.required - tally.counted })
    }
  }

  board = Board { contract, places, offers, needs }
  var dead_ends_left = max_dead_ends
  plan = board.meet_needs(Decisions {}, edit dead_ends_left) else board.best(Decisions {}, [])

  var chosen = List<Int?>.filled(offers.size, none)
  for pair in plan { chosen[pair.offer] = pair.place }
  chosen
}

// The pairs that the search has set aside for the minimums, and those that led to a dead end.
data Decisions { reserved: List<Pair> = [], banned: List<Pair> = [] }

// Returns a plan that meets every need, or none if there isn't one. It reserves a pair at a time,
// until placing the rest for the most credit leaves no need unmet.
fn Board.meet_needs(self, take decisions: Decisions, edit dead_ends_left: Size) -> List<Pair>? {
  loop {
    plan = @best(decisions, [])
    if @needs.all(need => @surplus(plan, need) >= 0) { return plan }

    pair = try @pair_to_reserve(decisions, plan)
    deeper = Decisions { ..decisions, reserved: decisions.reserved + [pair] }
    if @meet_needs(deeper, edit dead_ends_left) is some(found) { return found }

    if dead_ends_left == 0 { fail Problem.replacements_too_entangled }
    dead_ends_left -= 1
    decisions.banned.push(pair)
  }
}

// Given a plan that leaves a need unmet, gathers the needs that compete with that one, and returns
// the pair that does most for them. Returns none if they can't all be met.
fn Board.pair_to_reserve(self, decisions: Decisions, take plan: List<Pair>) -> Pair? {
  var rivals = List<Need>()
  while @needs.first_where(need => @surplus(plan, need) < 0 and not rivals.has(need))
      is some(unmet) {
    rivals.push(unmet)
    plan = try @best_if_enough(decisions, [unmet])
    if rivals.size > 1 { plan = try @best_if_enough(decisions, rivals) }
  }

  open = plan.filter(pair => not decisions.reserved.has(pair))
  open.max_by(pair => @gain(pair, rivals)) else panic("the reserved pairs weren't enough alone")
}

// Returns none if even the best plan for these needs is short of their combined shortfall.
fn Board.best_if_enough(self, decisions: Decisions, needs: [Need]) -> List<Pair>? {
  plan = @best(decisions, needs)
  if needs.sum(need => @surplus(plan, need)) >= 0 { plan } else { none }
}

// Returns the plan that counts most often toward the favored needs, and then earns the most credit.
fn Board.best(self, decisions: Decisions, favored: [Need]) -> List<Pair> {
  var plan = decisions.reserved

  // Sorting by id keeps the order of the input from settling a tie.
  offers = positions(@offers.size)
    .filter(at => @offers[at].accepted is not :no and not plan.any(pair => pair.offer == at))
    .sorted_by(at => @offers[at].id)
  places = positions(@places.size)
    .filter(at => @places[at].fate is :lost and not plan.any(pair => pair.place == at))
    .sorted_by(at => @places[at].id)

  columns = assignment.best_pairs(offers.size, places.size, (row, column) => {
    pair = Pair { offer: offers[row], place: places[column] }
    if @allows(pair, decisions) { @gain(pair, favored) } else { 0 }
  })

  // The solver pairs all that it can, even where nothing is gained.
  for row, column in columns {
    pair = Pair { offer: offers[row], place: places[column else continue] }
    if @allows(pair, decisions) { plan.push(pair) }
  }

  plan
}

fn Board.allows(self, pair: Pair, decisions: Decisions) -> Bool {
  @offers[pair.offer].may_fill(@places[pair.place], @contract) and not decisions.banned.has(pair)
}

// Counting toward one need outweighs all the credit that a season can earn.
fn Board.gain(self, pair: Pair, favored: [Need]) -> i128 {
  credit = min(@offers[pair.offer].airing.points, @places[pair.place].promised.points)
  (i128(favored.count(need => @helps(pair, need))) << 63) + credit
}

fn Board.surplus(self, plan: [Pair], need: Need) -> Int {
  plan.count(pair => @helps(pair, need)) - need.shortfall
}

fn Board.helps(self, pair: Pair, need: Need) -> Bool {
  promised = @places[pair.place].promised.category
  termination.counts_toward(@contract, need.minimum, promised, @offers[pair.offer].airing)
}

fn positions(size: Size) -> List<Int> { List.filled_by(size, at => at) }
