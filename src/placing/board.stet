// The board, and how to find the best plan on it at given prices.
part of placing

// An offer and a place, by their positions on the board.
data Pair { offer: Int, place: Int }

// This outweighs all the credit that a season can earn.
const top_price: i128 = 1 << 63

// A negative price would let the search rule out the best plan.
type Price = i128 where 0 <= it <= top_price

// A minimum that's missed unless `wanted` replacements count toward it. When the need is
// favored, each that does gains `price`.
data Need { position: Int, wanted: Int, price: Price = top_price }

// A lost place. Its category is a position among those of the lost places.
data Vacancy { points: Points, category: Int }

// An offer, and what the contract makes of it in each lost place.
data Candidate {
  points: Points,
  may_fill: List<Bool>,      // for each place
  counts: List<List<Bool>>,  // for each need, and then for each category of place
}

// All that the search knows. It holds no names, so a pair takes the same time to weigh however long
// the input's lists are.
type Board {
  places: List<Vacancy>,
  offers: List<Candidate>,
  needs: List<Need>,
  grain: Int,  // Every credit is a multiple of this.
}

// `places` is the whole season's, and the board has those that are `lost`.
fn Board.new(contract: Contract, places: [Place], lost: [Place], offers: [Offer]) -> Board {
  // The search takes the needs in turn, so their order mustn't be the input's.
  var needs = List<Need>(), missed = List<Minimum>()
  for minimum in contract.minimums.sorted_by(one => one.name) {
    tally = termination.tally(contract, minimum, places)
    if tally.is_missed() {
      needs.push(Need { position: needs.size, wanted: tally.required - tally.counted })
      missed.push(minimum)
    }
  }

  var categories = Map<Text, Int>(), vacancies = List<Vacancy>()
  for place in lost {
    category = categories.get_or_insert(place.promised.category, categories.size)
    vacancies.push(Vacancy { points: place.promised.points, category })
  }

  names = categories.keys()
  candidates = offers.map(offer => Candidate {
    points: offer.airing.points,
    may_fill: lost.map(place => offer.may_fill(place, contract)),
    counts: missed.map(
      minimum => names.map(name => termination.counts_toward(contract, minimum, name, offer.airing))
    ),
  })

  Board { places: vacancies, offers: candidates, needs, grain: common_grain(places, offers) }
}

data Solution { plan: List<Pair>, steps: Int }

// Finds the plan that gains the most, in credit and from the favored needs. It starts with the
// reserved pairs.
fn Board.best(self, branch: Branch, favored: [Need]) -> Solution {
  var plan = branch.reserved
  offers = positions_except(@offers.size, plan.map(pair => pair.offer))
  places = positions_except(@places.size, plan.map(pair => pair.place))
  var allowed = @offers.map(offer => offer.may_fill)
  for pair in branch.banned { allowed[pair.offer][pair.place] = false }

  pairing = assignment.best_pairs(offers.size, places.size, (row, column) => {
    pair = Pair { offer: offers[row], place: places[column] }
    if allowed[pair.offer][pair.place] { @gain(pair, favored) } else { 0 }
  })

  // The solver pairs all that it can, even where nothing is gained.
  for row, column in pairing.columns {
    pair = Pair { offer: offers[row], place: places[column else continue] }
    if allowed[pair.offer][pair.place] { plan.push(pair) }
  }

  // These are about the steps that it takes to list the pairs, and to weigh those that are free.
  listing = 20 * (@offers.size + @places.size) + @offers.size * @places.size / 16
  weighing = offers.size * places.size * (1 + favored.size / 2)
  Solution { plan, steps: listing + weighing + pairing.steps }
}

fn Board.gain(self, pair: Pair, favored: [Need]) -> i128 {
  favored.sum(need => if @helps(pair, need) { need.price } else { 0 }) + @credit(pair)
}

fn Board.credit(self, pair: Pair) -> Int {
  min(@offers[pair.offer].points, @places[pair.place].points)
}

fn Board.total_credit(self, plan: [Pair]) -> Int { plan.sum(pair => @credit(pair)) }

fn Board.surplus(self, plan: [Pair], need: Need) -> Int {
  plan.count(pair => @helps(pair, need)) - need.wanted
}

fn Board.helps(self, pair: Pair, need: Need) -> Bool {
  @offers[pair.offer].counts[need.position][@places[pair.place].category]
}

fn positions(size: Size) -> List<Int> { List.filled_by(size, at => at) }

fn positions_except(size: Size, taken: [Int]) -> List<Int> {
  var is_taken = List.filled(size, false)
  for at in taken { is_taken[at] = true }
  positions(size).filter(at => not is_taken[at])
}

spec fn divides(divisor: Int, n: Int) -> Bool { n == 0 or (divisor > 0 and n % divisor == 0) }

// Ceilings are rounded down to a multiple of this, which is only safe if every credit is one.
fn common_grain(places: [Place], offers: [Offer]) -> Int {
  claim every place in places { divides(result, place.promised.points) }
  claim every offer in offers { divides(result, offer.airing.points) }

  common_divisor(
    places.map(place => place.promised.points) + offers.map(offer => offer.airing.points)
  )
}

fn common_divisor(values: [Points]) -> Points {
  claim every value in values { divides(result, value) }

  var divisor: Points = 0
  for value in values { divisor = divisor.gcd(value) }
  divisor
}
