// Chooses a place for each replacement, so that together they earn the most credit.
import ./assignment
import ./contracts { Contract, Points }
import ./replacements { Offer }
import ./seasons { Place }

// An offer and a place, by their positions.
data Pair { offer: Int, place: Int }

type Board { contract: read Contract, places: [Place], offers: [Offer] }

// Returns the position of each offer's place, or none if it gets none.
pub fn choose(contract: Contract, places: [Place], offers: [Offer]) -> List<Int?> {
  board = Board { contract, places, offers }

  var chosen = List<Int?>.filled(offers.size, none)
  for pair in board.best() { chosen[pair.offer] = pair.place }
  chosen
}

fn Board.best(self) -> List<Pair> {
  // Sorting by id keeps the order of the input from settling a tie.
  offers = positions(@offers.size)
    .filter(at => @offers[at].accepted is not :no)
    .sorted_by(at => @offers[at].id)
  places =
    positions(@places.size).filter(at => @places[at].fate is :lost).sorted_by(at => @places[at].id)

  columns = assignment.best_pairs(offers.size, places.size, (row, column) => {
    pair = Pair { offer: offers[row], place: places[column] }
    if @allows(pair) { i128(@credit(pair)) } else { 0 }
  })

  // The solver pairs all that it can, even where nothing is gained.
  var plan = List<Pair>()
  for row, column in columns {
    pair = Pair { offer: offers[row], place: places[column else continue] }
    if @allows(pair) { plan.push(pair) }
  }

  plan
}

fn Board.allows(self, pair: Pair) -> Bool {
  @offers[pair.offer].may_fill(@places[pair.place], @contract)
}

fn Board.credit(self, pair: Pair) -> Points {
  min(@offers[pair.offer].airing.points, @places[pair.place].promised.points)
}

fn positions(size: Size) -> List<Int> { List.filled_by(size, at => at) }
