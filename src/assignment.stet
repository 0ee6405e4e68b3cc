// Pairs rows with columns for the greatest total gain, by the Hungarian method.
//
// graph.min_cost_assignment does this for u32 costs, which are too narrow for exact Points.

pub data Pairing {
  columns: List<Int?>,  // for each row, or none for those that are left over
  steps: Int,           // how many times the solver looked at a gain
}

// The steps are at best the product of the two sides, and at worst that times the smaller side.
pub fn best_pairs(rows: Size, columns: Size, gain: fn(Int, Int) -> i128) -> Pairing {
  if rows > columns {
    market =
      solve(List.filled_by(columns, column => List.filled_by(rows, row => gain(row, column))), rows)
    return Pairing { columns: market.owners, steps: market.steps }
  }

  var column_of = List<Int?>.filled(rows, none)
  gains = List.filled_by(rows, row => List.filled_by(columns, column => gain(row, column)))
  market = solve(gains, columns)
  for column, owner in market.owners {
    if owner is some(row) { column_of[row] = column }
  }

  Pairing { columns: column_of, steps: market.steps }
}

// Each row that has a column would gain no more from any other, once their prices are deducted.
// Free columns cost nothing, so no other pairing of those rows has a greater total.
type Market { owners: List<Int?>, prices: List<i128>, steps: Int = 0 }

// The cheapest known way to reach a column: `cost` is the gain that's given up, and `previous` is
// the column whose owner would move here, or none if the new row would.
type Route { cost: i128, previous: Int? = none, is_settled: Bool = false }

// There can't be more rows than columns.
fn solve(gains: [List<i128>], columns: Size) -> Market {
  var market = Market { owners: List.filled(columns, none), prices: List.filled(columns, 0) }
  for row in 0..gains.size { market.add_row(gains, row) }
  market
}

// Finds the cheapest chain of moves that ends at a free column, as Dijkstra would, and makes them.
fn Market.add_row(edit self, gains: [List<i128>], row: Int) {
  var routes = List.filled_by(@prices.size, to => Route { cost: @prices[to] - gains[row][to] })
  var column = @nearest(routes)
  @steps += routes.size
  while @owners[column] is some(owner) {
    routes[column].is_settled = true
    cost_to_leave = routes[column].cost + gains[owner][column] - @prices[column]
    for to, gain in gains[owner] {
      cost = cost_to_leave + @prices[to] - gain
      if cost < routes[to].cost { routes[to] = Route { cost, previous: column } }
    }

    column = @nearest(routes)
    @steps += routes.size
  }

  for to, route in routes {
    if route.is_settled { @prices[to] += routes[column].cost - route.cost }
  }

  while routes[column].previous is some(previous) {
    @owners[column] = @owners[previous]
    column = previous
  }

  @owners[column] = row
}

// A free column wins a tie. A season has many matches of equal value, so this ends most searches
// at once.
fn Market.nearest(self, routes: [Route]) -> Int {
  var best = routes.find_where(route => not route.is_settled) else panic("no column is free")
  for column, route in routes {
    if route.is_settled or route.cost > routes[best].cost { continue }

    wins_tie = @owners[column] is none and @owners[best] is not none
    if route.cost < routes[best].cost or wins_tie { best = column }
  }

  best
}
