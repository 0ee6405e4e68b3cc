// Pairs rows with columns for the greatest total gain, by the Hungarian method.
//
// graph.min_cost_assignment does this for u32 costs, which are too narrow for exact Points.

// Returns each row's column, or none for the rows that are left over if there are too few columns.
// The time is at worst the square of the smaller side times the larger.
pub fn best_pairs(rows: Size, columns: Size, gain: fn(Int, Int) -> i128) -> List<Int?> {
  if rows > columns {
    return solve(
      List.filled_by(columns, column => List.filled_by(rows, row => gain(row, column))),
      rows,
    )
  }

  var column_of = List<Int?>.filled(rows, none)
  gains = List.filled_by(rows, row => List.filled_by(columns, column => gain(row, column)))
  for column, owner in solve(gains, columns) {
    if owner is some(row) { column_of[row] = column }
  }

  column_of
}

// Each row that has a column would gain no more from any other, once their prices are deducted.
// Free columns cost nothing, so no other pairing of those rows has a greater total.
type Market { owners: List<Int?>, prices: List<i128> }

// The cheapest known way to reach a column: `cost` is the gain that's given up, and `previous` is
// the column whose owner would move here, or none if the new row would.
type Route { cost: i128, previous: Int? = none, is_settled: Bool = false }

// Returns each column's row. There can't be more rows than columns.
fn solve(gains: [List<i128>], columns: Size) -> List<Int?> {
  var market = Market { owners: List.filled(columns, none), prices: List.filled(columns, 0) }
  for row in 0..gains.size { market.add_row(gains, row) }
  market.owners
}

// Finds the cheapest chain of moves that ends at a free column, as Dijkstra would, and makes them.
fn Market.add_row(edit self, gains: [List<i128>], row: Int) {
  var routes = List.filled_by(@prices.size, to => Route { cost: @prices[to] - gains[row][to] })
  var column = @nearest(routes)
  while @owners[column] is some(owner) {
    routes[column].is_settled = true
    cost_to_leave = routes[column].cost + gains[owner][column] - @prices[column]
    for to, gain in gains[owner] {
      cost = cost_to_leave + @prices[to] - gain
      if cost < routes[to].cost { routes[to] = Route { cost, previous: column } }
    }

    column = @nearest(routes)
  }

  for to, route in routes {
    if route.is_settled { @prices[to] += routes[column].cost - route.cost }
  }

  while routes[column].previous is some(previous) {
    @owners[column] = @owners[previous]
    column = previous
  }

  @owners[column] = row
}

// A free column wins a tie. A season has many matches of equal value, so this ends most searches
// at once.
fn Market.nearest(self, routes: [Route]) -> Int {
  var best = routes.find_where(route => not route.is_settled) else panic("no column is free")
  for column, route in routes {
    if route.is_settled or route.cost > routes[best].cost { continue }

    wins_tie = @owners[column] is none and @owners[best] is not none
    if route.cost < routes[best].cost or wins_tie { best = column }
  }

  best
}
