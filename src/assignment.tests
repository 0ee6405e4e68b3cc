import graph
import random

type Side = Int where 0 <= it <= 25

test "a row gives up its best column if another row needs it more" {
  gains: [[i128; 2]; 2] = [[10, 9], [8, 0]]
  expect best_pairs(2, 2, (row, column) => gains[row][column]).columns == [1, 0]
}

test "gains as much as the standard library's solver" (rows: Side, columns: Side, seed: u64) {
  var rng = random.new(seed)
  highest = [1, 5, 1_000_000][rng.below(3)]  // The small ranges make many ties.
  costs = List.filled_by(rows * columns, _ => u32(rng.below(highest + 1)))

  // Scaling the gains far beyond an Int doesn't change which pairing is best.
  found =
    best_pairs(rows, columns, (row, column) => i128(highest - costs[row * columns + column]) << 70)
  reference = graph.min_cost_assignment(rows, columns, costs)

  var used = Set<Int>(), excess = 0
  for row in 0..rows {
    if reference[row] is some(column) { excess -= costs[row * columns + column] }
    if found.columns[row] is some(column) {
      expect not used.has(column)
      used.add(column)
      excess += costs[row * columns + column]
    }
  }

  expect used.size == min(rows, columns) and excess == 0
}
