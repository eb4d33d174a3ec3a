// Finds the two cheapest patterns for one received point.

import ./code { Code, max_dimension, parity_at }

// For each coordinate, the squared distances to its nearest even level and its nearest odd one.
pub type Costs = [[Int; 2]; max_dimension]

// The number of the cheapest pattern, its cost, and the cost of the next cheapest.
pub data Ranking { best: Int, best_cost: Int, second_cost: Int }

fn Ranking.starting_with(cost: Int) -> Ranking {
  Ranking { best: 0, best_cost: cost, second_cost: Int.max_value() }
}

// Patterns have to be offered in order, so that the smallest number wins a tie.
fn Ranking.offer(edit self, number: Int, cost: Int) {
  @best = if cost < @best_cost { number } else { @best }
  @second_cost = min(@second_cost, max(cost, @best_cost))
  @best_cost = min(@best_cost, cost)
}

pub fn rank_each_pattern(code: Code, costs: Costs) -> Ranking {
  var ranking = Ranking.starting_with(pattern_cost(code, costs, 0))
  for number in 1..code.patterns.size { ranking.offer(number, pattern_cost(code, costs, number)) }
  ranking
}

fn pattern_cost(code: Code, costs: Costs, number: Int) -> Int {
  pattern = code.patterns[number]
  var total = 0
  for i in 0..code.dimension { total += costs[i][parity_at(pattern, i)] }
  total
}

// Gives the ranking of rank_each_pattern for E8. Its patterns are the rows of a Hadamard matrix and
// their complements, so one fast transform prices all 16.
pub fn rank_e8(costs: Costs) -> Ranking {
  var both = 0, leanings = [0; 8]
  for i in 0..8 {
    both += costs[i][0] + costs[i][1]
    leanings[i] = costs[i][0] - costs[i][1]
  }

  // Each of these is a pattern's cost minus its complement's, and their sum is always `both`.
  gaps = hadamard(leanings)
  var ranking = Ranking.starting_with((both + gaps[0]) / 2)
  for number in 1..8 { ranking.offer(number, (both + gaps[number]) / 2) }
  for number in 8..16 { ranking.offer(number, (both - gaps[number - 8]) / 2) }
  ranking
}

// Item n of the result is the sum of each x[i], negated if n & i has an odd number of bits set.
fn hadamard(x: [Int; 8]) -> [Int; 8] { butterflies(butterflies(butterflies(x))) }

fn butterflies(x: [Int; 8]) -> [Int; 8] {
  [
    x[0] + x[1],
    x[2] + x[3],
    x[4] + x[5],
    x[6] + x[7],
    x[0] - x[1],
    x[2] - x[3],
    x[4] - x[5],
    x[6] - x[7],
  ]
}
