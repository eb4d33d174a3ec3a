// Finds the two cheapest patterns for one received point.

import ./code { Code, max_dimension, parity_at }

// For each coordinate, the squared distances to its nearest even level and its nearest odd one.
pub type Costs = [[Int; 2]; max_dimension]

// The number of the cheapest pattern, its cost, and the cost of the next cheapest.
pub data Ranking { best: Int, best_cost: Int, second_cost: Int }

fn Ranking.starting_with(cost: Int) -> Ranking {
  Ranking { best: 0, best_cost: cost, second_cost: Int.max_value() }
}

// Patterns have to be offered in order, so that the smallest number wins a tie.
fn Ranking.offer(edit self, number: Int, cost: Int) {
  @best = if cost < @best_cost { number } else { @best }
  @second_cost = min(@second_cost, max(cost, @best_cost))
  @best_cost = min(@best_cost, cost)
}

pub fn rank_each_pattern(code: Code, costs: Costs) -> Ranking {
  var ranking = Ranking.starting_with(pattern_cost(code, costs, 0))
  for number in 1..code.patterns.size { ranking.offer(number, pattern_cost(code, costs, number)) }
  ranking
}

fn pattern_cost(code: Code, costs: Costs, number: Int) -> Int {
  pattern = code.patterns[number]
  var total = 0
  for i in 0..code.dimension { total += costs[i][parity_at(pattern, i)] }
  total
}
