// Finds the two cheapest patterns for one received point.

import ./code { Code, max_dimension, parity_at }

// For each coordinate, the squared distances to its nearest even level and its nearest odd one.
pub type Costs = [[Cost; 2]; max_dimension]

// No sample is more than half the range from another.
pub type Cost = Int where 0 <= it <= 32_768 * 32_768

// The number of the cheapest pattern, its cost, and the cost of the next cheapest.
pub data Ranking { best: Int, best_cost: Int, second_cost: Int }

fn Ranking.starting_with(cost: Int) -> Ranking {
  Ranking { best: 0, best_cost: cost, second_cost: Int.max_value() }
}

// Patterns have to be offered in order, so that the smallest number wins a tie.
fn Ranking.offer(edit self, number: Int, cost: Int) {
  @best = if cost < @best_cost { number } else { @best }
  @second_cost = min(@second_cost, max(cost, @best_cost))
  @best_cost = min(@best_cost, cost)
}

pub fn rank_each_pattern(code: Code, costs: Costs) -> Ranking {
  claim result.ranks(code, costs, code.patterns.size)

  // This follows from the ranking, but a proof in a caller's program needs it said plainly.
  claim 0 <= result.best_cost <= result.second_cost

  var ranking = Ranking.starting_with(pattern_cost(code, costs, 0))
  for number in 1..code.patterns.size {
    // The patterns so far have been ranked.
    invariant ranking.ranks(code, costs, number) and ranking.best_cost >= 0

    ranking.offer(number, pattern_cost(code, costs, number))
  }

  ranking
}

fn pattern_cost(code: Code, costs: Costs, number: Int) -> Int {
  claim result == cost_of(code, costs, number) and result >= 0

  pattern = code.patterns[number]
  var total = 0
  for i in 0..code.dimension { total += costs[i][parity_at(pattern, i)] }
  total
}

// The claims are written in terms of these definitions, which are never compiled.

pub spec fn cost_before(code: Code, costs: Costs, number: Int, end: Int) -> Int {
  if end <= 0 or end > max_dimension { return 0 }
  cost_before(code, costs, number, end - 1) + costs[end - 1][code.parity(number, end - 1)]
}

pub spec fn cost_of(code: Code, costs: Costs, number: Int) -> Int {
  cost_before(code, costs, number, code.dimension)
}

// Whether this is the right ranking of the first few patterns.
pub spec fn Ranking.ranks(self, code: Code, costs: Costs, count: Int) -> Bool {
  0 <= @best < count
    and @best_cost == cost_of(code, costs, @best)
    and @best_cost <= @second_cost
    and (every n in 0..@best { cost_of(code, costs, n) > @best_cost })
    and (every n in 0..count { n == @best or cost_of(code, costs, n) >= @second_cost })
    and if count == 1 {
      @second_cost == Int.max_value()
    } else {
      any n in 0..count { n != @best and cost_of(code, costs, n) == @second_cost }
    }
}
