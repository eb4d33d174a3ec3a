// Finds the two cheapest patterns for one received point.

import ./code { Code, e8_patterns, max_dimension, parity_at }

// For each coordinate, the squared distances to its nearest even level and its nearest odd one.
pub type Costs = [[Cost; 2]; max_dimension]

// No sample is more than half the range from another.
pub type Cost = Int where 0 <= it <= 32_768 * 32_768

// The number of the cheapest pattern, its cost, and the cost of the next cheapest.
pub data Ranking { best: Int, best_cost: Int, second_cost: Int }

fn Ranking.starting_with(cost: Int) -> Ranking {
  Ranking { best: 0, best_cost: cost, second_cost: Int.max_value() }
}

// Patterns have to be offered in order, so that the smallest number wins a tie.
fn Ranking.offer(edit self, number: Int, cost: Int) {
  @best = if cost < @best_cost { number } else { @best }
  @second_cost = min(@second_cost, max(cost, @best_cost))
  @best_cost = min(@best_cost, cost)
}

pub fn rank_each_pattern(code: Code, costs: Costs) -> Ranking {
  claim result.ranks(code, costs, code.patterns.size)

  var ranking = Ranking.starting_with(pattern_cost(code, costs, 0))
  for number in 1..code.patterns.size {
    invariant ranking.ranks(code, costs, number)

    ranking.offer(number, pattern_cost(code, costs, number))
  }

  ranking
}

fn pattern_cost(code: Code, costs: Costs, number: Int) -> Int {
  claim result == cost_of(code, costs, number)

  pattern = code.patterns[number]
  var total = 0
  for i in 0..code.dimension { total += costs[i][parity_at(pattern, i)] }
  total
}

// Gives the ranking of rank_each_pattern for E8. Its patterns are the rows of a Hadamard matrix and
// their complements, so one fast transform prices all 16.
pub fn rank_e8(code: Code, costs: Costs) -> Ranking {
  proved require code.is_e8()
  claim result.ranks(code, costs, 16)

  var both = 0, leanings = [0; 8]
  for i in 0..8 {
    both += costs[i][0] + costs[i][1]
    leanings[i] = costs[i][0] - costs[i][1]
  }

  // Each of these is a pattern's cost minus its complement's, and their sum is always `both`.
  gaps = hadamard(leanings)
  prove every n in 0..8 {
    both + gaps[n] == 2 * cost_of(code, costs, n)
      and both - gaps[n] == 2 * cost_of(code, costs, n + 8)
  }

  var ranking = Ranking.starting_with((both + gaps[0]) / 2)
  for number in 1..8 { ranking.offer(number, (both + gaps[number]) / 2) }
  for number in 8..16 { ranking.offer(number, (both - gaps[number - 8]) / 2) }
  ranking
}

// Item n of the result is the sum of each x[i], negated if n & i has an odd number of bits set.
fn hadamard(x: [Int; 8]) -> [Int; 8] { butterflies(butterflies(butterflies(x))) }

fn butterflies(x: [Int; 8]) -> [Int; 8] {
  [
    x[0] + x[1],
    x[2] + x[3],
    x[4] + x[5],
    x[6] + x[7],
    x[0] - x[1],
    x[2] - x[3],
    x[4] - x[5],
    x[6] - x[7],
  ]
}

// The claims are written in terms of these definitions, which are never compiled.

pub spec fn cost_before(code: Code, costs: Costs, number: Int, end: Int) -> Int {
  if end <= 0 or end > max_dimension { return 0 }
  cost_before(code, costs, number, end - 1) + costs[end - 1][code.parity(number, end - 1)]
}

pub spec fn cost_of(code: Code, costs: Costs, number: Int) -> Int {
  cost_before(code, costs, number, code.dimension)
}

// Whether this is the right ranking of the first few patterns.
pub spec fn Ranking.ranks(self, code: Code, costs: Costs, count: Int) -> Bool {
  0 <= @best < count
    and @best_cost == cost_of(code, costs, @best)
    and @best_cost <= @second_cost
    and (every n in 0..@best { cost_of(code, costs, n) > @best_cost })
    and (every n in 0..count { n == @best or cost_of(code, costs, n) >= @second_cost })
    and if count == 1 {
      @second_cost == Int.max_value()
    } else {
      any n in 0..count { n != @best and cost_of(code, costs, n) == @second_cost }
    }
}
