// Finds the two nearest patterns for one received point, for the plain decoder. A pattern's error
// is the squared distance to the point's rounding within it.

import ./code { Code, max_dimension, parity_at }

// For each coordinate, the squared distances to its nearest even level and its nearest odd one.
pub type Squares = [[Square; 2]; max_dimension]

// No sample is more than half the range from another.
pub type Square = Int where 0 <= it <= 32_768 * 32_768

// The number of the nearest pattern, its error, and the error of the next nearest.
pub data Ranking { best: Int, best_error: Int, second_error: Int }

fn Ranking.starting_with(error: Int) -> Ranking {
  Ranking { best: 0, best_error: error, second_error: Int.max_value() }
}

// Patterns have to be offered in order, so that the smallest number wins a tie.
fn Ranking.offer(edit self, number: Int, error: Int) {
  @best = if error < @best_error { number } else { @best }
  @second_error = min(@second_error, max(error, @best_error))
  @best_error = min(@best_error, error)
}

pub fn rank_each_pattern(code: Code, squares: Squares) -> Ranking {
  claim result.ranks(code, squares, code.patterns.size)

  // This follows from the ranking, but a proof in a caller's program needs it said plainly.
  claim 0 <= result.best_error <= result.second_error

  var ranking = Ranking.starting_with(pattern_error(code, squares, 0))
  for number in 1..code.patterns.size {
    // The patterns so far have been ranked.
    invariant ranking.ranks(code, squares, number) and ranking.best_error >= 0

    ranking.offer(number, pattern_error(code, squares, number))
  }

  ranking
}

fn pattern_error(code: Code, squares: Squares, number: Int) -> Int {
  claim result == error_of(code, squares, number) and result >= 0

  pattern = code.patterns[number]
  var total = 0
  for i in 0..code.dimension { total += squares[i][parity_at(pattern, i)] }
  total
}

// The claims are written in terms of these definitions, which are never compiled.

pub spec fn pattern_error_before(code: Code, squares: Squares, number: Int, end: Int) -> Int {
  if end <= 0 or end > max_dimension { return 0 }
  pattern_error_before(code, squares, number, end - 1)
    + squares[end - 1][code.parity(number, end - 1)]
}

pub spec fn error_of(code: Code, squares: Squares, number: Int) -> Int {
  pattern_error_before(code, squares, number, code.dimension)
}

// Whether this is the right ranking of the first few patterns.
pub spec fn Ranking.ranks(self, code: Code, squares: Squares, count: Int) -> Bool {
  0 <= @best < count
    and @best_error == error_of(code, squares, @best)
    and @best_error <= @second_error
    and (every n in 0..@best { error_of(code, squares, n) > @best_error })
    and (every n in 0..count { n == @best or error_of(code, squares, n) >= @second_error })
    and if count == 1 {
      @second_error == Int.max_value()
    } else {
      any n in 0..count { n != @best and error_of(code, squares, n) == @second_error }
    }
}
