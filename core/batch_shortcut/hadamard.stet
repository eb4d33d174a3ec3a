// Finds the winning patterns of D4, E7, E8 and the Reed-Muller (16, 5) code.
//
// D4, E8 and the Reed-Muller code have a row of a Hadamard matrix in both halves of each pattern,
// and either half can be flipped. So a small transform of each half prices them all. E7 is E8 with
// a first coordinate that's always 0.

part of batch_shortcut

// The best and second best scores of the rows, and the best row with its gaps.
data RowRanking { best: Row, second: Row, rows: Row, gaps: [Row; 2] }

inline fn best_hadamard_row<n, half>(
  shortcut: BatchShortcut,
  grid: Grid,
  distances: [[Row; half]; 2],
  block: ProofOnly<Block>,
) -> WinningHalves {
  proved require block.grid == grid,
    block.code.dimension == n,
    suits(n, grid),
    shortcut.has_rows_of(block.code)
  proved require are_distances(halves_of(block, 0), distances[0]),
    are_distances(halves_of(block, 1), distances[1])
  claim never panics
  claim result.are_of(block)

  // Each of these is how much nearer a half is to one row of the matrix than to its complement.
  gaps = [hadamard_gaps(grid, distances[0]), hadamard_gaps(grid, distances[1])]
  proof the_transform_gives_the_gaps(block, 0, distances[0], gaps[0])
  proof the_transform_gives_the_gaps(block, 1, distances[1], gaps[1])
  ranking = rank_rows<n, half>(shortcut, gaps, block)

  var halves = [ranking.rows, ranking.rows], numbers: Row = [0; lanes], leads: Row = [0; lanes]
  for k in 0..lanes { leads[k] = (ranking.best[k] -% ranking.second[k]) >> 1 }
  if n % 2 == 0 {
    choose_flip(ranking.gaps[0], shortcut.flips[0], edit halves[0], edit leads)
  }

  choose_flip(ranking.gaps[1], shortcut.flips[1], edit halves[1], edit leads)
  for k in 0..lanes {
    numbers[k] = (halves[0][k] ^ halves[1][k] ^ ranking.rows[k]) >> 8
  }

  prove every k in 0..lanes {
    is_winner(lane(block, k), block.code, numbers[k], halves[0][k], halves[1][k], leads[k])
  } by {
    spec point = lane(block, k)
    spec winner = best_of_row(point, best_row(point, half))
    prove ranking.ranks(shortcut, point, k, half)
    prove halves[0][k] == shortcut.half(winner, 0) and halves[1][k] == shortcut.half(winner, 1)
    prove numbers[k] == shortcut.number(winner) and leads[k] == hadamard_lead(point, half)
    the_best_row_wins(shortcut, block.code, point)
  }

  WinningHalves { halves, numbers, leads }
}

inline fn rank_rows<n, half>(
  shortcut: BatchShortcut,
  gaps: [[Row; half]; 2],
  block: ProofOnly<Block>,
) -> RowRanking {
  proved require block.code.dimension == n, are_gaps(block, 0, gaps[0]), are_gaps(block, 1, gaps[1])
  claim every k in 0..lanes { result.ranks(shortcut, lane(block, k), k, half) }

  var best = row_scores<n>(gaps[0][0], gaps[1][0]), second: Row = [0; lanes]
  var rows: Row = [shortcut.hadamard_rows[0]; lanes], low_gaps = gaps[0][0], high_gaps = gaps[1][0]
  for j in 1..half {
    invariant every k in 0..lanes {
      is_ranked(shortcut, lane(block, k), j, best[k], second[k], rows[k], low_gaps[k], high_gaps[k])
    }

    scores = row_scores<n>(gaps[0][j], gaps[1][j])
    for k in 0..lanes {
      is_better = scores[k] > best[k]
      low_gaps[k] = if is_better { gaps[0][j][k] } else { low_gaps[k] }
      high_gaps[k] = if is_better { gaps[1][j][k] } else { high_gaps[k] }
      rows[k] = if is_better { shortcut.hadamard_rows[j] } else { rows[k] }
      second[k] = max(second[k], min(scores[k], best[k]))
      best[k] = max(best[k], scores[k])
    }

    prove every k in 0..lanes {
      is_ranked(
        shortcut,
        lane(block, k),
        j + 1,
        best[k],
        second[k],
        rows[k],
        low_gaps[k],
        high_gaps[k],
      )
    }
  }

  RowRanking { best, second, rows, gaps: [low_gaps, high_gaps] }
}

inline fn row_scores<n>(first_gaps: Row, second_gaps: Row) -> Row {
  claim every k in 0..lanes { result[k] == score_of_gaps(n, first_gaps[k], second_gaps[k]) }

  var scores: Row = [0; lanes]
  for k in 0..lanes {
    // E7's first half can't be flipped, so its gap counts as it is, plus enough to be positive.
    first = if n % 2 == 0 { size_of(first_gaps[k]) } else { first_gaps[k] +% (1 << 14) }
    scores[k] = first +% size_of(second_gaps[k])
  }

  scores
}

inline fn choose_flip(gaps: Row, flip: Half, edit halves: Row, edit leads: Row) {
  claim every k in 0..lanes {
    halves[k] == (old halves)[k] ^ (if i16.wrap(gaps[k]) < 0 { flip } else { 0 })
      and leads[k] == min((old leads)[k], size_of(gaps[k]))
  }

  for k in 0..lanes {
    halves[k] ^= sign_of(gaps[k]) & flip
    leads[k] = min(leads[k], size_of(gaps[k]))
  }
}

// Transforms how far each distance is beyond half a step. Only the first sum notices that offset.
inline fn hadamard_gaps<half>(grid: Grid, distances: [Row; half]) -> [Row; half] {
  claim every j in 0..half {
    every k in 0..lanes {
      result[j][k] == u16.wrap(transformed(grid, distances, j, k, half))
    }
  } by {
    cases j
    unfold transformed(grid, distances, j, k, half) 9
  }

  var gaps = butterflies(distances)
  if half >= 4 { gaps = butterflies(gaps) }
  if half >= 8 { gaps = butterflies(gaps) }
  for k in 0..lanes { gaps[0][k] -%= u16.wrap(half / 2 * grid.step()) }
  gaps
}

inline fn butterflies<half>(x: [Row; half]) -> [Row; half] {
  claim every i in 0..half {
    every k in 0..lanes { result[i][k] == butterfly(x, i, k) }
  }

  var y = [[u16(0); lanes]; half]
  for i in 0..half / 2 {
    invariant every done in 0..half {
      every k in 0..lanes {
        done % (half / 2) >= i or y[done][k] == butterfly(x, done, k)
      }
    }

    for k in 0..lanes { y[i][k] = x[2 * i][k] +% x[2 * i + 1][k] }
    for k in 0..lanes { y[i + half / 2][k] = x[2 * i][k] -% x[2 * i + 1][k] }
  }

  y
}
