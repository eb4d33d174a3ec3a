// Loads a block into rows, a half of each point at a time, and measures its samples.

part of batch_shortcut

// Returns a row for each coordinate. If there's an odd number, a row of zeros goes first.
inline fn load_halves<n, half>(points: [Sample], block: ProofOnly<Block>) -> [[Row; half]; 2] {
  require points.size == n * lanes
  proved require block.code.dimension == n, has_samples(block, points)
  claim never panics
  claim are_samples(halves_of(block, 0), result[0]) and are_samples(halves_of(block, 1), result[1])

  var halves = [[[u16(0); lanes]; half]; 2]
  for eighth in 0..(n + 7) / 8 {
    invariant every at in 0..2 * half {
      every k in 0..lanes {
        halves[at / half][at % half][k]
          == if at < 8 * eighth { padded_sample(points, n, k, at) } else { 0 }
      }
    }

    columns = transposed(load_eight<n>(points, eighth))
    prove every i in 0..min(8, 2 * half) {
      every k in 0..lanes {
        8 * eighth + i < n % 2 or columns[i][k] == padded_sample(points, n, k, 8 * eighth + i)
      }
    }

    spec before = halves
    for i in 0..min(8, 2 * half) {
      invariant every at in 0..2 * half {
        halves[at / half][at % half]
          == if max(8 * eighth, n % 2) <= at < 8 * eighth + i {
            columns[at - 8 * eighth]
          } else {
            before[at / half][at % half]
          }
      }

      at = 8 * eighth + i
      if at >= n % 2 { halves[at / half][at % half] = columns[i] }
    }
  }

  proof padded_samples_are_the_halves(block, points, 0, halves[0])
  halves
}

// Returns eight coordinates of each point, as they lie in memory. A shorter point repeats some.
inline fn load_eight<n>(points: [Sample], eighth: Int) -> Tile {
  proved require points.size == n * lanes, 0 <= eighth < (n + 7) / 8
  claim never panics
  claim every r in 0..8 {
    every k in 0..lanes {
      result[r][k] == points[(4 * r + k / 8) * n + min(max(8 * eighth + k % 8 - n % 2, 0), n - 1)]
    }
  }

  var tile: Tile = [[0; lanes]; 8]
  for r in 0..8 {
    if n >= 8 {
      for k in 0..lanes {
        tile[r][k] = points[(4 * r + k / 8) * n + 8 * eighth + k % 8]
      }
    } else {
      // The load is moved back where it would run past the block.
      start = min(4 * r * n, (n - 1) * lanes)
      var loaded: Row = [0; lanes]
      for k in 0..lanes { loaded[k] = points[start + k] }
      for k in 0..lanes {
        tile[r][k] = loaded[(4 * r + k / 8) * n - start + min(max(k % 8 - n % 2, 0), n - 1)]
      }
    }
  }

  tile
}

inline fn distances_to_odd<half>(grid: Grid, samples: [Row; half]) -> [Row; half] {
  claim every i in 0..half {
    every k in 0..lanes {
      result[i][k] == to_odd_in_16_bits(samples[i][k], u16(grid.step()))
    }
  }

  step = u16(grid.step())
  var distances = [[u16(0); lanes]; half]
  for i in 0..half {
    for k in 0..lanes { distances[i][k] = distance_to_odd(samples[i][k], step) }
  }

  distances
}
