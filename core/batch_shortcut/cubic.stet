// Finds the winning patterns of Zn, which only has to take the nearer parity of each sample.

part of batch_shortcut

// The next best pattern of Zn has the other parity for the sample that's nearest to halfway.
inline fn nearest_parities<n, half>(
  grid: Grid,
  distances: [[Row; half]; 2],
  block: ProofOnly<Block>,
) -> WinningHalves {
  proved require block.grid == grid, block.code.dimension == n, suits(n, grid), is_cubic(block.code)
  proved require are_distances(halves_of(block, 0), distances[0]),
    are_distances(halves_of(block, 1), distances[1])
  claim never panics
  claim result.are_of(block)

  halfway = u16(grid.step() / 2)
  var halves = [[u16(0); lanes]; 2], numbers: Row = [0; lanes], leads: Row = [halfway; lanes]
  for i in n % 2..2 * half {
    invariant every k in 0..lanes {
      are_nearest(lane(block, k), i - n % 2, halves[0][k], halves[1][k], leads[k])
    }

    spec (old_halves, old_leads) = (halves, leads)
    var parities = halves[i / half]
    for k in 0..lanes {
      leaning = distances[i / half][i % half][k] -% halfway
      parities[k] |= sign_of(leaning) & (u16(1) << (i % half))
      leads[k] = min(leads[k], size_of(leaning))
    }

    halves[i / half] = parities

    prove every k in 0..lanes {
      are_nearest(lane(block, k), i + 1 - n % 2, halves[0][k], halves[1][k], leads[k])
    } by {
      a_half_has_its_samples(lane(block, k), i / half, i % half, false)
      prove distances[i / half][i % half][k] == lane(block, k).to_odd(i - n % 2)
      another_parity_is_nearest(lane(block, k), i, old_halves[0][k], old_halves[1][k], old_leads[k])
    }
  }

  for k in 0..lanes {
    numbers[k] = (halves[0][k] | (halves[1][k] <<% half)) >> (n % 2)
  }

  prove every k in 0..lanes {
    is_winner(lane(block, k), block.code, numbers[k], halves[0][k], halves[1][k], leads[k])
  } by {
    the_nearest_parities_win(lane(block, k), block.code, halves[0][k], halves[1][k], leads[k])
  }

  WinningHalves { halves, numbers, leads }
}
