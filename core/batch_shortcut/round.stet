// Rounds each point within its winning pattern, and works out its squared error and its margin.

part of batch_shortcut

// The digits are in the highest bits of `raised`. The errors are in the order of `answer_at`.
data Rounding<half> { raised: [Row; half], errors: Wide, farthest: Row }

inline fn round_half<half>(
  grid: Grid,
  samples: [Row; half],
  to_odd: [Row; half],
  parities: Row,
  points: ProofOnly<List<Point>>,
) -> Rounding<half> {
  proved require are_samples(points, samples),
    are_distances(points, to_odd),
    grid.digit_bits >= 1,
    every point in points { point.grid == grid }
  claim never panics
  claim result.is_of(points, parities)

  step = u16(grid.step())
  var raised = [[u16(0); lanes]; half]
  var distances = [[u16(0); lanes]; half]
  var farthest: Row = [0; lanes]
  for i in 0..half {
    invariant every k in 0..lanes { farthest[k] == points[k].farthest(parities[k], i) }
    invariant every done in 0..i {
      every k in 0..lanes {
        raised[done][k] == raised_sample(points[k], parities[k], done)
      }
    }

    invariant every done in 0..i {
      every k in 0..lanes {
        distances[done][k] == points[k].distance(done, is_set(parities[k], done))
      }
    }

    prove every k in 0..lanes { (parities[k] & (u16(1) << i) != 0) == is_set(parities[k], i) } by {
      cases i
    }

    for k in 0..lanes {
      is_even = parities[k] & (u16(1) << i) == 0
      raised[i][k] = if is_even { samples[i][k] +% step } else { samples[i][k] }
      distances[i][k] = if is_even { step -% to_odd[i][k] } else { to_odd[i][k] }
      farthest[k] = max(farthest[k], distances[i][k])
    }
  }

  errors = sums_of_squares(distances)
  prove every at in 0..lanes {
    errors[at] == points[lane_at(at)].squared_error(parities[lane_at(at)], half)
  } by {
    prove every end in 0..half + 1 {
      squares_in_lane(distances, lane_at(at), end)
        == points[lane_at(at)].squared_error(parities[lane_at(at)], end)
    }
  }

  Rounding { raised, errors, farthest }
}

// The result is in the order of `answer_at`.
inline fn sums_of_squares<half>(distances: [Row; half]) -> Wide {
  proved require every i in 0..half {
    every k in 0..lanes { distances[i][k] <= 1 << 14 }
  }

  claim never panics
  claim every at in 0..lanes { result[at] == squares_in_lane(distances, lane_at(at), half) }

  var errors: Wide = [0; lanes]
  for pair in 0..half / 2 {
    invariant every at in 0..lanes {
      errors[at] == squares_in_lane(distances, lane_at(at), 2 * pair) and errors[at] <= pair << 29
    }

    squares = squares_of_pairs(distances[2 * pair], distances[2 * pair + 1])
    for at in 0..lanes { errors[at] +%= squares[at] }
  }

  errors
}

inline fn squares_of_pairs(a: Row, b: Row) -> Wide {
  proved require every k in 0..lanes { a[k] <= 1 << 14 and b[k] <= 1 << 14 }
  claim never panics
  claim every at in 0..lanes {
    result[at] == square(a[lane_at(at)]) + square(b[lane_at(at)]) and result[at] <= 1 << 29
  }

  var squares: Wide = [0; lanes]
  for side in 0..2 {
    both = zip(a, b, side)
    for k in 0..lanes / 2 {
      invariant every at in 0..16 * side + k {
        squares[at] == u32.wrap(square(a[lane_at(at)]) +% square(b[lane_at(at)]))
      }

      squares[16 * side + k] = u32.wrap(square(both[2 * k]) +% square(both[2 * k + 1]))
    }
  }

  squares
}

inline fn finish<n, half>(
  grid: Grid,
  is_long: Bool,
  winners: WinningHalves,
  first: Rounding<half>,
  second: Rounding<half>,
  edit answers: Answers,
  block: ProofOnly<Block>,
) {
  proved require block.grid == grid,
    block.code.dimension == n,
    suits(n, grid),
    messages_fit(block.code, grid),
    is_long == needs_long(block)
  proved require winners.are_of(block),
    first.is_of(halves_of(block, 0), winners.halves[0]),
    second.is_of(halves_of(block, 1), winners.halves[1])
  claim never panics
  claim answers.are_for(block, is_long)

  step = u16(grid.step())

  // A margin here is a whole number of double steps, and that number fits a u16.
  var margins_in_double_steps: Row = [0; lanes]
  var errors: Wide = [0; lanes], margins: Wide = [0; lanes]
  for k in 0..lanes {
    room = step -% max(first.farthest[k], second.farthest[k])
    margins_in_double_steps[k] = min(winners.leads[k], room +% room)
  }

  answers.ties = zero_lanes(margins_in_double_steps)
  widened = joined([0; lanes], margins_in_double_steps)
  for k in 0..lanes { margins[k] = widened[k] <<% (16 - grid.digit_bits) }
  answers.margins = margins
  for k in 0..lanes { errors[k] = first.errors[k] +% second.errors[k] }
  answers.errors = errors
  join_messages<n, half>(
    grid,
    is_long,
    winners.numbers,
    first.raised,
    second.raised,
    edit answers.message_parts,
  )

  prove every at in 0..lanes {
    margins_in_double_steps[lane_at(at)] == 0
      or lane(block, lane_at(at)).has_answer(block.code, answers.at(n, grid, is_long, at))
  } by {
    spec k = lane_at(at)
    spec (low, high) = (winners.halves[0][k], winners.halves[1][k])
    prove margins_in_double_steps[k]
      == margin_in_double_steps(lane(block, k), low, high, winners.leads[k])
    prove margins[at] == margins_in_double_steps[k] * 2 * grid.step()
    the_parts_make_the_message(
      block,
      k,
      is_long,
      winners.numbers[k],
      low,
      high,
      winners.leads[k],
      first.raised,
      second.raised,
    )
    the_halves_give_the_answer(
      lane(block, k),
      block.code,
      winners.numbers[k],
      low,
      high,
      winners.leads[k],
      answers.at(n, grid, is_long, at),
    )
  }
}

inline fn zero_lanes(row: Row) -> u32 {
  claim every k in 0..lanes { has_bit32(result, k) == (row[k] == 0) }

  var found: u32 = 0
  for k in 0..lanes {
    found |= if row[k] == 0 { u32(1) << k } else { 0 }
  }

  found
}

inline fn square(n: u16) -> i32 { i32(i16.wrap(n)) * i32(i16.wrap(n)) }
