// Shows that each block's answers reach their places after they've waited, and that no tie is lost.

part of batch_shortcut

// A list has grown by the answers for a batch's points, though those that are listed may be wrong.
pub spec fn has_answers_but(
  code: Code,
  grid: Grid,
  samples: [Sample],
  count: Int,
  listed: [Int],
  before: [Decoded],
  after: [Decoded],
) -> Bool {
  after.size == before.size + count
    and before.is_prefix_of(after)
    and (every n in listed { 0 <= n < count })
    and every n in 0..count {
      listed.has(n) or point_of(code, grid, samples, n).has_answer(code, after[before.size + n])
    }
}

spec fn block_at(batch: Block, at: Int) -> Block { Block { ..batch, first: at * lanes } }

spec fn Answers.at(self, n: Int, grid: Grid, is_long: Bool, at: Int) -> Decoded {
  require n >= 0, n * grid.digit_bits < 64, 0 <= at < lanes

  Decoded {
    message: message_in(@message_parts, n, grid, is_long, at),
    squared_error: @errors[at],
    margin: @margins[at],
  }
}

spec fn Answers.are_for(self, block: Block, is_long: Bool) -> Bool {
  opaque
  n = block.code.dimension
  n * block.grid.digit_bits < 64 and every at in 0..lanes {
    has_bit32(@ties, lane_at(at))
      or lane(block, lane_at(at)).has_answer(block.code, @at(n, block.grid, is_long, at))
  }
}

spec fn Answers.are_appended(
  self,
  n: Int,
  grid: Grid,
  is_long: Bool,
  count: Int,
  before: [Decoded],
  after: [Decoded],
) -> Bool {
  n >= 0
    and n * grid.digit_bits < 64
    and 0 <= count <= lanes
    and after.size == before.size + count
    and before.is_prefix_of(after)
    and every point in 0..count {
      after[before.size + point] == @at(n, grid, is_long, answer_at(point))
    }
}

spec fn lane_of(point: Int) -> Int { point % 4 * 8 + point % lanes / 4 }

spec fn is_tied(tied_blocks: [(Int, u32)], point: Int) -> Bool {
  any at in 0..tied_blocks.size {
    tied_blocks[at].0 == point / lanes and has_bit32(tied_blocks[at].1, lane_of(point))
  }
}

spec fn are_stored(
  batch: Block,
  blocks: Int,
  tied_blocks: [(Int, u32)],
  before: [Decoded],
  after: [Decoded],
) -> Bool {
  opaque
  after.size == before.size + blocks * lanes
    and before.is_prefix_of(after)
    and (every tied in tied_blocks { 0 <= tied.0 < blocks })
    and every n in 0..blocks * lanes {
      is_tied(tied_blocks, n)
        or point_of(batch.code, batch.grid, batch.samples, n)
          .has_answer(batch.code, after[before.size + n])
    }
}

proof fn another_block_is_stored(
  batch: Block,
  at: Int,
  answers: Answers,
  is_long: Bool,
  old_tied: [(Int, u32)],
  tied: [(Int, u32)],
  start: [Decoded],
  before: [Decoded],
  after: [Decoded],
) {
  require 0 <= at <= 1 << 56,
    are_stored(batch, at, old_tied, start, before),
    answers.are_for(block_at(batch, at), is_long)
  require answers.are_appended(batch.code.dimension, batch.grid, is_long, lanes, before, after)
  require tied == old_tied + [(at, answers.ties)] or (tied == old_tied and answers.ties == 0)
  claim are_stored(batch, at + 1, tied, start, after)
}

// The list has each point of the block that's tied, unless its lane is among the rest.
spec fn are_listed(block: Int, tied_lanes: u32, rest: u32, points: [Int]) -> Bool {
  every point in block * lanes..(block + 1) * lanes {
    point < 0
      or not has_bit32(tied_lanes, lane_of(point))
      or has_bit32(rest, lane_of(point))
      or points.has(point)
  }
}

proof fn only_the_lowest_bit_is_cleared(bits: u32) {
  require bits != 0
  claim every k in 0..lanes {
    not has_bit32(bits, k) or k == bits.trailing_zeros() or has_bit32(bits & (bits - 1), k)
  } by bits

  claim every point in 0..1 << 62 {
    lane_of(point) != bits.trailing_zeros() or point % lanes == point_in_lane(bits.trailing_zeros())
  }
}
