// Runs through a batch's blocks, and queues their answers until there's time to store them.

part of batch_shortcut

// A block's answers, in the order of `answer_at`. A message of up to 32 bits is all in its last
// part. A longer one has its number in the first, and the digits of each half in the others.
data Answers {
  message_parts: [Wide; 3] = [[0; lanes]; 3],
  errors: Wide = [0; lanes],
  margins: Wide = [0; lanes],
  // A bit for each lane whose point has a tie.
  ties: u32 = 0,
}

// A Decoded can only be stored a field at a time, which takes as long as the vector work does. So
// each block's answers wait for two blocks, and are then stored between the steps of that one,
// where the two kinds of work can overlap.
simd fn decode_blocks<n, half>(
  shortcut: BatchShortcut,
  grid: Grid,
  blocks: [Sample],
  edit out: List<Decoded>,
  code: ProofOnly<Code>,
) -> List<Int> {
  require 1 <= grid.digit_bits <= 8, n * grid.digit_bits < 64
  spec batch = Block { code, grid, samples: blocks, first: 0 }
  proved require shortcut.decodes(batch, n, half), blocks.size % (n * lanes) == 0
  claim never panics
  claim has_answers_but(code, grid, blocks, blocks.size / n, result, old out, out)

  var waiting = [Answers {}; 4], tied_blocks = List<(Int, u32)>()
  is_long = n > 8 or shortcut.number_bits + n * grid.digit_bits > 32
  block_count = blocks.size / (n * lanes)
  for at in 0..block_count {
    invariant are_stored(batch, max(at - 2, 0), tied_blocks, old out, out)
    invariant at < 1 or waiting[(at - 1) & 3].are_for(block_at(batch, at - 1), is_long)
    invariant at < 2 or waiting[(at - 2) & 3].are_for(block_at(batch, at - 2), is_long)

    for j in 0..n { blocks.prefetch(((at + 8) * n + j) * lanes) }
    spec (old_out, old_tied, due) = (out, tied_blocks, waiting[(at - 2) & 3])
    ties = waiting[(at - 2) & 3].ties
    if at >= 2 and ties != 0 { tied_blocks.push((at - 2, ties)) }

    samples = blocks[at * n * lanes..][..n * lanes]
    decode_block<n, half>(
      shortcut,
      grid,
      is_long,
      samples,
      at,
      edit waiting,
      edit out,
      proof_only(block_at(batch, at)),
    )
    proof if at >= 2 {
      another_block_is_stored(
        batch,
        at - 2,
        due,
        is_long,
        old_tied,
        tied_blocks,
        old out,
        old_out,
        out,
      )
    }
  }

  for at in max(block_count - 2, 0)..block_count {
    spec (old_out, old_tied) = (out, tied_blocks)
    tied_blocks.push((at, waiting[at & 3].ties))
    for eighth in 0..lanes / 8 {
      append_eight<n>(grid, is_long, waiting[at & 3], 8 * eighth, edit out, proof_only(old_out))
    }

    proof another_block_is_stored(
      batch,
      at,
      waiting[at & 3],
      is_long,
      old_tied,
      tied_blocks,
      old out,
      old_out,
      out,
    )
  }

  tied_points(tied_blocks, proof_only(block_count))
}

// `start` is what `out` held before the first of these answers.
inline fn append_eight<n>(
  grid: Grid,
  is_long: Bool,
  answers: Answers,
  first: Int,
  edit out: List<Decoded>,
  start: ProofOnly<List<Decoded>>,
) {
  proved require 0 <= first <= lanes - 8,
    n * grid.digit_bits < 64,
    answers.are_appended(n, grid, is_long, first, start, out)
  claim never panics
  claim answers.are_appended(n, grid, is_long, first + 8, start, out)

  if is_long {
    half_bits = (n + 1) / 2 * grid.digit_bits
    for point in first..first + 8 {
      at = answer_at(point)
      number = u64(answers.message_parts[0][at]) <<% (n * grid.digit_bits)
      message = number
        | (u64(answers.message_parts[1][at]) <<% half_bits)
        | u64(answers.message_parts[2][at])
      out.push(Decoded { message, squared_error: answers.errors[at], margin: answers.margins[at] })
    }
  } else {
    for point in first..first + 8 {
      at = answer_at(point)
      message = answers.message_parts[2][at]
      out.push(Decoded { message, squared_error: answers.errors[at], margin: answers.margins[at] })
    }
  }
}

fn tied_points(tied_blocks: [(Int, u32)], block_count: ProofOnly<Int>) -> List<Int> {
  proved require block_count <= 1 << 56, every tied in tied_blocks { 0 <= tied.0 < block_count }
  claim never panics
  claim every point in result { 0 <= point < block_count * lanes }
  claim every point in 0..block_count * lanes {
    result.has(point) or not is_tied(tied_blocks, point)
  }

  var points = List<Int>()
  for at, (block, tied_lanes) in tied_blocks {
    var rest = tied_lanes
    while rest != 0 {
      invariant every done in 0..at {
        are_listed(tied_blocks[done].0, tied_blocks[done].1, 0, points)
      }

      invariant are_listed(block, tied_lanes, rest, points)
      decreases rest

      proof only_the_lowest_bit_is_cleared(rest)
      points.push(block * lanes + point_in_lane(rest.trailing_zeros()))
      rest &= rest - 1
    }
  }

  points
}
