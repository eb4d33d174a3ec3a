// Counts the errors in some points that were sent and decoded.

import ./decoded { Decoded }

pub data Counts {
  // How many were sent.
  points: Int = 0,
  // Those that were decoded as another message.
  wrong_points: Int = 0,
  // The bits in which those messages differ from the ones that were sent.
  wrong_bits: Int = 0,
  // The points with a margin of 0, whether they were right or wrong.
  ties: Int = 0,
  // The number of the first wrong point.
  first_wrong: Int? = none,
}

// The counts of some points, and of those that come just after them.
pub fn joined(earlier: Counts, later: Counts) -> Counts {
  Counts {
    points: earlier.points + later.points,
    wrong_points: earlier.wrong_points + later.wrong_points,
    wrong_bits: earlier.wrong_bits + later.wrong_bits,
    ties: earlier.ties + later.ties,
    first_wrong: earlier.first_wrong else later.first_wrong,
  }
}

// Compares the answers with the messages. The first of these points has the number `start`.
pub simd fn count(sent: [u64], found: [Decoded], start: Int) -> Counts {
  require sent.size == found.size, 0 <= start <= 1 << 48
  claim never panics
  claim are_counts_of(result, outcomes_of(sent, found), start)

  // There's no branch here, since in heavy noise it would often be mispredicted.
  var wrong_points = 0, wrong_bits = 0, ties = 0
  for n, message in sent {
    spec done = outcomes_of(sent, found)[..n]

    invariant wrong_points == wrong_in(done) and 0 <= wrong_points <= n
    invariant wrong_bits == bits_in(done) and 0 <= wrong_bits <= 64 * n
    invariant ties == ties_in(done) and 0 <= ties <= n

    wrong_points += Int(found[n].message != message)
    wrong_bits += (found[n].message ^ message).count_ones()
    ties += Int(found[n].margin == 0)
  }

  first_wrong = if wrong_points > 0 { start + points_to_limit(sent, found, 1) - 1 } else { none }
  Counts { points: sent.size, wrong_points, wrong_bits, ties, first_wrong }
}

// Returns the number of points up to and including the one that reaches a limit on wrong points, or
// of all of them if none does.
pub fn points_to_limit(sent: [u64], found: [Decoded], limit: Int) -> Size {
  require sent.size == found.size, limit >= 1
  claim never panics
  claim result <= sent.size and stops_at(outcomes_of(sent, found)[..result], sent.size, limit)

  if limit > sent.size { return sent.size }

  var wrong_points = 0
  for n, message in sent {
    invariant wrong_points == wrong_in(outcomes_of(sent, found)[..n]) and 0 <= wrong_points < limit

    wrong_points += Int(found[n].message != message)
    if wrong_points == limit { return n + 1 }
  }

  sent.size
}

// The claims are written in terms of these definitions, which are never compiled.

// What became of one point.
pub spec data Outcome { is_wrong: Bool, wrong_bits: Int, is_tie: Bool }

pub spec fn outcome_of(sent: u64, found: u64, is_tie: Bool) -> Outcome {
  Outcome { is_wrong: found != sent, wrong_bits: (found ^ sent).count_ones(), is_tie }
}

pub spec fn outcomes_of(sent: [u64], found: [Decoded]) -> [Outcome] {
  opaque

  claim result.size == min(sent.size, found.size)
  claim every n in 0..result.size {
    result[n] == outcome_of(sent[n], found[n].message, found[n].margin == 0)
  }

  range_list(0, min(sent.size, found.size))
    .map(n => outcome_of(sent[n], found[n].message, found[n].margin == 0))
}

pub spec fn wrong_in(outcomes: [Outcome]) -> Int { outcomes.count(each => each.is_wrong) }

pub spec fn bits_in(outcomes: [Outcome]) -> Int { outcomes.sum(each => each.wrong_bits) }

pub spec fn ties_in(outcomes: [Outcome]) -> Int { outcomes.count(each => each.is_tie) }

// These are the counts of those points, the first of which has the number `start`.
pub spec fn are_counts_of(counts: Counts, outcomes: [Outcome], start: Int) -> Bool {
  counts.points == outcomes.size
    and counts.wrong_points == wrong_in(outcomes)
    and counts.wrong_bits == bits_in(outcomes)
    and 0 <= counts.wrong_bits <= 64 * counts.points
    and counts.ties == ties_in(outcomes)
    and if counts.first_wrong is some(first) {
      0 <= first - start < outcomes.size
        and outcomes[first - start].is_wrong
        and every n in 0..first - start { not outcomes[n].is_wrong }
    } else {
      every n in 0..outcomes.size { not outcomes[n].is_wrong }
    }
}

// The last of these points reaches the limit, or else none does and they're all that were wanted.
pub spec fn stops_at(outcomes: [Outcome], wanted: Int, limit: Int) -> Bool {
  if wrong_in(outcomes) < limit { return outcomes.size == wanted }
  wrong_in(outcomes) == limit
    and 0 < outcomes.size <= wanted
    and outcomes[outcomes.size - 1].is_wrong
}
