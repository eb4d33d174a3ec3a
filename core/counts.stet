// Counts the errors in some points that were sent and decoded.

import ./decoded { Decoded }

pub data Counts {
  // How many were sent.
  points: Int = 0,
  // Those that were decoded as another message.
  wrong_points: Int = 0,
  // The bits in which those messages differ from the ones that were sent.
  wrong_bits: Int = 0,
  // The points with a margin of 0, whether they were right or wrong.
  ties: Int = 0,
  // The number of the first wrong point.
  first_wrong: Int? = none,
}

// The counts of these points and of some that come just after them.
pub fn Counts.followed_by(self, later: Counts) -> Counts {
  Counts {
    points: @points + later.points,
    wrong_points: @wrong_points + later.wrong_points,
    wrong_bits: @wrong_bits + later.wrong_bits,
    ties: @ties + later.ties,
    first_wrong: @first_wrong else later.first_wrong,
  }
}

// Compares the answers with the messages. The first of these points has the number `start`.
pub simd fn count(sent: [u64], found: [Decoded], start: Int) -> Counts {
  require sent.size == found.size, 0 <= start <= 1 << 48

  // There's no branch here, since in heavy noise it would often be mispredicted.
  var wrong_points = 0, wrong_bits = 0, ties = 0
  for n, message in sent {
    wrong_points += Int(found[n].message != message)
    wrong_bits += (found[n].message ^ message).count_ones()
    ties += Int(found[n].margin == 0)
  }

  first_wrong = if wrong_points > 0 { start + points_to_limit(sent, found, 1) - 1 } else { none }
  Counts { points: sent.size, wrong_points, wrong_bits, ties, first_wrong }
}

// Returns the number of points up to and including the one that reaches a limit on wrong points, or
// of all of them if none does.
pub fn points_to_limit(sent: [u64], found: [Decoded], limit: Int) -> Size {
  require sent.size == found.size, limit >= 1

  if limit > sent.size { return sent.size }

  var wrong_points = 0
  for n, message in sent {
    wrong_points += Int(found[n].message != message)
    if wrong_points == limit { return n + 1 }
  }

  sent.size
}
