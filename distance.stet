// Measures how far apart two points are.

part of lattice

// The sum of the squared differences of two points' samples, each taken the shorter way around.
// The second has to have as many samples as the first.
pub fn squared_distance(a: [Sample], b: [Sample]) -> Int fails WrongSize {
  require a.size <= 1 << 32  // The sum of more might not fit in an Int.
  claim never panics
  claim succeeds == (a.size == b.size)
  claim if succeeds { result == squared_distance_before(a, b, a.size) }
  claim if fails problem { problem == WrongSize { samples: b.size, expected: a.size } }

  if a.size != b.size { fail WrongSize { samples: b.size, expected: a.size } }

  var total = 0
  for i, sample in a {
    invariant total == squared_distance_before(a, b, i) and 0 <= total <= i << 30

    distance = wrapped_distance(sample, b[i])
    total += distance * distance
  }

  total
}
