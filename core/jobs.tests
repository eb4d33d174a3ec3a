type Refused { point: Int }

// Each point has three items, and the list leaves out the last one.
fn numbered(work: Work, refused: [Int]) -> List<Int> {
  size = max(3 * work.points - 1, 0)
  work.list(size, 3 * lanes, -1, (first, end, edit out) => {
    for point in first..end {
      if refused.has(point) { fail Refused { point } }
    }

    for item in 3 * first..min(3 * end, size) { out.push(item) }
  })
}

test "the list is the same, however the work is divided" {
  work = Work {
    points: each(0, 1, 32, 33, 1000, 1024),
    ns_for_each_block: each(1, 20_000, 1 << 30),
  }

  expect numbered(work, []) == List.filled_by(max(3 * work.points - 1, 0), item => item)
}

test "the first failure is the one that's reported" {
  work = Work { points: 1000, ns_for_each_block: each(1, 20_000) }
  expect numbered(work, [900, 70]) fails Refused { point: 70 }
}
