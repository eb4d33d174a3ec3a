// Each point has three items, and the list leaves out the last one.
fn append_numbered(size: Size, first: Int, end: Int, edit out: List<Int>) {
  for item in 3 * first..min(3 * end, size) { out.push(item) }
}

test "the list is the same, however the work is divided" {
  work = Work {
    points: each(0, 1, 32, 33, 1000, 1024),
    ns_for_each_block: each(1, 20_000, 1 << 30),
  }

  size = max(3 * work.points - 1, 0)
  items = work.list(
    size,
    3 * lanes,
    -1,
    (first, end, edit out) => append_numbered(size, first, end, edit out),
  )
  expect items == List.filled_by(size, item => item)
}

test "the most that a job returns is found, whichever job that is" {
  work = Work { points: 600, ns_for_each_block: 20_000 }
  expect work.is_worth_sharing()
  for last in [64, 128, 192, 256, 320, 384, 448, 512, 576, 600] {
    (_, returned) = work.list_and_max(1799, 3 * lanes, -1, (first, end, edit out) => {
      append_numbered(1799, first, end, edit out)
      if end <= last { end } else { 0 }
    })

    expect returned.most == last
  }
}

test "work that isn't worth sharing is a single job" {
  work = Work { points: 200, ns_for_each_block: 20_000 }
  (_, returned) = work.list_and_max(599, 3 * lanes, -1, (first, end, edit out) => {
    append_numbered(599, first, end, edit out)
    end - first
  })

  expect returned.most == 200
}

// Work that was never shared would give the right answers, but slowly.
test "work is shared if it would take over about 250 microseconds" {
  ns_for_each_block = each(10, 1000, 20_000)
  short = Work { points: 200_000 / ns_for_each_block * lanes, ns_for_each_block }
  long = Work { points: 300_000 / ns_for_each_block * lanes, ns_for_each_block }
  expect long.is_worth_sharing() and not short.is_worth_sharing()
}

test "jobs are mapped in order, whether or not they're shared" {
  expect Work { points: 0, ns_for_each_block: 20_000 }.map_jobs((first, _) => first) == []
  expect Work { points: 130, ns_for_each_block: 20_000 }.map_jobs((first, end) => (first, end))
    == [(0, 64), (64, 128), (128, 130)]
  expect Work { points: 70, ns_for_each_block: 200_000 }.map_jobs((first, end) => (first, end))
    == [(0, 32), (32, 64), (64, 70)]
}
