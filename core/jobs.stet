// Divides the making of a long list into jobs, and runs them on several cores if that's worthwhile.

import ./rows { lanes }

// Waking the other cores takes about 100 microseconds, and the list has to be zeroed for them.
const least_shared_ns = 250_000

// A job is long enough to hide what it costs to start, and its scratch space fits a core's cache.
const job_ns = 50_000
const max_job_points = 1 << 12

// The items that some points turn into, and roughly how long they take.
pub data Work { points: Size, ns_for_each_block: Int where it > 0 }

// A whole number of blocks, so that it's also a whole number of bytes.
fn Work.job_points(self) -> Int {
  (job_ns / @ns_for_each_block * lanes).clamp(lanes, max_job_points)
}

fn Work.is_worth_sharing(self) -> Bool { @points / lanes > least_shared_ns / @ns_for_each_block }

// Makes a list of `size` items, of which each block of points has `block_items`, though the last
// may have fewer. `append(first, end, edit out)` adds the items of those points.
pub inline fn Work.list<T: Plain, E>(
  self,
  size: Size,
  block_items: Size,
  zero: T,
  append: pure fn(Int, Int, edit List<T>) fails E,
) -> List<T> fails E {
  job_points = @job_points()
  if not @is_worth_sharing() {
    var items = List<T>()
    items.reserve_exact(size)
    append(0, @points, edit items)
    return items
  }

  var items = List.filled(size, zero)
  items.parallel_chunks(job_points / lanes * block_items, (start, edit chunk) => {
    first = start / block_items * lanes
    var part = List<T>()
    part.reserve_exact(chunk.size)
    append(first, min(first + job_points, @points), edit part)
    chunk.copy_from(part)
  })

  items
}
