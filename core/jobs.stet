// Divides the making of a long list into jobs, and runs them on several cores if that's worthwhile.

import parallel
import ./rows { lanes }

// Waking the other cores takes about 100 microseconds, and the list has to be zeroed for them.
const least_shared_ns = 250_000

// A job is long enough to hide what it costs to start, and its scratch space fits a core's cache.
const job_ns = 50_000
const max_job_points = 1 << 12

// The items that some points turn into, and roughly how long they take.
pub data Work { points: Size, ns_for_each_block: Int where it > 0 }

// A whole number of blocks, so that it's also a whole number of bytes.
pub fn Work.job_points(self) -> Int {
  claim result % lanes == 0 and lanes <= result <= max_job_points

  (job_ns / @ns_for_each_block * lanes).clamp(lanes, max_job_points)
}

pub fn Work.is_worth_sharing(self) -> Bool {
  @points / lanes > least_shared_ns / @ns_for_each_block
}

// Makes a list of `size` items, of which each block of points has `block_items`, though the last
// may have fewer. `append(first, end, edit out)` adds the items of those points.
pub inline fn Work.list<T: Plain>(
  self,
  size: Size,
  block_items: Size,
  zero: T,
  append: pure fn(Int, Int, edit List<T>),
) -> List<T> {
  if not @is_worth_sharing() {
    var items = List<T>()
    items.reserve_exact(size)
    append(0, @points, edit items)
    return items
  }

  (items, _) = @shared_list(size, block_items, zero, (first, end, edit out) => {
    append(first, end, edit out)
    0
  })

  items
}

// Makes such a list on several cores, and also returns a number from each job.
pub inline fn Work.shared_list<T: Plain>(
  self,
  size: Size,
  block_items: Size,
  zero: T,
  append: pure fn(Int, Int, edit List<T>) -> u64,
) -> (List<T>, List<u64>) {
  job_points = @job_points()
  job_items = job_points / lanes * block_items
  var items = List.filled(size, zero), numbers = List.filled(size.ceil_div(job_items), u64(0))
  parallel.each_index(numbers.size, job => {
    first = job * job_points
    proof a_job_has_whole_blocks(@points, size, block_items, job_points, job)
    edit chunk = items.chunk_up_to(job, job_items)
    var part = List<T>()
    part.reserve_exact(chunk.size)
    numbers[job] = append(first, min(first + job_points, @points), edit part)
    chunk.copy_from(part)
  })

  (items, numbers)
}

proof fn a_job_has_whole_blocks(
  points: Int,
  size: Int,
  block_items: Int,
  job_points: Int,
  job: Int,
) {
  require points >= 0, block_items >= 0, job >= 0, job_points > 0, job_points % lanes == 0

  spec job_items = job_points / lanes * block_items
  spec first = job * job_points
  claim first % lanes == 0 and first / lanes * block_items == job * job_items
  claim (first + job_points) / lanes * block_items == job * job_items + job_items
  claim if size <= points.ceil_div(lanes) * block_items and job * job_items < size {
    first < points and (first + job_points < points or size <= job * job_items + job_items)
  }

  prove first == lanes * (job * (job_points / lanes))
}
