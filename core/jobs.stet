// Divides the making of a long list into jobs, and runs them on several cores if that's worthwhile.

import parallel
import ./rows { lanes }

// Waking the other cores takes about 100 microseconds, and the list has to be zeroed for them.
const least_shared_ns = 250_000

// A job is long enough to hide what it costs to start, and its scratch space fits a core's cache.
const job_ns = 50_000
const max_job_points = 1 << 12

// The items that some points turn into, and roughly how long they take.
pub data Work { points: Size, ns_for_each_block: Int where it > 0 }

// The most that any job returned, or none if there were no jobs. A proof about shared work has to
// take its jobs one by one, so it can also see what each returned.
pub data Returned<R> { most: R?, by_job: ProofOnly<List<R?>> }

// A whole number of blocks, so that it's also a whole number of bytes.
pub fn Work.job_points(self) -> Int {
  claim result % lanes == 0 and lanes <= result <= max_job_points

  (job_ns / @ns_for_each_block * lanes).clamp(lanes, max_job_points)
}

pub fn Work.is_worth_sharing(self) -> Bool {
  @points / lanes > least_shared_ns / @ns_for_each_block
}

// Makes a list of `size` items, of which each block of points has `block_items`, though the last
// may have fewer. `append(first, end, edit out)` adds the items of those points.
pub inline fn Work.list<T: Plain>(
  self,
  size: Size,
  block_items: Size,
  zero: T,
  append: pure fn(Int, Int, edit List<T>),
) -> List<T> {
  @list_and_max(size, block_items, zero, append).0
}

// Makes such a list, and also finds the most that `append` returned for any job.
pub inline fn Work.list_and_max<T: Plain, R: Plain + Ordered>(
  self,
  size: Size,
  block_items: Size,
  zero: T,
  append: pure fn(Int, Int, edit List<T>) -> R,
) -> (List<T>, Returned<R>) {
  if not @is_worth_sharing() {
    var items = List<T>()
    items.reserve_exact(size)
    most = append(0, @points, edit items)
    return (items, Returned { most, by_job: proof_only([]) })
  }

  job_items = @job_points() / lanes * block_items
  var items = List.filled(size, zero), returned = List<R?>.filled(size.ceil_div(job_items), none)
  parallel.each_index(returned.size, at => {
    job = @job(at, size, block_items)
    var part = List<T>()
    part.reserve_exact(job.item_count)
    returned[at] = append(job.first, job.end, edit part)
    items.chunk_up_to(at, job_items).copy_from(part)
  })

  (items, Returned { most: max_of(returned), by_job: proof_only(returned) })
}

// Returns `run(first, end)` for each job's points, in order.
pub inline fn Work.map_jobs<T: Plain>(self, run: pure fn(Int, Int) -> T) -> List<T> {
  size = @job_points()
  jobs = @points.ceil_div(size)
  if @is_worth_sharing() {
    parallel.filled_by(jobs, at => run(at * size, min(at * size + size, @points)))
  } else {
    List.filled_by(jobs, at => run(at * size, min(at * size + size, @points)))
  }
}

// A job starts with a block, and ends with one unless it's the last.
pub fn is_job(points: Int, first: Int, end: Int) -> Bool {
  0 <= first <= end <= points
    and first % lanes == 0
    and (end % lanes == 0 or end == points)
    and (first < points or first == 0)
}

data Job { first: Int, end: Int, item_count: Int }

// A job has whole blocks, so its items start and end where its points do.
fn Work.job(self, at: Size, size: Size, block_items: Size) -> Job {
  require 0 < block_items <= 1 << 32, at < size.ceil_div(@job_points() / lanes * block_items)

  spec job_items = @job_points() / lanes * block_items
  spec next = result.first + @job_points()
  claim never panics
  claim result.first == at * @job_points()
    and result.first % lanes == 0
    and result.end == min(next, @points)
  claim result.item_count == min(job_items, size - at * job_items)
  claim result.first / lanes * block_items == at * job_items
  claim next / lanes * block_items == at * job_items + job_items
  claim if size <= @points.ceil_div(lanes) * block_items {
    is_job(@points, result.first, result.end)
      and (next < @points or size <= at * job_items + job_items)
  }

  points = @job_points()
  items = points / lanes * block_items
  prove at * items < size and at * (points / lanes) <= at * items
  Job {
    first: at * points,
    end: min(at * points + points, @points),
    item_count: min(items, size - at * items),
  }
}

fn max_of<R: Plain + Ordered>(returned: [R?]) -> R? {
  claim never panics
  claim result is none or returned.has(result)
  claim every each in returned {
    if each is some(value) { result is some(most) and value <= most }
  }

  returned.filter_map(each => each).max()
}
