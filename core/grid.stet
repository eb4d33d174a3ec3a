// The levels that one coordinate can take. They're evenly spaced around a sample's range, which
// wraps. Level 2d is the even level of digit d, and 2d + 1 is its odd level.

// A coordinate as it's sent or received. 65,535 is next to 0.
pub type Sample = u16

pub const sample_range = 1 << 16

// 0 for an even level, and 1 for an odd one.
pub type Parity = Int where 0 <= it <= 1

pub data Grid { digit_bits: Int where 0 <= it <= 15 }

// Returns none unless the number of levels is a power of two from 2 to 65,536.
pub fn Grid.with_levels(levels: Int) -> Grid? {
  claim if result is some(grid) {
    levels == 2 << grid.digit_bits and grid.step() * levels == sample_range
  } else {
    every digit_bits in 0..16 { levels != 2 << digit_bits }
  }

  if not (2 <= levels <= sample_range and levels.is_power_of_two()) { return none }
  Grid { digit_bits: levels.trailing_zeros() - 1 }
}

pub fn Grid.digit_count(self) -> Int { 1 << @digit_bits }

pub fn Grid.step_bits(self) -> Int { 15 - @digit_bits }

// The distance from one level to the next.
pub fn Grid.step(self) -> Int { 1 << @step_bits() }

// Shifting a difference of costs up by this gives a difference of distances. A cost counts each
// unit beyond half a step once, where that counts it twice, but a step of 1 has no half.
pub inline fn Grid.cost_bits(self) -> Int { Int(@step() > 1) }

pub fn Grid.level(self, digit: Int, parity: Parity) -> Sample {
  require 0 <= digit < @digit_count()
  claim result == @position(digit, parity)

  u16((2 * digit + parity) << @step_bits())
}

pub data Rounded { digit: Int, distance: Int }

// Finds the nearest level that has this parity. If two are equally near, the smaller digit wins.
pub fn Grid.round(self, sample: Sample, parity: Parity) -> Rounded {
  claim @is_nearest(sample, parity, result.digit)
  claim result.distance == @distance_to(sample, result.digit, parity)

  // Adding just under a step rounds halves down. The exception is the half where the range wraps,
  // since the digit above it is 0.
  raised = sample -% @level(0, parity) +% u16(@step() - 1)
  digit = if raised == u16.max_value() { 0 } else { Int(raised) >> (@step_bits() + 1) }
  Rounded { digit, distance: wrapped_distance(sample, @level(digit, parity)) }
}

// If a sample is this far from its nearest level of some parity, the next such level is two steps
// from that one, on the sample's other side. Returns how much more its squared distance is.
pub fn Grid.misrounding_margin(self, distance: Int) -> Int { 4 * @step() * (@step() - distance) }

// The distance between two samples, the shorter way around.
pub fn wrapped_distance(a: Sample, b: Sample) -> Int {
  claim result == distance_around(a, b)

  min(a -% b, b -% a)
}

// How far a sample is from its nearest odd level, in a form that suits 16-bit lanes.
//
// Levels repeat every two steps, which is a power of two. So masking off the higher bits leaves the
// sample's place between two even levels, and the nearest odd one is in the middle, at one step.
// With 2 levels, two steps wrap to 0, and the mask rightly keeps every bit.
pub inline fn distance_to_odd(sample: Sample, step: u16) -> u16 {
  i16.wrap((sample & (step +% step -% 1)) -% step).abs()
}

// The claims are written in terms of these definitions, which are never compiled.

pub spec fn square(n: Int) -> Int {
  claim result >= 0

  n * n
}

pub spec fn distance_around(a: Int, b: Int) -> Int {
  direct = max(a - b, b - a)
  min(direct, 65_536 - direct)
}

pub spec fn Grid.position(self, digit: Int, parity: Int) -> Int { (2 * digit + parity) * @step() }

// The sample for one of a message's digits, which has this many others after it.
pub spec fn Grid.sample_of(self, message: u64, digits_after: Int, is_odd: Bool) -> Int {
  require 0 <= digits_after * @digit_bits < 64

  digit = (message >> (digits_after * @digit_bits)) & u64(@digit_count() - 1)
  (2 * Int(digit) + Int(is_odd)) << @step_bits()
}

pub spec fn Grid.distance_to(self, sample: Int, digit: Int, parity: Int) -> Int {
  distance_around(sample, @position(digit, parity))
}

// The digit's level is at most a step away. If it's a whole step, it's the smaller of two digits.
pub spec fn Grid.is_nearest(self, sample: Int, parity: Int, digit: Int) -> Bool {
  distance = @distance_to(sample, digit, parity)
  0 <= digit < @digit_count()
    and 0 <= distance <= @step()
    and every other in 0..digit { @distance_to(sample, other, parity) > distance }
}

// Levels are a step apart, and those of one parity are two steps apart.
pub proof fn levels_are_apart(grid: Grid, a: Int, a_parity: Parity, b: Int, b_parity: Parity) {
  require 0 <= a < grid.digit_count(), 0 <= b < grid.digit_count()

  spec apart = distance_around(grid.position(a, a_parity), grid.position(b, b_parity))
  claim 0 <= grid.position(a, a_parity) < 65_536
  claim if a_parity != b_parity { apart >= grid.step() }
  claim if a_parity == b_parity and a != b { apart >= 2 * grid.step() }
}

pub proof fn roundings_share_a_step(grid: Grid, sample: Sample) {
  claim grid.round(sample, 0).distance + grid.round(sample, 1).distance == grid.step()
}

// The second nearest level of a parity is two steps from the nearest, on the sample's other side.
pub proof fn next_nearest_level(grid: Grid, sample: Sample, parity: Parity) {
  spec nearest = grid.round(sample, parity)
  spec next = grid.next_nearest(sample, parity)
  claim every other in 0..grid.digit_count() {
    other == nearest.digit
      or grid.distance_to(sample, other, parity) >= 2 * grid.step() - nearest.distance
  }

  claim if grid.digit_bits > 0 {
    0 <= next < grid.digit_count()
      and next != nearest.digit
      and grid.distance_to(sample, next, parity) == 2 * grid.step() - nearest.distance
  }
}

pub spec fn Grid.next_nearest(self, sample: Sample, parity: Parity) -> Int {
  nearest = @round(sample, parity).digit
  above = if nearest + 1 == @digit_count() { 0 } else { nearest + 1 }
  below = if nearest == 0 { @digit_count() - 1 } else { nearest - 1 }
  if @distance_to(sample, above, parity) < @distance_to(sample, below, parity) {
    above
  } else {
    below
  }
}
