import random
import ../tests/codes { golay }

fn coset_count(code: Code) -> Int { Cosets.of(code).numbers.size }

test "the usual codes have far fewer cosets than patterns" {
  expect coset_count(Code.cubic(16)) == 1
  expect coset_count(Code.checkerboard(16)) == 128
  expect coset_count(Code.e8()) == 4
  expect coset_count(golay()) == 512
}

test "sections divide the coordinates, and flips reach each pattern once" (seed: u32) {
  var rng = random.new(seed)
  dimension = 1 + rng.below(32)
  generators = List.filled_by(1 + rng.below(min(dimension, 8)), _ => {
    u32(rng.below(1 << dimension) & rng.below(1 << dimension))
  })

  code = Code.new(dimension, generators) catch :dependent_generator(_) { return }
  cosets = Cosets.of(code)
  for i in 0..dimension {
    expect cosets.sections.count(section => (section.coordinates >> i) & 1 == 1) == 1
  }

  var reached = copy cosets.numbers
  for section in cosets.sections.filter(section => section.number != 0) {
    expect code.patterns[Int(section.number)] == section.coordinates
    reached.append(reached.map(number => number ^ section.number))
  }

  expect reached.sorted() == List.filled_by(code.patterns.size, number => u16(number))
}
