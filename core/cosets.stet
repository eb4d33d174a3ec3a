// Sorts a code's patterns into cosets, so that a decoder can price many of them at once.
//
// A sample's distances to its nearest even and odd levels add up to one step, so the difference of
// their squares is the step times their difference. Patterns can therefore be ranked without
// squaring. Here the *cost* of a parity is how far its nearest level is beyond half a step, which
// is 0 for the nearer parity, and the cheapest pattern has the nearest rounding.
//
// The coordinates are divided into sections. If a section is itself a pattern, then flipping all
// its parities leads from one pattern to another. A coset is all the patterns that such flips
// connect, and its cheapest is found by deciding on each flip by itself. E8 has 4 cosets, and the
// Golay code has 512.

import ./code { Code, Pattern }

// The number of a pattern in Code.patterns.
pub type Number = u16

// Each section has a table of its costs, and this keeps those small.
const max_section_size = 8

// If the section can be flipped, `number` is that of its coordinates as a pattern, and otherwise 0.
pub data Section { coordinates: Pattern, number: Number }

// A place in a decoder's table of costs. The table starts with 0, and then has each coordinate's
// even and odd costs, and then the sums.
pub type Entry = u16

pub fn even_entry(coordinate: Int) -> Int { 1 + 2 * coordinate }

// The cost of a few coordinates, as the sum of two earlier entries.
pub data Sum { left: Entry, right: Entry }

// The cost of a whole section, which is the lesser of these.
pub data Choice { kept: Sum, flipped: Sum }

pub data Cosets {
  sections: List<Section>,
  // The number of one pattern from each coset.
  numbers: List<Number>,
  // Those patterns, padded with zeros if there aren't enough to fill a vector.
  patterns: List<Pattern>,
  sums: List<Sum>,
  choices: List<Choice>,
  // For each coset in turn, the index of a choice for each section.
  terms: List<u16>,
}

pub fn Cosets.of(code: Code) -> Cosets {
  sections = sections_of(code)
  numbers = one_from_each_coset(code, sections)
  var plan = Plan { first_sum: even_entry(code.dimension) }, terms = List<u16>()
  terms.reserve_exact(numbers.size * sections.size)
  for number in numbers {
    for section in sections { terms.push(plan.choice(section, code.patterns[number])) }
  }

  var patterns = numbers.map(number => code.patterns[number])
  patterns.grow_to(16, 0)
  Cosets { sections, numbers, patterns, sums: plan.sums, choices: plan.choices, terms }
}

// Each section that can be flipped halves the number of cosets, so the lightest patterns go first.
fn sections_of(code: Code) -> List<Section> {
  var sections = List<Section>(), free = u32.max_value() >> (32 - code.dimension)
  for size in code.min_distance..=max_section_size {
    if size > free.count_ones() { break }
    for number, pattern in code.patterns {
      if pattern & ~free == 0 and pattern.count_ones() == size {
        sections.push(Section { coordinates: pattern, number: u16(number) })
        free ^= pattern
      }
    }
  }

  for _ in 0..free.count_ones().ceil_div(max_section_size) {
    coordinates = first_coordinates(free, max_section_size)
    sections.push(Section { coordinates, number: 0 })
    free ^= coordinates
  }

  sections
}

// Elimination gives each flip a highest bit of its own, and just one number in each coset has none
// of those bits.
fn one_from_each_coset(code: Code, sections: [Section]) -> List<Number> {
  var flips = List<Number>(), highest_bits = 0
  for section in sections {
    if section.number == 0 { continue }
    var flip = section.number
    for earlier in flips { flip = min(flip, flip ^ earlier) }
    flips.push(flip)
    highest_bits |= 1 << (flip.bit_width() - 1)
  }

  var numbers: List<Number> = [0]
  for bit in 0..code.generator_count {
    if highest_bits & (1 << bit) == 0 { numbers.append(numbers.map(n => n | (u16(1) << bit))) }
  }

  numbers
}

fn first_coordinates(coordinates: Pattern, count: Int) -> Pattern {
  var rest = coordinates
  for _ in 0..count { rest &= rest -% 1 }
  coordinates ^ rest
}

// Plans a table, with one entry for each cost however many cosets share it.
type Plan {
  first_sum: Int,
  sums: List<Sum> = [],
  choices: List<Choice> = [],
  // A key is some coordinates, and those of them that are odd. A whole section's gives the index of
  // its choice, and any other gives the entry of its sum.
  known: Map<(Pattern, Pattern), u16> = Map(),
}

fn Plan.choice(edit self, section: Section, pattern: Pattern) -> u16 {
  odd = pattern & section.coordinates
  flipped = if section.number == 0 { odd } else { odd ^ section.coordinates }
  key = (section.coordinates, min(odd, flipped))
  if @known.get(key) is some(index) { return index }

  index = u16(@choices.size)
  choice = Choice {
    kept: @halves(section.coordinates, odd),
    flipped: @halves(section.coordinates, flipped),
  }

  @choices.push(choice)
  @known[key] = index
  index
}

fn Plan.halves(edit self, coordinates: Pattern, odd: Pattern) -> Sum {
  low = first_coordinates(coordinates, coordinates.count_ones() / 2)

  // allow(may-not-terminate): each call halves a section of at most eight coordinates.
  Sum { left: @entry(low, odd & low), right: @entry(coordinates ^ low, odd & ~low) }
}

fn Plan.entry(edit self, coordinates: Pattern, odd: Pattern) -> Entry {
  if coordinates == 0 { return 0 }
  if coordinates.count_ones() == 1 {
    return u16(even_entry(coordinates.trailing_zeros()) + Int(odd != 0))
  }

  if @known.get((coordinates, odd)) is some(entry) { return entry }

  sum = @halves(coordinates, odd)
  entry = u16(@first_sum + @sums.size)
  @sums.push(sum)
  @known[(coordinates, odd)] = entry
  entry
}
