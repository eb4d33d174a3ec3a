// Sorts a code's patterns into cosets, so that a decoder can price many of them at once.
// README.md in this folder explains costs and prices.
//
// The coordinates are divided into sections. If a section is itself a pattern, then flipping all
// its parities leads from one pattern to another. A coset is all the patterns that such flips
// connect, and its cheapest is found by deciding on each flip by itself. E8 has 4 cosets, and the
// Golay code has 512.

part proofs/cosets, proofs/flips, proofs/plan, proofs/ties

import ./bits { rows_and_columns_are_found }
import ./code {
  Code, Dimension, Pattern, max_dimension, numbers_add_as_patterns_do,
  patterns_stay_within_the_coordinates,
}

import ./point {
  Point, a_code_has_every_coordinate, prices_add_up, prices_are_limited,
  prices_ignore_other_coordinates, all_coordinates, is_set, one_coordinate_has_its_cost,
}

// The number of a pattern in Code.patterns.
pub type Number = u16

// Each section has a table of its prices, and this keeps those small.
const max_section_size = 8

// If the section can be flipped, `number` is that of its coordinates as a pattern, and otherwise 0.
pub data Section { coordinates: Pattern, number: Number }

// The coordinates that change when the section is flipped.
pub fn Section.flip(self) -> Pattern {
  if @number == 0 { 0 } else { @coordinates }
}

// A place in a decoder's table of prices. The table starts with 0, and then has each coordinate's
// even and odd costs, and then the sums.
pub type Entry = u16

pub fn even_entry(coordinate: Int) -> Int {
  require 0 <= coordinate <= max_dimension

  1 + 2 * coordinate
}

// A few coordinates, and those of them that are odd.
pub data Piece { coordinates: Pattern, odd: Pattern }

// The price of a piece, as the sum of two earlier entries.
pub data Sum { left: Entry, right: Entry, piece: ProofOnly<Piece> }

// The price of a whole section, which is the lesser of these.
pub data Choice { kept: Sum, flipped: Sum }

pub data Cosets {
  sections: List<Section>,
  // The number of one pattern from each coset.
  numbers: List<Number>,
  // Those patterns, padded with zeros to fill whole vectors.
  patterns: List<Pattern>,
  sums: List<Sum>,
  choices: List<Choice>,
  // For each coset in turn, the index of a choice for each section.
  terms: List<u16>,
}

pub fn Cosets.of(code: Code) -> Cosets {
  claim result.divide(code) and result.are_planned(code)

  sections = sections_of(code)
  proof sections_are_of_the_code(code, sections)
  numbers = one_from_each_coset(code, sections)
  var plan = Plan { dimension: code.dimension }, terms = List<u16>()
  terms.reserve_exact(numbers.size * sections.size)
  for number in numbers {
    invariant are_terms(code, sections, numbers, plan.choices, terms)

    for section in sections {
      term = plan.choice(section, code.patterns[number])
      terms.push(term)
    }
  }

  var patterns = numbers.map(number => code.patterns[number])
  patterns.grow_to(numbers.size.round_up(lanes_for(numbers.size)), 0)
  Cosets { sections, numbers, patterns, sums: plan.sums, choices: plan.choices, terms }
}

// How many cosets single.stet prices at a time.
pub fn lanes_for(coset_count: Size) -> Int {
  if coset_count < 64 { 16 } else { 64 }
}

// Each section that can be flipped halves the number of cosets, so the lightest patterns go first.
fn sections_of(code: Code) -> List<Section> {
  claim terminates
  claim are_sections(code, result)

  var sections = List<Section>(), free = code.coordinates()
  for size in code.min_distance..max_section_size + 1 {
    invariant leave_free(code, sections, free)

    if size > free.count_ones() { break }
    for number, pattern in code.patterns {
      if pattern & ~free == 0 and pattern.count_ones() == size {
        section = Section { coordinates: pattern, number: u16(number) }
        proof another_section_fits(code, sections, free, section)
        sections.push(section)
        free ^= pattern
        if size > free.count_ones() { break }
      }
    }
  }

  // allow(may-not-terminate): `stet prove` shows that it does, for the claim above.
  while free != 0 {
    decreases free

    section = Section { coordinates: first_coordinates(free, max_section_size), number: 0 }
    proof another_section_fits(code, sections, free, section)
    sections.push(section)
    free ^= section.coordinates
  }

  sections
}

// Just one pattern in each coset is even in the first coordinate of each section that can be
// flipped.
simd fn one_from_each_coset(code: Code, sections: [Section]) -> List<Number> {
  proved require are_sections(code, sections)
  claim are_one_from_each_coset(code, sections, result)

  var firsts: Pattern = 0
  for at, section in sections {
    proof another_first_is_added(code, sections, firsts, at)
    firsts |= lowest_bit(section.flip())
  }

  // Most patterns are passed over, and a search does that with vector instructions.
  var numbers = List<Number>(), next = 0
  while code.patterns[next..].find_where(pattern => pattern & firsts == 0) is some(skipped) {
    invariant 0 <= next <= code.patterns.size and are_even_in(code, firsts, numbers, next)
    decreases code.patterns.size - next

    numbers.push(u16(next + skipped))
    next += skipped + 1
  }

  proof those_are_one_from_each_coset(code, sections, firsts, numbers)
  numbers
}

fn lowest_bit(bits: Pattern) -> Pattern { bits & (0 -% bits) }

fn first_coordinates(coordinates: Pattern, count: Size) -> Pattern {
  claim result & ~coordinates == 0 and (result != 0 or coordinates == 0 or count == 0)

  var rest = coordinates
  for dropped in 0..count {
    invariant rest & ~coordinates == 0 and (rest < coordinates or coordinates == 0 or dropped == 0)

    rest &= rest -% 1
  }

  coordinates ^ rest
}

// Plans a table, with one entry for each price however many cosets share it.
type Plan {
  dimension: Dimension,
  sums: List<Sum> = [],
  choices: List<Choice> = [],
  entries: Map<Piece, Entry> = Map(),
  // A key is a whole section, and the coordinates that flipping it changes.
  choice_indexes: Map<(Piece, Pattern), u16> = Map(),
}
  claim add_up(@dimension, @sums, @choices)
  claim every piece, entry in @entries { is_entry_of(@dimension, @sums, entry, piece) }
  claim every key, index in @choice_indexes {
    index < @choices.size and @choices[index].is_between(key.0, key.1)
  }

fn Plan.choice(edit self, section: Section, pattern: Pattern) -> u16 {
  proved require section.coordinates.bit_width() <= @dimension
  claim @dimension == old @dimension and (old @choices).is_prefix_of(@choices)
  claim result < @choices.size and @choices[result].is_for(section, pattern)

  odd = pattern & section.coordinates
  piece = Piece { coordinates: section.coordinates, odd: min(odd, odd ^ section.flip()) }
  if @choice_indexes.get((piece, section.flip())) is some(index) { return index }

  index = u16(@choices.size)
  kept = @halves(piece)
  flipped = @halves(Piece { ..piece, odd: piece.odd ^ section.flip() })
  @choices.push(Choice { kept, flipped })
  @choice_indexes[(piece, section.flip())] = index
  index
}

fn Plan.halves(edit self, piece: Piece) -> Sum {
  proved require piece.coordinates.bit_width() <= @dimension
  claim @dimension == old @dimension
    and @choices == old @choices
    and (old @sums).is_prefix_of(@sums)
  claim result.piece == piece and result.adds_up(@dimension, @sums, @sums.size)

  low = first_coordinates(piece.coordinates, piece.coordinates.count_ones() / 2)
  proof halves_make_a_whole(piece, low, @dimension)

  // allow(may-not-terminate): each call halves a section of at most eight coordinates.
  left = @entry(piece.within(low))
  right = @entry(piece.within(piece.coordinates ^ low))
  Sum { left, right, piece: proof_only(piece) }
}

fn Piece.within(self, coordinates: Pattern) -> Piece {
  Piece { coordinates, odd: @odd & coordinates }
}

fn Plan.entry(edit self, piece: Piece) -> Entry {
  proved require piece.coordinates.bit_width() <= @dimension, piece.odd & ~piece.coordinates == 0
  claim @dimension == old @dimension
    and @choices == old @choices
    and (old @sums).is_prefix_of(@sums)
  claim is_entry_of(@dimension, @sums, result, piece)

  if piece.coordinates == 0 { return 0 }
  if piece.coordinates.count_ones() == 1 {
    proof a_lone_coordinate_has_an_entry(@dimension, @sums, piece)
    return u16(even_entry(piece.coordinates.trailing_zeros()) + Int(piece.odd != 0))
  }

  if @entries.get(piece) is some(entry) { return entry }

  sum = @halves(piece)
  entry = u16(even_entry(@dimension) + @sums.size)
  @sums.push(sum)
  @entries[piece] = entry
  entry
}

// The claims are written in terms of these definitions, which are never compiled.

// Each pattern is in just one of these cosets.
pub spec fn Cosets.divide(self, code: Code) -> Bool {
  are_sections(code, @sections)
    and are_one_from_each_coset(code, @sections, @numbers)
    and 0 < @sections.size <= max_dimension
    and 0 < @numbers.size <= @patterns.size < @numbers.size + 64
    and @numbers.size <= code.patterns.size
    and @numbers[0] == 0
    and @patterns.size % lanes_for(@numbers.size) == 0
    and every at, number in @numbers {
      number < code.patterns.size and @patterns[at] == code.pattern(number)
    }
}

pub spec fn are_sections(code: Code, sections: [Section]) -> Bool {
  opaque
  leave_free(code, sections, 0)
}

// The sections don't overlap, and have all of the code's coordinates but the free ones.
spec fn leave_free(code: Code, sections: [Section], free: Pattern) -> Bool {
  covered(sections, sections.size) == code.coordinates() ^ free
    and free & ~code.coordinates() == 0
    and sections.size + free.count_ones() <= max_dimension
    and every at, section in sections {
      section.is_of(code) and section.coordinates & covered(sections, at) == 0
    }
}

pub spec fn Section.is_of(self, code: Code) -> Bool {
  @coordinates != 0
    and @coordinates & ~code.coordinates() == 0
    and @number < code.patterns.size
    and code.pattern(@number) == @flip()
}

// The coordinates of the first few sections.
pub spec fn covered(sections: [Section], end: Int) -> Pattern {
  if 0 < end <= sections.size {
    covered(sections, end - 1) | sections[end - 1].coordinates
  } else {
    0
  }
}

// A pattern's parities in this section.
pub spec fn Section.of(self, pattern: Pattern) -> Pattern { pattern & @coordinates }

// In this section, two patterns are the same or are a flip apart.
pub spec fn Section.links(self, a: Pattern, b: Pattern) -> Bool {
  (a ^ b) & @coordinates == 0 or (a ^ b) & @coordinates == @flip()
}

pub spec fn share_a_coset(sections: [Section], a: Pattern, b: Pattern) -> Bool {
  opaque
  every at in 0..sections.size { sections[at].links(a, b) }
}

pub spec fn are_one_from_each_coset(code: Code, sections: [Section], numbers: [Number]) -> Bool {
  0 < numbers.size <= code.patterns.size
    and numbers[0] == 0
    and (every number in numbers { number < code.patterns.size })
    and reach_every_pattern(code, sections, numbers)
    and share_no_coset(code, sections, numbers)
}

pub spec fn reach_every_pattern(code: Code, sections: [Section], numbers: [Number]) -> Bool {
  opaque
  every n in 0..code.patterns.size {
    any at in 0..numbers.size {
      share_a_coset(sections, code.pattern(numbers[at]), code.pattern(n))
    }
  }
}

pub spec fn share_no_coset(code: Code, sections: [Section], numbers: [Number]) -> Bool {
  opaque
  every a in 0..numbers.size {
    every b in 0..numbers.size {
      a == b or not share_a_coset(sections, code.pattern(numbers[a]), code.pattern(numbers[b]))
    }
  }
}
