// Lemmas which show that each coordinate is in one section, and each pattern in one coset.

part of cosets

proof fn another_section_fits(code: Code, sections: [Section], free: Pattern, section: Section) {
  require leave_free(code, sections, free),
    section.coordinates != 0,
    section.coordinates & ~free == 0
  require section.number < code.patterns.size, code.pattern(section.number) == section.flip()
  claim leave_free(code, sections + [section], free ^ section.coordinates)
  claim free ^ section.coordinates < free

  prove every end in 0..sections.size + 1 {
    covered(sections + [section], end) == covered(sections, end)
  }

  taking_bits_leaves_fewer(free, section.coordinates)
  prove section.coordinates & ~code.coordinates() == 0 by bits
  prove section.coordinates & (code.coordinates() ^ free) == 0 by bits
}

proof fn taking_bits_leaves_fewer(bits: Pattern, taken: Pattern) {
  require taken != 0, taken & ~bits == 0
  claim (bits ^ taken).count_ones() < bits.count_ones() by bits
}

pub proof fn sections_are_of_the_code(code: Code, sections: [Section]) {
  require are_sections(code, sections)
  claim 0 < sections.size <= max_dimension
    and covered(sections, sections.size) == code.coordinates()
  claim every at in 0..sections.size { sections[at].is_of(code) }
}

pub proof fn a_section_overlaps_no_other(code: Code, sections: [Section], at: Int) {
  require are_sections(code, sections), 0 <= at < sections.size
  claim sections[at].coordinates & covered(sections, at) == 0
  claim every other in 0..sections.size {
    other == at or sections[at].coordinates & sections[other].coordinates == 0
  } by {
    if at < other { later_sections_overlap_none(code, sections, at, other) }
    if other < at { later_sections_overlap_none(code, sections, other, at) }
  }
}

proof fn later_sections_overlap_none(code: Code, sections: [Section], early: Int, late: Int) {
  require are_sections(code, sections), 0 <= early < late < sections.size
  claim sections[early].coordinates & sections[late].coordinates == 0
  claim sections[late].coordinates & sections[early].coordinates == 0

  earlier_sections_are_covered(sections, early, late)
}

proof fn earlier_sections_are_covered(sections: [Section], at: Int, end: Int) {
  require 0 <= at <= end <= sections.size
  claim at == end or sections[at].coordinates & ~covered(sections, end) == 0

  if end > at { earlier_sections_are_covered(sections, at, end - 1) }
}

pub proof fn a_flip_changes_one_section(code: Code, sections: [Section], number: Number, at: Int) {
  require are_sections(code, sections), number < code.patterns.size, 0 <= at < sections.size

  spec flipped = number ^ sections[at].number
  claim flipped < code.patterns.size
  claim code.pattern(flipped) == code.pattern(number) ^ sections[at].flip()
  claim every other in 0..sections.size {
    sections[other].of(code.pattern(flipped))
      == sections[other].of(code.pattern(number))
        ^ if other == at { sections[at].flip() } else { 0 }
  } by {
    a_flip_stays_in_its_section(sections[at], sections[other], code.pattern(number))
  }

  sections_are_of_the_code(code, sections)
  numbers_add_as_patterns_do(code, number, sections[at].number)
  a_section_overlaps_no_other(code, sections, at)
}

proof fn a_flip_stays_in_its_section(own: Section, other: Section, pattern: Pattern) {
  claim own.of(pattern ^ own.flip()) == own.of(pattern) ^ own.flip()
  claim if own.coordinates & other.coordinates == 0 {
    other.of(pattern ^ own.flip()) == other.of(pattern)
  }
}

// Two patterns that are the same in every section are one pattern.
pub proof fn sections_tell_patterns_apart(code: Code, sections: [Section], a: Number, b: Number) {
  require are_sections(code, sections), a < code.patterns.size, b < code.patterns.size, a != b

  spec difference = code.pattern(a) ^ code.pattern(b)
  claim any at in 0..sections.size { difference & sections[at].coordinates != 0 }

  numbers_add_as_patterns_do(code, a, b)
  patterns_stay_within_the_coordinates(code, a ^ b)
  a_covered_bit_has_a_section(sections, difference, sections.size)
}

proof fn a_covered_bit_has_a_section(sections: [Section], bits: Pattern, end: Int) {
  require 0 <= end <= sections.size
  claim bits & covered(sections, end) == 0
    or any at in 0..end { bits & sections[at].coordinates != 0 }

  if end > 0 { a_covered_bit_has_a_section(sections, bits, end - 1) }
}

pub proof fn cosets_do_not_overlap(sections: [Section], a: Pattern, b: Pattern, shared: Pattern) {
  require share_a_coset(sections, a, shared), share_a_coset(sections, b, shared)
  claim share_a_coset(sections, a, b)
}

// These bits are the first coordinates of those of the first few sections that can be flipped.
spec fn are_firsts(sections: [Section], firsts: Pattern, end: Int) -> Bool {
  firsts & ~covered(sections, end) == 0 and every at, section in sections {
    firsts & section.coordinates == if at < end { lowest_bit(section.flip()) } else { 0 }
  }
}

proof fn another_first_is_added(code: Code, sections: [Section], firsts: Pattern, at: Int) {
  require are_sections(code, sections), 0 <= at < sections.size, are_firsts(sections, firsts, at)
  claim are_firsts(sections, firsts | lowest_bit(sections[at].flip()), at + 1)

  a_section_overlaps_no_other(code, sections, at)
  spec first = lowest_bit(sections[at].flip())
  prove first & ~sections[at].coordinates == 0
  prove every other in 0..sections.size {
    (firsts | first) & sections[other].coordinates
      == if other == at { first } else { firsts & sections[other].coordinates }
  } by {
    a_bit_is_in_one_section(firsts, first, sections[at].coordinates, sections[other].coordinates)
  }
}

proof fn a_bit_is_in_one_section(firsts: Pattern, first: Pattern, own: Pattern, other: Pattern) {
  require first & ~own == 0
  claim if firsts & own == 0 { (firsts | first) & own == first } by bits
  claim if own & other == 0 { (firsts | first) & other == firsts & other } by bits
}

// These are the numbers, in order, of the patterns before `end` that are even in some coordinates.
spec fn are_even_in(code: Code, coordinates: Pattern, numbers: [Number], end: Int) -> Bool {
  numbers.size <= end
    and (end == 0 or (numbers.size > 0 and numbers[0] == 0))
    and (every number in numbers { number < end and code.pattern(number) & coordinates == 0 })
    and (every b in 0..numbers.size {
      every a in 0..b { numbers[a] < numbers[b] }
    })
    and every n in 0..end {
      code.pattern(n) & coordinates != 0 or any number in numbers { number == n }
    }
}

// Flips each of the first few sections if its first coordinate is odd.
spec fn evened(code: Code, sections: [Section], number: Number, end: Int) -> Number {
  if not 0 < end <= sections.size { return number }
  section = sections[end - 1]
  earlier = evened(code, sections, number, end - 1)
  if code.pattern(number) & lowest_bit(section.flip()) == 0 {
    earlier
  } else {
    earlier ^ section.number
  }
}

spec fn Section.evening(self, pattern: Pattern) -> Pattern {
  if pattern & lowest_bit(@flip()) == 0 { 0 } else { @flip() }
}

proof fn evening_goes_by_sections(code: Code, sections: [Section], number: Number, end: Int) {
  require are_sections(code, sections), number < code.patterns.size, 0 <= end <= sections.size

  spec found = evened(code, sections, number, end)
  claim found < code.patterns.size
  claim every at in 0..sections.size {
    sections[at].of(code.pattern(found))
      == sections[at].of(code.pattern(number))
        ^ if at < end { sections[at].evening(code.pattern(number)) } else { 0 }
  }

  if end > 0 {
    evening_goes_by_sections(code, sections, number, end - 1)
    a_flip_changes_one_section(code, sections, evened(code, sections, number, end - 1), end - 1)
  }
}

proof fn each_coset_has_an_even_pattern(
  code: Code,
  sections: [Section],
  firsts: Pattern,
  number: Number,
) {
  require are_sections(code, sections),
    are_firsts(sections, firsts, sections.size),
    number < code.patterns.size

  spec found = evened(code, sections, number, sections.size)
  claim found < code.patterns.size and code.pattern(found) & firsts == 0
  claim share_a_coset(sections, code.pattern(found), code.pattern(number))

  evening_goes_by_sections(code, sections, number, sections.size)
  prove every at in 0..sections.size {
    code.pattern(found) & firsts & sections[at].coordinates == 0
      and sections[at].links(code.pattern(found), code.pattern(number))
  } by {
    evening_clears_the_first(sections[at], firsts, code.pattern(number), code.pattern(found))
  }

  a_covered_bit_has_a_section(sections, code.pattern(found) & firsts, sections.size)
}

proof fn evening_clears_the_first(
  section: Section,
  firsts: Pattern,
  pattern: Pattern,
  found: Pattern,
) {
  require firsts & section.coordinates == lowest_bit(section.flip())
  require section.of(found) == section.of(pattern) ^ section.evening(pattern)
  claim found & firsts & section.coordinates == 0 and section.links(found, pattern) by bits
}

proof fn even_patterns_are_not_a_flip_apart(
  section: Section,
  firsts: Pattern,
  a: Pattern,
  b: Pattern,
) {
  require firsts & section.coordinates == lowest_bit(section.flip()),
    a & firsts == 0,
    b & firsts == 0
  claim if section.links(a, b) { (a ^ b) & section.coordinates == 0 } by bits
}

proof fn those_are_one_from_each_coset(
  code: Code,
  sections: [Section],
  firsts: Pattern,
  numbers: [Number],
) {
  require are_sections(code, sections), are_firsts(sections, firsts, sections.size)
  require are_even_in(code, firsts, numbers, code.patterns.size)
  claim are_one_from_each_coset(code, sections, numbers)

  prove every n in 0..code.patterns.size {
    any at in 0..numbers.size {
      share_a_coset(sections, code.pattern(numbers[at]), code.pattern(n))
    }
  } by {
    each_coset_has_an_even_pattern(code, sections, firsts, u16(n))
  }

  prove every a in 0..numbers.size {
    every b in 0..numbers.size {
      a == b or not share_a_coset(sections, code.pattern(numbers[a]), code.pattern(numbers[b]))
    }
  } by {
    spec (one, other) = (code.pattern(numbers[a]), code.pattern(numbers[b]))
    sections_tell_patterns_apart(code, sections, numbers[a], numbers[b])
    prove every at in 0..sections.size { (one ^ other) & sections[at].coordinates == 0 } by {
      even_patterns_are_not_a_flip_apart(sections[at], firsts, one, other)
    }
  }
}
