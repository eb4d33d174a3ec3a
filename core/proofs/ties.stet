// Shows that elimination finds the smallest number among a coset's cheapest patterns.
//
// Those differ by free flips, which cost nothing. Elimination is linear, never makes a number
// larger, and takes each combination of free flips to 0. So it takes all of those patterns' numbers
// to the same one, which is no larger than any.

part of cosets

pub spec fn Section.free_flip(self, point: Point, first: Pattern) -> Number {
  if @gap(point, first) == 0 { @number } else { 0 }
}

// What's left of a number after elimination by the free flips of the first few sections.
pub spec fn eliminated(
  point: Point,
  sections: [Section],
  first: Pattern,
  number: Number,
  end: Int,
) -> Number {
  claim result <= number

  if not 0 < end <= sections.size { return number }
  flip = eliminated(point, sections, first, sections[end - 1].free_flip(point, first), end - 1)
  rest = eliminated(point, sections, first, number, end - 1)
  min(rest, rest ^ flip)
}

pub spec fn Cosets.smallest(self, point: Point, coset: Int) -> Number {
  eliminated(point, @sections, @pattern(coset), @cheapest(point, coset), @sections.size)
}

// The smallest number that has this price, in the first few cosets.
pub spec fn Cosets.smallest_before(self, point: Point, price: Int, end: Int) -> Number {
  if end <= 0 { return u16.max_value() }
  earlier = @smallest_before(point, price, end - 1)
  if @price(point, end - 1) == price { min(earlier, @smallest(point, end - 1)) } else { earlier }
}

proof fn elimination_is_linear(
  point: Point,
  sections: [Section],
  first: Pattern,
  a: Number,
  b: Number,
  end: Int,
) {
  require 0 <= end <= sections.size
  claim eliminated(point, sections, first, a ^ b, end)
    == eliminated(point, sections, first, a, end) ^ eliminated(point, sections, first, b, end)

  if end > 0 {
    elimination_is_linear(point, sections, first, a, b, end - 1)
    one_step_is_linear(
      eliminated(point, sections, first, a, end - 1),
      eliminated(point, sections, first, b, end - 1),
      eliminated(point, sections, first, sections[end - 1].free_flip(point, first), end - 1),
    )
  }
}

proof fn one_step_is_linear(a: Number, b: Number, flip: Number) {
  claim min(a ^ b, a ^ b ^ flip) == min(a, a ^ flip) ^ min(b, b ^ flip) by bits
}

spec fn Section.is_free(self, point: Point, first: Pattern, change: Pattern) -> Bool {
  @of(change) == 0 or (@gap(point, first) == 0 and @of(change) == @flip())
}

// This is the number of a combination of free flips.
spec fn is_free(
  code: Code,
  point: Point,
  sections: [Section],
  first: Pattern,
  number: Number,
) -> Bool {
  opaque
  number < code.patterns.size
    and every at in 0..sections.size { sections[at].is_free(point, first, code.pattern(number)) }
}

proof fn sections_go_one_by_one(section: Section, a: Pattern, b: Pattern) {
  claim section.of(a ^ b) == section.of(a) ^ section.of(b)
}

proof fn free_flips_combine(
  code: Code,
  point: Point,
  sections: [Section],
  first: Pattern,
  a: Number,
  b: Number,
) {
  require is_free(code, point, sections, first, a), is_free(code, point, sections, first, b)
  claim is_free(code, point, sections, first, a ^ b)

  numbers_add_as_patterns_do(code, a, b)
  prove every at in 0..sections.size {
    sections[at].is_free(point, first, code.pattern(a ^ b))
  } by {
    sections_go_one_by_one(sections[at], code.pattern(a), code.pattern(b))
  }
}

proof fn a_free_flip_is_free(
  code: Code,
  point: Point,
  sections: [Section],
  first: Pattern,
  at: Int,
) {
  require are_sections(code, sections), 0 <= at < sections.size
  claim is_free(code, point, sections, first, sections[at].free_flip(point, first))

  a_flip_changes_one_section(code, sections, 0, at)
}

proof fn elimination_makes_free_flips(
  code: Code,
  point: Point,
  sections: [Section],
  first: Pattern,
  number: Number,
  end: Int,
) {
  require are_sections(code, sections), 0 <= end <= sections.size
  decreases end
  claim is_free(
    code,
    point,
    sections,
    first,
    number ^ eliminated(point, sections, first, number, end),
  )

  if end > 0 {
    spec flip = sections[end - 1].free_flip(point, first)
    spec flip_left = eliminated(point, sections, first, flip, end - 1)
    spec rest = eliminated(point, sections, first, number, end - 1)
    elimination_makes_free_flips(code, point, sections, first, number, end - 1)
    elimination_makes_free_flips(code, point, sections, first, flip, end - 1)
    a_free_flip_is_free(code, point, sections, first, end - 1)
    free_flips_combine(code, point, sections, first, flip, flip ^ flip_left)
    prove flip ^ (flip ^ flip_left) == flip_left
    free_flips_combine(code, point, sections, first, number ^ rest, flip_left)
    prove (number ^ rest) ^ flip_left == number ^ (rest ^ flip_left)
  }
}

proof fn free_flips_are_eliminated(
  code: Code,
  point: Point,
  sections: [Section],
  first: Pattern,
  number: Number,
  end: Int,
) {
  require are_sections(code, sections),
    0 <= end <= sections.size,
    is_free(code, point, sections, first, number)
  require every at in end..sections.size { sections[at].of(code.pattern(number)) == 0 }
  decreases end
  claim eliminated(point, sections, first, number, end) == 0

  if end == 0 {
    if number != 0 { sections_tell_patterns_apart(code, sections, number, 0) }
  } else if sections[end - 1].of(code.pattern(number)) == 0 {
    free_flips_are_eliminated(code, point, sections, first, number, end - 1)
  } else {
    spec flip = sections[end - 1].number
    prove sections[end - 1].is_free(point, first, code.pattern(number))
    a_free_flip_is_free(code, point, sections, first, end - 1)
    free_flips_combine(code, point, sections, first, number, flip)
    a_flip_changes_one_section(code, sections, number, end - 1)
    free_flips_are_eliminated(code, point, sections, first, number ^ flip, end - 1)
    elimination_is_linear(point, sections, first, number, flip, end - 1)
  }
}

proof fn a_free_change_is_no_excess(
  section: Section,
  point: Point,
  first: Pattern,
  winner: Pattern,
  change: Pattern,
) {
  require section.of(winner) == section.best(point, first)
  claim section.is_free(point, first, change)
    == (section.links(first, winner ^ change)
      and section.excess(point, first, winner ^ change) == 0)

  a_section_is_right_or_wrong(section, point, first, winner ^ change)
  prove (section.of(winner ^ change) == section.of(winner)) == (section.of(change) == 0)
  prove (section.of(winner ^ change) == section.of(winner) ^ section.flip())
    == (section.of(change) == section.flip())
}

proof fn free_flips_reach_the_cheapest(
  cosets: Cosets,
  code: Code,
  point: Point,
  coset: Int,
  change: Number,
) {
  require cosets.are_for(code, point), 0 <= coset < cosets.numbers.size, change < code.patterns.size

  spec sections = cosets.sections
  spec first = cosets.pattern(coset)
  spec number = cosets.cheapest(point, coset) ^ change
  claim number < code.patterns.size
  claim is_free(code, point, sections, first, change)
    == (share_a_coset(sections, first, code.pattern(number))
      and point.price(code, number) == cosets.price(point, coset))

  spec winner = cosets.cheapest(point, coset)
  spec pattern = code.pattern(number)
  the_cheapest_has_its_cosets_price(cosets, code, point, coset)
  numbers_add_as_patterns_do(code, winner, change)
  prove every at in 0..sections.size {
    sections[at].is_free(point, first, code.pattern(change))
      == (sections[at].links(first, pattern) and sections[at].excess(point, first, pattern) == 0)
  } by {
    a_free_change_is_no_excess(
      sections[at],
      point,
      first,
      code.pattern(winner),
      code.pattern(change),
    )
  }

  if share_a_coset(sections, first, pattern) {
    a_pattern_costs_no_less_than_its_coset(cosets, code, point, coset, number)
    excess_adds_up(code, point, sections, first, pattern, -1, sections.size)
    prove every at in 0..sections.size {
      0
        <= sections[at].excess(point, first, pattern)
        <= point.price(code, number) - cosets.price(point, coset)
    } by {
      excess_adds_up(code, point, sections, first, pattern, at, sections.size)
    }
  }
}

proof fn the_smallest_has_its_cosets_price(cosets: Cosets, code: Code, point: Point, coset: Int) {
  require cosets.are_for(code, point), 0 <= coset < cosets.numbers.size

  spec smallest = cosets.smallest(point, coset)
  claim smallest < code.patterns.size and point.price(code, smallest) == cosets.price(point, coset)

  spec winner = cosets.cheapest(point, coset)
  elimination_makes_free_flips(
    code,
    point,
    cosets.sections,
    cosets.pattern(coset),
    winner,
    cosets.sections.size,
  )
  free_flips_reach_the_cheapest(cosets, code, point, coset, winner ^ smallest)
  prove winner ^ (winner ^ smallest) == smallest
}

proof fn no_cheapest_is_smaller(
  cosets: Cosets,
  code: Code,
  point: Point,
  coset: Int,
  number: Number,
) {
  spec sections = cosets.sections
  spec first = cosets.pattern(coset)

  require cosets.are_for(code, point), 0 <= coset < cosets.numbers.size, number < code.patterns.size
  require share_a_coset(sections, first, code.pattern(number)),
    point.price(code, number) == cosets.price(point, coset)

  claim cosets.smallest(point, coset) <= number

  spec winner = cosets.cheapest(point, coset)
  the_cheapest_has_its_cosets_price(cosets, code, point, coset)
  numbers_add_as_patterns_do(code, winner, number)
  free_flips_reach_the_cheapest(cosets, code, point, coset, winner ^ number)
  prove winner ^ (winner ^ number) == number
  free_flips_are_eliminated(code, point, sections, first, winner ^ number, sections.size)
  elimination_is_linear(point, sections, first, winner, number, sections.size)
  prove cosets.smallest(point, coset) == eliminated(point, sections, first, number, sections.size)
}

proof fn the_smallest_has_a_coset(cosets: Cosets, point: Point, price: Int, end: Int) {
  spec smallest = cosets.smallest_before(point, price, end)
  claim every coset in 0..end {
    cosets.price(point, coset) != price or smallest <= cosets.smallest(point, coset)
  }

  claim smallest == u16.max_value() or any coset in 0..end {
    cosets.price(point, coset) == price and smallest == cosets.smallest(point, coset)
  }

  if end > 0 { the_smallest_has_a_coset(cosets, point, price, end - 1) }
}

pub proof fn the_smallest_wins(
  cosets: Cosets,
  code: Code,
  point: Point,
  coset: Int,
  coset_lead: Int,
) {
  require cosets.are_for(code, point), cosets.leads_by(point, coset, coset_lead)

  spec price = cosets.price(point, coset)
  spec smallest = cosets.smallest_before(point, price, cosets.numbers.size)
  claim smallest < code.patterns.size
    and point.wins_by(code, smallest, cosets.lead(point, coset, coset_lead))

  the_cheapest_coset_has_the_winner(cosets, code, point, coset, coset_lead)
  the_cheapest_has_its_cosets_price(cosets, code, point, coset)
  the_smallest_has_a_coset(cosets, point, price, cosets.numbers.size)
  prove every other in 0..cosets.numbers.size {
    cosets.smallest(point, other) < code.patterns.size
      and point.price(code, cosets.smallest(point, other)) == cosets.price(point, other)
  } by {
    the_smallest_has_its_cosets_price(cosets, code, point, other)
  }

  prove every n in 0..smallest { point.price(code, n) > price } by {
    spec its_coset = cosets.coset_of(code, n)
    a_pattern_costs_no_less_than_its_coset(cosets, code, point, its_coset, u16(n))
    if point.price(code, n) == cosets.price(point, its_coset) {
      no_cheapest_is_smaller(cosets, code, point, its_coset, u16(n))
    }
  }
}
