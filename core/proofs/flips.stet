// Shows that deciding on each flip by itself, in the cheapest coset, finds the cheapest pattern.

part of cosets

pub spec fn Section.kept(self, point: Point, pattern: Pattern) -> Int {
  point.price_in(@coordinates, pattern)
}

pub spec fn Section.flipped(self, point: Point, pattern: Pattern) -> Int {
  point.price_in(@coordinates, if @number == 0 { pattern } else { ~pattern })
}

pub spec fn Section.least(self, point: Point, pattern: Pattern) -> Int {
  min(@kept(point, pattern), @flipped(point, pattern))
}

// What the wrong choice would add.
pub spec fn Section.gap(self, point: Point, pattern: Pattern) -> Int {
  (@kept(point, pattern) - @flipped(point, pattern)).abs()
}

pub spec fn Section.is_worth_flipping(self, point: Point, pattern: Pattern) -> Bool {
  @flipped(point, pattern) < @kept(point, pattern)
}

// The least that a pattern's coset costs in the first few sections.
pub spec fn least_before(point: Point, sections: [Section], pattern: Pattern, end: Int) -> Int {
  claim result >= 0

  if not 0 < end <= sections.size { return 0 }
  least_before(point, sections, pattern, end - 1) + sections[end - 1].least(point, pattern)
}

pub spec fn Cosets.pattern(self, coset: Int) -> Pattern { @patterns.get(coset) else 0 }

pub spec fn Cosets.price(self, point: Point, coset: Int) -> Int {
  opaque

  claim result >= 0

  least_before(point, @sections, @pattern(coset), @sections.size)
}

// A pattern's number, after those flips of the first few sections that make it cheaper.
pub spec fn cheapened(
  point: Point,
  sections: [Section],
  pattern: Pattern,
  number: Number,
  end: Int,
) -> Number {
  if not 0 < end <= sections.size { return number }
  section = sections[end - 1]
  cheapened(point, sections, pattern, number, end - 1)
    ^ if section.is_worth_flipping(point, pattern) { section.number } else { 0 }
}

pub spec fn Cosets.cheapest(self, point: Point, coset: Int) -> Number {
  cheapened(point, @sections, @pattern(coset), @numbers.get(coset) else 0, @sections.size)
}

// The least of a lead over the other cosets, and the gaps of the first few sections.
pub spec fn least_lead(
  point: Point,
  sections: [Section],
  pattern: Pattern,
  lead: Int,
  end: Int,
) -> Int {
  claim min(lead, 0) <= result <= lead

  if not 0 < end <= sections.size { return lead }
  section = sections[end - 1]
  earlier = least_lead(point, sections, pattern, lead, end - 1)
  if section.number == 0 { earlier } else { min(earlier, section.gap(point, pattern)) }
}

pub spec fn Cosets.lead(self, point: Point, coset: Int, lead: Int) -> Int {
  least_lead(point, @sections, @pattern(coset), lead, @sections.size)
}

// This coset is a cheapest one, and the next costs just `lead` more. If there's no other, the lead
// is more than any price.
pub spec fn Cosets.leads_by(self, point: Point, coset: Int, lead: Int) -> Bool {
  0 <= coset < @numbers.size
    and lead >= 0
    and (every other in 0..@numbers.size {
      other == coset or @price(point, other) >= @price(point, coset) + lead
    })
    and (lead > 1 << 19 or any other in 0..@numbers.size {
      other != coset and @price(point, other) == @price(point, coset) + lead
    })
}

pub spec fn Cosets.are_for(self, code: Code, point: Point) -> Bool {
  @divide(code) and point.samples.size == code.dimension
}

pub proof fn the_cheapest_coset_has_the_winner(
  cosets: Cosets,
  code: Code,
  point: Point,
  coset: Int,
  coset_lead: Int,
) {
  require cosets.are_for(code, point), cosets.leads_by(point, coset, coset_lead)

  spec winner = cosets.cheapest(point, coset)
  spec lead = cosets.lead(point, coset, coset_lead)
  claim winner < code.patterns.size and 0 <= lead <= 1 << 19
  claim point.leads_by(code, winner, lead)

  the_cheapest_has_its_cosets_price(cosets, code, point, coset)
  prove every n in 0..code.patterns.size {
    n == winner or point.price(code, n) >= cosets.price(point, coset) + lead
  } by {
    spec its_coset = cosets.coset_of(code, n)
    a_pattern_costs_no_less_than_its_coset(cosets, code, point, its_coset, u16(n))
    if its_coset == coset {
      a_wrong_flip_costs_its_gap(cosets, code, point, coset, coset_lead, u16(n))
    }
  }

  prove lead <= 1 << 19 by {
    prices_are_limited(point, all_coordinates, code.pattern(Int(winner == 0)))
  }

  some_pattern_is_runner_up(cosets, code, point, coset, coset_lead)
}

pub spec fn Cosets.coset_of(self, code: Code, number: Int) -> Int {
  opaque

  require @divide(code), 0 <= number < code.patterns.size
  claim 0 <= result < @numbers.size
    and share_a_coset(@sections, @pattern(result), code.pattern(number))

  @numbers.find_where(first => share_a_coset(@sections, code.pattern(first), code.pattern(number)))
    else 0
}

// How much more a pattern costs than the cheapest of its coset, in one section and in several.
pub spec fn Section.excess(self, point: Point, first: Pattern, pattern: Pattern) -> Int {
  @kept(point, pattern) - @least(point, first)
}

pub spec fn excess_before(
  point: Point,
  sections: [Section],
  first: Pattern,
  pattern: Pattern,
  end: Int,
) -> Int {
  point.price_in(covered(sections, end), pattern) - least_before(point, sections, first, end)
}

// A pattern's parities in this section, if it's flipped just when that's cheaper.
pub spec fn Section.best(self, point: Point, pattern: Pattern) -> Pattern {
  @of(pattern) ^ if @is_worth_flipping(point, pattern) { @flip() } else { 0 }
}

pub proof fn a_section_is_right_or_wrong(
  section: Section,
  point: Point,
  first: Pattern,
  pattern: Pattern,
) {
  spec best = section.best(point, first)
  claim section.links(first, pattern)
    == (section.of(pattern) == best or section.of(pattern) == best ^ section.flip())
  claim if section.of(pattern) == best { section.excess(point, first, pattern) == 0 }
  claim if section.of(pattern) == best ^ section.flip() {
    section.excess(point, first, pattern) == section.gap(point, first)
  }

  flips_undo_each_other(section, first, pattern)
  if section.of(pattern) == section.of(first) {
    prices_ignore_other_coordinates(point, section.coordinates, pattern, first)
  }

  if section.of(pattern) == section.of(~first) {
    prices_ignore_other_coordinates(point, section.coordinates, pattern, ~first)
  }
}

proof fn flips_undo_each_other(section: Section, first: Pattern, pattern: Pattern) {
  spec flipped = section.of(first) ^ section.flip()
  claim flipped ^ section.flip() == section.of(first)
  claim flipped == section.of(if section.number == 0 { first } else { ~first })
  claim section.links(first, pattern)
    == (section.of(pattern) == section.of(first) or section.of(pattern) == flipped)
}

// No section's excess is negative, so the total is at least that of any one, and it's exactly that
// if the others have none.
pub proof fn excess_adds_up(
  code: Code,
  point: Point,
  sections: [Section],
  first: Pattern,
  pattern: Pattern,
  at: Int,
  end: Int,
) {
  require are_sections(code, sections),
    share_a_coset(sections, first, pattern),
    0 <= end <= sections.size

  spec share = if 0 <= at < end { sections[at].excess(point, first, pattern) } else { 0 }
  spec excess = excess_before(point, sections, first, pattern, end)
  claim excess >= share >= 0
  claim if (every other in 0..end {
    other == at or sections[other].excess(point, first, pattern) == 0
  }) {
    excess == share
  }

  if end > 0 {
    excess_adds_up(code, point, sections, first, pattern, at, end - 1)
    prices_add_up(point, covered(sections, end - 1), sections[end - 1].coordinates, pattern)
    a_section_is_right_or_wrong(sections[end - 1], point, first, pattern)
  }
}

pub proof fn a_pattern_costs_no_less_than_its_coset(
  cosets: Cosets,
  code: Code,
  point: Point,
  coset: Int,
  number: Number,
) {
  spec sections = cosets.sections

  require cosets.are_for(code, point),
    share_a_coset(sections, cosets.pattern(coset), code.pattern(number))

  spec excess =
    excess_before(point, sections, cosets.pattern(coset), code.pattern(number), sections.size)
  claim point.price(code, number) == cosets.price(point, coset) + excess and excess >= 0

  a_code_has_every_coordinate(point, code, code.pattern(number))
  excess_adds_up(
    code,
    point,
    sections,
    cosets.pattern(coset),
    code.pattern(number),
    -1,
    sections.size,
  )
}

proof fn cheapening_goes_by_sections(
  code: Code,
  point: Point,
  sections: [Section],
  number: Number,
  end: Int,
) {
  require are_sections(code, sections), number < code.patterns.size, 0 <= end <= sections.size

  spec first = code.pattern(number)
  spec found = cheapened(point, sections, first, number, end)
  claim found < code.patterns.size
  claim every at in 0..sections.size {
    sections[at].of(code.pattern(found))
      == if at < end { sections[at].best(point, first) } else { sections[at].of(first) }
  }

  if end > 0 {
    cheapening_goes_by_sections(code, point, sections, number, end - 1)
    a_flip_changes_one_section(
      code,
      sections,
      cheapened(point, sections, first, number, end - 1),
      end - 1,
    )
  }
}

pub proof fn the_cheapest_has_its_cosets_price(
  cosets: Cosets,
  code: Code,
  point: Point,
  coset: Int,
) {
  require cosets.are_for(code, point), 0 <= coset < cosets.numbers.size

  spec sections = cosets.sections
  spec first = cosets.pattern(coset)
  spec number = cosets.cheapest(point, coset)
  claim number < code.patterns.size and point.price(code, number) == cosets.price(point, coset)
  claim share_a_coset(sections, first, code.pattern(number))
  claim every at in 0..sections.size {
    sections[at].of(code.pattern(number)) == sections[at].best(point, first)
  }

  cheapening_goes_by_sections(code, point, sections, cosets.numbers[coset], sections.size)
  prove every at in 0..sections.size {
    sections[at].links(first, code.pattern(number))
      and sections[at].excess(point, first, code.pattern(number)) == 0
  } by {
    a_section_is_right_or_wrong(sections[at], point, first, code.pattern(number))
  }

  a_pattern_costs_no_less_than_its_coset(cosets, code, point, coset, number)
  excess_adds_up(code, point, sections, first, code.pattern(number), -1, sections.size)
}

proof fn the_lead_is_the_least_gap(
  point: Point,
  sections: [Section],
  pattern: Pattern,
  lead: Int,
  end: Int,
) {
  require 0 <= end <= sections.size

  spec least = least_lead(point, sections, pattern, lead, end)
  claim every at in 0..end {
    sections[at].number == 0 or least <= sections[at].gap(point, pattern)
  }

  claim least == lead or any at in 0..end {
    sections[at].number != 0 and least == sections[at].gap(point, pattern)
  }

  if end > 0 {
    the_lead_is_the_least_gap(point, sections, pattern, lead, end - 1)
  }
}

proof fn a_wrong_flip_costs_its_gap(
  cosets: Cosets,
  code: Code,
  point: Point,
  coset: Int,
  coset_lead: Int,
  number: Number,
) {
  spec sections = cosets.sections
  spec first = cosets.pattern(coset)

  require cosets.are_for(code, point), 0 <= coset < cosets.numbers.size
  require number < code.patterns.size,
    number != cosets.cheapest(point, coset),
    share_a_coset(sections, first, code.pattern(number))

  claim point.price(code, number)
    >= cosets.price(point, coset) + cosets.lead(point, coset, coset_lead)

  spec winner = cosets.cheapest(point, coset)
  the_cheapest_has_its_cosets_price(cosets, code, point, coset)
  a_pattern_costs_no_less_than_its_coset(cosets, code, point, coset, number)
  the_lead_is_the_least_gap(point, sections, first, coset_lead, sections.size)
  sections_tell_patterns_apart(code, sections, number, winner)
  prove every at in 0..sections.size {
    if (code.pattern(number) ^ code.pattern(winner)) & sections[at].coordinates != 0 {
      point.price(code, number)
        >= cosets.price(point, coset) + cosets.lead(point, coset, coset_lead)
    }
  } by {
    prove sections[at].of(code.pattern(number)) != sections[at].of(code.pattern(winner))
    prove sections[at].links(first, code.pattern(number))
    a_section_is_right_or_wrong(sections[at], point, first, code.pattern(number))
    excess_adds_up(code, point, sections, first, code.pattern(number), at, sections.size)
  }
}

proof fn one_wrong_flip_costs_just_its_gap(
  cosets: Cosets,
  code: Code,
  point: Point,
  coset: Int,
  at: Int,
) {
  spec sections = cosets.sections
  spec first = cosets.pattern(coset)

  require cosets.are_for(code, point), 0 <= coset < cosets.numbers.size, 0 <= at < sections.size

  spec number = cosets.cheapest(point, coset) ^ sections[at].number
  claim number < code.patterns.size
  claim point.price(code, number) == cosets.price(point, coset) + sections[at].gap(point, first)

  the_cheapest_has_its_cosets_price(cosets, code, point, coset)
  a_flip_changes_one_section(code, sections, cosets.cheapest(point, coset), at)
  prove every other in 0..sections.size {
    sections[other].links(first, code.pattern(number))
      and sections[other].excess(point, first, code.pattern(number))
        == if other == at { sections[at].gap(point, first) } else { 0 }
  } by {
    a_section_is_right_or_wrong(sections[other], point, first, code.pattern(number))
  }

  a_pattern_costs_no_less_than_its_coset(cosets, code, point, coset, number)
  excess_adds_up(code, point, sections, first, code.pattern(number), at, sections.size)
}

proof fn some_pattern_is_runner_up(
  cosets: Cosets,
  code: Code,
  point: Point,
  coset: Int,
  coset_lead: Int,
) {
  spec sections = cosets.sections
  spec first = cosets.pattern(coset)
  spec winner = cosets.cheapest(point, coset)
  spec lead = cosets.lead(point, coset, coset_lead)
  spec has_runner_up = any n in 0..code.patterns.size {
    n != winner and point.price(code, n) == cosets.price(point, coset) + lead
  }

  require cosets.are_for(code, point), cosets.leads_by(point, coset, coset_lead), lead <= 1 << 19

  claim has_runner_up

  the_cheapest_has_its_cosets_price(cosets, code, point, coset)
  the_lead_is_the_least_gap(point, sections, first, coset_lead, sections.size)
  prove every at in 0..sections.size {
    if sections[at].number != 0 and lead == sections[at].gap(point, first) { has_runner_up }
  } by {
    one_wrong_flip_costs_just_its_gap(cosets, code, point, coset, at)
  }

  prove every other in 0..cosets.numbers.size {
    if other != coset and cosets.price(point, other) == cosets.price(point, coset) + lead {
      has_runner_up
    }
  } by {
    the_cheapest_has_its_cosets_price(cosets, code, point, other)
    if cosets.cheapest(point, other) == winner {
      cosets_do_not_overlap(sections, first, cosets.pattern(other), code.pattern(winner))
    }
  }
}
