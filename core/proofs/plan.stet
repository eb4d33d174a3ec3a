// Says what each entry of a planned table stands for, and shows that it has that piece's price.

part of cosets

pub spec fn Cosets.are_planned(self, code: Code) -> Bool {
  add_up(code.dimension, @sums, @choices)
    and @terms.size == @numbers.size * @sections.size
    and are_terms(code, @sections, @numbers, @choices, @terms)
}

pub spec fn piece_at(dimension: Dimension, sums: [Sum], entry: Int) -> Piece {
  if entry <= 0 or entry >= even_entry(dimension) + sums.size {
    return Piece { coordinates: 0, odd: 0 }
  }

  if entry >= even_entry(dimension) { return sums[entry - even_entry(dimension)].piece }
  bit = u32(1) << ((entry - 1) / 2)
  Piece { coordinates: bit, odd: if entry % 2 == 0 { bit } else { 0 } }
}

spec fn is_entry_of(dimension: Dimension, sums: [Sum], entry: Int, piece: Piece) -> Bool {
  entry < even_entry(dimension) + sums.size and piece_at(dimension, sums, entry) == piece
}

spec fn Piece.is_made_of(self, left: Piece, right: Piece) -> Bool {
  opaque
  left.coordinates & right.coordinates == 0
    and left.coordinates | right.coordinates == @coordinates
    and left.odd == @odd & left.coordinates
    and right.odd == @odd & right.coordinates
}

// Its halves are coordinates or are among the first few sums, and together they're its piece.
pub spec fn Sum.adds_up(self, dimension: Dimension, sums: [Sum], count: Int) -> Bool {
  max(@left, @right) < even_entry(dimension) + count
    and @piece.is_made_of(piece_at(dimension, sums, @left), piece_at(dimension, sums, @right))
}

pub spec fn add_up(dimension: Dimension, sums: [Sum], choices: [Choice]) -> Bool {
  (every at, sum in sums { sum.adds_up(dimension, sums, at) }) and every choice in choices {
    choice.kept.adds_up(dimension, sums, sums.size)
      and choice.flipped.adds_up(dimension, sums, sums.size)
  }
}

spec fn Choice.is_between(self, piece: Piece, flip: Pattern) -> Bool {
  @kept.piece == piece and @flipped.piece == Piece { ..piece, odd: piece.odd ^ flip }
}

pub spec fn Choice.is_for(self, section: Section, pattern: Pattern) -> Bool {
  odd = section.of(pattern)
  @is_between(
    Piece { coordinates: section.coordinates, odd: min(odd, odd ^ section.flip()) },
    section.flip(),
  )
}

spec fn is_term(
  code: Code,
  sections: [Section],
  numbers: [Number],
  choices: [Choice],
  term: Int,
  at: Int,
) -> Bool {
  require at >= 0

  sections.size > 0
    and 0 <= term < choices.size
    and choices[term].is_for(
      sections[at % sections.size],
      code.pattern(numbers.get(at / sections.size) else 0),
    )
}

spec fn are_terms(
  code: Code,
  sections: [Section],
  numbers: [Number],
  choices: [Choice],
  terms: [u16],
) -> Bool {
  opaque
  every at, term in terms { is_term(code, sections, numbers, choices, term, at) }
}

proof fn halves_make_a_whole(piece: Piece, low: Pattern, dimension: Dimension) {
  require low & ~piece.coordinates == 0, piece.coordinates.bit_width() <= dimension
  claim piece.is_made_of(piece.within(low), piece.within(piece.coordinates ^ low))
  claim low.bit_width() <= dimension and (piece.coordinates ^ low).bit_width() <= dimension by bits
}

proof fn a_lone_coordinate_has_an_entry(dimension: Dimension, sums: [Sum], piece: Piece) {
  require piece.coordinates.count_ones() == 1, piece.coordinates.bit_width() <= dimension
  require piece.odd & ~piece.coordinates == 0

  spec i = piece.coordinates.trailing_zeros()
  claim is_entry_of(dimension, sums, even_entry(i) + Int(piece.odd != 0), piece)

  prove i < dimension and piece.coordinates == u32(1) << i by bits
  prove piece.odd == 0 or piece.odd == piece.coordinates by bits
}

pub spec fn Piece.price(self, point: Point) -> Int { point.price_in(@coordinates, @odd) }

pub spec fn Cosets.entry_price(self, code: Code, point: Point, entry: Int) -> Int {
  opaque

  claim result >= 0

  piece_at(code.dimension, @sums, entry).price(point)
}

pub proof fn coordinates_come_first(cosets: Cosets, code: Code, point: Point, i: Int) {
  require point.samples.size == code.dimension, 0 <= i < code.dimension
  claim cosets.entry_price(code, point, 0) == 0
  claim cosets.entry_price(code, point, even_entry(i)) == point.cost(i, false)
  claim cosets.entry_price(code, point, even_entry(i) + 1) == point.cost(i, true)

  one_coordinate_has_its_cost(point, i, 0)
  one_coordinate_has_its_cost(point, i, u32(1) << i)
  prove is_set(u32(1) << i, i) and not is_set(0, i)
}

pub proof fn a_sum_has_its_price(cosets: Cosets, code: Code, point: Point, sum: Sum) {
  require sum.adds_up(code.dimension, cosets.sums, cosets.sums.size)
  claim sum.piece.price(point)
    == cosets.entry_price(code, point, sum.left) + cosets.entry_price(code, point, sum.right)

  spec left = piece_at(code.dimension, cosets.sums, sum.left)
  spec right = piece_at(code.dimension, cosets.sums, sum.right)
  halves_add_up(point, sum.piece, left, right)
}

proof fn halves_add_up(point: Point, piece: Piece, left: Piece, right: Piece) {
  require piece.is_made_of(left, right)
  claim piece.price(point) == left.price(point) + right.price(point)

  prices_add_up(point, left.coordinates, right.coordinates, piece.odd)
  prices_ignore_other_coordinates(point, left.coordinates, left.odd, piece.odd)
  prices_ignore_other_coordinates(point, right.coordinates, right.odd, piece.odd)
}

pub proof fn a_term_has_its_sections_prices(
  cosets: Cosets,
  code: Code,
  point: Point,
  coset: Int,
  at: Int,
) {
  require cosets.divide(code),
    cosets.are_planned(code),
    0 <= coset < cosets.numbers.size,
    0 <= at < cosets.sections.size

  spec place = coset * cosets.sections.size + at
  spec choice = cosets.choices[cosets.terms[place]]
  spec section = cosets.sections[at]
  spec (one, other) = (choice.kept.piece.price(point), choice.flipped.piece.price(point))
  spec (kept, flipped) =
    (section.kept(point, cosets.pattern(coset)), section.flipped(point, cosets.pattern(coset)))
  claim place < cosets.terms.size and cosets.terms[place] < cosets.choices.size
  claim min(one, other) == min(kept, flipped) and max(one, other) == max(kept, flipped)

  rows_and_columns_are_found(coset, at, cosets.sections.size)
  prove is_term(code, cosets.sections, cosets.numbers, cosets.choices, cosets.terms[place], place)
  spec first = cosets.pattern(coset)
  flips_undo_each_other(section, first, first)
  prices_ignore_other_coordinates(point, section.coordinates, section.of(first), first)
  prices_ignore_other_coordinates(
    point,
    section.coordinates,
    section.of(first) ^ section.flip(),
    if section.number == 0 { first } else { ~first },
  )
}
