// Lemmas which show that the plain decoder gives the answer that core/point.stet describes.

part of lattice

spec fn Codec.point(self, received: [Sample]) -> Point { Point { grid: @grid, samples: received } }

proof fn the_best_rounding_is_the_answer(
  codec: Codec,
  received: [Sample],
  squares: Squares,
  ranking: Ranking,
  farthest: Int,
  found: Decoded,
) {
  require received.size == codec.dimension()
  require codec.is_best_rounding(received, squares, ranking, farthest, found)
  claim codec.point(received).has_answer(codec.code, found)

  spec point = codec.point(received)
  spec best = point.price(codec.code, ranking.best)
  prove every n in 0..codec.code.patterns.size {
    error_of(codec.code, squares, n) - ranking.best_error
      == point.in_distance(point.price(codec.code, n) - best) * codec.step()
  } by {
    roundings_agree(codec, received, squares, n, received.size)
    roundings_agree(codec, received, squares, ranking.best, received.size)
    prices_rank_errors(
      point,
      codec.code.pattern(n),
      codec.code.pattern(ranking.best),
      received.size,
    )
  }

  roundings_agree(codec, received, squares, ranking.best, received.size)
  prove farthest == point.farthest(codec.code.pattern(ranking.best), received.size)
  prove every second in 0..codec.code.patterns.size {
    if second != ranking.best and error_of(codec.code, squares, second) == ranking.second_error {
      point.has_answer(codec.code, found)
    }
  } by {
    spec lead = point.price(codec.code, second) - best
    prove every n in 0..codec.code.patterns.size {
      (n == ranking.best or point.price(codec.code, n) >= best + lead)
        and (n >= ranking.best or point.price(codec.code, n) > best)
    }

    prove point.leads_by(codec.code, ranking.best, lead)
      and point.is_first(codec.code, ranking.best)
    prove found.margin == point.margin(lead, farthest)
  }
}

proof fn roundings_agree(
  codec: Codec,
  received: [Sample],
  squares: Squares,
  number: Int,
  end: Int,
) {
  require received.size == codec.dimension(), codec.are_squares(received, squares, received.size)
  require 0 <= number < codec.code.patterns.size, 0 <= end <= received.size

  spec point = codec.point(received)
  spec pattern = codec.code.pattern(number)
  claim pattern_error_before(codec.code, squares, number, end) == point.squared_error(pattern, end)
  claim codec.is_farthest(received, number, point.farthest(pattern, end), end)
  claim codec.assemble(number, codec.rounded_digits(received, number), end)
    == point.digits(pattern, number, 0, end)

  if end > 0 {
    roundings_agree(codec, received, squares, number, end - 1)
    distance_is_rounded(point, end - 1, is_set(pattern, end - 1))
  }
}

proof fn the_answer_is_the_plain_one(codec: Codec, received: [Sample], found: Decoded) {
  require received.size == codec.dimension(), codec.point(received).has_answer(codec.code, found)
  claim if codec.plain_decode(received) returns plain { found == plain }
  claim codec.is_decoding(received, found)

  prove every plain: Decoded {
    if codec.is_plain_answer(received, plain) { found == plain }
  } by {
    there_is_one_answer(codec.point(received), codec.code, found, plain)
  }
}

spec fn Codec.is_plain_answer(self, received: [Sample], found: Decoded) -> Bool {
  @point(received).has_answer(@code, found) and @is_decoding(received, found)
}

proof fn the_plain_decoder_returns(codec: Codec, received: [Sample]) {
  require received.size == codec.dimension()
  claim codec.plain_decode(received) returns _
}

proof fn the_plain_decoder_answers(codec: Codec, received: [Sample]) {
  require received.size == codec.dimension()
  claim any found: Decoded { codec.is_plain_answer(received, found) }

  the_plain_decoder_returns(codec, received)
}

proof fn the_answer_is_that_of_decode(codec: Codec, received: [Sample], found: Decoded) {
  require received.size == codec.dimension(), codec.point(received).has_answer(codec.code, found)
  claim codec.decode(received) succeeds and codec.decode(received) == found

  there_is_one_answer(codec.point(received), codec.code, found, codec.decode(received))
}
