// Turns random bits into Gaussian noise, by inverting the distribution.
//
// A draw's highest 52 bits are a chance between 0 and 1, and its noise has the size that's exceeded
// with that chance. Its lowest bit is the sign. That reaches 8.29 deviations, and since no draw is
// ever rejected, tests can check the tails directly.

import math { pi }

pub const block_size = 64

// A cubic's coefficients, from the constant up.
type Polynomial = [F64; 4]

// A chance's piece is picked by the low 6 bits of its exponent and the high 5 of its fraction. So
// each halving of the chance has 32 pieces, and the tails are as accurate as the middle.
const piece_count = 1 << 11
const piece_shift = 47
const pieces: [Polynomial; piece_count] = fit_pieces()

// The size, in deviations, that noise exceeds with this chance. It's Newton's method, on the
// chance's logarithm.
fn size_at(chance: F64) -> F64 {
  var size = (-2.0 * chance.ln()).sqrt()
  for _ in 0..7 {
    beyond = (size / 2.0.sqrt()).erfc()
    size += (beyond / chance).ln() * beyond / density(size)
  }

  size
}

// How fast that chance falls as the size grows.
fn density(size: F64) -> F64 { (2.0 / pi).sqrt() * (-size * size / 2.0).exp() }

// Each piece has the right size and slope at both its ends. The last 32 would be for chances of 1
// or more, and are never used.
fn fit_pieces() -> [Polynomial; piece_count] {
  var fitted = [[0.0; 4]; piece_count]
  for at in 0..piece_count - 32 {
    scale = 1.0.ldexp(at / 32 - 63)
    span = scale / 32.0
    chance = scale + F64(at % 32) * span
    (first, last) = (size_at(chance), size_at(chance + span))
    (first_slope, last_slope) = (-scale / density(first), -scale / density(last))
    mean_slope = 32.0 * (last - first)
    fitted[at] = [
      first,
      first_slope,
      32.0 * (3.0 * mean_slope - 2.0 * first_slope - last_slope),
      1024.0 * (first_slope + last_slope - 2.0 * mean_slope),
    ]
  }

  fitted
}

// The noise for each draw, rounded to the nearest whole number and wrapped to 16 bits. The table's
// loop is apart from the other two, so that those are vectorized.
pub inline fn noise_of(draws: [u64; block_size], deviation: F64) -> [u16; block_size] {
  var places = [u64(0); block_size], sizes = [0.0; block_size]
  for k in 0..block_size {
    // Adding half of the last bit keeps the chance from being 0.
    chance = (fraction(draws[k] >> 12) + F64.epsilon() / 2.0).bits()
    places[k] = chance >> piece_shift
    sizes[k] = fraction(chance & ((1 << piece_shift) - 1))
  }

  for k in 0..block_size {
    piece = pieces[Int(places[k] & (piece_count - 1))]
    x = sizes[k]
    sizes[k] = piece[0] + x * (piece[1] + x * (piece[2] + x * piece[3]))
  }

  var noise = [u16(0); block_size]
  for k in 0..block_size {
    noise[k] = rounded(sizes[k] * if draws[k] & 1 == 0 { deviation } else { -deviation })
  }

  noise
}

// Divides a number of 52 bits by 2^52. AVX2 has no instruction for `F64(bits)`.
inline fn fraction(bits: u64) -> F64 { F64.from_bits(0x3ff0_0000_0000_0000 | bits) - 1.0 }

// Floats near 1.5 × 2^52 are whole numbers, so adding that rounds x into the low bits.
inline fn rounded(x: F64) -> u16 { u16.wrap((x + 6_755_399_441_055_744.0).bits()) }
