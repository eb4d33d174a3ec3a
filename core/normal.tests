import random

fn noise_at(draw: u64, deviation: F64) -> u16 { noise_of([draw; block_size], deviation)[0] }

// The draw for positive noise that's exceeded in size with about this chance.
fn draw_for(chance: F64) -> u64 {
  u64(chance.ldexp(52).to_int() else panic("a chance is below 1")) << 12
}

// A slow model, which finds a draw's noise by bisection and doesn't round it.
fn exact_noise(draw: u64, deviation: F64) -> F64 {
  chance = (F64(draw >> 12) + 0.5).ldexp(-52)
  var low = 0.0, high = 10.0
  for _ in 0..50 {
    middle = (low + high) / 2.0
    if (middle * 0.5.sqrt()).erfc() > chance { low = middle } else { high = middle }
  }

  low * if draw % 2 == 0 { deviation } else { -deviation }
}

// The pieces are right to 2e-8 of a deviation, so only noise that close to a half may round either
// way.
fn expect_nearest(draws: [u64; block_size], deviation: F64) {
  for k, noise in noise_of(draws, deviation) {
    exact = exact_noise(draws[k], deviation)
    slack = 2e-8 * deviation
    expect [exact - slack, exact + slack].any(x => {
      x.round().to_int().map(whole => u16.wrap(whole)) == noise
    })
  }
}

// The chances are from a table of the normal distribution.
test "noise is beyond one to eight deviations with the textbook's chances" {
  for n, chance in [
    0.317_310_507_9,
    4.550_026_390e-2,
    2.699_796_063e-3,
    6.334_248_367e-5,
    5.733_031_438e-7,
    1.973_175_290e-9,
    2.559_625_088e-12,
  ] {
    expect noise_at(draw_for(chance), 8000.0) == 8000 * (n + 1)
    expect noise_at(draw_for(chance) | 1, 8000.0) == u16.wrap(-8000 * (n + 1))
  }

  expect noise_at(draw_for(1.244_192_115e-15), 10.0) == 80
}

test "every piece gives the nearest whole number, out to the end of the tails" {
  deviation = each(0.0, 0.3, 992.288, 65_536.0)
  var rng = random.new(1), draws = [u64(0); block_size]
  for halvings in 0..52 {
    for k in 0..block_size {
      chance = (1.0 + (F64(k) + rng.float()) / F64(block_size)).ldexp(-1 - halvings)
      draws[k] = draw_for(chance) | (rng.next() >> 52)
    }

    expect_nearest(draws, deviation)
  }
}

test "the first and last draws have the largest and smallest noise" {
  expect noise_at(0, 1000.0) == 8292
  expect noise_at(1, 1000.0) == u16.wrap(-8292)
  expect noise_at(u64.max_value(), 65_536.0) == 0
}
