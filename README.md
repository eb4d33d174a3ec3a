# lattice
This package carries bits through noise as points of a lattice, which is a regular arrangement of points in several dimensions. It removes the noise by finding the nearest point, in integer arithmetic. Use it to send data, or to measure which lattice loses the least.

Add it to a program with `stet add PATH/TO/THIS/FOLDER local/lattice`.

## How it works
A **message** is a number of up to 64 bits, and it's sent as one point. A point has a **sample** for each dimension. Samples run from 0 to 65,535, and wrap around, so distances are taken the shorter way.

Each sample is sent on one of a few evenly spaced **levels**. A **step** is the distance from one level to the next, so 16 levels have a step of 4,096. More levels carry more bits, but leave less room for noise.

A point's **pattern** says which of its samples are on odd-numbered levels. A lattice's **code** allows only some patterns, which keeps its points apart.

Decoding returns the nearest point's message, and its **squared error**, which is its squared distance from what was received. It also returns a **margin**, which is how much greater that is for the next nearest point, whatever its pattern. A small margin means a close call. In a tie it's 0, and the smallest message wins.

## Sending a message through noise
This program uses E8, which is the densest lattice in eight dimensions.

```
import local/lattice { Code, Codec }

fn main() {
  // E8 has 8 samples in a point. With 16 levels, a point carries 28 bits.
  codec = Codec.new(Code.e8(), 16)
  var point = codec.encode(123_456_789)

  // Samples wrap, so add noise with +% and -%.
  point[0] +%= 3000
  point[5] -%= 2000

  found = codec.decode(point)
  Console.print("{found.message} {found.squared_error} {found.margin}")
}
```
That prints `123456789 13000000 17956864`.

Keep a codec once you've made it, and use the other calls for more than one point:
- `encode_all(messages)` and `decode_all(samples)` take a batch, and are much faster. A large one uses all cores, unless you set `STET_CORES=1`. Ties can be far slower, as [bench/README.md](bench/README.md) shows.
- `encode_bytes(bytes)` and `decode_bytes(samples, byte_count)` carry bytes. They're cut into messages with the highest bit first, and the last is filled out with zeros.
- `encode_narrow(messages, width)` and `decode_narrow(samples, width)` are for a link whose samples have only `width` bits. They keep each sample's highest bits, and give errors and margins in the narrow samples' units. Everything else is at 16 bits.

## Comparing lattices
A **trial** sends random messages through Gaussian noise, and counts the errors. The **deviation** is the noise's standard deviation, in sample units. Lattices carry different numbers of bits, so give each the deviation for the same volume-to-noise ratio, which allows for that. Then divide its wrong points by its number of samples. This program compares E8 with D4, the densest lattice in four dimensions.

```
import local/lattice { Code, Codec }

fn main() {
  for (name, code) in [("D4", Code.checkerboard(4)), ("E8", Code.e8())] {
    codec = Codec.new(code, 16)
    deviation = codec.deviation_at(3.0)  // The ratio is in decibels.
    counts = codec.trial(seed: 1, deviation, points: 10_000_000)
    rate = F64(counts.wrong_points) / F64(counts.points * codec.dimension())
    Console.print("{name} lost {counts.wrong_points} points, or {rate.to_fixed(5)} per sample.")
  }
}
```
That prints:
```
D4 lost 55183 points, or 0.00138 per sample.
E8 lost 34938 points, or 0.00044 per sample.
```

**Compare lattices at 4 levels or more, and with a deviation of at least 20.** Outside those limits a trial's counts are right for its codec, but may not be the lattice's rate.
- Too few levels hide errors. At 2 levels, a shift of two steps wraps back to the same point, which flatters some lattices far more than others.
- Too many levels add errors. At a given ratio, each doubling halves the deviation, and noise is rounded to whole samples. At 3 decibels, D4's rate is 10% too high at 4,096 levels, and 21 times too high at 32,768.
- Trials are at 16 bits, so a narrow link can lose more points than a trial shows.

A trial also counts `wrong_bits` and `ties`, and gives the number of its `first_wrong` point. Points are numbered from 0, so pass a `start` to extend a trial or split it between machines. Pass a `limit` to stop at that many wrong points. The same request always has the same counts, and different codecs meet the same noise, whose tails reach 8.29 deviations. A ratio's deviation is 65,536 / 2^(bits in a point / dimension) / √(2πe × 10^(decibels / 10)).

`replay(seed, deviation, points, start)` returns a trial's `messages` and received `samples`. `count_errors(sent, received)` counts the errors of your own channel. demo/main.stet is a longer example.

## Codes, limits and refusals
`Code.e7()` and `Code.e8()` are the densest lattices in seven and eight dimensions. `Code.checkerboard(n)` is Dn, for n from 2 to 17, and `Code.cubic(n)` is Zn, for n from 1 to 16. Any other n panics. `Code.new(dimension, generators)` makes your own code, whose patterns are every exclusive or of its generators. Bit i of a generator stands for sample i.

A message's highest bits select generators, one bit for each, and so give its pattern. Below them is a digit of log2(levels) - 1 bits for each sample, first to last. That sample is (2 × digit + the pattern's bit) × step.

A codec reports its `dimension()`, `bits_per_point()`, `max_message()`, `step()` and `min_squared_spacing()`, which is the squared distance between its closest points. Some codes have faster decoders, which `Codec.new(code, levels, shortcuts: false)` turns off. `squared_distance(a, b)` measures between any two points, and panics if they have over 2³² samples.

Anything that breaks a rule below is refused, with a failure that you can catch.

| Rule | Failure |
|-|-|
| A code has 1 to 32 dimensions, and 1 to 16 independent generators that fit them. | `CodeError` |
| The levels are a power of two from 2 to 65,536, and a point carries at most 64 bits. | `SetupError` |
| A message is at most `max_message()`. | `MessageTooLarge` |
| `decode` takes one point, `count_errors` one for each message, and `squared_distance` two of the same size. | `WrongSize` |
| A batch is a whole number of points. | `PartialPoint` |
| A byte count is from 0 to 2⁵⁶. | `BadByteCount` |
| There are just as many points as the byte count needs. | `WrongPointCount` |
| A width is from 1 to 16, and has a value for each level, so 16 levels need 4 bits. | `WidthError` |
| A narrow sample fits its width. | `SampleTooLarge` |
| A deviation is from 0 to 65,536, and a ratio from -100 to 100 decibels. | `TrialError` |
| A start and a number of points aren't negative, and add up to at most 2⁴⁸. | `TrialError` |
| A limit is at least 1, and a replay has at most a million points. | `TrialError` |

## What's proved
These hold for every codec, with shortcuts or without.
- Codes, points and bytes are laid out as described above.
- Different messages have different points, and `min_squared_spacing()` and `squared_distance` are exact.
- `decode` returns a nearest point, and in a tie the smallest message. Its squared error and margin are exact.
- If the noise on each point is shorter than half the minimum spacing, messages and bytes come back as they were sent.
- A batch has the same answers as its points one at a time, and shortcuts change no answer.
- At any width, different messages still have different points, and decoding is just as exact. Short noise still changes no message, but first divide `min_squared_spacing()` by 4^(16 - width). A width of 16 gives the same answers as no width.
- A trial's counts are those of decoding its replay, and it stops just after the point that reaches its limit. Without a limit, the parts' counts add up to the whole's. The counts of `count_errors` are exact too.
- The noise on a trial's nth sample depends only on the seed, the deviation and n.
- Each call refuses just what the table above says.
- `Code.new`, the eight calls that encode and decode, `trial`, `replay`, `count_errors` and `deviation_at` never panic. Nor does `squared_distance`, within its limit.

So your own function can prove `claim never panics` if it's given a codec, which takes a few minutes the first time. The stricter `must not panic` rejects these calls, so use the claim, with `must only panic explicitly` for your own code.

The proofs say nothing about time or memory, and they trust the compiler and its standard library.

## What's only tested
- Optimized builds give the same answers and counts, on one core or several, with and without AVX-512.
- The built-in codes have their textbook sizes and distances.
- `Codec.new` never panics, so make your codec outside a function that claims not to.
- Failures give the right reasons and numbers. That's proved of only a few.
- A trial's messages are random, its noise is a rounded Gaussian, and `deviation_at` follows its formula.
- Within the limits of a fair trial, the number of levels changes a lattice's rate by under 1%, for 17 codes at 0 and 3 decibels.
- The proofs' terms mean what this page says. Tests compare small codecs with a model that searches every point.

To work on the package itself, start with [core/README.md](core/README.md).
