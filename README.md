# lattice
Carries bits as points of dense lattices, and removes noise by finding the nearest point in integer arithmetic. A lattice here is every integer vector whose pattern of odd and even coordinates is in a small binary code (Construction A).

Add it to a program with `stet add PATH/TO/THIS/FOLDER local/lattice`.

```
import local/lattice { Code, Codec }

fn main() {
  // Each of E8's 8 samples has 16 levels, 4,096 apart, so a point carries 28 bits.
  codec = Codec.new(Code.e8(), 16)
  var point = codec.encode(123_456_789)

  // Samples are 16 bits and their range wraps, so add noise with +% and -%.
  point[0] +%= 3000
  point[5] -%= 2000

  found = codec.decode(point)
  Console.print("{found.message} {found.squared_error} {found.margin}")
}
```
That prints `123456789 13000000 17956864`: the message, the squared distance to its point, and how much more that is for the runner-up. In a tie the margin is 0, and the smallest message wins.

## Narrower samples
For converters of fewer than 16 bits, give a batch a width. Its samples run from 0 to 2^width - 1 and wrap there, and are still held in 16-bit numbers.

```
codec = Codec.new(Code.e8(), 16)
var samples = codec.encode_narrow([123_456_789, 1], width: 8)

// The first point is 64, 208, 240, 128, 208, 128, 64, 176.
samples[0] += 12
samples[5] -= 8

found = codec.decode_narrow(samples, width: 8)
Console.print("{found[0].message} {found[0].squared_error} {found[0].margin}")
```
That prints `123456789 208 256`. The squared error and the margin are in the narrow samples' own units, so this error is 12² + 8².

- **A width needs a value for each level,** so 16 levels need 4 bits or more, and 8 bits carry up to 256 levels. A narrower one is refused, since different messages would share a point.
- Single points, bytes, trials and the codec's measurements are always at 16 bits.

## Measuring an error rate
A trial sends random messages through Gaussian noise, and counts the errors. To compare lattices fairly, keep to the two limits below, give each the deviation for the same volume-to-noise ratio, and divide its wrong points by its number of samples.

```
codec = Codec.new(Code.e8(), 16)
deviation = codec.deviation_at(3.0)  // The ratio is in decibels.
counts = codec.trial(seed: 1, deviation, points: 10_000_000)
Console.print("{counts.wrong_points} {counts.wrong_bits} {counts.ties}")

// Stop at the 100th wrong point, and look at the first.
short = codec.trial(seed: 1, deviation, points: 1 << 48, limit: 100)
if short.first_wrong is some(start) {
  replay = codec.replay(seed: 1, deviation, points: 1, start)
  Console.print("Point {start} of {short.points} was {replay.messages[0]}")
}
```
That prints `34938 190903 66`, and then `Point 426 of 27036 was 39676854`.

**Compare lattices at 4 levels or more, and with a deviation of at least 20 sample units.** A trial outside those limits is allowed, and its counts are right for its codec, but they may not be the lattice's rate.

- **Too few levels hide errors.** At 2 levels, a shift of two steps in one sample wraps back to the same point, so that kind of error vanishes. That flatters some lattices far more than others. At 3 decibels, E8 then has nine times as many wrong points for each sample as the Reed-Muller (16, 5) code. At 4 levels or more it has 1.3 times as many.
- **Too many levels add errors.** At a given ratio, each doubling of the levels halves the deviation. Noise is rounded to whole samples, which adds to it and makes ties. At 3 decibels, D4's rate is within 1% of its rate at 16 levels while the deviation is 13 or more. It's 10% too high at 3.3 (4,096 levels), and 21 times too high at 0.41 (32,768 levels).

These hold of any trial:
- The same request has the same counts on any machine. Points are numbered from 0, so use `start` to extend a trial or to split it between machines, and add up the counts.
- The noise on the nth sample depends only on the seed, the deviation and n, so different codecs meet the same noise. Its tails reach 8.29 deviations.
- A ratio's deviation is 65,536 / 2^(bits a point / dimension) / √(2πe × 10^(decibels / 10)).

demo/main.stet compares four lattices at equal ratios. Build it with `stet build demo/main.stet -o tmp/demo`, and run `tmp/demo`.

## Calls
| Call | What it does |
|-|-|
| `Code.e8()`, `Code.e7()` | The densest lattices in eight and seven dimensions |
| `Code.checkerboard(n)`, `Code.cubic(n)` | Dn for n from 2 to 17, and Zn for n from 1 to 16. Any other n panics |
| `Code.new(dimension, generators)` | Your own code, of up to 32 coordinates and 16 independent generators. Bit i of a generator is coordinate i |
| `Codec.new(code, levels)` | A codec whose samples each have 2, 4, 8 … 65,536 levels. A point can carry up to 64 bits. `shortcuts: false` makes it treat E8, and the other codes that have a shortcut, like any other |
| `encode(message)`, `decode(samples)` | One point |
| `encode_all(messages)`, `decode_all(samples)` | Many points, one after another. Use these for speed. A large batch is shared between cores |
| `encode_narrow(messages, width)`, `decode_narrow(samples, width)` | The same, with samples of 1 to 16 bits. Each is the highest bits of a 16-bit one |
| `encode_bytes(bytes)`, `decode_bytes(samples, byte_count)` | Bytes, cut into messages with the highest bit first |
| `dimension()`, `bits_per_point()`, `max_message()`, `step()`, `min_squared_spacing()` | The codec's measurements |
| `squared_distance(a, b)` | The wrapped squared distance of two points of the same size |
| `trial(seed, deviation, points, start, limit)` | The `Counts` of a trial: `points`, `wrong_points`, `wrong_bits`, `ties` (right or wrong) and `first_wrong`. The start and the limit on wrong points are optional |
| `replay(seed, deviation, points, start)` | A trial's `messages` and received `samples`, for up to a million points from any start |
| `count_errors(sent, received)` | The `Counts` of your own channel's messages and samples, numbered from 0 |
| `deviation_at(decibels)` | The deviation at a volume-to-noise ratio from -100 to 100 |

A bad code or number of levels, a message that's too large and a wrong number of samples are failures that you can catch. So is `BadByteCount`, which names a `byte_count` that's negative or over 2⁵⁶, so you can pass any Int. So are a `WidthError`, for a width that's outside 1 to 16 or too narrow for the levels, and `SampleTooLarge`, which names the first sample that doesn't fit its width. So is a `TrialError`, which names a bad value: a deviation outside 0 to 65,536, a bad ratio, a negative start or number of points, the two adding up to over 2⁴⁸, a limit below 1, or too long a replay.

A message's highest bits are the number of a pattern, and each bit of that number selects a generator. Below them is a digit of log2(levels) - 1 bits for each coordinate, first to last. A sample is (2 × digit + the pattern's bit) × step, where the step is 65,536 / levels.

## Speed
These are nanoseconds for each point, from bench/main.stet on one core of an AMD EPYC with AVX-512. With AVX2 alone, `decode_all` takes up to twice as long, and `encode_all` up to five times.

| Lattice | Patterns | Cosets | `encode_all` | `decode` | `decode_all` |
|-|-:|-:|-:|-:|-:|
| D4 | 8 | 2 | 0.3 | 45 | 0.8 |
| E7 | 8 | 4 | 0.4 | 70 | 1 |
| E8, with no shortcut | 16 | 4 | 0.3 | 65 | 4.3 |
| E8 | 16 | 4 | 0.3 | 7.5 | 1 |
| Golay (24, 12) | 4,096 | 512 | 2.2 | 400 | 60 |

- The time to decode grows with the number of cosets. A coset is a set of patterns that are priced together (core/cosets.stet).
- Batches have a shortcut for D4 at 4 to 512 levels, for E7 and E8 at 8 levels or more, and for the Reed-Muller (16, 5) code at 16. So do Z4, Z7, Z8 and Z16 at the same levels as those. Those decode a tie twice, so a batch of nothing but ties takes about ten times as long.
- Ties slow the larger codes too, and they're common if samples are coarsely rounded. With samples rounded to an eighth of a step or more, the Golay code and D16 took 3 to 16 times as long. With every sample halfway between two levels, the Reed-Muller (32, 16) code took 65 times as long in a batch, and 160 times, or a millisecond a point, in `decode`.
- A call that would take over about 250 microseconds, including one on bytes, runs on several cores. Set `STET_CORES=1` to prevent that.
- The narrow calls shift, check and rescale on one core, and `decode_narrow` holds a 16-bit copy of the samples while it works. For E8 at 8 bits that added 0.1 ns a point to encoding and 0.8 to decoding, or 0.6 and 3 in a batch of millions.
- A codec plans its decoding when it's made, which takes 0.5 microseconds for E8 and 20 for the Golay code, so keep it.

bench/sweep.stet times a whole sweep of error rates, of 190 million points. On four cores it spends about 0.45 s in the package, and needs only a few MiB beyond the lists that are passed in and returned.

bench/trial_speed.stet times a trial beside a loop that draws noise with `random`. On one core of an Intel Xeon, a point of E8 took 18 ns against 28, or 25 against 31 with AVX2 alone. The gain is smaller for codes whose time goes on decoding. A long trial uses all cores, and 30 billion points took no more memory than 30 million. A replay runs on one core.

## What's proved
These hold of the calls that you make, for every codec, with its shortcuts or without. The claims are at the top of each call in lattice.stet, narrow.stet and trials.stet and of `Code.new`, and the rules that compare calls are in laws.stet. definitions.stet has the terms that they use.

**Making a codec**
- `Code.new` accepts just 1 to 16 independent generators that fit 1 to 32 coordinates, and never panics. Pattern n of its code is the combination of the generators that n selects.
- `Codec.new` accepts just 2, 4, 8 … 65,536 levels, and only if a point would carry at most 64 bits. Its codec has that code and that many levels.

**Encoding**
- `encode` accepts just the messages up to `max_message()`, and returns the message's point, laid out as described above.
- Different messages have different points. `min_squared_spacing()` is exactly the squared distance between the closest two.
- `encode_all` returns those points in order. It refuses a batch only if a message is too large, and then names the first.

**Decoding**
- `decode` returns a nearest point by wrapped squared distance, and of those the one with the smallest message. Its squared error and its margin are exact.
- If noise is shorter than half the minimum spacing, `decode` returns the message that was sent.
- `decode_all` gives each point the answer of `decode`, and turning the shortcuts off changes no answer.
- Both refuse samples only if there's a wrong number of them.
- `squared_distance` is exact, and refuses two points only if their sizes differ.

**Narrower samples**
- `encode_narrow` returns the highest bits of the samples of `encode_all`, and different messages still have different points.
- `decode_narrow` gives each point the answer that `decode_all` does with zeros below its bits. The squared error and the margin are rescaled with no rounding.
- Measured on the narrow samples, that's a nearest point, the smallest message wins a tie, and the squared error and the margin are exact.
- Noise shorter than half the minimum spacing changes no message. `min_squared_spacing()` is in 16-bit units, so divide it by 4^(16 - width) first. For E8 at 16 levels and 8 bits, that allows noise shorter than 16.
- A width of 16 accepts the same batches as no width, and gives the same answers.
- They refuse just a width that's outside 1 to 16 or too narrow for the levels, a message or a sample that's too large, and part of a point.

**Bytes**
- `encode_bytes` cuts the bytes into messages, highest bit first and filled out with zeros, and returns their points.
- `decode_bytes` returns the first bits of the messages that `decode` finds. It refuses just a `byte_count` that's negative or over 2⁵⁶, and more or fewer samples than the count needs. If the samples are whole points, the failure names such a count.
- Bytes come back as they were sent, if the noise on each point is shorter than half the minimum spacing.

**Trials**
- `count_errors` returns the five results of decoding each point with `decode`, and comparing it with its message.
- A trial's results are those of its replay, counted in that way. It sends every point that was asked for, or else stops just after the one that reaches its limit.
- Without a limit, the counts of two parts add up to the whole's. Turning the shortcuts off changes no result.
- A replay's samples are its messages' points, plus noise that depends only on the seed, the deviation and the sample's number. It's only tested that the messages are random, and that the noise is Gaussian with that deviation.
- `trial`, `replay`, `count_errors` and `deviation_at` refuse just the values that are described above, and never panic.

None of the eight calls that encode and decode ever panics, whatever messages, samples, bytes, width or byte count you give it. Nor does `squared_distance`, up to its limit of 2³² samples.

**Your own proofs can rely on that.** If your function is given a codec and makes any of those eight calls, `stet prove` can prove its `claim never panics`. That goes through the package's code again, which takes a few minutes the first time. caller/main.stet has a claim for each call, and slow/caller.sh proves them in a separate program. Make the codec outside that function, since `Codec.new` is only tested not to panic. The stricter `must not panic` at the top of a file rejects these calls, so use the claim, with `must only panic explicitly` for your own code.

The proofs follow the vector code, with its wrapping sums, and the sharing of a batch between cores. They say nothing about time or memory, and they take the compiler and its standard library on trust.

## What's only tested
- An optimized build gives those answers too, on several cores, with and without AVX-512. test/large.sh checks that on millions of points.
- `Code.e8()`, `Code.e7()`, `Code.checkerboard(n)` and `Code.cubic(n)` have their textbook sizes and distances.
- `Codec.new` never panics. Tests make random codes of up to 32 coordinates and 16 generators.
- The reasons and numbers in a failure of `Code.new`, `Codec.new`, `decode_all`, `decode_bytes` (apart from `BadByteCount`), the two narrow calls or the four calls for trials.
- A trial's noise is a rounded Gaussian. Tests compare it with the exact distribution, to 2 × 10⁻⁸ of a deviation, out to the end of the tails. Statistical tests check that messages are equally likely, and that samples, messages and neighboring seeds are unrelated.
- `deviation_at` follows its formula.
- At 4 levels or more and a deviation of at least 20, the number of levels hardly changes a lattice's rate of wrong points. test/levels.sh checks that to 1%, for 17 codes at 0 and 3 decibels.
- Long trials have the expected rates, and the same counts on one core and on several, with and without AVX-512 (test/trials.sh). A trial works in rounds of limited size, and does little work beyond its limit.
- The codes that should have a shortcut do, long work is shared between cores, and the fast decoders only give up on ties. Otherwise the answers would be right, but slow.
- The claims' terms mean what this page says. Tests compare small codecs with a model that searches every point, and bytes with one that moves a bit at a time.

## Finding your way in the proofs
core/point.stet says what a decoder has to answer, in terms of the prices of a point's patterns. Only one answer fits. The plain decoder in plain.stet gives it, and is proved to find the nearest point. Each fast decoder in core/ gives it too, so a new one needs only that claim.

Lemmas are in proofs/ and core/proofs/. `stet doc FILE --code` prints a file without its proofs.
