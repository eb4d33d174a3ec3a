# lattice
Carries bits as points of dense lattices, and removes noise by finding the nearest point in integer arithmetic. A lattice here is every integer vector whose pattern of odd and even coordinates is in a small binary code (Construction A).

Add it to a program with `stet add PATH/TO/THIS/FOLDER local/lattice`.

```
import local/lattice { Code, Codec }

fn main() {
  // Each of E8's 8 samples has 16 levels, 4,096 apart, so a point carries 28 bits.
  codec = Codec.new(Code.e8(), 16)
  var point = codec.encode(123_456_789)

  // Samples are 16 bits and their range wraps, so add noise with +% and -%.
  point[0] +%= 3000
  point[5] -%= 2000

  found = codec.decode(point)
  Console.print("{found.message} {found.squared_error} {found.margin}")
}
```
That prints `123456789 13000000 17956864`: the message, the squared distance to its point, and how much more that is for the runner-up. In a tie the margin is 0, and the smallest message wins.

demo/main.stet compares the error rates of four lattices under Gaussian noise. Build it with `stet build demo/main.stet -o tmp/demo`, and run `tmp/demo`.

## Calls
| Call | What it does |
|-|-|
| `Code.e8()`, `Code.e7()` | The densest lattices in eight and seven dimensions |
| `Code.checkerboard(n)`, `Code.cubic(n)` | Dn for n from 2 to 17, and Zn for n from 1 to 16. Any other n panics |
| `Code.new(dimension, generators)` | Your own code, of up to 32 coordinates and 16 independent generators. Bit i of a generator is coordinate i |
| `Codec.new(code, levels)` | A codec whose samples each have 2, 4, 8 … 65,536 levels. A point can carry up to 64 bits. `shortcuts: false` makes it treat E8 like any other code |
| `encode(message)`, `decode(samples)` | One point |
| `encode_all(messages)`, `decode_all(samples)` | Many points, one after another. Use these for speed |
| `encode_bytes(bytes)`, `decode_bytes(samples, byte_count)` | Bytes, cut into messages with the highest bit first |
| `dimension()`, `bits_per_point()`, `max_message()`, `step()`, `min_squared_spacing()` | The codec's measurements |
| `squared_distance(a, b)` | The wrapped squared distance of two points |

A bad code or number of levels, a message that's too large and a wrong number of samples are failures that you can catch.

A message's highest bits are the number of a pattern, and each bit of that number selects a generator. Below them is a digit of log2(levels) - 1 bits for each coordinate, first to last. A sample is (2 × digit + the pattern's bit) × step, where the step is 65,536 / levels.

## Speed
These are nanoseconds for each point, from bench/main.stet on one core of an AMD EPYC with AVX-512. With AVX2 alone, `decode_all` takes up to a third longer. The time to decode grows with the number of patterns, since each is tried.

| Lattice | Patterns | `encode_all` | `decode` | `decode_all` |
|-|-:|-:|-:|-:|
| D4 | 8 | 3 | 40 | 4 |
| E7 | 8 | 5 | 60 | 5.5 |
| E8, with no shortcut | 16 | 6 | 90 | 6.5 |
| E8 | 16 | 6 | 60 | 3.5 |
| Golay (24, 12) | 4,096 | 24 | 32,000 | 780 |

## What's proved
These hold for every codec, with the E8 shortcut or without it. laws.stet states them, along with the claims on `encode` and `decode`.
- `decode` returns a nearest point by wrapped squared distance, and of those the one with the smallest message. Its squared error and its margin are exact. So the shortcut never changes its answer.
- `encode` gives different messages different points, whose squared distance is at least `min_squared_spacing()`.
- If noise is shorter than half that spacing, `decode` returns the message that was sent.
- `encode` accepts every message up to `max_message()`, `decode` accepts any samples of the right number, and neither panics.

## What's only tested
- `decode_all`, which is vector code, gives the answers of `decode`. Tests compare them on random codes, on the largest code and on inputs that are full of ties.
- `encode_all` gives the points of `encode`, and bytes come back as they were sent.
- A codec has the patterns and levels that you asked for, and some two points are as close as `min_squared_spacing()` says. Tests compare small codecs with a model that searches every point.
