# Notes
## Open questions about the spec
SPEC.md is a brief, so these were decided here.
- **Which point wins a tie?** The one with the smallest message. A tie shows as a margin of 0.
- **What is the wrapping range?** That of a 16-bit sample, 0 to 65,535. The caller chooses how many levels divide it, which is a power of two so that a point carries a whole number of bits.
- **How small is a small code?** Up to 32 coordinates and 16 generators, since the time to decode can double with each generator. A point carries up to 64 bits.
- **Who is the runner-up?** The nearest point of any other message, even one with the same odd and even pattern. The margin is its squared distance minus the winner's.
- **Does "rounding within each allowed pattern" mean one pattern at a time?** No. Each pattern is still ranked by the cost of rounding within it, but those that differ only by flipping a few disjoint groups of coordinates are priced together. Batches of a few codes besides E8 have a shortcut too.
- **How fast does a tie have to be?** The decoders are tuned for samples that use all 16 bits, where ties are rare. Coarsely rounded samples tie often, and the larger codes are then several times slower (see Speed in README.md). The alternative is to settle ties in the first pass, which would probably slow every other point.
- **What if a built-in code is asked for in too many dimensions?** `Code.cubic(24)` and `Code.checkerboard(24)` panic, since n is taken to be the programmer's own choice. The alternative is a failure, as `Code.new` gives.

## Rules that must always hold
1. No point is nearer to what I received than the one that I'm given, by wrapped squared distance.
2. Every method gives me the same answer, even in a tie.
3. Two different messages never share a point.
4. Noise shorter than half the minimum spacing never changes my message.
5. The squared error and the margin that I'm told are exact.
6. No samples, messages or bytes that I pass in make a call panic, except that `squared_distance` takes at most 2³² samples.

## Other rules
- A code with no generators is refused. Its lattice would only be a larger Zn.
- A codec's `method` is `:e8_shortcut` only if its generators are those of `Code.e8()`, in the same order. It says how single points are done. A batch's shortcut needs the same patterns in any order, or for Zn the generators of `Code.cubic`.
- Digits are in plain binary and not a Gray code, so one wrong point can have many wrong bits.
- `encode_bytes` fills the last message with zeros, and `decode_bytes` ignores whatever noise has made of them. It refuses samples that have more or fewer points than `byte_count` needs.
- A batch with one bad message, or with part of a point at its end, is refused whole. The failure names the first bad message.
