# Notes
## Open questions about the spec
None.

## Rules that must always hold
1. No point is nearer to what I received than the one that I'm given, by wrapped squared distance.
2. Every method gives me the same answer, even in a tie.
3. Two different messages never share a point.
4. Noise shorter than half the minimum spacing never changes my message.
5. The squared error and the margin that I'm told are exact.
6. No samples, messages, bytes or byte count that I pass in make a call panic, except that `squared_distance` takes at most 2³² samples.
7. A trial's results are exactly what I get by decoding its replayed samples one point at a time, and comparing with its replayed messages.
8. The same request always gives the same results, on any machine and number of cores, with shortcuts or without. Without a limit, the parts' counts add up to the whole's.
9. The noise on a trial's nth sample depends only on the seed, the deviation and n.
10. Nothing that I give to a trial, a replay, a count of my own channel's errors or a ratio makes it panic.
11. A width of 16 gives exactly the answers that I get with no width.
12. No width, messages or samples that I give make a call that takes a width panic.

## Other rules
The owner has settled these nine, which were open questions.
- A tie is won by the smallest message, and shows as a margin of 0.
- The wrapping range is that of a 16-bit sample, 0 to 65,535, unless a batch is given a width. The caller chooses how many levels divide it, which is a power of two so that a point carries a whole number of bits.
- A code has up to 32 coordinates and 16 generators, since the time to decode can double with each generator. A point carries up to 64 bits.
- The runner-up is the nearest point of any other message, even one with the same odd and even pattern. The margin is its squared distance minus the winner's.
- Patterns needn't be tried one at a time. Each is still ranked by the cost of rounding within it, but those that differ only by flipping a few disjoint groups of coordinates are priced together. Batches of a few codes besides E8 have a shortcut too.
- Ties may be slow. The decoders are tuned for samples that use all 16 bits, where ties are rare.
- A built-in code in too many dimensions, such as `Code.cubic(24)` or `Code.checkerboard(24)`, panics, since n is the programmer's own choice.
- A very low ratio gives the formula's deviation, and a trial refuses that if it's over 65,536.
- A width that has fewer values than the codec has levels, such as 3 bits for 16 levels, is refused as `too_narrow`. Different messages would share a point, which breaks rules 3, 4 and 5.

These were decided here.
- A code with no generators is refused. Its lattice would only be a larger Zn.
- A codec's `method` is `:e8_shortcut` only if its generators are those of `Code.e8()`, in the same order. It says how single points are done. A batch's shortcut needs the same patterns in any order, or for Zn the generators of `Code.cubic`.
- Digits are in plain binary and not a Gray code, so one wrong point can have many wrong bits.
- `encode_bytes` fills the last message with zeros, and `decode_bytes` ignores whatever noise has made of them. It refuses samples that have more or fewer points than `byte_count` needs.
- A `byte_count` that's negative or over 2⁵⁶ is refused even with no samples. The failure names part of a point first, then such a count, and then a wrong number of points.
- A batch with one bad message, or with part of a point at its end, is refused whole. The failure names the first bad message.
- A trial's limit counts only its own wrong points, so to extend a trial, subtract those that it has already found.
- The message of a trial's point depends only on the seed, the point's number and the bits in a point. So trials at different deviations send the same messages.
- A request with a bad value is refused even if it's for no points. No points from 2⁴⁸ is a good request.
- If a request has several bad values, the failure names the first of its deviation, start, number of points and limit. For my own channel, a wrong number of samples comes before a message that's too large.
- A batch with a bad width is refused even if it's empty, and one with a sample that's too large for its width is refused whole. The failure names the width first, then part of a point, and then the first bad message or sample.
