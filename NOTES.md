# Notes
## Open questions about the spec
None.

## Rules that must always hold
1. No point is nearer to what I received than the one that I'm given, by wrapped squared distance.
2. The squared error and the margin that I'm told are exact.
3. Two different messages never share a point.
4. Noise shorter than half the minimum spacing never changes my message.
5. Every method gives me the same answer, even in a tie. The same request for a trial always gives the same results, on any machine and number of cores, with shortcuts or without.
6. A width of 16 gives exactly the answers that I get with no width.
7. No samples, messages, bytes, byte count or width that I pass in make a call panic, and nor does anything that I give to a trial, a replay or a ratio. The one limit is that `squared_distance` takes at most 2³² samples.
8. A trial's results are exactly what I get by decoding its replayed samples one point at a time, and comparing with its replayed messages. Without a limit, the parts' counts add up to the whole's.
9. The noise on a trial's nth sample depends only on the seed, the deviation and n.

## Other rules
- A codec's `method` says how single points are done. It's `:e8_shortcut` only if the generators are those of `Code.e8()`, in the same order. A batch's shortcut needs the same patterns in any order, or for Zn the generators of `Code.cubic`.
- Digits are in plain binary and not a Gray code, so one wrong point can have many wrong bits.
- `decode_bytes` ignores whatever noise has made of the zeros that fill the last message.
- A very low ratio gives the formula's deviation, and a trial refuses that if it's over 65,536.
- A trial's limit counts only its own wrong points, so to extend a trial, subtract those that it has already found.
- The message of a trial's point depends only on the seed, the point's number and the bits in a point. So trials at different deviations send the same messages.
- A bad width, byte count or value in a trial's request is refused even if there are no points. No points from 2⁴⁸ is a good request.
- A batch with a bad message, a sample that's too large for its width, or part of a point at its end is refused whole.
- If several things are wrong, the failure names the first in this order:
  - In a batch, the width, then part of a point, and then the first bad message or sample.
  - In `decode_bytes`, part of a point, then a byte count that's out of range, and then a wrong number of points.
  - In a trial or a replay, the deviation, the start, the number of points and then the limit.
  - In `count_errors`, a wrong number of samples, and then a message that's too large.
