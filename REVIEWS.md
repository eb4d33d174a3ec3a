# Reviews
## 2027-01-09, at bdaeb8c
**No bug found.**

### For the owner to decide
Each of these was tried, and none breaks SPEC.md.
1. **A negative `byte_count` ends the program.** With E8 at 16 levels, `decode_bytes(encode_bytes("abc"), n)` panics with "not a valid Size" if n is an Int of -1 or over 2⁵⁶. Counts of 0, 4 and 2⁵⁶ are failures that can be caught, as a negative width, start or number of points is. The panic is on the caller's line, so no claim is false. But a count that's worked out from a received header could be negative. Should it be a failure too?
2. **A width with fewer values than the codec has levels is refused,** though the ticket allows 1 to 16. E8 at 16 levels refuses a width of 3 in both calls, and says that it needs 4. This is the open question in NOTES.md. Refusing looks right, since messages would share points.
3. **A trial with a tiny step gives a misleading rate, and only README.md warns of it.** In 10 million points at 3 decibels with seed 1, D4 has 55,183 wrong at 16 levels and 484,293 at 65,536. The counts are right for rounded noise.

### What was tried
All of it was through a separate program that imports the package.
- 2.1 million points on 24,500 built-in and random codecs, against a model in C that tries every pattern and level. They had random levels and widths, with shortcuts and without, and 45% were ties. Every sample, message, squared error and margin agreed, in optimized builds with and without AVX-512 and in a development build. Single points agreed with batches.
- On each of those codecs, a trial with a limit against its replay, some ending at point 2⁴⁸. Also 16 trials at once on one codec, whose wrong points added up to the whole's.
- Batches of 320,000 points at every message size from 1 to 64 bits: bytes against packing a bit at a time, narrow round trips, and which bad message is named. The first bad sample among 80 million was named too.
- The noise's moments at four deviations, and Z1's error rate against its exact value.
- NaN, infinite and tiny deviations, and the ends of Int as a width, start, limit, number of points or number of levels. Each was answered or refused properly.
- README.md's three examples, which print what it says, and the demo.
- Narrow samples make ties common, but with Gaussian noise at 0 and 3 decibels, no width made D4, E8, D16, Golay or Reed-Muller (32, 16) over 12 times as slow as 16 bits.
- The other gaps that README.md and NOTES.md name are as they say. The worst ties take 1 ms a point, `Code.cubic(24)` panics, and `squared_distance` answers for 2³² samples and panics for one more.

Only x86-64 was tried, so "the same counts on any machine" wasn't checked on another processor.
