# Reviews
## 2027-01-09, at bdaeb8c
**No bug found.**

### For the owner to decide
Each of these was tried, and none breaks SPEC.md.
1. **A negative `byte_count` ends the program.** With E8 at 16 levels, `decode_bytes(encode_bytes("abc"), n)` panics with "not a valid Size" if n is an Int of -1 or over 2⁵⁶. Counts of 0, 4 and 2⁵⁶ are failures that can be caught, as a negative width, start or number of points is. The panic is on the caller's line, so no claim is false. But a count that's worked out from a received header could be negative. Should it be a failure too?
2. **A width with fewer values than the codec has levels is refused,** though the ticket allows 1 to 16. E8 at 16 levels refuses a width of 3 in both calls, and says that it needs 4. This is the open question in NOTES.md. Refusing looks right, since messages would share points.
3. **A trial with a tiny step gives a misleading rate, and only README.md warns of it.** In 10 million points at 3 decibels with seed 1, D4 has 55,183 wrong at 16 levels and 484,293 at 65,536. The counts are right for rounded noise.

### What was tried
All of it was through a separate program that imports the package.
- 2.1 million points on 24,500 built-in and random codecs, against a model in C that tries every pattern and level. They had random levels and widths, with shortcuts and without, and 45% were ties. Every sample, message, squared error and margin agreed, in optimized builds with and without AVX-512 and in a development build. Single points agreed with batches.
- On each of those codecs, a trial with a limit against its replay, some ending at point 2⁴⁸. Also 16 trials at once on one codec, whose wrong points added up to the whole's.
- Batches of 320,000 points at every message size from 1 to 64 bits: bytes against packing a bit at a time, narrow round trips, and which bad message is named. The first bad sample among 80 million was named too.
- The noise's moments at four deviations, and Z1's error rate against its exact value.
- NaN, infinite and tiny deviations, and the ends of Int as a width, start, limit, number of points or number of levels. Each was answered or refused properly.
- README.md's three examples, which print what it says, and the demo.
- Narrow samples make ties common, but with Gaussian noise at 0 and 3 decibels, no width made D4, E8, D16, Golay or Reed-Muller (32, 16) over 12 times as slow as 16 bits.
- The other gaps that README.md and NOTES.md name are as they say. The worst ties take 1 ms a point, `Code.cubic(24)` panics, and `squared_distance` answers for 2³² samples and panics for one more.

Only x86-64 was tried, so "the same counts on any machine" wasn't checked on another processor.

## 2027-01-09, second review, at 3dc673b
**No bug found.** The code is the same as in the review above, whose three questions are still open.

### For the owner to decide
1. **A trial at 2 levels flatters some lattices, and nothing warns of it.** README.md says that equal ratios compare lattices fairly, and advises few levels. But at 2 levels, a shift of two steps in one sample wraps back to the same point, so that kind of error vanishes. These are the wrong points in 10 million, at 3 decibels with seed 1:

   | Code | 2 levels | 4 levels | 8 levels |
   |-|-:|-:|-:|
   | E7 | 38,493 | 43,449 | 43,442 |
   | E8 | 32,600 | 34,934 | 34,934 |
   | Golay (24, 12) | 3,159 | 11,922 | 11,921 |
   | Reed-Muller (16, 5) | 7,121 | 53,060 | 53,065 |

   The counts are right for those codecs, but they aren't the lattices' rates. D4 and Zn don't change. Should README.md say to compare lattices at 4 levels or more?
2. **A caller's own proofs couldn't use "never panics".** A program that says `must not panic`, and calls `Codec.new`, `encode_narrow` and `decode_narrow`, is reported as not ready by `stet prove`, for all three calls. A caller's `claim never panics` on just the last two is left unproved, at guards inside the package. No panic was seen, and the package's own claims are proved, so this may be a limit of the toolchain. A caller with neither line releases. Should README.md mention it?

### What was tried
These are the places where the first review didn't look, mostly through a program that adds the package with `stet add`.
- 31 structured codes at every number of levels, with their generators mixed and their coordinates shuffled. They included Golay, BCH, Reed-Muller, four copies of E8, repetition codes and codes with unused coordinates. Samples were on levels, at the wrap, all equal, or one unit from a tie, in slices that weren't aligned. All 3.4 million points (27% ties) agreed with a model that tries every pattern, singly and in batches, as did a point at each width. That was with and without AVX-512 and with `--min`, and a smaller run under valgrind found no bad access.
- `Codec.new`, which is only tested not to panic, on 82,000 dense, sparse and lopsided codes, many with 16 generators. None panicked, and the slowest took 8 ms with `Code.new`.
- Batches of over 2³² samples: 4.1 GB of bytes came back whole, `count_errors` counted 134 million points, and `decode_narrow` named a bad sample third from the end.
- Z16's error rate against its exact value, on 48 billion points. Seeds 0 to 39 were 3.4 standard errors low, but that was chance, since 2,000 fresh seeds were within 0.3. Counts also had a binomial's spread for seeds that differ only in their high bits, and for starts 2³² apart. 80 million messages of 64 bits had no repeat within a seed, and no pattern at the edges of the generator's blocks.
- Times for those 31 codes at their fewest and most levels, in trials from -10 to 100 decibels and at their two narrowest widths. The worst was 4.3 microseconds a point. Calls with no width are as fast as before the ticket, within this machine's noise.
- Trials inside a caller's parallel loop, and batches with `STET_CORES` of 1, 3 and 64. A caller's CPU limit stopped a trial of 2⁴⁸ points on time, and the next trial was right.
- `stet release` passes for the package and for a caller, whose release prints what its plain build does. A caller can't forge or edit a `Code`, or replace a codec's.

Again only x86-64 was run. This machine has no runtime for ARM, and a Wasm build of the demo compiled but wasn't run.
