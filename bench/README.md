# Speed
To run a timer, build it from the top of the package, as in `stet build bench/main.stet -o tmp/bench`.

These are nanoseconds for each point, from bench/main.stet on one core of an AMD EPYC with AVX-512. With AVX2 alone, `decode_all` takes up to twice as long, and `encode_all` up to five times.

| Lattice | Patterns | Cosets | `encode_all` | `decode` | `decode_all` |
|-|-:|-:|-:|-:|-:|
| D4 | 8 | 2 | 0.3 | 45 | 0.8 |
| E7 | 8 | 4 | 0.4 | 70 | 1 |
| E8, with no shortcut | 16 | 4 | 0.3 | 65 | 4.3 |
| E8 | 16 | 4 | 0.3 | 7.5 | 1 |
| Golay (24, 12) | 4,096 | 512 | 2.2 | 400 | 60 |

- The time to decode grows with the number of cosets. A coset is a set of patterns that are priced together (core/cosets.stet).
- Batches have a shortcut for D4 at 4 to 512 levels, for E7 and E8 at 8 levels or more, and for the Reed-Muller (16, 5) code at 16. So do Z4, Z7, Z8 and Z16 at the same levels as those. Those decode a tie twice, so a batch of nothing but ties takes about ten times as long.
- Ties slow the larger codes too, and they're common if samples are coarsely rounded. With samples rounded to an eighth of a step or more, the Golay code and D16 took 3 to 16 times as long. With every sample halfway between two levels, the Reed-Muller (32, 16) code took 65 times as long in a batch, and 160 times, or a millisecond a point, in `decode`.
- A call that would take over about 250 microseconds, including one on bytes, runs on several cores. Set `STET_CORES=1` to prevent that.
- The narrow calls shift, check and rescale on one core, and `decode_narrow` holds a 16-bit copy of the samples while it works. For E8 at 8 bits that added 0.1 ns a point to encoding and 0.8 to decoding, or 0.6 and 3 in a batch of millions.
- A codec plans its decoding when it's made, which takes 0.5 microseconds for E8 and 20 for the Golay code, so keep it.

bench/sweep.stet times a whole sweep of error rates, of 190 million points. On four cores it spends about 0.45 s in the package, and needs only a few MiB beyond the lists that are passed in and returned.

bench/trial_speed.stet times a trial beside a loop that draws noise with `random`. On one core of an Intel Xeon, a point of E8 took 18 ns against 28, or 25 against 31 with AVX2 alone. The gain is smaller for codes whose time goes on decoding. A long trial uses all cores, and 30 billion points took no more memory than 30 million. A replay runs on one core.
