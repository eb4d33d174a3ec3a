# Finding your way in the package
This page is for maintainers. The README at the top says how to use the package.

## Terms
Every decoder uses these words in the same way. point.stet has the exact definitions of cost, price, leaning and lead.

A sample's distances to its nearest even level and its nearest odd one add up to a step. So the difference of their squares is the step times their difference, and the fast decoders can rank patterns without squaring anything.

| Term | What it means |
|-|-|
| Square, error | A squared distance, for one sample or for a whole point. The plain decoder ranks patterns by these. |
| Cost | How far a sample's nearest level of one parity is beyond half a step. It's 0 for the nearer parity. |
| Price | A sum of costs, for a pattern or for some of its coordinates. The cheapest pattern has the nearest point. |
| Leaning | A sample's odd cost minus its even cost. It's positive if the even level is nearer. |
| Score | The sum of the leanings, negated where a pattern is odd. Each 1 that's added to a price takes 2 off a score, so the cheapest pattern scores highest. |
| Lead | The next cheapest pattern's price minus the winner's, or the same for cosets. It's never in any other unit. |
| Misrounding | Keeping the winning pattern, but taking one sample to its second nearest level of that parity. |
| Margin | The runner-up's error minus the winner's. The runner-up is either the next cheapest pattern or a misrounding. A margin in another unit says so in its name, as `margins_in_steps` does. |
| Section, flip, coset | A section is a few coordinates, and a flip changes all their parities. A coset is the patterns that flips connect (cosets.stet). |
| Block, lane, row | A batch is worked on in blocks of 32 points, with a point in each lane. A row has one number for each lane (rows.stet). |
| Job | The points that one core takes at a time (jobs.stet). |
| Width | The bits in a narrow sample. The bits in a message are `message_bits`. |
| Shortcut | A faster decoder for particular codes. There are two kinds: `:e8_shortcut` takes single points, and a `BatchShortcut` takes blocks. `shortcuts: false` turns off both. |

## The decoders
| File | What it decodes | In a tie |
|-|-|-|
| ../plain.stet, ranking.stet | One point of any code, by trying each pattern | It settles it |
| single.stet | One point of any code, with a coset in each lane | It gives up |
| e8.stet | One point of E8 | It settles it |
| batch.stet | A batch of any code | It settles it |
| batch_shortcut.stet | Whole blocks of a few regular codes | It lists the point, for batch.stet to decode again |

../points.stet chooses among them for one point, and ../batches.stet and decoder.stet for a batch.

## The proofs
The public claims are at the top of each call, and the rules that compare calls are in ../laws.stet. ../definitions.stet has the terms that they use.

point.stet says what a decoder has to answer, in terms of the prices of a point's patterns. Only one answer fits. The plain decoder gives it, and is proved to find the nearest point. Each fast decoder gives it too, so a new one needs only that claim. Keep spec functions, models and plain versions apart from the code that they check, however alike they look.

Lemmas are in proofs/ and ../proofs/. `stet doc FILE --code` prints a file without its proofs.

A caller's program proves the package's code again, with fewer of its claims to go on, so it can need a step that `stet prove --prune` thinks is spare. Such a step has a comment, which keeps it. After changing a decoder or its proofs, run slow/caller.sh from the top, which proves caller/main.stet as a separate program in a few minutes.

## The tests and timers
These paths are from the top of the package.

| Where | What's there |
|-|-|
| tests/ | Tests of the public calls, with the slow model, the shared helpers and the well-known codes. Tests of a module's insides are beside it. |
| tests/programs/ | Tests that need an optimized build, for its vector instructions and cores. |
| test/ | The scripts that build and run those programs, under `stet test --scripts`. |
| bench/ | The timers, and a page of their results. |

Some tests guard only speed. They check that the right codes have a shortcut, that long work is shared between cores, and that the fast decoders only give up on ties.
