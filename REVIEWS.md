# Reviews

## 2027-01-07, at 8e96419

**No bug found.**

### What was tried
All of it was from a separate program that added the package with `stet add`.
- **The four sorts,** against an ordinary merge sort, on 36 shapes of table: ties, reversed blocks, penalties, jitter, rotations, and a nearly sorted table built to look shuffled to the samples. Each ran at 4 million rows and at 53 smaller sizes, many at a threshold's edge, with `threads` from 0 to 2^50. Every order was right, and the slowest call took 0.4 s.
- **Odd items:** 64 KB records, empty records, borrowed text, and records with maps and shared values. Also parallel sorts from several tasks at once.
- **The refresh,** over 200,000 rounds in seasons where each round starts from the last, on up to 2 million rows, with newcomers, leavers, repeats, many ties and failing comparisons. Order, moves, ranks, stretches and new positions all matched a model. The lowest and highest Int were tried as positions.
- **The refresh's limit on comparisons,** with every series of answers on 16 small rounds, and with ties built to be costly among 4,194,303 rows. It held, with little to spare: 66 of 66 for one row, 130 of 132 for two, and 196 of 198 for three.
- **README.md's** two examples, the demo, a release of a program that imports the package, and its advice on proving your own records.

### For the owner to decide
README.md warns of each of these, so they aren't counted as bugs. The first three give a wrong answer without any warning at run time. More points come first.
1. **A changed row that's left off the list gives other players wrong ranks.** 90, 80, 70, 99, 95 with only row 4 listed becomes 95, 90, 80, 70, 99. The player on 95 is told rank 1, and the real leader stays last. Is an optional check of the promise wanted, at the cost of a pass over the table?
2. **One NaN score puts other players out of order.** `sort` with `>` leaves 1, NaN, 2 as it is. A league that ranks by average could get one from a player with no games. README.md mentions NaN only among the limits of the proofs.
3. **Comparing with `>=` gives level players different ranks.** 90, 80, 80, 80, 70 with rows 1, 2 and 3 listed reverses those three, and ranks them 2, 3 and 4. README.md warns that ties change places, but doesn't mention their ranks.
4. **Scratch space is limited in records, and not in bytes.** Sorting 100 rows, one of which owned 1 MB of text, allocated up to 3 MB, which is three times the table. Is that within "at most half"?

### What's called proved
Two slips, each planted in a copy, passed `stet prove`. Neither is in the program, and README.md is corrected for both.
- `sort_plain` was made to lose a record when the comparison gives two answers for the same pair. README.md called that rule proved of all four sorts for any comparison. The same slip in `sort` or `refresh` fails the proof.
- A sort was allowed scratch space for all of its records. The claim is only about the size that the scratch space is asked for, so the limit of half is only tested.
