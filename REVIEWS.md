# Reviews

## 2027-01-07, at 8e96419

**No bug found.**

### What was tried
All of it was from a separate program that added the package with `stet add`.
- **The four sorts,** against an ordinary merge sort, on 36 shapes of table: ties, reversed blocks, penalties, jitter, rotations, and a nearly sorted table built to look shuffled to the samples. Each ran at 4 million rows and at 53 smaller sizes, many at a threshold's edge, with `threads` from 0 to 2^50. Every order was right, and the slowest call took 0.4 s.
- **Odd items:** 64 KB records, empty records, borrowed text, and records with maps and shared values. Also parallel sorts from several tasks at once.
- **The refresh,** over 200,000 rounds in seasons where each round starts from the last, on up to 2 million rows, with newcomers, leavers, repeats, many ties and failing comparisons. Order, moves, ranks, stretches and new positions all matched a model. The lowest and highest Int were tried as positions.
- **The refresh's limit on comparisons,** with every series of answers on 16 small rounds, and with ties built to be costly among 4,194,303 rows. It held, with little to spare: 66 of 66 for one row, 130 of 132 for two, and 196 of 198 for three.
- **README.md's** two examples, the demo, a release of a program that imports the package, and its advice on proving your own records.

### For the owner to decide
README.md warns of each of these, so they aren't counted as bugs. The first three give a wrong answer without any warning at run time. More points come first.
1. **A changed row that's left off the list gives other players wrong ranks.** 90, 80, 70, 99, 95 with only row 4 listed becomes 95, 90, 80, 70, 99. The player on 95 is told rank 1, and the real leader stays last. Is an optional check of the promise wanted, at the cost of a pass over the table?
2. **One NaN score puts other players out of order.** `sort` with `>` leaves 1, NaN, 2 as it is. A league that ranks by average could get one from a player with no games. README.md mentions NaN only among the limits of the proofs.
3. **Comparing with `>=` gives level players different ranks.** 90, 80, 80, 80, 70 with rows 1, 2 and 3 listed reverses those three, and ranks them 2, 3 and 4. README.md warns that ties change places, but doesn't mention their ranks.
4. **Scratch space is limited in records, and not in bytes.** Sorting 100 rows, one of which owned 1 MB of text, allocated up to 3 MB, which is three times the table. Is that within "at most half"?

### What's called proved
Two slips, each planted in a copy, passed `stet prove`. Neither is in the program, and README.md is corrected for both.
- `sort_plain` was made to lose a record when the comparison gives two answers for the same pair. README.md called that rule proved of all four sorts for any comparison. The same slip in `sort` or `refresh` fails the proof.
- A sort was allowed scratch space for all of its records. The claim is only about the size that the scratch space is asked for, so the limit of half is only tested.

## 2027-01-07, at 13148d8

**No bug found.** This review looked where the one above didn't, and its four questions are still open. It didn't check what README.md calls proved.

### What was tried
Apart from the demo and the model, all of it was from separate programs that added the package.
- **A search for costly tables.** About 860,000 tables of 2,000 to 4 million rows were built by stacking gains, penalties, reversals, ties and shuffles. `sort_plain` and `sort_parallel` got every order right, and the slowest call took 0.33 s. At worst `sort_plain` made 18% more comparisons than an ordinary merge sort, on about 3,000 rows, and 1.4% more on millions.
- **Far larger tables.** 70 million shuffled rows, which is enough for a third level of sweeps, took 5 s. Two sorts and a refresh were right on over 2^32 nearly sorted items, ranks included. 3 million nearly sorted records of 512 bytes took 0.1 to 1.1 s, and records of 1 MB came out right.
- **Other targets.** In JavaScript and Wasm builds, the four sorts and the refresh matched JavaScript's own sort on up to 3 million rows. The sorts also ran from a Python thread with a 256 KB stack.
- **The stack,** which no test covers. The calling thread used up to 81 KB for a sort and 91 KB for a parallel one, which is close to README.md's "about 80 KB".
- **Odd callers:** comparisons that wait, panic or run a sort themselves, and a sort at each level of a deep recursion. Also Bools, optionals, variants, signed zeros, infinities, a refresh of part of a list, and one in which everyone leaves.
- **The refresh's limit on comparisons,** by working out the worst case in a model of its searches, for 1 to 40 changed rows among up to 1,100. It's never passed, and only a lone row reaches it.
- **The demo,** with 0, 1 and 2 players, other small sizes, and bad arguments.

### For the owner to decide
Neither gives a wrong answer, and README.md gives part of each.
1. **Copying records into scratch space costs time, as well as the memory in question 4 above.** Is that acceptable for records that own a lot?
   - 1,000 teams each own 10,000 answers, and none has to move. A refresh that lists 500 of them takes 66 ms or more, and one that lists 501 takes 0.04 ms.
   - Sorting the 41 children at each level of a tree can take time that grows with the square of its depth. At 30,000 levels it took 9 s, where `sort_with` took 0.05 s, and at 100,000 it took 144 s. It isn't counted as a bug, since no league is shaped like that.
2. **A program that says `must terminate` or `must not panic` can't be released with this package.** For one that sorts and refreshes three standings, `stet release` fails under either line, and passes under `must only panic explicitly`. README.md says that `stet add` lists guards and loops, but not that they can stop a release. Should such programs be able to use it?
