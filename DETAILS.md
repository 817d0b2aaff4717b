# How it works, how fast it is, and how it's tested

[README.md](README.md) says how to use the package, and what's proved.

## A map of engine/

A sort finds the runs that are already there, reverses strictly descending ones, extends short ones by insertion, merges them by the powersort rule, and gallops when one side of a merge keeps winning. Insertion also carries a run on past the players who have scored, so a round usually costs one pass. A shuffled stretch is sorted by its indexes, a few thousand at a time, so that its records seldom move.

| Job | Modules |
|-|-|
| Running a sort | schedule.stet sorts on one core, indexed.stet has it sort a small slice's indexes, and sharing.stet shares it between threads. tuning.stet has the thresholds. |
| Making runs | runs.stet finds and extends them, strays.stet and spans.stet carry one past the players who scored, and shuffled.stet makes one from a stretch with no order. |
| Merging runs | merge.stet merges two, with pair.stet and gallop.stet. sweep.stet and pages.stet merge many in one pass. |
| Sorting a block's indexes | order.stet does that, with lanes.stet and bounds.stet. |
| Moving items | moves.stet has a sort's two ways, swaps.stet has the swaps that the refresh shares, and cache.stet fetches ahead. |
| Refreshing | refreshing.stet runs the steps. listing.stet tidies the lists, placing.stet makes the comparisons, plan.stet says where each row goes, and shifting.stet and holes.stet move the records. Start with the words at the top of plan.stet. |
| Words for claims | ranking.stet says what a stable sort is, keeping.stet what it is to lose nothing, and numbers.stet has simple facts about lists. refreshing.stet has the report's. |

A module's lemmas are in engine/proofs/, and its own tests are beside it.

Some loops count to a limit that they never reach. A release of a program that says `must terminate` first tries to see for itself that each loop ends, and a count lets it. Otherwise it proves the loop's claims again for that program's types, which is slow and can fail. test/ends.sh catches a loop that's been simplified.

## Timings

These are from a shared machine with four cores, which was up to twice as fast when it was quiet.

### The made-up league

`stet build demo/main.stet -o tmp/league && tmp/league` sorts a table after several kinds of round, with `sort_plain` and with an ordinary merge sort. Pass a number of players for another size.

```
3,000,000 players         comparisons                           milliseconds
                           merge sort    powersort        saved   merge sort    powersort
Nobody played              31,722,432    2,999,999        90.5%          166            7
1 in 1,000 played          31,743,845    3,070,411        90.3%          181            7
1 in 20 played             32,805,497    7,478,952        77.2%          181           37
1 in 1,000 got any score   47,814,505    3,182,182        93.3%          216           59
Listed from the bottom     34,563,192    5,129,978        85.2%          219           95
Shuffled                   60,820,017   60,867,407        -0.1%          606          546
```

### Beside the standard library

`stet build bench/main.stet -o tmp/bench && tmp/bench` times the calls for one core beside the standard library's `sort_with`, in milliseconds. If your records are plain and usually shuffled, `sort_with` is the faster choice on one core.

```
4,000,000 players              plain                                     with a name
                          sort_plain        sort  merge sort   sort_with        sort   sort_with
Nobody played                      6           7         167          14          12          23
1 in 1,000 played                 10          14         157         203          16         273
1 in 20 played                    39          37         230         262          37         339
1 in 1,000 got any score          47          97         184         151         162         483
Listed from the bottom           119         189         314         261         398         420
Shuffled                         502         524         834         273         601         822
```

bench/shapes.stet times tiny tables and unusual ones. Going through indexes costs a small table most when it's nearly in order, so for plain records `sort_plain` can then be several times as fast as `sort`.

### A season

`stet build bench/season.stet -o tmp/season && tmp/season named parallel` times a season of 4 million players. That's one sort of the shuffled table, and 30 rounds in which some players gain points and 1,000 join. Pass `plain` for records of three numbers, and leave out `parallel` for one core.

| Milliseconds | `sort_plain` | `sort_plain_parallel` | `sort`, with text | `sort_parallel`, with text |
|-|-:|-:|-:|-:|
| The shuffled table | 710 | 273 | 955 | 363 |
| A round of 1 in 100,000 | 16 | 5 | 35 | 14 |
| A round of 1 in 1,000 | 19 | 7 | 53 | 19 |
| A round of 1 in 100 | 31 | 11 | 74 | 27 |
| A round of 1 in 20 | 70 | 24 | 121 | 50 |
| The season | 1,744 | 635 | 2,983 | 1,212 |
| Peak memory in MB, nearly all of it the table | 95 | 96 | 467 | 475 |

### A refresh or a sort

`stet build bench/refresh.stet -o tmp/refresh && tmp/refresh` times both, in milliseconds, after some players have each gained or lost up to 500 points. That moves each about 13,000 places.

```
4,000,000 players              plain             with a name
                             refresh  sort_plain     refresh        sort
Gains for 1                     0.01        3.34        0.02        4.86
Gains for 40                    1.39        3.44        1.52        5.65
Gains for 400                   6.48        3.73        7.69       10.06
Gains for 4,000                 8.60        4.20       13.33        9.10
Gains for 40,000               32.31        8.88       42.31       13.04
Gains for 200,000              83.79       19.56       96.63       22.35
Gains for 1,000,000           306.97       67.83      350.35       73.60
Gains for 4,000,000           986.09      189.89      977.63      198.90
Penalties for 1                 0.02        3.35        0.02        4.80
Penalties for 40                1.27        3.84        1.33        5.76
Penalties for 400               5.90        4.91        6.67       14.28
Penalties for 4,000             6.51        7.25        9.82       23.88
Penalties for 40,000           26.41       17.26       32.47       39.28
Penalties for 200,000          69.91       47.75       86.35       80.37
Penalties for 1,000,000       274.77      176.92      360.49      187.09
Penalties for 4,000,000      1030.45      191.39      998.96      198.77
```

For plain records, sorting the whole table is as quick or quicker once 1 row in 10,000 has changed, since by then most rows shift. With text, it's quicker from about 1 gain in 1,000 or 1 penalty in 20. A sort doesn't say who went where, though, or give any ranks. If finding that out costs you another 60 ms, the refresh is ahead until nearly 1 in 20 have changed.

## The tests

The tests in tests/ check the rules, including the proved ones, on the code as it's compiled. The slow model is in model.tests there, and memory is tested in memory.tests. The scripts in test/ need a built program, and `stet test --scripts` runs them too.

### The sorts

| Rule | How it's tested |
|-|-|
| The result is a simple stable sort's, even if the comparison counts its calls or could have failed | Against an insertion sort, on every table of up to seven records with four scores, and on generated ones with drawn thresholds and numbers of threads. Against the standard library, on up to four million records. |
| It ends with every record, even if the comparison is fickle | With every series of up to 14 answers followed by a failure, on eight records. On larger tables, with comparisons that lie at random. |
| A failure stops the sort, and is passed on | By failing at each comparison of small tables, at a single comparison or pair of records with drawn thresholds, and in one or two parts of a large table. |
| Real threads keep the rules | test/threads.stet gives them comparisons that lie, go in a circle or fail, in the parts and in the merges. test/millions.stet gives them an honest one. |
| Scratch space is at most half, and at most 8,192 for each thread | By counting the bytes that are allocated, for plain records and those that own text. For threads, by counting each stage's bytes, and by a memory limit that shows each job frees its room. |
| A sort of up to 16,384 records copies nothing that they own | By counting the bytes that are allocated, which have to be the same whether or not the records own anything, also with comparisons that lie or fail. test/tree.stet gives a tree 10,000 deep a second. |
| A program that says `must terminate` and `must only panic explicitly` can be released | test/ends.sh checks that a separate program, which makes all five calls, needs no claim to show that a loop ends. slow/release.sh releases and runs it, and is run by hand. |
| Sorted input costs one pass | By counting comparisons and allocations. |
| Nearly sorted input is quick | test/millions.stet gives four million records a second. |
| Shuffled input is close to a merge sort | Its comparisons have to be within 3% of one's. Its time is only measured, as above. The stack's size isn't tested. |
| README.md's examples run as shown | test/readme.sh runs each in a separate program, and compares what it prints. |

### The refresh

| Rule | How it's tested |
|-|-|
| The order is a simple stable sort's, and the ranks are true, even if the comparison counts its calls | Against an insertion sort and a count of the rows ahead, on every table of up to five rows with three scores and each row unlisted, changed or gone, and on generated rounds. test/live.stet checks four million rows against the standard library. |
| The limit on comparisons, and that none sees a row that left | On those small and generated rounds, also with false promises and comparisons that lie. With every series of answers for one row among 63, two among 15 and three among 7. test/live.stet counts them too, also in a tie of four million. |
| A refusal compares nothing, and a failure is passed on | By the owner's cases, and by failing at each comparison of small rounds. |
| Its memory doesn't grow with the table, or with what the rows own | By counting the bytes that are allocated, for changed rows, leavers, both and neither. |
| Its time doesn't depend on the rows that stay put | test/live.stet allows 100 microseconds for rounds that shift up to 11 of its four million rows, with and without a leaver, and for a row that joins a tie of four million. It allows a millisecond to move ten players ten places each, and a second for 1 in 20. |
