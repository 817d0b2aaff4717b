# powersort

A stable sort for Stet that profits from the order already in a slice, such as a huge league table in which a few players have moved. It finds the runs that are there, reverses strictly descending ones, extends short ones by insertion, merges them by the powersort rule, and gallops when one side of a merge keeps winning.

Insertion also carries a run on past the players who have scored, so a round usually costs one pass over the table. A shuffled stretch is sorted by its indexes, a few thousand at a time, so that its records seldom move.

If you know which rows have changed, `refresh` puts them in their places without a pass over the table, and reports who moved, and the rank that each changed row now has.

## Using it

Add it to your program with `stet add PATH/TO/THIS/FOLDER quiz/powersort`.

```stet
import quiz/powersort

data Standing { name: Text, points: Int }

fn main() {
  var standings: List<Standing> = [
    Standing { name: "Ada", points: 90 },
    Standing { name: "Bo", points: 75 },
    Standing { name: "Cy", points: 70 },
  ]

  standings[2].points += 20
  powersort.sort(edit standings, (a, b) => a.points > b.points)

  // Prints Ada, Cy, Bo. Ada and Cy are tied, and Ada was ahead before.
  Console.print(standings.map(standing => standing.name).join(", "))
}
```

For a large table, call `sort_parallel` in the same way. On four cores it runs the season below about two and a half times as fast.

| Call | What it sorts |
|-|-|
| `sort(edit items, before)` | Any items that can be copied, including those that hold text or lists. |
| `sort_plain(edit items, before)` | Items that own and borrow nothing, such as records of numbers. It's a little faster, and up to twice as fast where long stretches move. |
| `sort_parallel(edit items, before, threads: 4)` | What `sort` does, apart from items that hold borrows, on several cores. |
| `sort_plain_parallel(edit items, before, threads: 4)` | What `sort_plain` does, on several cores. |

- All four give the same result.
- `before(a, b)` says whether `a` has to come first. For the parallel calls it has to be pure, so it can't count or log.
- **Write it with `<` or `>`.** Comparing with `>=` or `<=` makes level players change places, and in a refresh it also gives them different ranks.
- **One NaN score can put other players out of order.** So a player with no games, whose average would be 0 / 0, needs a real score, or a rule in the comparison.
- If `before` contradicts itself or fails, the slice still has each of its items, once, in no particular order. A failure stops the sort and is passed on.
- **A sort of up to 16,384 items copies nothing that they own,** on one core or several, so its time and memory don't depend on how much that is. `sort` and `sort_parallel` then allocate only indexes, which take up to 3 bytes for each item.
- **A larger sort may copy up to 8,192 items for each thread,** as scratch space, and that's never over half of them. It's a count of items, which are copied along with any text or lists that they own. The copies cost time as well as memory, and a few huge ones can take more memory than the table does. The merges round `threads` up to a power of two, and each round of them makes its own copies.
- The two sorts for plain items also have scratch space for at most half of them, and at most 8,192 for each thread. Any sort takes about 80 KB of each thread's stack.
- On one thread, sorted input takes one comparison for each pair of neighbors, and allocates nothing.

### In a program with a `must` line

| The program says | Can it be released? |
|-|-|
| `must terminate` | Yes, with any of the four sorts and the refresh. |
| `must not panic` | **No, not if it makes any of the five calls.** The package keeps checks at run time, such as on indexes, and a release can't prove them all for your program. |
| `must only panic explicitly` | Yes, so demand this instead. It has the checks in your own code proved, and leaves the package's to be made at run time. It can go beside `must terminate`. |

With or without such a line, the first release of a program that sorts can take a few minutes, since it proves part of the package for your own types.

## Refreshing from the changed rows

`refresh(edit items, before, changed, left)` takes the positions, counted from 0, of the rows that changed and of the players who have left. Add newcomers at the end, and list them as changed. It runs on one core, on items of any type.

```stet
import quiz/powersort

data Standing { name: Text, points: Int }

fn is_ahead(a: Standing, b: Standing) -> Bool { a.points > b.points }

fn main() {
  var standings: List<Standing> = [
    Standing { name: "Ada", points: 90 },
    Standing { name: "Bo", points: 80 },
    Standing { name: "Cy", points: 70 },
    Standing { name: "Di", points: 60 },
  ]

  // Di gains 30, Eve joins, and Bo leaves.
  standings[3].points += 30
  standings.push(Standing { name: "Eve", points: 75 })
  report = powersort.refresh(edit standings, is_ahead, changed: [3, 4], left: [1]) catch e {
    Log.line("the table has no row {e.position}")
    return
  }

  // Cuts off Bo, and prints Ada, Di, Eve, Cy.
  standings.truncate(report.staying)
  Console.print(standings.map(standing => standing.name).join(", "))

  // Prints 3 to 1 with rank 1, since Di is level with Ada, and then 4 to 2 with rank 3.
  for move in report.moves { Console.print("{move.from} to {move.to} with rank {move.rank}") }

  // Prints that Cy is now at 3, and that 1 to 4 need redrawing.
  if report.new_position(2) is some(at) { Console.print("Cy is now at {at}") }
  for stretch in report.stretches { Console.print("Redraw {stretch.first} to {stretch.last}") }
}
```

| In the report | What it gives |
|-|-|
| `staying` | How many rows stay. They come first, as `sort` would order them, so ties go by position before the call. The rows that left follow in their earlier order, and are never compared. |
| `moves` | Each changed row that stays, with its old and new positions, even if they're equal, and its `rank`. They're in order of new position. |
| `new_position(old)` | Where the row from any old position is now, or none for a position outside the table. It only searches the listed rows' positions. |
| `stretches` | The positions whose row came from another, in order, including those that you'll cut off. A stretch includes both of its ends, and those that touch are joined. |

- **You promise that the unlisted rows are in order among themselves, and the refresh doesn't check.** Nor does it notice a comparison that contradicts itself. In either case the rows that stay come in no particular order, but those that left still follow them, and the report is still true, apart from its ranks. A rank may then be wrong, but it's at least 1, and at most the move's new position plus 1.
- A rank is one more than the number of staying rows that have to come before the row, so 90, 80, 80 and 70 points are ranked 1, 2, 2 and 4. Rows that tie share a rank, whether or not they changed, and rows that `before` separates by a tie-break don't. The warnings above about `>=` and NaN apply here too.
- A list may be empty, or in any order. A repeated position counts once, and a row in both lists has left.
- If a listed position is outside the table, it fails with `powersort.OutsideTable`, which has the lowest such `position`, before anything is compared. If `before` fails, its own failure is passed on. Either way the table is as it was.
- For each changed row that stays, it makes at most three comparisons per binary digit of the table's size, which is 66 among 4 million. That includes finding its rank.
- Its time depends on the rows that are listed and those that shift. Moving one player ten places among 4 million takes about 2 microseconds, but a leaver shifts every row below.
- It copies nothing that a row owns, whatever the table's size and however many rows are listed. Its memory, and the report, grow only with the lists.

### When to sort instead

`stet build bench/refresh.stet -o tmp/refresh && tmp/refresh` times both, in milliseconds, after some players have each gained or lost up to 500 points. That moves each about 13,000 places.

```
4,000,000 players              plain             with a name
                             refresh  sort_plain     refresh        sort
Gains for 1                     0.01        3.34        0.02        4.86
Gains for 40                    1.39        3.44        1.52        5.65
Gains for 400                   6.48        3.73        7.69       10.06
Gains for 4,000                 8.60        4.20       13.33        9.10
Gains for 40,000               32.31        8.88       42.31       13.04
Gains for 200,000              83.79       19.56       96.63       22.35
Gains for 1,000,000           306.97       67.83      350.35       73.60
Gains for 4,000,000           986.09      189.89      977.63      198.90
Penalties for 1                 0.02        3.35        0.02        4.80
Penalties for 40                1.27        3.84        1.33        5.76
Penalties for 400               5.90        4.91        6.67       14.28
Penalties for 4,000             6.51        7.25        9.82       23.88
Penalties for 40,000           26.41       17.26       32.47       39.28
Penalties for 200,000          69.91       47.75       86.35       80.37
Penalties for 1,000,000       274.77      176.92      360.49      187.09
Penalties for 4,000,000      1030.45      191.39      998.96      198.77
```

For plain records, sorting the whole table is as quick or quicker once 1 row in 10,000 has changed, since by then most rows shift. With text, it's quicker from about 1 gain in 1,000 or 1 penalty in 20. A sort doesn't say who went where, though, or give any ranks. If finding that out costs you another 60 ms, the refresh is ahead until nearly 1 in 20 have changed.

## A season

`stet build bench/season.stet -o tmp/season && tmp/season named parallel` times a season of 4 million players. That's one sort of the shuffled table, and 30 rounds in which some players gain points and 1,000 join. Pass `plain` for records of three numbers, and leave out `parallel` for one core.

| Milliseconds | `sort_plain` | `sort_plain_parallel` | `sort`, with text | `sort_parallel`, with text |
|-|-:|-:|-:|-:|
| The shuffled table | 710 | 273 | 955 | 363 |
| A round of 1 in 100,000 | 16 | 5 | 35 | 14 |
| A round of 1 in 1,000 | 19 | 7 | 53 | 19 |
| A round of 1 in 100 | 31 | 11 | 74 | 27 |
| A round of 1 in 20 | 70 | 24 | 121 | 50 |
| The season | 1,744 | 635 | 2,983 | 1,212 |
| Peak memory in MB, nearly all of it the table | 95 | 96 | 467 | 475 |

The times on this page are from a shared machine with four cores, which was up to twice as fast when it was quiet.

## The made-up league

`stet build demo/main.stet -o tmp/league && tmp/league` refreshes a table after several kinds of round, with `sort_plain` and with an ordinary merge sort. Pass a number of players for another size.

```
3,000,000 players         comparisons                           milliseconds
                           merge sort    powersort        saved   merge sort    powersort
Nobody played              31,722,432    2,999,999        90.5%          166            7
1 in 1,000 played          31,743,845    3,070,411        90.3%          181            7
1 in 20 played             32,805,497    7,478,952        77.2%          181           37
1 in 1,000 got any score   47,814,505    3,182,182        93.3%          216           59
Listed from the bottom     34,563,192    5,129,978        85.2%          219           95
Shuffled                   60,820,017   60,867,407        -0.1%          606          546
```

`stet build bench/main.stet -o tmp/bench && tmp/bench` times the calls for one core beside the standard library's `sort_with`, in milliseconds. If your records are plain and usually shuffled, `sort_with` is the faster choice on one core.

```
4,000,000 players              plain                                     with a name
                          sort_plain        sort  merge sort   sort_with        sort   sort_with
Nobody played                      6           7         167          14          12          23
1 in 1,000 played                 10          14         157         203          16         273
1 in 20 played                    39          37         230         262          37         339
1 in 1,000 got any score          47          97         184         151         162         483
Listed from the bottom           119         189         314         261         398         420
Shuffled                         502         524         834         273         601         822
```

bench/shapes.stet times tiny tables and unusual ones. Going through indexes costs a small table most when it's nearly in order, so for plain records `sort_plain` can then be several times as fast as `sort`.

## What's proved and what's tested

The claims are in powersort.stet and proved.stet, and their words are defined in engine/ranking.stet and engine/refreshing.stet. They hold for tables and lists of any size, but each covers only some comparisons:
- A **pure** comparison changes nothing, so it doesn't count its calls or log. It may contradict itself, or fail.
- A **consistent** one is pure, can't fail, and never contradicts itself on any values of the type. `>` on whole numbers is consistent, but on floats it isn't, because of NaN.
- A **fickle** one gives any series of answers, even two different ones for the same pair, and then fails.

Where all of the proofs stop:
- **They aren't made for your own record type.** Stet proves generic code at the types that it's given. Here that's Int with an unknown comparison, Text in alphabetical order, and the records of the examples above, demo/, bench/ and test/, each with its own comparisons. The code never looks inside an item.
- That a call doesn't panic is proved only for Int, and for `sort` and `refresh` on the examples' standings.
- They say nothing of time, the number of comparisons, or whether a comparison's failure is passed on.
- They take Stet's word for the standard library, and that threads give the result of a plain loop. They assume that your comparison itself ends without a panic, and that memory and the stack don't run out.

To prove that your own records are all kept and come out in order, and that the sort ends, put claims on a function of yours that calls it, as `sort_standings` does in proved.stet. That can take a few minutes. Leave out `never panics`, which the prover couldn't show in a program that imports the package.

A build keeps some of the proved checks and makes them at run time, since it only searches briefly for proofs. For the same reason `stet add` still lists guards.

### The sorts

These are proved of all four sorts, with any number of threads.

| What's proved | For which comparisons |
|-|-|
| No record is lost or duplicated, whether the call returns or fails. | Pure ones. For `sort`, fickle ones too. For `sort_plain`, those are only tested. |
| The result is exactly what a simple insertion sort gives. So it's in order, and tied records keep their earlier order. | Consistent ones. |
| The sort ends, and doesn't panic. | Pure ones. For `sort`, fickle ones too. |

The limits on scratch space are only partly proved. A claim in engine/tuning.stet says that the room for merging some number of records holds at most half of that number. That a sort asks for the right number, allocates no other room and keeps to 8,192 for each thread is only tested. The code that sorts up to 16,384 records isn't allowed to copy one, which the compiler checks. That every sort of that size goes to that code is only tested.

The rest is only tested. The tests also try the proved rules, on the code as it's compiled.

| Rule | How it's tested |
|-|-|
| The result is a simple stable sort's, even if the comparison counts its calls or could have failed | Against an insertion sort, on every table of up to seven records with four scores, and on generated ones with drawn thresholds and numbers of threads. Against the standard library, on up to four million records. |
| It ends with every record, even if the comparison is fickle | With every series of up to 14 answers followed by a failure, on eight records. On larger tables, with comparisons that lie at random. |
| A failure stops the sort, and is passed on | By failing at each comparison of small tables, at a single comparison or pair of records with drawn thresholds, and in one or two parts of a large table. |
| Real threads keep the rules | test/threads.stet gives them comparisons that lie, go in a circle or fail, in the parts and in the merges. test/millions.stet gives them an honest one. |
| Scratch space is at most half, and at most 8,192 for each thread | By counting the bytes that are allocated, for plain records and those that own text. For threads, by counting each stage's bytes, and by a memory limit that shows each job frees its room. |
| A sort of up to 16,384 records copies nothing that they own | By counting the bytes that are allocated, which have to be the same whether or not the records own anything, also with comparisons that lie or fail. test/tree.stet gives a tree 10,000 deep a second. |
| A program that says `must terminate` can be released | test/ends.sh checks that a separate program, which makes all five calls, needs no claim to show that a loop ends. slow/release.sh releases and runs it, and is run by hand. |
| Sorted input costs one pass | By counting comparisons and allocations. |
| Nearly sorted input is quick | test/millions.stet gives four million records a second. |
| Shuffled input is close to a merge sort | Its comparisons have to be within 3% of one's. Its time is only measured, as above. The stack's size isn't tested. |

### The refresh

The promise here is yours, that the unlisted rows are in order among themselves. A rule that doesn't mention it holds even if it's false.

| What's proved | For which comparisons |
|-|-|
| No record is lost or duplicated, and a refresh that's refused or fails leaves the table as it was. | Pure or fickle ones. |
| Each row is at the new position that the report gives for it. | Pure or fickle ones. |
| The moves are just those of the changed rows that stay, in order of new position. | Pure or fickle ones. |
| The stretches cover just the positions whose row came from another. They're in order, and no two touch. | Pure or fickle ones. |
| The rows from `staying` on are just those that left, in their earlier order. | Pure or fickle ones. |
| A listed position outside the table is refused, and the failure names the lowest such position. | Pure or fickle ones. |
| Nothing else is refused. | The example's, on its records. |
| With the promise kept, the rows that stay are exactly what a simple insertion sort of them gives. | Consistent ones. |
| With the promise kept, each move's rank is one more than the number of staying rows that have to come before its row. | Consistent ones. |
| With the promise kept, two moves have the same rank if their players are level, and otherwise the one with more points has the better rank. | The example's, on its records. |
| A rank is at least 1, and at most its move's new position plus 1. | Pure or fickle ones. |
| The refresh and `new_position` end, and don't panic. | Pure or fickle ones. |

A refresh isn't allowed to copy a row, which the compiler checks for every type and comparison. The rest is only tested.

| Rule | How it's tested |
|-|-|
| The order is a simple stable sort's, and the ranks are true, even if the comparison counts its calls | Against an insertion sort and a count of the rows ahead, on every table of up to five rows with three scores and each row unlisted, changed or gone, and on generated rounds. test/live.stet checks four million rows against the standard library. |
| The limit on comparisons, and that none sees a row that left | On those small and generated rounds, also with false promises and comparisons that lie. With every series of answers for one row among 63, two among 15 and three among 7. test/live.stet counts them too, also in a tie of four million. |
| A refusal compares nothing, and a failure is passed on | By the owner's cases, and by failing at each comparison of small rounds. |
| Its memory doesn't grow with the table, or with what the rows own | By counting the bytes that are allocated, for changed rows, leavers, both and neither. |
| Its time doesn't depend on the rows that stay put | test/live.stet allows 100 microseconds for rounds that shift up to 11 of its four million rows, with and without a leaver, and for a row that joins a tie of four million. It allows a millisecond to move ten players ten places each, and a second for 1 in 20. |
