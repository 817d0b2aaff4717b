# powersort

A stable sort for Stet that profits from the order already in a slice, such as a huge league table in which a few players have moved. It finds the runs that are there, reverses strictly descending ones, extends short ones by insertion, merges them by the powersort rule, and gallops when one side of a merge keeps winning.

Insertion also carries a run on past the players who have scored, so a round usually costs one pass over the table. A shuffled stretch is sorted by its indexes, a few thousand at a time, so that its records seldom move.

## Using it

Add it to your program with `stet add PATH/TO/THIS/FOLDER quiz/powersort`.

```stet
import quiz/powersort

data Standing { name: Text, points: Int }

fn main() {
  var standings: List<Standing> = [
    Standing { name: "Ada", points: 90 },
    Standing { name: "Bo", points: 75 },
    Standing { name: "Cy", points: 70 },
  ]

  standings[2].points += 20
  powersort.sort(edit standings, (a, b) => a.points > b.points)

  // Prints Ada, Cy, Bo. Ada and Cy are tied, and Ada was ahead before.
  Console.print(standings.map(standing => standing.name).join(", "))
}
```

For a large table, call `sort_parallel` in the same way. On four cores it runs the season below about two and a half times as fast.

| Call | What it sorts |
|-|-|
| `sort(edit items, before)` | Any items that can be copied, including those that hold text or lists. |
| `sort_plain(edit items, before)` | Items that own and borrow nothing, such as records of numbers. It's a little faster, and up to twice as fast where long stretches move. |
| `sort_parallel(edit items, before, threads: 4)` | What `sort` does, apart from items that hold borrows, on several cores. |
| `sort_plain_parallel(edit items, before, threads: 4)` | What `sort_plain` does, on several cores. |

- All four give the same result.
- `before(a, b)` says whether `a` has to come first. Write it with `<` or `>`, since `<=` and `>=` make tied items change places. For the parallel calls it has to be pure, so it can't count or log.
- If `before` contradicts itself or fails, the slice still has each of its items, once, in no particular order. A failure stops the sort and is passed on.
- Scratch space holds at most half of the items, and at most 8,192 for each thread. That's a count of items, which are copied along with any text or lists that they own, so a few huge ones can take more memory than the table does. The merges round `threads` up to a power of two. A sort also takes about 80 KB of each thread's stack.
- On one thread, sorted input takes one comparison for each pair of neighbors, and allocates nothing.

## A season

`stet build bench/season.stet -o tmp/season && tmp/season named parallel` times a season of 4 million players. That's one sort of the shuffled table, and 30 rounds in which some players gain points and 1,000 join. Pass `plain` for records of three numbers, and leave out `parallel` for one core.

| Milliseconds | `sort_plain` | `sort_plain_parallel` | `sort`, with text | `sort_parallel`, with text |
|-|-:|-:|-:|-:|
| The shuffled table | 710 | 273 | 955 | 363 |
| A round of 1 in 100,000 | 16 | 5 | 35 | 14 |
| A round of 1 in 1,000 | 19 | 7 | 53 | 19 |
| A round of 1 in 100 | 31 | 11 | 74 | 27 |
| A round of 1 in 20 | 70 | 24 | 121 | 50 |
| The season | 1,744 | 635 | 2,983 | 1,212 |
| Peak memory in MB, nearly all of it the table | 95 | 96 | 467 | 475 |

The times on this page are from a shared machine with four cores, which was up to twice as fast when it was quiet.

## The made-up league

`stet build demo/main.stet -o tmp/league && tmp/league` refreshes a table after several kinds of round, with `sort_plain` and with an ordinary merge sort. Pass a number of players for another size.

```
3,000,000 players         comparisons                           milliseconds
                           merge sort    powersort        saved   merge sort    powersort
Nobody played              31,722,432    2,999,999        90.5%          166            7
1 in 1,000 played          31,743,845    3,070,411        90.3%          181            7
1 in 20 played             32,805,497    7,478,952        77.2%          181           37
1 in 1,000 got any score   47,814,505    3,182,182        93.3%          216           59
Listed from the bottom     34,563,192    5,129,978        85.2%          219           95
Shuffled                   60,820,017   60,867,407        -0.1%          606          546
```

`stet build bench/main.stet -o tmp/bench && tmp/bench` times the calls for one core beside the standard library's `sort_with`, in milliseconds. If your records are plain and usually shuffled, `sort_with` is the faster choice on one core.

```
4,000,000 players              plain                                     with a name
                          sort_plain        sort  merge sort   sort_with        sort   sort_with
Nobody played                      6           7         167          14          12          23
1 in 1,000 played                 10          14         157         203          16         273
1 in 20 played                    39          37         230         262          37         339
1 in 1,000 got any score          47          97         184         151         162         483
Listed from the bottom           119         189         314         261         398         420
Shuffled                         502         524         834         273         601         822
```

bench/shapes.stet times tiny tables and unusual ones.

## What's proved and what's tested

These are proved of all four calls, for slices of any size and any number of threads. The claims are in powersort.stet and proved.stet, and the words that they use are defined in engine/ranking.stet.

| What's proved | For which comparisons |
|-|-|
| No record is lost or duplicated, whether the call returns or fails. | Any, even one that contradicts itself, fails, or changes what it captures. |
| The result is exactly what a simple insertion sort gives. So it's in order, and tied records keep their earlier order. | One that can't fail, changes nothing, and never contradicts itself on any values of the type. `<` on floats doesn't count, because of NaN. |
| The sort ends, and doesn't panic. | One that does the same and changes nothing, even if it contradicts itself or fails. For `sort`, also one that gives any series of answers and then fails. |
| A merge's scratch space holds at most half of the records that it was made for, and no more than its threshold. | Any. |

Where the proofs stop:
- Stet proves generic code at the types that it's given. Here those are Int with an unknown comparison, and the records and comparisons of demo/, bench/ and test/. That the sort doesn't panic is proved only for Int, and for `sort` on the standings of the example above, though the code never looks inside an item.
- To prove that your own records are all kept and come out in order, and that the sort ends, put claims on a function of yours that calls it, as `sort_standings` does in proved.stet. That takes a few minutes. Leave out `never panics`: in a program that imports the package, the prover couldn't show that nine of the indexes are in range.
- They take Stet's word for the standard library, and that threads give the result of a plain loop. They assume that memory and the stack don't run out.
- A build only searches briefly, so it keeps some of the proved checks, and makes them at run time. For the same reason `stet add` still lists guards, and loops that it can't see the end of.
- They say nothing of time, or of whether a failure is passed on, or which. Nor do they add up the scratch space of several threads, or say that its threshold is 8,192.

The rest is only tested. The tests also try the proved rules, on the code as it's compiled.

| Rule | How it's tested |
|-|-|
| The result is a simple stable sort's, even if the comparison counts its calls or could have failed | Against an insertion sort, on every table of up to seven records with four scores, and on generated ones with drawn thresholds and numbers of threads. Against the standard library, on up to four million records. |
| It ends with every record, even if the comparison changes its mind as it goes | With every series of up to 14 answers followed by a failure, on eight records. On larger tables, with comparisons that lie at random. |
| A failure stops the sort, and is passed on | By failing at each comparison of small tables, at a single comparison or pair of records with drawn thresholds, and in one or two parts of a large table. |
| Real threads keep the rules | test/threads.stet gives them comparisons that lie, go in a circle or fail, in the parts and in the merges. test/millions.stet gives them an honest one. |
| Scratch space is at most half, and at most 8,192 for each thread | By counting the bytes that are allocated, for plain records and those that own text. For threads, by counting each stage's bytes, and by a memory limit that shows each job frees its room. |
| Sorted input costs one pass | By counting comparisons and allocations. |
| Nearly sorted input is quick | test/millions.stet gives four million records a second. |
| Shuffled input is close to a merge sort | Its comparisons have to be within 3% of one's. Its time is only measured, as above. The stack's size isn't tested. |
