# powersort

A stable sort for Stet that profits from the order already in a slice, such as a huge league table in which a few players have moved. It finds the runs that are there, reverses strictly descending ones, extends short ones by insertion, merges them by the powersort rule, and gallops when one side of a merge keeps winning.

## Using it

Add it to your program with `stet add PATH/TO/THIS/FOLDER quiz/powersort`.

```stet
import quiz/powersort

data Standing { name: Text, points: Int }

fn main() {
  var standings: List<Standing> = [
    Standing { name: "Ada", points: 90 },
    Standing { name: "Bo", points: 75 },
    Standing { name: "Cy", points: 70 },
  ]

  standings[2].points += 20
  powersort.sort(edit standings, (a, b) => a.points > b.points)

  // Prints Ada, Cy, Bo. Ada and Cy are tied, and Ada was ahead before.
  Console.print(standings.map(standing => standing.name).join(", "))
}
```

| Call | What it sorts |
|-|-|
| `sort(edit items, before)` | Any items that can be copied, including those that hold text or lists. |
| `sort_plain(edit items, before)` | Items that own and borrow nothing, such as records of numbers. It gives the same result, and is about twice as fast. |

- `before(a, b)` says whether `a` has to come first. Write it with `<` or `>`, since `<=` and `>=` make tied items change places.
- If `before` contradicts itself or fails, the slice still has each of its items, once, in no particular order. A failure stops the sort and is passed on.
- Scratch space holds at most half of the items. Sorted input takes one comparison for each pair of neighbors, and allocates nothing.

## The made-up league

`stet build demo/main.stet -o tmp/league && tmp/league` refreshes a table after several kinds of round, with `sort_plain` and with an ordinary merge sort. Pass a number of players for another size.

```
3,000,000 players         comparisons                           milliseconds
                           merge sort    powersort        saved   merge sort    powersort
Nobody played              31,722,432    2,999,999        90.5%           63            1
1 in 1,000 played          31,743,845    3,183,670        90.0%           61            4
1 in 20 played             32,805,497    8,508,698        74.1%           69           31
1 in 1,000 got any score   47,814,505    3,211,692        93.3%           71           23
Listed from the bottom     34,563,192    4,829,531        86.0%           73           38
Shuffled                   60,820,017   59,020,953         3.0%          311          239
```

`stet build bench/main.stet -o tmp/bench && tmp/bench` times both calls beside the standard library's `sort_with`, in milliseconds. If your data is usually shuffled, `sort_with` is the faster choice.

```
4,000,000 players              plain                                     with a name
                          sort_plain        sort  merge sort   sort_with        sort   sort_with
Nobody played                      2           2          92           2           4           4
1 in 1,000 played                  7          22          92          55          29          94
1 in 20 played                    49          66         110          78          86         195
1 in 1,000 got any score          37          66         113          66         176         125
Listed from the bottom            57          83         103         117         255         275
Shuffled                         370         661         486         162         989         563
```

## What's proved and what's tested

The sort itself is tested, and not proved. Only a few bounds inside it are proved, for the comparisons that this package passes: a gallop or a run stays inside its slice, and the scratch space is long enough for the run that's moved there. Indexes that aren't proved are checked at run time.

| Rule | How it's tested |
|-|-|
| The result is a simple stable sort's | Against an insertion sort, on every table of up to seven records with four scores, and on generated ones. Against the standard library, on up to four million records. |
| No record is lost or duplicated | With every series of up to 14 answers followed by a failure, on eight records. On larger tables, with comparisons that lie, go in a circle or fail at each step in turn. |
| Scratch space is at most half | By counting the bytes that are allocated to sort plain records. |
| Sorted input costs one pass | By counting comparisons and allocations. |
| Nearly sorted input is quick | test/millions.stet gives four million records a second. |
| Shuffled input is close to a merge sort | Its comparisons have to be within 3% of one's. Its time is only measured, as above. |
