# powersort

This Stet package keeps a large table in order when only a little of it has changed, such as a quiz league's standings after each round. It sorts a few million nearly sorted rows in well under a second, and a shuffled table about as fast as an ordinary merge sort does. It's stable, so tied rows keep their earlier order. If you know which rows changed, it can also tell you who moved, and what their ranks are now.

Add it to your program with `stet add PATH/TO/THIS/FOLDER quiz/powersort`.

## Which call to choose

Start with `sort`, which uses one core, as `sort_plain` does. The four sorts all give the same order, so you can change to another later.

| Call | When to choose it |
|-|-|
| `sort` | Your rows hold text or lists, or you aren't sure. It sorts any rows that can be copied. |
| `sort_plain` | Your rows own and borrow nothing, like numbers and records of numbers. It's a little faster than `sort`, and can be several times as fast on a small table that's nearly in order. |
| `sort_parallel` | You'd choose `sort`, but the table is large and you have several cores. On four, it's about two and a half times as fast. The rows can't hold borrows. |
| `sort_plain_parallel` | You'd choose `sort_plain`, but the table is large and you have several cores. |
| `refresh` | You know which rows changed or left, and either they're very few, or you want to know who moved and their ranks. It takes rows of any type, and uses one core. |

Once about 1 row in 10,000 has changed, sorting plain rows is as quick as refreshing them. For rows with text, that takes at least 1 in 1,000. [DETAILS.md](DETAILS.md) has the timings, a demo, the tests and a map of the code.

## Sorting a table

Pass the table, and a comparison that says whether its first row has to come before its second.

```stet
import quiz/powersort

data Standing { name: Text, points: Int }

fn main() {
  var standings: List<Standing> = [
    Standing { name: "Ada", points: 90 },
    Standing { name: "Bo", points: 75 },
    Standing { name: "Cy", points: 70 },
  ]

  // Cy draws level with Ada, who was ahead before and so stays ahead.
  standings[2].points += 20
  powersort.sort(edit standings, (a, b) => a.points > b.points)
  Console.print(standings.map(standing => standing.name).join(", "))
}
```

```text
Ada, Cy, Bo
```

You call the other three sorts in the same way. The parallel ones use 4 threads unless you pass another number, as in `threads: 8`. Their comparison has to be pure, so it can't count or log.

- **Compare with `<` or `>`.** With `>=` or `<=`, level players change places, and a refresh also gives them different ranks.
- **One NaN score can put other players out of order.** So a player with no games, whose average would be 0 / 0, needs a real score, or a rule in the comparison.
- If the comparison contradicts itself or fails, the table still has each of its rows once, in no particular order. A failure stops the sort and is passed on.

## Refreshing a table

Pass `refresh` the positions, counted from 0, of the rows that changed and of the players who have left. Add newcomers at the end of the table, and list them as changed.

```stet
import quiz/powersort

data Standing { name: Text, points: Int }

fn is_ahead(a: Standing, b: Standing) -> Bool { a.points > b.points }

fn main() {
  var standings: List<Standing> = [
    Standing { name: "Ada", points: 90 },
    Standing { name: "Bo", points: 80 },
    Standing { name: "Cy", points: 70 },
    Standing { name: "Di", points: 60 },
  ]

  // Di gains 30, Eve joins, and Bo leaves.
  standings[3].points += 30
  standings.push(Standing { name: "Eve", points: 75 })
  report = powersort.refresh(edit standings, is_ahead, changed: [3, 4], left: [1]) catch e {
    Log.line("the table has no row {e.position}")
    return
  }

  // Bo is now last, and is cut off here.
  standings.truncate(report.staying)
  Console.print(standings.map(standing => standing.name).join(", "))

  for move in report.moves { Console.print("{move.from} to {move.to} with rank {move.rank}") }
  if report.new_position(2) is some(at) { Console.print("Cy is now at {at}") }
  for stretch in report.stretches { Console.print("Redraw {stretch.first} to {stretch.last}") }
}
```

```text
Ada, Di, Eve, Cy
3 to 1 with rank 1
4 to 2 with rank 3
Cy is now at 3
Redraw 1 to 4
```

The report has four parts.
- `staying` is how many rows stay. They come first, as `sort` would order them, so ties go by position before the call. The rows that left follow in their earlier order, and are never compared.
- `moves` has each changed row that stays, in order of new position, even if it didn't move. A move's `rank` is one more than the number of staying rows that have to come before it, so 90, 80, 80 and 70 points are ranked 1, 2, 2 and 4. Rows that tie share a rank, whether or not they changed, unless your comparison breaks the tie.
- `new_position(old)` says where any row is now, or gives none for a position outside the table. It only searches the listed rows' positions.
- `stretches` has the positions whose row came from another, in order, including those that you'll cut off. A stretch includes both of its ends, and those that touch are joined.

**You promise that the unlisted rows are in order among themselves, and the refresh doesn't check.** Nor does it notice a comparison that contradicts itself. In either case the rows that stay come in no particular order, but those that left still follow them, and the report is still true, apart from its ranks. A rank may then be wrong, but it's at least 1, and at most the move's new position plus 1. The warnings above about `>=` and NaN apply here too.

Either list may be empty, or in any order. A repeated position counts once, and a row in both lists has left. If a listed position is outside the table, the call fails with `powersort.OutsideTable`, which has the lowest such `position`, before anything is compared. If your comparison fails, its failure is passed on. Either way, the table is as it was.

## Limits

- **A sort of up to 16,384 rows copies nothing that they own,** so its time and memory don't depend on how much that is. `sort` and `sort_parallel` then allocate only indexes, which take up to 3 bytes a row, however small the rows are.
- **A larger sort may copy up to 8,192 rows for each thread,** as scratch space, but never over half of the table. The rows are copied along with any text or lists that they own. That costs time, and a few huge rows can take more memory than the table does. The merges round `threads` up to a power of two, and each round of them makes its own copies.
- The two plain sorts have scratch space at any size, for at most half of the rows and at most 8,192 for each thread. Any sort takes about 80 KB of each thread's stack.
- On one thread, a sorted table takes one comparison for each pair of neighbors, and allocates nothing.
- A refresh copies nothing that a row owns, and its memory and its report grow only with the lists. Its time depends on the rows that are listed and those that shift. Moving one player ten places among 4 million takes about 2 microseconds, but a leaver shifts every row below.
- For each changed row that stays, a refresh makes at most three comparisons per binary digit of the table's size, which is 66 among 4 million. That includes finding its rank.
- A program that says `must terminate` or `must only panic explicitly`, or both, can be released with any of the five calls. The second has the checks in your own code proved, and leaves the package's to be made at run time.
- **A program that says `must not panic` can't be released** if it makes any of the five calls, so say `must only panic explicitly` instead. The package keeps checks at run time, such as on indexes, and a release can't prove them all for your program.
- The first release of any program that sorts can take a few minutes, since it proves part of the package for your own types.

## What's proved and what's only tested

The proofs hold for tables and lists of any size, but each covers only some comparisons.
- A **pure** comparison changes nothing, so it doesn't count its calls or log. It may contradict itself, or fail.
- A **consistent** one is pure, can't fail, and never contradicts itself on any values of the type. `>` on whole numbers is consistent, but on floats it isn't, because of NaN.
- A **fickle** one gives any series of answers, even two different ones for the same pair, and then fails.

These are proved of all four sorts, with any number of threads.
- With a consistent comparison, the result is exactly what a simple insertion sort gives. So it's in order, and tied rows keep their earlier order.
- With a pure comparison, no row is lost or duplicated, whether the call returns or fails, and the sort ends without a panic. For `sort`, that's proved with a fickle one too.

These are proved of a refresh with a pure or a fickle comparison, even if your promise about the unlisted rows is false.
- No row is lost or duplicated, and a refresh that's refused or fails leaves the table as it was.
- Each row is at the new position that the report gives for it, and the rows from `staying` on are just those that left, in their earlier order.
- The moves are just those of the changed rows that stay, in order of new position. Each rank is at least 1, and at most the new position plus 1.
- The stretches cover just the positions whose row came from another. They're in order, and no two touch.
- A listed position outside the table is refused, and the failure names the lowest such position.
- The refresh and `new_position` end, and don't panic.

If you keep the promise and the comparison is consistent, it's also proved that the rows that stay are exactly what a simple insertion sort of them gives, and that each rank is as described above. Two more things are proved only for the example's standings and comparison. Nothing else is refused, and with the promise kept, level players get the same rank and more points get a better one.

The compiler checks that a refresh can't copy a row, and nor can the code that `sort` and `sort_parallel` use for up to 16,384 rows.

These are only tested.
- That a nearly sorted table takes under a second, and that a refresh's time doesn't depend on the rows that stay put.
- Every number of comparisons, and that a refresh never compares a row that left.
- The limits on memory, and that each small sort goes to the code that can't copy. It's proved that the room for merging some rows holds at most half of them, but not that a sort asks for the right number or allocates nothing else.
- That a comparison's failure is passed on, and that a refusal compares nothing.
- The order and the ranks when the comparison counts its calls or could have failed, and `sort_plain` with a fickle one.
- That a program with the two `must` lines can be released.

The other times on this page, and the stack's size, were only measured.

### Where the proofs stop

- **They aren't made for your own record type.** Stet proves generic code at the types that it's given. Here that's Int with an unknown comparison, Text in alphabetical order, and the records of the examples above, demo/, bench/ and test/, each with its own comparisons. The code never looks inside a row.
- That a call doesn't panic is proved only for Int, and for `sort` and `refresh` on the examples' standings.
- They take Stet's word for the standard library, and that threads give the result of a plain loop. They assume that your comparison itself ends without a panic, and that memory and the stack don't run out.
- A build only searches briefly for proofs, so it still makes some of the proved checks at run time, and `stet add` lists them as guards.

The claims are in powersort.stet and proved.stet. To prove that your own records are all kept and come out in order, and that the sort ends, put claims on a function of yours that calls it, as `sort_standings` does in proved.stet. That can take a few minutes. Leave out `never panics`, which the prover couldn't show in a program that imports the package.
