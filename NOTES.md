# Notes

## Rules that must always hold
1. With a consistent comparison, a table comes out exactly as a simple stable sort would leave it, so tied players keep their earlier order. So do the rows that stay in a refresh, if the unlisted ones were in order.
2. No record is lost or duplicated, and a call ends without a panic, even if the comparison contradicts itself or fails. A refresh that's refused or fails leaves the table as it was.
3. Scratch space never holds more than half of the records. A refresh, or a sort of up to 16,384 rows, never copies anything that a record owns, whatever the comparison does. Such a sort may take 3 bytes a row for indexes, however small the items are.
4. A sorted table costs one pass, a few million nearly sorted standings take about a second or less, and a shuffled table costs about as much as an ordinary merge sort.
5. A refresh's report says truly where every row went, whatever the comparison answers, and even if the unlisted rows weren't in order. The rows that left always come last, in their earlier order, and are never compared.
6. A move's rank is never below 1, or above its new position plus 1. If the unlisted rows were in order and the comparison is consistent, it's one more than the number of staying rows that have to come before its row.
7. For each changed row that stays, a refresh makes at most three comparisons per binary digit of the table's size. That includes those that find its rank.
8. A refresh's time depends on the rows listed and the rows that shift. Its memory and its report grow only with the lists.
9. A program that says `must terminate` can be released with any of the five calls.

## Other rules
- A slice of up to 32 items is sorted by insertion alone, and allocates nothing. In a longer one, a short run is extended to at least a size between 17 and 32 items, chosen so that it divides the slice almost evenly.
- In a slice of at least 1,024 items, a run of any length is extended by insertion, for as long as the only items out of place belong nearer the start. An item that belongs over 8 places nearer the end ends a run, so a table that's sorted with the lowest score first takes longer after a round.
- A stretch of at least 256 items counts as shuffled if no sample of 8 neighbors in it is in order. It's cut into equal runs of up to 16, whatever order lies between the samples, so not every run is found.
- A merge starts to gallop after 7 wins in a row. That number falls while galloping pays, and rises when it doesn't. A merge of indexes gallops after 32.
- The first merge or insertion that needs scratch space reserves all of it, but only as much of it is touched as is needed. A sweep over more than 16,384 items also allocates a few numbers for each page, which is 128 to 512 items.
- `sort` and `sort_parallel` sort from 33 to 16,384 items by their indexes, with the comparisons that `sort_plain` would make, and move the items afterwards.
- A parallel call sorts equal parts of at least 16,384 items, and then merges them in pairs. If the comparison fails on one thread, the others finish their parts first, and the failure from the part nearest the start is passed on.
- `threads` is how many parts are sorted at once, and isn't a strict limit. With 5, the last merge can have 8 jobs, each with its own scratch space, and long swaps go to every core.
- A refresh's limit on comparisons is on their total, so one row may take more than its share. The table's size is the one that's handed over, with its newcomers and leavers.
- A comparison that itself fails with `OutsideTable` can't be told from a refusal.
