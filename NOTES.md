# Notes

## Open questions
- A small sort of records that own little may take twice as long as it did before it went through indexes. Does that cover items that own nothing, when they're passed to `sort` in place of `sort_plain`? Records with a name took up to 1.6 times as long. On a few very orderly tables, which still take under 12 ns a row, records of two numbers took up to 2.5 times as long, and bare numbers up to 3.8. Generic code can't tell that an item owns nothing, so they go through indexes too.

## Rules that must always hold
1. The table comes out exactly as a simple stable sort would leave it, so tied players keep their earlier order.
2. No record is lost or duplicated, and the sort ends without a panic, even if the comparison contradicts itself or fails.
3. Scratch space never holds more than half of the records.
4. A table that's already sorted costs one pass.
5. A few million nearly sorted standings take about a second or less.
6. A shuffled table costs about as much as an ordinary merge sort.
7. A refresh's report says truly where every row went, whatever the comparison answers, and even if the unlisted rows weren't in order.
8. If they were, and the comparison is consistent, the rows that stay come out exactly as a simple stable sort of them would. The rows that left always follow, in their earlier order, and are never compared.
9. A refresh loses or duplicates no record, and one that's refused or fails leaves the table as it was.
10. For each changed row that stays, a refresh makes at most three comparisons per binary digit of the table's size. That includes those that find its rank.
11. A refresh's time depends on the rows listed and the rows that shift. Its memory and its report grow only with the lists.
12. With the promise kept and a consistent comparison, each move's rank is one more than the number of staying rows that have to come before its row.
13. A rank is never below 1, or above its move's new position plus 1, whatever the comparison answers.
14. A refresh, or a sort of up to 16,384 rows, never copies anything that a record owns, even if the comparison contradicts itself or fails.
15. A program that says `must terminate` can be released with any of the five calls.

## Other rules
- A run of any length is extended by insertion, for as long as the only items out of place belong nearer the start. The powersort rule schedules the merges of the runs that are left.
- A short run is extended to at least a size between 17 and 32 items, chosen so that it divides the slice almost evenly. A slice of up to 32 items is sorted by insertion alone, and allocates nothing.
- Only items that belong nearer the start are inserted in one pass, and only in a slice of at least 1,024. An item that belongs over 8 places nearer the end ends a run, so a table that's sorted with the lowest score first takes longer after a round.
- A stretch of at least 256 items counts as shuffled if no sample of 8 neighbors in it is in order. It's cut into equal runs of up to 16, whatever order lies between the samples, so not every run is found.
- A merge starts to gallop after 7 wins in a row. That number falls while galloping pays, and rises when it doesn't. A merge of indexes gallops after 32.
- The first merge or insertion that needs scratch space reserves all of it, but only as much of it is touched as is needed. A sweep over more than 16,384 items also allocates a few numbers for each page, which is 128 to 512 items.
- `sort` and `sort_parallel` sort from 33 to 16,384 items by their indexes, with the comparisons that `sort_plain` would make, and move the items afterwards.
- `sort` and `sort_plain` use one thread. A parallel call sorts equal parts as they do, and then merges the parts in pairs.
- A parallel call gives each thread at least 16,384 items. If the comparison fails on one thread, the others finish their parts first, and the failure from the part nearest the start is passed on.
- `threads` is how many parts are sorted at once, and isn't a strict limit. With 5, the last merge can have 8 jobs, each with its own scratch space, and long swaps go to every core.
- Items that can't be copied can't be sorted, since a large sort needs copies. They can be refreshed.
- A refresh's limit on comparisons is on their total, so one row may take more than its share. The table's size is the one that's handed over, with its newcomers and leavers.
- A comparison that itself fails with `OutsideTable` can't be told from a refusal.
