# Notes

## Open questions
- SPEC.md doesn't say what happens when the comparison fails. The sort stops and passes the failure on, with every record kept but perhaps moved. The standard library's sorts leave the order as it was, which would take more scratch space than SPEC.md allows.
- SPEC.md says that short runs are extended by insertion, and doesn't say how far. Here a run of any length is extended, for as long as the only items out of place belong nearer the start. So an ordinary round is often one run, and the powersort rule schedules the merges of whatever runs are left.
- SPEC.md doesn't mention threads. `sort` and `sort_plain` use one, and the parallel calls are additions. Those sort equal parts by the method in SPEC.md, and then merge the parts in pairs.
- Is "scratch space for at most half" a count of records, or of bytes too? Here it's a count. The placeholders of `sort` and `sort_parallel` are whole copies, and each longer merge can copy the same record again. In a table of 11,513 records in eight ever longer runs, one that owned 10 MB of text took 70 MB of scratch space. A limit in bytes would need merges that only swap such records, as a sweep does.
- Does every run have to be found? Here a stretch is judged to be shuffled by samples, and the runs between them are missed. A sorted million with 73 pairs of neighbors swapped, just where the samples fall, takes 4 comparisons for each record in place of 1. Looking at every pair would cost a shuffled million about 5% more comparisons.
- Should `threads` be a strict limit? Here it isn't: with 5, the last merge can have 8 jobs, each with its own scratch space. Rounding down would leave some cores idle.

## Rules that must always hold
1. The table comes out exactly as a simple stable sort would leave it, so tied players keep their earlier order.
2. No record is lost or duplicated, and the sort ends without a panic, even if the comparison contradicts itself or fails.
3. Scratch space never holds more than half of the records.
4. A table that's already sorted costs one pass.
5. A few million nearly sorted standings take about a second or less.
6. A shuffled table costs about as much as an ordinary merge sort.

## Other rules
- A short run is extended to at least a size between 17 and 32 items, chosen so that it divides the slice almost evenly. A slice of up to 32 items is sorted by insertion alone, and allocates nothing.
- Only items that belong nearer the start are inserted in one pass, and only in a slice of at least 1,024. An item that belongs over 8 places nearer the end ends a run, so a table that's sorted with the lowest score first takes longer after a round.
- A stretch of at least 256 items counts as shuffled if no sample of 8 neighbors in it is in order. It's cut into equal runs of up to 16, whatever order lies between the samples.
- A merge starts to gallop after 7 wins in a row. That number falls while galloping pays, and rises when it doesn't. A merge of indexes gallops after 32.
- The first merge or insertion that needs scratch space reserves all of it, but only as much of it is touched as is needed. A sweep over more than 16,384 items also allocates a few numbers for each page, which is 128 to 512 items.
- `sort` fills its scratch space with copies of items, along with any text or lists that they own. They're dropped when it returns.
- A parallel call gives each thread at least 16,384 items. If the comparison fails on one thread, the others finish their parts first, and the failure from the part nearest the start is passed on.
- `threads` is how many parts are sorted at once. Their merges are shared out in powers of two, and long swaps go to every core, so a call may briefly use more cores than that.
- Items that can't be copied can't be sorted, since a slice can't be left with a hole.
