# Notes

## Open questions
- SPEC.md doesn't say what happens when the comparison fails. The sort stops and passes the failure on, with every record kept but perhaps moved. The standard library's sorts leave the order as it was, which would take more scratch space than SPEC.md allows.

## Rules that must always hold
1. The table comes out exactly as a simple stable sort would leave it, so tied players keep their earlier order.
2. No record is lost or duplicated, and the sort ends without a panic, even if the comparison contradicts itself or fails.
3. Scratch space never holds more than half of the records.
4. A table that's already sorted costs one pass.
5. A few million nearly sorted standings take about a second or less.
6. A shuffled table costs about as much as an ordinary merge sort.

## Other rules
- A short run is extended to between 17 and 32 items, chosen so that it divides the slice almost evenly. A slice of up to 32 items is sorted by insertion alone, and allocates nothing.
- A merge starts to gallop after 7 wins in a row. That number falls while galloping pays, and rises when it doesn't.
- The first merge that moves anything reserves room for half of the items, but only as much of it is touched as the merges need.
- `sort` fills its scratch space with copies of items, along with any text or lists that they own. They're dropped when it returns.
- Items that can't be copied can't be sorted, since a slice can't be left with a hole.
