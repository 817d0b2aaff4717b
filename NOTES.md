# Notes

## Open questions
None.

## Rules that must always hold
1. The table comes out exactly as a simple stable sort would leave it, so tied players keep their earlier order.
2. No record is lost or duplicated, and the sort ends without a panic, even if the comparison contradicts itself or fails.
3. Scratch space never holds more than half of the records.
4. A table that's already sorted costs one pass.
5. A few million nearly sorted standings take about a second or less.
6. A shuffled table costs about as much as an ordinary merge sort.
