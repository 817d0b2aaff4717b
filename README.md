# powersort

A stable sort that takes advantage of the order that's already in a slice. SPEC.md describes it.
