# Notes

## Open questions
- SPEC.md gives the margin of error no confidence level. It is 95%.
- SPEC.md doesn't say whether a designer may place the first gems. They are always dealt at random.

## Rules that must always hold
1. For a given seed, every game ends exactly as it does in the plain version, which plays alone and
   checks cell by cell, however the games are grouped.
2. A run never wraps around an edge, and never crosses a hole.
3. A game makes its next move only after its cascades have settled.
4. Every move is legal: it swaps two neighbors and makes a run. No legal move is overlooked.
5. Falling gems keep their column and their order, and none is lost or made on the way.
6. The report counts every game once, and no win takes more moves than the limit.
7. The margin of error never claims more certainty than the games give, even if none or all are won.
