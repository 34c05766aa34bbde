# Notes

## Open questions
- SPEC.md gives the margin of error no confidence level. It is 95%.
- SPEC.md doesn't say whether a designer may place the first gems. They are always dealt at random.
- Should a level be refused if no run can reach some of the jelly that it has to clear? Today it's
  played and never won, so a slip in a drawing looks like a very hard level. Every game then plays
  all of its moves, so with a huge move limit the call doesn't return.
- SPEC.md has boards held as one bit per cell for each color. That's taken to mean how they're kept
  between steps. Within a step, runs are found and gems dropped on unions of those bitboards.

## Rules that must always hold
1. For a given seed, every game ends exactly as it does in the plain version, which plays alone and
   checks cell by cell, however the games are grouped.
2. A run never wraps around an edge, and never crosses a hole.
3. A game makes its next move only after its cascades have settled.
4. Every move is legal: it swaps two neighbors and makes a run. No legal move is overlooked.
5. Falling gems keep their column and their order, and none is lost or made on the way.
6. The report counts every game once, and no win takes more moves than the limit.
7. The margin of error never claims more certainty than the games give, even if none or all are won.

## Other rules
- A shape is refused if its lines differ in length, or if no swap on it could ever make a run.
- A level is refused if it repeats a color, has no goal or no move, asks for fewer than one gem or
  for a color that it lacks, or has a jelly goal but no jelly.
- Jelly is ignored unless clearing it is a goal. It stays in its cell, and a deal doesn't bring it back.
- A cleared gem counts toward every goal that it fits, and only once if it's in two runs.
- A deal that has to be repeated counts as one reshuffle, or as none at the start of a game. A game
  that has ended isn't reshuffled.
- The order of a level's colors changes which games a seed gives, but not the chance of winning.
- The margin of error is the longer side of the interval. When it's printed, it's rounded up far
  enough that the printed range holds the whole interval, though the rate is rounded too.
- With an even number of wins, the median is the lower of the middle two.
