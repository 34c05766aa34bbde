# Notes

## Rules that must always hold
1. At every skill, a game depends only on the level, the skill, the seed and its number. It ends
   exactly as it does in the plain version, which plays alone and checks cell by cell, however the
   games are grouped.
2. A run never wraps around an edge, and never crosses a hole.
3. A game makes its next move only after its cascades have settled.
4. Every move is legal: it swaps two neighbors and makes a run. No legal move is overlooked. If the
   move is aimed, no legal swap is worth more, and every swap that ties with it is as likely.
5. Falling gems keep their column and their order, and none is lost or made on the way.
6. An estimate counts every game once, even one that's in both of two estimates that were combined.
   Every seed is accepted and can be combined with any other, and two different seeds share no games.
   If both are in rule 11's range, that covers the first billion games of each.
7. No win takes more moves than the limit.
8. The margin of error never claims more certainty than the games give, even if none or all are won.
9. A level is refused for its jelly exactly when no game on its shape, however long or lucky, could
   clear that jelly.
10. Only estimates of the same level at the same skill are combined. That plays no games, leaves the
    two as they were, and gives the same answer whichever comes first.
11. Every seed from -2,147,483,648 to 2,147,483,647 keeps its games, at every skill.
12. A program that adds the package can be released with no other step, whichever calls it makes, and
    prints what its ordinary build prints.

## Other rules
- A shape is refused if its lines differ in length, or if no swap on it could ever make a run.
- A level is refused if it repeats a color, has no goal or no move, asks for fewer than one gem or
  for a color that it lacks, or has a jelly goal but no jelly.
- Jelly that's out of reach is reported only if nothing else is wrong with the level. The error names
  the first such cell in reading order.
- A level that has too few moves for its goals is played, and is never won.
- Jelly is ignored unless clearing it is a goal. It stays in its cell, and a deal doesn't bring it back.
- A cleared gem counts toward every goal that it fits, and only once if it's in two runs.
- A deal that has to be repeated counts as one reshuffle, or as none at the start of a game. A game
  that has ended isn't reshuffled.
- The order of a level's colors changes which games a seed gives, but not the chance of winning.
- The margin of error is the longer side of the interval. When it's printed, it's rounded up far
  enough that the printed range holds the whole interval, though the rate is rounded too.
- With an even number of wins, the median is the lower of the middle two.
- Two estimates are `==` if their games, wins, wins by moves, reshuffles and skills are, whatever their
  levels and seeds.
