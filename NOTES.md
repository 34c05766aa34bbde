# Notes

## Open questions
None.

## Rules that must always hold
1. At every skill, a game depends only on the level, the skill, the seed and its number. It ends
   exactly as it does in the plain version, which plays alone and checks cell by cell, however the
   games are grouped.
2. A run never wraps around an edge, and never crosses a hole.
3. A game makes its next move only after its cascades have settled.
4. Every move is legal: it swaps two neighbors and makes a run. No legal move is overlooked.
5. Falling gems keep their column and their order, and none is lost or made on the way.
6. The report counts every game once, even one that's in both of two estimates that were combined,
   whatever their seeds, within rule 15's billion games. No win takes more moves than the limit.
7. The margin of error never claims more certainty than the games give, even if none or all are won.
8. A level is refused for its jelly exactly when no game on its shape, however long or lucky, could
   clear that jelly.
9. Checking the jelly changes no game of a level that's accepted, and slows none.
10. An aimed move is legal, and no legal swap is worth more. Every swap that ties with it is as likely
    to be picked.
11. Every seed from -2,147,483,648 to 2,147,483,647 keeps its games, at every skill. At skill 0,
    they're the games that it gave before there was a skill, and every seed is as fast as it was then.
12. Combining estimates plays no games, and leaves the two as they were.
13. It makes no difference which of two estimates is combined with the other.
14. Only estimates of the same level at the same skill are combined.
15. Two different seeds share no games, however they're made. If both are in rule 11's range, that
    covers the first billion games of each.
16. Every seed is accepted, and no combination is refused for its seeds.
17. A program that adds the package can be released with no other step, whichever calls it makes, and
    prints what its ordinary build prints.

## Other rules
- A shape is refused if its lines differ in length, or if no swap on it could ever make a run.
- A level is refused if it repeats a color, has no goal or no move, asks for fewer than one gem or
  for a color that it lacks, or has a jelly goal but no jelly.
- A run can reach a cell if it's in a line of three whose gems can change during a move: a fourth
  cell is beside one of the three, or a run can reach a cell lower down in the column of one of them.
  A deal brings no cell within reach.
- The exception is a row of three with no cell beside it, if all that can ever fall into it is another
  row, whole. It's out of reach, though its gems change. So `.../###/jjj/###/.../.##` (a slash ends a
  row) is refused.
- Jelly that's out of reach is reported only if nothing else is wrong with the level. The error names
  the first such cell in reading order.
- A level that has too few moves for its goals is played, and is never won.
- The first gems are always dealt at random.
- Boards are kept as a bitboard for each color between steps, and a step may work on unions of them.
- Jelly is ignored unless clearing it is a goal. It stays in its cell, and a deal doesn't bring it back.
- A cleared gem counts toward every goal that it fits, and only once if it's in two runs.
- A deal that has to be repeated counts as one reshuffle, or as none at the start of a game. A game
  that has ended isn't reshuffled.
- The order of a level's colors changes which games a seed gives, but not the chance of winning.
- The margin of error has 95% confidence.
- The margin of error is the longer side of the interval. When it's printed, it's rounded up far
  enough that the printed range holds the whole interval, though the rate is rounded too.
- With an even number of wins, the median is the lower of the middle two.
- A skill is a whole number from 0 to 100, and is 0 if it's left out. No game is played at any other.
- The player aims with a chance of skill in 100, which is decided afresh for every move. An aimed move
  is picked evenly from the legal swaps of the greatest worth, even if that's 0, and any other move
  from all the legal swaps.
- A swap's worth is what the gems that are in a run just after it, before anything falls, add to the
  goals. No goal counts more than it still needs, and of two like goals only the larger counts.
- Skill changes only which swap is picked, and not which levels are refused.
- An estimate gives its skill, and prints it after the margin if it's above 0. Comparing two estimates
  goes by their win rates alone, whatever their skills.
- At any skill, 20,000 games of 30 moves on a full 8 by 8 board take well under a second.
- Levels are the same if their shapes, colors, move limits and goals are equal as they're written, in
  the same order. So a line break at the end of a shape makes another level.
- If both the levels and the skills of two estimates differ, the error names the levels.
- Two estimates are `==` if their games, wins, wins by moves, reshuffles and skills are, whatever their
  levels and seeds.
