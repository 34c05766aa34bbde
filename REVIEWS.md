# Reviews

## 2027-01-07, at cd208fc
No bug was found. Everything was tried through callers that aren't committed. A slash ends a row.

### For the owner to decide
These look deliberate, but each could mislead a designer without a warning.
1. **Estimates at different skills are compared as if they were alike.** Take the README's level,
   and 20,000 games of seed 1. With 14 moves at skill 100 (61.84%), it's called `:easier` than with
   15 moves at skill 0 (54.33%), though it has a move less. The README says to compare at one skill,
   but only combining refuses two skills.
2. **Estimates that share a seed combine into fewer games than their sum.** On that level, 1,000 and
   20,000 games of seed 1 give "won 10865 of 20000". The margin is honest, but a designer who always
   uses seed 1 gains nothing by combining, and isn't told. It's the open question in NOTES.md.
3. **Jelly that only luck could clear is accepted, as rule 8 of NOTES.md asks.** Clearing the jelly
   of `.../.../###/jjj/###/.##/...` with five colors is won in 0 of 20,000 games, even with 10,000
   moves, which takes 7 s to find out. With three colors, it's won in 27. Such a level looks just
   like a hard one.

### What was tried
- The README's examples, and each of the ticket's cases, give the stated answers. So does combining
  in either order, or with itself. Combining 10,000 seeds one at a time takes 4 s in all.
- A separate model, written in C from the README with its own random numbers, played 384 random
  levels, with 3 to 8 colors, holes, repeated goals and skills from 0 to 100. Its win rates, mean
  moves and reshuffles differ from those of combined estimates only by chance. The builds with and
  without AVX-512 print the same.
- On about 120,000 shapes with a row that has no cell beside it, long games cleared all the jelly
  that's accepted, and none that's refused.
- Over 4,000 seeds, at 1 to 2,000 games each, the interval held the true rate at least 95.5% of the
  time, and a level was called harder or easier than itself at most 4.5% of the time. A million games
  of 1,000 neighboring seeds ended on a million different boards.
- The least and greatest seeds, move limits and goals, game number 2^56, no games, 8 colors with 11
  goals, and shapes that are empty or have CRLF, blank lines, spaces or other alphabets. Each is
  played, or refused with a fitting error.
- Times for seven shapes, from four cells to 8 by 8, with 3 to 8 colors, at skills 0 and 100. The
  slowest 20,000 games of 30 moves took 0.25 s, on `.../#.#` with 8 colors.
