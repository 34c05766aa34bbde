# Reviews

## 2027-01-07, at cd208fc
No bug was found. Everything was tried through callers that aren't committed. A slash ends a row.

### For the owner to decide
These look deliberate, but each could mislead a designer without a warning.
1. **Estimates at different skills are compared as if they were alike.** Take the README's level,
   and 20,000 games of seed 1. With 14 moves at skill 100 (61.84%), it's called `:easier` than with
   15 moves at skill 0 (54.33%), though it has a move less. The README says to compare at one skill,
   but only combining refuses two skills.
2. **Estimates that share a seed combine into fewer games than their sum.** On that level, 1,000 and
   20,000 games of seed 1 give "won 10865 of 20000". The margin is honest, but a designer who always
   uses seed 1 gains nothing by combining, and isn't told. It's the open question in NOTES.md.
3. **Jelly that only luck could clear is accepted, as rule 8 of NOTES.md asks.** Clearing the jelly
   of `.../.../###/jjj/###/.##/...` with five colors is won in 0 of 20,000 games, even with 10,000
   moves, which takes 7 s to find out. With three colors, it's won in 27. Such a level looks just
   like a hard one.

### What was tried
- The README's examples, and each of the ticket's cases, give the stated answers. So does combining
  in either order, or with itself. Combining 10,000 seeds one at a time takes 4 s in all.
- A separate model, written in C from the README with its own random numbers, played 384 random
  levels, with 3 to 8 colors, holes, repeated goals and skills from 0 to 100. Its win rates, mean
  moves and reshuffles differ from those of combined estimates only by chance. The builds with and
  without AVX-512 print the same.
- On about 120,000 shapes with a row that has no cell beside it, long games cleared all the jelly
  that's accepted, and none that's refused.
- Over 4,000 seeds, at 1 to 2,000 games each, the interval held the true rate at least 95.5% of the
  time, and a level was called harder or easier than itself at most 4.5% of the time. A million games
  of 1,000 neighboring seeds ended on a million different boards.
- The least and greatest seeds, move limits and goals, game number 2^56, no games, 8 colors with 11
  goals, and shapes that are empty or have CRLF, blank lines, spaces or other alphabets. Each is
  played, or refused with a fitting error.
- Times for seven shapes, from four cells to 8 by 8, with 3 to 8 colors, at skills 0 and 100. The
  slowest 20,000 games of 30 moves took 0.25 s, on `.../#.#` with 8 colors.

## 2027-01-07, at 50d1106
Two bugs were found, by looking where the review above didn't. Everything was tried from separate
programs that add the package as the README says, with stet 20270105-b000e3838.

### Bugs
1. **A program that adds the package and plays a game can't be released.**
   - Input: run `stet new app tool`, and in it `stet add PATH/TO/THIS/FOLDER games/matchthree`. Make
     the README's first example its src/main.stet, delete the starter's src/main.tests,
     src/rules.stet and test/, and run `stet check --fix` and `stet release`.
   - Right answer: a release. SPEC.md asks for a package that other programs import, and this is the
     README's own program, which has no claim or `must` line.
   - What it did: after about two minutes it exits with 1, and prints "release: FAILED: 2 claims
     aren't proved (deps/games.matchthree/core/proofs/board.stet:42,
     deps/games.matchthree/core/rows.stet:89)". `stet prove` there names the same two, with or
     without `--thorough`.
   - It's the same with `--fresh`, after `stet prove deps` (which passes), with this project's
     proofs/found/ copied into the program's, and for a program that only calls `play`. A program
     that only builds a Level is released. `stet run` and `stet build` work, and so does
     `stet release` inside this project, of the package or of the demo, so the failure doesn't show
     from here.
2. **Some different seeds give the same games, and combining counts those twice.** It takes seeds that
   differ, with wrapping, by a small multiple of 4 × 0x9E3779B97F4A7C15. Seeds that are typed by hand
   won't, but `base + i * 0x9E3779B97F4A7C15` is a common way for a program to make them.
   - Input: on the README's level, combine 20,000 games of seed 1 with 20,000 of seed
     8709371129873690709.
   - Right answer: 40,000 different games, or else a margin for the games that there are. The README
     says that another seed gives other games, and that a game in both estimates counts once. So do
     rules 6 and 7 of NOTES.md.
   - What it did: `play(level, 19_999, 1, first: 1) == play(level, 19_999, 8709371129873690709)`, so
     the two have 20,001 games between them, which give ± 0.70%. With no warning, it prints "won 21731
     of 40000 (54.33% ± 0.50%), in 11.5 moves on average".
   - Combining 1,000 games each of 20 seeds made that way, for `i` from 0 to 19, the 95% interval held
     the true rate for 62% of 2,000 bases. With seeds `base + i`, it held it for 95%. The true rate,
     54.12%, is from 200 million games.

### What else was tried
- Exact chances, worked out from the README's rules over every board of 14 tiny levels, with holes,
  3 to 8 colors and skills from 0 to 100. With 50 million games each, the wins by moves and the
  reshuffles differ from them only by chance.
- 324 seeds at and beside the powers of 2 and 10, of both signs, share none of their first 2,000 games.
- 300 estimates made at once, by `parallel.map`, `tasks.map` and `cores.map`, on 1, 4 and 37 threads,
  equal those made in turn, and combine to the same in either order. A CPU limit of 200 ms stops a
  long estimate on time, and the next one is right.
- A search for slow shapes, over 14,000 random levels and then changes to the slowest. The worst
  20,000 games of 30 moves took 0.4 s. Wins of 800,000 moves, and rates near 0 and 1, print sensibly.
- 229 random levels give the same outcomes in a development build, an optimized one and under
  valgrind. In the run whose warnings were read, valgrind only named the line of `Results.new` that
  fills the list of outcomes, as testing uninitialized bytes. No answer changed.
- Not tried: JavaScript, Wasm, and any processor but x86-64.
