# matchthree
A Stet package that estimates how hard a match-three level is. It plays thousands of games of legal moves, picked at random or aimed at the goals, and reports how often they're won, the margin of error, and how many moves the wins took.

Add it to a program with `stet add PATH/TO/THIS/FOLDER games/matchthree`, and then:

```stet
import games/matchthree { Level }

fn main() {
  level = Level {
    shape: """
      #....#
      ......
      .j##j.
      ......
      ......
      """,
    colors: [:red, :yellow, :green, :blue, :purple],
    move_limit: 15,
    goals: [:collect(:red, 10), :clear_jelly],
  }

  estimate = matchthree.estimate(level, games: 20_000, seed: 1)
  Console.print("{estimate}")

  shorter = matchthree.estimate(Level { ..level, move_limit: 14 }, games: 20_000, seed: 1)
  Console.print("with one move less, it's {shorter.compared_with(estimate).name}")
}
```
```text
won 10865 of 20000 (54.33% ± 0.70%), in 11.5 moves on average
with one move less, it's harder
```
`stet release` needs no other step, and takes seconds. If your program has claims that rest on the package's, its first release proves those again, which takes a few minutes.

demo/main.stet compares three levels. Build and run it with `stet build demo/main.stet -o tmp/demo && tmp/demo`.

## Skill
A player who ignores the goals can rank two levels backward. So both calls take a `skill`, a whole number from 0 to 100, which is the chance in 100 that each move is aimed at the goals. It's 0 if it's left out. To see how the level above treats a casual player and a careful one:

```stet
for skill in [0, 50, 100] {
  Console.print("{matchthree.estimate(level, games: 20_000, seed: 1, skill: skill)}")
}
```
```text
won 10865 of 20000 (54.33% ± 0.70%), in 11.5 moves on average
won 12623 of 20000 (63.12% ± 0.68%) at skill 50, in 11.1 moves on average
won 13704 of 20000 (68.52% ± 0.65%) at skill 100, in 10.8 moves on average
```
**Compare levels at the same skill,** since `compared_with` goes by the win rates alone.

Any other skill is the caller's mistake, like estimating no games, and panics before a game is played. Check a number from outside with `Skill.of(n)`.

## Combining estimates
Two estimates of the same level at the same skill can be combined into one of all their games. It prints and compares like any other, and can be combined again:

```stet
first = matchthree.estimate(level, games: 20_000, seed: 1)
second = matchthree.estimate(level, games: 20_000, seed: 2)
Console.print("{first.combined_with(second)}")
```
```text
won 21582 of 40000 (53.96% ± 0.50%), in 11.5 moves on average
```
**Give each estimate its own seed.** A seed always gives the same games, and a game that's in both estimates counts once. So combining 1,000 games of seed 1 with 20,000 of seed 1 just gives the 20,000.

Any Int is a seed, and two different seeds share no games, however you make them. There's one limit: if both are from -2,147,483,648 to 2,147,483,647, that holds for **the first billion games of each.** Past that, two such seeds may have games in common, which would count twice.

The levels' shapes, colors, move limits and goals have to be equal as they're written, in the same order, so even a line break at the end of a shape makes another level. If they aren't, it fails with the CombineError `:levels_differ`, and otherwise, if the skills aren't equal, with `:skills_differ`. Both print why.

Combining plays no games. Its time grows with the number of seeds and not of games, from microseconds for two seeds to about a millisecond for 10,000.

## Calls
| Call | What it gives |
|-|-|
| `estimate(level, games, seed, skill)` | An Estimate of the seed's first `games` games, played on all cores |
| `play(level, count, seed, first, skill)` | Each game's Outcome (`is_won`, `moves`, `reshuffles` and the last board, `gems`), from game number `first` on, played on one core |

Both fail with a LevelError, which prints what's wrong, if the level isn't valid. That includes a level that has to clear jelly which no run can reach. It fails with `:unreachable_jelly(line, column)`, counted from 1 at the top left, before any game is played.

| Of an Estimate | What it is |
|-|-|
| `games`, `wins`, `win_rate()` | The counts, and their ratio from 0 to 1 |
| `margin_of_error()`, `interval()` | How far the true rate may be from that, with 95% confidence (Wilson's interval, with a continuity correction, and an exact bound for a single win or loss) |
| `wins_by_moves` | A list whose item `m` is the number of wins that took `m` moves |
| `mean_moves()`, `median_moves()` | The same in one number, or none if no game was won |
| `reshuffles` | How often, in all the games, a move left no legal move |
| `skill` | The skill that the games were played at, which is printed if it's above 0 |
| `compared_with(other)` | `:harder`, `:easier` or `:too_close_to_call`, by the win rates |
| `combined_with(other)` | One Estimate of the games of both, or a CombineError. The two stay as they were |

An Estimate can't be the key of a Map or a Set.

Even at skill 100 the player doesn't plan ahead as a person does, so use the rate to rank levels, and not to predict how often people will win.

## The game
- **The shape** is at most 8 by 8. `.` is a cell, `j` is a cell with jelly, and `#` is a hole. Gems fall through holes, but runs and swaps don't cross them.
- **The colors** are three or more of `:red`, `:orange`, `:yellow`, `:green`, `:blue`, `:purple`, `:white` and `:black`.
- **A move** swaps two neighbors to make a run of three or more in a row or a column. It's picked evenly from all the legal ones, or if it's aimed, from those of the greatest worth, even if that's 0. There are no special gems.
- **A swap's worth** comes from the gems that are in a run just after it, before anything falls. Each goal adds the number of them that it counts, but no more than it still needs, and a jelly goal adds those whose cells still have jelly. Of two like goals, only the larger counts.
- **A cascade** clears all runs at once, drops the gems above, and fills the empty cells with evenly random colors, until no run is left.
- **The goals** are `:clear_gems(n)` of any colors, `:collect(color, n)` and `:clear_jelly`, which needs a gem cleared from each `j`. A game is won if all are met once a move has settled, even its last move.
- **The deal** fills the board at random and lets it settle, which counts toward no goal and brings no cell within reach. If no legal move remains, then or later, the board is dealt again, and that costs no move.
- **A run can reach** a cell that's in a line of three, if a gem can be swapped into the line, or a run can reach a cell lower down in one of its columns. The exception is a row of three with no cell beside it, if only other rows ever fall into it, whole, since those weren't runs. So `.../###/jjj/###/.../.##`, where a slash ends a row, is refused. Jelly that only great luck could clear is accepted, and such a level looks just like a hard one.

## Speed
A board is held as one 64-bit word for each color. Within a step, those are merged into the two or three binary digits of the colors, so that finding runs and dropping gems shift fewer words.

Each core keeps a pool of 120 games, which run eight at a time in the lanes of a vector, each with its own random numbers. Every step of a cascade also sorts the pool, so that only the games that have settled look for a move. A game that ends hands its place to the next. Games that aim try their legal swaps side by side too, one swap each at a time.

These times are from a 2.1 GHz Xeon with four cores, when it's otherwise quiet.

| | With AVX-512 | With AVX2 |
|-|-|-|
| The 20,000 games above, which take the plain version 400 ms | 1.5 ms | 4.6 ms |
| 200 levels of 6 by 6 to 8 by 8, with 20,000 games each | 0.4 s | 1.4 s |
| 20,000 games of 30 moves on a full 8 by 8 board with five colors, at skill 0 | 3 ms | 13 ms |
| The same at skill 100 | 12 ms | 34 ms |

The second is bench/main.stet, which needs under 2 MB. Run it with `stet build bench/main.stet -o tmp/bench && tmp/bench`. Time grows with the moves that are played. A game that isn't won plays all of its moves.

## What's proved, and what's tested
The proofs hold for every shape, seed, skill and number of games, with 3 to 8 colors. They cover playing games and counting them. Reading a level's shape and goals, the fairness of the random numbers, and the statistics, such as the margin of error, are only tested.

Proved of every game, from its deal to its end:
- **The board.** No cell ever has two gems, no hole has one, and no gem has a color that the level lacks.
- **Runs.** Every line of three alike is found, and nothing else. No run wraps around an edge or crosses a hole.
- **Settling.** A game moves or ends only on a full board with no run. It ends as soon as it has settled and is won or out of moves, and never passes the move limit.
- **Goals.** A cascade counts just the gems that it clears, and for a color's goal, just those of that color. What a deal clears counts for nothing.
- **Moves.** Every legal swap is found, and no other. A move is one of them, and trades its two gems and nothing else.
- **Aiming.** A move is aimed exactly if a random number from 0 to 99 is below the skill. An aimed move is picked from all the legal swaps of the greatest worth, and any other move from all the legal swaps. A swap's worth is what clearing its runs would take off the goals.
- **Picking.** If the random numbers are fair, each swap that a move is picked from is as likely as the others.
- **Falling.** The gems that aren't cleared keep their column and their order, and fill its lowest cells. None is lost or made on the way, and new gems go only in empty cells.

Proved of playing and estimating:
- **Grouping.** A game ends the same whether the package plays it alone or among others. That it also ends as in the plain version is only tested.
- **Counting.** An estimate's `games`, `wins`, `wins_by_moves` and `reshuffles` count each game that `play` gives for that seed and skill, exactly once. No win takes more moves than the limit.
- **Seeds.** No two games start with the same state of the random number generator, whether their seeds or only their numbers differ. If both seeds are from -2,147,483,648 to 2,147,483,647, that's proved of their first billion games.

Proved of combining:
- **No game is lost or counted twice.** Those four counts take in each game of either estimate once, and nothing else, however often estimates are combined. That goes by a game's seed and number, so it has the limit on seeds above. No game is played to do so.
- **Order.** Those counts and the skill are the same whichever estimate comes first.
- **Refusing.** It fails with `:levels_differ` exactly if the levels differ, and with `:skills_differ` exactly if only the skills do.

proved.stet states the laws of the calls, and core/layout.stet has the rules of the game, a cell at a time.

Only tested:
- **Reading a level.** The games get the shape and the goals that were written, the larger of two like goals counts, and the right levels are refused.
- **Unreachable jelly.** It's refused exactly where no game could clear it. test/jelly.sh checks, on about 10,000 shapes, that a game clears all the jelly that's accepted, and that a game of the plain version clears none that's refused. slow/jelly.sh, which takes minutes, adds every shape of 3 by 8 that has a row with no cell beside it.
- **The random numbers.** Colors and moves come evenly, moves are aimed as often as the skill says, and the games of seeds that are made in several common ways all end on different boards. The margin of error relies on the games being independent, which isn't proved. test/seeds.sh checks that the interval of 20 combined seeds holds the true rate about as often as it says. Five seeds, from both ends and the middle of the range above, are won exactly as often as they always were.
- **The statistics,** of played and combined estimates alike. That's the win rate, margin of error, interval, mean and median moves, and `compared_with`. The interval is checked against published values and exact binomial chances. A printed margin holds the whole interval, and `wins_by_moves` ends at the longest win.
- **The plain version.** Every game ends exactly as it does in test/support/plain.stet, which plays alone and checks cell by cell. test/vectors.sh checks that on the real vector instructions, with and without AVX-512, for over 340,000 games on about 750 levels, at skills 0, 40 and 100.
- **Skill.** At skill 0, a few levels are won exactly as often as they were before there was a skill. test/skill.sh checks that a skill of -1 or 101 is stopped.
- **Releasing.** test/release.sh releases three programs that add the package, each in a project of its own: the first example above, one that combines estimates, and one that makes every call. slow/release.sh, which takes minutes, releases one whose claims rest on the package's. Run it after changing a proof.
- **Speed.** test/vectors.sh checks that 20,000 aimed games of 30 moves take under a second. test/shifts.sh checks that finding runs and dropping gems use vector instructions, by reading the machine code for each number of colors, with AVX-512 and with AVX2. It's skipped unless it runs on x86-64 Linux with objdump.

The proofs are about calls that return. Cascades and deals end by chance, so there's no proof that they do. Indexes and sums that aren't proved safe are checked at run time, and so is that the pool has room for a level's goals.
