# matchthree
This Stet package tells a designer how hard a match-three level is, and whether it's harder than the one before. It plays thousands of games of legal moves, picked at random or aimed at the goals. It then reports how often they're won, the margin of error, and how many moves the wins took.

Its player doesn't plan ahead as a person does, even at the highest skill. So **use the win rate to rank levels,** and not to predict how often people will win.

## Your first estimate
In an empty folder, create a program and add this package to it:

```sh
stet new . tool empty
stet add PATH/TO/THIS/FOLDER games/matchthree
```

Replace what's in src/main.stet with this. It describes a level, estimates it, and compares it with a shorter one.

```stet
import games/matchthree { Level }

fn main() {
  level = Level {
    shape: """
      #....#
      ......
      .j##j.
      ......
      ......
      """,
    colors: [:red, :yellow, :green, :blue, :purple],
    move_limit: 15,
    goals: [:collect(:red, 10), :clear_jelly],
  }

  estimate = matchthree.estimate(level, games: 20_000, seed: 1)
  Console.print("{estimate}")

  shorter = matchthree.estimate(Level { ..level, move_limit: 14 }, games: 20_000, seed: 1)
  Console.print("with one move less, it's {shorter.compared_with(estimate).name}")
}
```

Then run `stet run`, which prints:

```text
won 10865 of 20000 (54.33% ± 0.70%), in 11.5 moves on average
with one move less, it's harder
```

With 95% confidence, this player's true win rate is within 0.70 points of 54.33%. More games give a smaller margin, and the same seed always gives the same games.

For many levels, run `stet build && tmp/main`, since `stet run` doesn't optimize. To ship the program, run `stet release`, which needs no other step and takes seconds. If your program has claims that rest on the package's, its first release proves those again, which takes a few minutes.

For a longer example, demo/main.stet compares three levels. Run it from this package's folder with `stet build demo/main.stet -o tmp/demo && tmp/demo`.

## Describing a level
A level has a shape, colors, a move limit and goals.
- **The shape** is at most 8 by 8. `.` is a cell, `j` is a cell with jelly, and `#` is a hole. Gems fall through holes, but runs and swaps don't cross them.
- **The colors** are three or more of `:red`, `:orange`, `:yellow`, `:green`, `:blue`, `:purple`, `:white` and `:black`.
- **The goals** are `:clear_gems(n)` of any colors, `:collect(color, n)` and `:clear_jelly`, which needs a gem cleared from each `j`. A game is won if all are met once a move has settled, even its last move.

If a level isn't valid, the call fails with a LevelError, which prints what's wrong. That includes a level that has to clear jelly which no run can reach. It fails with `:unreachable_jelly(line, column)`, counted from 1 at the top left, before any game is played. Jelly that only great luck could clear is accepted, and such a level looks just like a hard one.

## How a game is played
- **The deal** fills the board at random and lets it settle, which counts toward no goal and brings no cell within reach. If no legal move remains, then or later, the board is dealt again, and that costs no move.
- **A move** swaps two neighbors to make a run of three or more in a row or a column. It's picked evenly from all the legal ones, or if it's aimed, from those of the greatest worth, even if that's 0. There are no special gems.
- **A swap's worth** comes from the gems that are in a run just after it, before anything falls. Each goal adds the number of them that it counts, but no more than it still needs, and a jelly goal adds those whose cells still have jelly. Of two like goals, only the larger counts.
- **A cascade** clears all runs at once, drops the gems above, and fills the empty cells with evenly random colors, until no run is left.
- **A run can reach** a cell that's in a line of three, if a gem can be swapped into the line, or a run can reach a cell lower down in one of its columns. The exception is a row of three with no cell beside it, if only other rows ever fall into it, whole, since those weren't runs. So `.../###/jjj/###/.../.##`, where a slash ends a row, is refused.

## Reading an estimate
You can print an Estimate, or ask it for any of these.

| Of an Estimate | What it is |
|-|-|
| `games`, `wins`, `win_rate()` | The counts, and their ratio from 0 to 1 |
| `margin_of_error()`, `interval()` | How far the true rate may be from that, with 95% confidence (Wilson's interval, with a continuity correction, and an exact bound for a single win or loss) |
| `wins_by_moves` | A list whose item `m` is the number of wins that took `m` moves |
| `mean_moves()`, `median_moves()` | The same in one number, or none if no game was won |
| `reshuffles` | How often, in all the games, a move left no legal move |
| `skill` | The skill that the games were played at, which is printed if it's above 0 |
| `compared_with(other)` | `:harder`, `:easier` or `:too_close_to_call`, by the win rates |
| `combined_with(other)` | One Estimate of the games of both, or a CombineError. The two stay as they were |

An Estimate can't be the key of a Map or a Set.

## Skill
A player who ignores the goals can rank two levels backward. So `estimate` and `play` take a `skill`, a whole number from 0 to 100, which is the chance in 100 that each move is aimed at the goals. It's 0 if it's left out. Add this to `main` to see how the level above treats a casual player and a careful one:

```stet
for skill in [0, 50, 100] {
  Console.print("{matchthree.estimate(level, games: 20_000, seed: 1, skill: skill)}")
}
```
```text
won 10865 of 20000 (54.33% ± 0.70%), in 11.5 moves on average
won 12623 of 20000 (63.12% ± 0.68%) at skill 50, in 11.1 moves on average
won 13704 of 20000 (68.52% ± 0.65%) at skill 100, in 10.8 moves on average
```
**Compare levels at the same skill,** since `compared_with` goes by the win rates alone.

A skill outside 0 to 100 is the caller's mistake, like estimating no games, and panics before a game is played. Check a number from outside with `Skill.of(n)`.

## Combining estimates
Two estimates of the same level at the same skill can be combined into one of all their games. It prints and compares like any other, and can be combined again:

```stet
first = matchthree.estimate(level, games: 20_000, seed: 1)
second = matchthree.estimate(level, games: 20_000, seed: 2)
Console.print("{first.combined_with(second)}")
```
```text
won 21582 of 40000 (53.96% ± 0.50%), in 11.5 moves on average
```
**Give each estimate its own seed.** A seed always gives the same games, and a game that's in both estimates counts once. So combining 1,000 games of seed 1 with 20,000 of seed 1 just gives the 20,000.

Any Int is a seed, and two different seeds share no games, however you make them. There's one limit: if both are from -2,147,483,648 to 2,147,483,647, that holds for **the first billion games of each.** Past that, two such seeds may have games in common, which would count twice.

The levels' shapes, colors, move limits and goals have to be equal as they're written, in the same order, so even a line break at the end of a shape makes another level. If they aren't equal, combining fails with the CombineError `:levels_differ`, and otherwise, if the skills aren't equal, with `:skills_differ`. Both print why.

Combining plays no games. Its time grows with the number of seeds and not of games, from microseconds for two seeds to about a millisecond for 10,000.

## The two calls
`estimate` only keeps counts. To see how each game ended, call `play`, which refuses the same levels.

| Call | What it gives |
|-|-|
| `estimate(level, games, seed, skill)` | An Estimate of the seed's first `games` games, played on all cores |
| `play(level, count, seed, first, skill)` | Each game's Outcome (`is_won`, `moves`, `reshuffles` and the last board, `gems`), from game number `first` on, played on one core |

## Speed
At any skill, 20,000 games of 30 moves on a full board take well under a second. Time grows with the moves that are played, and a game that isn't won plays all of its moves.

These times are from a 2.1 GHz Xeon with four cores, when it's otherwise quiet.

| | With AVX-512 | With AVX2 |
|-|-|-|
| The 20,000 games above, which take the plain version 400 ms | 1.5 ms | 4.6 ms |
| 200 levels of 6 by 6 to 8 by 8, with 20,000 games each | 0.4 s | 1.4 s |
| 20,000 games of 30 moves on a full 8 by 8 board with five colors, at skill 0 | 3 ms | 13 ms |
| The same at skill 100 | 12 ms | 34 ms |

The second row is bench/main.stet, which needs under 2 MB. Run it with `stet build bench/main.stet -o tmp/bench && tmp/bench`.

## What's proved, and what's tested
The proofs hold for every shape, seed, skill and number of games, with 3 to 8 colors. They cover playing games and counting them. Reading a level's shape and goals, the fairness of the random numbers, and the statistics, such as the margin of error, are only tested.

These are proved of every game, from its deal to its end:
- **The board.** No cell ever has two gems, no hole has one, and no gem has a color that the level lacks.
- **Runs.** Every line of three alike is found, and nothing else. No run wraps around an edge or crosses a hole.
- **Settling.** A game moves or ends only on a full board with no run. It ends as soon as it has settled and is won or out of moves, and never passes the move limit.
- **Goals.** A cascade counts just the gems that it clears, and for a color's goal, just those of that color. What a deal clears counts for nothing.
- **Moves.** Every legal swap is found, and no other. A move is one of them, and trades its two gems and nothing else.
- **Aiming.** A move is aimed exactly if a random number from 0 to 99 is below the skill. An aimed move is picked from all the legal swaps of the greatest worth, and any other move from all the legal swaps. A swap's worth is what clearing its runs would take off the goals.
- **Picking.** If the random numbers are fair, each swap that a move is picked from is as likely as the others.
- **Falling.** The gems that aren't cleared keep their column and their order, and fill its lowest cells. None is lost or made on the way, and new gems go only in empty cells.

These are proved of playing and estimating:
- **Grouping.** A game ends the same whether the package plays it alone or among others. That it also ends as in the plain version is only tested.
- **Counting.** An estimate's `games`, `wins`, `wins_by_moves` and `reshuffles` count each game that `play` gives for that seed and skill, exactly once. No win takes more moves than the limit.
- **Seeds.** No two games start with the same state of the random number generator, whether their seeds or only their numbers differ. If both seeds are from -2,147,483,648 to 2,147,483,647, that's proved of their first billion games.

These are proved of combining:
- **No game is lost or counted twice.** Those four counts take in each game of either estimate once, and nothing else, however often estimates are combined. That goes by a game's seed and number, so it has the limit on seeds above. No game is played to do so.
- **Order.** Those counts and the skill are the same whichever estimate comes first.
- **Refusing.** It fails with `:levels_differ` exactly if the levels differ, and with `:skills_differ` exactly if only the skills do.

These are only tested:
- **Reading a level.** The games get the shape and the goals that were written, the larger of two like goals counts, and the right levels are refused.
- **Unreachable jelly.** It's refused exactly where no game could clear it.
- **The random numbers.** Colors and moves come evenly, and moves are aimed as often as the skill says. The games of seeds that are made in several common ways all end on different boards. The margin of error relies on the games being independent, which isn't proved.
- **Keeping a seed's games.** Seeds from -2,147,483,648 to 2,147,483,647 keep their games from one version to the next. Tests hold the numbers of wins for several of them, including both ends, and for three seeds beyond.
- **The statistics.** For played and combined estimates alike, that's the win rate, margin of error, interval, mean and median moves, and `compared_with`. The interval is checked against published values and exact binomial chances. A printed margin holds the whole interval, and `wins_by_moves` ends at the longest win.
- **The plain version.** Every game ends exactly as it does in test/support/plain.stet, which plays alone and checks cell by cell.
- **Skill.** A skill outside 0 to 100 is stopped.
- **Releasing.** A program that adds the package is released at the first try, with or without claims of its own.
- **Speed.** Twenty thousand aimed games of 30 moves take under a second, and finding runs and dropping gems use vector instructions.

The proofs are about calls that return. Cascades and deals end by chance, so there's no proof that they do. Indexes and sums that aren't proved safe are checked at run time, and so is that the pool has room for a level's goals.

## Working on the package
A board is held as one 64-bit word for each color. Within a step, those are merged into the two or three binary digits of the colors, so that finding runs and dropping gems shift fewer words.

Each core keeps a pool of 120 games, which run eight at a time in the lanes of a vector, each with its own random numbers. Every step of a cascade also sorts the pool, so that only the games that have settled look for a move. A game that ends hands its place to the next. Games that aim try their legal swaps side by side too, one swap each at a time.

proved.stet states the laws of the calls, and core/layout.stet has the rules of the game, a cell at a time. NOTES.md lists the rules that a change has to keep.

To check a change, run `stet prove --thorough`, and then `stet test --thorough --scripts`. The tests of the calls are in test/, in a file for each subject, and they share the helpers in test/support/. The scripts build the programs in test/programs/, and release each of those in test/standalone/ in a project of its own.

| Script | What it checks |
|-|-|
| test/vectors.sh | Games end as in the plain version on the real vector instructions, with and without AVX-512. It plays over 340,000 games on about 750 levels, at skills 0, 40 and 100, and times the aimed games. |
| test/shifts.sh | The machine code for each number of colors uses vector shifts, with AVX-512 and with AVX2. It's skipped unless it runs on x86-64 Linux with objdump. |
| test/jelly.sh | On about 10,000 shapes, a game clears all the jelly that's accepted, and a game of the plain version clears none that's refused. |
| test/seeds.sh | The interval of 20 combined seeds holds the true rate about as often as it says. |
| test/skill.sh | A skill of -1 or 101 is stopped. |
| test/release.sh | Three programs are released: the first example above, one that combines estimates, and one that makes every call. |
| slow/jelly.sh | The same holds as in test/jelly.sh for every shape of 3 by 8 that has a row with no cell beside it. |
| slow/release.sh | A program whose claims rest on the package's is released. **Run it after changing a proof.** |

The two in slow/ take minutes, so `stet test` doesn't run them. Run them with `sh` from the package's folder.
