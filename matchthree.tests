import ./core/pool
import ./test/support/estimates as reports { FewGames, counts_of, expected_counts, report_on }
import ./test/support/levels as made_up {
  ColorCount, drawn_level, jelly_level, one_move_for, random_level, readme_level, small_level,
}
import ./test/support/plain

test "every game ends as it does in the plain version" (
  seed: Int,
  colors: ColorCount,
  count: FewGames,
) {
  level = random_level(seed, colors)
  expect play(level, count, seed) == List.filled_by(count, game => plain.play(level, seed, game))
}

test "games end the same however they're grouped" (
  seed: Int,
  colors: ColorCount,
  groups: [FewGames; 4],
  any_skill: Skill,
) {
  level = random_level(seed, colors)
  skill = each(0, any_skill)
  var grouped = List<Outcome>()
  for count in groups {
    grouped.append(play(level, count, seed, first: grouped.size, skill: skill))
  }

  expect grouped == play(level, grouped.size, seed, skill: skill)
}

test "games end as in the plain version when they fill the pool, or wait for a place in it" {
  skill = each(0, 50)
  expected = List.filled_by(pool.capacity + 10, game => plain.play(small_level, 3, game, skill))
  for count in [pool.capacity - 1, pool.capacity, pool.capacity + 1, expected.size] {
    expect play(small_level, count, 3, skill: skill) == expected[..count]
  }
}

test "at any skill, every game ends as it does in the plain version" (
  seed: Int,
  colors: ColorCount,
  count: FewGames,
  skill: Skill,
) {
  level = random_level(seed, colors)
  expect play(level, count, seed, skill: skill)
    == List.filled_by(count, game => plain.play(level, seed, game, skill))
}

test "a level can have every goal at once, and have each twice" {
  colors = copy Color.all[..each(3..=8)]
  var goals = colors.map(color => Goal.collect(color, 3))
  goals.extend([:clear_jelly, :clear_gems(20)])
  level = Level { ..small_level, colors, goals: goals + goals }
  skill = each(0, 100)
  expect play(level, 30, 1, skill: skill)
    == List.filled_by(30, game => plain.play(level, 1, game, skill))
}

test "the highest game numbers and the most extreme seeds can be played" {
  seed = each(Int.min_value(), Int.max_value())
  expect play(small_level, 1, seed, first: 1 << 56) == [plain.play(small_level, seed, 1 << 56)]
}

test "games end as in the plain version at both ends of the seeds that fit in 32 bits" {
  seed = each(-(1 << 31) - 1, -(1 << 31), (1 << 31) - 1, 1 << 31)
  expect play(small_level, 5, seed)
    == List.filled_by(5, game => plain.play(small_level, seed, game))
}

test "a bad level is refused, even for no games" {
  expect play(Level { ..small_level, move_limit: 0 }, 0, 1) fails :no_moves
}

test "an estimate counts each game once, wherever the batches end" {
  games = each(1, 99, 100, 511, 512, 513, 1100)
  report = estimate(small_level, games, 7)
  expect counts_of(report) == expected_counts(play(small_level, games, 7))
  expect report.games == games and report.wins_by_moves.size <= small_level.move_limit + 1
}

// This is worked out by hand, so it doesn't lean on the plain version. A strip with a legal move is
// AABA or ABAA, so the move clears three gems. Three more go only if the refill makes a run, which
// it does if the three new gems match, or the two beside the B are B's: 3 + 3 - 1 ways in 27.
test "a strip of four cells is won as often as arithmetic says" {
  strip = Level {
    shape: "....",
    colors: [:red, :green, :blue],
    move_limit: 1,
    goals: [:clear_gems(4)],
  }

  report = estimate(strip, 5000, 1)
  expect (report.win_rate() - 5.0 / 27.0).abs() <= report.margin_of_error()
}

test "an estimate of any level agrees with the games that `play` gives" (
  seed: Int,
  colors: ColorCount,
  count: FewGames,
) {
  level = random_level(seed, colors)
  expect counts_of(estimate(level, count + 1, seed))
    == expected_counts(play(level, count + 1, seed))
}

test "a huge move limit or goal costs nothing by itself" {
  expect estimate(Level { ..small_level, move_limit: Int.max_value() }, 20, 1).wins == 20
  expect estimate(Level { ..small_level, goals: [:clear_gems(Int.max_value())] }, 20, 1).wins == 0
}

test "jelly that no run can reach is refused before any game is played" {
  level = Level { ..jelly_level("j###/...."), move_limit: each(20, 1_000_000_000) }
  expect estimate(level, 20_000, 1) fails :unreachable_jelly(1, 1)
  expect play(level, each(0, 20_000), 1) fails :unreachable_jelly(1, 1)
}

test "jelly that's out of reach matters only if clearing it is among the goals" {
  level = drawn_level("j###/....", [:clear_gems(10)])
  expect report_on(level).wins == 20_000

  with_jelly = Level { ..level, goals: [:clear_gems(10), :clear_jelly] }
  expect report_on(with_jelly) fails :unreachable_jelly(1, 1)
}

test "jelly that tops a column of three is played, even with too few moves to win" {
  level = jelly_level("j###/.###/....")
  expect report_on(level).wins == 19_971

  hopeless = Level { ..level, move_limit: 1, goals: [:clear_jelly, :clear_gems(5000)] }
  report = report_on(hopeless)
  expect report.wins == 0 and report.wins_by_moves.is_empty() and report.margin_of_error() > 0.0
}

test "the first jelly that's out of reach is named, in reading order" {
  expect report_on(jelly_level("j..#j/...##/...##/#####/j####")) fails :unreachable_jelly(1, 5)
  expect report_on(jelly_level("########/....#j#j/########")) fails :unreachable_jelly(2, 6)
  expect report_on(jelly_level("#######j/" + "....####/".repeat(7))) fails :unreachable_jelly(1, 8)
  expect report_on(jelly_level("####..../".repeat(7) + "j#######")) fails :unreachable_jelly(8, 1)
  expect "{LevelError.unreachable_jelly(1, 5)}"
    == "no run can ever reach the jelly at line 1, column 5"
}

test "a line is out of reach if nothing can be swapped in, and its gems never fall" {
  expect report_on(jelly_level("jjj#..../####..../####....")) fails :unreachable_jelly(1, 1)
  expect report_on(jelly_level("..../..../####/jjj#")) fails :unreachable_jelly(4, 1)
  expect report_on(jelly_level("jjj###/######/...#../####../####..")) fails :unreachable_jelly(1, 1)
}

test "a line is within reach if a run below drains it, or drains a line that does" {
  expect report_on(jelly_level("jjj#/####/..../....")).wins == 15_117
  expect report_on(jelly_level("j..#####/########/##...###/########/####..../####....")).wins == 568
}

test "a row is out of reach if only whole rows ever fall into it" {
  expect report_on(jelly_level(".../###/jjj/###/.../.##")) fails :unreachable_jelly(3, 1)
  expect report_on(jelly_level("#.##/#.../####/#..j/####/#.../##.#")) fails :unreachable_jelly(4, 4)
  expect report_on(jelly_level(".../.../###/.j./###/.../...")) fails :unreachable_jelly(4, 2)
  expect report_on(jelly_level(".../.../###/jjj/###/.##/#../...")) fails :unreachable_jelly(4, 1)
}

test "a row in a stack of rows is won if anything else can fall into it" {
  shape = each(
    "jjj/###/.../###/.../.##",  // New gems fall into the top row.
    ".../###/jjj/###/.../...",  // One swap can clear two rows.
    ".../.##/###/jjj/###/.../.##",  // The row above is broken up as it falls.
    ".../###/jjj/###/.##/...",  // A cascade can clear the top and the bottom row at once.
    ".../###/jjj/###/.##/#../...",  // So can the one cascade that a staggered row allows.
    "...#/..../####/jjj#/####/.###/#..#/...#",  // A run can cut into the second row as it falls.
    "...#/####/jjj#/####/....",  // A run can drain just two of the columns.
  )

  level = Level { ..jelly_level(shape), colors: [:red, :green, :blue], move_limit: 1_000_000 }
  expect estimate(level, 1, 1).wins == 1
}

test "any other fault is reported before jelly that's out of reach" {
  level = jelly_level("j###/....")
  expect report_on(Level { ..level, colors: [:red, :orange] }) fails :too_few_colors
  expect report_on(Level { ..level, colors: [:red, :orange, :red] }) fails :repeated_color(:red)
  expect report_on(Level { ..level, move_limit: 0 }) fails :no_moves
  expect report_on(Level { ..level, goals: [:clear_jelly, :clear_gems(0)] }) fails :nothing_to_clear

  expect report_on(Level {
    ..level,
    goals: [:clear_jelly, :collect(:white, 3)],
  }) fails :missing_color(:white)

  expect report_on(jelly_level("jjj")) fails :no_room_to_move
  expect "{LevelError.too_few_colors}" == "a level needs at least 3 colors"
  expect "{LevelError.missing_color(:white)}"
    == "a goal asks for white gems, which the level doesn't have"
}

const open_board = Level {
  shape: "........\n".repeat(8),
  colors: [:red, :orange, :yellow, :green, :blue],
  move_limit: 20,
  goals: [:collect(:red, 30)],
}

const jelly_and_red =
  drawn_level("jjjjj/jjjjj/jj#jj/jjjjj/jjjjj", [:clear_jelly, :collect(:red, 15)], move_limit: 15)

// Says whether the rate is within 1.5 points of this true chance.
fn is_near(report: Estimate, percent: F64) -> Bool {
  (100.0 * report.win_rate() - percent).abs() <= 1.5
}

test "two levels can change places when the player aims" {
  set_time_limit(120s)
  (red, gems) = (open_board, Level { ..open_board, goals: [:clear_gems(146)] })
  (casual_red, casual_gems) = (report_on(red, skill: 0), report_on(gems, skill: 0))
  expect casual_red.wins == 5257 and casual_gems.wins == 3770
  expect estimate(red, 20_000, 1) == casual_red
  expect casual_gems.compared_with(casual_red) == :harder

  expect is_near(report_on(red, skill: 50), 42.0) and is_near(report_on(gems, skill: 50), 47.0)

  (careful_red, careful_gems) = (report_on(red, skill: 100), report_on(gems, skill: 100))
  expect is_near(careful_red, 48.8) and is_near(careful_gems, 66.2)
  expect careful_gems.compared_with(careful_red) == :easier
}

test "a player can aim at jelly and a color at once" {
  expect report_on(jelly_and_red, skill: 0).wins == 3508
  expect is_near(report_on(jelly_and_red, skill: 50), 41.7)
    and is_near(report_on(jelly_and_red, skill: 100), 60.6)
}

test "with skill too, an estimate counts the games that `play` gives, however they're grouped" {
  outcomes = play(jelly_and_red, 20_000, 1, skill: 50)
  expect play(jelly_and_red, 7, 1, first: 1000, skill: 50) == outcomes[1000..1007]
  expect counts_of(report_on(jelly_and_red, skill: 50)) == expected_counts(outcomes)
}

test "skill counts from the first move" {
  level = one_move_for(5)
  expect report_on(level, skill: 0).wins == 9775
  expect is_near(report_on(level, skill: 25), 54.6) and is_near(report_on(level, skill: 100), 72.2)
}

test "an estimate gives its skill, and shows it if it's above 0" {
  (certain, hopeless) =
    (report_on(one_move_for(3), skill: 60), report_on(one_move_for(5000), skill: 60))
  expect "{certain}" == "won 20000 of 20000 (100.00% ± 0.03%) at skill 60, in 1.0 moves on average"
  expect "{hopeless}" == "won 0 of 20000 (0.00% ± 0.03%) at skill 60"
  expect certain.skill == 60 and hopeless.skill == 60
  expect "{report_on(one_move_for(5000), skill: 0)}" == "won 0 of 20000 (0.00% ± 0.03%)"
  expect "{report_on(one_move_for(5000), skill: 1)}" == "won 0 of 20000 (0.00% ± 0.03%) at skill 1"
}

test "skill doesn't bring jelly within reach" {
  expect report_on(jelly_level("j###/...."), skill: 100) fails :unreachable_jelly(1, 1)
  expect play(jelly_level("j###/...."), 1, 1, skill: 100) fails :unreachable_jelly(1, 1)
  expect "{LevelError.unreachable_jelly(1, 1)}"
    == "no run can ever reach the jelly at line 1, column 1"
}

test "a skill is from 0 to 100" {
  expect Skill.of(-1) is none and Skill.of(101) is none
  expect Skill.of(0) == 0 and Skill.of(100) == 100
}

const eleven_red = Level { ..readme_level, goals: [:collect(:red, 11), :clear_jelly] }

test "two estimates combine into one of all their games, and stay as they were" {
  (first, second) = (estimate(readme_level, 20_000, 1), estimate(readme_level, 20_000, 2))
  both = first.combined_with(second)
  expect "{both}" == "won 21582 of 40000 (53.96% ± 0.50%), in 11.5 moves on average"
  expect both.reshuffles == 48_600 and both.median_moves() == 12
  expect "{first}" == "won 10865 of 20000 (54.33% ± 0.70%), in 11.5 moves on average"
  expect second.wins == 10_717 and second.games == 20_000
}

test "estimates of different sizes combine either way round" {
  (ten, twenty) = (estimate(readme_level, 10, 3), estimate(readme_level, 20, 4))
  expect ten.wins == 5 and twenty.wins == 13
  for both in [ten.combined_with(twenty), twenty.combined_with(ten)] {
    expect "{both}" == "won 18 of 30 (60.00% ± 19.25%), in 11.9 moves on average"
    expect both.wins_by_moves == [0, 0, 0, 0, 0, 0, 0, 1, 0, 1, 1, 5, 2, 4, 2, 2]
    expect both.reshuffles == 38 and both.median_moves() == 12
  }
}

test "a combined estimate keeps its skill, and can be combined again" {
  parts = [1, 2, 3].map(seed => estimate(readme_level, 1000 * seed, seed, skill: 50))
  for (a, b, c) in [(0, 1, 2), (0, 2, 1), (1, 2, 0)] {
    all = parts[a].combined_with(parts[b]).combined_with(parts[c])
    expect "{all}" == "won 3812 of 6000 (63.53% ± 1.24%) at skill 50, in 11.1 moves on average"
    expect all.skill == 50
  }
}

test "estimates with no wins combine into one with none" {
  first = estimate(one_move_for(5000), 100, 1)
  both = first.combined_with(estimate(one_move_for(5000), 100, 2))
  expect "{first}" == "won 0 of 100 (0.00% ± 4.62%)" and "{both}" == "won 0 of 200 (0.00% ± 2.35%)"
  expect both.wins_by_moves.is_empty() and both.mean_moves() is none and both.median_moves() is none
}

test "combining can settle what was too close to call" {
  easier = [1, 2].map(seed => estimate(readme_level, 3000, seed))
  harder = [1, 2].map(seed => estimate(eleven_red, 3000, seed))
  expect harder.map(report => report.wins) == [1583, 1510]
  expect easier.map(report => report.wins) == [1643, 1569]
  for i in 0..2 {
    expect harder[i].compared_with(easier[i]) == :too_close_to_call
  }

  (all_harder, all_easier) =
    (harder[0].combined_with(harder[1]), easier[0].combined_with(easier[1]))
  expect all_harder.wins == 3093 and all_easier.wins == 3212
  expect all_harder.games == 6000 and all_easier.games == 6000
  expect all_harder.compared_with(all_easier) == :harder
}

test "estimates of levels that are written differently aren't combined, whatever their skills" {
  level = each(
    eleven_red,
    Level { ..readme_level, move_limit: 14 },
    Level { ..readme_level, goals: readme_level.goals.reversed() },
    Level { ..readme_level, goals: readme_level.goals + [Goal.clear_jelly] },
    Level { ..readme_level, colors: readme_level.colors.reversed() },
    Level { ..readme_level, shape: readme_level.shape.replace("#", ".") },
    Level { ..readme_level, shape: readme_level.shape + "\n" },
  )

  (first, second) = (estimate(readme_level, 100, 1), estimate(level, 100, 2, skill: each(0, 50)))
  expect first.combined_with(second) fails :levels_differ
  expect second.combined_with(first) fails :levels_differ

  combined = first.combined_with(estimate(readme_level, 1, 3))
  expect combined.combined_with(second) fails :levels_differ
  expect "{CombineError.levels_differ}"
    == "the estimates can't be combined, since their levels differ"
}

test "estimates at different skills aren't combined" {
  (casual, careful) = (estimate(readme_level, 100, 1), estimate(readme_level, 100, 2, skill: 50))
  expect casual.combined_with(careful) fails :skills_differ
  expect careful.combined_with(casual) fails :skills_differ
  expect "{CombineError.skills_differ}"
    == "the estimates can't be combined, since their skills differ"
}

test "games that are in both estimates count once, so they don't shrink the margin" {
  (quick, longer) = (estimate(readme_level, 100, 1), estimate(readme_level, 300, 1))
  expect quick.combined_with(quick) == quick
  expect quick.combined_with(longer) == longer and longer.combined_with(quick) == longer

  other = estimate(readme_level, 200, 2)
  expect quick.combined_with(other).combined_with(longer) == longer.combined_with(other)
}

type FewSeeds = Int where -2 <= it <= 2

// Combines an estimate of each seed and count. One game of seed 0 starts it off.
fn combine_all(level: Level, skill: Skill, runs: [(FewSeeds, FewGames)]) -> Estimate {
  var all = estimate(level, 1, 0, skill)
  for (seed, count) in runs {
    all = all.combined_with(estimate(level, count + 1, seed, skill))
  }

  all
}

test "however estimates are combined, they count each of their games once" (
  level_seed: Int,
  colors: ColorCount,
  skill: Skill,
  runs: [(FewSeeds, FewGames); 5],
) {
  level = random_level(level_seed, colors)
  var played = Map.of_pairs([((0, 0), play(level, 1, 0, skill: skill)[0])])
  for (seed, count) in runs {
    for game, ended in play(level, count + 1, seed, skill: skill) { played[(seed, game)] = ended }
  }

  (left, right) = (combine_all(level, skill, runs[..2]), combine_all(level, skill, runs[2..]))
  for all in [
    left.combined_with(right),
    right.combined_with(left),
    combine_all(level, skill, runs),
  ] {
    expect counts_of(all) == expected_counts(played.values()) and all.skill == skill
  }
}

const golden_step: u64 = 0x9E37_79B9_7F4A_7C15

// Returns 20 seeds from 1 on, with wrapping.
fn seeds_by(step: u64) -> List<Int> { List.filled_by(20, i => Int.wrap(1 +% (u64(i) *% step))) }

fn count_last_boards(seeds: [Int], games: Size) -> Int {
  Set.of(seeds.flat_map(seed => play(readme_level, games, seed)).map(ended => ended.gems)).size
}

test "seeds that are far apart share no games" {
  other = each(8709371129873690709, -8709371129873690707, 2507927082782345249)
  expect count_last_boards([1, other], 20_000) == 40_000
}

test "seeds that are made by adding a step again and again share no games" {
  step = each(golden_step, 4 *% golden_step, 1, 1 << 32, 1 << 59)
  expect count_last_boards(seeds_by(step), 1000) == 20_000
}

test "the most extreme seeds share no games" {
  expect count_last_boards([Int.min_value(), -1, 0, Int.max_value()], 5000) == 20_000
}

test "seeds that fit in 32 bits keep the games that designers have noted" {
  (seed, casual_wins, careful_wins) = each(
    (-2_147_483_648, 10_935, 13_720),
    (-1, 10_869, 13_794),
    (0, 10_794, 13_588),
    (20_270_107, 10_841, 13_737),
    (2_147_483_647, 10_876, 13_658),
  )

  expect estimate(readme_level, 20_000, seed).wins == casual_wins
  expect estimate(readme_level, 20_000, seed, skill: 100).wins == careful_wins
}

test "seeds that don't fit in 32 bits give the same games each time" {
  (seed, casual_wins, careful_wins) = each(
    (2_147_483_648, 1098, 1376),
    (-2_147_483_649, 1100, 1345),
    (9_223_372_036_854_775_807, 1160, 1371),
  )

  expect estimate(readme_level, 2000, seed).wins == casual_wins
  expect estimate(readme_level, 2000, seed, skill: 100).wins == careful_wins
}

test "seeds with the same low 32 bits count as two" {
  long_seed = 4_294_967_297
  both = estimate(readme_level, 300, long_seed).combined_with(estimate(readme_level, 200, 1))
  all = both.combined_with(estimate(readme_level, 500, long_seed))
  expect "{all}" == "won 374 of 700 (53.43% ± 3.78%), in 11.6 moves on average"
  expect all.reshuffles == 857
}

test "an outcome has the last board, as a bitboard for each color from the bottom left" {
  ended = play(readme_level, 1, 1)[0]
  expect not ended.is_won and ended.moves == 15 and ended.reshuffles == 1
  expect ended.gems[0] == 0x1100_1500

  var gems = [u64(0); 8]
  for row, line in ["#YBBP#", "RGGPRY", "BG##YY", "RYRGRG", "BYBBYP"].reversed() {
    for column, initial in line.bytes {
      if "RYGBP".find(initial) is some(color) { gems[color] |= u64(1) << (8 * row + column) }
    }
  }

  expect ended.gems == gems and ended.gems[5..] == [0, 0, 0]
}

test "the median of an even number of wins is the lower of the middle two" {
  wins = play(readme_level, 8, 7).filter(ended => ended.is_won)
  expect wins.map(win => win.moves).sorted() == [7, 8, 12, 14]

  report = estimate(readme_level, 8, 7)
  expect report.median_moves() == 8 and report.mean_moves() == 10.25
  expect "{report}" == "won 4 of 8 (50.00% ± 32.56%), in 10.3 moves on average"
}

test "the order of the goals, the names of the colors and the line endings change no wins" {
  level = each(
    readme_level,
    Level { ..readme_level, goals: readme_level.goals.reversed() },
    Level { ..readme_level, colors: [:red, :black, :white, :orange, :green] },
    Level { ..readme_level, shape: readme_level.shape.replace("\n", "\r\n") + "\r\n" },
  )

  expect estimate(level, 2000, 1).wins == 1085
}

test "the order of the colors changes which games a seed gives" {
  level = Level { ..readme_level, colors: readme_level.colors.reversed() }
  expect estimate(level, 2000, 1).wins == 1139
}

// Returns the words that a level is refused with, or none if it's accepted.
fn refusal_of(level: Level) -> Text? {
  _ = estimate(level, 1, 1) catch error { return "{error}" }
  none
}

test "a refusal says what's wrong with the level" {
  expect refusal_of(Level { ..readme_level, shape: "........." })
    == "a shape can have at most 8 rows and 8 columns"
  expect refusal_of(Level { ..readme_level, shape: "..." })
    == "no swap on this shape could ever make a run"
  expect refusal_of(Level { ..readme_level, colors: [:red, :yellow, :green, :red] })
    == "red is listed twice among the colors"
  expect refusal_of(Level { ..readme_level, move_limit: 0 })
    == "the move limit has to be at least 1"
  expect refusal_of(Level { ..readme_level, goals: [] }) == "a level needs a goal"
  expect refusal_of(Level { ..readme_level, goals: [:collect(:red, 0)] })
    == "a goal has to ask for at least 1 gem"
  expect refusal_of(Level { ..readme_level, shape: readme_level.shape.replace("j", ".") })
    == "a goal is to clear the jelly, but the shape has none"
}

test "a level's faults are reported in the order of its shape, colors, move limit and goals" {
  var level = Level { shape: "...", colors: [:red, :red], move_limit: 0, goals: [] }
  expect estimate(level, 1, 1) fails :no_room_to_move
  level.shape = "...."
  expect estimate(level, 1, 1) fails :repeated_color(:red)
  level.colors = [:red, :blue]
  expect estimate(level, 1, 1) fails :too_few_colors
  level.colors = [:red, :blue, :green]
  expect estimate(level, 1, 1) fails :no_moves
  level.move_limit = 1
  expect estimate(level, 1, 1) fails :no_goals
}
