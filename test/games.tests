// How the games that `play` gives end.
import matchthree { Color, Goal, Level, Outcome, Skill, play }
import ../core/pool
import ./support/estimates { FewGames }
import ./support/levels { ColorCount, random_level, readme_level, small_level }
import ./support/plain

test "an outcome has the last board, as a bitboard for each color from the bottom left" {
  ended = play(readme_level, 1, 1)[0]
  expect not ended.is_won and ended.moves == 15 and ended.reshuffles == 1
  expect ended.gems[0] == 0x1100_1500

  var gems = [u64(0); 8]
  for row, line in ["#YBBP#", "RGGPRY", "BG##YY", "RYRGRG", "BYBBYP"].reversed() {
    for column, initial in line.bytes {
      if "RYGBP".find(initial) is some(color) { gems[color] |= u64(1) << (8 * row + column) }
    }
  }

  expect ended.gems == gems and ended.gems[5..] == [0, 0, 0]
}

test "every game ends as it does in the plain version" (
  seed: Int,
  colors: ColorCount,
  count: FewGames,
) {
  level = random_level(seed, colors)
  expect play(level, count, seed) == List.filled_by(count, game => plain.play(level, seed, game))
}

test "at any skill, every game ends as it does in the plain version" (
  seed: Int,
  colors: ColorCount,
  count: FewGames,
  skill: Skill,
) {
  level = random_level(seed, colors)
  expect play(level, count, seed, skill: skill)
    == List.filled_by(count, game => plain.play(level, seed, game, skill))
}

test "games end the same however they're grouped" (
  seed: Int,
  colors: ColorCount,
  groups: [FewGames; 4],
  any_skill: Skill,
) {
  level = random_level(seed, colors)
  skill = each(0, any_skill)
  var grouped = List<Outcome>()
  for count in groups {
    grouped.append(play(level, count, seed, first: grouped.size, skill: skill))
  }

  expect grouped == play(level, grouped.size, seed, skill: skill)
}

test "games end as in the plain version when they fill the pool, or wait for a place in it" {
  skill = each(0, 50)
  expected = List.filled_by(pool.capacity + 10, game => plain.play(small_level, 3, game, skill))
  for count in [pool.capacity - 1, pool.capacity, pool.capacity + 1, expected.size] {
    expect play(small_level, count, 3, skill: skill) == expected[..count]
  }
}

test "a level can have every goal at once, and have each twice" {
  colors = copy Color.all[..each(3..=8)]
  var goals = colors.map(color => Goal.collect(color, 3))
  goals.extend([:clear_jelly, :clear_gems(20)])
  level = Level { ..small_level, colors, goals: goals + goals }
  skill = each(0, 100)
  expect play(level, 30, 1, skill: skill)
    == List.filled_by(30, game => plain.play(level, 1, game, skill))
}
