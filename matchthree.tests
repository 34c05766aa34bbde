import ./core/pool
import ./test/support/levels as made_up
import ./test/support/plain

type ColorCount = Int where 3 <= it <= 8
type FewGames = Int where 0 <= it <= 20

const small = Level {
  shape: ".....\n.j#j.\n.....\n#...#",
  colors: [:red, :yellow, :green, :blue],
  move_limit: 6,
  goals: [:collect(:red, 6), :clear_jelly],
}

test "every game ends as it does in the plain version" (
  seed: Int,
  colors: ColorCount,
  count: FewGames,
) {
  level = made_up.random_level(seed, colors)
  expect play(level, count, seed) == List.filled_by(count, game => plain.play(level, seed, game))
}

test "games end the same however they're grouped" (
  seed: Int,
  colors: ColorCount,
  groups: [FewGames; 4],
) {
  level = made_up.random_level(seed, colors)
  var grouped = List<Outcome>()
  for count in groups {
    grouped.append(play(level, count, seed, first: grouped.size))
  }

  expect grouped == play(level, grouped.size, seed)
}

test "games end as in the plain version when they fill the pool, or wait for a place in it" {
  expected = List.filled_by(pool.capacity + 10, game => plain.play(small, 3, game))
  for count in [pool.capacity - 1, pool.capacity, pool.capacity + 1, expected.size] {
    expect play(small, count, 3) == expected[..count]
  }
}

test "a level can have every goal at once, and have each twice" {
  colors = copy Color.all[..each(3..=8)]
  var goals = colors.map(color => Goal.collect(color, 3))
  goals.extend([:clear_jelly, :clear_gems(20)])
  level = Level { ..small, colors, goals: goals + goals }
  expect play(level, 30, 1) == List.filled_by(30, game => plain.play(level, 1, game))
}

test "the highest game numbers and the most extreme seeds can be played" {
  seed = each(Int.min_value(), Int.max_value())
  expect play(small, 1, seed, first: 1 << 56) == [plain.play(small, seed, 1 << 56)]
}

test "another seed gives other games" {
  expect not play(small, 20, 1).any(ended => play(small, 20, 2).has(ended))
}

test "a bad level is refused, even for no games" {
  expect play(Level { ..small, move_limit: 0 }, 0, 1) fails :no_moves
}

test "an estimate counts each game once, wherever the batches end" {
  games = each(1, 99, 100, 511, 512, 513, 1100)
  outcomes = play(small, games, 7)
  report = estimate(small, games, 7)
  expect report.games == games and report.wins == outcomes.count(ended => ended.is_won)
  expect report.reshuffles == outcomes.sum(ended => ended.reshuffles)
  expect report.wins_by_moves.size <= small.move_limit + 1
  for moves, wins in report.wins_by_moves {
    expect wins == outcomes.count(ended => ended.is_won and ended.moves == moves)
  }
}

// This is worked out by hand, so it doesn't lean on the plain version. A strip with a legal move is
// AABA or ABAA, so the move clears three gems. Three more go only if the refill makes a run, which
// it does if the three new gems match, or the two beside the B are B's: 3 + 3 - 1 ways in 27.
test "a strip of four cells is won as often as arithmetic says" {
  strip = Level {
    shape: "....",
    colors: [:red, :green, :blue],
    move_limit: 1,
    goals: [:clear_gems(4)],
  }

  report = estimate(strip, 5000, 1)
  expect (report.win_rate() - 5.0 / 27.0).abs() <= report.margin_of_error()
}

test "jelly that no run can reach is never cleared" {
  report = estimate(Level { ..small, shape: "j###\n....", goals: [:clear_jelly] }, 100, 1)
  expect report.wins == 0 and report.wins_by_moves.is_empty() and report.margin_of_error() > 0.0
}

test "an estimate of any level agrees with the games that `play` gives" (
  seed: Int,
  colors: ColorCount,
  count: FewGames,
) {
  level = made_up.random_level(seed, colors)
  outcomes = play(level, count + 1, seed)
  report = estimate(level, count + 1, seed)
  expect report.wins == outcomes.count(ended => ended.is_won)
  expect report.reshuffles == outcomes.sum(ended => ended.reshuffles)
}

test "a huge move limit or goal costs nothing by itself" {
  expect estimate(Level { ..small, move_limit: Int.max_value() }, 20, 1).wins == 20
  expect estimate(Level { ..small, goals: [:clear_gems(Int.max_value())] }, 20, 1).wins == 0
}
