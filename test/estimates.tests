// What an estimate counts and reports.
import matchthree { Level, estimate, play }
import ./support/estimates { FewGames, counts_of, expected_counts }
import ./support/levels { ColorCount, random_level, readme_level, small_level }

test "an estimate counts each game once, wherever the batches end" {
  games = each(1, 99, 100, 511, 512, 513, 1100)
  report = estimate(small_level, games, 7)
  expect counts_of(report) == expected_counts(play(small_level, games, 7))
  expect report.games == games and report.wins_by_moves.size <= small_level.move_limit + 1
}

test "an estimate of any level agrees with the games that `play` gives" (
  seed: Int,
  colors: ColorCount,
  count: FewGames,
) {
  level = random_level(seed, colors)
  expect counts_of(estimate(level, count + 1, seed))
    == expected_counts(play(level, count + 1, seed))
}

// This is worked out by hand, so it doesn't lean on the plain version. A strip with a legal move is
// AABA or ABAA, so the move clears three gems. Three more go only if the refill makes a run, which
// it does if the three new gems match, or the two beside the B are B's: 3 + 3 - 1 ways in 27.
test "a strip of four cells is won as often as arithmetic says" {
  strip = Level {
    shape: "....",
    colors: [:red, :green, :blue],
    move_limit: 1,
    goals: [:clear_gems(4)],
  }

  report = estimate(strip, 5000, 1)
  expect (report.win_rate() - 5.0 / 27.0).abs() <= report.margin_of_error()
}

test "the median of an even number of wins is the lower of the middle two" {
  wins = play(readme_level, 8, 7).filter(ended => ended.is_won)
  expect wins.map(win => win.moves).sorted() == [7, 8, 12, 14]

  report = estimate(readme_level, 8, 7)
  expect report.median_moves() == 8 and report.mean_moves() == 10.25
  expect "{report}" == "won 4 of 8 (50.00% ± 32.56%), in 10.3 moves on average"
}

test "a huge move limit or goal costs nothing by itself" {
  expect estimate(Level { ..small_level, move_limit: Int.max_value() }, 20, 1).wins == 20
  expect estimate(Level { ..small_level, goals: [:clear_gems(Int.max_value())] }, 20, 1).wins == 0
}
