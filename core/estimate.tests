const strip = Level {
  shape: "....",
  colors: [:red, :green, :blue],
  move_limit: 8,
  goals: [:clear_gems(4)],
}

// Returns the estimate of one seed whose games ended in this way.
fn of_wins(
  games: Size,
  wins_by_moves: List<Size>,
  reshuffles: Size = 0,
  skill: Skill = 0,
) -> Estimate {
  of_tallies(strip, skill, Map.of_pairs([(1, tally.with_counts(games, wins_by_moves, reshuffles))]))
}

test "the mean and the median are of the wins alone" {
  skewed = of_wins(10, [0, 2, 1, 0, 0, 0, 0, 0, 1])
  expect skewed.win_rate() == 0.4 and skewed.mean_moves() == 3.0 and skewed.median_moves() == 1
  expect of_wins(10, [0, 1, 1, 1]).median_moves() == 2
}

test "an estimate's interval is that of its wins" {
  interval = of_wins(263, [0, 81]).interval()
  expect interval.low.to_fixed(4) == "0.2535" and interval.high.to_fixed(4) == "0.3682"
}

test "with no wins there's no mean or median" {
  expect of_wins(10, []).mean_moves() is none and of_wins(10, []).median_moves() is none
}

test "an estimate is shown on one line" {
  expect "{of_wins(263, [0, 0, 54, 27])}"
    == "won 81 of 263 (30.80% ± 6.02%), in 2.3 moves on average"
  expect "{of_wins(1_000_000, [])}" == "won 0 of 1000000 (0.00% ± 0.01%)"
}

// The true rate may be as high as 0.2548%, which "0.24% ± 0.01%" would rule out.
test "the margin that's shown allows for the rounding of the rate" {
  expect "{of_wins(1_000_000, [0, 2449])}"
    == "won 2449 of 1000000 (0.24% ± 0.02%), in 1.0 moves on average"
}

// Reads back the rate and the margin that an estimate shows, from 0 to 1.
fn shown_rate_and_margin(report: Estimate) -> (F64, F64) {
  numbers = "{report}".words().filter(word => word.contains("%")).map(word => {
    (word.trim_chars(ascii_set("(%),")).to_float() else panic("it's a percentage")) / 100.0
  })

  (numbers[0], numbers[1])
}

test "the range that's shown holds the interval, and little more" (count: u32, share: u16) {
  games = Int(count) % each(100, 20_000, 1_000_000, 1 << 32) + 1
  report = of_wins(games, [0, games * share / 65_535])
  (rate, margin) = shown_rate_and_margin(report)
  (step, float_error) = (0.0001, 1e-12)
  expect rate - margin <= report.interval().low + float_error
  expect rate + margin >= report.interval().high - float_error
  expect (rate - report.win_rate()).abs() <= step / 2.0 + float_error
  expect report.margin_of_error() <= margin <= report.margin_of_error() + 1.5 * step
}

test "a level is only called harder or easier if the gap is beyond chance" {
  half = of_wins(20_000, [0, 10_000])
  expect of_wins(20_000, [0, 9780]).compared_with(half) == :harder
  expect half.compared_with(of_wins(20_000, [0, 9780])) == :easier
  expect of_wins(20_000, [0, 9820]).compared_with(half) == :too_close_to_call
  expect half.compared_with(half) == :too_close_to_call
  expect of_wins(1, []).compared_with(half) == :too_close_to_call
}

test "a comparison ignores the skills" {
  (casual, careful) = (of_wins(20_000, [0, 10_000]), of_wins(20_000, [0, 10_000], skill: 100))
  expect casual.compared_with(careful) == :too_close_to_call
}

test "estimates that report anything differently aren't equal" {
  report = of_wins(10, [0, 2, 1])
  expect report != of_wins(11, [0, 2, 1]) and report != of_wins(10, [0, 1, 2])
  expect report != of_wins(10, [0, 2, 1], reshuffles: 1)
  expect report != of_wins(10, [0, 2, 1], skill: 1)
}

test "an estimate remembers its level, and its games by their seed" {
  report = by_playing(strip, Rules.of(strip), 100, seed: 7)
  expect report.level == strip and report.tallies.keys() == [7]
  expect report.tallies[7].games == 100 and report.tallies[7].wins_by_moves == report.wins_by_moves
}

test "estimates of more games than could ever be played are combined at once" {
  var tally = Tally.new()
  tally.record(Outcome { is_won: true, moves: 2 })
  for _ in 0..55 { tally.merge(copy tally) }

  first = of_tallies(strip, 0, Map.of_pairs([(1, tally)]))
  both = first.combined_with(of_tallies(strip, 0, Map.of_pairs([(2, tally)])))
  expect both.games == 1 << 56
    and both.wins_by_moves == [0, 0, 1 << 56]
    and both.median_moves() == 2
  expect both.combined_with(both) == both
}
