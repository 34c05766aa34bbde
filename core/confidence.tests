fn rounded(wins: Size, games: Size) -> Text {
  interval = Sample { wins, games }.interval()
  "{interval.low.to_fixed(4)} to {interval.high.to_fixed(4)}"
}

// Returns the chance of each number of wins, worked out a game at a time.
fn chances_of_wins(games: Int, rate: F64) -> List<F64> {
  var chances = List.filled(games + 1, 0.0)
  chances[0] = 1.0
  for played in 1..=games {
    for wins in reverse 1..played + 1 {
      chances[wins] = chances[wins] * (1.0 - rate) + chances[wins - 1] * rate
    }

    chances[0] *= 1.0 - rate
  }

  chances
}

// These are from table II of Newcombe, "Two-sided confidence intervals for the single proportion".
test "the interval has the published values" {
  expect rounded(81, 263) == "0.2535 to 0.3682"
  expect rounded(15, 148) == "0.0598 to 0.1644"
  expect rounded(0, 20) == "0.0000 to 0.2005"
  expect rounded(1, 29) == "0.0018 to 0.1963"
}

test "the true rate is within the margin at least 95% of the time" {
  games = each(1, 2, 10, 37, 200)
  for percent in 0..=100 {
    rate = F64(percent) / 100.0
    var covered = 0.0
    for wins, chance in chances_of_wins(games, rate) {
      sample = Sample { wins, games }
      if (sample.rate() - rate).abs() <= sample.margin() { covered += chance }
    }

    expect covered >= 0.95
  }
}

// The chance is lowest just outside some interval, so a grid of rates can miss the worst ones.
test "the true rate is in the interval at least 95% of the time, even at the worst rates" {
  games = each(1..=50)
  intervals = List.filled_by(games + 1, wins => Sample { wins, games }.interval())
  for edge in intervals {
    for rate in [max(edge.low - 1e-12, 0.0), min(edge.high + 1e-12, 1.0)] {
      var covered = 0.0
      for wins, chance in chances_of_wins(games, rate) {
        if intervals[wins].low <= rate <= intervals[wins].high { covered += chance }
      }

      expect covered >= 0.95
    }
  }
}

// At each of these rates, there's over a 5% chance of some win, or in the last, of some loss.
test "a single win or loss doesn't rule out a rate that often gives one" {
  expect 1.0 - Sample { wins: 1, games: 1 }.margin() <= 0.054
  expect Sample { wins: 1, games: 20_000 }.interval().low <= 0.000_002_6
  expect Sample { wins: 1, games: 2 }.interval().high >= 0.974
}

test "the margin is no wider than it has to be" {
  expect Sample { wins: 10_000, games: 20_000 }.margin().to_fixed(4) == "0.0070"
}

test "there's a margin even if no game or every game is won" (games: u32) {
  sample = Sample { wins: each(0, Int(games) + 1), games: Int(games) + 1 }
  interval = sample.interval()
  expect sample.margin() > 0.0
  expect 0.0 <= interval.low <= sample.rate() <= interval.high <= 1.0
}

test "two samples of one rate are told apart at most 5% of the time" {
  (games, other_games) = each((5, 5), (40, 40), (10, 90))
  for percent in 0..=100 by 5 {
    rate = F64(percent) / 100.0
    other_chances = chances_of_wins(other_games, rate)
    var mistaken = 0.0
    for wins, chance in chances_of_wins(games, rate) {
      for other_wins, other_chance in other_chances {
        one = Sample { wins, games }
        other = Sample { wins: other_wins, games: other_games }
        if one.is_clearly_below(other) or other.is_clearly_below(one) {
          mistaken += chance * other_chance
        }
      }
    }

    expect mistaken <= 0.05
  }
}
