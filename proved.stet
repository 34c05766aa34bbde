// The laws that the package's two calls keep, for every level, seed and skill. Nothing here is
// built.
import ./matchthree { GameCount, Level, Skill, estimate, play }
import ./core/estimate as estimates
import ./core/rules { Rules }
import ./core/series { Series }
import ./core/solo { is_fair }

// `play` gives one outcome for each game, in order, and it's how that game ends if it's played
// alone.
pub proof fn games_end_as_they_do_alone(
  level: Level,
  count: Size,
  seed: Int,
  first: Size,
  skill: Skill,
) {
  claim if Rules.of(level, skill) returns rules {
    if play(level, count, seed, first, skill) returns outcomes {
      Series { seed, first, count }.has_outcomes(outcomes, rules)
    }
  }
}

// So two calls that both play a game agree on it, however they group it.
pub proof fn grouping_changes_no_game(level: Level, a: Series, b: Series, skill: Skill) {
  require a.seed == b.seed
  claim if play(level, a.count, a.seed, a.first, skill) returns of_a {
    if play(level, b.count, b.seed, b.first, skill) returns of_b {
      of_a.size == a.count and of_b.size == b.count and every i in 0..a.count {
        every j in 0..b.count {
          if a.first + i == b.first + j { of_a[i] == of_b[j] }
        }
      }
    }
  }

  if Rules.of(level, skill) returns rules {
    if play(level, a.count, a.seed, a.first, skill) returns of_a {
      if play(level, b.count, b.seed, b.first, skill) returns of_b {
        series.outcomes_agree(a, of_a, b, of_b, rules)
      }
    }
  }
}

pub proof fn games_end_fairly(level: Level, count: Size, seed: Int, first: Size, skill: Skill) {
  claim if Rules.of(level, skill) returns rules {
    if play(level, count, seed, first, skill) returns outcomes {
      every outcome in outcomes { is_fair(outcome, rules) }
    }
  }

  if Rules.of(level, skill) returns rules {
    if play(level, count, seed, first, skill) returns outcomes {
      series.outcomes_are_fair(Series { seed, first, count }, outcomes, rules)
    }
  }
}

pub proof fn an_estimate_counts_each_game_once(
  level: Level,
  games: GameCount,
  seed: Int,
  skill: Skill,
) {
  claim if estimate(level, games, seed, skill) returns report {
    report.games == games
      and report.skill == skill
      and if play(level, games, seed, 0, skill) returns outcomes { report.counts(outcomes) }
  }

  if Rules.of(level, skill) returns rules {
    if estimates.by_playing(level, rules, games, seed) returns report {
      if play(level, games, seed, 0, skill) returns outcomes {
        estimates.only_these_are_counted(
          report,
          Series { seed, first: 0, count: games },
          outcomes,
          rules,
        )
      }
    }
  }
}

pub proof fn no_win_passes_the_limit(level: Level, games: GameCount, seed: Int, skill: Skill) {
  claim if estimate(level, games, seed, skill) returns report {
    every moves, wins in report.wins_by_moves { wins == 0 or moves <= level.move_limit }
  }

  if Rules.of(level, skill) returns rules {
    if estimates.by_playing(level, rules, games, seed) returns report {
      estimates.wins_keep_the_limit(report, Series { seed, first: 0, count: games }, rules)
    }
  }
}
