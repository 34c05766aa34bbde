// The laws that the package's calls keep, for every level, seed and skill. Nothing here is built.
import ./matchthree { Estimate, GameCount, Level, Skill, estimate, play }
import ./core/dice
import ./core/estimate as estimates { counts_each_game_once, total_of }
import ./core/rules { Rules }
import ./core/series { Series }
import ./core/solo { dice_for, is_fair }

// `play` gives one outcome for each game, in order, and it's how that game ends if it's played
// alone.
pub proof fn games_end_as_they_do_alone(
  level: Level,
  count: Size,
  seed: Int,
  first: Size,
  skill: Skill,
) {
  claim if Rules.of(level, skill) returns rules {
    if play(level, count, seed, first, skill) returns outcomes {
      Series { seed, first, count }.has_outcomes(outcomes, rules)
    }
  }
}

// So two calls that both play a game agree on it, however they group it.
pub proof fn grouping_changes_no_game(level: Level, a: Series, b: Series, skill: Skill) {
  require a.seed == b.seed
  claim if play(level, a.count, a.seed, a.first, skill) returns of_a {
    if play(level, b.count, b.seed, b.first, skill) returns of_b {
      of_a.size == a.count and of_b.size == b.count and every i in 0..a.count {
        every j in 0..b.count {
          if a.first + i == b.first + j { of_a[i] == of_b[j] }
        }
      }
    }
  }

  if Rules.of(level, skill) returns rules {
    if play(level, a.count, a.seed, a.first, skill) returns of_a {
      if play(level, b.count, b.seed, b.first, skill) returns of_b {
        series.outcomes_agree(a, of_a, b, of_b, rules)
      }
    }
  }
}

// The laws below tell games apart by their seed and number. That's sound, since no two start with
// the same dice. If both seeds are short, that only covers their first `dice.unshared_games`.
pub proof fn no_game_is_shared(a: Series, b: Series) {
  spec (a_end, b_end) = (a.first + a.count, b.first + b.count)

  require dice.are_kept_apart(a.seed, b.seed, max(a_end, b_end))

  claim every i in a.first..a_end {
    every j in b.first..b_end {
      if dice_for(a.seed, i) == dice_for(b.seed, j) { a.seed == b.seed and i == j }
    }
  } by {
    dice.no_two_start_alike(a.seed, i, b.seed, j)
  }
}

pub proof fn games_end_fairly(level: Level, count: Size, seed: Int, first: Size, skill: Skill) {
  claim if Rules.of(level, skill) returns rules {
    if play(level, count, seed, first, skill) returns outcomes {
      every outcome in outcomes { is_fair(outcome, rules) }
    }
  }

  if Rules.of(level, skill) returns rules {
    if play(level, count, seed, first, skill) returns outcomes {
      series.outcomes_are_fair(Series { seed, first, count }, outcomes, rules)
    }
  }
}

pub proof fn an_estimate_counts_each_game_once(
  level: Level,
  games: GameCount,
  seed: Int,
  skill: Skill,
) {
  claim if estimate(level, games, seed, skill) returns report {
    report.games == games
      and report.skill == skill
      and if play(level, games, seed, 0, skill) returns outcomes { report.counts(outcomes) }
  }

  if Rules.of(level, skill) returns rules {
    if estimates.by_playing(level, rules, games, seed) returns report {
      if play(level, games, seed, 0, skill) returns outcomes {
        estimates.only_these_are_counted(report, seed, games, outcomes, rules)
      }
    }
  }
}

pub proof fn no_win_passes_the_limit(level: Level, games: GameCount, seed: Int, skill: Skill) {
  claim if estimate(level, games, seed, skill) returns report {
    every moves, wins in report.wins_by_moves { wins == 0 or moves <= level.move_limit }
  }

  if Rules.of(level, skill) returns rules {
    if estimates.by_playing(level, rules, games, seed) returns report {
      estimates.wins_keep_the_limit(report, seed, games, rules)
    }
  }
}

pub proof fn an_estimate_has_the_games_of_its_seed(
  level: Level,
  games: GameCount,
  seed: Int,
  skill: Skill,
) {
  claim if Rules.of(level, skill) returns rules {
    if estimate(level, games, seed, skill) returns report {
      counts_each_game_once(report, rules) and every other: Int {
        report.games_of(other) == if other == seed { games } else { 0 }
      }
    }
  }
}

// By the law above, this holds of estimates that were played, and so of any that are combined from
// them. No game is lost, and none counts twice, which would shrink the margin of error.
pub proof fn combining_counts_each_game_once(a: Estimate, b: Estimate, rules: Rules) {
  require counts_each_game_once(a, rules), counts_each_game_once(b, rules)
  claim if a.combined_with(b) returns both {
    counts_each_game_once(both, rules) and every seed: Int {
      both.games_of(seed) == max(a.games_of(seed), b.games_of(seed))
    }
  }
}

pub proof fn just_the_same_level_and_skill_combine(
  a: Level,
  b: Level,
  games: (GameCount, GameCount),
  seeds: (Int, Int),
  skills: (Skill, Skill),
) {
  claim if estimate(a, games.0, seeds.0, skills.0) returns of_a {
    if estimate(b, games.1, seeds.1, skills.1) returns of_b {
      (if of_a.combined_with(of_b) returns _ { a == b and skills.0 == skills.1 })
        and (if of_a.combined_with(of_b) fails :levels_differ { a != b })
        and (if of_a.combined_with(of_b) fails :skills_differ { a == b and skills.0 != skills.1 })
    }
  }
}

pub proof fn the_order_of_combining_changes_no_count(a: Estimate, b: Estimate, rules: Rules) {
  require counts_each_game_once(a, rules), counts_each_game_once(b, rules)
  claim if a.combined_with(b) returns ab {
    if b.combined_with(a) returns ba {
      ab.skill == ba.skill and ab.wins == ba.wins and total_of(ab).agrees_with(total_of(ba))
    }
  }

  if a.combined_with(b) returns ab {
    if b.combined_with(a) returns ba { estimates.the_games_decide_the_counts(ab, ba, rules) }
  }
}
