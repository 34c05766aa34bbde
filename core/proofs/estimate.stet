// Why an estimate's counts follow from the games that it was made from.
part of estimate

proof fn one_seed_is_the_total(report: Estimate, seed: Int, games: GameCount, rules: Rules) {
  require counts_each_game_once(report, rules), is_of_one_seed(report, seed, games)
  claim report.games == games and is_of_first_games(total_of(report), seed, rules)

  one_seed_has_one_tally(report, seed, games, rules)
  one_key_has_one_value(report.tallies, seed)
  one_part_is_the_total(total_of(report), report.tallies.values())
  agreeing_tallies_count_alike(total_of(report), report.tallies[seed], seed, rules)
}

proof fn agreeing_tallies_count_alike(a: Tally, b: Tally, seed: Int, rules: Rules) {
  require a.agrees_with(b), is_of_first_games(b, seed, rules)
  claim a.games == b.games and is_of_first_games(a, seed, rules)
}

proof fn one_seed_has_one_tally(report: Estimate, seed: Int, games: GameCount, rules: Rules) {
  require counts_each_game_once(report, rules), is_of_one_seed(report, seed, games)
  claim report.tallies.has(seed) and report.tallies[seed].games == games
  claim every other, _ in report.tallies { other == seed }

  prove every other, _ in report.tallies { report.games_of(other) >= 1 }
}

proof fn one_key_has_one_value(tallies: Map<Int, Tally>, seed: Int) {
  require tallies.has(seed), every other, _ in tallies { other == seed }
  claim tallies.values().size == 1 and tallies.values()[0] == tallies[seed]
}

proof fn one_part_is_the_total(total: Tally, parts: [Tally]) {
  require total.is_total_of(parts), parts.size == 1
  claim total.agrees_with(parts[0])
}

pub proof fn only_these_are_counted(
  report: Estimate,
  seed: Int,
  games: GameCount,
  outcomes: [Outcome],
  rules: Rules,
) {
  spec played = Series { seed, first: 0, count: games }

  require counts_each_game_once(report, rules), is_of_one_seed(report, seed, games)
  require played.has_outcomes(outcomes, rules)

  claim report.counts(outcomes)

  one_seed_is_the_total(report, seed, games, rules)
  prove every history: History {
    if played.has_outcomes(history.outcomes, rules) { history.outcomes == outcomes }
  } by {
    series.outcomes_agree(played, history.outcomes, played, outcomes, rules)
  }
}

pub proof fn wins_keep_the_limit(report: Estimate, seed: Int, games: GameCount, rules: Rules) {
  require counts_each_game_once(report, rules), is_of_one_seed(report, seed, games)
  claim report.games == games
  claim every moves, wins in report.wins_by_moves { wins == 0 or moves <= rules.move_limit }

  one_seed_is_the_total(report, seed, games, rules)
  played = Series { seed, first: 0, count: games }
  prove every history: History {
    if played.has_outcomes(history.outcomes, rules) {
      every outcome in history.outcomes { outcome.moves <= rules.move_limit }
    }
  } by {
    series.outcomes_are_fair(played, history.outcomes, rules)
  }
}

// Two estimates of the same games report the same, in whatever order they hold their seeds.
pub proof fn the_games_decide_the_counts(a: Estimate, b: Estimate, rules: Rules) {
  require counts_each_game_once(a, rules), counts_each_game_once(b, rules)
  require every seed: Int { a.games_of(seed) == b.games_of(seed) }
  claim total_of(a).agrees_with(total_of(b))

  counts_no_more(a, b, rules)
  counts_no_more(b, a, rules)
}

proof fn counts_no_more(a: Estimate, b: Estimate, rules: Rules) {
  require counts_each_game_once(a, rules), counts_each_game_once(b, rules)
  require every seed: Int { a.games_of(seed) == b.games_of(seed) }
  claim a.games <= b.games and a.wins <= b.wins and a.reshuffles <= b.reshuffles
  claim every moves: Size { total_of(a).wins_in(moves) <= total_of(b).wins_in(moves) } by {
    sums_no_more(a.tallies, b.tallies, tally => tally.wins_in(moves))
  }

  prove every seed, tally in a.tallies {
    b.tallies.has(seed) and tally.agrees_with(b.tallies[seed])
  } by {
    first_games_agree(tally, b.tallies[seed], seed, rules)
  }

  sums_no_more(a.tallies, b.tallies, tally => tally.games)
  sums_no_more(a.tallies, b.tallies, tally => tally.wins_by_moves.sum())
  sums_no_more(a.tallies, b.tallies, tally => tally.reshuffles)
}

proof fn first_games_agree(a: Tally, b: Tally, seed: Int, rules: Rules) {
  require is_of_first_games(a, seed, rules), is_of_first_games(b, seed, rules), a.games == b.games
  claim a.agrees_with(b)

  games = Series { seed, first: 0, count: a.games }
  prove every x: History {
    every y: History {
      if games.has_outcomes(x.outcomes, rules) and games.has_outcomes(y.outcomes, rules) {
        x.outcomes == y.outcomes
      }
    }
  } by {
    series.outcomes_agree(games, x.outcomes, games, y.outcomes, rules)
  }
}

proof fn sums_no_more(a: Map<Int, Tally>, b: Map<Int, Tally>, count: fn(Tally) -> Int) {
  require every seed, tally in a { b.has(seed) and count(tally) == count(b[seed]) }
  require every _, tally in b { count(tally) >= 0 }
  claim a.values().sum(count) <= b.values().sum(count)

  entries_sum_no_more(a.entry_list(), b.entry_list(), count)
}

// Each of `a`'s entries is matched with a different one of `b`'s.
proof fn entries_sum_no_more(
  a: [MapEntry<Int, Tally>],
  b: [MapEntry<Int, Tally>],
  count: fn(Tally) -> Int,
) {
  require a.all_distinct(entry => entry.key), every y in b { count(y.value) >= 0 }
  require every x in a {
    any y in b { y.key == x.key and count(y.value) == count(x.value) }
  }

  claim a.sum(entry => count(entry.value)) <= b.sum(entry => count(entry.value))
  decreases a.size

  if a.last() is some(x) {
    if b.find_where(y => y.key == x.key and count(y.value) == count(x.value)) is some(at) {
      entries_sum_no_more(a[..a.size - 1], b[..at] + b[at + 1..], count)
    }
  }
}
