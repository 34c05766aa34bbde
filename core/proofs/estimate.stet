part of estimate

pub proof fn only_these_are_counted(
  report: Estimate,
  games: Series,
  outcomes: [Outcome],
  rules: Rules,
) {
  require is_estimate_of(report, games, rules), games.has_outcomes(outcomes, rules)
  claim report.counts(outcomes)

  prove every history: History {
    if games.has_outcomes(history.outcomes, rules) { history.outcomes == outcomes }
  } by {
    series.outcomes_agree(games, history.outcomes, games, outcomes, rules)
  }
}

pub proof fn wins_keep_the_limit(report: Estimate, games: Series, rules: Rules) {
  require is_estimate_of(report, games, rules)
  claim report.games == games.count
  claim every moves, wins in report.wins_by_moves { wins == 0 or moves <= rules.move_limit }

  prove every history: History {
    if games.has_outcomes(history.outcomes, rules) {
      every outcome in history.outcomes { outcome.moves <= rules.move_limit }
    }
  } by {
    series.outcomes_are_fair(games, history.outcomes, rules)
  }
}
