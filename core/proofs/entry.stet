part of entry

proof fn a_try_marks_its_runs<n>(game: Game<n>, swap: Swap, rules: Rules) {
  require game.board.is_at_rest(rules.shape), game.board.layout().is_legal(swap)

  spec tried = game.swapped(swap.pair(), rules)
  claim tried.board.layout() == game.board.layout().swapped(swap)
  claim tried.board.layout().has_runs_at(tried.unsettled)
}

proof fn gains_are_scored<n>(game: Game<n>, kind: TargetKind, wanted: u64) {
  require game.board.layout().has_runs_at(game.unsettled), not game.is_dealing()
  claim gain(kind, wanted, game) == taken(kind, wanted, still_wanted(kind, wanted, game))

  layout.runs_are_gems(game.board.layout(), game.unsettled)
  prove game.scored() == game.unsettled
}
