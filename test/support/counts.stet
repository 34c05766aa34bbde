// What an estimate has to count, worked out plainly from its games' outcomes.
import matchthree { Estimate, Outcome }

pub data Counts { games: Int, wins: Int, wins_by_moves: List<Size>, reshuffles: Int }

pub fn of_outcomes(outcomes: [Outcome]) -> Counts {
  wins = outcomes.filter(ended => ended.is_won).map(win => win.moves)
  Counts {
    games: outcomes.size,
    wins: wins.size,
    wins_by_moves: List.filled_by(
      (wins.max() else -1) + 1,
      moves => wins.count(took => took == moves),
    ),
    reshuffles: outcomes.sum(ended => ended.reshuffles),
  }
}

pub fn of_estimate(report: Estimate) -> Counts {
  Counts {
    games: report.games,
    wins: report.wins,
    wins_by_moves: report.wins_by_moves,
    reshuffles: report.reshuffles,
  }
}
