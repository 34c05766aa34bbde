// Makes estimates for tests, and works out plainly what they have to count.
import matchthree { Estimate, Level, Outcome, Skill }

pub type FewGames = Int where 0 <= it <= 20

// Estimates a level from 20,000 games of seed 1, as README.md does.
pub fn report_on(level: Level, skill: Skill = 0) -> Estimate {
  matchthree.estimate(level, 20_000, 1, skill)
}

pub data Counts { games: Int, wins: Int, wins_by_moves: List<Size>, reshuffles: Int }

pub fn expected_counts(outcomes: [Outcome]) -> Counts {
  wins = outcomes.filter(ended => ended.is_won).map(win => win.moves)
  Counts {
    games: outcomes.size,
    wins: wins.size,
    wins_by_moves: List.filled_by(
      (wins.max() else -1) + 1,
      moves => wins.count(took => took == moves),
    ),
    reshuffles: outcomes.sum(ended => ended.reshuffles),
  }
}

pub fn counts_of(report: Estimate) -> Counts {
  Counts {
    games: report.games,
    wins: report.wins,
    wins_by_moves: report.wins_by_moves,
    reshuffles: report.reshuffles,
  }
}
