// The report on a level's games: what it holds, how it's made, and the law that it keeps.
part estimate/combining, estimate/printing, estimate/statistics, proofs/estimate

import ./batches { GameCount, History, is_of_first_games }
import ./confidence { Interval, Sample }
import ./level { Level }
import ./outcome { Outcome }
import ./rules { Rules, Skill }
import ./series { Series }
import ./tally { Tally }

pub type Estimate {
  pub readonly games: Size,
  pub readonly wins: Size,
  // Item m is the number of wins that took m moves. The list ends at the longest win.
  pub readonly wins_by_moves: List<Size>,
  // How many times, in all the games, a move left no legal move and the board was dealt again.
  pub readonly reshuffles: Size,
  // The skill that the games were played at.
  pub readonly skill: Skill,
  level: Level,
  // For each seed that was played, the tally of its first games.
  tallies: Map<Int, Tally>,
} where 1 <= games and wins <= games
  // The public counts are the total of those tallies.
  claim @wins == @wins_by_moves.sum()
    and Tally.of(@games, @reshuffles, @wins_by_moves).is_total_of(@tallies.values())

// Estimates are equal if they report the same, whichever levels and seeds they came from.
Estimate is Equal {
  fn equals(self, other: Self) -> Bool {
    @games == other.games
      and @wins == other.wins
      and @wins_by_moves == other.wins_by_moves
      and @reshuffles == other.reshuffles
      and @skill == other.skill
  }
}

// `rules` are those of `level`.
pub fn by_playing(level: Level, rules: Rules, games: GameCount, seed: Int) -> Estimate {
  claim counts_each_game_once(result, rules) and is_of_one_seed(result, seed, games)
  claim result.games == games and result.skill == rules.skill and result.level == level

  of_tallies(level, rules.skill, Map.of_pairs([(seed, batches.play(rules, games, seed))]))
}

fn of_tallies(level: Level, skill: Skill, take tallies: Map<Int, Tally>) -> Estimate {
  claim result.level == level and result.skill == skill and identical(result.tallies, tallies)

  var total = Tally.new()
  parts = tallies.values()
  for i, part in parts {
    invariant total.is_total_of(parts[..i])

    total.merge(part)
  }

  Estimate {
    games: total.games,
    wins: total.wins(),
    wins_by_moves: total.wins_by_moves,
    reshuffles: total.reshuffles,
    skill,
    level: copy level,
    tallies,
  }
}

// Returns the estimate's public counts as a Tally, in whose terms the claims are stated.
pub spec fn total_of(estimate: Estimate) -> Tally {
  Tally.of(estimate.games, estimate.reshuffles, estimate.wins_by_moves)
}

// Says whether the estimate counts these games, and no others.
pub spec fn Estimate.counts(self, outcomes: [Outcome]) -> Bool {
  @games == outcomes.size and total_of(self).counts(outcomes)
}

// Returns how many of a seed's first games the estimate was made from.
pub spec fn Estimate.games_of(self, seed: Int) -> Int { games_in(@tallies, seed) }

spec fn games_in(tallies: Map<Int, Tally>, seed: Int) -> Int { tallies.get(seed)?.games else 0 }

// Says whether the estimate was made from these first games of one seed, and from no others.
pub spec fn is_of_one_seed(estimate: Estimate, seed: Int, games: Int) -> Bool {
  every other: Int {
    estimate.games_of(other) == if other == seed { games } else { 0 }
  }
}

// This is the law of every estimate, whether it was played or combined. It says that the estimate
// counts each of the games that it was made from once, as the game ends if it's played alone.
pub spec fn counts_each_game_once(estimate: Estimate, rules: Rules) -> Bool {
  every seed, tally in estimate.tallies { is_of_first_games(tally, seed, rules) }
}
