// Estimates how hard a match-three level is, by playing random games.

pub module

import ./core/batches
import ./core/confidence
import ./core/estimate as estimates
import ./core/level as levels
import ./core/outcome
import ./core/rules { Rules }
import ./core/series { Series }

pub type Color = levels.Color
pub type CombineError = estimates.CombineError
pub type Comparison = estimates.Comparison
pub type Estimate = estimates.Estimate
pub type GameCount = batches.GameCount
pub type Goal = levels.Goal
pub type Interval = confidence.Interval
pub type Level = levels.Level
pub type LevelError = levels.LevelError
pub type Outcome = outcome.Outcome
pub type Skill = rules.Skill

// Plays a seed's first games on all cores, and reports how often and how quickly they were won. The
// answer is the same on every machine.
//
// `skill` is the chance in 100 that a move is aimed at the goals, and not picked from all the legal
// swaps.
pub fn estimate(level: Level, games: GameCount, seed: Int, skill: Skill = 0) -> Estimate
    fails LevelError {
  estimates.by_playing(level, Rules.of(level, skill), games, seed)
}

// Plays `count` of a seed's games, from number `first` on, and returns how each ended. A game's
// outcome depends only on the level, the skill, the seed and its number.
pub fn play(
  level: Level,
  count: Size,
  seed: Int,
  first: Size = 0,
  skill: Skill = 0,
) -> List<Outcome> fails LevelError {
  Series { seed, first, count }.play(Rules.of(level, skill), keeps_outcomes: true).outcomes
}
