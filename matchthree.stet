// Estimates how hard a match-three level is, by playing random games.

pub module

import ./core/lanes
import ./core/level as levels
import ./core/outcome
import ./core/rules { Rules }

pub type Color = levels.Color
pub type Goal = levels.Goal
pub type Level = levels.Level
pub type LevelError = levels.LevelError
pub type Outcome = outcome.Outcome

// Plays `count` of a seed's games, from number `first` on, and returns how each ended. A game's
// outcome depends only on the level, the seed and its number.
pub fn play(level: Level, count: Size, seed: Int, first: Size = 0) -> List<Outcome>
    fails LevelError {
  var outcomes = List.filled(count, Outcome {})
  lanes.play(Rules.of(level), seed, first, edit outcomes)
  outcomes
}
