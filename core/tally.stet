// Counts how games ended, in memory that doesn't grow with their number.
import ./outcome { Outcome }

pub type Tally {
  pub readonly games: Size = 0,
  pub readonly reshuffles: Size = 0,
  // Item m is the number of wins that took m moves. The list ends at the longest win.
  pub readonly wins_by_moves: List<Size> = [],
}
  claim @wins_by_moves.sum() <= @games

pub fn Tally.new() -> Tally { Tally {} }

pub fn Tally.wins(self) -> Int { @wins_by_moves.sum() }

pub fn Tally.record(edit self, outcome: Outcome) {
  claim @games == old @games + 1
  claim @wins_by_moves.sum() == (old @wins_by_moves).sum() + Int(outcome.is_won)

  @games += 1
  if outcome.is_won { add_wins(edit @wins_by_moves, outcome.moves, 1) }
}

pub fn Tally.count_reshuffle(edit self) { @reshuffles += 1 }

pub fn Tally.merge(edit self, other: Tally) {
  claim @games == old @games + other.games
  claim @wins_by_moves.sum() == (old @wins_by_moves).sum() + other.wins_by_moves.sum()

  @games += other.games
  @reshuffles += other.reshuffles
  for moves, wins in other.wins_by_moves { add_wins(edit @wins_by_moves, moves, wins) }
}

fn add_wins(edit wins_by_moves: List<Size>, moves: Size, wins: Size) {
  // Growing from nothing would pass through many sizes of block, and each size keeps some memory on
  // each core. This is room enough for most levels.
  if wins_by_moves.is_empty() { wins_by_moves.reserve(64) }
  if moves >= wins_by_moves.size { wins_by_moves.grow_to(moves + 1, 0) }
  wins_by_moves[moves] += wins
}
