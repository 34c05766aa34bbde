// Counts how games ended, in memory that doesn't grow with their number.
import ./outcome { Outcome }

pub type Tally {
  pub readonly games: Size = 0,
  pub readonly reshuffles: Size = 0,
  // Item m is the number of wins that took m moves. The list ends at the longest win.
  pub readonly wins_by_moves: List<Size> = [],
}
  claim @wins_by_moves.sum() <= @games

pub fn Tally.new() -> Tally { Tally {} }

pub fn Tally.wins(self) -> Int { @wins_by_moves.sum() }

pub fn Tally.record(edit self, outcome: Outcome) {
  claim @games == old @games + 1
  claim @wins_by_moves.sum() == (old @wins_by_moves).sum() + Int(outcome.is_won)
  claim every moves: Size {
    @wins_in(moves) == (old self).wins_in(moves) + Int(outcome.is_won_in(moves))
  }

  claim @reshuffles == old @reshuffles

  @games += 1
  if outcome.is_won { add_wins(edit @wins_by_moves, outcome.moves, 1) }
}

pub fn Tally.count_reshuffle(edit self) { @reshuffles += 1 }

pub fn Tally.merge(edit self, other: Tally) {
  claim @is_sum_of(old self, other)

  @games += other.games
  @reshuffles += other.reshuffles
  for moves, wins in other.wins_by_moves {
    // The wins in fewer moves than this have been added.
    invariant @wins_by_moves.sum()
      == (old @wins_by_moves).sum() + other.wins_by_moves[..moves].sum()

    add_wins(edit @wins_by_moves, moves, wins)
  }
}

fn add_wins(edit wins_by_moves: List<Size>, moves: Size, wins: Size) {
  claim wins_by_moves.sum() == (old wins_by_moves).sum() + wins
  claim every length: Size {
    item(wins_by_moves, length)
      == item(old wins_by_moves, length) + if length == moves { wins } else { 0 }
  }

  // Growing from nothing would pass through many sizes of block, and each size keeps some memory on
  // each core. This is room enough for most levels.
  if wins_by_moves.is_empty() { wins_by_moves.reserve(64) }
  if moves >= wins_by_moves.size { wins_by_moves.grow_to(moves + 1, 0) }
  wins_by_moves[moves] += wins
}

pub spec fn Tally.of(games: Size, reshuffles: Size, wins_by_moves: List<Size>) -> Tally {
  require wins_by_moves.sum() <= games

  Tally { games, reshuffles, wins_by_moves }
}

// Returns the number of wins that took this many moves.
pub spec fn Tally.wins_in(self, moves: Int) -> Int { item(@wins_by_moves, moves) }

spec fn item(counts: [Size], at: Int) -> Int { counts.get(at) else 0 }

pub spec fn Tally.agrees_with(self, other: Tally) -> Bool {
  @games == other.games
    and @reshuffles == other.reshuffles
    and @wins_by_moves.sum() == other.wins_by_moves.sum()
    and every moves: Size { @wins_in(moves) == other.wins_in(moves) }
}

pub spec fn Tally.is_sum_of(self, a: Tally, b: Tally) -> Bool {
  @games == a.games + b.games
    and @reshuffles == a.reshuffles + b.reshuffles
    and @wins_by_moves.sum() == a.wins_by_moves.sum() + b.wins_by_moves.sum()
    and every moves: Size { @wins_in(moves) == a.wins_in(moves) + b.wins_in(moves) }
}

pub spec fn Tally.is_total_of(self, parts: [Tally]) -> Bool {
  @games == parts.sum(part => part.games)
    and @reshuffles == parts.sum(part => part.reshuffles)
    and @wins_by_moves.sum() == parts.sum(part => part.wins_by_moves.sum())
    and every moves: Size { @wins_in(moves) == parts.sum(part => part.wins_in(moves)) }
}

// Says whether the tally has the wins and the reshuffles of these games, and no others.
pub spec fn Tally.counts(self, outcomes: [Outcome]) -> Bool {
  opaque

  @wins_by_moves.sum() == outcomes.count(outcome => outcome.is_won)
    and @reshuffles == outcomes.sum(outcome => outcome.reshuffles)
    and every moves: Size {
      @wins_in(moves) == outcomes.count(outcome => outcome.is_won_in(moves))
    }
}

pub proof fn counts_add_up(a: Tally, of_a: [Outcome], b: Tally, of_b: [Outcome], merged: Tally) {
  require a.counts(of_a), b.counts(of_b), merged.is_sum_of(a, b)
  claim merged.counts(of_a + of_b)
}
