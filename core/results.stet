// What's kept of a series of games, which end in no particular order.
import ./outcome { Outcome }
import ./tally { Tally }

pub type Results {
  pub readonly tally: Tally,
  // Each game's outcome, by its position in the series. It's empty unless they were asked for.
  pub readonly outcomes: List<Outcome>,
  // For proofs, each game's outcome whether or not it's kept. Until a game ends, that only has its
  // reshuffles.
  pub readonly all: ProofOnly<List<Outcome>>,
  pub readonly has_ended: ProofOnly<List<Bool>>,
}
  claim @has_ended.size == @all.size and (@outcomes.size == 0 or @outcomes == @all)
  claim @tally.games == @has_ended.count(has_ended => has_ended) and @tally.counts(@all)
  claim every i in 0..@all.size { @has_ended[i] or not @all[i].is_won }

pub fn Results.new(count: Size, keeps_outcomes: Bool) -> Results {
  claim result.is_new(count) and result.outcomes.size == if keeps_outcomes { count } else { 0 }

  Results {
    tally: Tally.new(),
    outcomes: List.filled(if keeps_outcomes { count } else { 0 }, Outcome {}),
    all: proof_only(range_list(0, count).map(_ => Outcome {})),
    has_ended: proof_only(range_list(0, count).map(_ => false)),
  }
}

pub inline fn Results.keeps_outcomes(self) -> Bool { not @outcomes.is_empty() }

// `game` is the game's position in the series. So is `position`, but only if outcomes are kept.
internal fn Results.count_reshuffle(edit self, position: Size, game: ProofOnly<Int>) {
  proved require @is_playing(game), not @keeps_outcomes() or position == game
  claim @keeps_others(old self, game) and @tally.games == old @tally.games
  claim @is_playing(game) and @reshuffles_of(game) == (old self).reshuffles_of(game) + 1

  @tally.count_reshuffle()
  if not @outcomes.is_empty() { @outcomes[position].reshuffles += 1 }
  @all = proof_only(
    @all.with_item_at(game, Outcome { ..@all[game], reshuffles: @all[game].reshuffles + 1 })
  )
}

// The outcome leaves out the game's reshuffles, which were counted as they came.
internal fn Results.record(edit self, outcome: Outcome, position: Size, game: ProofOnly<Int>) {
  // No game is recorded twice.
  proved require @is_playing(game), not @keeps_outcomes() or position == game
  claim @keeps_others(old self, game) and @tally.games == old @tally.games + 1
  claim not @is_playing(game)
    and @all[game] == Outcome { ..outcome, reshuffles: (old @all)[game].reshuffles }

  @tally.record(outcome)
  if not @outcomes.is_empty() {
    @outcomes[position] = Outcome { ..outcome, reshuffles: @outcomes[position].reshuffles }
  }

  @all =
    proof_only(@all.with_item_at(game, Outcome { ..outcome, reshuffles: @all[game].reshuffles }))
  @has_ended = proof_only(@has_ended.with_item_at(game, true))
}

pub spec fn Results.is_playing(self, game: Int) -> Bool {
  0 <= game < @has_ended.size and not @has_ended[game]
}

pub spec fn Results.reshuffles_of(self, game: Int) -> Int {
  if 0 <= game < @all.size { @all[game].reshuffles } else { 0 }
}

pub spec fn Results.is_new(self, count: Int) -> Bool {
  @all.size == count
    and @tally.games == 0
    and every game in 0..count { @is_playing(game) and @reshuffles_of(game) == 0 }
}

// Says whether all that's known of the other games is as it was before.
pub spec fn Results.keeps_others(self, before: Results, game: Int) -> Bool {
  @all.size == before.all.size
    and @outcomes.size == before.outcomes.size
    and every other in 0..@all.size {
      other == game
        or (@all[other] == before.all[other] and @is_playing(other) == before.is_playing(other))
    }
}
