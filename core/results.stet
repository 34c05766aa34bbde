// What's kept of a series of games, which end in no particular order.
import ./outcome { Outcome }
import ./tally { Tally }

pub type Results {
  pub readonly tally: Tally,
  // Each game's outcome, by its position in the series. It's empty unless they were asked for.
  pub readonly outcomes: List<Outcome>,
  // For proofs, each game's outcome whether or not it's kept. Until a game ends, that only has its
  // reshuffles.
  pub readonly all: ProofOnly<List<Outcome>>,
  pub readonly has_ended: ProofOnly<List<Bool>>,
}
  claim @has_ended.size == @all.size and (@outcomes.size == 0 or @outcomes == @all)
  claim @tally.games == @has_ended.count(has_ended => has_ended) and @tally.counts(@all)
  claim every i in 0..@all.size { @has_ended[i] or not @all[i].is_won }

pub fn Results.new(count: Size, keeps_outcomes: Bool) -> Results {
  claim result.is_new(count) and result.outcomes.size == if keeps_outcomes { count } else { 0 }

  Results {
    tally: Tally.new(),
    outcomes: List.filled(if keeps_outcomes { count } else { 0 }, Outcome {}),
    all: proof_only(range_list(0, count).map(_ => Outcome {})),
    has_ended: proof_only(range_list(0, count).map(_ => false)),
  }
}

pub inline fn Results.keeps_outcomes(self) -> Bool { not @outcomes.is_empty() }

// Here and in `record`, both positions are one number, the game's position in the series. A pool
// only tracks `position` if outcomes are kept, so proofs, which always need it, get their own copy.
internal fn Results.count_reshuffle(edit self, position: Size, proof_position: ProofOnly<Int>) {
  proved require @is_playing(proof_position), not @keeps_outcomes() or position == proof_position
  claim @keeps_others(old self, proof_position) and @tally.games == old @tally.games
  claim @is_playing(proof_position)
    and @reshuffles_of(proof_position) == (old self).reshuffles_of(proof_position) + 1

  @tally.count_reshuffle()
  if not @outcomes.is_empty() { @outcomes[position].reshuffles += 1 }

  spec so_far = @all[proof_position]
  spec reshuffled = Outcome { ..so_far, reshuffles: so_far.reshuffles + 1 }
  @all = proof_only(@all.with_item_at(proof_position, reshuffled))
}

// The outcome leaves out the game's reshuffles, which were counted as they came.
internal fn Results.record(
  edit self,
  outcome: Outcome,
  position: Size,
  proof_position: ProofOnly<Int>,
) {
  // No game is recorded twice.
  proved require @is_playing(proof_position), not @keeps_outcomes() or position == proof_position
  claim @keeps_others(old self, proof_position) and @tally.games == old @tally.games + 1
  claim not @is_playing(proof_position)
    and @all[proof_position]
      == Outcome { ..outcome, reshuffles: (old @all)[proof_position].reshuffles }

  @tally.record(outcome)
  if not @outcomes.is_empty() {
    @outcomes[position] = Outcome { ..outcome, reshuffles: @outcomes[position].reshuffles }
  }

  spec ended = Outcome { ..outcome, reshuffles: @all[proof_position].reshuffles }
  @all = proof_only(@all.with_item_at(proof_position, ended))
  @has_ended = proof_only(@has_ended.with_item_at(proof_position, true))
}

pub spec fn Results.is_playing(self, position: Int) -> Bool {
  0 <= position < @has_ended.size and not @has_ended[position]
}

pub spec fn Results.reshuffles_of(self, position: Int) -> Int {
  if 0 <= position < @all.size { @all[position].reshuffles } else { 0 }
}

pub spec fn Results.is_new(self, count: Int) -> Bool {
  @all.size == count
    and @tally.games == 0
    and every position in 0..count { @is_playing(position) and @reshuffles_of(position) == 0 }
}

// Says whether all that's known of the other games is as it was before.
pub spec fn Results.keeps_others(self, before: Results, position: Int) -> Bool {
  @all.size == before.all.size
    and @outcomes.size == before.outcomes.size
    and every other in 0..@all.size {
      other == position
        or (@all[other] == before.all[other] and @is_playing(other) == before.is_playing(other))
    }
}
