// Plays a series of games through a pool. When one ends, the next takes its place.
part proofs/series

import ./colors { each_color }
import ./dice { Dice }
import ./outcome { Outcome }
import ./pool { Place, Pool, Turn, capacity, has_room_for, is_a_reordering }
import ./results { Results }
import ./rules { Rules }
import ./solo { Solo, dice_for, ends_as }

// `count` of a seed's games, from number `first` on.
pub data Series { seed: Int, first: Size, count: Size }

// A tally needn't know which game is which, so not keeping outcomes saves sorting a word in every
// step.
pub fn Series.play(self, rules: Rules, keeps_outcomes: Bool) -> Results {
  claim @has_results(result, rules)
  claim if keeps_outcomes { result.outcomes == result.all }

  // Each number of colors gets its own code, in which the loops over them are unrolled.
  var results = Results.new(@count, keeps_outcomes)
  match rules.color_count {
    3 => @play_with<3>(rules, edit results)
    4 => @play_with<4>(rules, edit results)
    5 => @play_with<5>(rules, edit results)
    6 => @play_with<6>(rules, edit results)
    7 => @play_with<7>(rules, edit results)
    else => @play_with<8>(rules, edit results)
  }

  results
}

// Says whether these are the outcomes of the series' games, in order, if each is played alone.
pub spec fn Series.has_outcomes(self, outcomes: [Outcome], rules: Rules) -> Bool {
  opaque

  outcomes.size == @count
    and every i in 0..@count { ends_as(rules, dice_for(@seed, @first + i), outcomes[i]) }
}

pub spec fn Series.has_results(self, results: Results, rules: Rules) -> Bool {
  @has_outcomes(results.all, rules) and results.tally.games == @count
}

// This has no vector loop of its own, but `simd` aligns the pools to whole vectors.
simd fn Series.play_with<n>(self, rules: Rules, edit results: Results) {
  require 1 <= rules.targets.size <= n + 2
  proved require rules.color_count == n, results.is_new(@count)
  claim @has_results(results, rules)
  claim results.outcomes.size == old results.outcomes.size

  var pool = Pool<n>.new(), spare = Pool<n>.new(), turn = Turn.new(), queue = Queue { series: self }
  for i in 0..min(@count, capacity) {
    invariant queue.series == self and queue.started == i and pool.size == i
    invariant queue.accounts_for(pool, results, rules) and pool.is_unsettled_from(0)

    spec (earlier, smaller) = (queue, pool)
    place = pool.grow()
    queue.start_next(edit pool, place, rules)
    proof a_game_joins(earlier, smaller, queue, pool, results, rules)
  }

  while pool.size > 0 {
    // Every game is waiting, in the pool or recorded, and none in the pool has settled.
    invariant queue.series == self and queue.is_between_rounds(pool, results, rules)

    queue.play_round(pool, edit spare, edit turn, edit results, rules)
    if spare.size == 0 {
      proof every_game_has_ended(queue, spare, results, rules)
      return
    }

    queue.play_round(spare, edit pool, edit turn, edit results, rules)
  }

  // With none waiting and none in the pool, they've all been recorded.
  proof every_game_has_ended(queue, pool, results, rules)
}

// The games that are waiting for a place. For proofs, `seated` has the position in the series of
// the game in each of the pool's places.
type Queue { series: Series, started: Size = 0, seated: ProofOnly<List<Int>> = proof_only([]) }

// Takes a step of each game's cascade, and then a move if it can. The games end up in `next`.
inline fn Queue.play_round<n>(
  edit self,
  pool: Pool<n>,
  edit next: Pool<n>,
  edit turn: Turn,
  edit results: Results,
  rules: Rules,
) {
  proved require is_for<n>(rules), @is_between_rounds(pool, results, rules)
  claim @series == old @series and @is_between_rounds(next, results, rules)
  claim results.outcomes.size == old results.outcomes.size

  sources = pool.cascade_into(edit next, rules, results.keeps_outcomes())
  @seated = proof_only(reordered(@seated, sources))
  proof games_fall(old self, pool, self, next, sources, results, rules)

  spec fallen = next
  next.make_moves(rules, edit turn)
  proof games_move(self, fallen, next, results, rules)

  // Removing a game moves the last one, which has been attended to by then.
  spec moved = next
  stalled = turn.stalled_places()
  proof stalled_places_rise(moved, stalled, stalled.size)
  for i in reverse 0..stalled.size {
    spec end = start_of_rest(stalled, i, moved.size)

    invariant @accounts_for(next, results, rules) and @keeps_busy(next)
    invariant next.agrees_below(moved, end, rules) and next.is_unsettled_from(end)

    proof stalled_places_rise(moved, stalled, i)
    @attend_to(Int(stalled[i]), edit next, edit results, rules)
  }
}

// Ends a game that didn't move if it's over, and otherwise deals it again, since it has no legal
// move.
inline fn Queue.attend_to<n>(
  edit self,
  place: Place,
  edit pool: Pool<n>,
  edit results: Results,
  rules: Rules,
) {
  proved require is_for<n>(rules), @accounts_for(pool, results, rules), @keeps_busy(pool)
  proved require place < pool.size,
    pool.entry(place, rules).is_stalled(rules),
    pool.is_unsettled_from(place + 1)
  claim @series == old @series and results.outcomes.size == old results.outcomes.size
  claim @accounts_for(pool, results, rules) and @keeps_busy(pool)
  claim pool.agrees_below(old pool, place, rules) and pool.is_unsettled_from(place)

  is_won = pool.has_met_goals(place, rules)
  var game = pool.game(place)
  if not game.is_over(rules, is_won) {
    if not game.is_dealing() {
      results.count_reshuffle(pool.position(place), proof_only(@seated[place]))
    }

    game.deal_again(rules)
    pool.put(place, game)
    proof a_game_is_dealt_again(self, old pool, old results, pool, results, place, rules)
    return
  }

  var outcome = Outcome { is_won, moves: Int(game.moves()) }
  each_color<n>(color => { outcome.gems[color] = game.board.gems[color] })
  results.record(outcome, pool.position(place), proof_only(@seated[place]))
  proof solo.a_game_ends(
    @solo_at(place, pool, old results, rules),
    rules,
    @dice(@seated[place]),
    results.all[@seated[place]],
  )
  if @started < @series.count {
    @start_next(edit pool, place, rules)
    proof a_game_is_replaced(old self, old pool, old results, self, pool, results, place, rules)
  } else {
    pool.remove(place, rules)
    @seated = proof_only(@seated.swap_removed(place))
    proof a_game_leaves(old self, old pool, old results, self, pool, results, place, rules)
  }
}

inline fn Queue.start_next<n>(edit self, edit pool: Pool<n>, place: Place, rules: Rules) {
  proved require has_room_for<n>(rules)
  claim @has_started_next(old self, pool, place, rules)
  claim pool.size == old pool.size and pool.keeps_others(old pool, place, rules)

  pool.start(place, rules, Dice.new(@series.seed, @series.first + @started), @started)
  @seated = proof_only(seating(@seated, place, @started))
  @started += 1
}
