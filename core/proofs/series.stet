// Why each of a series' games is played and recorded once, and ends as it would alone.
part of series

spec fn is_for<n>(rules: Rules) -> Bool { rules.color_count == n and has_room_for<n>(rules) }

spec fn Queue.dice(self, game: Int) -> Dice { dice_for(@series.seed, @series.first + game) }

spec fn Queue.game_in(self, place: Int) -> Int { @seated.get(place) else -1 }

spec fn Queue.solo_at<n>(
  self,
  place: Int,
  pool: Pool<n>,
  results: Results,
  rules: Rules,
) -> Solo<n> {
  Solo { entry: pool.entry(place, rules), reshuffles: results.reshuffles_of(@game_in(place)) }
}

// Says whether each game is in just one of three states. It's waiting, or it has a place and is at
// a point that it would reach alone, or it has been recorded as it would end alone.
spec fn Queue.accounts_for<n>(self, pool: Pool<n>, results: Results, rules: Rules) -> Bool {
  opaque

  @seated.size == pool.size
    and results.tally.games + pool.size == @started
    and @started <= @series.count
    and results.all.size == @series.count
    and (every game in @started..@series.count {
      results.is_playing(game) and results.reshuffles_of(game) == 0
    })
    and (every place in 0..pool.size { @is_seated(place, pool, results, rules) })
    and (every a in 0..pool.size {
      every b in 0..pool.size { a == b or @game_in(a) != @game_in(b) }
    })
    and every game in 0..@series.count {
      results.is_playing(game) or ends_as(rules, @dice(game), results.all[game])
    }
}

spec fn Queue.is_seated<n>(
  self,
  place: Int,
  pool: Pool<n>,
  results: Results,
  rules: Rules,
) -> Bool {
  game = @game_in(place)
  game < @started
    and results.is_playing(game)
    and (results.outcomes.size == 0 or pool.position_at(place) == game)
    and @solo_at(place, pool, results, rules).is_reached(rules, @dice(game))
}

// The pool is never empty while a game is waiting.
spec fn Queue.keeps_busy<n>(self, pool: Pool<n>) -> Bool {
  pool.size > 0 or @started == @series.count
}

spec fn Queue.is_between_rounds<n>(self, pool: Pool<n>, results: Results, rules: Rules) -> Bool {
  @accounts_for(pool, results, rules) and @keeps_busy(pool) and pool.is_unsettled_from(0)
}

spec fn Queue.has_started_next<n>(
  self,
  before: Queue,
  pool: Pool<n>,
  place: Int,
  rules: Rules,
) -> Bool {
  @series == before.series
    and @started == before.started + 1
    and @seated == seating(before.seated, place, before.started)
    and pool.entry(place, rules) == Solo<n>.new(rules, @dice(before.started)).entry
    and pool.position_at(place) == before.started
}

spec fn seating(seated: [Int], place: Int, game: Int) -> [Int] {
  if 0 <= place < seated.size { seated.with_item_at(place, game) } else { seated + [game] }
}

spec fn reordered(seated: [Int], sources: [Int]) -> [Int] {
  sources.map(source => seated.get(source) else -1)
}

// Returns the first of the places from item `i` on, or else the end of the pool.
spec fn start_of_rest(stalled: [u8], i: Int, size: Int) -> Int {
  if 0 <= i < stalled.size { stalled[i] } else { size }
}

proof fn stalled_places_rise<n>(pool: Pool<n>, stalled: [u8], i: Int) {
  require pool.has_settled_at(stalled, pool.size), 0 <= i <= stalled.size
  claim if i < stalled.size {
    stalled[i] < start_of_rest(stalled, i + 1, pool.size) <= pool.size
      and pool.game_at(stalled[i]).is_settled()
  }

  claim if i < stalled.size {
    every place in stalled[i] + 1..start_of_rest(stalled, i + 1, pool.size) {
      not pool.game_at(place).is_settled()
    }
  }

  claim every place in 0..start_of_rest(stalled, 0, pool.size) {
    not pool.game_at(place).is_settled()
  }
}

proof fn a_game_joins<n>(
  queue: Queue,
  pool: Pool<n>,
  later: Queue,
  next: Pool<n>,
  results: Results,
  rules: Rules,
) {
  require queue.accounts_for(pool, results, rules), queue.started < queue.series.count
  require next.size == pool.size + 1,
    next.keeps_others(pool, pool.size, rules),
    later.has_started_next(queue, next, pool.size, rules)
  claim later.accounts_for(next, results, rules)

  solo.a_game_starts<n>(rules, queue.dice(queue.started))
  prove every place in 0..next.size { later.is_seated(place, next, results, rules) }
}

proof fn games_fall<n>(
  queue: Queue,
  pool: Pool<n>,
  later: Queue,
  next: Pool<n>,
  sources: [Int],
  results: Results,
  rules: Rules,
) {
  require queue.accounts_for(pool, results, rules), pool.is_unsettled_from(0)
  require later.series == queue.series,
    later.started == queue.started,
    later.seated == reordered(queue.seated, sources)
  require next.size == pool.size, is_a_reordering(sources, pool.size)
  require every place in 0..pool.size {
    next.has_fallen_from(pool, sources[place], place, rules, results.outcomes.size != 0)
  }

  claim later.accounts_for(next, results, rules)

  unfold queue.accounts_for(pool, results, rules)
  prove every place in 0..next.size { later.is_seated(place, next, results, rules) } by {
    solo.a_game_falls(
      queue.solo_at(sources[place], pool, results, rules),
      rules,
      queue.dice(later.game_in(place)),
    )
  }
}

proof fn games_move<n>(queue: Queue, pool: Pool<n>, next: Pool<n>, results: Results, rules: Rules) {
  require queue.accounts_for(pool, results, rules), next.size == pool.size
  require every place in 0..pool.size {
    next.entry(place, rules) == pool.entry(place, rules).after_move(rules)
      and next.position_at(place) == pool.position_at(place)
  }

  claim queue.accounts_for(next, results, rules)
  claim every place in 0..next.size {
    if next.game_at(place).is_settled() { next.entry(place, rules).is_stalled(rules) }
  }

  prove every place in 0..next.size {
    queue.is_seated(place, next, results, rules)
      and if next.game_at(place).is_settled() { next.entry(place, rules).is_stalled(rules) }
  } by {
    solo.a_game_moves(
      queue.solo_at(place, pool, results, rules),
      rules,
      queue.dice(queue.game_in(place)),
    )
  }
}

proof fn a_game_is_dealt_again<n>(
  queue: Queue,
  pool: Pool<n>,
  results: Results,
  next: Pool<n>,
  more: Results,
  place: Int,
  rules: Rules,
) {
  spec before = queue.solo_at(place, pool, results, rules)

  require queue.accounts_for(pool, results, rules), 0 <= place < pool.size
  require before.entry.is_stalled(rules), not before.is_over(rules)
  require next.size == pool.size,
    next.keeps_others(pool, place, rules),
    next.position_at(place) == pool.position_at(place)
  require more.keeps_others(results, queue.game_in(place)),
    more.is_playing(queue.game_in(place)),
    more.tally.games == results.tally.games
  require queue.solo_at(place, next, more, rules) == before.dealt_again(rules)

  claim queue.accounts_for(next, more, rules)

  solo.a_game_is_dealt(before, rules, queue.dice(queue.game_in(place)))
  prove every other in 0..next.size { queue.is_seated(other, next, more, rules) }
}

spec fn Queue.has_recorded(
  self,
  place: Int,
  results: Results,
  before: Results,
  rules: Rules,
) -> Bool {
  game = @game_in(place)
  results.keeps_others(before, game)
    and results.tally.games == before.tally.games + 1
    and 0 <= game < results.all.size
    and ends_as(rules, @dice(game), results.all[game])
}

proof fn a_game_is_replaced<n>(
  queue: Queue,
  pool: Pool<n>,
  results: Results,
  later: Queue,
  next: Pool<n>,
  more: Results,
  place: Int,
  rules: Rules,
) {
  require queue.accounts_for(pool, results, rules),
    0 <= place < pool.size,
    queue.started < queue.series.count
  require queue.has_recorded(place, more, results, rules)
  require next.size == pool.size,
    next.keeps_others(pool, place, rules),
    later.has_started_next(queue, next, place, rules)
  claim later.accounts_for(next, more, rules)

  solo.a_game_starts<n>(rules, queue.dice(queue.started))
  prove every other in 0..next.size { later.is_seated(other, next, more, rules) }
}

proof fn a_game_leaves<n>(
  queue: Queue,
  pool: Pool<n>,
  results: Results,
  later: Queue,
  next: Pool<n>,
  more: Results,
  place: Int,
  rules: Rules,
) {
  require queue.accounts_for(pool, results, rules),
    0 <= place < pool.size,
    place < queue.seated.size
  require queue.has_recorded(place, more, results, rules)
  require later.series == queue.series,
    later.started == queue.started,
    later.seated == queue.seated.swap_removed(place)
  require next.size == pool.size - 1, next.keeps_others(pool, place, rules)
  require next.entry(place, rules) == pool.entry(next.size, rules),
    next.position_at(place) == pool.position_at(next.size)
  claim later.accounts_for(next, more, rules)

  prove every other in 0..next.size {
    later.game_in(other) == queue.game_in(if other == place { next.size } else { other })
  }

  prove every other in 0..next.size { later.is_seated(other, next, more, rules) }
}

proof fn every_game_has_ended<n>(queue: Queue, pool: Pool<n>, results: Results, rules: Rules) {
  require queue.is_between_rounds(pool, results, rules), pool.size == 0
  claim queue.series.has_results(results, rules)

  prove every game in 0..queue.series.count { results.has_ended[game] }
}

pub proof fn outcomes_join(a: Series, of_a: [Outcome], b: Series, of_b: [Outcome], rules: Rules) {
  require a.has_outcomes(of_a, rules), b.has_outcomes(of_b, rules)
  require b.seed == a.seed, b.first == a.first + a.count, a.count + b.count <= 1 << 56
  claim Series { ..a, count: a.count + b.count }.has_outcomes(of_a + of_b, rules)
}

pub proof fn outcomes_agree(a: Series, of_a: [Outcome], b: Series, of_b: [Outcome], rules: Rules) {
  require a.has_outcomes(of_a, rules), b.has_outcomes(of_b, rules), a.seed == b.seed
  claim of_a.size == a.count and of_b.size == b.count
  claim every i in 0..a.count {
    every j in 0..b.count {
      if a.first + i == b.first + j { of_a[i] == of_b[j] }
    }
  } by {
    solo.a_game_has_one_outcome(rules, dice_for(a.seed, a.first + i), of_a[i], of_b[j])
  }
}

pub proof fn outcomes_are_fair(series: Series, outcomes: [Outcome], rules: Rules) {
  require series.has_outcomes(outcomes, rules)
  claim every i in 0..outcomes.size { solo.is_fair(outcomes[i], rules) } by {
    solo.every_outcome_is_fair(rules, dice_for(series.seed, series.first + i), outcomes[i])
  }
}
