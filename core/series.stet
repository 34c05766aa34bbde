// Plays a series of games through a pool. When one ends, the next takes its place.
import ./colors { each_color }
import ./dice { Dice }
import ./outcome { Outcome }
import ./pool { Place, Pool, Turn, capacity, has_room_for }
import ./rules { Rules }
import ./tally { Tally }

// `count` of a seed's games, from number `first` on.
pub data Series { seed: Int, first: Size, count: Size }

pub fn Series.outcomes(self, rules: Rules) -> List<Outcome> {
  var outcomes = List.filled(@count, Outcome {})
  @play(rules, keeps_positions: true, (position, event) => match event {
    :reshuffled => outcomes[position].reshuffles += 1
    :ended(outcome) => {
      outcomes[position] = Outcome { ..outcome, reshuffles: outcomes[position].reshuffles }
    }
  })

  outcomes
}

// A tally needn't know which game is which, and that saves sorting a word in every step.
pub fn Series.add_to(self, edit tally: Tally, rules: Rules) {
  @play(rules, keeps_positions: false, (_, event) => match event {
    :reshuffled => tally.count_reshuffle()
    :ended(outcome) => tally.record(outcome)
  })
}

// The outcome of a game that has ended leaves out its reshuffles, which were reported as they came.
type Event = reshuffled | ended(Outcome)

// Reports each event with its game's position in the series, which means nothing unless it's kept.
// The games end in no particular order.
fn Series.play(self, rules: Rules, keeps_positions: Bool, report: fn(Size, Event)) {
  // Each number of colors gets its own code, in which the loops over them are unrolled.
  match rules.color_count {
    3 => @play_with<3>(rules, keeps_positions, report)
    4 => @play_with<4>(rules, keeps_positions, report)
    5 => @play_with<5>(rules, keeps_positions, report)
    6 => @play_with<6>(rules, keeps_positions, report)
    7 => @play_with<7>(rules, keeps_positions, report)
    else => @play_with<8>(rules, keeps_positions, report)
  }
}

// This has no vector loop of its own, but `simd` aligns the pools to whole vectors.
simd fn Series.play_with<n>(self, rules: Rules, keeps_positions: Bool, report: fn(Size, Event)) {
  require 1 <= rules.targets.size <= n + 2

  var pool = Pool<n>.new(), spare = Pool<n>.new(), turn = Turn.new(), queue = Queue { series: self }
  for _ in 0..min(@count, capacity) {
    place = pool.grow()
    queue.start_next(edit pool, place, rules)
  }

  while pool.size > 0 {
    _ = pool.cascade_into(edit spare, rules, keeps_positions)
    spare.make_moves(rules, edit turn)
    queue.attend_to(turn.stalled_places(), edit spare, rules, report)
    if spare.size == 0 { return }
    _ = spare.cascade_into(edit pool, rules, keeps_positions)
    pool.make_moves(rules, edit turn)
    queue.attend_to(turn.stalled_places(), edit pool, rules, report)
  }
}

// The games that are waiting for a place.
type Queue { series: Series, started: Size = 0 }

// Ends each of these games that's over, and deals the others again, since they have no legal move.
inline fn Queue.attend_to<n>(
  edit self,
  stalled: [u8],
  edit pool: Pool<n>,
  rules: Rules,
  report: fn(Size, Event),
) {
  proved require has_room_for<n>(rules)

  // Removing a game moves the last one, which has been attended to by then.
  for i in reverse 0..stalled.size {
    place: Place = Int(stalled[i])
    is_won = pool.has_met_goals(place, rules)
    var game = pool.game(place)
    if not game.is_over(rules, is_won) {
      if not game.is_dealing() { report(pool.position(place), :reshuffled) }
      game.deal_again(rules)
      pool.put(place, game)
      continue
    }

    var outcome = Outcome { is_won, moves: Int(game.moves()) }
    each_color<n>(color => { outcome.gems[color] = game.board.gems[color] })
    report(pool.position(place), :ended(outcome))
    if @started < @series.count {
      @start_next(edit pool, place, rules)
    } else {
      pool.remove(place, rules)
    }
  }
}

inline fn Queue.start_next<n>(edit self, edit pool: Pool<n>, place: Place, rules: Rules) {
  proved require has_room_for<n>(rules)

  pool.start(place, rules, Dice.new(@series.seed, @series.first + @started), @started)
  @started += 1
}
