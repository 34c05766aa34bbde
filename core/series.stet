// Plays a series of games through a pool. When one ends, the next takes its place.
import ./colors { each_color }
import ./dice { Dice }
import ./outcome { Outcome }
import ./pool { Place, Pool, Turn, capacity }
import ./rules { Rules }

// Plays `count` games from number `first` on, and passes each one's outcome to `finish`, with its
// position in the series. They finish in no particular order.
pub fn play(rules: Rules, seed: Int, first: Size, count: Size, finish: fn(Size, Outcome)) {
  var series = Series { seed, first, count }

  // Each number of colors gets its own code, in which the loops over them are unrolled.
  match rules.color_count {
    3 => series.play<3>(rules, finish)
    4 => series.play<4>(rules, finish)
    5 => series.play<5>(rules, finish)
    6 => series.play<6>(rules, finish)
    7 => series.play<7>(rules, finish)
    else => series.play<8>(rules, finish)
  }
}

type Series {
  seed: Int,
  first: Size,
  count: Size,
  started: Size = 0,
  // What a game in the pool doesn't carry with it, by its ticket.
  entries: [Entry; capacity] = [Entry {}; capacity],
}

type Entry { position: Size = 0, reshuffles: Size = 0 }

simd fn Series.play<n>(edit self, rules: Rules, finish: fn(Size, Outcome)) {
  var pool = Pool<n>.new(), spare = Pool<n>.new(), turn = Turn.new()
  for ticket in 0..min(@count, capacity) { pool.add(rules, @begin_next(ticket)) }
  while pool.size > 0 {
    pool.cascade_into(edit spare, rules)
    spare.make_moves(rules, edit turn)
    @attend_to(turn.stalled_places(), edit spare, rules, finish)
    if spare.size == 0 { return }
    spare.cascade_into(edit pool, rules)
    pool.make_moves(rules, edit turn)
    @attend_to(turn.stalled_places(), edit pool, rules, finish)
  }
}

// Ends each of these games that's over, and deals the others again, since they have no legal move.
inline fn Series.attend_to<n>(
  edit self,
  stalled: [u8],
  edit pool: Pool<n>,
  rules: Rules,
  finish: fn(Size, Outcome),
) {
  // Removing a game moves the last one, which has been attended to by then.
  for i in reverse 0..stalled.size {
    place: Place = Int(stalled[i])
    ticket = pool.ticket(place)
    is_won = pool.has_met_goals(place, rules)
    var game = pool.game(place)
    if not game.is_over(rules, is_won) {
      @entries[ticket].reshuffles += Int(game.scoring != 0)
      game.deal_again(rules)
      pool.put(place, game)
      continue
    }

    var outcome = Outcome {
      is_won,
      moves: Int(game.moves),
      reshuffles: @entries[ticket].reshuffles,
    }

    each_color<n>(color => { outcome.gems[color] = game.board.gems[color] })
    finish(@entries[ticket].position, outcome)
    if @started < @count {
      pool.start(place, rules, @begin_next(ticket))
    } else {
      pool.remove(place, rules)
    }
  }
}

// Gives this ticket to the next game, and returns that game's dice.
inline fn Series.begin_next(edit self, ticket: Place) -> Dice {
  position = @started
  @started += 1
  @entries[ticket] = Entry { position }
  Dice.new(@seed, @first + position)
}
