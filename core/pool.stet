// A pool of games that are played side by side, one in each lane of a row of vectors.
//
// Games don't wait for each other. In each round, those that have settled make a move, and then
// they all take one step of a cascade. That step also sorts them, with the settled ones first, so
// that the next round's moves fill whole rows. This file stores the games, and its parts in pool/
// play them.
//
// A function with a `proved require` is `internal`, in this module and in results.stet. If it were
// `pub`, the release of every program that adds the package would spend minutes proving its callers
// again.
part pool/aiming, pool/goals, pool/moves, pool/sorting
part proofs/moves, proofs/pool, proofs/sorting

import ./aim { Search }
import ./board { Board }
import ./cells { Cells }
import ./colors { each_color }
import ./dice { Dice }
import ./entry { Entry }
import ./game { Game }
import ./lanes { GoalStatus, Lanes, Searches, SwapRows }
import ./rows { Order, Row, chosen_first, has_lane, lane_count, puts_first, row_of, zeros }
import ./rules { GemCount, Rules, TargetKind }
import ./swaps { Choice }

// Enough games to spread the cost of a round's branches, and few enough to fit in the first cache.
pub const capacity = 120

pub type Place = Int where 0 <= it < capacity
pub type Count = Int where 0 <= it <= capacity
type RowStart = Int where 0 <= it <= capacity - lane_count

// One field of every game in the pool.
type Column = [u64; capacity]

// The games are in the first `size` places. The rest of the last row is played too, and ignored.
pub type Pool<n> {
  gems: [Column; n] = [[0; capacity]; n],
  dice_low: Column = [0; capacity],
  dice_high: Column = [0; capacity],
  unsettled: Column = [0; capacity],
  progress: Column = [0; capacity],
  // What each of the level's targets still asks for, as a `rules.Wanted`. There can be a target for
  // each color, and two more.
  wanted: [Column; n + 2] = [[0; capacity]; n + 2],
  // Which of its series each game is. They're only kept up to date if the caller asks for that.
  positions: Column = [0; capacity],
  pub readonly size: Count = 0,
  // How many games the last step settled, and so put first.
  settled: Count = 0,
}

pub inline fn Pool.new<n>() -> Pool<n> { Pool {} }

// Adds a place at the end, for `start` to fill.
pub inline fn Pool.grow<n>(edit self) -> Place {
  claim result == old @size and self == Pool { ..old self, size: result + 1 }

  @size += 1
  @size - 1
}

// Puts a new game in this place.
internal inline fn Pool.start<n>(
  edit self,
  place: Place,
  rules: Rules,
  dice: Dice,
  position: Size,
) {
  proved require has_room_for<n>(rules)
  claim @entry(place, rules) == Entry<n>.new(rules, dice) and @position_at(place) == position
  claim @size == old @size and @keeps_others(old self, place, rules)

  @positions[place] = u64(position)
  @put(place, Game<n>.new(rules, dice))
  for i, target in rules.targets { @wanted[i][place] = target.wanted }
}

// Moves the last game to this place.
internal inline fn Pool.remove<n>(edit self, place: Place, rules: Rules) {
  proved require has_room_for<n>(rules)
  claim @size == old @size - 1 and @keeps_others(old self, place, rules)
  claim @entry(place, rules) == (old self).entry(@size, rules)
  claim @position_at(place) == (old self).position_at(@size)

  @size -= 1
  last = @size
  @put(place, @game(last))
  for i in 0..rules.targets.size { @wanted[i][place] = @wanted[i][last] }

  @positions[place] = @positions[last]
}

pub inline fn Pool.position<n>(self, place: Place) -> Size { Int(@positions[place]) }

inline fn Pool.lanes_in_use<n>(self, start: RowStart) -> u8 {
  claim if start % lane_count == 0 and start < @size { are_lanes_in_use(result, start, @size) }

  if start + lane_count <= @size { 0xff } else { u8((1 << (@size % lane_count)) - 1) }
}

inline fn Pool.load<n>(self, start: RowStart) -> Lanes<n> {
  claim every lane in 0..lane_count { result.get(lane) == @game_at(start + lane) }

  var gems = [zeros; n]
  each_color<n>(color => { gems[color] = load(@gems[color], start) })
  Lanes {
    gems,
    dice_low: load(@dice_low, start),
    dice_high: load(@dice_high, start),
    unsettled: load(@unsettled, start),
    progress: load(@progress, start),
  }
}

inline fn load(column: Column, start: RowStart) -> Row {
  claim every lane in 0..lane_count { result[lane] == column[start + lane] }

  row_of(lane => column[start + lane])
}

inline fn store(row: Row, edit column: Column, start: RowStart) {
  claim every place in 0..capacity {
    column[place]
      == if start <= place < start + lane_count { row[place - start] } else { (old column)[place] }
  }

  for lane in 0..lane_count { column[start + lane] = row[lane] }
}

pub inline fn Pool.game<n>(self, place: Place) -> Game<n> {
  claim result == @game_at(place)

  var gems = [u64(0); n]
  each_color<n>(color => { gems[color] = @gems[color][place] })
  Game {
    board: Board { gems },
    dice: Dice { low: @dice_low[place], high: @dice_high[place] },
    unsettled: @unsettled[place],
    progress: @progress[place],
  }
}

pub inline fn Pool.put<n>(edit self, place: Place, game: Game<n>) {
  claim @game_at(place) == game
  claim every other in 0..capacity {
    other == place or @game_at(other) == (old self).game_at(other)
  }

  each_color<n>(color => { @gems[color][place] = game.board.gems[color] })
  @dice_low[place] = game.dice.low
  @dice_high[place] = game.dice.high
  @unsettled[place] = game.unsettled
  @progress[place] = game.progress
}

// Says whether a pool has a column for each of the level's targets.
pub spec fn has_room_for<n>(rules: Rules) -> Bool { 1 <= rules.targets.size <= n + 2 }

// Returns the whole of the game that's in this place.
pub spec fn Pool.entry<n>(self, place: Int, rules: Rules) -> Entry<n> {
  Entry { game: @game_at(place), wanted: @wanted_at(place, rules) }
}

pub spec fn Pool.position_at<n>(self, place: Int) -> Int { item(@positions, place) }

// Says whether every place but this one holds what it did before.
pub spec fn Pool.keeps_others<n>(self, before: Pool<n>, place: Int, rules: Rules) -> Bool {
  every other in 0..capacity {
    other == place
      or (@entry(other, rules) == before.entry(other, rules)
        and @position_at(other) == before.position_at(other))
  }
}

pub spec fn Pool.is_unsettled_from<n>(self, start: Int) -> Bool {
  every place in start..@size { not @game_at(place).is_settled() }
}

// Says whether the first `end` places hold the games that they did before.
pub spec fn Pool.agrees_below<n>(self, before: Pool<n>, end: Int, rules: Rules) -> Bool {
  end <= @size and every place in 0..end { @entry(place, rules) == before.entry(place, rules) }
}
