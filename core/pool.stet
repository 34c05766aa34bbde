// A pool of games that are played side by side, one in each lane of a row of vectors.
//
// Games don't wait for each other. In each round, those that have settled make a move, and then
// they all take one step of a cascade. That step also sorts them, with the settled ones first, so
// that the next round's moves fill whole rows.
import ./board { Board }
import ./cells
import ./colors { each_color }
import ./dice { Dice }
import ./game { Game }
import ./rows { Order, Row, chosen_first, lane_count, lanes_where, row_of }
import ./rules { Rules }

// Enough games to spread the cost of a round's branches, and few enough to fit in the first cache.
pub const capacity = 120

pub type Place = Int where 0 <= it < capacity
pub type Count = Int where 0 <= it <= capacity
type RowStart = Int where 0 <= it <= capacity - lane_count

// One field of every game in the pool.
type Column = [u64; capacity]

// The games are in the first `size` places. The rest of the last row is played too, and ignored.
pub type Pool<n> {
  gems: [Column; n] = [[0; capacity]; n],
  dice_low: Column = [0; capacity],
  dice_high: Column = [0; capacity],
  unsettled: Column = [0; capacity],
  moves: Column = [0; capacity],
  scoring: Column = [0; capacity],
  // What the goals still ask for. Only the columns of the level's own goals are ever touched.
  gems_wanted: Column = [0; capacity],
  colors_wanted: [Column; n] = [[0; capacity]; n],
  jelly: Column = [0; capacity],
  // A number that stays with each game, so that the caller can tell which it is.
  tickets: Column = [0; capacity],
  pub readonly size: Count = 0,
  settled: Count = 0,
}

// The places of some games, in rising order. A whole row can be written after the last.
pub data Places { items: [u8; capacity + lane_count] = [0; capacity + lane_count], size: Count = 0 }

pub inline fn Pool.new<n>() -> Pool<n> { Pool {} }

pub inline fn Pool.add<n>(edit self, rules: Rules, dice: Dice) {
  place = @size
  @tickets[place] = u64(place)
  @size += 1
  @start(place, rules, dice)
}

// Puts a new game in this place. It takes over the ticket.
pub inline fn Pool.start<n>(edit self, place: Place, rules: Rules, dice: Dice) {
  @put(place, Game<n>.new(rules, dice))
  if rules.targets.gems != 0 { @gems_wanted[place] = rules.targets.gems }
  if rules.targets.jelly != 0 { @jelly[place] = rules.targets.jelly }
  each_color<n>(color => {
    wanted = rules.targets.by_color[color]
    if wanted != 0 { @colors_wanted[color][place] = wanted }
  })
}

// Moves the last game to this place.
pub inline fn Pool.remove<n>(edit self, place: Place) {
  @size -= 1
  last = @size
  @put(place, @game(last))
  @gems_wanted[place] = @gems_wanted[last]
  @jelly[place] = @jelly[last]
  each_color<n>(color => { @colors_wanted[color][place] = @colors_wanted[color][last] })
  @tickets[place] = @tickets[last]
}

pub inline fn Pool.ticket<n>(self, place: Place) -> Place { Int(@tickets[place]) }

pub inline fn Pool.has_met_goals<n>(self, place: Place, rules: Rules) -> Bool {
  var wanted: u64 = 0
  if rules.targets.gems != 0 { wanted |= @gems_wanted[place] }
  if rules.targets.jelly != 0 { wanted |= @jelly[place] }
  each_color<n>(color => {
    if rules.targets.by_color[color] != 0 { wanted |= @colors_wanted[color][place] }
  })

  wanted == 0
}

// Makes a move in each game that has settled, and lists those that are over or have no legal move.
pub simd fn Pool.make_moves<n>(edit self, rules: Rules, edit stalled: Places) {
  var count: Count = 0
  for start in 0..@settled by lane_count {
    wanted = @any_wanted(start, rules)
    for lane in 0..lane_count {
      var game = @game(start + lane)
      game.move(rules, wanted[lane] == 0)
      @put(start + lane, game)
    }

    found = lanes_where(lane => @game(start + lane).is_settled()) & @lanes_in_use(start)
    order = chosen_first(found).load_le64(0)
    stalled.items.store_le64(count, order + u64(start) * 0x0101_0101_0101_0101)
    count += found.count_ones()
  }

  stalled.size = count
}

// Takes a step of every game's cascade, and writes the games to another pool, settled ones first.
pub simd fn Pool.cascade_into<n>(self, edit next: Pool<n>, rules: Rules) {
  // The settled games are written up from the bottom, and the others down from the top, until they
  // meet. The last row goes first, so that its unused lanes end up last again.
  row_count = @size.ceil_div(lane_count)
  var low = 0, high = row_count * lane_count, in_use = @lanes_in_use(high - lane_count)
  for row in reverse 0..row_count {
    start: RowStart = row * lane_count
    falling = @drop(start, rules)
    var gems = [[u64(0); lane_count]; n], dice_low = [u64(0); lane_count]
    var dice_high = [u64(0); lane_count], unsettled = [u64(0); lane_count]
    var scored = [u64(0); lane_count]
    for lane in 0..lane_count {
      var game = @game(start + lane)
      scored[lane] = game.scored()
      game.refill([falling[0][lane], falling[1][lane], falling[2][lane], falling[3][lane]], rules)
      each_color<n>(color => { gems[color][lane] = game.board.gems[color] })
      dice_low[lane] = game.dice.low
      dice_high[lane] = game.dice.high
      unsettled[lane] = game.unsettled
    }

    settled = lanes_where(lane => unsettled[lane] == 0) & in_use
    in_use = 0xff
    split = Split { order: chosen_first(settled), low, high: high - lane_count }
    low += settled.count_ones()
    high -= lane_count - settled.count_ones()

    each_color<n>(color => split.store(gems[color], edit next.gems[color]))
    split.store(dice_low, edit next.dice_low)
    split.store(dice_high, edit next.dice_high)
    split.store(unsettled, edit next.unsettled)
    split.store(row_of(lane => @moves[start + lane]), edit next.moves)
    split.store(row_of(lane => @scoring[start + lane]), edit next.scoring)
    split.store(row_of(lane => @tickets[start + lane]), edit next.tickets)
    if rules.targets.jelly != 0 {
      split.store(row_of(lane => @jelly[start + lane] & ~scored[lane]), edit next.jelly)
    }

    if rules.targets.gems != 0 {
      wanted = row_of(lane => still_wanted(@gems_wanted[start + lane], scored[lane]))
      split.store(wanted, edit next.gems_wanted)
    }

    each_color<n>(color => {
      if rules.targets.by_color[color] != 0 {
        wanted = row_of(lane => {
          still_wanted(
            @colors_wanted[color][start + lane],
            scored[lane] & @gems[color][start + lane],
          )
        })

        split.store(wanted, edit next.colors_wanted[color])
      }
    })
  }

  next.size = @size
  next.settled = low
}

// Returns a row for each word of a Falling. The shape's rises are looped over outside the lanes, so
// that a level pays only for those that it needs.
inline fn Pool.drop<n>(self, start: RowStart, rules: Rules) -> [Row; 4] {
  var words = [[u64(0); lane_count]; 4]
  for lane in 0..lane_count {
    packed = @game(start + lane).drop(rules)
    (words[0][lane], words[1][lane]) = (packed[0], packed[1])
    (words[2][lane], words[3][lane]) = (packed[2], packed[3])
  }

  for rise in rules.holes.rises {
    for word in 0..4 { words[word] = row_of(lane => rise.lift(words[word][lane])) }
  }

  words
}

// Where a row's games go. The whole row is stored at both places, and later rows overwrite the
// lanes that don't belong.
type Split { order: Order, low: RowStart, high: RowStart }

inline fn Split.store(self, row: Row, edit column: Column) {
  sorted = row_of(lane => row[Int(@order[lane] & 7)])
  for lane in 0..lane_count { column[@low + lane] = sorted[lane] }
  for lane in 0..lane_count { column[@high + lane] = sorted[lane] }
}

inline fn still_wanted(wanted: u64, cleared: u64) -> u64 {
  wanted -% min(wanted, cells.count(cleared))
}

// Returns a row that's 0 for each game that has met its goals.
inline fn Pool.any_wanted<n>(self, start: RowStart, rules: Rules) -> Row {
  var wanted = [u64(0); lane_count]
  if rules.targets.gems != 0 { wanted = row_of(lane => @gems_wanted[start + lane]) }
  if rules.targets.jelly != 0 { wanted = row_of(lane => wanted[lane] | @jelly[start + lane]) }
  each_color<n>(color => {
    if rules.targets.by_color[color] != 0 {
      wanted = row_of(lane => wanted[lane] | @colors_wanted[color][start + lane])
    }
  })

  wanted
}

inline fn Pool.lanes_in_use<n>(self, start: RowStart) -> u8 {
  u8((1 << min(@size - start, lane_count)) - 1)
}

pub inline fn Pool.game<n>(self, place: Place) -> Game<n> {
  var gems = [u64(0); n]
  each_color<n>(color => { gems[color] = @gems[color][place] })
  Game {
    board: Board { gems },
    dice: Dice { low: @dice_low[place], high: @dice_high[place] },
    unsettled: @unsettled[place],
    moves: @moves[place],
    scoring: @scoring[place],
  }
}

pub inline fn Pool.put<n>(edit self, place: Place, game: Game<n>) {
  each_color<n>(color => { @gems[color][place] = game.board.gems[color] })
  @dice_low[place] = game.dice.low
  @dice_high[place] = game.dice.high
  @unsettled[place] = game.unsettled
  @moves[place] = game.moves
  @scoring[place] = game.scoring
}
