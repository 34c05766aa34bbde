// Plays games side by side, one in each lane of a vector.
//
// Games don't wait for each other. In one step, some are moving while others are in a cascade, and
// when a game ends, the next one takes over its lane.
import ./board { Board }
import ./cells { Cells }
import ./colors { each_color }
import ./dice { Dice }
import ./game { Game }
import ./outcome { Outcome }
import ./rules { Rules }

// A row is one AVX-512 vector, or two of AVX2's.
const lane_count = 8

type Lane = Int where 0 <= it < lane_count
type Row = [u64; lane_count]

// A row for each field of a Game.
type Lanes<n> {
  gems: [Row; n] = [[0; lane_count]; n],
  dice_low: Row = [0; lane_count],
  dice_high: Row = [0; lane_count],
  moves: Row = [0; lane_count],
  reshuffles: Row = [0; lane_count],
  scoring: Row = [0; lane_count],
  gems_wanted: Row = [0; lane_count],
  colors_wanted: [Row; n] = [[0; lane_count]; n],
  jelly: Row = [0; lane_count],
}

// Plays the games that are numbered from `first`, one for each item of `outcomes`.
pub fn play(rules: Rules, seed: Int, first: Size, edit outcomes: [Outcome]) {
  // Each number of colors gets its own code, in which the loops over them are unrolled.
  match rules.color_count {
    3 => play_with<3>(rules, seed, first, edit outcomes)
    4 => play_with<4>(rules, seed, first, edit outcomes)
    5 => play_with<5>(rules, seed, first, edit outcomes)
    6 => play_with<6>(rules, seed, first, edit outcomes)
    7 => play_with<7>(rules, seed, first, edit outcomes)
    else => play_with<8>(rules, seed, first, edit outcomes)
  }
}

simd fn play_with<n>(rules: Rules, seed: Int, first: Size, edit outcomes: [Outcome]) {
  // `slots` says where each lane's outcome goes. Once every game has started, a free lane is given
  // a slot past the end, and what it plays is ignored.
  var lanes = Lanes<n> {}, slots = [0; lane_count]
  for lane in 0..lane_count {
    slots[lane] = lane
    lanes.put(lane, Game<n>.new(rules, Dice.new(seed, first + lane)))
  }

  var next_slot = lane_count, unfinished = outcomes.size
  while unfinished > 0 {
    while lanes.refill(rules) != 0 {}
    var ended = lanes.advance(rules)
    while ended != 0 {
      lane = ended.trailing_zeros()
      ended &= ended - 1
      if slots[lane] < outcomes.size {
        outcomes[slots[lane]] = lanes.get(lane).outcome()
        unfinished -= 1
      }

      slots[lane] = next_slot
      lanes.put(lane, Game<n>.new(rules, Dice.new(seed, first + next_slot)))
      next_slot += 1
    }
  }
}

// Returns the cells that are still empty in any game.
inline fn Lanes.refill<n>(edit self, rules: Rules) -> Cells {
  var empty: Cells = 0
  for lane in 0..lane_count {
    var game = @get(lane)
    empty |= game.refill(rules)
    @put(lane, game)
  }

  empty
}

// Returns a bit for each lane whose game is over.
inline fn Lanes.advance<n>(edit self, rules: Rules) -> u32 {
  var ended: u32 = 0
  for lane in 0..lane_count {
    var game = @get(lane)
    ended |= if game.advance(rules) { u32(1) << lane } else { 0 }
    @put(lane, game)
  }

  ended
}

inline fn Lanes.get<n>(self, lane: Lane) -> Game<n> {
  var gems = [u64(0); n], colors_wanted = [u64(0); n]
  each_color<n>(color => {
    gems[color] = @gems[color][lane]
    colors_wanted[color] = @colors_wanted[color][lane]
  })

  Game {
    board: Board { gems },
    dice: Dice { low: @dice_low[lane], high: @dice_high[lane] },
    moves: @moves[lane],
    reshuffles: @reshuffles[lane],
    scoring: @scoring[lane],
    gems_wanted: @gems_wanted[lane],
    colors_wanted,
    jelly: @jelly[lane],
  }
}

inline fn Lanes.put<n>(edit self, lane: Lane, game: Game<n>) {
  each_color<n>(color => {
    @gems[color][lane] = game.board.gems[color]
    @colors_wanted[color][lane] = game.colors_wanted[color]
  })

  @dice_low[lane] = game.dice.low
  @dice_high[lane] = game.dice.high
  @moves[lane] = game.moves
  @reshuffles[lane] = game.reshuffles
  @scoring[lane] = game.scoring
  @gems_wanted[lane] = game.gems_wanted
  @jelly[lane] = game.jelly
}
