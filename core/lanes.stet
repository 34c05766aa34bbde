// A row of games, one in each lane of a vector.
import ./board { Board }
import ./colors { each_color }
import ./dice { Dice }
import ./game { Game }
import ./rows { Lane, Row, lane_count, lanes_where, row_of, zeros }
import ./rules { Rules }

// A row for each field of a Game.
pub data Lanes<n> { gems: [Row; n], dice_low: Row, dice_high: Row, unsettled: Row, progress: Row }

pub inline fn Lanes.new<n>() -> Lanes<n> {
  Lanes { gems: [zeros; n], dice_low: zeros, dice_high: zeros, unsettled: zeros, progress: zeros }
}

// A row for each word of a Falling.
pub type Fallen = [Row; 4]

// Begins a step of each game's cascade.
pub inline fn Lanes.drop<n>(self, rules: Rules) -> Fallen {
  var words = [zeros; 4]
  for lane in 0..lane_count {
    packed = @get(lane).drop(rules)
    (words[0][lane], words[1][lane]) = (packed[0], packed[1])
    (words[2][lane], words[3][lane]) = (packed[2], packed[3])
  }

  // This loop is outside the lanes, so that a level pays only for the rises that it needs.
  for rise in rules.holes.rises {
    for word in 0..4 { words[word] = row_of(lane => rise.lift(words[word][lane])) }
  }

  words
}

// Ends that step.
pub inline fn Lanes.refill<n>(edit self, words: Fallen, rules: Rules) {
  for lane in 0..lane_count {
    var game = @get(lane)
    game.refill([words[0][lane], words[1][lane], words[2][lane], words[3][lane]], rules)
    @put(lane, game)
  }
}

// Returns a bit for each game that has settled.
pub inline fn Lanes.settled<n>(self) -> u8 { lanes_where(lane => @get(lane).is_settled()) }

pub inline fn Lanes.get<n>(self, lane: Lane) -> Game<n> {
  var gems = [u64(0); n]
  each_color<n>(color => { gems[color] = @gems[color][lane] })
  Game {
    board: Board { gems },
    dice: Dice { low: @dice_low[lane], high: @dice_high[lane] },
    unsettled: @unsettled[lane],
    progress: @progress[lane],
  }
}

pub inline fn Lanes.put<n>(edit self, lane: Lane, game: Game<n>) {
  each_color<n>(color => { @gems[color][lane] = game.board.gems[color] })
  @dice_low[lane] = game.dice.low
  @dice_high[lane] = game.dice.high
  @unsettled[lane] = game.unsettled
  @progress[lane] = game.progress
}
