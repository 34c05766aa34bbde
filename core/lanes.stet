// A row of games, one in each lane of a vector.
import ./aim { Search }
import ./board { Board }
import ./colors { each_color }
import ./dice { Dice }
import ./game { Falling, Game }
import ./gravity { Rise, lifted }
import ./rows { Lane, Row, has_lane, lane_count, lanes_where, row_of, zeros }
import ./rules { Rules }
import ./swaps { Choice, Swaps }

// A row for each field of a Game.
pub data Lanes<n> { gems: [Row; n], dice_low: Row, dice_high: Row, unsettled: Row, progress: Row }

pub inline fn Lanes.new<n>() -> Lanes<n> {
  Lanes { gems: [zeros; n], dice_low: zeros, dice_high: zeros, unsettled: zeros, progress: zeros }
}

// A row for each word of a Falling.
pub type Fallen = [Row; 4]

// Begins a step of each game's cascade.
pub inline fn Lanes.drop<n>(self, rules: Rules) -> Fallen {
  claim every lane in 0..lane_count { falling_in(result, lane) == @get(lane).fallen(rules) }

  var words = [zeros; 4]
  for lane in 0..lane_count {
    invariant every done in 0..lane { falling_in(words, done) == @get(done).drop(rules) }

    packed = @get(lane).drop(rules)
    (words[0][lane], words[1][lane]) = (packed[0], packed[1])
    (words[2][lane], words[3][lane]) = (packed[2], packed[3])
  }

  // This loop is outside the lanes, so that a level pays only for the rises that it needs.
  spec packed = words
  for i, rise in rules.holes.rises {
    invariant every word in 0..4 {
      every lane in 0..lane_count {
        words[word][lane] == lifted(rules.holes.rises[..i], packed[word][lane])
      }
    }

    lift(edit words, rise)
  }

  words
}

inline fn lift(edit words: Fallen, rise: Rise) {
  claim every word in 0..4 {
    every lane in 0..lane_count { words[word][lane] == rise.lift((old words)[word][lane]) }
  }

  for word in 0..4 { words[word] = row_of(lane => rise.lift(words[word][lane])) }
}

pub inline fn falling_in(words: Fallen, lane: Lane) -> Falling {
  [words[0][lane], words[1][lane], words[2][lane], words[3][lane]]
}

// Ends that step.
pub inline fn Lanes.refill<n>(edit self, words: Fallen, rules: Rules) {
  claim every lane in 0..lane_count {
    @get(lane) == (old self).get(lane).refilled(falling_in(words, lane), rules)
  }

  for lane in 0..lane_count {
    invariant every done in 0..lane {
      @get(done) == (old self).get(done).refilled(falling_in(words, done), rules)
    }

    invariant every later in lane..lane_count { @get(later) == (old self).get(later) }

    var game = @get(lane)
    game.refill(falling_in(words, lane), rules)
    @put(lane, game)
  }
}

// A row for each field of a Swaps.
pub data SwapRows { across: Row = zeros, up: Row = zeros }

pub inline fn SwapRows.get(self, lane: Lane) -> Swaps {
  Swaps { across: @across[lane], up: @up[lane] }
}

inline fn SwapRows.put(edit self, lane: Lane, swaps: Swaps) {
  (@across[lane], @up[lane]) = (swaps.across, swaps.up)
}

pub inline fn Lanes.legal_swaps<n>(self, rules: Rules) -> SwapRows {
  claim every lane in 0..lane_count { result.get(lane) == @get(lane).legal_swaps(rules) }

  var legal = SwapRows {}
  for lane in 0..lane_count { legal.put(lane, @get(lane).legal_swaps(rules)) }
  legal
}

// A row for each field of a Search.
pub data Searches {
  untried: SwapRows = SwapRows {},
  best: SwapRows = SwapRows {},
  worths: Row = zeros,
}

// `aims` is 0 for a game that doesn't aim.
pub inline fn Searches.new(legal: SwapRows, aims: Row) -> Searches {
  claim every lane in 0..lane_count {
    result.get(lane) == Search.new(legal.get(lane), aims[lane] != 0)
  }

  var searches = Searches {}
  for lane in 0..lane_count {
    searches.put(lane, Search.new(legal.get(lane), aims[lane] != 0))
  }

  searches
}

pub inline fn Searches.are_done(self) -> Bool {
  claim result == every lane in 0..lane_count { @get(lane).is_done() }

  lanes_where(lane => not @get(lane).is_done()) == 0
}

pub inline fn Searches.next_pairs(self) -> Row {
  claim every lane in 0..lane_count { result[lane] == @get(lane).next_pair() }

  row_of(lane => @get(lane).next_pair())
}

pub inline fn Searches.record(edit self, worths: Row) {
  claim every lane in 0..lane_count { @get(lane) == (old self).get(lane).recorded(worths[lane]) }

  for lane in 0..lane_count {
    var search = @get(lane)
    search.record(worths[lane])
    @put(lane, search)
  }
}

pub inline fn Searches.get(self, lane: Lane) -> Search {
  Search { untried: @untried.get(lane), best: @best.get(lane), worth: @worths[lane] }
}

inline fn Searches.put(edit self, lane: Lane, search: Search) {
  @untried.put(lane, search.untried)
  @best.put(lane, search.best)
  @worths[lane] = search.worth
}

// A row for each field of a Choice.
pub data Choices { among: Row, ranks: Row, patterns: Row }

pub spec fn Choices.get(self, lane: Lane) -> Choice {
  Choice { among: @among[lane], rank: @ranks[lane], pattern: @patterns[lane] }
}

// Which of a row's games have met all their goals. `unmet` is 0 for just those.
pub data GoalStatus { unmet: Row }

pub inline fn GoalStatus.are_met(self, lane: Lane) -> Bool { @unmet[lane] == 0 }

// Returns a row that's 1 for each game whose next move is aimed, and 0 for the others.
pub inline fn Lanes.roll_to_aim<n>(
  edit self,
  legal: SwapRows,
  goals: GoalStatus,
  rules: Rules,
) -> Row {
  claim every lane in 0..lane_count {
    (@get(lane), result[lane] != 0) == (old self).rolled_to_aim(lane, legal, goals, rules)
  }

  var aims = zeros
  for lane in 0..lane_count {
    invariant every done in 0..lane {
      (@get(done), aims[done] != 0) == (old self).rolled_to_aim(done, legal, goals, rules)
    }

    invariant every later in lane..lane_count { @get(later) == (old self).get(later) }

    var game = @get(lane)
    aims[lane] = if game.roll_to_aim(legal.get(lane), rules, goals.are_met(lane)) { 1 } else { 0 }
    @put(lane, game)
  }

  aims
}

pub spec fn Lanes.rolled_to_aim<n>(
  self,
  lane: Lane,
  legal: SwapRows,
  goals: GoalStatus,
  rules: Rules,
) -> (Game<n>, Bool) {
  @get(lane).rolled_to_aim(legal.get(lane), rules, goals.are_met(lane))
}

// Begins each game's move, with one of its options.
pub inline fn Lanes.choose<n>(
  edit self,
  options: SwapRows,
  goals: GoalStatus,
  rules: Rules,
) -> Choices {
  claim every lane in 0..lane_count {
    (@get(lane), result.get(lane)) == (old self).chosen(lane, options, goals, rules)
  }

  var among = zeros, ranks = zeros, patterns = zeros
  for lane in 0..lane_count {
    invariant every done in 0..lane {
      (@get(done), Choices { among, ranks, patterns }.get(done))
        == (old self).chosen(done, options, goals, rules)
    }

    invariant every later in lane..lane_count { @get(later) == (old self).get(later) }

    var game = @get(lane)
    choice = game.choose(options.get(lane), rules, goals.are_met(lane))
    (among[lane], ranks[lane], patterns[lane]) = (choice.among, choice.rank, choice.pattern)
    @put(lane, game)
  }

  Choices { among, ranks, patterns }
}

pub spec fn Lanes.chosen<n>(
  self,
  lane: Lane,
  options: SwapRows,
  goals: GoalStatus,
  rules: Rules,
) -> (Game<n>, Choice) {
  @get(lane).chosen(options.get(lane), rules, goals.are_met(lane))
}

// Returns the games once their moves have ended. Putting them back in the lanes that they came from
// would cost a blend for each color.
pub inline fn Lanes.swapped<n>(self, pairs: Row, rules: Rules) -> Lanes<n> {
  claim every lane in 0..lane_count { result.get(lane) == @get(lane).swapped(pairs[lane], rules) }

  var after = Lanes<n>.new()
  for lane in 0..lane_count {
    invariant every done in 0..lane { after.get(done) == @get(done).swapped(pairs[done], rules) }

    var game = @get(lane)
    game.swap(pairs[lane], rules)
    after.put(lane, game)
  }

  after
}

// Returns the gems that each game's next step clears for credit.
pub inline fn Lanes.scored<n>(self) -> Row {
  claim every lane in 0..lane_count { result[lane] == @get(lane).scored() }

  row_of(lane => @get(lane).scored())
}

// Returns a bit for each game that has settled.
pub inline fn Lanes.settled<n>(self) -> u8 {
  claim every lane in 0..lane_count { has_lane(result, lane) == @get(lane).is_settled() }

  lanes_where(lane => @get(lane).is_settled())
}

pub inline fn Lanes.get<n>(self, lane: Lane) -> Game<n> {
  var gems = [u64(0); n]
  each_color<n>(color => { gems[color] = @gems[color][lane] })
  Game {
    board: Board { gems },
    dice: Dice { low: @dice_low[lane], high: @dice_high[lane] },
    unsettled: @unsettled[lane],
    progress: @progress[lane],
  }
}

pub inline fn Lanes.put<n>(edit self, lane: Lane, game: Game<n>) {
  claim @get(lane) == game
  claim every other in 0..lane_count { other == lane or @get(other) == (old self).get(other) }

  each_color<n>(color => { @gems[color][lane] = game.board.gems[color] })
  @dice_low[lane] = game.dice.low
  @dice_high[lane] = game.dice.high
  @unsettled[lane] = game.unsettled
  @progress[lane] = game.progress
}
