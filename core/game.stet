// One game, as a machine with two kinds of step: a move, and a step of a cascade. Each runs the
// same instructions whatever the board holds, so that games can share a vector.
//
// So an `if` here only chooses between values, and `&` and `|` stand for `and` and `or`. The count
// of moves uses a wrapping operator, since a guard would be a branch. It can't pass the move limit.
import ./board { Board }
import ./cells { Cells }
import ./dice { Dice }
import ./digits { Digits }
import ./gravity { Fall }
import ./layout { Swap }
import ./rules { Rules }
import ./swaps { Choice, Swaps }

// A game with n colors. Call `drop` and `refill` until it has settled, then `choose` and `swap`,
// and repeat.
pub data Game<n> {
  board: Board<n>,
  dice: Dice,
  // The cells that keep the board from being settled: the empty ones if there are any, and
  // otherwise those in a run.
  unsettled: Cells,
  // Twice the number of moves, plus 1 from a deal until the next move. They share a word, since
  // each word of a game is sorted in every step.
  progress: u64,
}

// Returns a game whose board is empty, so that its first cascade deals it.
pub inline fn Game.new<n>(rules: Rules, dice: Dice) -> Game<n> {
  Game { board: Board { gems: [0; n] }, dice, unsettled: rules.shape, progress: 1 }
}

pub inline fn Game.moves<n>(self) -> u64 { @progress >> 1 }

// What a deal clears counts toward no goal.
pub inline fn Game.is_dealing<n>(self) -> Bool { @progress & 1 != 0 }

pub inline fn Game.is_settled<n>(self) -> Bool { @unsettled == 0 }

pub inline fn Game.is_over<n>(self, rules: Rules, has_met_goals: Bool) -> Bool {
  claim if not @is_settled() { not result }

  @is_settled() & (has_met_goals | (@moves() == rules.move_limit))
}

pub inline fn Game.legal_swaps<n>(self, rules: Rules) -> Swaps { @board.legal_swaps(rules.shape) }

// Begins a move by choosing one of the legal swaps, if the board has settled and the game isn't
// over. Otherwise, or if there's no swap, it changes nothing and chooses no cells.
pub inline fn Game.choose<n>(edit self, legal: Swaps, rules: Rules, has_met_goals: Bool) -> Choice {
  claim if not (old self).is_settled() or (old self).is_over(rules, has_met_goals) {
    @moves() == (old self).moves() and result.pattern == 0
  }

  // If it can move, it does, by one of these swaps.
  claim if (old self).is_settled()
      and not (old self).is_over(rules, has_met_goals)
      and legal.count() != 0 {
    legal.has(result.swap())
      and if result.swap().is_on_board() { result.pair() == result.swap().pair() }
  } else {
    self == old self and result.pair() == 0
  }

  // It never makes more moves than the level allows.
  claim if (old self).moves() <= rules.move_limit {
    (old self).moves() <= @moves() <= rules.move_limit
  }

  is_turn = @is_settled() & (not has_met_goals) & (@moves() != rules.move_limit)
  choices = if is_turn { legal.count() } else { 0 }
  @progress = if choices != 0 { (@progress | 1) +% 1 } else { @progress }
  legal.choice(@dice.pick(choices), choices)
}

// Ends the move. A game that's still settled afterward is over, or has no legal move.
pub inline fn Game.swap<n>(edit self, pair: Cells, rules: Rules) {
  claim if pair != 0 and @board.fills(rules.shape) { @board.layout().has_runs_at(@unsettled) }
  claim if pair == 0 { self == old self }

  // A legal swap trades its two gems, leaves the rest, and starts a cascade.
  spec before = old @board
  claim every swap: Swap {
    if before.is_at_rest(rules.shape) and before.layout().is_legal(swap) and pair == swap.pair() {
      @board.fills(rules.shape)
        and @board.layout() == before.layout().swapped(swap)
        and not @is_settled()
    }
  } by {
    board.legal_swap_makes_a_run(before, rules.shape, swap)
  }

  @board.exchange(pair)
  @unsettled = if pair != 0 { @board.runs(rules.shape) } else { @unsettled }
}

// Has the next cascade clear the whole board for no credit, which deals it again.
pub inline fn Game.deal_again<n>(edit self, rules: Rules) {
  @unsettled = rules.shape
  @progress |= 1
}

// Returns the gems that the next step of the cascade clears for credit.
pub inline fn Game.scored<n>(self) -> Cells {
  if @is_dealing() { 0 } else { @cleared() }
}

inline fn Game.cleared<n>(self) -> Cells {
  if fills_at_once(n) { @unsettled } else { @unsettled & @board.occupied() }
}

// With four or eight colors, every face of the die is a color. So after its deal has begun, such a
// board is full between any two steps.
inline fn fills_at_once(colors: Int) -> Bool { colors == 4 or colors == 8 }

// A board in the middle of a step: its three digits, and then the cells that have a gem.
pub type Falling = [Cells; 4]

// Begins a step of the cascade, on a board that hasn't settled. It clears the runs, and packs each
// column down, past its holes too.
pub inline fn Game.drop<n>(self, rules: Rules) -> Falling {
  occupied = if fills_at_once(n) { rules.shape } else { @board.occupied() }
  digits = @board.digits()
  fall = Fall.of(@cleared() | rules.holes.cells)
  [
    fall.pack(digits.ones),
    fall.pack(digits.twos),
    fall.pack(digits.fours),
    fall.pack(occupied & ~@unsettled),
  ]
}

// Ends the step, once the gems have been lifted back over the holes, by rolling a few times for the
// empty cells. Any that are still empty get more rolls in the next step, and only a full board is
// searched for runs.
pub inline fn Game.refill<n>(edit self, fallen: Falling, rules: Rules) {
  claim if @is_settled() and digits_of<n>(fallen).past_last_color(fallen[3]) == 0 {
    @board.layout().has_no_run()
  }

  var digits = digits_of<n>(fallen)
  var empty = rules.shape & ~fallen[3]

  // Five colors waste the most faces of the die, and three have the most cells to fill.
  empty = @dice.roll_colors(empty, edit digits)
  if not fills_at_once(n) { empty = @dice.roll_again(empty, edit digits) }
  if n == 3 or n == 5 { empty = @dice.roll_again(empty, edit digits) }

  prove if digits_of<n>(fallen).past_last_color(fallen[3]) == 0 {
    digits.past_last_color(rules.shape & ~empty) == 0
  } by bits

  @board = Board.of(digits, rules.shape & ~empty)
  @unsettled = if empty != 0 { empty } else { digits.runs(rules.shape) }
}

inline fn digits_of<n>(falling: Falling) -> Digits<n> {
  Digits { ones: falling[0], twos: falling[1], fours: falling[2] }
}
