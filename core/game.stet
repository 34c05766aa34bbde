// One game, as a machine with two kinds of step: a move, and a step of a cascade. Each runs the
// same instructions whatever the board holds, so that games can share a vector.
//
// So an `if` here only chooses between values, and `&` and `|` stand for `and` and `or`. The count
// of moves uses a wrapping operator, since a guard would be a branch. It can't pass the move limit.
part proofs/game

import ./board { Board }
import ./cells { Cells }
import ./dice { Dice }
import ./digits { Digits }
import ./gravity { Fall, lifted }
import ./layout { Layout, Swap }
import ./rules { Rules, max_skill }
import ./swaps { Choice, Swaps }

// A game with n colors. Call `drop` and `refill` until it has settled, then `roll_to_aim`, `choose`
// and `swap`, and repeat.
pub data Game<n> {
  board: Board<n>,
  dice: Dice,
  // The cells that keep the board from being settled: the empty ones if there are any, and
  // otherwise those in a run.
  unsettled: Cells,
  // Twice the number of moves, plus 1 from a deal until the next move. They share a word, since
  // each word of a game is sorted in every step.
  progress: u64,
}

// Returns a game whose board is empty, so that its first cascade deals it.
pub inline fn Game.new<n>(rules: Rules, dice: Dice) -> Game<n> {
  claim result.is_sound(rules) and not result.is_settled() and result.moves() == 0
  claim result.is_dealing()

  Game { board: Board { gems: [0; n] }, dice, unsettled: rules.shape, progress: 1 }
}

pub inline fn Game.moves<n>(self) -> u64 { @progress >> 1 }

// What a deal clears counts toward no goal.
pub inline fn Game.is_dealing<n>(self) -> Bool { @progress & 1 != 0 }

pub inline fn Game.is_settled<n>(self) -> Bool { @unsettled == 0 }

pub inline fn Game.is_over<n>(self, rules: Rules, has_met_goals: Bool) -> Bool {
  claim result == (@is_settled() and (has_met_goals or @moves() == rules.move_limit))

  @is_settled() & (has_met_goals | (@moves() == rules.move_limit))
}

pub inline fn Game.legal_swaps<n>(self, rules: Rules) -> Swaps { @board.legal_swaps(rules.shape) }

pub inline fn Game.is_turn<n>(self, rules: Rules, has_met_goals: Bool) -> Bool {
  @is_settled() & (not has_met_goals) & (@moves() != rules.move_limit)
}

// Says whether the move that's about to be made is aimed. With no move to make, or no skill, it
// doesn't count as a roll.
pub inline fn Game.roll_to_aim<n>(
  edit self,
  legal: Swaps,
  rules: Rules,
  has_met_goals: Bool,
) -> Bool {
  rolls = @is_turn(rules, has_met_goals) & (not legal.is_empty()) & (rules.skill != 0)
  rolls & (@dice.pick(if rolls { u64(max_skill) } else { 0 }) < u64(rules.skill))
}

// Begins a move by choosing one of these swaps, if the board has settled and the game isn't
// over. Otherwise, or if there's no swap, it changes nothing and chooses no cells.
pub inline fn Game.choose<n>(
  edit self,
  options: Swaps,
  rules: Rules,
  has_met_goals: Bool,
) -> Choice {
  claim if not (old self).is_settled() or (old self).is_over(rules, has_met_goals) {
    @moves() == (old self).moves() and result.pattern == 0
  }

  // If it can move, it does, by the one of these swaps that its dice pick.
  claim if (old self).is_settled()
      and not (old self).is_over(rules, has_met_goals)
      and options.count() != 0 {
    options.has(result.swap())
      and is_picked(result.swap(), options, old @dice)
      and if result.swap().is_on_board() { result.pair() == result.swap().pair() }
  } else {
    self == old self and result.pair() == 0
  }

  claim if result.pattern != 0 and (old self).moves() <= rules.move_limit {
    @moves() == (old self).moves() + 1 and not @is_dealing()
  }

  // It never makes more moves than the level allows.
  claim if (old self).moves() <= rules.move_limit {
    (old self).moves() <= @moves() <= rules.move_limit
  }

  choices = if @is_turn(rules, has_met_goals) { options.count() } else { 0 }
  @progress = if choices != 0 { (@progress | 1) +% 1 } else { @progress }
  options.choice(@dice.pick(choices), choices)
}

// Says whether this swap's number is the one that the dice pick from among all of these.
pub spec fn is_picked(swap: Swap, options: Swaps, dice: Dice) -> Bool {
  opaque

  options.count_before(swap) == dice.picked(options.count())
}

// Ends the move. A game that's still settled afterward is over, or has no legal move.
pub inline fn Game.swap<n>(edit self, pair: Cells, rules: Rules) {
  claim if pair != 0 and @board.fills(rules.shape) { @board.layout().has_runs_at(@unsettled) }
  claim if pair == 0 { self == old self }

  // A legal swap trades its two gems, leaves the rest, and starts a cascade.
  spec before = old @board
  claim every swap: Swap {
    if before.is_at_rest(rules.shape) and before.layout().is_legal(swap) and pair == swap.pair() {
      @board.fills(rules.shape)
        and @board.layout() == before.layout().swapped(swap)
        and not @is_settled()
    }
  } by {
    board.legal_swap_makes_a_run(before, rules.shape, swap)
  }

  @board.exchange(pair)
  @unsettled = if pair != 0 { @board.runs(rules.shape) } else { @unsettled }
}

// Has the next cascade clear the whole board for no credit, which deals it again.
pub inline fn Game.deal_again<n>(edit self, rules: Rules) {
  claim if (old self).is_sound(rules) and (old self).is_settled() { @is_sound(rules) }
  claim @moves() == (old self).moves() and not @is_settled() and @is_dealing() and @scored() == 0

  @unsettled = rules.shape
  @progress |= 1
}

// Returns the gems that the next step of the cascade clears for credit.
pub inline fn Game.scored<n>(self) -> Cells {
  if @is_dealing() { 0 } else { @cleared() }
}

inline fn Game.cleared<n>(self) -> Cells {
  if fills_at_once(n) { @unsettled } else { @unsettled & @board.occupied() }
}

// With four or eight colors, every face of the die is a color. So after its deal has begun, such a
// board is full between any two steps.
inline fn fills_at_once(colors: Int) -> Bool { colors == 4 or colors == 8 }

// A board in the middle of a step: its three digits, and then the cells that have a gem.
pub type Falling = [Cells; 4]

// Begins a step of the cascade, on a board that hasn't settled. It clears the runs, and packs each
// column down, past its holes too.
pub inline fn Game.drop<n>(self, rules: Rules) -> Falling {
  occupied = if fills_at_once(n) { rules.shape } else { @board.occupied() }
  digits = @board.digits()
  fall = Fall.of(@cleared() | rules.holes.cells)
  [
    fall.pack(digits.ones),
    fall.pack(digits.twos),
    fall.pack(digits.fours),
    fall.pack(occupied & ~@unsettled),
  ]
}

// Ends the step, once the gems have been lifted back over the holes, by rolling a few times for the
// empty cells. Any that are still empty get more rolls in the next step, and only a full board is
// searched for runs.
pub inline fn Game.refill<n>(edit self, fallen: Falling, rules: Rules) {
  // It leaves the fallen gems alone, and adds at most one gem to each of the shape's other cells.
  spec landed = layout_of<n>(fallen, rules)
  claim if landed.has_colors_below(n) {
    @board.has_no_overlap()
      and @board.layout().only(landed.gems) == landed
      and (@marks_runs(rules) or @marks_empty_cells(rules))
  }

  var digits = digits_of<n>(fallen)
  empty = roll_for(rules.shape & ~fallen[3], edit @dice, edit digits)

  proof rolling_completes_the_board(digits_of<n>(fallen), digits, rules.shape, fallen[3], empty)
  @board = Board.of(digits, rules.shape & ~empty)
  @unsettled = if empty != 0 { empty } else { digits.runs(rules.shape) }
}

// Returns the cells that are still empty.
inline fn roll_for<n>(cells: Cells, edit dice: Dice, edit digits: Digits<n>) -> Cells {
  claim digits.fills_in(old digits, cells, result)

  // Five colors waste the most faces of the die, and three have the most cells to fill.
  var empty = dice.roll_colors(cells, edit digits)
  proof rolls_add_up(old digits, cells)
  if not fills_at_once(n) { empty = dice.roll_again(empty, edit digits) }
  if n == 3 or n == 5 { empty = dice.roll_again(empty, edit digits) }
  empty
}

inline fn digits_of<n>(falling: Falling) -> Digits<n> {
  Digits { ones: falling[0], twos: falling[1], fours: falling[2] }
}

// Says what's true of a game between any two steps. No cell has two gems and no hole has one, and
// `unsettled` is right about the board.
pub spec fn Game.is_sound<n>(self, rules: Rules) -> Bool {
  opaque

  @board.has_no_overlap()
    and @moves() <= rules.move_limit
    and (@marks_runs(rules) or @marks_empty_cells(rules) or @awaits_a_deal(rules))
}

spec fn Game.marks_runs<n>(self, rules: Rules) -> Bool {
  @board.layout().gems == rules.shape and @board.layout().has_runs_at(@unsettled)
}

spec fn Game.marks_empty_cells<n>(self, rules: Rules) -> Bool {
  gems = @board.layout().gems
  gems & ~rules.shape == 0
    and @unsettled == rules.shape & ~gems
    and @unsettled != 0
    and if fills_at_once(n) { gems == 0 and @is_dealing() }
}

// Says whether the board had no legal move, and is about to be cleared.
pub spec fn Game.awaits_a_deal<n>(self, rules: Rules) -> Bool {
  @board.layout().gems == rules.shape and @unsettled == rules.shape and @is_dealing()
}

// These give each step's result as a value, for claims.
pub spec fn Game.after_fall<n>(self, rules: Rules) -> Game<n> { @refilled(@fallen(rules), rules) }

pub spec fn Game.refilled<n>(self, fallen: Falling, rules: Rules) -> Game<n> {
  opaque

  var game = self
  game.refill(fallen, rules)
  game
}

pub spec fn Game.rolled_to_aim<n>(
  self,
  legal: Swaps,
  rules: Rules,
  has_met_goals: Bool,
) -> (Game<n>, Bool) {
  opaque

  claim result.0 == Game { ..self, dice: result.0.dice }
  claim if @is_turn(rules, has_met_goals) and not legal.is_empty() and rules.skill != 0 {
    result.1 == (@dice.picked(100) < rules.skill)
  } else {
    result.0 == self and not result.1
  }

  var game = self
  aims = game.roll_to_aim(legal, rules, has_met_goals)
  (game, aims)
}

pub spec fn Game.after_move<n>(self, options: Swaps, rules: Rules, has_met_goals: Bool) -> Game<n> {
  opaque

  claim if not @is_settled() { result == self }

  (game, choice) = @chosen(options, rules, has_met_goals)
  game.swapped(choice.pair(), rules)
}

pub spec fn Game.chosen<n>(
  self,
  options: Swaps,
  rules: Rules,
  has_met_goals: Bool,
) -> (Game<n>, Choice) {
  opaque

  claim result.0.board == @board and result.0.unsettled == @unsettled

  var game = self
  choice = game.choose(options, rules, has_met_goals)
  (game, choice)
}

pub spec fn Game.swapped<n>(self, pair: Cells, rules: Rules) -> Game<n> {
  opaque

  claim result.dice == @dice and result.progress == @progress

  var game = self
  game.swap(pair, rules)
  game
}

pub spec fn Game.dealt_again<n>(self, rules: Rules) -> Game<n> {
  var game = self
  game.deal_again(rules)
  game
}

// Returns what `drop` does, once it has been lifted back over the holes.
pub spec fn Game.fallen<n>(self, rules: Rules) -> Falling {
  opaque

  packed = @drop(rules)
  rises = rules.holes.rises
  [
    lifted(rises, packed[0]),
    lifted(rises, packed[1]),
    lifted(rises, packed[2]),
    lifted(rises, packed[3]),
  ]
}

spec fn layout_of<n>(fallen: Falling, rules: Rules) -> Layout {
  digits_of<n>(fallen).layout(fallen[3] & rules.shape)
}

// A game is marked as settled exactly when its board is full and has no run.
pub proof fn settled_means_at_rest<n>(game: Game<n>, rules: Rules) {
  require game.is_sound(rules)
  claim game.is_settled() == (game.board.is_at_rest(rules.shape) and not game.awaits_a_deal(rules))

  layout.runs_are_unique(game.board.layout(), game.unsettled, 0)
}

// A step of a cascade clears the marked cells of a full board, and the other gems fall. If the last
// step left cells empty, no gem moves.
pub proof fn a_fall_is_sound<n>(game: Game<n>, rules: Rules) {
  require game.is_sound(rules)

  spec before = game.board.layout()
  spec after = game.after_fall(rules)
  spec landed = layout_of<n>(game.fallen(rules), rules)
  claim if before.gems == rules.shape {
    before.falls_to(landed, game.unsettled)
  } else {
    landed == before
  }

  claim after.board.layout().only(landed.gems) == landed
  claim after.is_sound(rules) and after.progress == game.progress

  // It scores just the gems that are in a run, and none in a deal or while cells are empty.
  claim if before.gems == rules.shape and not game.is_dealing() {
    before.has_runs_at(game.scored())
  } else {
    game.scored() == 0
  }

  board.colors_are_real(game.board)
  if before.gems == rules.shape {
    a_full_board_lands(game, rules)
    gravity.gems_fall(before, game.unsettled)
    layout.falling_makes_no_color(before, landed, game.unsettled, n)
  } else {
    a_part_of_a_board_stays(game, rules)
  }
}

// Given options that are legal, a game moves exactly if it has settled, isn't over and has one. Its
// move is the one that its dice pick.
pub proof fn a_pick_is_sound<n>(game: Game<n>, options: Swaps, rules: Rules, has_met_goals: Bool) {
  spec before = game.board.layout()
  spec is_turn = game.is_settled() and not game.is_over(rules, has_met_goals)

  require game.is_sound(rules)
  require every swap: Swap {
    if is_turn and options.has(swap) { before.is_legal(swap) }
  }

  spec after = game.after_move(options, rules, has_met_goals)
  claim after.is_sound(rules)
  claim if is_turn and options.count() != 0 {
    after.moves() == game.moves() + 1
      and not after.is_settled()
      and not after.is_dealing()
      and after.board.layout().has_runs_at(after.unsettled)
      and any swap: Swap {
        options.has(swap)
          and is_picked(swap, options, game.dice)
          and after.board.layout() == before.swapped(swap)
      }
  } else {
    after == game
  }

  settled_means_at_rest(game, rules)
  unfold game.after_move(options, rules, has_met_goals)
  unfold game.chosen(options, rules, has_met_goals)
  (chosen, choice) = game.chosen(options, rules, has_met_goals)
  unfold chosen.swapped(choice.pair(), rules)
  if is_turn and options.count() != 0 {
    board.legal_swap_makes_a_run(game.board, rules.shape, choice.swap())
    prove choice.pair() == choice.swap().pair()
    prove game.moves() < rules.move_limit
    prove after.moves() == game.moves() + 1
    prove after.marks_runs(rules)
  }
}
