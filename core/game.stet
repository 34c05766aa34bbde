// One game, as a machine whose every step runs the same instructions, whether the game is being
// dealt, is about to move or is in a cascade. That lets games in different phases share a vector.
//
// So an `if` here only chooses between values, and `&` and `|` stand for `and` and `or`. Counters
// use wrapping operators, since a guard would be a branch. None can pass the move limit.
import ./board { Board, Swaps }
import ./cells { Cells }
import ./colors { each_color }
import ./dice { Dice }
import ./gravity { Fall }
import ./outcome { Outcome }
import ./rules { Rules }

// A game with n colors. Call `refill` until it returns no cells, then `advance`, and repeat.
pub data Game<n> {
  board: Board<n>,
  dice: Dice,
  moves: u64,
  reshuffles: u64,
  // The cells where a cleared gem counts toward the goals: none from a deal until the next move,
  // and otherwise all of them.
  scoring: Cells,
  // What the goals still ask for.
  gems_wanted: u64,
  colors_wanted: [u64; n],
  jelly: Cells,
}

// Returns a game whose board is empty, so that the first refill deals it.
pub inline fn Game.new<n>(rules: Rules, dice: Dice) -> Game<n> {
  var colors_wanted = [u64(0); n]
  each_color<n>(color => { colors_wanted[color] = rules.targets.by_color[color] })
  Game {
    board: Board { gems: [0; n] },
    dice,
    moves: 0,
    reshuffles: 0,
    scoring: 0,
    gems_wanted: rules.targets.gems,
    colors_wanted,
    jelly: rules.targets.jelly,
  }
}

// Rolls once for each empty cell, and returns those that are still empty.
pub inline fn Game.refill<n>(edit self, rules: Rules) -> Cells {
  new_gems = @dice.roll_colors<n>(rules.shape & ~@board.occupied())
  each_color<n>(color => { @board.gems[color] |= new_gems[color] })
  rules.shape & ~@board.occupied()
}

// Makes a move if the board has settled, then clears its runs and drops the gems above them. A
// board with no legal move is emptied instead. Returns true, and changes nothing, if the game is
// over.
pub inline fn Game.advance<n>(edit self, rules: Rules) -> Bool {
  // While there's a run, the game neither moves nor ends. Otherwise it ends if it's won or spent.
  spec was_settled = (old @board).runs() == 0

  claim if not was_settled { @moves == old @moves }
  claim result == (was_settled and ((old self).has_met_goals() or old @moves == rules.move_limit))

  // It never makes more moves than the level allows.
  claim if old @moves <= rules.move_limit { old @moves <= @moves <= rules.move_limit }

  is_settled = @board.runs() == 0
  is_over = is_settled & (@has_met_goals() | (@moves == rules.move_limit))
  is_turn = is_settled & (not is_over)

  legal = @board.legal_swaps()
  pair = @pick_swap(Swaps {
    across: if is_turn { legal.across } else { 0 },
    up: if is_turn { legal.up } else { 0 },
  })

  has_moved = pair != 0
  is_stuck = is_turn & (not has_moved)
  @board.exchange(pair)
  @moves +%= u64(has_moved)
  @reshuffles +%= u64(is_stuck & (@scoring != 0))
  @scoring = if has_moved { rules.shape } else if is_stuck { 0 } else { @scoring }

  cleared = if is_stuck { rules.shape } else { @board.runs() }
  @score(cleared & @scoring)
  @remove(cleared, rules)
  is_over
}

pub inline fn Game.outcome<n>(self) -> Outcome {
  var outcome = Outcome {
    is_won: @has_met_goals(),
    moves: Int(@moves),
    reshuffles: Int(@reshuffles),
  }

  each_color<n>(color => { outcome.gems[color] = @board.gems[color] })
  outcome
}

inline fn Game.has_met_goals<n>(self) -> Bool {
  var wanted = @gems_wanted | @jelly
  each_color<n>(color => { wanted |= @colors_wanted[color] })
  wanted == 0
}

// Returns the two cells of a random swap, or no cells if there's no swap.
inline fn Game.pick_swap<n>(edit self, swaps: Swaps) -> Cells {
  across_count = cells.count(swaps.across)
  rank = @dice.pick(across_count +% cells.count(swaps.up))
  is_across = rank < across_count
  first = cells.nth(
    if is_across { swaps.across } else { swaps.up },
    if is_across { rank } else { rank -% across_count },
  )

  first | (if is_across { first <<% 1 } else { first <<% cells.side })
}

inline fn Game.score<n>(edit self, cleared: Cells) {
  @jelly &= ~cleared
  @gems_wanted = still_wanted(@gems_wanted, cleared)
  each_color<n>(color => {
    @colors_wanted[color] = still_wanted(@colors_wanted[color], cleared & @board.gems[color])
  })
}

inline fn still_wanted(wanted: u64, cleared: Cells) -> u64 {
  wanted -% min(wanted, cells.count(cleared))
}

inline fn Game.remove<n>(edit self, cleared: Cells, rules: Rules) {
  fall = Fall.of(rules.shape & ~cleared)
  each_color<n>(color => {
    @board.gems[color] = rules.shape_fall.spread(fall.pack(@board.gems[color] & ~cleared))
  })
}
