// What an estimate's counts say about its level.
part of estimate

pub type Comparison = harder | easier | too_close_to_call

// Returns the share of the games that were won, from 0 to 1.
pub fn Estimate.win_rate(self) -> F64 { @sample().rate() }

// With 95% confidence, the level's true win rate is within this much of `win_rate`.
pub fn Estimate.margin_of_error(self) -> F64 { @sample().margin() }

// Returns the range that has the true win rate, with 95% confidence. Near 0 or 1, one side of it is
// shorter than the margin of error.
pub fn Estimate.interval(self) -> Interval { @sample().interval() }

// Returns the mean number of moves in a win, or none if no game was won.
pub fn Estimate.mean_moves(self) -> F64? {
  if @wins == 0 { return none }
  var total = 0.0
  for moves, wins in @wins_by_moves { total += F64(moves) * F64(wins) }
  total / F64(@wins)
}

// Returns the fewest moves that were enough for half of the wins, or none if no game was won.
pub fn Estimate.median_moves(self) -> Int? {
  var so_far = 0
  for moves, wins in @wins_by_moves {
    so_far += wins
    if 2 * so_far >= @wins { return moves }
  }

  none
}

// Says whether this level is harder than another, which means that it's won less often. It goes
// by the win rates alone, so estimate both at the same skill.
pub fn Estimate.compared_with(self, other: Estimate) -> Comparison {
  if @sample().is_clearly_below(other.sample()) { return :harder }
  if other.sample().is_clearly_below(@sample()) { :easier } else { :too_close_to_call }
}

fn Estimate.sample(self) -> Sample { Sample { wins: @wins, games: @games } }
