// How far a win rate from a sample of games can be trusted.

// 95% of a normal distribution is within this many standard deviations of its mean.
const z = 1.959963984540054

pub data Sample { wins: Size, games: Size } where 1 <= games and wins <= games

// The win rates that a sample is consistent with, from 0 to 1.
pub data Interval { low: F64, high: F64 }

// Returns the distance from a rate to the interval's farther end.
pub fn margin_around(interval: Interval, rate: F64) -> F64 {
  max(rate - interval.low, interval.high - rate)
}

pub fn Sample.rate(self) -> F64 { F64(@wins) / F64(@games) }

// Returns Wilson's 95% interval, with a continuity correction. The textbook interval would have no
// width at all if no game or every game were won.
pub fn Sample.interval(self) -> Interval {
  Interval { low: 1.0 - highest_rate(@games - @wins, @games), high: highest_rate(@wins, @games) }
}

// The interval is lopsided near 0 and 1, so this is the longer of its two sides.
pub fn Sample.margin(self) -> F64 { margin_around(@interval(), @rate()) }

// Says whether this rate is lower than the other by more than chance would explain. That's so if
// Newcombe's 95% interval for their difference leaves out 0.
pub fn Sample.is_clearly_below(self, other: Sample) -> Bool {
  room_above = @interval().high - @rate()
  room_below = other.rate() - other.interval().low
  other.rate() - @rate() > (room_above * room_above + room_below * room_below).sqrt()
}

fn highest_rate(wins: Int, games: Int) -> F64 {
  if wins == games { return 1.0 }
  n = F64(games)

  // With a single loss, Wilson's bound is a little too low. This is the rate at which all the games
  // are won 95% of the time.
  if wins == games - 1 { return F64(0.95).pow(1.0 / n) }

  corrected = F64(wins) + 0.5
  spread = z * (corrected * (F64(games - wins) - 0.5) / n + z * z / 4.0).sqrt()
  (corrected + z * z / 2.0 + spread) / (n + z * z)
}
