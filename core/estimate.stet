// Plays a level's games on all cores, reports on them, and combines those reports.
part proofs/estimate

import parallel
import ./confidence { Interval, Sample }
import ./level { Level }
import ./outcome { Outcome }
import ./results { Results }
import ./rules { Rules, Skill }
import ./series { Series }
import ./tally { Tally }

pub type GameCount = Int where 1 <= it <= 1 << 56

const max_batches = 128

pub type Estimate {
  pub readonly games: Size,
  pub readonly wins: Size,
  // Item m is the number of wins that took m moves. The list ends at the longest win.
  pub readonly wins_by_moves: List<Size>,
  // How many times, in all the games, a move left no legal move and the board was dealt again.
  pub readonly reshuffles: Size,
  // The skill that the games were played at.
  pub readonly skill: Skill,
  level: Level,
  // For each seed that was played, the tally of its first games.
  tallies: Map<Int, Tally>,
} where 1 <= games and wins <= games
  // The public counts are the total of those tallies.
  claim @wins == @wins_by_moves.sum()
    and Tally.of(@games, @reshuffles, @wins_by_moves).is_total_of(@tallies.values())

// Estimates are equal if they report the same, whichever levels and seeds they came from.
Estimate is Equal {
  fn equals(self, other: Self) -> Bool {
    @games == other.games
      and @wins == other.wins
      and @wins_by_moves == other.wins_by_moves
      and @reshuffles == other.reshuffles
      and @skill == other.skill
  }
}

pub type Comparison = harder | easier | too_close_to_call

pub type CombineError = levels_differ | skills_differ

CombineError is Shown {
  fn text(self) -> Text {
    match self {
      :levels_differ => "the estimates can't be combined, since their levels differ"
      :skills_differ => "the estimates can't be combined, since their skills differ"
    }
  }
}

// `rules` are those of `level`.
pub fn by_playing(level: Level, rules: Rules, games: GameCount, seed: Int) -> Estimate {
  claim counts_each_game_once(result, rules) and is_of_one_seed(result, seed, games)
  claim result.games == games and result.skill == rules.skill and result.level == level

  batches = batches_of(games, seed)
  var parts = List.filled(batches.size, Results.new(0, keeps_outcomes: false))
  parallel.each_index(batches.size, i => {
    invariant every done in 0..i { batches[done].has_results(parts[done], rules) }

    parts[i] = batches[i].play(rules, keeps_outcomes: false)
  })

  var total = Tally.new()
  spec var all = List<Outcome>()
  for i, part in parts {
    invariant total.games == if i < batches.size { batches[i].first } else { games }
    invariant Series { seed, first: 0, count: total.games }.has_outcomes(all, rules)
      and total.counts(all)

    spec before = total
    total.merge(part.tally)
    proof tally.counts_add_up(before, all, part.tally, part.all, total)
    proof series.outcomes_join(
      Series { seed, first: 0, count: before.games },
      all,
      batches[i],
      part.all,
      rules,
    )
    spec all = all + part.all
  }

  prove total.counts(History { outcomes: all }.outcomes)
  of_tallies(level, rules.skill, Map.of_pairs([(seed, total)]))
}

// Returns one estimate of the games that the two were made from, and plays none. A game that's in
// both counts once, so only another seed, or more games of a seed, tells anything new.
pub fn Estimate.combined_with(self, other: Estimate) -> Estimate fails CombineError {
  claim Series.play never called
  claim (fails :levels_differ) == (@level != other.level)
  claim (fails :skills_differ) == (@level == other.level and @skill != other.skill)
  claim if succeeds { result.level == @level and result.skill == @skill }

  claim if succeeds {
    every seed: Int {
      result.games_of(seed) == max(@games_of(seed), other.games_of(seed))
    }
  }

  claim if succeeds {
    every seed, tally in result.tallies {
      @tallies.get(seed) == tally or other.tallies.get(seed) == tally
    }
  }

  if @level != other.level { fail :levels_differ }
  if @skill != other.skill { fail :skills_differ }
  of_tallies(@level, @skill, union(@tallies, other.tallies))
}

// Every tally starts from its seed's first game, so the larger of two has all of the other's games.
fn union(a: Map<Int, Tally>, b: Map<Int, Tally>) -> Map<Int, Tally> {
  claim every seed: Int {
    games_in(result, seed) == max(games_in(a, seed), games_in(b, seed))
  }

  claim every seed, tally in result { a.get(seed) == tally or b.get(seed) == tally }

  var tallies = copy a
  for seed, tally in b {
    if tally.games > (tallies.get(seed)?.games else 0) { tallies[seed] = tally }
  }

  tallies
}

fn of_tallies(level: Level, skill: Skill, take tallies: Map<Int, Tally>) -> Estimate {
  claim result.level == level and result.skill == skill and identical(result.tallies, tallies)

  var total = Tally.new()
  parts = tallies.values()
  for i, part in parts {
    invariant total.is_total_of(parts[..i])

    total.merge(part)
  }

  Estimate {
    games: total.games,
    wins: total.wins(),
    wins_by_moves: total.wins_by_moves,
    reshuffles: total.reshuffles,
    skill,
    level: copy level,
    tallies,
  }
}

fn batches_of(games: GameCount, seed: Int) -> List<Series> {
  // They start at game 0, and each ends where the next starts.
  claim result.size >= 1 and result[0].first == 0
  claim every i, batch in result {
    batch.seed == seed
      and batch.first + batch.count == if i + 1 < result.size { result[i + 1].first } else { games }
  }

  batches = batch_count(games)
  List.filled_by(batches, batch => {
    first = batch_start(batch, batches, games)
    Series { seed, first, count: batch_start(batch + 1, batches, games) - first }
  })
}

// Lanes stand idle at the end of each batch, which costs as much as about 20 games. Cores stand
// idle while the last batch ends. So batches start large and get steadily smaller, down to about 25
// games.
fn batch_count(games: GameCount) -> Int { (games / 25).isqrt().clamp(1, max_batches) }

// Returns the number of a batch's first game. After the last batch, that's the number of games.
fn batch_start(batch: Int, batches: Int, games: GameCount) -> Size {
  require 0 <= batch <= batches, 1 <= batches <= max_batches
  claim (batch != 0 or result == 0) and (batch != batches or result == games)

  left = batches - batch
  games - Int(i128(games) * left * left / (batches * batches))
}

// Returns the share of the games that were won, from 0 to 1.
pub fn Estimate.win_rate(self) -> F64 { @sample().rate() }

// With 95% confidence, the level's true win rate is within this much of `win_rate`.
pub fn Estimate.margin_of_error(self) -> F64 { @sample().margin() }

// Returns the range that has the true win rate, with 95% confidence. Near 0 or 1, one side of it is
// shorter than the margin of error.
pub fn Estimate.interval(self) -> Interval { @sample().interval() }

// Returns the mean number of moves in a win, or none if no game was won.
pub fn Estimate.mean_moves(self) -> F64? {
  if @wins == 0 { return none }
  var total = 0.0
  for moves, wins in @wins_by_moves { total += F64(moves) * F64(wins) }
  total / F64(@wins)
}

// Returns the fewest moves that were enough for half of the wins, or none if no game was won.
pub fn Estimate.median_moves(self) -> Int? {
  var so_far = 0
  for moves, wins in @wins_by_moves {
    so_far += wins
    if 2 * so_far >= @wins { return moves }
  }

  none
}

// Says whether this level is harder than another, which means that it's won less often. It goes
// by the win rates alone, so estimate both at the same skill.
pub fn Estimate.compared_with(self, other: Estimate) -> Comparison {
  if @sample().is_clearly_below(other.sample()) { return :harder }
  if other.sample().is_clearly_below(@sample()) { :easier } else { :too_close_to_call }
}

fn Estimate.sample(self) -> Sample { Sample { wins: @wins, games: @games } }

Estimate is Shown {
  fn text(self) -> Text {
    // The margin has to reach both ends of the interval from the rate as it's shown.
    rate = (@win_rate() * 10_000.0).round() / 10_000.0
    reach = max(@margin_of_error(), confidence.reach(@interval(), rate))
    margin = (reach * 10_000.0).ceil() / 10_000.0
    var won = "won {@wins} of {@games} ({percent(rate)} ± {percent(margin)})"
    if @skill > 0 { won.add(" at skill {@skill}") }
    mean = @mean_moves() else return won
    "{won}, in {mean.to_fixed(1)} moves on average"
  }
}

fn percent(share: F64) -> Text { "{(share * 100.0).to_fixed(2)}%" }

spec data History { outcomes: List<Outcome> }

// Returns the estimate's public counts as a Tally, in whose terms the claims are stated.
pub spec fn total_of(estimate: Estimate) -> Tally {
  Tally.of(estimate.games, estimate.reshuffles, estimate.wins_by_moves)
}

// Says whether the estimate counts these games, and no others.
pub spec fn Estimate.counts(self, outcomes: [Outcome]) -> Bool {
  @games == outcomes.size and total_of(self).counts(outcomes)
}

// Returns how many of a seed's first games the estimate was made from.
pub spec fn Estimate.games_of(self, seed: Int) -> Int { games_in(@tallies, seed) }

spec fn games_in(tallies: Map<Int, Tally>, seed: Int) -> Int { tallies.get(seed)?.games else 0 }

// Says whether the estimate was made from these first games of one seed, and from no others.
pub spec fn is_of_one_seed(estimate: Estimate, seed: Int, games: Int) -> Bool {
  every other: Int {
    estimate.games_of(other) == if other == seed { games } else { 0 }
  }
}

// This is the law of every estimate, whether it was played or combined. It says that the estimate
// counts each of the games that it was made from once, as the game ends if it's played alone.
pub spec fn counts_each_game_once(estimate: Estimate, rules: Rules) -> Bool {
  every seed, tally in estimate.tallies { is_of_first_games(tally, seed, rules) }
}

spec fn is_of_first_games(tally: Tally, seed: Int, rules: Rules) -> Bool {
  tally.games >= 1 and any history: History {
    Series { seed, first: 0, count: tally.games }.has_outcomes(history.outcomes, rules)
      and tally.counts(history.outcomes)
  }
}
