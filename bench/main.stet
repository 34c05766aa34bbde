// Times a designer's pass over a whole game, in which each of 200 levels is estimated from 20,000
// games and compared with the one before. Its argument is the number of passes.
//
// The answers go to standard output, so that two builds can be compared, and the times to the log.
import matchthree { Color, Estimate, Goal, Level }
import random

const level_count = 200
const games = 20_000

fn main() {
  passes = Env.args().first()?.to_int() else 3
  levels = List.filled_by(level_count, made_up_level)
  var time_by_colors = [0s; 9], total = 0s
  for seed in 0..passes {
    var previous: Estimate? = none, wins = 0, harder = 0, reshuffles = 0, mean_moves = 0.0
    for level in levels {
      start = Clock.monotonic()
      estimate = matchthree.estimate(level, games, seed)
      if previous is some(before) and estimate.compared_with(before) is :harder { harder += 1 }
      took = Clock.monotonic() - start

      time_by_colors[level.colors.size] += took
      total += took
      wins += estimate.wins
      reshuffles += estimate.reshuffles
      mean_moves += (estimate.mean_moves() else 0.0) / F64(level_count)
      previous = estimate
    }

    Console.print("{wins} wins in {mean_moves} moves, {reshuffles} reshuffles, {harder} harder")
  }

  for colors in 3..=8 {
    count = levels.count(level => level.colors.size == colors)
    Log.line("{count} levels with {colors} colors: {(time_by_colors[colors] / passes).ms()} ms")
  }

  Log.line("a pass: {(total / passes).ms()} ms")
}

// Like a designer, this tries goals until the level is neither hopeless nor a gift.
fn made_up_level(number: Int) -> Level {
  var rng = random.new(number)
  color_count = if number % 20 == 0 { [3, 7, 8][number / 20 % 3] } else { rng.between(4, 6) }
  colors = rng.sample(Color.all, color_count)
  loop {
    shape = made_up_shape(edit rng, has_holes: number % 2 == 1)
    move_limit = rng.between(15, 40)
    gems_per_move = rng.between(3, [60, 14, 8, 6, 5, 5][color_count - 3])
    goals = made_up_goals(edit rng, colors, move_limit * gems_per_move)
    level = Level { shape, colors, move_limit, goals }
    trial = matchthree.estimate(level, 200, number) catch :unreachable_jelly(_, _) { continue }
    if 0.01 <= trial.win_rate() <= 0.9 { return level }
  }
}

fn made_up_shape(edit rng: random.Rng, has_holes: Bool) -> Text {
  width = rng.between(6, 8)
  var rows = List.filled(rng.between(6, 8), List.filled(width, u8('.')))
  for (symbol, count) in [(u8('#'), if has_holes { rng.between(1, 4) } else { 0 }), ('j', 5)] {
    for _ in 0..count {
      (row, column) = (rng.below(rows.size), rng.below(width))
      rows[row][column] = symbol
      rows[row][width - 1 - column] = symbol
    }
  }

  rows.map(row => row.utf8_lossy()).join("\n")
}

// Returns goals of one, two or all three kinds, for a game that clears about this many gems.
fn made_up_goals(edit rng: random.Rng, colors: [Color], gems: Int) -> List<Goal> {
  kinds = rng.between(1, 7)
  var goals = List<Goal>()
  if kinds & 1 != 0 { goals.push(:clear_gems(gems)) }
  if kinds & 2 != 0 { goals.push(:clear_jelly) }
  if kinds & 4 != 0 {
    for color in rng.sample(colors, rng.between(1, 3)) {
      goals.push(:collect(color, gems / colors.size))
    }
  }

  goals
}
