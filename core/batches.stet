// Plays a seed's first games on all cores, in batches, and adds up their tallies.
import parallel
import ./outcome { Outcome }
import ./results { Results }
import ./rules { Rules }
import ./series { Series }
import ./tally { Tally }

pub type GameCount = Int where 1 <= it <= 1 << 56

const max_batches = 128

pub fn play(rules: Rules, games: GameCount, seed: Int) -> Tally {
  claim result.games == games and is_of_first_games(result, seed, rules)

  batches = batches_of(games, seed)
  var parts = List.filled(batches.size, Results.new(0, keeps_outcomes: false))
  parallel.each_index(batches.size, i => {
    invariant every done in 0..i { batches[done].has_results(parts[done], rules) }

    parts[i] = batches[i].play(rules, keeps_outcomes: false)
  })

  var total = Tally.new()
  spec var all = List<Outcome>()
  for i, part in parts {
    invariant total.games == if i < batches.size { batches[i].first } else { games }

    // The total counts just the games of the batches so far, whose outcomes are in `all`.
    invariant Series { seed, first: 0, count: total.games }.has_outcomes(all, rules)
      and total.counts(all)

    spec before = total
    total.merge(part.tally)
    proof tally.counts_add_up(before, all, part.tally, part.all, total)
    proof series.outcomes_join(
      Series { seed, first: 0, count: before.games },
      all,
      batches[i],
      part.all,
      rules,
    )
    spec all = all + part.all
  }

  // Those outcomes are the history that the claim asks for.
  prove total.counts(History { outcomes: all }.outcomes)
  total
}

fn batches_of(games: GameCount, seed: Int) -> List<Series> {
  // They start at game 0, and each ends where the next starts.
  claim result.size >= 1 and result[0].first == 0
  claim every i, batch in result {
    batch.seed == seed
      and batch.first + batch.count == if i + 1 < result.size { result[i + 1].first } else { games }
  }

  batches = batch_count(games)
  List.filled_by(batches, batch => {
    first = batch_start(batch, batches, games)
    Series { seed, first, count: batch_start(batch + 1, batches, games) - first }
  })
}

// Lanes stand idle at the end of each batch, which costs as much as about 20 games. Cores stand
// idle while the last batch ends. So batches start large and get steadily smaller, down to about 25
// games.
fn batch_count(games: GameCount) -> Int { (games / 25).isqrt().clamp(1, max_batches) }

// Returns the number of a batch's first game. After the last batch, that's the number of games.
fn batch_start(batch: Int, batches: Int, games: GameCount) -> Size {
  require 0 <= batch <= batches, 1 <= batches <= max_batches
  claim (batch != 0 or result == 0) and (batch != batches or result == games)

  left = batches - batch
  games - Int(i128(games) * left * left / (batches * batches))
}

pub spec data History { outcomes: List<Outcome> }

// Says whether the tally counts each of the seed's first games once, as it ends if it's played
// alone.
pub spec fn is_of_first_games(tally: Tally, seed: Int, rules: Rules) -> Bool {
  tally.games >= 1 and any history: History {
    Series { seed, first: 0, count: tally.games }.has_outcomes(history.outcomes, rules)
      and tally.counts(history.outcomes)
  }
}
