import ../test/support/bitboards { board_of, swaps_of }
import ../test/support/grid { bitboard_of }
import ../test/support/positions { Position }

// Returns a pool of a seed's games, which have all settled in this position.
fn pool_at(position: Position, rules: Rules, seed: Int = 1) -> Pool<4> {
  var pool = Pool<4>.new()
  board = board_of<4>(positions.board())
  for number in 0..capacity {
    (place, dice) = (pool.grow(), Dice.new(seed, number))
    pool.start(place, rules, dice, number)
    pool.put(place, Game { board, dice, unsettled: 0, progress: 0 })
    for i, target in rules.targets {
      if target.kind is :any_gems or target.kind == :gems_of(positions.yellow) {
        pool.wanted[i][place] -= u64(position.yellow_cleared)
      }
    }
  }

  pool.settled = pool.size
  pool
}

test "a swap is worth what its runs add to the goals" {
  position = positions.all[each(0..positions.all.size)]
  rules = Rules.of(position.level())
  pairs = positions.swaps.map(swap => bitboard_of([swap.from, swap.to]))
  expect pool_at(position, rules).worths(0, row_of(lane => pairs[lane % 4]), rules)
    == row_of(lane => u64(position.worths[lane % 4]))
}

test "a game that aims picks from the best swaps, and one beside it that doesn't from all" {
  position = positions.all[each(0..positions.all.size)]
  rules = Rules.of(position.level())
  pool = pool_at(position, rules)
  aims = row_of(lane => u64(lane % 2))
  options = pool.options(0, pool.load(0).legal_swaps(rules), aims, rules)
  for lane in 0..lane_count {
    expect options.get(lane)
      == if aims[lane] == 1 { swaps_of(position.best_swaps()) } else { swaps_of(positions.swaps) }
  }
}

// Counts how often each of the position's swaps is made, in this many full pools.
fn swap_counts(position: Position, skill: Int, pools: Int) -> [Int; 4] {
  rules = Rules.of(position.level(), skill)
  var counts = [0; 4], turn = Turn.new()
  for seed in 0..pools {
    var pool = pool_at(position, rules, seed)
    pool.make_moves(rules, edit turn)
    for i, swap in positions.swaps {
      var swapped = positions.board()
      swapped.exchange(swap)
      expected = board_of<4>(swapped)
      for place in 0..capacity { counts[i] += Int(pool.game(place).board == expected) }
    }
  }

  counts
}

test "a move is aimed as often as the skill says, and swaps that tie are equally likely" {
  position = positions.all[each(0..positions.all.size)]
  (skill, pools) = (each(0, 30, 100), 50)
  counts = swap_counts(position, skill, pools)
  expect counts.sum() == pools * capacity

  // Each count is within five standard deviations of its mean, and so is exact if it's certain.
  (aimed, games, best) = (F64(skill) / 100.0, F64(counts.sum()), position.best_swaps())
  for i, swap in positions.swaps {
    chance = (1.0 - aimed) / 4.0 + if best.has(swap) { aimed / F64(best.size) } else { 0.0 }
    expect (F64(counts[i]) - games * chance).abs() <= 5.0 * (games * chance * (1.0 - chance)).sqrt()
  }
}
