import ../test/support/bitboards { board_of, swaps_of }
import ../test/support/grid { bitboard_of }
import ../test/support/positions { Position }

// Returns a pool with a row of games that have all settled in this position.
fn pool_at(position: Position, rules: Rules) -> Pool<4> {
  var pool = Pool<4>.new()
  board = board_of<4>(positions.board())
  for number in 0..lane_count {
    (place, dice) = (pool.grow(), Dice.new(1, number))
    pool.start(place, rules, dice, number)
    pool.put(place, Game { board, dice, unsettled: 0, progress: 0 })
    for i, target in rules.targets {
      if target.kind is :any_gems or target.kind == :gems_of(positions.yellow) {
        pool.wanted[i][place] -= u64(position.yellow_cleared)
      }
    }
  }

  pool
}

test "a swap is worth what its runs add to the goals" {
  position = positions.all[each(0..positions.all.size)]
  rules = Rules.of(position.level())
  pairs = positions.swaps.map(swap => bitboard_of([swap.from, swap.to]))
  expect pool_at(position, rules).worths(0, row_of(lane => pairs[lane % 4]), rules)
    == row_of(lane => u64(position.worths[lane % 4]))
}

test "a game that aims picks from the best swaps, and one beside it that doesn't from all" {
  position = positions.all[each(0..positions.all.size)]
  rules = Rules.of(position.level())
  pool = pool_at(position, rules)
  aims = row_of(lane => u64(lane % 2))
  options = pool.options(0, pool.load(0).legal_swaps(rules), aims, rules)
  for lane in 0..lane_count {
    expect options.get(lane)
      == if aims[lane] == 1 { swaps_of(position.best_swaps()) } else { swaps_of(positions.swaps) }
  }
}
