import ./positions

// On a strip of four cells, every move clears exactly three gems, so some answers are known.
fn strip(move_limit: Int, gems: Int) -> Level {
  Level { shape: "....", colors: [:red, :green, :blue], move_limit, goals: [:clear_gems(gems)] }
}

test "the generator gives its authors' numbers" {
  var generator = Generator { s0: 1, s1: 2 }
  expect generator.next() == 393_217
  expect generator.next() == 669_327_710_093_319
  expect generator.next() == 1_732_421_326_133_921_491
}

test "a game stops at the move that meets its goal, even if that's the last" (seed: Int) {
  outcome = play(strip(each(1, 9), 3), seed, 0)
  expect outcome.is_won and outcome.moves == 1 and outcome.reshuffles == 0
}

test "a game that runs out of moves is lost, and ends on a full board" (seed: Int) {
  outcome = play(strip(4, 1000), seed, 0)
  expect not outcome.is_won and outcome.moves == 4
  expect outcome.gems.sum() == 0b1111
}

test "a board with no legal move is dealt again" {
  expect play(strip(30, 1000), 1, 0).reshuffles > 0
}

test "jelly is cleared from a strip, but not from a cell that juts out of it" {
  (shape, is_in_strip) = each((".###\n.j..", true), ("j###\n....", false))
  level = Level { ..strip(5, 1), shape }
  expect clears_some_jelly(level, 1) == is_in_strip
  expect has_jelly_in_a_changing_line(level) == is_in_strip
}

test "a swap is worth what its runs add to the goals, and the best are those worth the most" {
  position = positions.all[each(0..positions.all.size)]
  var game = Game { ..Game.new(position.level(), 1, 0), grid: positions.board() }
  game.cleared_by_color[positions.yellow] = position.yellow_cleared
  expect game.grid.legal_swaps() == positions.swaps
  expect positions.swaps.map(swap => game.worth(swap)) == position.worths
  expect game.best_swaps() == position.best_swaps()
}
