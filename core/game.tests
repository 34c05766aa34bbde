import ../test/support/levels { random_level }
import ../test/support/plain

// Plays one game, and checks each of its steps.
fn play_alone<n>(rules: Rules, seed: Int) -> Outcome {
  var game = Game<n>.new(rules, Dice.new(seed, 0))
  loop {
    while game.refill(rules) != 0 {}
    expect game.board.occupied() == rules.shape
    expect game.board.gems.sum(gems => gems.count_ones()) == rules.shape.count_ones()

    before = copy game
    is_over = game.advance(rules)
    if before.board.runs() != 0 { expect game.moves == before.moves and not is_over }
    if game.moves != before.moves { expect game.board.occupied() != rules.shape }
    if is_over {
      expect game == before
      return game.outcome()
    }
  }
}

fn expect_same_as_plain<n>(seed: Int) {
  level = random_level(seed, n)
  expect play_alone<n>(Rules.of(level), seed) == plain.play(level, seed, 0)
}

test "a game with few colors ends as the plain one does" (seed: Int) {
  expect_same_as_plain<3>(seed)
  expect_same_as_plain<4>(seed)
}

test "a game with many colors ends as the plain one does" (seed: Int) {
  expect_same_as_plain<5>(seed)
  expect_same_as_plain<8>(seed)
}
