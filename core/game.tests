import ./outcome { Outcome }
import ../test/support/levels { random_level }
import ../test/support/plain

// Plays one game, and checks each of its steps.
fn play_alone<n>(rules: Rules, seed: Int) -> Outcome {
  var game = Game<n>.new(rules, Dice.new(seed, 0)), outcome = Outcome {}
  var cleared = [u64(0); n], touched: Cells = 0
  loop {
    touched |= game.scored()
    for color in 0..n {
      cleared[color] += cells.count(game.scored() & game.board.gems[color])
    }

    var falling = game.drop(rules)
    for rise in rules.holes.rises {
      for edit word in falling { word = rise.lift(word) }
    }

    game.refill(falling, rules)

    occupied = game.board.occupied()
    expect occupied & ~rules.shape == 0
    expect game.board.gems.sum(gems => gems.count_ones()) == occupied.count_ones()
    expect game.is_settled() == (occupied == rules.shape and game.board.runs(rules.shape) == 0)

    outcome.is_won = rules.targets.all(target => match target.kind {
      :any_gems => cleared.sum() >= target.wanted
      :gems_of(color) => cleared[color] >= target.wanted
      :jelly => target.wanted & ~touched == 0
    })

    before = copy game
    choice = game.choose(game.legal_swaps(rules), rules, outcome.is_won)
    game.swap(choice.pair(), rules)
    if game.moves() != before.moves() {
      expect before.is_settled() and game.board.runs(rules.shape) != 0 and not game.is_settled()
      continue
    }

    expect game == before
    if game.is_over(rules, outcome.is_won) { break }
    if game.is_settled() {
      outcome.reshuffles += Int(not game.is_dealing())
      game.deal_again(rules)
    }
  }

  outcome.moves = Int(game.moves())
  for color in 0..n { outcome.gems[color] = game.board.gems[color] }
  outcome
}

fn expect_same_as_plain<n>(seed: Int) {
  level = random_level(seed, n)
  expect play_alone<n>(Rules.of(level), seed) == plain.play(level, seed, 0)
}

test "a game with few colors ends as the plain one does" (seed: Int) {
  expect_same_as_plain<3>(seed)
  expect_same_as_plain<4>(seed)
}

test "a game with many colors ends as the plain one does" (seed: Int) {
  expect_same_as_plain<5>(seed)
  expect_same_as_plain<8>(seed)
}
