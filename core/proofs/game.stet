part of game

proof fn rolls_add_up<n>(first: Digits<n>, empty: Cells) {
  claim every second: Digits<n> {
    every third: Digits<n> {
      every fewer: Cells {
        every fewest: Cells {
          if second.fills_in(first, empty, fewer) and third.fills_in(second, fewer, fewest) {
            third.fills_in(first, empty, fewest)
          }
        }
      }
    }
  } by {
    two_rolls_add_up(first, second, third, empty, fewer, fewest)
  }
}

proof fn two_rolls_add_up<n>(
  first: Digits<n>,
  second: Digits<n>,
  third: Digits<n>,
  empty: Cells,
  fewer: Cells,
  fewest: Cells,
) {
  claim if second.fills_in(first, empty, fewer) and third.fills_in(second, fewer, fewest) {
    third.fills_in(first, empty, fewest)
  } by bits
}

proof fn rolling_completes_the_board<n>(
  fallen: Digits<n>,
  rolled: Digits<n>,
  shape: Cells,
  gems: Cells,
  empty: Cells,
) {
  require rolled.fills_in(fallen, shape & ~gems, empty)

  spec occupied = shape & ~empty
  claim if fallen.layout(gems & shape).has_colors_below(n) { rolled.past_last_color(occupied) == 0 }
  claim rolled.layout(occupied).only(gems & shape) == fallen.layout(gems & shape) by bits
  claim empty == shape & ~occupied and occupied & ~shape == 0 by bits
  claim if fills_at_once(n) { empty == 0 }

  prove if fallen.layout(gems & shape).has_colors_below(n) {
    fallen.past_last_color(gems & shape) == 0
  } by bits

  prove if fallen.past_last_color(gems & shape) == 0 {
    rolled.past_last_color(occupied) == 0
  } by bits
}

// Ties the words that a game drops to those that gravity's lemmas are about.
proof fn words_land<n>(game: Game<n>, rules: Rules) {
  require game.cleared() & rules.shape == game.cleared()

  spec (shape, cleared) = (rules.shape, game.cleared())
  spec (fallen, digits) = (game.fallen(rules), game.board.digits())
  spec occupied = if fills_at_once(n) { shape } else { game.board.occupied() }
  claim fallen[0] & shape == gravity.landed(shape, cleared, digits.ones)
  claim fallen[1] & shape == gravity.landed(shape, cleared, digits.twos)
  claim fallen[2] & shape == gravity.landed(shape, cleared, digits.fours)
  claim fallen[3] & shape == gravity.landed(shape, cleared, occupied & ~game.unsettled)

  unfold rules.holes.are_those_of(shape)
}

proof fn masking_twice<n>(fallen: Falling, rules: Rules) {
  spec (shape, gems) = (rules.shape, fallen[3] & rules.shape)
  claim layout_of<n>(fallen, rules) == Layout {
    gems,
    ones: (fallen[0] & shape) & gems,
    twos: (fallen[1] & shape) & gems,
    fours: if n > 4 { (fallen[2] & shape) & gems } else { 0 },
  }
}

proof fn a_full_board_lands<n>(game: Game<n>, rules: Rules) {
  require game.marks_runs(rules) or game.awaits_a_deal(rules)
  claim layout_of<n>(game.fallen(rules), rules)
    == gravity.landed_layout(rules.shape, game.unsettled, game.board.layout())
  claim game.cleared() == game.unsettled

  layout.runs_are_gems(game.board.layout(), game.unsettled)
  prove game.unsettled & rules.shape == game.unsettled
  prove game.cleared() == game.unsettled
  words_land(game, rules)
  masking_twice<n>(game.fallen(rules), rules)
  board.digits_are_the_layout(game.board)
}

proof fn a_part_of_a_board_stays<n>(game: Game<n>, rules: Rules) {
  require game.marks_empty_cells(rules)
  claim layout_of<n>(game.fallen(rules), rules) == game.board.layout()
  claim game.scored() == 0

  before = game.board.layout()
  prove game.cleared() == if fills_at_once(n) { rules.shape } else { 0 }
  words_land(game, rules)
  board.digits_are_the_layout(game.board)
  prove every bits: Cells { gravity.landed(rules.shape, 0, bits) == bits & rules.shape } by {
    gravity.nothing_moves(rules.shape, bits)
  }

  prove game.fallen(rules)[3] & rules.shape == before.gems
  prove every bits: Cells { (bits & rules.shape) & before.gems == bits & before.gems }
  prove game.board.digits().layout(before.gems) == before
}
