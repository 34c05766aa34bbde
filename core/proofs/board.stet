part of board

proof fn exchange_swaps<n>(board: Board<n>, swap: layout.Swap) {
  require board.has_no_overlap(), swap.is_on_board()
  require has(board.layout().gems, swap.row, swap.column),
    has(board.layout().gems, swap.other_row(), swap.other_column())
  require board.layout().color_at(swap.row, swap.column)
    != board.layout().color_at(swap.other_row(), swap.other_column())
  claim board.exchanged(swap.pair()).has_no_overlap()
  claim board.exchanged(swap.pair()).layout() == board.layout().swapped(swap)

  after = board.exchanged(swap.pair())
  prove every color in 0..n { after.gems[color] == swap.applied_to(board.gems[color]) } by {
    layout.flipping_swaps(board.gems[color], swap)
  }

  prove every a in 0..n {
    every b in 0..n { a == b or after.gems[a] & after.gems[b] == 0 }
  } by {
    layout.swapping_two(swap, board.gems[a], board.gems[b])
  }

  // A color that the level lacks has no gems, before or after.
  prove swap.applied_to(0) == 0 by { layout.swapping_distributes(swap) }
  the_layout_follows_the_colors(board, after, swap)
}

proof fn the_layout_follows_the_colors<n>(before: Board<n>, after: Board<n>, swap: layout.Swap) {
  require swap.is_on_board()
  require every color in 0..8 {
    after.of_color(color) == swap.applied_to(before.of_color(color))
  }

  claim after.layout() == before.layout().swapped(swap)

  shown = before.layout()
  unfold after.layout()  // Each word of a layout is a union of four others.
  unfold before.layout()
  unfold shown.swapped(swap)
  layout.swapping_four(
    swap,
    before.of_color(1),
    before.of_color(3),
    before.of_color(5),
    before.of_color(7),
  )
  layout.swapping_four(
    swap,
    before.of_color(2),
    before.of_color(3),
    before.of_color(6),
    before.of_color(7),
  )
  layout.swapping_four(
    swap,
    before.of_color(4),
    before.of_color(5),
    before.of_color(6),
    before.of_color(7),
  )
  layout.swapping_four(swap, before.of_color(0), shown.ones, shown.twos, shown.fours)
}

pub proof fn legal_swap_makes_a_run<n>(board: Board<n>, shape: Cells, swap: layout.Swap) {
  require board.is_at_rest(shape), board.layout().is_legal(swap)

  spec after = board.exchanged(swap.pair())
  claim swap.is_on_board() and swap.pair() != 0
  claim after.fills(shape) and after.layout() == board.layout().swapped(swap)
  claim not after.layout().has_no_run()

  layout.legal_swap_is_of_unlike_gems(board.layout(), swap)
  exchange_swaps(board, swap)
  layout.legal_swap_leaves_a_run(board.layout(), swap)
}

pub proof fn colors_are_real<n>(board: Board<n>) {
  require board.has_no_overlap()
  claim board.layout().has_colors_below(n) by bits
}

pub proof fn digits_are_the_layout<n>(board: Board<n>) {
  spec (digits, shown) = (board.digits(), board.layout())
  claim digits.ones == shown.ones
    and digits.twos == shown.twos
    and digits.fours == shown.fours by bits
  claim if n <= 4 { shown.fours == 0 }
}
