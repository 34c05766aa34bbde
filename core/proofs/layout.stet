// A legal swap in the terms that the shifts work in.
part of layout

// Says whether this gem, once it has moved one step, is in a line with two gems that haven't moved.
pub spec fn Layout.completes_line(self, row: Int, column: Int, up: Int, right: Int) -> Bool {
  opaque

  side = @is_like(row, column, up + right, right + up)
  other_side = @is_like(row, column, up - right, right - up)
  @color_at(row + up, column + right) != no_gem
    and ((side and other_side)
      or (side and @is_like(row, column, up + 2 * right, right + 2 * up))
      or (other_side and @is_like(row, column, up - 2 * right, right - 2 * up))
      or (@is_like(row, column, 2 * up, 2 * right) and @is_like(row, column, 3 * up, 3 * right)))
}

// Says whether these are the gems' cells where a gem that takes this step would complete a line.
pub spec fn Layout.has_landings_at(self, landings: Cells, up: Int, right: Int) -> Bool {
  opaque

  every row in 0..8 {
    every column in 0..8 {
      (has(landings, row, column) and has(@gems, row, column))
        == @completes_line(row - up, column - right, up, right)
    }
  }
}

// With no run on the board, the gems of a legal swap differ, so neither is in the other's line.
pub proof fn legal_if_a_line_is_completed(shown: Layout, swap: Swap) {
  require shown.has_no_run()

  spec (up, right) = (Int(swap.is_up), Int(not swap.is_up))
  claim shown.is_legal(swap)
    == (shown.completes_line(swap.row, swap.column, up, right)
      or shown.completes_line(swap.other_row(), swap.other_column(), -up, -right))
  claim if shown.is_legal(swap) {
    has(shown.gems, swap.row, swap.column)
      and has(shown.gems, swap.other_row(), swap.other_column())
      and not shown.is_like(swap.row, swap.column, up, right)
  }

  cases swap.is_up
}

pub proof fn legal_swap_is_of_unlike_gems(shown: Layout, swap: Swap) {
  require shown.has_no_run(), shown.is_legal(swap)
  claim swap.is_on_board() and swap.pair() != 0
  claim has(shown.gems, swap.row, swap.column)
    and has(shown.gems, swap.other_row(), swap.other_column())
  claim shown.color_at(swap.row, swap.column)
    != shown.color_at(swap.other_row(), swap.other_column())
  claim shown.swapped(swap).gems == shown.gems

  legal_if_a_line_is_completed(shown, swap)
}

pub proof fn legal_swap_leaves_a_run(shown: Layout, swap: Swap) {
  require swap.is_on_board(), shown.is_legal(swap)
  claim not shown.swapped(swap).has_no_run()

  one_cell_is_a_run(shown.swapped(swap), swap.row, swap.column)
  one_cell_is_a_run(shown.swapped(swap), swap.other_row(), swap.other_column())
}

proof fn one_cell_is_a_run(shown: Layout, row: Int, column: Int) {
  require 0 <= row < 8, 0 <= column < 8
  claim if shown.is_in_run(row, column) { not shown.has_no_run() }
}

// A set that has only one of a swap's cells is swapped by flipping both.
pub proof fn flipping_swaps(cells: Cells, swap: Swap) {
  require swap.is_on_board()
  require not (has(cells, swap.row, swap.column)
    and has(cells, swap.other_row(), swap.other_column()))
  claim swap.applied_to(cells) == if cells & swap.pair() != 0 { cells ^ swap.pair() } else { cells }

  prove (cells & swap.pair() != 0)
    == (has(cells, swap.row, swap.column)
      or has(cells, swap.other_row(), swap.other_column())) by bits
}

pub proof fn swapping_distributes(swap: Swap) {
  require swap.is_on_board()
  claim swap.applied_to(0) == 0
  claim every a: Cells {
    every b: Cells {
      swap.applied_to(a | b) == swap.applied_to(a) | swap.applied_to(b)
    }
  } by {
    swapping_two(swap, a, b)
  }
}

pub proof fn swapping_two(swap: Swap, a: Cells, b: Cells) {
  require swap.is_on_board()
  claim swap.applied_to(a | b) == swap.applied_to(a) | swap.applied_to(b) by bits
  claim if a & b == 0 { swap.applied_to(a) & swap.applied_to(b) == 0 } by bits
}

pub proof fn swapping_four(swap: Swap, a: Cells, b: Cells, c: Cells, d: Cells) {
  require swap.is_on_board()
  claim swap.applied_to(a | b | c | d)
    == swap.applied_to(a) | swap.applied_to(b) | swap.applied_to(c) | swap.applied_to(d)

  swapping_two(swap, a, b)
  swapping_two(swap, a | b, c)
  swapping_two(swap, a | b | c, d)
}

pub proof fn falling_makes_no_color(before: Layout, after: Layout, cleared: Cells, colors: Int) {
  require before.falls_to(after, cleared), before.has_colors_below(colors), colors >= 0
  claim after.has_colors_below(colors)

  cells.stacks_keep_ranks(before.gems & ~cleared, after.gems, before.gems)
  prove every row in 0..8 {
    every column in 0..8 { after.color_at(row, column) < colors }
  }
}

pub proof fn runs_are_unique(shown: Layout, a: Cells, b: Cells) {
  claim if shown.has_runs_at(a) and shown.has_runs_at(b) { a == b }

  cells.same_cells_are_equal(a, b)
}

pub proof fn runs_are_gems(shown: Layout, runs: Cells) {
  claim if shown.has_runs_at(runs) { runs & shown.gems == runs }

  if shown.has_runs_at(runs) {
    prove every row in 0..8 {
      every column in 0..8 {
        has(runs & shown.gems, row, column) == has(runs, row, column)
      }
    } by {
      cells.is_in_both(runs, shown.gems, row, column)
    }

    cells.same_cells_are_equal(runs & shown.gems, runs)
  }
}
