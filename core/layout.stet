// The rules of the game, a cell at a time, for claims. Nothing here is built.
part proofs/layout

import ./cells { Cells, count_below, fills_from_the_bottom, has, has_same_rank }

// Where the gems are, and the binary digits of their colors. The rules read it only by `color_at`.
pub spec data Layout { gems: Cells, ones: Cells, twos: Cells, fours: Cells }

// What an empty cell, a hole and a place beyond an edge have in place of a color.
pub const no_gem = -1

pub spec fn Layout.color_at(self, row: Int, column: Int) -> Int {
  opaque

  if not has(@gems, row, column) { return no_gem }
  Int(has(@ones, row, column))
    + 2 * Int(has(@twos, row, column))
    + 4 * Int(has(@fours, row, column))
}

// Returns the layout without the gems that are outside these cells.
pub spec fn Layout.only(self, cells: Cells) -> Layout {
  Layout { gems: @gems & cells, ones: @ones & cells, twos: @twos & cells, fours: @fours & cells }
}

// Says whether this cell has a gem of the same color as the one `up` rows higher and `right`
// columns to the right.
pub spec fn Layout.is_like(self, row: Int, column: Int, up: Int, right: Int) -> Bool {
  @color_at(row, column) != no_gem and @color_at(row, column) == @color_at(row + up, column + right)
}

// Says whether the cell is the first, second or third of a line of one color.
pub spec fn Layout.is_in_run(self, row: Int, column: Int) -> Bool {
  @starts_line(row, column, 0, 1)
    or @starts_line(row, column - 1, 0, 1)
    or @starts_line(row, column - 2, 0, 1)
    or @starts_line(row, column, 1, 0)
    or @starts_line(row - 1, column, 1, 0)
    or @starts_line(row - 2, column, 1, 0)
}

spec fn Layout.starts_line(self, row: Int, column: Int, up: Int, right: Int) -> Bool {
  @is_like(row, column, up, right) and @is_like(row + up, column + right, up, right)
}

// Says whether these are all the cells that are in a run, and no others.
pub spec fn Layout.has_runs_at(self, runs: Cells) -> Bool {
  opaque

  every row in 0..8 {
    every column in 0..8 { has(runs, row, column) == @is_in_run(row, column) }
  }
}

pub spec fn Layout.has_no_run(self) -> Bool { @has_runs_at(0) }

// Says whether a full board becomes `after` when these cells are cleared and the other gems fall.
pub spec fn Layout.falls_to(self, after: Layout, cleared: Cells) -> Bool {
  opaque

  // Each column has as many gems as it kept, in its lowest cells and in the same order.
  kept = @gems & ~cleared
  every column in 0..8 {
    fills_from_the_bottom(after.gems, @gems, count_below(kept, 8, column), column)
      and every from in 0..8 {
        every to in 0..8 {
          if has_same_rank(kept, from, after.gems, to, column) {
            after.color_at(to, column) == @color_at(from, column)
          }
        }
      }
  }
}

// Says whether every gem has one of the first `count` colors.
pub spec fn Layout.has_colors_below(self, count: Int) -> Bool {
  opaque

  every row in 0..8 {
    every column in 0..8 { @color_at(row, column) < count }
  }
}

// A swap of a cell with the one above it, or else with the one to its right.
pub spec data Swap { row: Int, column: Int, is_up: Bool }

pub spec fn Swap.other_row(self) -> Int { @row + Int(@is_up) }
pub spec fn Swap.other_column(self) -> Int { @column + Int(not @is_up) }

pub spec fn Swap.is_on_board(self) -> Bool {
  0 <= @row and @other_row() < 8 and 0 <= @column and @other_column() < 8
}

// Says whether the swap is of two gems, and puts one of them in a run.
pub spec fn Layout.is_legal(self, swap: Swap) -> Bool {
  opaque

  @color_at(swap.row, swap.column) != no_gem
    and @color_at(swap.other_row(), swap.other_column()) != no_gem
    and (@swapped(swap).is_in_run(swap.row, swap.column)
      or @swapped(swap).is_in_run(swap.other_row(), swap.other_column()))
}

pub spec fn Layout.has_a_legal_swap(self) -> Bool {
  opaque

  any swap: Swap { @is_legal(swap) }
}

pub spec fn Layout.swapped(self, swap: Swap) -> Layout {
  opaque

  // The two cells trade colors, and no other cell changes.
  claim every row in -2..10 {
    every column in -2..10 {
      if swap.is_on_board() {
        result.color_at(row, column)
          == if row == swap.row and column == swap.column {
            @color_at(swap.other_row(), swap.other_column())
          } else if row == swap.other_row() and column == swap.other_column() {
            @color_at(swap.row, swap.column)
          } else {
            @color_at(row, column)
          }
      }
    }
  }

  Layout {
    gems: swap.applied_to(@gems),
    ones: swap.applied_to(@ones),
    twos: swap.applied_to(@twos),
    fours: swap.applied_to(@fours),
  }
}

pub spec fn Swap.applied_to(self, cells: Cells) -> Cells {
  opaque

  claim every row in 0..8 {
    every column in 0..8 {
      if @is_on_board() {
        has(result, row, column)
          == if row == @row and column == @column {
            has(cells, @other_row(), @other_column())
          } else if row == @other_row() and column == @other_column() {
            has(cells, @row, @column)
          } else {
            has(cells, row, column)
          }
      }
    }
  }

  is_alike = has(cells, @row, @column) == has(cells, @other_row(), @other_column())
  if is_alike { cells } else { cells ^ @pair() }
}

pub spec fn Swap.pair(self) -> Cells {
  opaque

  claim every row in 0..8 {
    every column in 0..8 {
      if @is_on_board() {
        has(result, row, column)
          == ((row == @row and column == @column)
            or (row == @other_row() and column == @other_column()))
      }
    }
  } by bits

  if not @is_on_board() { return 0 }
  (if @is_up { u64(0x01_01) } else { 0b11 }) <<% (8 * @row + @column)
}
