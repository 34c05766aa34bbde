// The rules of the game, a cell at a time, for claims. Nothing here is built.
import ./cells { Cells, has }

// Where the gems are, and the binary digits of their colors. The rules read it only by `color_at`.
pub spec data Layout { gems: Cells, ones: Cells, twos: Cells, fours: Cells }

// What an empty cell, a hole and a place beyond an edge have in place of a color.
pub const no_gem = -1

pub spec fn Layout.color_at(self, row: Int, column: Int) -> Int {
  opaque

  if not has(@gems, row, column) { return no_gem }
  Int(has(@ones, row, column))
    + 2 * Int(has(@twos, row, column))
    + 4 * Int(has(@fours, row, column))
}

// Says whether this cell has a gem of the same color as the one `up` rows higher and `right`
// columns to the right.
pub spec fn Layout.is_like(self, row: Int, column: Int, up: Int, right: Int) -> Bool {
  @color_at(row, column) != no_gem and @color_at(row, column) == @color_at(row + up, column + right)
}

// Says whether the cell is the first, second or third of a line of one color.
pub spec fn Layout.is_in_run(self, row: Int, column: Int) -> Bool {
  @starts_line(row, column, 0, 1)
    or @starts_line(row, column - 1, 0, 1)
    or @starts_line(row, column - 2, 0, 1)
    or @starts_line(row, column, 1, 0)
    or @starts_line(row - 1, column, 1, 0)
    or @starts_line(row - 2, column, 1, 0)
}

spec fn Layout.starts_line(self, row: Int, column: Int, up: Int, right: Int) -> Bool {
  @is_like(row, column, up, right) and @is_like(row + up, column + right, up, right)
}

// Says whether these are all the cells that are in a run, and no others.
pub spec fn Layout.has_runs_at(self, runs: Cells) -> Bool {
  opaque

  every row in 0..8 {
    every column in 0..8 { has(runs, row, column) == @is_in_run(row, column) }
  }
}

pub spec fn Layout.has_no_run(self) -> Bool { @has_runs_at(0) }
