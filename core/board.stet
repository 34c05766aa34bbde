// One game's gems, as a bitboard for each of n colors.
//
// Nothing here branches on the gems, so a loop that calls these functions for several boards
// becomes vector instructions.
import ./cells { Cells, has, having }
import ./colors { each_color }

// No cell is in two of the bitboards. A hole or an empty cell is in none.
pub data Board<n> { gems: [Cells; n] }

// Swaps of two neighbors. Each is named by its left cell in `across`, or its lower cell in `up`.
pub data Swaps { across: Cells, up: Cells }

pub inline fn Board.occupied<n>(self) -> Cells {
  var found: Cells = 0
  each_color<n>(color => { found |= @gems[color] })
  found
}

// Returns the gems that are in a line of three or more of one color.
pub inline fn Board.runs<n>(self) -> Cells {
  claim every row in 0..8 {
    every column in 0..8 { has(result, row, column) == @is_in_run(row, column) }
  }

  lines_of_three(@alike(0, 1), @alike(1, 0))
}

// Takes the gems that match the one to their right, and those that match the one above.
inline fn lines_of_three(beside: Cells, above: Cells) -> Cells {
  claim if beside & cells.right_column == 0 {
    every row in 0..8 {
      every column in 0..8 {
        has(result, row, column)
          == ((has(beside, row, column) and has(beside, row, column + 1))
            or (has(beside, row, column - 1) and has(beside, row, column))
            or (has(beside, row, column - 2) and has(beside, row, column - 1))
            or (has(above, row, column) and has(above, row + 1, column))
            or (has(above, row - 1, column) and has(above, row, column))
            or (has(above, row - 2, column) and has(above, row - 1, column)))
      }
    }
  } by bits

  row_starts = beside & (beside >> 1)
  column_starts = above & (above >> 8)
  in_rows = row_starts | (row_starts <<% 1) | (row_starts <<% 2)
  in_rows | column_starts | (column_starts <<% 8) | (column_starts <<% 16)
}

// Returns the swaps that make a run. The answer only means that on a board that has no run yet.
pub inline fn Board.legal_swaps<n>(self) -> Swaps {
  // Only these six comparisons look at each color. The rest is done once for all of them.
  beside = @alike(0, 1)
  above = @alike(1, 0)
  two_right = @alike(0, 2)
  two_up = @alike(2, 0)
  up_right = @alike(1, 1)
  up_left = @alike(1, -1)

  // Likeness goes both ways, so the opposite directions are the same sets, moved.
  down_left = up_right <<% 9
  down_right = up_left <<% 7

  // A gem that moves makes a run with the two cells ahead of it, with two on one side of where it
  // lands, or with one on each side. These shifts need no masks: each is paired with a likeness
  // that keeps it on the board, or else wraps onto the right column, where `beside` is empty.
  can_go_right = (two_right & (beside >> 2))
    | (up_right & (above >> 9))
    | (down_right & (above <<% 15))
    | (up_right & down_right)
  can_go_left = ((two_right <<% 2) & (beside <<% 3))
    | (up_left & (above >> 7))
    | (down_left & (above <<% 17))
    | (up_left & down_left)
  can_go_up = (two_up & (above >> 16))
    | (up_right & (beside >> 9))
    | (up_left & (beside >> 6))
    | (up_right & up_left)
  can_go_down = ((two_up <<% 16) & (above <<% 24))
    | (down_right & (beside <<% 7))
    | (down_left & (beside <<% 10))
    | (down_right & down_left)

  occupied = @occupied()
  Swaps {
    across: (can_go_right | (can_go_left >> 1)) & occupied & having(occupied, 0, 1),
    up: (can_go_up | (can_go_down >> 8)) & occupied & having(occupied, 1, 0),
  }
}

// Exchanges the gems in a pair of cells, whose colors differ. With no cells, it does nothing.
pub inline fn Board.exchange<n>(edit self, pair: Cells) {
  each_color<n>(color => {
    @gems[color] ^= if @gems[color] & pair != 0 { pair } else { 0 }
  })
}

// Returns the gems that have the color of the gem `up` rows higher and `right` columns to the
// right.
inline fn Board.alike<n>(self, up: Int, right: Int) -> Cells {
  require 0 <= up <= 2, -1 <= right <= 2, cells.side * up + right > 0
  claim every row in 0..8 {
    every column in 0..8 { has(result, row, column) == @is_like(row, column, up, right) }
  } by bits

  claim if right == 1 { result & cells.right_column == 0 } by bits

  var found: Cells = 0
  each_color<n>(color => {
    found |= @gems[color] & (@gems[color] >> (cells.side * up + right))
  })

  // This drops the pairs that wrap around an edge.
  found & having(u64.max_value(), up, right)
}

// The rule of the game, a cell at a time: the cell is the first, second or third of a line.
spec fn Board.is_in_run<n>(self, row: Int, column: Int) -> Bool {
  @starts_line(row, column, 0, 1)
    or @starts_line(row, column - 1, 0, 1)
    or @starts_line(row, column - 2, 0, 1)
    or @starts_line(row, column, 1, 0)
    or @starts_line(row - 1, column, 1, 0)
    or @starts_line(row - 2, column, 1, 0)
}

spec fn Board.starts_line<n>(self, row: Int, column: Int, up: Int, right: Int) -> Bool {
  @is_like(row, column, up, right) and @is_like(row + up, column + right, up, right)
}

// Says whether this cell has the color of the one `up` rows higher and `right` columns to the
// right.
spec fn Board.is_like<n>(self, row: Int, column: Int, up: Int, right: Int) -> Bool {
  any color in 0..n {
    has(@gems[color], row, column) and has(@gems[color], row + up, column + right)
  }
}
