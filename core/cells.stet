// Sets of cells on an 8 by 8 grid, one bit for each cell.
//
// These functions run inside loops over vector lanes, so they have no loops of unknown length.

part proofs/cells

pub const side = 8

// The cell at a row and a column is bit 8 * row + column. Row 0 is the bottom, and column 0 is the
// left. So `>> 1` moves every cell left, and `>> 8` moves every cell down.
pub type Cells = u64

pub const left_column: Cells = 0x0101_0101_0101_0101

pub fn at(row: Int, column: Int) -> Cells {
  require 0 <= row < side, 0 <= column < side

  u64(1) << (side * row + column)
}

// For claims. Beyond an edge there are no cells, so a rule that's stated by this can't wrap.
pub spec fn has(cells: Cells, row: Int, column: Int) -> Bool {
  0 <= row < 8 and 0 <= column < 8 and (cells >> (8 * row + column)) & 1 == 1
}

// Counts those of the cells that are lower in this one's column. Row 8 has them all below it.
pub spec fn count_below(cells: Cells, row: Int, column: Int) -> Int {
  opaque

  Int(0 < row and has(cells, 0, column))
    + Int(1 < row and has(cells, 1, column))
    + Int(2 < row and has(cells, 2, column))
    + Int(3 < row and has(cells, 3, column))
    + Int(4 < row and has(cells, 4, column))
    + Int(5 < row and has(cells, 5, column))
    + Int(6 < row and has(cells, 6, column))
    + Int(7 < row and has(cells, 7, column))
}

// Says whether `a` and `b` have cells at these rows of a column, with equally many below them.
pub spec fn has_same_rank(a: Cells, a_row: Int, b: Cells, b_row: Int, column: Int) -> Bool {
  has(a, a_row, column)
    and has(b, b_row, column)
    and count_below(a, a_row, column) == count_below(b, b_row, column)
}

// Says whether, in one column, these are the shape's lowest `count` cells.
pub spec fn fills_from_the_bottom(cells: Cells, shape: Cells, count: Int, column: Int) -> Bool {
  opaque

  every row in 0..8 {
    has(cells, row, column) == (has(shape, row, column) and count_below(shape, row, column) < count)
  }
}

// Returns the cells whose neighbor, `up` rows higher and `right` columns to the right, is in the
// set. Both may be negative. Nothing has a neighbor beyond an edge.
pub inline fn having(cells: Cells, up: Int, right: Int) -> Cells {
  require -3 <= up <= 3, -3 <= right <= 3

  columns = if right >= 0 { u64(0xff) >> right } else { (u64(0xff) << -right) & 0xff }
  shifted(cells, side * up + right) & (columns * left_column)
}

// Moves every cell this many bits lower, which may be negative. A cell can wrap around an edge.
pub inline fn shifted(cells: Cells, distance: Int) -> Cells {
  require -64 < distance < 64

  if distance >= 0 { cells >> distance } else { cells <<% -distance }
}

// Takes the bits of `inside` in these cells, and those of `outside` elsewhere.
pub inline fn select(cells: Cells, inside: u64, outside: u64) -> u64 {
  outside ^ ((outside ^ inside) & cells)
}

pub inline fn count(cells: Cells) -> u64 { u64(cells.count_ones()) }

// Returns the set of just the cell with the lowest bit, or of none if there's none.
pub inline fn first(cells: Cells) -> Cells { cells & ~(cells -% 1) }

// Returns the bit of the cell that's `rank` from the end of the set, where the last cell's rank is
// 1. For a rank that the set lacks, the answer means nothing.
pub inline fn nth_last(cells: Cells, rank: u64) -> u64 {
  claim if 1 <= rank <= count(cells) {
    result < 64
      and (cells >> Int(result & 63)) & 1 == 1
      and count(cells >> Int(result & 63)) == rank
  }

  // A binary search shifts out every cell before that one.
  var rest = cells
  spec var skipped = 0
  for step, width in [32, 16, 8, 4, 2, 1] {
    spec span = [64, 32, 16, 8, 4, 2, 1][step]

    invariant 0 <= skipped <= 64 - span and rest == from(cells, skipped)
    invariant if 1 <= rank <= count(cells) {
      count(from(cells, skipped + span)) < rank <= count(rest)
    }

    fewer = rest >> width
    proof shifts_add_up(cells, skipped, width)
    spec skipped += if count(fewer) >= rank { width } else { 0 }
    rest = if count(fewer) >= rank { fewer } else { rest }
  }

  proof first_cell_counts(cells, skipped)
  u64(rest.leading_zeros()) -% u64(cells.leading_zeros())
}
