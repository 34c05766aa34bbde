// Sets of cells on an 8 by 8 grid, one bit for each cell.
//
// These functions run inside loops over vector lanes, so they have no loops of unknown length and
// only use operations that every vector unit has.

pub const side = 8

// The cell at a row and a column is bit 8 * row + column. Row 0 is the bottom, and column 0 is the
// left. So `>> 1` moves every cell left, and `>> 8` moves every cell down.
pub type Cells = u64

pub const left_column: Cells = 0x0101_0101_0101_0101
pub const right_column: Cells = left_column << 7

pub fn at(row: Int, column: Int) -> Cells {
  require 0 <= row < side, 0 <= column < side

  u64(1) << (side * row + column)
}

// For claims. Beyond an edge there are no cells, so a rule that's stated by this can't wrap.
pub spec fn has(cells: Cells, row: Int, column: Int) -> Bool {
  0 <= row < 8 and 0 <= column < 8 and (cells >> (8 * row + column)) & 1 == 1
}

// Returns the cells whose neighbor, `up` rows higher and `right` columns to the right, is in the
// set. Both may be negative. Nothing has a neighbor beyond an edge.
pub inline fn having(cells: Cells, up: Int, right: Int) -> Cells {
  require -3 <= up <= 3, -3 <= right <= 3

  columns = if right >= 0 { u64(0xff) >> right } else { (u64(0xff) << -right) & 0xff }
  shifted(cells, side * up + right) & (columns * left_column)
}

// Moves every cell this many bits lower, which may be negative. A cell can wrap around an edge.
pub inline fn shifted(cells: Cells, distance: Int) -> Cells {
  require -64 < distance < 64

  if distance >= 0 { cells >> distance } else { cells <<% -distance }
}

// Takes the bits of `inside` in these cells, and those of `outside` elsewhere.
pub inline fn select(cells: Cells, inside: u64, outside: u64) -> u64 {
  outside ^ ((outside ^ inside) & cells)
}

// The number of cells in each aligned group of 2, 4, 8, 16 and 32 bits, in that group's low bits.
type Counts { by_2: u64, by_4: u64, by_8: u64, by_16: u64, by_32: u64 }

// No group's count can carry into the next, and the wrapping operators keep out guards that would
// stop a loop from being vectorized.
inline fn Counts.of(cells: Cells) -> Counts {
  by_2 = cells -% ((cells >> 1) & 0x5555_5555_5555_5555)
  by_4 = (by_2 & 0x3333_3333_3333_3333) +% ((by_2 >> 2) & 0x3333_3333_3333_3333)
  by_8 = (by_4 +% (by_4 >> 4)) & 0x0f0f_0f0f_0f0f_0f0f
  by_16 = by_8 +% (by_8 >> 8)
  Counts { by_2, by_4, by_8, by_16, by_32: by_16 +% (by_16 >> 16) }
}

// This is `count_ones`, for which AVX2 has no vector instruction.
pub inline fn count(cells: Cells) -> u64 {
  halves = Counts.of(cells).by_32
  (halves +% (halves >> 32)) & 127
}

// Returns the cell that has `rank` cells of the set before it, or no cell if the set is too small.
pub inline fn nth(cells: Cells, rank: u64) -> Cells {
  counts = Counts.of(cells)
  var search = Search { bit: 0, rank }
  search.halve(counts.by_32, 32)
  search.halve(counts.by_16, 16)
  search.halve(counts.by_8, 8)
  search.halve(counts.by_4, 4)
  search.halve(counts.by_2, 2)
  search.halve(cells, 1)
  if search.rank == 0 { cells & (u64(1) << Int(search.bit & 63)) } else { 0 }
}

// A binary search for the cell that has `rank` others between `bit` and itself.
type Search { bit: u64, rank: u64 }

// Steps over the next `width` bits, unless the cell is among them.
inline fn Search.halve(edit self, counts: u64, width: u64) {
  require 1 <= width <= 32

  skipped = (counts >> Int(@bit & 63)) & (2 * width - 1)
  is_beyond = @rank >= skipped
  @bit = if is_beyond { @bit | width } else { @bit }
  @rank = if is_beyond { @rank -% skipped } else { @rank }
}
