// Drops the gems of all eight columns at once, in a fixed number of shifts and masks.
//
// Gems fall through holes, so a higher gem may have less far to go than a lower one. That takes two
// passes. The first packs each column at the bottom of the grid, as if it had no holes, and the
// second spreads it back up over the cells that the shape has. These are the "compress" and
// "expand" of Hacker's Delight, with rows in place of bits.
import ./cells { Cells }

// How to pack a set of cells. Each falls by the number of gaps below it, a binary digit at a time.
// `by_1` has the cells that fall one row, `by_2` those that then fall two, from where they are by
// then, and `by_4` the same for four.
pub type Fall { by_1: Cells, by_2: Cells, by_4: Cells }

pub inline fn Fall.of(kept: Cells) -> Fall {
  // Each gap is marked in the row above it. The marks are thinned to every second and every fourth
  // one, so the parity of those at or below a cell is a digit of its distance.
  gaps = ~kept <<% 8
  ones = parity_below(gaps)
  twos = parity_below(gaps & ~ones)
  fours = parity_below(gaps & ~ones & ~twos)

  by_1 = kept & ones
  after_1 = lower(kept, by_1, 1)
  by_2 = after_1 & twos
  Fall { by_1, by_2, by_4: lower(after_1, by_2, 2) & fours }
}

// Moves some of the kept cells to where they land.
pub inline fn Fall.pack(self, gems: Cells) -> Cells {
  lower(lower(lower(gems, @by_1, 1), @by_2, 2), @by_4, 4)
}

// Undoes `pack`.
pub inline fn Fall.spread(self, packed: Cells) -> Cells {
  raise(raise(raise(packed, @by_4, 4), @by_2, 2), @by_1, 1)
}

inline fn lower(gems: Cells, starts: Cells, rows: Int) -> Cells {
  require 1 <= rows <= 4

  (gems & ~starts) | ((gems & starts) >> (cells.side * rows))
}

inline fn raise(gems: Cells, ends: Cells, rows: Int) -> Cells {
  require 1 <= rows <= 4

  (gems & ~(ends >> (cells.side * rows))) | ((gems <<% (cells.side * rows)) & ends)
}

// Returns the cells that have an odd number of marks at or below them in their column.
inline fn parity_below(marks: Cells) -> Cells {
  of_2 = marks ^ (marks <<% 8)
  of_4 = of_2 ^ (of_2 <<% 16)
  of_4 ^ (of_4 <<% 32)
}
