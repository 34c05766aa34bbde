// Sets of swaps, and how to find one by its number without a loop.
part proofs/swaps

import ./cells { Cells, has, having }
import ./layout { Layout, Swap }

// Swaps of two neighbors. Each is named by its left cell in `across`, or its lower cell in `up`.
pub data Swaps { across: Cells, up: Cells }

// A swap that's been chosen and not yet found. Its first cell is `rank` from the end of `among`,
// and `pattern` has its two cells as if that one were bit 0.
pub data Choice { among: Cells, rank: u64, pattern: Cells }

// Takes the cells where a gem that comes from each side would make a run, and returns the swaps
// that bring one there.
pub inline fn Swaps.of_landings(
  gems: Cells,
  from_left: Cells,
  from_right: Cells,
  from_below: Cells,
  from_above: Cells,
) -> Swaps {
  claim every row in 0..8 {
    every column in 0..8 {
      has(result.across, row, column)
          == (has(gems, row, column)
            and has(gems, row, column + 1)
            and (has(from_left, row, column + 1) or has(from_right, row, column)))
        and has(result.up, row, column)
          == (has(gems, row, column)
            and has(gems, row + 1, column)
            and (has(from_below, row + 1, column) or has(from_above, row, column)))
    }
  } by bits

  Swaps {
    across: ((from_left >> 1) | from_right) & (gems & having(gems, 0, 1)),
    up: ((from_below >> 8) | from_above) & (gems & having(gems, 1, 0)),
  }
}

pub inline fn Swaps.count(self) -> u64 {
  claim every swap: Swap {
    if @has(swap) { result != 0 }
  }

  cells.count(@across) + cells.count(@up)
}

pub inline fn Swaps.is_empty(self) -> Bool { @across | @up == 0 }

// An `if` that chose between whole sets wouldn't become vector instructions.
pub inline fn Swaps.only_if(self, is_kept: Bool) -> Swaps {
  Swaps { across: if is_kept { @across } else { 0 }, up: if is_kept { @up } else { 0 } }
}

pub inline fn Swaps.with_all(self, other: Swaps) -> Swaps {
  Swaps { across: @across | other.across, up: @up | other.up }
}

pub inline fn Swaps.without(self, other: Swaps) -> Swaps {
  Swaps { across: @across & ~other.across, up: @up & ~other.up }
}

// Returns the set of just the first swap, or of none if there's none.
pub inline fn Swaps.first(self) -> Swaps {
  Swaps { across: cells.first(@across), up: if @across == 0 { cells.first(@up) } else { 0 } }
}

// Returns both cells of each swap.
pub inline fn Swaps.cells(self) -> Cells { @across | (@across <<% 1) | @up | (@up <<% 8) }

// Chooses the swap that has `index` others before it, with those across first. `count` is the
// number of swaps, or 0 to choose none.
pub inline fn Swaps.choice(self, index: u64, count: u64) -> Choice {
  claim if count == 0 { result.pair() == 0 }
  claim if count == @count() and index < count {
    @has(result.swap()) and @count_before(result.swap()) == index
  }

  across_count = cells.count(@across)
  is_across = index < across_count
  Choice {
    among: if is_across { @across } else { @up },
    rank: (if is_across { across_count } else { count }) -% index,
    pattern: if count == 0 { 0 } else if is_across { 0b11 } else { 0x01_01 },
  }
}

pub inline fn Choice.pair(self) -> Cells {
  claim if @pattern is 0b11 | 0x01_01 and @swap().is_on_board() { result == @swap().pair() }

  @pattern <<% @first_cell()
}

inline fn Choice.first_cell(self) -> Int { Int(cells.nth_last(@among, @rank) & 63) }

pub spec fn Choice.swap(self) -> Swap {
  Swap { row: @first_cell() / 8, column: @first_cell() % 8, is_up: @pattern != 0b11 }
}

// Counts the swaps that come before this one. Those across come first, and then those of lower
// bits.
pub spec fn Swaps.count_before(self, swap: Swap) -> Int {
  bit = (8 * swap.row + swap.column).clamp(0, 63)
  if swap.is_up {
    @count() - cells.count(@up >> bit)
  } else {
    cells.count(@across) - cells.count(@across >> bit)
  }
}

// Returns the first of the swaps, if there are any.
pub spec fn Swaps.first_swap(self) -> Swap {
  opaque

  bit = (if @across != 0 { @across } else { @up }).trailing_zeros()
  Swap { row: bit / 8, column: bit % 8, is_up: @across == 0 }
}

pub spec fn Swaps.has(self, swap: Swap) -> Bool {
  has(if swap.is_up { @up } else { @across }, swap.row, swap.column)
}

// Says whether these are all of the legal swaps, and no others.
pub spec fn Swaps.are_legal_on(self, shown: Layout) -> Bool {
  opaque

  every swap: Swap { @has(swap) == shown.is_legal(swap) }
}
