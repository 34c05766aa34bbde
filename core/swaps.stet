// Sets of swaps, and how to find one by its number without a loop.
import ./cells { Cells }

// Swaps of two neighbors. Each is named by its left cell in `across`, or its lower cell in `up`.
pub data Swaps { across: Cells, up: Cells }

// A swap that's been chosen and not yet found. Its first cell is `rank` from the end of `among`,
// and `pattern` has its two cells as if that one were bit 0.
pub data Choice { among: Cells, rank: u64, pattern: Cells }

pub inline fn Swaps.count(self) -> u64 { cells.count(@across) + cells.count(@up) }

// Chooses the swap that has `index` others before it, with those across first. `count` is the
// number of swaps, or 0 to choose none.
pub inline fn Swaps.choice(self, index: u64, count: u64) -> Choice {
  across_count = cells.count(@across)
  is_across = index < across_count
  Choice {
    among: if is_across { @across } else { @up },
    rank: (if is_across { across_count } else { count }) -% index,
    pattern: if count == 0 { 0 } else if is_across { 0b11 } else { 0x01_01 },
  }
}

pub inline fn Choice.pair(self) -> Cells { @pattern <<% Int(cells.nth_last(@among, @rank) & 63) }
