// Turns the plain version's boards and swaps into the package's.
import ../../core/board { Board }
import ../../core/swaps { Swaps }
import ./grid { Grid, Swap, bitboard_of }

pub fn board_of<n>(plain: Grid) -> Board<n> {
  var gems = [u64(0); n]
  for color in 0..n { gems[color] = plain.bitboard(:gem(color)) }
  Board { gems }
}

pub fn swaps_of(swaps: [Swap]) -> Swaps {
  Swaps {
    across: bitboard_of(swaps.filter(swap => swap.from.row == swap.to.row).map(swap => swap.from)),
    up: bitboard_of(swaps.filter(swap => swap.from.row != swap.to.row).map(swap => swap.from)),
  }
}
