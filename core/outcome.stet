import ./cells { Cells }
import ./colors { max_colors }

// How one game ended.
pub data Outcome {
  is_won: Bool = false,
  moves: Size = 0,
  // How many times a move left no legal move, so that the board was dealt again.
  reshuffles: Size = 0,
  // The last board, as a bitboard for each of the level's colors, in their order. A cell is bit
  // 8 * row + column, counted from the bottom left.
  gems: [Cells; max_colors] = [0; max_colors],
}

pub spec fn Outcome.is_won_in(self, moves: Int) -> Bool { @is_won and @moves == moves }
