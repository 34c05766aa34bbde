// One game's gems, as a bitboard for each of n colors.
//
// Nothing here branches on the gems, so a loop that calls these functions for several boards
// becomes vector instructions.
import ./cells { Cells, has }
import ./colors { each_color }
import ./digits { Digits }

// No cell is in two of the bitboards. A hole or an empty cell is in none.
pub data Board<n> { gems: [Cells; n] }

// Returns the board that has a gem in each of these cells, whose digits have to name a color.
pub inline fn Board.of<n>(digits: Digits<n>, occupied: Cells) -> Board<n> {
  claim if digits.past_last_color(occupied) == 0 {
    result.has_likenesses_of(digits, occupied)
  } by bits

  Digits { ones, twos, fours } = digits
  low = if n > 4 { occupied & ~fours } else { occupied }
  var gems = [u64(0); n]
  each_color<n>(color => {
    // A digit that's 0 needs no test if a 1 there would be past the last color.
    gems[color] = if color & 4 != 0 { occupied & fours } else { low }
    if color & 2 != 0 { gems[color] &= twos } else if color | 2 < n { gems[color] &= ~twos }
    if color & 1 != 0 { gems[color] &= ones } else if color | 1 < n { gems[color] &= ~ones }
  })

  Board { gems }
}

pub inline fn Board.occupied<n>(self) -> Cells {
  var found: Cells = 0
  each_color<n>(color => { found |= @gems[color] })
  found
}

pub inline fn Board.digits<n>(self) -> Digits<n> {
  claim if @fills(@occupied()) { @has_likenesses_of(result, @occupied()) } by bits

  var digits = Digits<n> { ones: 0, twos: 0, fours: 0 }
  each_color<n>(color => {
    if color & 1 != 0 { digits.ones |= @gems[color] }
    if color & 2 != 0 { digits.twos |= @gems[color] }
    if color & 4 != 0 { digits.fours |= @gems[color] }
  })

  digits
}

// Returns the gems that are in a line of three or more of one color, on a board that fills a shape.
pub inline fn Board.runs<n>(self, shape: Cells) -> Cells {
  claim if @fills(shape) {
    every row in 0..8 {
      every column in 0..8 { has(result, row, column) == @is_in_run(row, column) }
    }
  }

  @digits().runs(shape)
}

// Exchanges the gems in a pair of cells, whose colors differ. With no cells, it does nothing.
pub inline fn Board.exchange<n>(edit self, pair: Cells) {
  each_color<n>(color => {
    gems = @gems[color]
    @gems[color] = if gems & pair != 0 { gems ^ pair } else { gems }
  })
}

// Says whether each of these cells has exactly one gem, and no other cell has any.
pub spec fn Board.fills<n>(self, shape: Cells) -> Bool {
  @occupied() == shape and every a in 0..n {
    every b in 0..n { a == b or @gems[a] & @gems[b] == 0 }
  }
}

// Says whether neighbors have the same color just where they have the same digits.
pub spec fn Board.has_likenesses_of<n>(self, digits: Digits<n>, gems: Cells) -> Bool {
  every row in 0..8 {
    every column in 0..8 {
      @is_like(row, column, 0, 1) == digits.is_like(gems, row, column, 0, 1)
        and @is_like(row, column, 1, 0) == digits.is_like(gems, row, column, 1, 0)
    }
  }
}

// The rule of the game, a cell at a time: the cell is the first, second or third of a line.
pub spec fn Board.is_in_run<n>(self, row: Int, column: Int) -> Bool {
  @starts_line(row, column, 0, 1)
    or @starts_line(row, column - 1, 0, 1)
    or @starts_line(row, column - 2, 0, 1)
    or @starts_line(row, column, 1, 0)
    or @starts_line(row - 1, column, 1, 0)
    or @starts_line(row - 2, column, 1, 0)
}

spec fn Board.starts_line<n>(self, row: Int, column: Int, up: Int, right: Int) -> Bool {
  @is_like(row, column, up, right) and @is_like(row + up, column + right, up, right)
}

// Says whether this cell has the color of the one `up` rows higher and `right` columns to the
// right.
spec fn Board.is_like<n>(self, row: Int, column: Int, up: Int, right: Int) -> Bool {
  any color in 0..n {
    has(@gems[color], row, column) and has(@gems[color], row + up, column + right)
  }
}
