// One game's gems, as a bitboard for each of n colors.
//
// Nothing here branches on the gems, so a loop that calls these functions for several boards
// becomes vector instructions.
part proofs/board

import ./cells { Cells, has }
import ./colors { each_color, max_colors }
import ./digits { Digits }
import ./layout { Layout }
import ./swaps { Swaps }

// No cell is in two of the bitboards. A hole or an empty cell is in none.
pub data Board<n> { gems: [Cells; n] }

// Returns the board that has a gem in each of these cells, whose digits have to name a color.
pub inline fn Board.of<n>(digits: Digits<n>, occupied: Cells) -> Board<n> {
  claim if digits.past_last_color(occupied) == 0 {
    result.has_no_overlap() and result.layout() == digits.layout(occupied)
  } by bits

  Digits { ones, twos, fours } = digits
  low = if n > 4 { occupied & ~fours } else { occupied }
  var gems = [u64(0); n]
  each_color<n>(color => {
    // A digit that's 0 needs no test if a 1 there would be past the last color.
    gems[color] = if color & 4 != 0 { occupied & fours } else { low }
    if color & 2 != 0 { gems[color] &= twos } else if color | 2 < n { gems[color] &= ~twos }
    if color & 1 != 0 { gems[color] &= ones } else if color | 1 < n { gems[color] &= ~ones }
  })

  Board { gems }
}

pub inline fn Board.occupied<n>(self) -> Cells {
  claim result == @layout().gems by bits

  var found: Cells = 0
  each_color<n>(color => { found |= @gems[color] })
  found
}

pub inline fn Board.digits<n>(self) -> Digits<n> {
  claim result.layout(@layout().gems) == @layout() by bits

  var digits = Digits<n> { ones: 0, twos: 0, fours: 0 }
  each_color<n>(color => {
    if color & 1 != 0 { digits.ones |= @gems[color] }
    if color & 2 != 0 { digits.twos |= @gems[color] }
    if color & 4 != 0 { digits.fours |= @gems[color] }
  })

  digits
}

// Returns the gems that are in a line of three or more of one color, on a board that fills a shape.
pub inline fn Board.runs<n>(self, shape: Cells) -> Cells {
  claim if @fills(shape) { @layout().has_runs_at(result) }

  @digits().runs(shape)
}

// Returns the swaps that make a run, on a board that fills a shape and has no run yet.
pub inline fn Board.legal_swaps<n>(self, shape: Cells) -> Swaps {
  claim if @is_at_rest(shape) { result.are_legal_on(@layout()) }

  @digits().legal_swaps(shape)
}

// Exchanges the gems in a pair of cells, whose colors differ. With no cells, it does nothing.
pub inline fn Board.exchange<n>(edit self, pair: Cells) {
  each_color<n>(color => {
    gems = @gems[color]
    @gems[color] = if gems & pair != 0 { gems ^ pair } else { gems }
  })
}

// Says whether each of these cells has exactly one gem, and no other cell has any.
pub spec fn Board.fills<n>(self, shape: Cells) -> Bool {
  @layout().gems == shape and @has_no_overlap()
}

// Says whether a cascade has nothing left to do.
pub spec fn Board.is_at_rest<n>(self, shape: Cells) -> Bool {
  @fills(shape) and @layout().has_no_run()
}

pub spec fn Board.has_no_overlap<n>(self) -> Bool {
  opaque

  every a in 0..n {
    every b in 0..n { a == b or @gems[a] & @gems[b] == 0 }
  }
}

// Returns the board in the form that the rules are stated in.
pub spec fn Board.layout<n>(self) -> Layout {
  opaque

  // Each cell has the color of the bitboard that it's in.
  claim every color in 0..n {
    every row in 0..8 {
      every column in 0..8 {
        if n <= max_colors and @has_no_overlap() {
          has(@gems[color], row, column) == (result.color_at(row, column) == color)
        }
      }
    }
  } by bits

  ones = @of_color(1) | @of_color(3) | @of_color(5) | @of_color(7)
  twos = @of_color(2) | @of_color(3) | @of_color(6) | @of_color(7)
  fours = @of_color(4) | @of_color(5) | @of_color(6) | @of_color(7)
  Layout { gems: @of_color(0) | ones | twos | fours, ones, twos, fours }
}

spec fn Board.of_color<n>(self, color: Int) -> Cells {
  if 0 <= color < n { @gems[color] } else { 0 }
}

pub spec fn Board.exchanged<n>(self, pair: Cells) -> Board<n> {
  var board = self
  board.exchange(pair)
  board
}
