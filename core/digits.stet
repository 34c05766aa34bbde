// A board's colors as binary digits, in which form a step compares, drops and rolls them. That
// takes two or three words however many colors there are.
//
// Nothing here branches on the gems, so a loop that calls these functions for several boards
// becomes vector instructions.
import ./cells { Cells, has, having, select, shifted }
import ./layout { Layout }
import ./swaps { Swaps }

// The cells whose color, of n, has each digit. Digits mean nothing in a cell that has no gem.
pub data Digits<n> { ones: Cells, twos: Cells, fours: Cells }

// Where one cell is from another.
type Offset { up: Step, right: Step }
type Step = Int where -1 <= it <= 1

const here = Offset { up: 0, right: 0 }
const left = Offset { up: 0, right: -1 }
const right = Offset { up: 0, right: 1 }
const up = Offset { up: 1, right: 0 }
const down = Offset { up: -1, right: 0 }

// Returns those of these cells whose digits make a number that's n or more.
pub inline fn Digits.past_last_color<n>(self, among: Cells) -> Cells {
  match n {
    3 => among & @twos & @ones
    5 => among & (@fours & (@twos | @ones))
    6 => among & @fours & @twos
    7 => among & @fours & @twos & @ones
    else => 0
  }
}

// Gives the empty cells these faces, and returns those whose face is no color.
pub inline fn Digits.fill<n>(edit self, empty: Cells, faces: Digits<n>) -> Cells {
  claim @fills_in(old self, empty, result) by bits

  @ones = select(empty, faces.ones, @ones)
  @twos = select(empty, faces.twos, @twos)
  if n > 4 { @fours = select(empty, faces.fours, @fours) }
  faces.past_last_color(empty)
}

// Returns the gems that are in a line of three or more of one color, if `gems` are the cells that
// have one.
pub inline fn Digits.runs<n>(self, gems: Cells) -> Cells {
  claim @layout(gems).has_runs_at(result) by bits

  lines_of_three(@alike(gems, here, right), @alike(gems, here, up))
}

// Takes the gems that match the one to their right, and those that match the one above.
inline fn lines_of_three(beside: Cells, above: Cells) -> Cells {
  // These are the pairs that share a gem with another pair in their line.
  in_rows = beside & ((beside >> 1) | (beside <<% 1))
  in_columns = above & ((above >> 8) | (above <<% 8))
  (in_rows | (in_rows <<% 1) | in_columns) | (in_columns <<% 8)
}

// Returns the swaps that make a run. The answer only means that on a board that has no run yet.
pub inline fn Digits.legal_swaps<n>(self, gems: Cells) -> Swaps {
  claim if @layout(gems).has_no_run() { result.are_legal_on(@layout(gems)) }

  // Each of these sets has the cells where a gem might land. Six say that two of the cell's four
  // neighbors are alike, and the last two of those are the first two, seen from the other side.
  left_right = @alike(gems, left, right)
  up_down = @alike(gems, up, down)
  up_left = @alike(gems, up, left)
  up_right = @alike(gems, up, right)
  down_right = up_left <<% 7
  down_left = up_right <<% 9

  // Four say that a neighbor is like the gem beyond it. These shifts need no masks: each is paired
  // below with a set that keeps it on the board, or else wraps onto the right column, where
  // `beside` is empty.
  beside = @alike(gems, here, right)
  above = @alike(gems, here, up)
  (two_left, two_right) = (beside <<% 2, beside >> 1)
  (two_up, two_down) = (above >> 8, above <<% 16)

  from_left = makes_run((up_left, two_up), (down_left, two_down), (left_right, two_right))
  from_right = makes_run((up_right, two_up), (down_right, two_down), (left_right, two_left))
  from_below = makes_run((down_left, two_left), (down_right, two_right), (up_down, two_up))
  from_above = makes_run((up_left, two_left), (up_right, two_right), (up_down, two_down))

  // Each set is right by itself, and together they give the legal swaps.
  spec shown = @layout(gems)
  prove shown.has_landings_at(from_left, 0, 1) by bits
  prove shown.has_landings_at(from_right, 0, -1) by bits
  prove shown.has_landings_at(from_below, 1, 0) by bits
  prove shown.has_landings_at(from_above, -1, 0) by bits  // This is kept to match the other three.
  proof swaps.landings_are_legal(shown, from_left, from_right, from_below, from_above)

  Swaps.of_landings(gems, from_left, from_right, from_below, from_above)
}

// Where the gem that moves is like a neighbor of its new cell, and where that neighbor is like the
// gem beyond it.
type Line = (Cells, Cells)

// A gem makes a run with two on one side of where it lands, with one on each side, or with the two
// ahead of it. Each `select` is an `or` of an `and`, in a form that compiles to one instruction.
inline fn makes_run(side: Line, other_side: Line, ahead: Line) -> Cells {
  with_side = side.0 & (side.1 | other_side.0)
  with_either = select(other_side.0, other_side.1 | with_side, with_side)
  select(ahead.0, ahead.1 | with_either, with_either)
}

// Returns the cells that have gems of one color at both of these offsets.
inline fn Digits.alike<n>(self, gems: Cells, a: Offset, b: Offset) -> Cells {
  // Starting from these drops the pairs that wrap around an edge.
  var found = having(gems, a.up, a.right) & having(gems, b.up, b.right)
  found &= agrees(@ones, a, b)
  found &= agrees(@twos, a, b)
  if n > 4 { found &= agrees(@fours, a, b) }
  found
}

// With the `~` outside, the compiler would need more instructions.
inline fn agrees(digit: Cells, a: Offset, b: Offset) -> Cells {
  ~shifted(digit, cells.side * a.up + a.right) ^ shifted(digit, cells.side * b.up + b.right)
}

// Returns what these digits show, if `gems` are the cells that have a gem.
pub spec fn Digits.layout<n>(self, gems: Cells) -> Layout {
  Layout {
    gems,
    ones: @ones & gems,
    twos: @twos & gems,
    fours: if n > 4 { @fours & gems } else { 0 },
  }
}

// Says whether these digits differ from the earlier ones only in cells that were empty, and
// `still_empty` are those of them that have no color yet.
pub spec fn Digits.fills_in<n>(self, earlier: Digits<n>, empty: Cells, still_empty: Cells) -> Bool {
  opaque

  @layout(~empty) == earlier.layout(~empty) and still_empty == @past_last_color(empty)
}
