// Works out, from a shape alone, where a move could ever make a run.
import ./cells { Cells, having }

// Some lines of three cells, each named by its middle cell.
type Lines { rows: Cells, columns: Cells }

pub fn has_room_to_move(shape: Cells) -> Bool {
  claim if result { shape != 0 }

  swappable = Lines.swappable(shape)
  swappable.rows | swappable.columns != 0
}

// Returns the cells that a move or its cascade can clear, in a game that's long and lucky enough.
pub fn reachable_cells(shape: Cells) -> Cells {
  changing = Lines.changing(shape)
  var reached = changing.covered(), lone_rows = changing.rows & ~Lines.swappable(shape).rows
  while lone_rows != 0 {
    middle = u64(1) << lone_rows.trailing_zeros()
    lone_rows ^= middle
    if gets_only_whole_rows(middle, shape, changing) { reached &= ~widened(middle) }
  }

  reached
}

// Says whether all that ever falls into a lone row, which has no cell beside it, is another row of
// three, whole. That row would have been cleared if it were a run, so the lone row never has one.
//
// A drain is a line whose runs make the lone row's gems fall. In the shapes below, the lone row is
// the one with jelly.
fn gets_only_whole_rows(middle: Cells, shape: Cells, changing: Lines) -> Bool {
  drains = changing.through(below(widened(middle)))
  if not falls_in_step(middle, drains) { return false }

  stack = Stack.of(middle, drains.rows, shape)
  if stack.loose_cells == 0 {
    stack.has_a_row_for_each_drain(shape)
  } else {
    stack.has_rows_for_a_staggered_fall(changing)
  }
}

// Case 1: the three columns fall in step only if every drain is a row that lies squarely beneath.
// Here a run at the bottom right drains just two of them, so the lone row gets a mix of two rows.
//
//   ...#
//   ####
//   jjj#
//   ####
//   ....
fn falls_in_step(middle: Cells, drains: Lines) -> Bool {
  drains.columns == 0 and drains.rows & ~below(middle) == 0
}

// The three columns of a lone row that falls in step. Each row is named by its middle cell.
//
//   ...   This row is broken up as it falls past the next, so it isn't one of `whole_rows`.
//   .##   A partial row has cells in just one or two of the columns.
//   ...   `whole_rows` are those above the lone row, up to the first partial row.
//   ###
//   jjj   This is the lone row, `middle`.
//   ###
//   #..   `loose_cells` are those of the partial rows between it and the lowest drain.
//   ...   This is one of the `drains`.
type Stack { middle: Cells, drains: Cells, whole_rows: Cells, loose_cells: Cells }

fn Stack.of(middle: Cells, drains: Cells, shape: Cells) -> Stack {
  rows = Lines.of(shape).rows
  partial_rows = above(drains) & widened(shape) & ~rows
  Stack {
    middle,
    drains,
    whole_rows: rows & above(middle) & ~above(partial_rows & above(middle)),
    loose_cells: shape & widened(partial_rows & below(middle)),
  }
}

// Case 2: with no loose cells, only whole rows fall into the drains, and those start no cascade. So
// the stack falls only by the drains that the swap itself clears. If there's a whole row for each
// drain that a swap can clear, nothing else gets as far as the lone row.
//
//   Out of reach   Within reach, since one swap can clear both drains
//   ...            ...
//   ###            ###
//   jjj            jjj
//   ###            ###
//   ...            ...
//   .##            ...
fn Stack.has_a_row_for_each_drain(self, shape: Cells) -> Bool {
  cells.count(@whole_rows) >= cells.count(@drains & Lines.swappable(shape).rows)
}

// Case 3: the gems of loose cells can fall into a drain as a run, so the stack can fall again. If
// they're a staggered row, with one cell in each column, a whole row follows them and ends the
// cascade. That's two falls, so it takes two whole rows, and no run may cut into the second while
// it waits in the place of the first. Any other loose cells break up every row that falls past
// them, so the cascade can outlast the whole rows.
//
//   Out of reach   Within reach
//                  Not staggered   One whole row   A run cuts in
//   ...                                            ...#
//   ...            ...             ...             ....
//   ###            ###             ###             ####
//   jjj            jjj             jjj             jjj#
//   ###            ###             ###             ####
//   .##            .##             .##             .###
//   #..            ...             #..             #..#
//   ...                            ...             ...#
fn Stack.has_rows_for_a_staggered_fall(self, changing: Lines) -> Bool {
  is_staggered = cells.count(@loose_cells) == 3 and widened(@middle) & ~above(@loose_cells) == 0
  first = @whole_rows & ~above(@whole_rows)
  can_be_cut_into = changing.through(widened(first)) != Lines { rows: first, columns: 0 }
  is_staggered and cells.count(@whole_rows) >= 2 and not can_be_cut_into
}

fn Lines.of(shape: Cells) -> Lines {
  Lines {
    rows: having(shape, 0, -1) & shape & having(shape, 0, 1),
    columns: having(shape, -1, 0) & shape & having(shape, 1, 0),
  }
}

// Returns the lines that have a fourth cell beside one of their three, for a gem to come from.
fn Lines.swappable(shape: Cells) -> Lines {
  lines = Lines.of(shape)
  var swappable = Lines { rows: 0, columns: 0 }
  for (up, right) in [(0, -2), (0, 2), (1, -1), (1, 0), (1, 1), (-1, -1), (-1, 0), (-1, 1)] {
    swappable.rows |= lines.rows & having(shape, up, right)
    swappable.columns |= lines.columns & having(shape, right, up)
  }

  swappable
}

// Returns the lines whose gems can change during a move.
fn Lines.changing(shape: Cells) -> Lines {
  lines = Lines.of(shape)
  var changing = Lines.swappable(shape)
  loop {
    // Gems fall out of each line that's above a run, and those that fall in can make another.
    cleared = changing.covered()
    more = lines.through(cleared | above(cleared))
    if more == changing { return changing }
    changing = more
  }
}

// Returns those of the lines that have one of these cells.
fn Lines.through(self, crossed: Cells) -> Lines {
  Lines { rows: @rows & widened(crossed), columns: @columns & heightened(crossed) }
}

fn Lines.covered(self) -> Cells { widened(@rows) | heightened(@columns) }

fn widened(set: Cells) -> Cells { having(set, 0, -1) | set | having(set, 0, 1) }
fn heightened(set: Cells) -> Cells { having(set, -1, 0) | set | having(set, 1, 0) }

// Returns every place that's higher in its column than one of these.
fn above(set: Cells) -> Cells {
  var higher: Cells = 0
  for rows in 1..cells.side { higher |= set <<% (cells.side * rows) }
  higher
}

fn below(set: Cells) -> Cells {
  var lower: Cells = 0
  for rows in 1..cells.side { lower |= set >> (cells.side * rows) }
  lower
}
