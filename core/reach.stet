// Works out, from a shape alone, where a move could ever make a run.
import ./cells { Cells, having }

// Some lines of three cells, each named by its middle cell.
type Lines { rows: Cells, columns: Cells }

pub fn has_room_to_move(shape: Cells) -> Bool {
  claim if result { shape != 0 }

  swappable = Lines.swappable(shape)
  swappable.rows | swappable.columns != 0
}

// Returns the cells that a move or its cascade can clear, in a game that's long and lucky enough.
pub fn reachable_cells(shape: Cells) -> Cells {
  changing = Lines.changing(shape)
  var reached = changing.covered(), lone_rows = changing.rows & ~Lines.swappable(shape).rows
  while lone_rows != 0 {
    middle = u64(1) << lone_rows.trailing_zeros()
    lone_rows ^= middle
    if gets_only_whole_rows(middle, shape, changing) { reached &= ~widened(middle) }
  }

  reached
}

// Says whether all that ever falls into a row with no cell beside it is another row of three,
// whole. That row would have been cleared if it were a run, so the lone row never has one.
fn gets_only_whole_rows(middle: Cells, shape: Cells, changing: Lines) -> Bool {
  // The three columns fall in step only if every run that drains them lies squarely beneath.
  drains = changing.through(below(widened(middle)))
  if drains.columns != 0 or drains.rows & ~below(middle) != 0 { return false }

  // Where just one or two of the columns have a cell, the rows that fall past it are broken up.
  rows = Lines.of(shape).rows
  ragged = above(drains.rows) & widened(shape) & ~rows
  whole_rows = rows & above(middle) & ~above(ragged & above(middle))
  loose_cells = shape & widened(ragged & below(middle))
  if loose_cells == 0 {
    // Whole rows start no cascade below, so they fall only by the rows that the swap itself clears.
    return cells.count(whole_rows) >= cells.count(drains.rows & Lines.swappable(shape).rows)
  }

  // With one loose cell in each column, their gems can fall into a run, but a whole row follows
  // them. That's two falls, so it takes two whole rows, and no run may cut into the second on its
  // way.
  is_staggered_row = cells.count(loose_cells) == 3 and widened(middle) & ~above(loose_cells) == 0
  nearest = whole_rows & ~above(whole_rows)
  is_staggered_row
    and cells.count(whole_rows) >= 2
    and changing.through(widened(nearest)) == Lines { rows: nearest, columns: 0 }
}

fn Lines.of(shape: Cells) -> Lines {
  Lines {
    rows: having(shape, 0, -1) & shape & having(shape, 0, 1),
    columns: having(shape, -1, 0) & shape & having(shape, 1, 0),
  }
}

// Returns the lines that have a fourth cell beside one of their three, for a gem to come from.
fn Lines.swappable(shape: Cells) -> Lines {
  lines = Lines.of(shape)
  var swappable = Lines { rows: 0, columns: 0 }
  for (up, right) in [(0, -2), (0, 2), (1, -1), (1, 0), (1, 1), (-1, -1), (-1, 0), (-1, 1)] {
    swappable.rows |= lines.rows & having(shape, up, right)
    swappable.columns |= lines.columns & having(shape, right, up)
  }

  swappable
}

// Returns the lines whose gems can change during a move.
fn Lines.changing(shape: Cells) -> Lines {
  lines = Lines.of(shape)
  var changing = Lines.swappable(shape)
  loop {
    // Gems fall out of each line that's above a run, and those that fall in can make another.
    cleared = changing.covered()
    more = lines.through(cleared | above(cleared))
    if more == changing { return changing }
    changing = more
  }
}

// Returns those of the lines that have one of these cells.
fn Lines.through(self, crossed: Cells) -> Lines {
  Lines { rows: @rows & widened(crossed), columns: @columns & heightened(crossed) }
}

fn Lines.covered(self) -> Cells { widened(@rows) | heightened(@columns) }

fn widened(set: Cells) -> Cells { having(set, 0, -1) | set | having(set, 0, 1) }
fn heightened(set: Cells) -> Cells { having(set, -1, 0) | set | having(set, 1, 0) }

// Returns every place that's higher in its column than one of these.
fn above(set: Cells) -> Cells {
  var higher: Cells = 0
  for rows in 1..cells.side { higher |= set <<% (cells.side * rows) }
  higher
}

fn below(set: Cells) -> Cells {
  var lower: Cells = 0
  for rows in 1..cells.side { lower |= set >> (cells.side * rows) }
  lower
}
