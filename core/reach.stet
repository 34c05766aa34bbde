// Works out, from a shape alone, where a move could ever make a run.
import ./cells { Cells, having }

// Some lines of three cells, each named by its middle cell.
type Lines { rows: Cells, columns: Cells }

pub fn has_room_to_move(shape: Cells) -> Bool {
  claim if result { shape != 0 }

  swappable = Lines.swappable(shape)
  swappable.rows | swappable.columns != 0
}

// Returns the cells that a move or its cascade can clear, in a game that's long and lucky enough.
pub fn reachable_cells(shape: Cells) -> Cells {
  lines = Lines.of(shape)
  var reached = Lines.swappable(shape).covered()
  loop {
    // Gems fall out of each line that's above a run, and those that fall in can make another.
    more = lines.through(above(reached)).covered() & ~reached
    if more == 0 { return reached }
    reached |= more
  }
}

fn Lines.of(shape: Cells) -> Lines {
  Lines {
    rows: having(shape, 0, -1) & shape & having(shape, 0, 1),
    columns: having(shape, -1, 0) & shape & having(shape, 1, 0),
  }
}

// Returns the lines that have a fourth cell beside one of their three, for a gem to come from.
fn Lines.swappable(shape: Cells) -> Lines {
  lines = Lines.of(shape)
  var swappable = Lines { rows: 0, columns: 0 }
  for (up, right) in [(0, -2), (0, 2), (1, -1), (1, 0), (1, 1), (-1, -1), (-1, 0), (-1, 1)] {
    swappable.rows |= lines.rows & having(shape, up, right)
    swappable.columns |= lines.columns & having(shape, right, up)
  }

  swappable
}

// Returns those of the lines that have one of these cells.
fn Lines.through(self, crossed: Cells) -> Lines {
  Lines { rows: @rows & widened(crossed), columns: @columns & heightened(crossed) }
}

fn Lines.covered(self) -> Cells { widened(@rows) | heightened(@columns) }

fn widened(set: Cells) -> Cells { having(set, 0, -1) | set | having(set, 0, 1) }
fn heightened(set: Cells) -> Cells { having(set, -1, 0) | set | having(set, 1, 0) }

// Returns every place that's higher in its column than one of these.
fn above(set: Cells) -> Cells {
  var higher: Cells = 0
  for rows in 1..cells.side { higher |= set <<% (cells.side * rows) }
  higher
}
