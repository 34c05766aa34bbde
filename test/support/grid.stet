// The plain version's board, which is checked cell by cell. It calls nothing of the package's.

pub type Cell = hole | empty | gem(Int)

// rows[0] is the bottom row.
pub data Grid { rows: List<List<Cell>> }

pub data Place { row: Int, column: Int }
pub data Swap { from: Place, to: Place }

// Beyond an edge there are only holes.
pub fn Grid.at(self, place: Place) -> Cell {
  row = @rows.get(place.row) else return :hole
  row.get(place.column) else :hole
}

pub fn Grid.put(edit self, place: Place, cell: Cell) { @rows[place.row][place.column] = cell }

// Lists every place, from the bottom row up, and from left to right in each row.
pub fn Grid.places(self) -> List<Place> {
  var places = List<Place>()
  for row, cells in @rows {
    for column in 0..cells.size { places.push(Place { row, column }) }
  }

  places
}

pub fn Grid.runs(self) -> List<Place> { @places().filter(place => @is_in_run(place)) }

fn Grid.is_in_run(self, place: Place) -> Bool {
  if @at(place) is not :gem(_) { return false }
  width = @streak(place, 0, -1) + 1 + @streak(place, 0, 1)
  height = @streak(place, -1, 0) + 1 + @streak(place, 1, 0)
  width >= 3 or height >= 3
}

// Counts the gems in a line from this one, in one direction, that have its color.
fn Grid.streak(self, from: Place, up: Int, right: Int) -> Int {
  for steps in 1..8 {
    next = Place { row: from.row + steps * up, column: from.column + steps * right }
    if @at(next) != @at(from) { return steps - 1 }
  }

  7
}

// Tries every swap, those along a row first, and lists the ones that make a run.
pub fn Grid.legal_swaps(self) -> List<Swap> {
  var legal = List<Swap>(), trial = copy self
  for (up, right) in [(0, 1), (1, 0)] {
    for from in @places() {
      to = Place { row: from.row + up, column: from.column + right }
      if @at(from) is not :gem(_) or @at(to) is not :gem(_) { continue }
      swap = Swap { from, to }
      trial.exchange(swap)
      if trial.is_in_run(from) or trial.is_in_run(to) { legal.push(swap) }
      trial.exchange(swap)
    }
  }

  legal
}

pub fn Grid.exchange(edit self, swap: Swap) {
  moved = @at(swap.from)
  @put(swap.from, @at(swap.to))
  @put(swap.to, moved)
}

// Lets each gem fall to the lowest empty cell below it, through any holes.
pub fn Grid.drop_gems(edit self) {
  for from in @places() {
    if @at(from) is not :gem(_) { continue }
    for row in 0..from.row {
      to = Place { row, column: from.column }
      if @at(to) is :empty {
        @exchange(Swap { from, to })
        break
      }
    }
  }
}

// Lists the places that are in a line of three whose gems can change during a move.
pub fn Grid.places_in_changing_lines(self) -> List<Place> {
  lines = @lines()
  var reached = List<Place>()
  loop {
    known = reached.size
    for line in lines {
      can_drain = line.any(place => reached.any(other => other.is_below(place)))
      if can_drain or @has_cell_beside(line) {
        for place in line { reached.push_unique(place) }
      }
    }

    if reached.size == known { return reached }
  }
}

fn Place.is_below(self, other: Place) -> Bool { @column == other.column and @row < other.row }

// Lists each line of three places that has no hole in it.
fn Grid.lines(self) -> List<List<Place>> {
  var lines = List<List<Place>>()
  for from in @places() {
    for (up, right) in [(0, 1), (1, 0)] {
      line =
        List.filled_by(3, i => Place { row: from.row + i * up, column: from.column + i * right })
      if line.all(place => @at(place) is not :hole) { lines.push(line) }
    }
  }

  lines
}

fn Grid.has_cell_beside(self, line: [Place]) -> Bool {
  line.any(place => [(0, 1), (0, -1), (1, 0), (-1, 0)].any(((up, right)) => {
    beside = Place { row: place.row + up, column: place.column + right }
    @at(beside) is not :hole and not line.has(beside)
  }))
}

// Returns the places that hold this, as a bitboard, for comparing with the package's.
pub fn Grid.bitboard(self, cell: Cell) -> u64 {
  bitboard_of(@places().filter(place => @at(place) == cell))
}

pub fn bitboard_of(places: [Place]) -> u64 {
  places.sum(place => u64(1) << (8 * place.row + place.column))
}
