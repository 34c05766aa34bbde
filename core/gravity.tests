import random
import ../test/support/grid { Cell, Grid }

// Returns where these gems land, when the shape's other cells that aren't kept are gaps.
fn landed(gems: Cells, kept: Cells, shape: Cells) -> Cells {
  holes = Holes.of(shape)
  var bits = Fall.of((shape & ~kept) | holes.cells).pack(gems)
  for rise in holes.rises { bits = rise.lift(bits) }
  bits & shape
}

fn expect_same_fall(before: Grid, colors: Int) {
  var after = copy before, kept: Cells = 0
  after.drop_gems()
  for color in 0..colors { kept |= before.bitboard(:gem(color)) }
  shape = kept | before.bitboard(:empty)
  for color in 0..colors {
    expect landed(before.bitboard(:gem(color)), kept, shape) == after.bitboard(:gem(color))
  }
}

test "a gem falls through a hole" {
  gem = cells.at(3, 2)
  shape = cells.at(1, 2) | gem
  expect landed(gem, gem, shape) == cells.at(1, 2)
}

test "holes at the ends of a column cost no shifts" {
  expect Holes.of(0x00_7e_ff_ff_7e_00).rises.is_empty()
}

// Each gem has a color of its own, so any change in their order would show.
test "every column of holes, gaps and gems falls as it does cell by cell" {
  for pattern in 0..3.pow(8) {
    rows = List.filled_by(8, row => {
      choices: List<Cell> = [:hole, :empty, :gem(row)]
      List.filled(1, choices[pattern / 3.pow(row) % 3])
    })

    expect_same_fall(Grid { rows }, 8)
  }
}

test "columns fall without disturbing each other" (seed: Int) {
  var rng = random.new(seed), rows = List<List<Cell>>()
  choices: List<Cell> = [:hole, :empty, :gem(0), :gem(1), :gem(2)]
  for _ in 0..8 {
    var row = List<Cell>()
    for _ in 0..8 { row.push(choices[rng.below(5)]) }
    rows.push(row)
  }

  expect_same_fall(Grid { rows }, 3)
}
