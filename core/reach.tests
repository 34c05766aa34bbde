import random
import ../test/support/grid { Cell, Grid }

// Fills a shape with gems that all differ.
fn unmatched_grid(shape: Cells) -> Grid {
  rows = List.filled_by(8, row => List.filled_by(8, column => {
    if shape & cells.at(row, column) == 0 { Cell.hole } else { Cell.gem(8 * row + column) }
  }))

  Grid { rows }
}

// Says whether some three gems of one color, among others that all differ, allow a legal move.
fn can_be_dealt_a_move(shape: Cells) -> Bool {
  unmatched = unmatched_grid(shape)
  places = unmatched.places().filter(place => unmatched.at(place) is :gem(_))
  for i, first in places {
    for j, second in places[..i] {
      for third in places[..j] {
        var trial = copy unmatched
        trial.put(second, trial.at(first))
        trial.put(third, trial.at(first))
        if trial.runs().is_empty() and not trial.legal_swaps().is_empty() { return true }
      }
    }
  }

  false
}

test "a shape is accepted just if it can be dealt a legal move" (a: u16, b: u16, rotation: u8) {
  // A patch of 4 by 4, mostly holes, is put anywhere, and may lie across the edges.
  var patch: Cells = 0
  for row in 0..4 { patch |= u64((a & ~b) >> (4 * row) & 15) << (8 * row) }
  shape = patch.rotate_left(rotation % 64)
  expect has_room_to_move(shape) == can_be_dealt_a_move(shape)
}

test "a line of three needs a fourth cell beside it" {
  line = each(0x07 << 26, 0x01_01_01 << 19)
  for bit in 0..64 {
    shape = u64(line) | (u64(1) << bit)
    expect has_room_to_move(shape) == can_be_dealt_a_move(shape)
  }
}

// Scatters lines of three and single cells. Most are kept apart, so that only a fall can reach
// them.
fn scattered_shape(edit rng: random.Rng) -> Cells {
  var shape: Cells = 0
  for _ in 0..rng.between(1, 30) {
    cell = cells.at(rng.below(8), rng.below(8))
    piece = [cell, widened(cell), heightened(cell)][rng.below(3)]
    if piece & (widened(shape) | heightened(shape)) == 0 or rng.chance(0.1) { shape |= piece }
  }

  shape
}

test "the lines that can change are those of the plain version" (seed: Int) {
  var rng = random.new(seed)
  for _ in 0..20 {
    shape = if rng.chance(0.8) { scattered_shape(edit rng) } else { rng.next() }
    expected = unmatched_grid(shape).places_in_changing_lines()
    expect Lines.changing(shape).covered() == grid.bitboard_of(expected)
  }
}

test "runs reach all of a full board, and nothing of an empty one" {
  shape: Cells = each(0, u64.max_value())
  expect reachable_cells(shape) == shape
}
