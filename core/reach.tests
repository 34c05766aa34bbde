import random
import ../matchthree { Level }
import ../test/support/estimates { report_on }
import ../test/support/grid { Cell, Grid }
import ../test/support/levels { jelly_level }

// Fills a shape with gems that all differ.
fn unmatched_grid(shape: Cells) -> Grid {
  rows = List.filled_by(8, row => List.filled_by(8, column => {
    if shape & cells.at(row, column) == 0 { Cell.hole } else { Cell.gem(8 * row + column) }
  }))

  Grid { rows }
}

// Says whether some three gems of one color, among others that all differ, allow a legal move.
fn can_be_dealt_a_move(shape: Cells) -> Bool {
  unmatched = unmatched_grid(shape)
  places = unmatched.places().filter(place => unmatched.at(place) is :gem(_))
  for i, first in places {
    for j, second in places[..i] {
      for third in places[..j] {
        var trial = copy unmatched
        trial.put(second, trial.at(first))
        trial.put(third, trial.at(first))
        if trial.runs().is_empty() and not trial.legal_swaps().is_empty() { return true }
      }
    }
  }

  false
}

test "a shape is accepted just if it can be dealt a legal move" (a: u16, b: u16, rotation: u8) {
  // A patch of 4 by 4, mostly holes, is put anywhere, and may lie across the edges.
  var patch: Cells = 0
  for row in 0..4 { patch |= u64((a & ~b) >> (4 * row) & 15) << (8 * row) }
  shape = patch.rotate_left(rotation % 64)
  expect has_room_to_move(shape) == can_be_dealt_a_move(shape)
}

test "a line of three needs a fourth cell beside it" {
  line = each(0x07 << 26, 0x01_01_01 << 19)
  for bit in 0..64 {
    shape = u64(line) | (u64(1) << bit)
    expect has_room_to_move(shape) == can_be_dealt_a_move(shape)
  }
}

// Scatters lines of three and single cells. Most are kept apart, so that only a fall can reach
// them.
fn scattered_shape(edit rng: random.Rng) -> Cells {
  var shape: Cells = 0
  for _ in 0..rng.between(1, 30) {
    cell = cells.at(rng.below(8), rng.below(8))
    piece = [cell, widened(cell), heightened(cell)][rng.below(3)]
    if piece & (widened(shape) | heightened(shape)) == 0 or rng.chance(0.1) { shape |= piece }
  }

  shape
}

test "the lines that can change are those of the plain version" (seed: Int) {
  var rng = random.new(seed)
  for _ in 0..20 {
    shape = if rng.chance(0.8) { scattered_shape(edit rng) } else { rng.next() }
    expected = unmatched_grid(shape).places_in_changing_lines()
    expect Lines.changing(shape).covered() == grid.bitboard_of(expected)
  }
}

test "runs reach all of a full board, and nothing of an empty one" {
  shape: Cells = each(0, u64.max_value())
  expect reachable_cells(shape) == shape
}

// Says whether one long game clears the shape's jelly.
fn can_be_won(shape: Str) -> Bool {
  level = Level { ..jelly_level(shape), colors: [:red, :green, :blue], move_limit: 1_000_000 }
  matchthree.estimate(level, 1, 1).wins == 1
}

test "a lone row is won if its columns can fall out of step" {
  expect can_be_won("...#/####/jjj#/####/....")
}

test "a lone row with no loose cells is out of reach if there's a whole row for each drain" {
  expect report_on(jelly_level(".../###/jjj/###/.../.##")) fails :unreachable_jelly(3, 1)
  expect report_on(jelly_level("#.##/#.../####/#..j/####/#.../##.#")) fails :unreachable_jelly(4, 4)
  expect report_on(jelly_level(".../.../###/.j./###/.../...")) fails :unreachable_jelly(4, 2)

  expect can_be_won("jjj/###/.../###/.../.##")      // New gems fall into the top row.
  expect can_be_won(".../###/jjj/###/.../...")      // One swap can clear two rows.
  expect can_be_won(".../.##/###/jjj/###/.../.##")  // The row above is broken up as it falls.
}

test "a lone row above a staggered row is out of reach if two whole rows fall into it" {
  expect report_on(jelly_level(".../.../###/jjj/###/.##/#../...")) fails :unreachable_jelly(4, 1)

  expect can_be_won(".../###/jjj/###/.##/...")  // A cascade can clear the top and bottom at once.
  expect can_be_won(".../###/jjj/###/.##/#../...")  // So can the one that a staggered row allows.
  expect can_be_won("...#/..../####/jjj#/####/.###/#..#/...#")  // A run cuts into the second row.
}
