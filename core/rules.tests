import ../test/support/grid { Cell, Grid, Place }

const sample = Level {
  shape: "j..#\n...j",
  colors: [:red, :green, :blue],
  move_limit: 5,
  goals: [:clear_gems(9)],
}

fn with_shape(shape: Str) -> Rules { Rules.of(Level { ..sample, shape }) }
fn with_colors(take colors: List<Color>) -> Rules { Rules.of(Level { ..sample, colors }) }
fn with_goals(take goals: List<Goal>) -> Rules { Rules.of(Level { ..sample, goals }) }

test "a drawing's last line is the bottom row" {
  rules = with_goals([:clear_jelly])
  expect rules.shape == 0x07_0f and rules.targets == [Target { kind: :jelly, wanted: 0x01_08 }]
  expect with_shape("j..#\r\n...j\r\n").shape == 0x07_0f
  expect with_shape("........\n".repeat(8)).shape == u64.max_value()
}

test "jelly only counts if it's a goal" {
  expect Rules.of(sample).targets == [Target { kind: :any_gems, wanted: 9 }]
}

test "of two like goals, the larger counts" {
  rules = with_goals([:collect(:blue, 7), :clear_gems(2), :collect(:blue, 4), :clear_gems(3)])
  expect rules.targets
    == [Target { kind: :gems_of(2), wanted: 7 }, Target { kind: :any_gems, wanted: 3 }]
}

test "a bad shape is refused" {
  expect with_shape(".........") fails :too_large
  expect with_shape(".\n".repeat(9)) fails :too_large
  expect with_shape("....\n...") fails :uneven_line(2)
  expect with_shape("....\n..é.") fails :unknown_symbol(2, 3)
  expect with_shape(each("", "###", "...", "..\n..", "...#...")) fails :no_room_to_move
}

test "a message names the line and the column that are at fault" {
  expect "{LevelError.unknown_symbol(2, 3)}" == "line 2, column 3 of the shape isn't ., j or #"
  expect "{LevelError.uneven_line(2)}" == "line 2 of the shape isn't as long as the first"
}

test "bad colors are refused" {
  expect with_colors([:red, :blue]) fails :too_few_colors
  expect with_colors([:red, :blue, :red]) fails :repeated_color(:red)
  expect with_colors(Color.all.map(color => color)).color_count == 8
}

test "bad goals and move limits are refused" {
  expect with_goals([]) fails :no_goals
  expect with_goals([:clear_gems(0)]) fails :nothing_to_clear
  expect with_goals([:collect(:red, -1)]) fails :nothing_to_clear
  expect with_goals([:collect(:white, 1)]) fails :missing_color(:white)
  expect Rules.of(Level { ..sample, shape: "....", goals: [:clear_jelly] }) fails :no_jelly
  expect Rules.of(Level { ..sample, move_limit: each(0, Int.min_value()) }) fails :no_moves
}

test "any level is accepted, or refused with a message" (level: Level) {
  _ = Rules.of(Level { ..level, shape: each(level.shape, sample.shape) }) catch error {
    expect not "{error}".is_empty()
  }
}

// Says whether some three gems of one color, among others that all differ, allow a legal move.
fn can_be_dealt_a_move(shape: Cells) -> Bool {
  rows = List.filled_by(8, row => List.filled_by(8, column => {
    if shape & cells.at(row, column) == 0 { Cell.hole } else { Cell.gem(8 * row + column) }
  }))

  unmatched = Grid { rows }
  places = unmatched.places().filter(place => unmatched.at(place) is :gem(_))
  for i, first in places {
    for j, second in places[..i] {
      for third in places[..j] {
        var trial = copy unmatched
        trial.put(second, trial.at(first))
        trial.put(third, trial.at(first))
        if trial.runs().is_empty() and not trial.legal_swaps().is_empty() { return true }
      }
    }
  }

  false
}

test "a shape is accepted just if it can be dealt a legal move" (a: u16, b: u16, rotation: u8) {
  // A patch of 4 by 4, mostly holes, is put anywhere, and may lie across the edges.
  var patch: Cells = 0
  for row in 0..4 { patch |= u64((a & ~b) >> (4 * row) & 15) << (8 * row) }
  shape = patch.rotate_left(rotation % 64)
  expect has_room_to_move(shape) == can_be_dealt_a_move(shape)
}

test "a line of three needs a fourth cell beside it" {
  line = each(0x07 << 26, 0x01_01_01 << 19)
  for bit in 0..64 {
    shape = u64(line) | (u64(1) << bit)
    expect has_room_to_move(shape) == can_be_dealt_a_move(shape)
  }
}
