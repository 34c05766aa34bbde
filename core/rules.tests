const sample = Level {
  shape: "j..#\n...j",
  colors: [:red, :green, :blue],
  move_limit: 5,
  goals: [:clear_gems(9)],
}

fn with_shape(shape: Str) -> Rules { Rules.of(Level { ..sample, shape }) }
fn with_colors(take colors: List<Color>) -> Rules { Rules.of(Level { ..sample, colors }) }
fn with_goals(take goals: List<Goal>) -> Rules { Rules.of(Level { ..sample, goals }) }

test "a drawing's last line is the bottom row" {
  rules = with_goals([:clear_jelly])
  expect rules.shape == 0x07_0f and rules.targets == [Target { kind: :jelly, wanted: 0x01_08 }]
  expect with_shape("j..#\r\n...j\r\n").shape == 0x07_0f
  expect with_shape("........\n".repeat(8)).shape == u64.max_value()
}

test "jelly only counts if it's a goal" {
  expect Rules.of(sample).targets == [Target { kind: :any_gems, wanted: 9 }]
}

test "of two like goals, the larger counts" {
  rules = with_goals([:collect(:blue, 7), :clear_gems(2), :collect(:blue, 4), :clear_gems(3)])
  expect rules.targets
    == [Target { kind: :gems_of(2), wanted: 7 }, Target { kind: :any_gems, wanted: 3 }]
}

test "a bad shape is refused" {
  expect with_shape(".........") fails :too_large
  expect with_shape(".\n".repeat(9)) fails :too_large
  expect with_shape("....\n...") fails :uneven_line(2)
  expect with_shape("....\n..é.") fails :unknown_symbol(2, 3)
  expect with_shape(each("", "###", "...", "..\n..", "...#...")) fails :no_room_to_move
}

test "a message names the line and the column that are at fault" {
  expect "{LevelError.unknown_symbol(2, 3)}" == "line 2, column 3 of the shape isn't ., j or #"
  expect "{LevelError.uneven_line(2)}" == "line 2 of the shape isn't as long as the first"
}

test "bad colors are refused" {
  expect with_colors([:red, :blue]) fails :too_few_colors
  expect with_colors([:red, :blue, :red]) fails :repeated_color(:red)
  expect with_colors(Color.all.map(color => color)).color_count == 8
}

test "bad goals and move limits are refused" {
  expect with_goals([]) fails :no_goals
  expect with_goals([:clear_gems(0)]) fails :nothing_to_clear
  expect with_goals([:collect(:red, -1)]) fails :nothing_to_clear
  expect with_goals([:collect(:white, 1)]) fails :missing_color(:white)
  expect Rules.of(Level { ..sample, shape: "....", goals: [:clear_jelly] }) fails :no_jelly
  expect Rules.of(Level { ..sample, move_limit: each(0, Int.min_value()) }) fails :no_moves
}

test "any level is accepted, or refused with a message" (level: Level) {
  _ = Rules.of(Level { ..level, shape: each(level.shape, sample.shape) }) catch error {
    expect not "{error}".is_empty()
  }
}
