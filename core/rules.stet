// Checks a level, and turns it into the masks and counts that games are played by.
import ./cells { Cells, having }
import ./colors { ColorCount, max_colors }
import ./gravity { Holes }
import ./level { Color, Goal, Level, LevelError }

pub type Rules {
  pub readonly shape: Cells,
  pub readonly holes: Holes,
  pub readonly color_count: ColorCount,
  pub readonly move_limit: u64,
  pub readonly targets: Targets,
}

// What the goals ask for. `by_color` is in the order of the level's colors.
pub data Targets { gems: u64 = 0, by_color: [u64; max_colors] = [0; max_colors], jelly: Cells = 0 }

type Drawing { shape: Cells = 0, jelly: Cells = 0 }

pub fn Rules.of(level: Level) -> Rules fails LevelError {
  drawing = Drawing.parse(level.shape)

  // Such a board would be dealt again and again, in search of a legal move.
  if not has_room_to_move(drawing.shape) { fail :no_room_to_move }

  for i, color in level.colors {
    if level.colors[..i].has(color) { fail :repeated_color(color) }
  }

  if level.colors.size < 3 { fail :too_few_colors }
  if level.move_limit < 1 { fail :no_moves }

  Rules {
    shape: drawing.shape,
    holes: Holes.of(drawing.shape),
    color_count: level.colors.size,
    move_limit: u64(level.move_limit),
    targets: Targets.of(level.goals, level.colors, drawing.jelly),
  }
}

fn Drawing.parse(text: Str) -> Drawing fails LevelError {
  lines = text.lines()
  if lines.size > cells.side { fail :too_large }

  var drawing = Drawing {}
  for i, line in lines {
    for column, symbol in line.bytes {
      if symbol is not '.' | 'j' | '#' { fail :unknown_symbol(i + 1, column + 1) }
      if column >= cells.side { fail :too_large }
      cell = cells.at(lines.size - 1 - i, column)
      if symbol != '#' { drawing.shape |= cell }
      if symbol == 'j' { drawing.jelly |= cell }
    }

    // A symbol that was left out would shift the rest of its row.
    if line.size != lines[0].size { fail :uneven_line(i + 1) }
  }

  drawing
}

// Says whether three cells are in a line, with a fourth beside one of them for a gem to come from.
fn has_room_to_move(shape: Cells) -> Bool {
  // Each line is named by its middle cell.
  rows = having(shape, 0, -1) & shape & having(shape, 0, 1)
  columns = having(shape, -1, 0) & shape & having(shape, 1, 0)
  around_row = [(0, -2), (0, 2), (1, -1), (1, 0), (1, 1), (-1, -1), (-1, 0), (-1, 1)]
  around_row.any(((up, right)) => {
    (rows & having(shape, up, right)) | (columns & having(shape, right, up)) != 0
  })
}

fn Targets.of(goals: [Goal], palette: [Color], jelly: Cells) -> Targets fails LevelError {
  require palette.size <= max_colors

  if goals.is_empty() { fail :no_goals }

  // A gem counts toward every goal that it fits, so of two like goals only the larger matters.
  var targets = Targets {}
  for goal in goals {
    match goal {
      :clear_gems(count) => targets.gems = max(targets.gems, gem_count(count))
      :collect(color, count) => {
        slot = palette.find(color) else fail :missing_color(color)
        targets.by_color[slot] = max(targets.by_color[slot], gem_count(count))
      }
      :clear_jelly => {
        if jelly == 0 { fail :no_jelly }
        targets.jelly = jelly
      }
    }
  }

  targets
}

fn gem_count(count: Int) -> u64 fails LevelError {
  if count < 1 { fail :nothing_to_clear }
  u64(count)
}
