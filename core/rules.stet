// Checks a level, and turns it and the player's skill into the masks and counts that games are
// played by.
import ./cells { Cells, having }
import ./colors { ColorCount, ColorNumber, max_colors }
import ./gravity { Holes }
import ./level { Color, Goal, Level, LevelError }
import ./reach { has_room_to_move, reachable_cells }

// How many moves in 100 the player aims at the goals, on average.
pub type Skill = Int where 0 <= it <= max_skill

pub const max_skill = 100

pub type Rules {
  pub readonly shape: Cells,
  pub readonly holes: Holes,
  pub readonly color_count: ColorCount,
  pub readonly move_limit: u64 where it < 1 << 63,
  pub readonly targets: List<Target>,
  pub readonly skill: Skill,
}
  claim @shape != 0 and @holes.are_those_of(@shape)

// What a goal asks for. No two of a level's targets are of the same kind.
pub data Target { kind: TargetKind, wanted: Wanted }
pub type TargetKind = any_gems | gems_of(ColorNumber) | jelly

// What a target asks for is one word, so that it fits in a vector's lane. For jelly it's the Cells
// that have jelly, and for the other kinds it's a GemCount. Either is 0 once the target is met.
pub type Wanted = u64
pub type GemCount = u64

type Drawing { height: Int, shape: Cells = 0, jelly: Cells = 0 }

pub fn Rules.of(level: Level, skill: Skill = 0) -> Rules fails LevelError {
  claim if succeeds {
    result.move_limit == level.move_limit
      and result.color_count == level.colors.size
      and result.skill == skill
  }

  drawing = Drawing.parse(level.shape)

  // Such a board would be dealt again and again, in search of a legal move.
  if not has_room_to_move(drawing.shape) { fail :no_room_to_move }

  for i, color in level.colors {
    if level.colors[..i].has(color) { fail :repeated_color(color) }
  }

  if level.colors.size < 3 { fail :too_few_colors }
  if level.move_limit < 1 { fail :no_moves }
  targets = targets_of(level.goals, level.colors, drawing.jelly)

  // This comes last, so that any other fault of the level is reported first.
  if level.goals.has(:clear_jelly) { drawing.check_jelly_is_reachable() }

  Rules {
    shape: drawing.shape,
    holes: Holes.of(drawing.shape),
    color_count: level.colors.size,
    move_limit: u64(level.move_limit),
    targets,
    skill,
  }
}

fn Drawing.parse(text: Str) -> Drawing fails LevelError {
  lines = text.lines()
  if lines.size > cells.side { fail :too_large }

  var drawing = Drawing { height: lines.size }
  for i, line in lines {
    for column, symbol in line.bytes {
      if symbol is not '.' | 'j' | '#' { fail :unknown_symbol(i + 1, column + 1) }
      if column >= cells.side { fail :too_large }
      cell = cells.at(lines.size - 1 - i, column)
      if symbol != '#' { drawing.shape |= cell }
      if symbol == 'j' { drawing.jelly |= cell }
    }

    // A symbol that was left out would shift the rest of its row.
    if line.size != lines[0].size { fail :uneven_line(i + 1) }
  }

  drawing
}

fn Drawing.check_jelly_is_reachable(self) fails LevelError {
  out_of_reach = @jelly & ~reachable_cells(@shape)
  if out_of_reach == 0 { return }

  // The first in reading order is the leftmost of those in the highest row.
  row = (63 - out_of_reach.leading_zeros()) / cells.side
  column = (out_of_reach >> (cells.side * row)).trailing_zeros()
  fail :unreachable_jelly(@height - row, column + 1)
}

fn targets_of(goals: [Goal], palette: [Color], jelly: Cells) -> List<Target> fails LevelError {
  require palette.size <= max_colors

  if goals.is_empty() { fail :no_goals }

  var targets = List<Target>()
  for goal in goals {
    target = match goal {
      :clear_gems(count) => Target { kind: :any_gems, wanted: gem_count(count) }
      :collect(color, count) => {
        number = palette.find(color) else fail :missing_color(color)
        Target { kind: :gems_of(number), wanted: gem_count(count) }
      }
      :clear_jelly => {
        if jelly == 0 { fail :no_jelly }
        Target { kind: :jelly, wanted: jelly }
      }
    }

    // A gem counts toward every goal that it fits, so of two like goals only the larger matters.
    if edit targets.first_where(other => other.kind == target.kind) is some(like) {
      like.wanted = max(like.wanted, target.wanted)
    } else {
      targets.push(target)
    }
  }

  targets
}

fn gem_count(count: Int) -> GemCount fails LevelError {
  if count < 1 { fail :nothing_to_clear }
  u64(count)
}
