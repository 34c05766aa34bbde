// Made-up levels for tests.
import random
import ../../core/level { Color, Goal, Level }
import ../../core/rules { Rules }

// Returns a valid level of any size, with or without holes, and with any mix of goals.
pub fn random_level(seed: Int, color_count: Int) -> Level {
  var rng = random.new(seed)
  loop {
    // A level that's refused for its jelly is drawn again, so that every seed has games to compare.
    level = draw_level(edit rng, color_count)
    _ = Rules.of(level) catch :unreachable_jelly(_, _) { continue }
    return level
  }
}

fn draw_level(edit rng: random.Rng, color_count: Int) -> Level {
  var goals = List<Goal>()
  colors = rng.sample(Color.all, color_count)
  shape = random_shape(edit rng)
  if shape.contains("j") and rng.chance(0.5) { goals.push(:clear_jelly) }
  for _ in 0..rng.below(3) {
    goals.push(:collect(colors[rng.below(color_count)], rng.between(1, 9)))
  }

  if goals.is_empty() or rng.chance(0.3) { goals.push(:clear_gems(rng.between(1, 40))) }
  Level { shape, colors, move_limit: rng.between(1, 8), goals }
}

fn random_shape(edit rng: random.Rng) -> Text {
  // Full rows and columns are favored, since that's where a shift could wrap.
  width = min(rng.between(4, 11), 8)
  height = min(rng.between(1, 11), 8)
  holes = rng.below(3)

  // Four cells in one row have no hole, so that there's room for a move.
  open_row = rng.below(height)
  open_from = rng.below(width - 3)
  var shape = ""
  for row in 0..height {
    for column in 0..width {
      is_open = row == open_row and open_from <= column < open_from + 4
      is_hole = not is_open and rng.below(6) < holes
      shape.add(if is_hole { "#" } else if rng.chance(0.1) { "j" } else { "." })
    }

    shape.add("\n")
  }

  shape
}
