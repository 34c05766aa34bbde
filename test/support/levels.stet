// Made-up levels for tests.
import random
import ../../core/level { Color, Goal, Level }
import ../../core/rules { Rules }

pub type ColorCount = Int where 3 <= it <= 8

// This is the level of README.md's examples.
pub const readme_level = Level {
  shape: "#....#\n......\n.j##j.\n......\n......",
  colors: [:red, :yellow, :green, :blue, :purple],
  move_limit: 15,
  goals: [:collect(:red, 10), :clear_jelly],
}

// Its games are short enough for the plain version to play many.
pub const small_level = Level {
  shape: ".....\n.j#j.\n.....\n#...#",
  colors: [:red, :yellow, :green, :blue],
  move_limit: 6,
  goals: [:collect(:red, 6), :clear_jelly],
}

// Returns a level with four colors, whose shape is drawn on one line. A slash ends a row.
pub fn drawn_level(shape: Str, take goals: List<Goal>, move_limit: Int = 20) -> Level {
  Level {
    shape: shape.replace("/", "\n"),
    colors: [:red, :orange, :yellow, :green],
    move_limit,
    goals,
  }
}

// Returns such a level whose one goal is to clear its jelly.
pub fn jelly_level(shape: Str) -> Level { drawn_level(shape, [:clear_jelly]) }

// Returns a level that has to clear this many gems in one move. Every move clears at least three.
pub fn one_move_for(gems: Int) -> Level {
  drawn_level("...../".repeat(5), [:clear_gems(gems)], move_limit: 1)
}

// Returns a valid level of any size, with or without holes, and with any mix of goals.
pub fn random_level(seed: Int, color_count: Int) -> Level {
  var rng = random.new(seed)
  loop {
    // A level that's refused for its jelly is drawn again, so that every seed has games to compare.
    level = draw_level(edit rng, color_count)
    _ = Rules.of(level) catch :unreachable_jelly(_, _) { continue }
    return level
  }
}

fn draw_level(edit rng: random.Rng, color_count: Int) -> Level {
  var goals = List<Goal>()
  colors = rng.sample(Color.all, color_count)
  shape = random_shape(edit rng)
  if shape.contains("j") and rng.chance(0.5) { goals.push(:clear_jelly) }
  for _ in 0..rng.below(3) {
    goals.push(:collect(colors[rng.below(color_count)], rng.between(1, 9)))
  }

  if goals.is_empty() or rng.chance(0.3) { goals.push(:clear_gems(rng.between(1, 40))) }
  Level { shape, colors, move_limit: rng.between(1, 8), goals }
}

fn random_shape(edit rng: random.Rng) -> Text {
  // Full rows and columns are favored, since that's where a shift could wrap.
  width = min(rng.between(4, 11), 8)
  height = min(rng.between(1, 11), 8)
  holes = rng.below(3)

  // Four cells in one row have no hole, so that there's room for a move.
  open_row = rng.below(height)
  open_from = rng.below(width - 3)
  var shape = ""
  for row in 0..height {
    for column in 0..width {
      is_open = row == open_row and open_from <= column < open_from + 4
      is_hole = not is_open and rng.below(6) < holes
      shape.add(if is_hole { "#" } else if rng.chance(0.1) { "j" } else { "." })
    }

    shape.add("\n")
  }

  shape
}
