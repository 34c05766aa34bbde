// Which levels are refused, and what matters in how one is written.
import matchthree { Level, estimate, play }
import ./support/levels { readme_level, small_level }

// Returns the words that a level is refused with, or none if it's accepted.
fn refusal_of(level: Level) -> Text? {
  _ = estimate(level, 1, 1) catch error { return "{error}" }
  none
}

test "a refusal says what's wrong with the level" {
  expect refusal_of(Level { ..readme_level, shape: "........." })
    == "a shape can have at most 8 rows and 8 columns"
  expect refusal_of(Level { ..readme_level, shape: "..." })
    == "no swap on this shape could ever make a run"
  expect refusal_of(Level { ..readme_level, colors: [:red, :yellow, :green, :red] })
    == "red is listed twice among the colors"
  expect refusal_of(Level { ..readme_level, move_limit: 0 })
    == "the move limit has to be at least 1"
  expect refusal_of(Level { ..readme_level, goals: [] }) == "a level needs a goal"
  expect refusal_of(Level { ..readme_level, goals: [:collect(:red, 0)] })
    == "a goal has to ask for at least 1 gem"
  expect refusal_of(Level { ..readme_level, shape: readme_level.shape.replace("j", ".") })
    == "a goal is to clear the jelly, but the shape has none"
}

test "a level's faults are reported in the order of its shape, colors, move limit and goals" {
  var level = Level { shape: "...", colors: [:red, :red], move_limit: 0, goals: [] }
  expect estimate(level, 1, 1) fails :no_room_to_move
  level.shape = "...."
  expect estimate(level, 1, 1) fails :repeated_color(:red)
  level.colors = [:red, :blue]
  expect estimate(level, 1, 1) fails :too_few_colors
  level.colors = [:red, :blue, :green]
  expect estimate(level, 1, 1) fails :no_moves
  level.move_limit = 1
  expect estimate(level, 1, 1) fails :no_goals
}

test "a bad level is refused, even for no games" {
  expect play(Level { ..small_level, move_limit: 0 }, 0, 1) fails :no_moves
}

test "the order of the goals, the names of the colors and the line endings change no wins" {
  level = each(
    readme_level,
    Level { ..readme_level, goals: readme_level.goals.reversed() },
    Level { ..readme_level, colors: [:red, :black, :white, :orange, :green] },
    Level { ..readme_level, shape: readme_level.shape.replace("\n", "\r\n") + "\r\n" },
  )

  expect estimate(level, 2000, 1).wins == 1085
}

test "the order of the colors changes which games a seed gives" {
  level = Level { ..readme_level, colors: readme_level.colors.reversed() }
  expect estimate(level, 2000, 1).wins == 1139
}
