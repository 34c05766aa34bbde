// A level as a designer describes it, and why one may be refused.

pub type Color = red | orange | yellow | green | blue | purple | white | black

pub type Goal =
  | clear_gems(Int)      // Clear this many gems, of any colors.
  | collect(Color, Int)  // Clear this many gems of one color.
  | clear_jelly          // Clear a gem from each cell that has jelly.

pub data Level {
  // A drawing of up to 8 rows of up to 8 symbols, from the top row down. A period is a cell, a j is
  // a cell with jelly, and a # is a hole.
  shape: Text,
  // Three or more different colors. A new gem is equally likely to have any of them.
  colors: List<Color>,
  move_limit: Int,
  // A game is won when all of them are met.
  goals: List<Goal>,
}

// Lines and columns count from 1, at the drawing's top left.
pub type LevelError =
  | too_large
  | uneven_line(Int)
  | unknown_symbol(Int, Int)  // The line and the column.
  | no_room_to_move
  | too_few_colors
  | repeated_color(Color)
  | no_moves
  | no_goals
  | nothing_to_clear
  | missing_color(Color)
  | no_jelly
  | unreachable_jelly(Int, Int)  // The line and the column.

LevelError is Shown {
  fn text(self) -> Text {
    match self {
      :too_large => "a shape can have at most 8 rows and 8 columns"
      :uneven_line(line) => "line {line} of the shape isn't as long as the first"
      :unknown_symbol(line, column) => "line {line}, column {column} of the shape isn't ., j or #"
      :no_room_to_move => "no swap on this shape could ever make a run"
      :too_few_colors => "a level needs at least 3 colors"
      :repeated_color(color) => "{color.name} is listed twice among the colors"
      :no_moves => "the move limit has to be at least 1"
      :no_goals => "a level needs a goal"
      :nothing_to_clear => "a goal has to ask for at least 1 gem"
      :missing_color(color) => "a goal asks for {color.name} gems, which the level doesn't have"
      :no_jelly => "a goal is to clear the jelly, but the shape has none"
      :unreachable_jelly(line, column) =>
        "no run can ever reach the jelly at line {line}, column {column}"
    }
  }
}
