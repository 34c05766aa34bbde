// Checks, by playing, that jelly is refused exactly where no game clears it. Its arguments are the
// height up to which every narrow stack is tried, and the number of wider ones to draw.
import matchthree { Level }
import parallel
import random
import ../support/plain

// Each item is a row, from the top down, whose bits are its cells from the left.
type Rows = List<Int>

fn main() {
  [height, drawn] = Env.args().filter_map(arg => arg.to_int()) else panic("give two numbers")
  shapes = narrow_stacks(height) + List.filled_by(drawn, random_stack)
  played = parallel.filled_by(shapes.size, i => check(shapes[i])).count(was_played => was_played)
  Console.print("games agree with the refusals on {played} shapes")
  if played < shapes.size / 2 { panic("most of the shapes should have room to move") }
}

// Lists every shape of three columns that has a full row with no cell beside it.
fn narrow_stacks(height: Int) -> List<Rows> {
  var stacks = List<Rows>()
  for number in 0..(1 << (3 * height)) {
    rows = List.filled_by(height, row => (number >> (3 * row)) & 7)
    if has_lone_row(rows) { stacks.push(rows) }
  }

  stacks
}

fn has_lone_row(stack: Rows) -> Bool {
  for i, row in stack {
    if row == 7 and (stack.get(i - 1) else 0) == 0 and (stack.get(i + 1) else 0) == 0 {
      return true
    }
  }

  false
}

// Stacks rows of three, mostly apart and mostly in line, and scatters a few more cells among them.
fn random_stack(seed: Int) -> Rows {
  var rng = random.new(seed), rows = List.filled(8, 0)
  for row in 0..8 {
    is_apart = row == 0 or rows[row - 1] == 0
    left = if rng.chance(0.8) { 2 } else { rng.below(6) }
    if rng.chance(if is_apart { 0.7 } else { 0.15 }) { rows[row] = 7 << left }
  }

  for _ in 0..rng.between(1, 16) { rows[rng.below(8)] |= 1 << rng.below(8) }
  rows
}

// Panics if games disagree with the refusals. Returns false if the shape has no room to move.
fn check(shape: Rows) -> Bool {
  _ = matchthree.play(
    Level { ..level_of(shape, shape, 1), goals: [:clear_gems(1)] },
    0,
    1,
  ) catch :no_room_to_move {
    return false
  }

  // All the jelly that's accepted is cleared in one game. The rarest takes millions of moves.
  accepted = accepted_jelly(shape)
  winnable = level_of(shape, accepted, 200_000_000)
  if not matchthree.play(winnable, 1, 1)[0].is_won { panic("this is never won: {winnable}") }

  // Jelly that's refused though its gems change is the likeliest mistake, so it gets a long game.
  var refused = level_of(shape, List.filled_by(shape.size, i => shape[i] & ~accepted[i]), 10)
  if plain.has_jelly_in_a_changing_line(refused) { refused.move_limit = 5000 }
  if plain.clears_some_jelly(refused, 1) { panic("refused jelly was cleared: {refused}") }
  true
}

// Starts with jelly in every cell, and takes it from each cell that a refusal names.
fn accepted_jelly(shape: Rows) -> Rows {
  var jelly = copy shape
  loop {
    _ = matchthree.play(level_of(shape, jelly, 1), 0, 1) catch :unreachable_jelly(line, column) {
      cell = 1 << (column - 1)
      if jelly[line - 1] & cell == 0 { panic("a refusal names a cell with no jelly") }
      jelly[line - 1] ^= cell
      continue
    }

    return jelly
  }
}

fn level_of(shape: Rows, jelly: Rows, move_limit: Int) -> Level {
  var drawing = ""
  for row in 0..shape.size {
    for column in 0..8 {
      cell = 1 << column
      drawing.add(
        if jelly[row] & cell != 0 { "j" } else if shape[row] & cell != 0 { "." } else { "#" }
      )
    }

    drawing.add("\n")
  }

  Level { shape: drawing, colors: [:red, :green, :blue], move_limit, goals: [:clear_jelly] }
}
