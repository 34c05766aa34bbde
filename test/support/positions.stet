// One board, and what its four legal swaps are worth for various goals. The worths follow from
// the runs that are listed above `swaps`, and weren't taken from the code.
import ../../core/level { Goal, Level }
import ./grid { Cell, Grid, Place, Swap }

// A game that has come to the board, with these goals. Lines and columns count from the top left.
pub data Position {
  goals: List<Goal>,
  jelly: List<(Int, Int)> = [],
  yellow_cleared: Int = 0,
  worths: [Int; 4],
}

const drawing = """
  OORYY
  RGRYR
  OYYGR
  RYRYO
  """

// The first lines up 4 yellow gems, the second 3 red and 3 yellow, the third 5 yellow in two runs
// that share a gem, and the last 3 yellow.
pub const swaps = [
  Swap { from: place(3, 3), to: place(3, 4) },
  Swap { from: place(4, 3), to: place(3, 3) },
  Swap { from: place(4, 4), to: place(3, 4) },
  Swap { from: place(3, 4), to: place(2, 4) },
]

pub const all: List<Position> = [
  Position { goals: [:clear_gems(20)], worths: [4, 6, 5, 3] },
  Position { goals: [:collect(:yellow, 20)], worths: [4, 3, 5, 3] },
  Position { goals: [:clear_gems(20), :collect(:yellow, 20)], worths: [8, 9, 10, 6] },
  Position { goals: [:collect(:yellow, 4)], worths: [4, 3, 4, 3] },
  Position { goals: [:collect(:yellow, 20)], yellow_cleared: 16, worths: [4, 3, 4, 3] },
  Position { goals: [:clear_gems(20)], yellow_cleared: 15, worths: [4, 5, 5, 3] },
  Position { goals: [:collect(:yellow, 20), :collect(:red, 1)], worths: [4, 4, 5, 3] },
  Position { goals: [:collect(:green, 5)], worths: [0, 0, 0, 0] },
  Position {
    goals: [:collect(:yellow, 20), :collect(:yellow, 4), :collect(:red, 3)],
    worths: [4, 6, 5, 3],
  },
  Position { goals: [:clear_jelly], jelly: [(1, 4), (4, 4)], worths: [2, 1, 1, 0] },
  Position {
    goals: [:clear_jelly, :collect(:yellow, 10)],
    jelly: [(1, 3)],
    yellow_cleared: 10,
    worths: [0, 1, 0, 0],
  },
  Position { goals: [:collect(:yellow, 20)], jelly: [(1, 4), (4, 4)], worths: [4, 3, 5, 3] },
]

// Yellow's place among the level's colors.
pub const yellow = 2

fn place(line: Int, column: Int) -> Place { Place { row: 4 - line, column: column - 1 } }

pub fn board() -> Grid {
  Grid { rows: drawing.lines().reversed().map(line => line.bytes.map(gem_of)) }
}

fn gem_of(initial: u8) -> Cell {
  :gem("ROYG".find(initial) else panic("there are four colors"))
}

pub fn Position.level(self) -> Level {
  var shape = ""
  for line in 1..=4 {
    for column in 1..=5 {
      shape.add(if @jelly.has((line, column)) { "j" } else { "." })
    }

    shape.add("\n")
  }

  Level { shape, colors: [:red, :orange, :yellow, :green], move_limit: 1, goals: @goals }
}

pub fn Position.best_swaps(self) -> List<Swap> {
  var best = List<Swap>()
  for i, swap in swaps {
    if @worths.all(other => other <= @worths[i]) { best.push(swap) }
  }

  best
}
