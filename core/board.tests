import random
import ./swaps { Swaps }
import ../test/support/bitboards { board_of, swaps_of }
import ../test/support/grid { Cell, Grid, bitboard_of }

// Reads a drawing in which a, b and c are gems, and anything else is a hole.
fn drawn(drawing: Str) -> Board<3> {
  var gems = [u64(0); 3]
  for row, line in drawing.lines().reversed() {
    for column, symbol in line.bytes {
      if symbol is 'a'..='c' { gems[Int(symbol - 'a')] |= cells.at(row, column) }
    }
  }

  Board { gems }
}

fn Board.all_runs<n>(self) -> Cells { @runs(@occupied()) }
fn Board.all_swaps<n>(self) -> Swaps { @digits().legal_swaps(@occupied()) }

// Returns an 8 by 8 grid of this many colors, in which up to a third of the cells are holes.
fn random_grid(seed: Int, colors: Int) -> Grid {
  var rng = random.new(seed), rows = List<List<Cell>>()
  holes = rng.below(4)
  for _ in 0..8 {
    var row = List<Cell>()
    for _ in 0..8 {
      row.push(if rng.below(9) < holes { :hole } else { :gem(rng.below(colors)) })
    }

    rows.push(row)
  }

  Grid { rows }
}

fn settled_grid(seed: Int, colors: Int) -> Grid {
  var plain = random_grid(seed, colors), rng = random.stream(seed, 1)
  while plain.runs().first() is some(place) { plain.put(place, :gem(rng.below(4))) }
  plain
}

test "runs of three or more are found, and may cross" {
  expect drawn("aab").all_runs() == 0
  expect drawn("baaaab").all_runs() == 0b011110
  expect drawn("abc\nacb\naaa").all_runs() == 0x01_01_07
}

test "a run doesn't wrap around an edge or cross a hole" {
  expect drawn("a#######\n######aa").all_runs() == 0
  expect drawn("aa######\n#######a").all_runs() == 0
  expect drawn("a#\na#\n##\n##\n##\n##\n##\n#a").all_runs() == 0
  expect drawn("aa#a").all_runs() == 0
}

test "a swap doesn't wrap around an edge or enter a hole" {
  expect drawn("aaba").all_swaps() == Swaps { across: 0b100, up: 0 }
  expect drawn("aa#a").all_swaps() == Swaps { across: 0, up: 0 }
  expect drawn("a#######\n#####aab").all_swaps() == Swaps { across: 0, up: 0 }
  expect drawn("a#######\n####abaa").all_swaps() == Swaps { across: 0b1_0000, up: 0 }
}

test "the runs are those that are found cell by cell" (seed: Int) {
  (few, many) = (random_grid(seed, 4), random_grid(seed, 8))
  expect board_of<4>(few).all_runs() == bitboard_of(few.runs())
  expect board_of<8>(many).all_runs() == bitboard_of(many.runs())
}

test "the legal swaps are those that are found by trying each" (seed: Int) {
  (few, many) = (settled_grid(seed, 4), settled_grid(seed, 8))
  expect board_of<4>(few).all_swaps() == swaps_of(few.legal_swaps())
  expect board_of<8>(many).all_swaps() == swaps_of(many.legal_swaps())
}

test "the swaps are numbered as the plain version lists them" (seed: Int) {
  listed = settled_grid(seed, 4).legal_swaps()
  expect swaps_of(listed).count() == u64(listed.size)
  for index, swap in listed {
    expect swaps_of(listed).choice(u64(index), u64(listed.size)).pair()
      == bitboard_of([swap.from, swap.to])
  }
}

test "a swap exchanges two gems and leaves the rest" (seed: Int) {
  plain = settled_grid(seed, 4)
  swap = plain.legal_swaps().last() else return
  var board = board_of<4>(plain), expected = plain
  board.exchange(bitboard_of([swap.from, swap.to]))
  expected.exchange(swap)
  expect board == board_of<4>(expected)
}

fn expect_same_from_digits<n>(seed: Int) {
  board = board_of<n>(random_grid(seed, n))
  expect Board.of(board.digits(), board.occupied()) == board
}

test "a board's digits give the same board back" (seed: Int) {
  expect_same_from_digits<3>(seed)
  expect_same_from_digits<4>(seed)
  expect_same_from_digits<5>(seed)
  expect_same_from_digits<6>(seed)
  expect_same_from_digits<7>(seed)
  expect_same_from_digits<8>(seed)
}
