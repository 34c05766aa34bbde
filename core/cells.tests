test "nothing has a neighbor beyond an edge" {
  right_column = left_column << 7
  expect having(left_column, 0, 1) == 0
  expect having(right_column, 0, -1) == 0
  expect having(0xff, 1, 0) == 0
  expect having(at(7, 3), -1, 0) == 0
}

test "a neighbor is found at every offset" {
  up = each(-3..=3)
  right = each(-3..=3)
  for row in 0..side {
    for column in 0..side {
      is_inside = 0 <= row - up < side and 0 <= column - right < side
      expected = if is_inside { at(row - up, column - right) } else { 0 }
      expect having(at(row, column), up, right) == expected
    }
  }
}

fn expect_counted_and_ranked(cells: Cells) {
  var rank: u64 = 0
  for bit in reverse 0..64 {
    if cells & (u64(1) << bit) == 0 { continue }
    rank += 1
    expect nth_last(cells, rank) == u64(bit)
  }

  expect count(cells) == rank
}

test "any set is counted and ranked as a scan would" (cells: Cells) {
  expect_counted_and_ranked(cells)
  expect_counted_and_ranked(~cells)
}

test "the empty set, the full one and the last cell are counted and ranked" {
  expect_counted_and_ranked(each(0, u64.max_value(), at(7, 7)))
}
