test "the chosen lanes come first, and both groups keep their order" {
  lanes = List.filled_by(lane_count, lane => u8(lane))
  for chosen in 0..256 {
    expect chosen_first(u8(chosen))[..] == lanes.sorted_by(lane => (chosen >> lane) & 1 == 0)
  }
}

test "each lane that passes a test has its own bit" (row: Row) {
  found = lanes_where(lane => row[lane] & 1 == 1)
  expect row_of(lane => u64(found >> lane) & 1) == row_of(lane => row[lane] & 1)
}
