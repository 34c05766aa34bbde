// Says whether each count is within five standard deviations of an even share.
fn is_even(counts: [Int]) -> Bool {
  share = F64(counts.sum()) / F64(counts.size)
  share > 100.0 and counts.all(count => (F64(count) - share).abs() < 5.0 * share.sqrt())
}

fn color_counts<n>() -> [Int; n] {
  var dice = Dice.new(1, 0), counts = [0; n]
  for _ in 0..2000 {
    for color, gems in dice.roll_colors<n>(u64.max_value()) { counts[color] += gems.count_ones() }
  }

  counts
}

test "every color is equally likely" {
  expect is_even(color_counts<3>()) and is_even(color_counts<4>()) and is_even(color_counts<5>())
  expect is_even(color_counts<6>()) and is_even(color_counts<7>()) and is_even(color_counts<8>())
}

test "every choice is equally likely, from one game to the next" {
  var counts = List.filled(each(1, 2, 7, 112), 0)
  for game_number in 0..20_000 {
    var dice = Dice.new(1, game_number)
    counts[Int(dice.pick(u64(counts.size)))] += 1
  }

  expect is_even(counts)
}

test "only empty cells get a gem, and none gets two" (seed: Int, empty: Cells) {
  var dice = Dice.new(seed, 0), filled: Cells = 0
  for gems in dice.roll_colors<5>(empty) {
    expect gems & (filled | ~empty) == 0
    filled |= gems
  }
}

test "a roll that isn't needed leaves the dice as they were" (seed: Int) {
  var dice = Dice.new(seed, 0)
  expect dice.pick(0) == 0 and dice.roll_colors<6>(0) == [0; 6]
  expect dice == Dice.new(seed, 0)
}
