import ./board { Board }

// Says whether each count is within five standard deviations of an even share.
fn is_even(counts: [Int]) -> Bool {
  share = F64(counts.sum()) / F64(counts.size)
  share > 100.0 and counts.all(count => (F64(count) - share).abs() < 5.0 * share.sqrt())
}

fn roll_board<n>(edit dice: Dice, empty: Cells) -> Board<n> {
  var digits = Digits<n> { ones: 0, twos: 0, fours: 0 }
  still_empty = dice.roll_colors(empty, edit digits)
  expect still_empty & ~empty == 0 and (digits.ones | digits.twos | digits.fours) & ~empty == 0
  Board.of(digits, empty & ~still_empty)
}

fn color_counts<n>() -> [Int; n] {
  var dice = Dice.new(1, 0), counts = [0; n]
  for _ in 0..2000 {
    for color, gems in roll_board<n>(edit dice, u64.max_value()).gems {
      counts[color] += gems.count_ones()
    }
  }

  counts
}

test "every color is equally likely" {
  expect is_even(color_counts<3>()) and is_even(color_counts<4>()) and is_even(color_counts<5>())
  expect is_even(color_counts<6>()) and is_even(color_counts<7>()) and is_even(color_counts<8>())
}

test "every choice is equally likely, from one game to the next" {
  var counts = List.filled(each(1, 2, 7, 112), 0)
  for game_number in 0..20_000 {
    var dice = Dice.new(1, game_number)
    counts[Int(dice.pick(u64(counts.size)))] += 1
  }

  expect is_even(counts)
}

test "only empty cells get a gem, and none gets two" (seed: Int, empty: Cells) {
  var dice = Dice.new(seed, 0), filled: Cells = 0
  for gems in roll_board<5>(edit dice, empty).gems {
    expect gems & (filled | ~empty) == 0
    filled |= gems
  }
}

test "a roll that isn't needed leaves the dice as they were" (seed: Int) {
  var dice = Dice.new(seed, 0), digits = Digits<6> { ones: 1, twos: 2, fours: 4 }
  expect dice.pick(0) == 0 and dice.roll_again(0, edit digits) == 0
  expect digits == Digits<6> { ones: 1, twos: 2, fours: 4 }
  expect dice == Dice.new(seed, 0)
}
