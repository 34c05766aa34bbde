part of pool

spec fn item(column: Column, place: Int) -> u64 {
  if 0 <= place < capacity { column[place] } else { 0 }
}

pub spec fn Pool.game_at<n>(self, place: Int) -> Game<n> {
  Game {
    board: board_at<n>(@gems, place),
    dice: Dice { low: item(@dice_low, place), high: item(@dice_high, place) },
    unsettled: item(@unsettled, place),
    progress: item(@progress, place),
  }
}

spec fn board_at<n>(columns: [Column; n], place: Int) -> Board<n> {
  opaque

  claim every color in 0..n { result.gems[color] == item(columns[color], place) }

  var gems = [u64(0); n]
  for color in 0..n {
    invariant every done in 0..color { gems[done] == item(columns[done], place) }

    gems[color] = item(columns[color], place)
  }

  Board { gems }
}

spec fn Pool.wanted_at<n>(self, place: Int, rules: Rules) -> [u64] {
  items_at(@wanted, min(rules.targets.size, n + 2), place)
}

spec fn items_at(columns: [Column], count: Int, place: Int) -> [u64] {
  opaque

  require 0 <= count <= columns.size
  claim result.size == count and every i in 0..count { result[i] == item(columns[i], place) }

  columns[..count].map(column => item(column, place))
}
