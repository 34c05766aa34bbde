// A round of moves, in which each game that has settled picks a swap and makes it.
part of pool

// What a round of moves works on, and what it finds.
pub type Turn {
  // A column for each field of the games' Choices.
  among: Column = [0; capacity],
  ranks: Column = [0; capacity],
  patterns: Column = [0; capacity],
  // The two cells that each of those swaps.
  pairs: Column = [0; capacity],
  // The places of the games that didn't move, in rising order. A row is written at a time.
  stalled: [u8; capacity + lane_count] = [0; capacity + lane_count],
  stalled_count: Count = 0,
}

pub inline fn Turn.new() -> Turn { Turn {} }

pub inline fn Turn.stalled_places(self) -> [u8] { @stalled[..@stalled_count] }

// Makes a move in each game that has settled, and lists those that are over or have no legal move.
//
// Each part of a move waits for the last, so each has its own loop over the pool. That lets the
// processor work on several rows at once.
internal simd fn Pool.make_moves<n>(edit self, rules: Rules, edit turn: Turn) {
  proved require has_room_for<n>(rules), @is_sorted()
  claim @size == old @size and @has_settled_at(turn.stalled_places(), @size)
  claim every place in 0..@size {
    @entry(place, rules) == (old self).entry(place, rules).after_move(rules)
      and @position_at(place) == (old self).position_at(place)
  }

  // With `ceil_div`, this would test the sign, which costs about 1% of the time.
  row_count = (@settled + lane_count - 1) / lane_count

  // A player with no skill gets a copy of the loop that has no search in it to take up registers.
  if rules.skill == 0 {
    @choose_in_rows(row_count, rules, edit turn, can_aim: false)
  } else {
    @choose_in_rows(row_count, rules, edit turn, can_aim: true)
  }

  for row in 0..row_count {
    invariant turn.has_found_pairs(row * lane_count)

    turn.find_pairs(row * lane_count)
  }

  spec chosen = self
  var count: Count = 0
  for row in 0..row_count {
    invariant @has_swapped(chosen, turn.pairs, row * lane_count, rules)
    invariant @has_settled_at(turn.stalled[..count], min(row * lane_count, @size))

    start: RowStart = row * lane_count
    settled = @swap(start, load(turn.pairs, start), rules)
    stalled = settled & @lanes_in_use(start)
    proof rows.lanes_in_both(settled, @lanes_in_use(start))
    turn.list(edit count, start, stalled)
  }

  turn.stalled_count = count
  proof moves_end(old self, chosen, self, turn, row_count * lane_count, rules)
}

inline fn Pool.choose_in_rows<n>(
  edit self,
  row_count: Int,
  rules: Rules,
  edit turn: Turn,
  can_aim: Bool,
) {
  proved require has_room_for<n>(rules), can_aim == (rules.skill != 0), row_count >= 0
  claim @has_chosen(old self, turn, row_count * lane_count, rules)

  for row in 0..row_count {
    // The earlier rows have chosen their swaps, and the rest are untouched.
    invariant @has_chosen(old self, turn, row * lane_count, rules)

    @choose(row * lane_count, rules, edit turn, can_aim)
  }
}

inline fn Pool.choose<n>(edit self, start: RowStart, rules: Rules, edit turn: Turn, can_aim: Bool) {
  proved require has_room_for<n>(rules), can_aim == (rules.skill != 0)
  claim every place in 0..capacity {
    (@game_at(place), turn.choice_at(place))
      == if is_in_row(place, start) {
        (old self).chosen_at(place, rules)
      } else {
        ((old self).game_at(place), (old turn).choice_at(place))
      }
  }

  goals = @goal_status(start, rules)
  var lanes = @load(start)
  var options = lanes.legal_swaps(rules)
  if can_aim {
    aims = lanes.roll_to_aim(options, goals, rules)
    options = @options(start, options, aims, rules)
  }

  prove every lane in 0..lane_count {
    lanes.get(lane) == @entry(start + lane, rules).rolled(rules).0
      and options.get(lane) == @entry(start + lane, rules).options(rules)
  }

  choices = lanes.choose(options, goals, rules)
  store(lanes.dice_low, edit @dice_low, start)
  store(lanes.dice_high, edit @dice_high, start)
  store(lanes.progress, edit @progress, start)
  store(choices.among, edit turn.among, start)
  store(choices.ranks, edit turn.ranks, start)
  store(choices.patterns, edit turn.patterns, start)
}

inline fn Turn.find_pairs(edit self, start: RowStart) {
  claim every place in 0..capacity {
    @pairs[place] == if is_in_row(place, start) { @pair_at(place) } else { (old @pairs)[place] }
  }

  pairs = row_of(lane => {
    place = start + lane
    Choice { among: @among[place], rank: @ranks[place], pattern: @patterns[place] }.pair()
  })

  store(pairs, edit @pairs, start)
}

// Returns a bit for each game that's still settled.
inline fn Pool.swap<n>(edit self, start: RowStart, pairs: Row, rules: Rules) -> u8 {
  claim every lane in 0..lane_count {
    has_lane(result, lane) == @game_at(start + lane).is_settled()
  }

  claim every place in 0..capacity {
    @game_at(place)
      == if is_in_row(place, start) {
        (old self).game_at(place).swapped(pairs[place - start], rules)
      } else {
        (old self).game_at(place)
      }
  }

  after = @load(start).swapped(pairs, rules)
  each_color<n>(color => store(after.gems[color], edit @gems[color], start))
  store(after.unsettled, edit @unsettled, start)
  after.settled()
}

// Adds the places of these lanes to the first `count` in the list.
inline fn Turn.list(edit self, edit count: Count, start: RowStart, stalled: u8) {
  claim adds_lanes(@stalled[..count], (old @stalled)[..old count], start, stalled)

  order = chosen_first(stalled)
  for lane in 0..lane_count { @stalled[count + lane] = u8(start) + order[lane] }
  count += stalled.count_ones()
}

// Says whether these are the places below `end` whose games have settled, in rising order.
pub spec fn Pool.has_settled_at<n>(self, places: [u8], end: Int) -> Bool {
  opaque

  (every i in 0..places.size { places[i] < end and @game_at(places[i]).is_settled() })
    and (every i in 0..places.size {
      every earlier in 0..i { places[earlier] < places[i] }
    })
    and every place in 0..end {
      if @game_at(place).is_settled() {
        any i in 0..places.size { places[i] == place }
      }
    }
}
