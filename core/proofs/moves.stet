// Why a round of moves gives each game the move that it would make alone, and lists the rest.
part of pool

spec fn is_in_row(place: Int, start: Int) -> Bool { start <= place < start + lane_count }

spec fn Pool.chosen_at<n>(self, place: Int, rules: Rules) -> (Game<n>, Choice) {
  whole = @entry(place, rules)
  whole.rolled(rules).0.chosen(whole.options(rules), rules, whole.has_met_goals())
}

spec fn Pool.finished<n>(self, search: Search, place: Int, rules: Rules) -> Search {
  search.finished(@entry(place, rules), rules)
}

spec fn Turn.choice_at(self, place: Int) -> Choice {
  Choice { among: item(@among, place), rank: item(@ranks, place), pattern: item(@patterns, place) }
}

spec fn Turn.pair_at(self, place: Int) -> Cells { pair_of(@choice_at(place)) }

spec fn pair_of(choice: Choice) -> Cells {
  opaque

  choice.pair()
}

// Each of these three says that one of a move's loops has reached the place `end`.
spec fn Pool.has_chosen<n>(self, before: Pool<n>, turn: Turn, end: Int, rules: Rules) -> Bool {
  every place in 0..capacity {
    if place < end {
      (@game_at(place), turn.choice_at(place)) == before.chosen_at(place, rules)
    } else {
      @game_at(place) == before.game_at(place)
    }
  }
}

spec fn Turn.has_found_pairs(self, end: Int) -> Bool {
  every place in 0..capacity {
    if place < end { @pairs[place] == @pair_at(place) }
  }
}

spec fn Pool.has_swapped<n>(self, before: Pool<n>, pairs: Column, end: Int, rules: Rules) -> Bool {
  every place in 0..capacity {
    @game_at(place)
      == if place < end {
        before.game_at(place).swapped(pairs[place], rules)
      } else {
        before.game_at(place)
      }
  }
}

// Says whether the longer list goes on with the places of these lanes, in rising order.
spec fn adds_lanes(longer: [u8], shorter: [u8], start: Int, lanes: u8) -> Bool {
  opaque

  longer.size >= shorter.size
    and (every i in 0..shorter.size { longer[i] == shorter[i] })
    and (every i in shorter.size..longer.size {
      is_in_row(longer[i], start)
        and has_lane(lanes, longer[i] - start)
        and every earlier in shorter.size..i { longer[earlier] < longer[i] }
    })
    and every lane in 0..lane_count {
      if has_lane(lanes, lane) {
        any i in 0..longer.size { longer[i] == start + lane }
      }
    }
}

proof fn moves_end<n>(
  before: Pool<n>,
  chosen: Pool<n>,
  after: Pool<n>,
  turn: Turn,
  end: Int,
  rules: Rules,
) {
  require before.is_sorted(),
    before.settled <= end,
    after.size == before.size,
    after.wanted == before.wanted
  require chosen.has_chosen(before, turn, end, rules), turn.has_found_pairs(end)
  require after.has_swapped(chosen, turn.pairs, end, rules)
  require after.has_settled_at(turn.stalled_places(), min(end, after.size))
  claim after.has_settled_at(turn.stalled_places(), after.size)
  claim every place in 0..after.size {
    after.entry(place, rules) == before.entry(place, rules).after_move(rules)
  }

  prove every place in 0..after.size {
    after.game_at(place) == before.entry(place, rules).after_move(rules).game
  } by {
    if place < end { unfold pair_of(turn.choice_at(place)) }
  }
}
