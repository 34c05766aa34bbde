// The games' goals: whether they're met, what a swap would add to them, and what a cascade does.
part of pool

internal inline fn Pool.has_met_goals<n>(self, place: Place, rules: Rules) -> Bool {
  proved require has_room_for<n>(rules)
  claim result == @entry(place, rules).has_met_goals()

  var unmet: u64 = 0
  for i in 0..rules.targets.size { unmet |= @wanted[i][place] }

  unmet == 0
}

// The same, for a row of games at once.
inline fn Pool.goal_status<n>(self, start: RowStart, rules: Rules) -> GoalStatus {
  proved require has_room_for<n>(rules)
  claim every lane in 0..lane_count {
    result.are_met(lane) == @entry(start + lane, rules).has_met_goals()
  }

  var unmet = load(@wanted[0], start)
  for i, column in @wanted[1..rules.targets.size] {
    invariant every lane in 0..lane_count {
      (unmet[lane] == 0) == every done in 0..i + 1 { @wanted_at(start + lane, rules)[done] == 0 }
    }

    unmet = row_of(lane => unmet[lane] | column[start + lane])
  }

  GoalStatus { unmet }
}

// Returns what the runs of games that have just swapped add to a target.
inline fn gains_toward<n>(kind: TargetKind, wanted: Row, after: Lanes<n>) -> Row {
  claim every lane in 0..lane_count {
    result[lane] == entry.gain(kind, wanted[lane], after.get(lane))
  }

  runs = after.unsettled
  match kind {
    :jelly => row_of(lane => jelly_gain(wanted[lane], runs[lane]))
    :any_gems => row_of(lane => gem_gain(wanted[lane], runs[lane]))
    :gems_of(color) => {
      gems = after.gems[color]
      row_of(lane => gem_gain(wanted[lane], runs[lane] & gems[lane]))
    }
  }
}

// Counts the gems that a row's games have scored, and writes what they still want in `wanted`.
inline fn Pool.store_goals<n>(
  self,
  start: RowStart,
  scored: Row,
  split: Split,
  edit wanted: [Column; n + 2],
  rules: Rules,
) {
  proved require has_room_for<n>(rules), @scores(scored, start)
  claim every place in 0..capacity {
    items_at(wanted, rules.targets.size, place)
      == if split.covers(place) {
        @entry(start + split.lane_at(place), rules).wanted_after_fall(rules)
      } else {
        items_at(old wanted, rules.targets.size, place)
      }
  }

  for i, target in rules.targets {
    invariant every done in 0..i {
      every place in 0..capacity {
        wanted[done][place]
          == if split.covers(place) {
            @entry(start + split.lane_at(place), rules).wanted_after_fall(rules)[done]
          } else {
            (old wanted)[done][place]
          }
      }
    }

    split.store(@still_wanted(i, target.kind, start, scored), edit wanted[i])
  }
}

// Returns what a target asks for once these cells have been cleared.
inline fn Pool.still_wanted<n>(
  self,
  target: Size,
  kind: TargetKind,
  start: RowStart,
  cleared: Row,
) -> Row {
  proved require target < n + 2, @scores(cleared, start)
  claim every lane in 0..lane_count {
    result[lane] == entry.still_wanted(kind, @wanted[target][start + lane], @game_at(start + lane))
  }

  wanted = load(@wanted[target], start)
  match kind {
    :jelly => row_of(lane => less_jelly(wanted[lane], cleared[lane]))
    :any_gems => row_of(lane => less_gems(wanted[lane], cleared[lane]))
    :gems_of(color) => {
      gems = load(@gems[color], start)
      row_of(lane => less_gems(wanted[lane], cleared[lane] & gems[lane]))
    }
  }
}

// A target for jelly wants a set of cells, and gains each of them that's cleared.
inline fn jelly_gain(jelly: Cells, cleared: Cells) -> u64 { cells.count(cleared & jelly) }
inline fn less_jelly(jelly: Cells, cleared: Cells) -> Cells { jelly & ~cleared }

// Any other target wants a count of gems, and gains no more than it needs.
inline fn gem_gain(needed: GemCount, cleared: Cells) -> u64 { min(needed, cells.count(cleared)) }

inline fn less_gems(needed: GemCount, cleared: Cells) -> GemCount {
  needed -% gem_gain(needed, cleared)
}
