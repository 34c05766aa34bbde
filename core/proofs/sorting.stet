// Why a step of the cascade sorts the pool without losing, copying or mixing up any game.
part of pool

// A sort in progress, of `size` games in rows that stop at `end`. The places from `low` to `high`
// are still to be filled, from as many places at the start of the old pool.
spec data Sort { size: Int, end: Int, low: Int, high: Int, sources: List<Int> }

spec fn Sort.has_filled(self, place: Int) -> Bool {
  0 <= place < @end and not (@low <= place < @high)
}

spec fn Sort.source(self, place: Int) -> Int {
  opaque

  @sources.get(place) else 0
}

spec fn Sort.is_valid(self) -> Bool {
  opaque

  @sources.size == @end
    and @end - lane_count < @size <= @end <= capacity
    and 0 <= @low <= @high <= @end
    and (@high <= @size or (@low == 0 and @high == @end))
    and (every place in 0..@end {
      if @has_filled(place) {
        @high - @low <= @source(place) < @end and (@source(place) < @size) == (place < @size)
      }
    })
    and every a in 0..@end {
      every b in 0..@end {
        if @has_filled(a) and @has_filled(b) and a != b { @source(a) != @source(b) }
      }
    }
}

// Returns where the next row to be sorted starts.
spec fn Sort.next_row(self) -> Int { @high - @low - lane_count }

spec fn Sort.after(self, split: Split, settled: u8) -> Sort {
  opaque

  claim result.size == @size and result.end == @end and result.sources.size == max(@end, 0)
  claim result.low == @low + settled.count_ones() and result.high - result.low == @next_row()
  claim every place in 0..@end {
    result.source(place)
      == if split.covers(place) { @next_row() + split.lane_at(place) } else { @source(place) }
  }

  low = @low + settled.count_ones()
  sources = range_list(0, @end).map(place => {
    if split.covers(place) { @next_row() + split.lane_at(place) } else { @source(place) }
  })

  Sort { ..self, low, high: low + @next_row(), sources }
}

spec fn Split.covers(self, place: Int) -> Bool {
  @low <= place < @low + lane_count or @high <= place < @high + lane_count
}

// Returns the lane that's stored in a place that the split covers.
spec fn Split.lane_at(self, place: Int) -> Int {
  opaque

  claim 0 <= result < lane_count

  if @high <= place < @high + lane_count { return @order[place - @high] }
  if @low <= place < @low + lane_count { @order[place - @low] } else { 0 }
}

spec fn Split.continues(self, sort: Sort, settled: u8) -> Bool {
  @low == sort.low
    and @high == sort.high - lane_count
    and puts_first(@order, settled)
    and (sort.next_row() == 0 or sort.next_row() >= lane_count)
}

proof fn sorting_goes_on(sort: Sort, split: Split, settled: u8) {
  require sort.is_valid(), split.continues(sort, settled)
  require every lane in 0..lane_count {
    if has_lane(settled, lane) { sort.next_row() + lane < sort.size }
  }

  spec after = sort.after(split, settled)
  claim after.is_valid() and sort.end <= capacity
  claim every place in 0..sort.end {
    if sort.has_filled(place) {
      not split.covers(place) and (place < after.low) == (place < sort.low)
    } else if after.has_filled(place) {
      split.covers(place) and (place < after.low) == has_lane(settled, split.lane_at(place))
    } else {
      true
    }
  }

  rows.unused_lanes_stay_last(split.order, settled, sort.size - sort.next_row())
}

spec fn are_lanes_in_use(lanes: u8, start: Int, size: Int) -> Bool {
  every lane in 0..lane_count { has_lane(lanes, lane) == (start + lane < size) }
}

spec fn Pool.is_dropped_in<n>(self, fallen: lanes.Fallen, start: Int, rules: Rules) -> Bool {
  every lane in 0..lane_count {
    lanes.falling_in(fallen, lane) == @game_at(start + lane).fallen(rules)
  }
}

spec fn Pool.scores<n>(self, scored: Row, start: Int) -> Bool {
  every lane in 0..lane_count { scored[lane] == @game_at(start + lane).scored() }
}

spec fn Pool.is_filled_by<n>(
  self,
  sort: Sort,
  from: Pool<n>,
  rules: Rules,
  keeps_positions: Bool,
) -> Bool {
  opaque

  every place in 0..sort.size {
    if sort.has_filled(place) {
      @has_fallen_from(from, sort.source(place), place, rules, keeps_positions)
        and @game_at(place).is_settled() == (place < sort.low)
    }
  }
}

proof fn a_row_is_sorted<n>(
  from: Pool<n>,
  before: Pool<n>,
  after: Pool<n>,
  sort: Sort,
  split: Split,
  settled: u8,
  rules: Rules,
  keeps_positions: Bool,
) {
  spec start = sort.next_row()

  require sort.is_valid(), split.continues(sort, settled)
  require before.is_filled_by(sort, from, rules, keeps_positions)
  require every lane in 0..lane_count {
    has_lane(settled, lane)
      == (start + lane < sort.size and from.game_at(start + lane).after_fall(rules).is_settled())
  }

  require after.has_taken_a_row(before, from, start, split, rules, keeps_positions)

  claim sort.after(split, settled).is_valid()
  claim after.is_filled_by(sort.after(split, settled), from, rules, keeps_positions)

  sorting_goes_on(sort, split, settled)
  later = sort.after(split, settled)
  prove every place in 0..sort.size {
    if later.has_filled(place) { later.source(place) < sort.size }
  }
}

spec fn Pool.has_taken_a_row<n>(
  self,
  before: Pool<n>,
  from: Pool<n>,
  start: Int,
  split: Split,
  rules: Rules,
  keeps_positions: Bool,
) -> Bool {
  opaque

  every place in 0..capacity {
    if split.covers(place) {
      @has_fallen_from(from, start + split.lane_at(place), place, rules, keeps_positions)
    } else {
      @entry(place, rules) == before.entry(place, rules)
        and @position_at(place) == before.position_at(place)
    }
  }
}

proof fn sorting_ends<n>(
  from: Pool<n>,
  filled: Pool<n>,
  next: Pool<n>,
  sort: Sort,
  rules: Rules,
  keeps_positions: Bool,
) {
  require sort.is_valid(),
    sort.low == sort.high,
    filled.is_filled_by(sort, from, rules, keeps_positions)
  require next.size == sort.size,
    next.settled == sort.low,
    next == Pool { ..filled, size: next.size, settled: next.settled }
  claim sort.size <= sort.sources.size and is_a_reordering(sort.sources[..sort.size], sort.size)
  claim next.is_sorted()
  claim every place in 0..sort.size {
    next.has_fallen_from(from, sort.sources[place], place, rules, keeps_positions)
  }

  prove every place in 0..sort.size { sort.sources[place] == sort.source(place) }
}
