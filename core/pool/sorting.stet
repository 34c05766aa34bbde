// A step of every game's cascade, which also sorts the games, with the settled ones first.
part of pool

// Takes a step of every game's cascade, and writes the games to another pool, settled ones first.
// None of them may have settled, since its dice would be rolled for nothing.
// For proofs, it returns the place that each game came from.
internal simd fn Pool.cascade_into<n>(
  self,
  edit next: Pool<n>,
  rules: Rules,
  keeps_positions: Bool,
) -> ProofOnly<List<Int>> {
  proved require has_room_for<n>(rules)
  claim next.size == @size and next.is_sorted() and is_a_reordering(result, @size)
  claim every place in 0..@size {
    next.has_fallen_from(self, result[place], place, rules, keeps_positions)
  }

  // The settled games are written up from the bottom, and the others down from the top, until they
  // meet. The last row goes first, so that its unused lanes end up last again.
  row_count = @size.ceil_div(lane_count)
  var low = 0, high = row_count * lane_count, in_use = @lanes_in_use(high - lane_count)
  var fallen = @load(high - lane_count).drop(rules)
  spec var sort = Sort { size: @size, end: high, low, high, sources: range_list(0, high) }
  for row in reverse 0..row_count {
    invariant sort.size == @size and sort.end == row_count * lane_count and sort.is_valid()
    invariant sort.low == low and sort.high == high and high - low == row * lane_count

    // Each place that's been filled has a whole game, one step on from where it came from.
    invariant next.is_filled_by(sort, self, rules, keeps_positions)
    invariant if row > 0 { @is_dropped_in(fallen, (row - 1) * lane_count, rules) }
    invariant if row > 0 { are_lanes_in_use(in_use, (row - 1) * lane_count, @size) }

    start: RowStart = row * lane_count
    var lanes = @load(start)
    scored = lanes.scored()
    lanes.refill(fallen, rules)
    prove every lane in 0..lane_count {
      lanes.get(lane) == @game_at(start + lane).after_fall(rules)
    }

    settled = lanes.settled() & in_use
    proof rows.lanes_in_both(lanes.settled(), in_use)
    in_use = 0xff

    // Dropping the next row here gives the processor work while it looks up this row's order.
    if row > 0 { fallen = @load(start - lane_count).drop(rules) }
    split = Split { order: chosen_first(settled), low, high: high - lane_count }
    low += settled.count_ones()
    high -= lane_count - settled.count_ones()

    spec before = next
    @store_row(start, lanes, scored, split, edit next, rules, keeps_positions)
    proof a_row_is_sorted(self, before, next, sort, split, settled, rules, keeps_positions)
    spec sort = sort.after(split, settled)
  }

  spec filled = next
  next.size = @size
  next.settled = low
  proof sorting_ends(self, filled, next, sort, rules, keeps_positions)
  proof_only(sort.sources[..@size])
}

// Writes all of a row's games to the next pool, given their lanes after the step and what it
// scored.
inline fn Pool.store_row<n>(
  self,
  start: RowStart,
  lanes: Lanes<n>,
  scored: Row,
  split: Split,
  edit next: Pool<n>,
  rules: Rules,
  keeps_positions: Bool,
) {
  proved require has_room_for<n>(rules), @scores(scored, start)
  proved require every lane in 0..lane_count {
    lanes.get(lane) == @game_at(start + lane).after_fall(rules)
  }

  claim next.has_taken_a_row(old next, self, start, split, rules, keeps_positions)

  split.store_games(lanes, edit next)
  if keeps_positions { split.store(load(@positions, start), edit next.positions) }
  @store_goals(start, scored, split, edit next.wanted, rules)
}

// Where a row's games go. The whole row is stored at both places, and later rows overwrite the
// lanes that don't belong.
type Split { order: Order, low: RowStart, high: RowStart }

inline fn Split.store(self, row: Row, edit column: Column) {
  claim every place in 0..capacity {
    column[place] == if @covers(place) { row[@lane_at(place)] } else { (old column)[place] }
  }

  sorted = row_of(lane => row[Int(@order[lane])])
  store(sorted, edit column, @low)
  store(sorted, edit column, @high)
}

inline fn Split.store_games<n>(self, lanes: Lanes<n>, edit pool: Pool<n>) {
  claim every place in 0..capacity {
    pool.game_at(place)
      == if @covers(place) { lanes.get(@lane_at(place)) } else { (old pool).game_at(place) }
  }

  each_color<n>(color => @store(lanes.gems[color], edit pool.gems[color]))
  @store(lanes.dice_low, edit pool.dice_low)
  @store(lanes.dice_high, edit pool.dice_high)
  @store(lanes.unsettled, edit pool.unsettled)
  @store(lanes.progress, edit pool.progress)
}

// Says whether the first `settled` games have settled, and no others.
pub spec fn Pool.is_sorted<n>(self) -> Bool {
  opaque

  @settled <= @size
    and every place in 0..@size { @game_at(place).is_settled() == (place < @settled) }
}

// Says whether these are all of the first `size` places, once each.
pub spec fn is_a_reordering(places: [Int], size: Int) -> Bool {
  places.size == size and (every i in 0..size { 0 <= places[i] < size }) and every i in 0..size {
    every j in 0..size { i == j or places[i] != places[j] }
  }
}

// Says whether `place` has the game that was at `source` in the other pool, one step later.
pub spec fn Pool.has_fallen_from<n>(
  self,
  before: Pool<n>,
  source: Int,
  place: Int,
  rules: Rules,
  keeps_positions: Bool,
) -> Bool {
  @entry(place, rules) == before.entry(source, rules).after_fall(rules)
    and if keeps_positions { @position_at(place) == before.position_at(source) }
}
