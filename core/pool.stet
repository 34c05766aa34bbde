// A pool of games that are played side by side, one in each lane of a row of vectors.
//
// Games don't wait for each other. In each round, those that have settled make a move, and then
// they all take one step of a cascade. That step also sorts them, with the settled ones first, so
// that the next round's moves fill whole rows.
//
// A function with a `proved require` is `internal`, here and in results.stet. If it were `pub`,
// the release of every program that adds the package would spend minutes proving its callers again.
part proofs/moves, proofs/pool, proofs/sorting

import ./aim { Search }
import ./board { Board }
import ./cells { Cells }
import ./colors { each_color }
import ./dice { Dice }
import ./entry { Entry }
import ./game { Game }
import ./lanes { Lanes, Searches, SwapRows }
import ./rows { Order, Row, chosen_first, has_lane, lane_count, puts_first, row_of, zeros }
import ./rules { Rules, TargetKind }
import ./swaps { Choice }

// Enough games to spread the cost of a round's branches, and few enough to fit in the first cache.
pub const capacity = 120

pub type Place = Int where 0 <= it < capacity
pub type Count = Int where 0 <= it <= capacity
type RowStart = Int where 0 <= it <= capacity - lane_count

// One field of every game in the pool.
type Column = [u64; capacity]

// The games are in the first `size` places. The rest of the last row is played too, and ignored.
pub type Pool<n> {
  gems: [Column; n] = [[0; capacity]; n],
  dice_low: Column = [0; capacity],
  dice_high: Column = [0; capacity],
  unsettled: Column = [0; capacity],
  progress: Column = [0; capacity],
  // What each of the level's targets still asks for. There can be one for each color, and two more.
  wanted: [Column; n + 2] = [[0; capacity]; n + 2],
  // Which of its series each game is. They're only kept up to date if the caller asks for that.
  positions: Column = [0; capacity],
  pub readonly size: Count = 0,
  // How many games the last step settled, and so put first.
  settled: Count = 0,
}

// What a round of moves works on, and what it finds.
pub type Turn {
  // Each game's Choice. Its pattern becomes its pair.
  among: Column = [0; capacity],
  ranks: Column = [0; capacity],
  pairs: Column = [0; capacity],
  // The places of the games that didn't move, in rising order. A row is written at a time.
  stalled: [u8; capacity + lane_count] = [0; capacity + lane_count],
  stalled_count: Count = 0,
}

pub inline fn Turn.new() -> Turn { Turn {} }

pub inline fn Turn.stalled_places(self) -> [u8] { @stalled[..@stalled_count] }

pub inline fn Pool.new<n>() -> Pool<n> { Pool {} }

// Adds a place at the end, for `start` to fill.
pub inline fn Pool.grow<n>(edit self) -> Place {
  claim result == old @size and self == Pool { ..old self, size: result + 1 }

  @size += 1
  @size - 1
}

// Puts a new game in this place.
internal inline fn Pool.start<n>(
  edit self,
  place: Place,
  rules: Rules,
  dice: Dice,
  position: Size,
) {
  proved require has_room_for<n>(rules)
  claim @entry(place, rules) == Entry<n>.new(rules, dice) and @position_at(place) == position
  claim @size == old @size and @keeps_others(old self, place, rules)

  @positions[place] = u64(position)
  @put(place, Game<n>.new(rules, dice))
  for i, target in rules.targets { @wanted[i][place] = target.wanted }
}

// Moves the last game to this place.
internal inline fn Pool.remove<n>(edit self, place: Place, rules: Rules) {
  proved require has_room_for<n>(rules)
  claim @size == old @size - 1 and @keeps_others(old self, place, rules)
  claim @entry(place, rules) == (old self).entry(@size, rules)
  claim @position_at(place) == (old self).position_at(@size)

  @size -= 1
  last = @size
  @put(place, @game(last))
  for i in 0..rules.targets.size { @wanted[i][place] = @wanted[i][last] }

  @positions[place] = @positions[last]
}

pub inline fn Pool.position<n>(self, place: Place) -> Size { Int(@positions[place]) }

internal inline fn Pool.has_met_goals<n>(self, place: Place, rules: Rules) -> Bool {
  proved require has_room_for<n>(rules)
  claim result == @entry(place, rules).has_met_goals()

  var wanted: u64 = 0
  for i in 0..rules.targets.size { wanted |= @wanted[i][place] }

  wanted == 0
}

// Makes a move in each game that has settled, and lists those that are over or have no legal move.
//
// Each part of a move waits for the last, so each has its own loop over the pool. That lets the
// processor work on several rows at once.
internal simd fn Pool.make_moves<n>(edit self, rules: Rules, edit turn: Turn) {
  proved require has_room_for<n>(rules), @is_sorted()
  claim @size == old @size and @has_settled_at(turn.stalled_places(), @size)
  claim every place in 0..@size {
    @entry(place, rules) == (old self).entry(place, rules).after_move(rules)
      and @position_at(place) == (old self).position_at(place)
  }

  // With `ceil_div`, this would test the sign, which costs about 1% of the time.
  row_count = (@settled + lane_count - 1) / lane_count

  // A player with no skill gets a copy of the loop that has no search in it to take up registers.
  if rules.skill == 0 {
    @choose_in_rows(row_count, rules, edit turn, can_aim: false)
  } else {
    @choose_in_rows(row_count, rules, edit turn, can_aim: true)
  }

  spec choices = turn
  for row in 0..row_count {
    invariant turn.has_found_pairs(choices, row * lane_count)

    turn.find_pairs(row * lane_count)
  }

  spec chosen = self
  var count: Count = 0
  for row in 0..row_count {
    invariant @has_swapped(chosen, turn.pairs, row * lane_count, rules)
    invariant @has_settled_at(turn.stalled[..count], min(row * lane_count, @size))

    start: RowStart = row * lane_count
    settled = @swap(start, load(turn.pairs, start), rules)
    stalled = settled & @lanes_in_use(start)
    proof rows.lanes_in_both(settled, @lanes_in_use(start))
    turn.list(edit count, start, stalled)
  }

  turn.stalled_count = count
  proof moves_end(old self, chosen, self, choices, turn, row_count * lane_count, rules)
}

inline fn Pool.choose_in_rows<n>(
  edit self,
  row_count: Int,
  rules: Rules,
  edit turn: Turn,
  can_aim: Bool,
) {
  proved require has_room_for<n>(rules), can_aim == (rules.skill != 0), row_count >= 0
  claim @has_chosen(old self, turn, row_count * lane_count, rules)

  for row in 0..row_count {
    // The earlier rows have chosen their swaps, and the rest are untouched.
    invariant @has_chosen(old self, turn, row * lane_count, rules)

    @choose(row * lane_count, rules, edit turn, can_aim)
  }
}

inline fn Pool.choose<n>(edit self, start: RowStart, rules: Rules, edit turn: Turn, can_aim: Bool) {
  proved require has_room_for<n>(rules), can_aim == (rules.skill != 0)
  claim every place in 0..capacity {
    (@game_at(place), turn.choice_at(place))
      == if is_in_row(place, start) {
        (old self).chosen_at(place, rules)
      } else {
        ((old self).game_at(place), (old turn).choice_at(place))
      }
  }

  wanted = @any_wanted(start, rules)
  var lanes = @load(start)
  var options = lanes.legal_swaps(rules)
  if can_aim {
    aims = lanes.roll_to_aim(options, wanted, rules)
    options = @options(start, options, aims, rules)
  }

  prove every lane in 0..lane_count {
    lanes.get(lane) == @entry(start + lane, rules).rolled(rules).0
      and options.get(lane) == @entry(start + lane, rules).options(rules)
  }

  choices = lanes.choose(options, wanted, rules)
  store(lanes.dice_low, edit @dice_low, start)
  store(lanes.dice_high, edit @dice_high, start)
  store(lanes.progress, edit @progress, start)
  store(choices.among, edit turn.among, start)
  store(choices.ranks, edit turn.ranks, start)
  store(choices.patterns, edit turn.pairs, start)
}

// Returns the swaps that each of a row's games picks from: those of the greatest worth if it aims,
// and otherwise all the legal ones.
inline fn Pool.options<n>(
  self,
  start: RowStart,
  legal: SwapRows,
  aims: Row,
  rules: Rules,
) -> SwapRows {
  proved require has_room_for<n>(rules)
  claim every lane in 0..lane_count {
    result.get(lane)
      == @finished(Search.new(legal.get(lane), aims[lane] != 0), start + lane, rules).best
  }

  var searches = Searches.new(legal, aims)
  spec first = searches
  while not searches.are_done() {
    // Each search is on its way to where it would end alone.
    invariant every lane in 0..lane_count {
      @finished(searches.get(lane), start + lane, rules)
        == @finished(first.get(lane), start + lane, rules)
    }

    searches.record(@worths(start, searches.next_pairs(), rules))
  }

  searches.best
}

// Returns what swapping these pairs would be worth to a row's games.
inline fn Pool.worths<n>(self, start: RowStart, pairs: Row, rules: Rules) -> Row {
  proved require has_room_for<n>(rules)
  claim every lane in 0..lane_count {
    result[lane] == @entry(start + lane, rules).worth(pairs[lane], rules)
  }

  after = @load(start).swapped(pairs, rules)
  var worths = zeros
  for i, target in rules.targets {
    invariant every lane in 0..lane_count {
      worths[lane] == @entry(start + lane, rules).worth_to_first(i, after.get(lane), rules)
    }

    gains = gains_toward(target.kind, load(@wanted[i], start), after)
    worths = row_of(lane => worths[lane] + gains[lane])
  }

  worths
}

// Returns what the runs of games that have just swapped add to a target.
inline fn gains_toward<n>(kind: TargetKind, wanted: Row, after: Lanes<n>) -> Row {
  claim every lane in 0..lane_count {
    result[lane] == entry.gain(kind, wanted[lane], after.get(lane))
  }

  runs = after.unsettled
  match kind {
    :jelly => row_of(lane => cells.count(runs[lane] & wanted[lane]))
    :any_gems => row_of(lane => min(wanted[lane], cells.count(runs[lane])))
    :gems_of(color) => {
      gems = after.gems[color]
      row_of(lane => min(wanted[lane], cells.count(runs[lane] & gems[lane])))
    }
  }
}

inline fn Turn.find_pairs(edit self, start: RowStart) {
  claim every place in 0..capacity {
    @pairs[place]
      == if is_in_row(place, start) { (old self).pair_at(place) } else { (old @pairs)[place] }
  }

  pairs = row_of(lane => {
    place = start + lane
    Choice { among: @among[place], rank: @ranks[place], pattern: @pairs[place] }.pair()
  })

  store(pairs, edit @pairs, start)
}

// Returns a bit for each game that's still settled.
inline fn Pool.swap<n>(edit self, start: RowStart, pairs: Row, rules: Rules) -> u8 {
  claim every lane in 0..lane_count {
    has_lane(result, lane) == @game_at(start + lane).is_settled()
  }

  claim every place in 0..capacity {
    @game_at(place)
      == if is_in_row(place, start) {
        (old self).game_at(place).swapped(pairs[place - start], rules)
      } else {
        (old self).game_at(place)
      }
  }

  after = @load(start).swapped(pairs, rules)
  each_color<n>(color => store(after.gems[color], edit @gems[color], start))
  store(after.unsettled, edit @unsettled, start)
  after.settled()
}

// Adds the places of these lanes to the first `count` in the list.
inline fn Turn.list(edit self, edit count: Count, start: RowStart, stalled: u8) {
  claim adds_lanes(@stalled[..count], (old @stalled)[..old count], start, stalled)

  order = chosen_first(stalled)
  for lane in 0..lane_count { @stalled[count + lane] = u8(start) + order[lane] }
  count += stalled.count_ones()
}

// Takes a step of every game's cascade, and writes the games to another pool, settled ones first.
// None of them may have settled, since its dice would be rolled for nothing.
// For proofs, it returns the place that each game came from.
internal simd fn Pool.cascade_into<n>(
  self,
  edit next: Pool<n>,
  rules: Rules,
  keeps_positions: Bool,
) -> ProofOnly<List<Int>> {
  proved require has_room_for<n>(rules)
  claim next.size == @size and next.is_sorted() and is_a_reordering(result, @size)
  claim every place in 0..@size {
    next.has_fallen_from(self, result[place], place, rules, keeps_positions)
  }

  // The settled games are written up from the bottom, and the others down from the top, until they
  // meet. The last row goes first, so that its unused lanes end up last again.
  row_count = @size.ceil_div(lane_count)
  var low = 0, high = row_count * lane_count, in_use = @lanes_in_use(high - lane_count)
  var fallen = @load(high - lane_count).drop(rules)
  spec var sort = Sort { size: @size, end: high, low, high, sources: range_list(0, high) }
  for row in reverse 0..row_count {
    invariant sort.size == @size and sort.end == row_count * lane_count and sort.is_valid()
    invariant sort.low == low and sort.high == high and high - low == row * lane_count

    // Each place that's been filled has a whole game, one step on from where it came from.
    invariant next.is_filled_by(sort, self, rules, keeps_positions)
    invariant if row > 0 { @is_dropped_in(fallen, (row - 1) * lane_count, rules) }
    invariant if row > 0 { are_lanes_in_use(in_use, (row - 1) * lane_count, @size) }

    start: RowStart = row * lane_count
    var lanes = @load(start)
    scored = lanes.scored()
    lanes.refill(fallen, rules)
    prove every lane in 0..lane_count {
      lanes.get(lane) == @game_at(start + lane).after_fall(rules)
    }

    settled = lanes.settled() & in_use
    proof rows.lanes_in_both(lanes.settled(), in_use)
    in_use = 0xff

    // Dropping the next row here gives the processor work while it looks up this row's order.
    if row > 0 { fallen = @load(start - lane_count).drop(rules) }
    split = Split { order: chosen_first(settled), low, high: high - lane_count }
    low += settled.count_ones()
    high -= lane_count - settled.count_ones()

    spec before = next
    @store_row(start, lanes, scored, split, edit next, rules, keeps_positions)
    proof a_row_is_sorted(self, before, next, sort, split, settled, rules, keeps_positions)
    spec sort = sort.after(split, settled)
  }

  spec filled = next
  next.size = @size
  next.settled = low
  proof sorting_ends(self, filled, next, sort, rules, keeps_positions)
  proof_only(sort.sources[..@size])
}

// Writes all of a row's games to the next pool, given their lanes after the step and what it
// scored.
inline fn Pool.store_row<n>(
  self,
  start: RowStart,
  lanes: Lanes<n>,
  scored: Row,
  split: Split,
  edit next: Pool<n>,
  rules: Rules,
  keeps_positions: Bool,
) {
  proved require has_room_for<n>(rules), @scores(scored, start)
  proved require every lane in 0..lane_count {
    lanes.get(lane) == @game_at(start + lane).after_fall(rules)
  }

  claim next.has_taken_a_row(old next, self, start, split, rules, keeps_positions)

  split.store_games(lanes, edit next)
  if keeps_positions { split.store(load(@positions, start), edit next.positions) }
  @store_goals(start, scored, split, edit next.wanted, rules)
}

// Where a row's games go. The whole row is stored at both places, and later rows overwrite the
// lanes that don't belong.
type Split { order: Order, low: RowStart, high: RowStart }

inline fn Split.store(self, row: Row, edit column: Column) {
  claim every place in 0..capacity {
    column[place] == if @covers(place) { row[@lane_at(place)] } else { (old column)[place] }
  }

  sorted = row_of(lane => row[Int(@order[lane])])
  store(sorted, edit column, @low)
  store(sorted, edit column, @high)
}

inline fn Split.store_games<n>(self, lanes: Lanes<n>, edit pool: Pool<n>) {
  claim every place in 0..capacity {
    pool.game_at(place)
      == if @covers(place) { lanes.get(@lane_at(place)) } else { (old pool).game_at(place) }
  }

  each_color<n>(color => @store(lanes.gems[color], edit pool.gems[color]))
  @store(lanes.dice_low, edit pool.dice_low)
  @store(lanes.dice_high, edit pool.dice_high)
  @store(lanes.unsettled, edit pool.unsettled)
  @store(lanes.progress, edit pool.progress)
}

// Counts the gems that a row's games have scored, and writes what they still want in `wanted`.
inline fn Pool.store_goals<n>(
  self,
  start: RowStart,
  scored: Row,
  split: Split,
  edit wanted: [Column; n + 2],
  rules: Rules,
) {
  proved require has_room_for<n>(rules), @scores(scored, start)
  claim every place in 0..capacity {
    items_at(wanted, rules.targets.size, place)
      == if split.covers(place) {
        @entry(start + split.lane_at(place), rules).wanted_after_fall(rules)
      } else {
        items_at(old wanted, rules.targets.size, place)
      }
  }

  for i, target in rules.targets {
    invariant every done in 0..i {
      every place in 0..capacity {
        wanted[done][place]
          == if split.covers(place) {
            @entry(start + split.lane_at(place), rules).wanted_after_fall(rules)[done]
          } else {
            (old wanted)[done][place]
          }
      }
    }

    split.store(@still_wanted(i, target.kind, start, scored), edit wanted[i])
  }
}

// Returns what a target asks for once these cells have been cleared.
inline fn Pool.still_wanted<n>(
  self,
  target: Size,
  kind: TargetKind,
  start: RowStart,
  cleared: Row,
) -> Row {
  proved require target < n + 2, @scores(cleared, start)
  claim every lane in 0..lane_count {
    result[lane] == entry.still_wanted(kind, @wanted[target][start + lane], @game_at(start + lane))
  }

  wanted = load(@wanted[target], start)
  match kind {
    :jelly => row_of(lane => wanted[lane] & ~cleared[lane])
    :any_gems => row_of(lane => less_gems(wanted[lane], cleared[lane]))
    :gems_of(color) => {
      gems = load(@gems[color], start)
      row_of(lane => less_gems(wanted[lane], cleared[lane] & gems[lane]))
    }
  }
}

inline fn less_gems(wanted: u64, cleared: Cells) -> u64 {
  wanted -% min(wanted, cells.count(cleared))
}

// Returns a row that's 0 for each game that has met its goals.
inline fn Pool.any_wanted<n>(self, start: RowStart, rules: Rules) -> Row {
  proved require has_room_for<n>(rules)
  claim every lane in 0..lane_count {
    (result[lane] == 0) == @entry(start + lane, rules).has_met_goals()
  }

  var wanted = load(@wanted[0], start)
  for i, column in @wanted[1..rules.targets.size] {
    invariant every lane in 0..lane_count {
      (wanted[lane] == 0) == every done in 0..i + 1 { @wanted_at(start + lane, rules)[done] == 0 }
    }

    wanted = row_of(lane => wanted[lane] | column[start + lane])
  }

  wanted
}

inline fn Pool.lanes_in_use<n>(self, start: RowStart) -> u8 {
  claim if start % lane_count == 0 and start < @size { are_lanes_in_use(result, start, @size) }

  if start + lane_count <= @size { 0xff } else { u8((1 << (@size % lane_count)) - 1) }
}

inline fn Pool.load<n>(self, start: RowStart) -> Lanes<n> {
  claim every lane in 0..lane_count { result.get(lane) == @game_at(start + lane) }

  var gems = [zeros; n]
  each_color<n>(color => { gems[color] = load(@gems[color], start) })
  Lanes {
    gems,
    dice_low: load(@dice_low, start),
    dice_high: load(@dice_high, start),
    unsettled: load(@unsettled, start),
    progress: load(@progress, start),
  }
}

inline fn load(column: Column, start: RowStart) -> Row {
  claim every lane in 0..lane_count { result[lane] == column[start + lane] }

  row_of(lane => column[start + lane])
}

inline fn store(row: Row, edit column: Column, start: RowStart) {
  claim every place in 0..capacity {
    column[place]
      == if start <= place < start + lane_count { row[place - start] } else { (old column)[place] }
  }

  for lane in 0..lane_count { column[start + lane] = row[lane] }
}

pub inline fn Pool.game<n>(self, place: Place) -> Game<n> {
  claim result == @game_at(place)

  var gems = [u64(0); n]
  each_color<n>(color => { gems[color] = @gems[color][place] })
  Game {
    board: Board { gems },
    dice: Dice { low: @dice_low[place], high: @dice_high[place] },
    unsettled: @unsettled[place],
    progress: @progress[place],
  }
}

pub inline fn Pool.put<n>(edit self, place: Place, game: Game<n>) {
  claim @game_at(place) == game
  claim every other in 0..capacity {
    other == place or @game_at(other) == (old self).game_at(other)
  }

  each_color<n>(color => { @gems[color][place] = game.board.gems[color] })
  @dice_low[place] = game.dice.low
  @dice_high[place] = game.dice.high
  @unsettled[place] = game.unsettled
  @progress[place] = game.progress
}

// Says whether a pool has a column for each of the level's targets.
pub spec fn has_room_for<n>(rules: Rules) -> Bool { 1 <= rules.targets.size <= n + 2 }

// Returns the whole of the game that's in this place.
pub spec fn Pool.entry<n>(self, place: Int, rules: Rules) -> Entry<n> {
  Entry { game: @game_at(place), wanted: @wanted_at(place, rules) }
}

pub spec fn Pool.position_at<n>(self, place: Int) -> Int { item(@positions, place) }

// Says whether every place but this one holds what it did before.
pub spec fn Pool.keeps_others<n>(self, before: Pool<n>, place: Int, rules: Rules) -> Bool {
  every other in 0..capacity {
    other == place
      or (@entry(other, rules) == before.entry(other, rules)
        and @position_at(other) == before.position_at(other))
  }
}

// Says whether the first `settled` games have settled, and no others.
pub spec fn Pool.is_sorted<n>(self) -> Bool {
  opaque

  @settled <= @size
    and every place in 0..@size { @game_at(place).is_settled() == (place < @settled) }
}

// Says whether these are all of the first `size` places, once each.
pub spec fn is_a_reordering(places: [Int], size: Int) -> Bool {
  places.size == size and (every i in 0..size { 0 <= places[i] < size }) and every i in 0..size {
    every j in 0..size { i == j or places[i] != places[j] }
  }
}

// Says whether `place` has the game that was at `source` in the other pool, one step later.
pub spec fn Pool.has_fallen_from<n>(
  self,
  before: Pool<n>,
  source: Int,
  place: Int,
  rules: Rules,
  keeps_positions: Bool,
) -> Bool {
  @entry(place, rules) == before.entry(source, rules).after_fall(rules)
    and if keeps_positions { @position_at(place) == before.position_at(source) }
}

// Says whether these are the places below `end` whose games have settled, in rising order.
pub spec fn Pool.has_settled_at<n>(self, places: [u8], end: Int) -> Bool {
  opaque

  (every i in 0..places.size { places[i] < end and @game_at(places[i]).is_settled() })
    and (every i in 0..places.size {
      every earlier in 0..i { places[earlier] < places[i] }
    })
    and every place in 0..end {
      if @game_at(place).is_settled() {
        any i in 0..places.size { places[i] == place }
      }
    }
}

pub spec fn Pool.is_unsettled_from<n>(self, start: Int) -> Bool {
  every place in start..@size { not @game_at(place).is_settled() }
}

// Says whether the first `end` places hold the games that they did before.
pub spec fn Pool.agrees_below<n>(self, before: Pool<n>, end: Int, rules: Rules) -> Bool {
  end <= @size and every place in 0..end { @entry(place, rules) == before.entry(place, rules) }
}
