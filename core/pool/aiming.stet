// How the games that aim find their best swaps, side by side.
part of pool

// Returns the swaps that each of a row's games picks from: those of the greatest worth if it aims,
// and otherwise all the legal ones.
inline fn Pool.options<n>(
  self,
  start: RowStart,
  legal: SwapRows,
  aims: Row,
  rules: Rules,
) -> SwapRows {
  proved require has_room_for<n>(rules)
  claim every lane in 0..lane_count {
    result.get(lane)
      == @finished(Search.new(legal.get(lane), aims[lane] != 0), start + lane, rules).best
  }

  var searches = Searches.new(legal, aims)
  spec first = searches
  while not searches.are_done() {
    // Each search is on its way to where it would end alone.
    invariant every lane in 0..lane_count {
      @finished(searches.get(lane), start + lane, rules)
        == @finished(first.get(lane), start + lane, rules)
    }

    searches.record(@worths(start, searches.next_pairs(), rules))
  }

  searches.best
}

// Returns what swapping these pairs would be worth to a row's games.
inline fn Pool.worths<n>(self, start: RowStart, pairs: Row, rules: Rules) -> Row {
  proved require has_room_for<n>(rules)
  claim every lane in 0..lane_count {
    result[lane] == @entry(start + lane, rules).worth(pairs[lane], rules)
  }

  after = @load(start).swapped(pairs, rules)
  var worths = zeros
  for i, target in rules.targets {
    invariant every lane in 0..lane_count {
      worths[lane] == @entry(start + lane, rules).worth_to_first(i, after.get(lane), rules)
    }

    gains = gains_toward(target.kind, load(@wanted[i], start), after)
    worths = row_of(lane => worths[lane] + gains[lane])
  }

  worths
}
