// How a player who aims finds the swaps of the greatest worth, by trying each in turn.
//
// Nothing here branches on a game, so games side by side can each try a swap of their own.
part proofs/aim

import ./cells { Cells }
import ./entry { Entry }
import ./layout { Swap }
import ./rules { Rules }
import ./swaps { Swaps }

// `best` are those of the swaps tried so far that have the greatest worth, which is `worth`.
pub data Search { untried: Swaps, best: Swaps, worth: u64 }

// A move that isn't aimed has nothing to try, since any legal swap will do.
pub inline fn Search.new(legal: Swaps, aims: Bool) -> Search {
  Search { untried: legal.only_if(aims), best: legal.only_if(not aims), worth: 0 }
}

pub inline fn Search.is_done(self) -> Bool { @untried.is_empty() }

// Returns the two cells of the next swap to try, or no cells if the search is done.
pub inline fn Search.next_pair(self) -> Cells { @untried.first().cells() }

// Takes the worth of that swap. If the search is done, it changes nothing.
pub inline fn Search.record(edit self, worth: u64) {
  tried = @untried.first()
  is_better = (not @is_done()) & (worth > @worth)
  @best = @best.only_if(not is_better).with_all(tried.only_if(worth >= @worth))
  @worth = if is_better { worth } else { @worth }
  @untried = @untried.without(tried)
}

// These give the search as a value, after its next try and after its last, for claims.
pub spec fn Search.recorded(self, worth: u64) -> Search {
  opaque

  claim if @is_done() { result == self } else { result.work_left() < @work_left() }

  var search = self
  search.record(worth)
  search
}

pub spec fn Search.finished<n>(self, entry: Entry<n>, rules: Rules) -> Search {
  decreases @work_left()

  if @is_done() { return self }
  @recorded(entry.worth(@next_pair(), rules)).finished(entry, rules)
}

spec fn Search.work_left(self) -> Int { Int(@untried.across) + Int(@untried.up) }

// An aimed search ends with every legal swap that no other is worth more than, and with no others.
pub proof fn a_search_finds_the_best<n>(legal: Swaps, entry: Entry<n>, rules: Rules) {
  require legal.are_legal_on(entry.game.board.layout())

  spec best = Search.new(legal, true).finished(entry, rules).best
  claim every swap: Swap { best.has(swap) == entry.is_best(swap, rules) }
  claim best.is_empty() == legal.is_empty()

  prove every swap: Swap { legal.has(swap) == entry.game.board.layout().is_legal(swap) }
  prove every swap: Swap {
    if legal.has(swap) { swap.is_on_board() }
  }

  start = Search.new(legal, true)
  a_search_stays_right(start, legal, entry, rules)
  end = start.finished(entry, rules)
  swaps.empty_means_no_swap(end.untried)
  swaps.empty_means_no_swap(end.best)
  swaps.empty_means_no_swap(legal)
  unfold end.is_right_so_far(legal, entry, rules)
}
