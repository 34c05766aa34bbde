// How a player who aims finds the swaps of the greatest worth, by trying each in turn.
//
// Nothing here branches on a game, so games side by side can each try a swap of their own.
import ./cells { Cells }
import ./swaps { Swaps }

// `best` are those of the swaps tried so far that have the greatest worth, which is `worth`.
pub data Search { untried: Swaps, best: Swaps, worth: u64 }

// A move that isn't aimed has nothing to try, since any legal swap will do.
pub inline fn Search.new(legal: Swaps, aims: Bool) -> Search {
  Search { untried: legal.only_if(aims), best: legal.only_if(not aims), worth: 0 }
}

pub inline fn Search.is_done(self) -> Bool { @untried.is_empty() }

// Returns the two cells of the next swap to try, or no cells if the search is done.
pub inline fn Search.next_pair(self) -> Cells { @untried.first().cells() }

// Takes the worth of that swap. If the search is done, it changes nothing.
pub inline fn Search.record(edit self, worth: u64) {
  tried = @untried.first()
  is_better = (not @is_done()) & (worth > @worth)
  @best = @best.only_if(not is_better).with_all(tried.only_if(worth >= @worth))
  @worth = if is_better { worth } else { @worth }
  @untried = @untried.without(tried)
}
