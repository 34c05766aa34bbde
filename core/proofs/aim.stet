part of aim

spec fn Search.is_right_so_far<n>(self, legal: Swaps, entry: Entry<n>, rules: Rules) -> Bool {
  opaque

  (@worth == 0 or not @best.is_empty()) and every swap: Swap {
    @is_right_about(swap, legal, entry.worth(swap.pair(), rules))
  }
}

spec fn Search.is_right_about(self, swap: Swap, legal: Swaps, worth: u64) -> Bool {
  if @untried.has(swap) {
    legal.has(swap) and swap.is_on_board() and not @best.has(swap)
  } else if legal.has(swap) {
    worth <= @worth and @best.has(swap) == (worth == @worth)
  } else {
    not @best.has(swap)
  }
}

proof fn a_search_stays_right<n>(search: Search, legal: Swaps, entry: Entry<n>, rules: Rules) {
  require search.is_right_so_far(legal, entry, rules)
  decreases search.work_left()

  spec end = search.finished(entry, rules)
  claim end.is_done() and end.is_right_so_far(legal, entry, rules)

  if not search.is_done() {
    a_try_is_right(search, legal, entry, rules)
    a_search_stays_right(
      search.recorded(entry.worth(search.next_pair(), rules)),
      legal,
      entry,
      rules,
    )
  }
}

proof fn a_try_is_right<n>(search: Search, legal: Swaps, entry: Entry<n>, rules: Rules) {
  require search.is_right_so_far(legal, entry, rules), not search.is_done()

  spec worth = entry.worth(search.next_pair(), rules)
  claim search.recorded(worth).is_right_so_far(legal, entry, rules)

  swaps.the_first_is_one_swap(search.untried)
  unfold search.is_right_so_far(legal, entry, rules)
  after = search.recorded(worth)
  prove every swap: Swap {
    after.is_right_about(swap, legal, entry.worth(swap.pair(), rules))
  } by {
    a_try_moves_one_swap(search, worth, swap)
  }
}

proof fn a_try_moves_one_swap(search: Search, worth: u64, swap: Swap) {
  require not search.is_done()

  spec (after, is_tried) = (search.recorded(worth), swap == search.untried.first_swap())
  claim after.worth == max(worth, search.worth)
  claim if worth < search.worth { after.best == search.best }
  claim after.untried.has(swap) == (search.untried.has(swap) and not is_tried)
  claim after.best.has(swap)
    == ((search.best.has(swap) and worth <= search.worth) or (is_tried and worth >= search.worth))

  tried = search.untried.first()
  swaps.the_first_is_one_swap(search.untried)
  swaps.sets_combine(search.untried, tried, swap)
}
