part of swaps

pub proof fn landings_are_legal(
  shown: Layout,
  from_left: Cells,
  from_right: Cells,
  from_below: Cells,
  from_above: Cells,
) {
  require shown.has_landings_at(from_left, 0, 1), shown.has_landings_at(from_right, 0, -1)
  require shown.has_landings_at(from_below, 1, 0), shown.has_landings_at(from_above, -1, 0)
  claim if shown.has_no_run() {
    Swaps.of_landings(shown.gems, from_left, from_right, from_below, from_above).are_legal_on(shown)
  }

  found = Swaps.of_landings(shown.gems, from_left, from_right, from_below, from_above)
  if shown.has_no_run() {
    prove every swap: Swap { found.has(swap) == shown.is_legal(swap) } by {
      layout.legal_if_a_line_is_completed(shown, swap)
      cases swap.is_up
    }
  }
}
