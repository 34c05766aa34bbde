part of swaps

pub proof fn landings_are_legal(
  shown: Layout,
  from_left: Cells,
  from_right: Cells,
  from_below: Cells,
  from_above: Cells,
) {
  require shown.has_landings_at(from_left, 0, 1), shown.has_landings_at(from_right, 0, -1)
  require shown.has_landings_at(from_below, 1, 0), shown.has_landings_at(from_above, -1, 0)
  claim if shown.has_no_run() {
    Swaps.of_landings(shown.gems, from_left, from_right, from_below, from_above).are_legal_on(shown)
  }

  found = Swaps.of_landings(shown.gems, from_left, from_right, from_below, from_above)
  if shown.has_no_run() {
    prove every swap: Swap { found.has(swap) == shown.is_legal(swap) } by {
      layout.legal_if_a_line_is_completed(shown, swap)
    }
  }
}

// No legal move is overlooked: each has a number that chooses it. It has only one, by the claim on
// `choice`.
pub proof fn every_swap_can_be_chosen(legal: Swaps, swap: Swap) {
  require legal.has(swap)

  spec index = legal.count_before(swap)
  claim 0 <= index < legal.count() and legal.choice(u64(index), legal.count()).swap() == swap

  among = if swap.is_up { legal.up } else { legal.across }
  bit = 8 * swap.row + swap.column
  cells.later_cells_are_fewer(among, 0, bit)
  cells.first_cell_counts(among, bit)
  prove 0 <= index < legal.count()
  choice = legal.choice(u64(index), legal.count())
  prove choice.among == among and choice.rank == cells.count(cells.from(among, bit))
  found = choice.first_cell()
  cells.first_cell_counts(among, found)
  if found < bit { cells.later_cells_are_fewer(among, found + 1, bit) }
  if bit < found { cells.later_cells_are_fewer(among, bit + 1, found) }
  prove found == bit
}

pub proof fn counting_finds_any(legal: Swaps, shown: Layout) {
  require legal.are_legal_on(shown)
  claim (legal.count() != 0) == shown.has_a_legal_swap()

  if legal.count() != 0 { prove shown.is_legal(legal.choice(0, legal.count()).swap()) }
}

pub proof fn the_first_is_one_swap(swaps: Swaps) {
  require not swaps.is_empty()

  spec first = swaps.first_swap()
  claim swaps.has(first)
  claim every swap: Swap { swaps.first().has(swap) == (swap == first) }
  claim if first.is_on_board() { swaps.first().cells() == first.pair() }

  among = if swaps.across != 0 { swaps.across } else { swaps.up }
  cells.the_first_is_one_cell(among)
  bit = among.trailing_zeros()
  prove 8 * first.row + first.column == bit
  a_cell_makes_a_pair(bit)
}

proof fn a_cell_makes_a_pair(bit: Int) {
  require 0 <= bit < 64

  spec cell = u64(1) <<% bit
  claim Swaps { across: cell, up: 0 }.cells() == u64(0b11) <<% bit by bits
  claim Swaps { across: 0, up: cell }.cells() == u64(0x01_01) <<% bit by bits
}

pub proof fn empty_means_no_swap(swaps: Swaps) {
  claim swaps.is_empty() == (swaps.count() == 0)
  claim if swaps.is_empty() {
    every swap: Swap { not swaps.has(swap) }
  } else {
    swaps.has(swaps.first_swap())
  }

  if not swaps.is_empty() { the_first_is_one_swap(swaps) }
}

pub proof fn sets_combine(a: Swaps, b: Swaps, swap: Swap) {
  claim a.with_all(b).has(swap) == (a.has(swap) or b.has(swap))
  claim a.without(b).has(swap) == (a.has(swap) and not b.has(swap))
}
