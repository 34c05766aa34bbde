part of gravity

spec fn Rises.lift(self, bits: Cells) -> Cells { @by_1.lift(@by_2.lift(@by_4.lift(bits))) }

spec fn spread(shape: Cells, packed: Cells) -> Cells {
  Rises.of(shape, inner_holes(shape)).lift(packed)
}

// Returns one word of a board after both passes, if these cells were cleared.
pub spec fn landed(shape: Cells, cleared: Cells, bits: Cells) -> Cells {
  opaque

  claim result & shape == result
  claim if bits == 0 { result == 0 }

  spread(shape, Fall.of((shape & cleared) | inner_holes(shape)).pack(bits)) & shape
}

// Returns the row that a cell is in, once these gaps have been closed.
spec fn packed_row(gaps: Cells, row: Int, column: Int) -> Int {
  opaque

  claim if 0 <= row { 0 <= result <= row }

  row - count_below(gaps, row, column)
}

proof fn packing_closes_gaps(gaps: Cells, bits: Cells) {
  claim every column in 0..8 {
    every from in 0..8 {
      every to in 0..8 {
        if not has(gaps, from, column) and to == packed_row(gaps, from, column) {
          has(Fall.of(gaps).pack(bits), to, column) == has(bits, from, column)
        }
      }
    }
  } by bits
}

proof fn packing_adds_nothing(gaps: Cells, bits: Cells) {
  claim every column in 0..8 {
    every to in 0..8 {
      if has(Fall.of(gaps).pack(bits & ~gaps), to, column) {
        any from in 0..8 {
          has(bits & ~gaps, from, column) and to == packed_row(gaps, from, column)
        }
      }
    }
  } by bits
}

proof fn rises_undo_packing(cells: Cells, holes: Cells, packed: Cells) {
  claim every column in 0..8 {
    every from in 0..8 {
      every to in 0..8 {
        if has(cells & ~holes, to, column) and from == packed_row(holes, to, column) {
          has(Rises.of(cells & ~holes, holes).lift(packed), to, column) == has(packed, from, column)
        }
      }
    }
  } by bits
}

proof fn spreading_opens_holes(shape: Cells, packed: Cells, to: Int, column: Int) {
  require has(shape, to, column)
  claim has(spread(shape, packed), to, column)
    == has(packed, packed_row(inner_holes(shape), to, column), column)

  prove shape & ~inner_holes(shape) == shape by bits

  rises_undo_packing(shape, inner_holes(shape), packed)
}

// A gem is packed to the row that a cell is spread from, exactly if they have the same rank.
proof fn passes_meet(shape: Cells, cleared: Cells) {
  spec kept = shape & ~cleared
  spec gaps = (shape & cleared) | inner_holes(shape)
  claim kept & ~gaps == kept by bits
  claim every column in 0..8 {
    every from in 0..8 {
      every to in 0..8 {
        if has(kept, from, column) and has(shape, to, column) {
          not has(gaps, from, column)
            and has_same_rank(kept, from, shape, to, column)
              == (packed_row(gaps, from, column) == packed_row(inner_holes(shape), to, column))
        }
      }
    }
  } by bits
}

proof fn bit_lands(shape: Cells, cleared: Cells, bits: Cells, column: Int, from: Int, to: Int) {
  require has_same_rank(shape & ~cleared, from, shape, to, column)
  claim has(landed(shape, cleared, bits), to, column) == has(bits, from, column)

  gaps = (shape & cleared) | inner_holes(shape)
  packed = Fall.of(gaps).pack(bits)
  middle = packed_row(gaps, from, column)
  prove not has(gaps, from, column) and middle == packed_row(inner_holes(shape), to, column) by {
    passes_meet(shape, cleared)
  }

  prove has(packed, middle, column) == has(bits, from, column) by {
    packing_closes_gaps(gaps, bits)
  }

  spreading_opens_holes(shape, packed, to, column)
  cells.is_in_both(spread(shape, packed), shape, to, column)
}

proof fn gems_are_stacked(shape: Cells, cleared: Cells, to: Int, column: Int) {
  spec kept = shape & ~cleared
  claim has(landed(shape, cleared, kept), to, column)
    == (has(shape, to, column) and count_below(shape, to, column) < count_below(kept, 8, column))

  gaps = (shape & cleared) | inner_holes(shape)
  packed = Fall.of(gaps).pack(kept)
  cells.is_in_both(spread(shape, packed), shape, to, column)
  if has(shape, to, column) {
    spreading_opens_holes(shape, packed, to, column)
    middle = packed_row(inner_holes(shape), to, column)
    prove if has(packed, middle, column) {
      any from in 0..8 { has_same_rank(kept, from, shape, to, column) }
    } by {
      passes_meet(shape, cleared)
      packing_adds_nothing(gaps, kept)
    }

    prove every from in 0..8 {
      if has_same_rank(kept, from, shape, to, column) { has(packed, middle, column) }
    } by {
      bit_lands(shape, cleared, kept, column, from, to)
    }

    cells.ranks_have_no_gaps(kept, shape)
  }
}

proof fn column_is_stacked(shape: Cells, cleared: Cells, column: Int) {
  spec stack = landed(shape, cleared, shape & ~cleared)
  spec count = count_below(shape & ~cleared, 8, column)
  claim fills_from_the_bottom(stack, shape, count, column)

  prove every row in 0..8 {
    has(stack, row, column) == (has(shape, row, column) and count_below(shape, row, column) < count)
  } by {
    gems_are_stacked(shape, cleared, row, column)
  }
}

// Returns a board after both passes.
pub spec fn landed_layout(shape: Cells, cleared: Cells, before: Layout) -> Layout {
  opaque

  gems = landed(shape, cleared, before.gems & ~cleared)
  Layout {
    gems,
    ones: landed(shape, cleared, before.ones) & gems,
    twos: landed(shape, cleared, before.twos) & gems,
    fours: landed(shape, cleared, before.fours) & gems,
  }
}

pub proof fn gems_fall(before: Layout, cleared: Cells) {
  claim before.falls_to(landed_layout(before.gems, cleared, before), cleared)

  shape = before.gems
  after = landed_layout(shape, cleared, before)
  prove every column in 0..8 {
    fills_from_the_bottom(after.gems, shape, count_below(shape & ~cleared, 8, column), column)
  } by {
    column_is_stacked(shape, cleared, column)
  }

  prove every column in 0..8 {
    every from in 0..8 {
      every to in 0..8 {
        if has_same_rank(shape & ~cleared, from, after.gems, to, column) {
          after.color_at(to, column) == before.color_at(from, column)
        }
      }
    }
  } by {
    gem_lands(before, cleared, column, from, to)
  }
}

proof fn gem_lands(before: Layout, cleared: Cells, column: Int, from: Int, to: Int) {
  spec shape = before.gems
  spec after = landed_layout(shape, cleared, before)

  require has_same_rank(shape & ~cleared, from, after.gems, to, column)

  claim after.color_at(to, column) == before.color_at(from, column)

  unfold landed_layout(shape, cleared, before)
  column_is_stacked(shape, cleared, column)
  prove has_same_rank(shape & ~cleared, from, shape, to, column) by {
    cells.stacks_keep_ranks(shape & ~cleared, after.gems, shape)
  }

  cells.is_in_both(shape, ~cleared, from, column)
  prove every digit: Cells {
    has(landed(shape, cleared, digit) & after.gems, to, column) == has(digit, from, column)
  } by {
    bit_lands(shape, cleared, digit, column, from, to)
    cells.is_in_both(landed(shape, cleared, digit), after.gems, to, column)
  }
}

pub proof fn nothing_moves(shape: Cells, bits: Cells) {
  claim landed(shape, 0, bits) == bits & shape

  prove every row in 0..8 {
    every column in 0..8 {
      has(landed(shape, 0, bits), row, column) == has(bits & shape, row, column)
    }
  } by {
    bit_stays(shape, bits, row, column)
  }

  cells.same_cells_are_equal(landed(shape, 0, bits), bits & shape)
}

proof fn bit_stays(shape: Cells, bits: Cells, row: Int, column: Int) {
  claim has(landed(shape, 0, bits), row, column) == has(bits & shape, row, column)

  if has(shape, row, column) { bit_lands(shape, 0, bits, column, row, row) }
  cells.is_in_both(landed(shape, 0, bits), shape, row, column)
}

proof fn idle_rises_do_nothing(rises: [Rise], bits: Cells) {
  claim lifted(rises.filter(rise => rise.cells != 0), bits) == lifted(rises, bits)

  if rises.last() is some(last) {
    earlier = rises[..rises.size - 1]
    idle_rises_do_nothing(earlier, bits)
    prove if last.cells == 0 { last.lift(lifted(earlier, bits)) == lifted(earlier, bits) }
  }
}

proof fn three_rises(rises: [Rise], bits: Cells) {
  require rises.size == 3
  claim lifted(rises, bits) == rises[2].lift(rises[1].lift(rises[0].lift(bits)))

  unfold lifted(rises, bits) 4
}
