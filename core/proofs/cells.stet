part of cells

// Returns the set without the cells before this bit, which becomes bit 0.
pub spec fn from(cells: Cells, bit: Int) -> Cells {
  opaque

  if 0 <= bit < 64 { cells >> bit } else { 0 }
}

proof fn shifts_add_up(cells: Cells, first: Int, second: Int) {
  require 0 <= first < 64, 0 <= second < 64
  claim from(cells, first) >> second == from(cells, first + second) by bits
}

pub proof fn first_cell_counts(cells: Cells, bit: Int) {
  require 0 <= bit < 64
  claim count(from(cells, bit)) == count(from(cells, bit + 1)) + (from(cells, bit) & 1) by {
    shifts_add_up(cells, bit, 1)
  }

  claim if from(cells, bit) != 0 {
    from(cells, bit).leading_zeros() == cells.leading_zeros() + bit
  } by bits
}

pub proof fn later_cells_are_fewer(cells: Cells, bit: Int, later: Int) {
  require 0 <= bit <= later <= 64
  decreases later
  claim count(from(cells, later)) <= count(from(cells, bit))

  if bit < later {
    later_cells_are_fewer(cells, bit, later - 1)
    first_cell_counts(cells, later - 1)
  }
}

pub proof fn is_in_both(a: Cells, b: Cells, row: Int, column: Int) {
  claim has(a & b, row, column) == (has(a, row, column) and has(b, row, column))
}

pub proof fn same_cells_are_equal(a: Cells, b: Cells) {
  claim if every row in 0..8 {
    every column in 0..8 { has(a, row, column) == has(b, row, column) }
  } {
    a == b
  } by bits
}

// Each cell of a stack has the same rank in its shape, and one of the kept cells has that rank too.
pub proof fn stacks_keep_ranks(kept: Cells, stack: Cells, shape: Cells) {
  claim every column in 0..8 {
    every row in 0..8 {
      if fills_from_the_bottom(stack, shape, count_below(kept, 8, column), column)
          and has(stack, row, column) {
        has_same_rank(stack, row, shape, row, column)
          and any from in 0..8 { has_same_rank(kept, from, stack, row, column) }
      }
    }
  } by bits
}

pub proof fn ranks_have_no_gaps(kept: Cells, shape: Cells) {
  claim every column in 0..8 {
    every row in 0..8 {
      (any from in 0..8 { has_same_rank(kept, from, shape, row, column) })
        == (has(shape, row, column)
          and count_below(shape, row, column) < count_below(kept, 8, column))
    }
  } by bits
}

pub proof fn the_first_is_one_cell(cells: Cells) {
  require cells != 0

  spec bit = cells.trailing_zeros()
  claim 0 <= bit < 64 and first(cells) == u64(1) <<% bit by bits
  claim has(cells, bit / 8, bit % 8) by bits
  claim every row in 0..8 {
    every column in 0..8 { has(first(cells), row, column) == (8 * row + column == bit) }
  } by bits
}
