part of cells

// Returns the set without the cells before this bit, which becomes bit 0.
pub spec fn from(cells: Cells, bit: Int) -> Cells {
  opaque

  if 0 <= bit < 64 { cells >> bit } else { 0 }
}

proof fn shifts_add_up(cells: Cells, first: Int, second: Int) {
  require 0 <= first < 64, 0 <= second < 64
  claim from(cells, first) >> second == from(cells, first + second) by bits
}

pub proof fn first_cell_counts(cells: Cells, bit: Int) {
  require 0 <= bit < 64
  claim count(from(cells, bit)) == count(from(cells, bit + 1)) + (from(cells, bit) & 1) by {
    shifts_add_up(cells, bit, 1)
  }

  claim if from(cells, bit) != 0 {
    from(cells, bit).leading_zeros() == cells.leading_zeros() + bit
  } by bits
}

pub proof fn later_cells_are_fewer(cells: Cells, bit: Int, later: Int) {
  require 0 <= bit <= later <= 64
  decreases later
  claim count(from(cells, later)) <= count(from(cells, bit))

  if bit < later {
    later_cells_are_fewer(cells, bit, later - 1)
    first_cell_counts(cells, later - 1)
  }
}
