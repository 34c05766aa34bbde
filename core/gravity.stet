// Drops the gems of all eight columns at once, in a fixed number of shifts and masks.
//
// Gems fall through holes, so a higher gem may have less far to go than a lower one. That takes two
// passes. The first packs each column down as if its holes were gaps, and the second spreads it
// back up over the cells that the shape has. These are the "compress" and "expand" of Hacker's
// Delight, with rows in place of bits.
part proofs/gravity

import ./cells { Cells, count_below, fills_from_the_bottom, has, has_same_rank, select }
import ./layout { Layout }

// How to close some gaps. Each cell falls by the number of gaps below it, a binary digit at a time.
// `by_1` has the cells that take what's one row above them, `by_2` those that then take what's two
// rows above, and `by_4` the same for four.
pub type Fall { by_1: Cells, by_2: Cells, by_4: Cells }

pub inline fn Fall.of(gaps: Cells) -> Fall {
  // The gaps are thinned to every second and every fourth one, so the parity of those below a cell
  // is a digit of its distance. A cell that takes from two rows up also counts the gap one row up,
  // and one that takes from four rows up counts three rows more.
  by_1 = over_9_rows(gaps ^ (gaps <<% 8) ^ (gaps <<% 16))
  seconds = gaps & ~by_1
  by_2 = over_9_rows((seconds >> 8) ^ seconds ^ (seconds <<% 8))

  // Parity isn't needed for the last digit, since a column of eight gaps has nothing left to fall.
  fourths = (seconds >> 8) & ~by_2
  near = fourths | (fourths >> 8) | (fourths >> 16)
  Fall { by_1, by_2, by_4: near | (near <<% 24) | (near <<% 48) }
}

// Takes the parity of three rows, and returns that of those and the six below. Doubling would take
// as many steps, but its shift by 32 makes the compiler split each word in two, which is slower.
inline fn over_9_rows(of_3: Cells) -> Cells { of_3 ^ (of_3 <<% 24) ^ (of_3 <<% 48) }

// Moves each cell's bit to where it lands. The cells that are left empty at the top get 0, as long
// as the gaps had 0.
pub inline fn Fall.pack(self, bits: Cells) -> Cells {
  after_1 = select(@by_1, bits >> 8, bits)
  after_2 = select(@by_2, after_1 >> 16, after_1)
  select(@by_4, after_2 >> 32, after_2)
}

// The holes that a gem can fall through, and the shifts that undo packing them. Most shapes need
// one shift or none.
pub type Holes { pub readonly cells: Cells, pub readonly rises: List<Rise> }

// These cells take what's this many bits below them.
pub type Rise { cells: Cells, distance: Int where 0 <= it < 64 }

pub fn Holes.of(shape: Cells) -> Holes {
  claim result.are_those_of(shape)

  inner = inner_holes(shape)
  Rises { by_4, by_2, by_1 } = Rises.of(shape, inner)
  in_order = [by_4, by_2, by_1]
  rises = in_order.filter(rise => rise.cells != 0)
  prove every bits: Cells { lifted(rises, bits) == spread(shape, bits) } by {
    idle_rises_do_nothing(in_order, bits)
    three_rises(in_order, bits)
  }

  Holes { cells: inner, rises }
}

// A hole at the top or the bottom of its column is in no gem's way.
inline fn inner_holes(shape: Cells) -> Cells {
  var above_a_cell: Cells = 0, below_a_cell: Cells = 0
  for rows in 1..8 {
    above_a_cell |= shape <<% (8 * rows)
    below_a_cell |= shape >> (8 * rows)
  }

  ~shape & above_a_cell & below_a_cell
}

type Rises { by_4: Rise, by_2: Rise, by_1: Rise }

inline fn Rises.of(shape: Cells, holes: Cells) -> Rises {
  fall = Fall.of(holes)
  after_1 = select(fall.by_1, shape >> 8, shape)
  after_2 = select(fall.by_2, after_1 >> 16, after_1)
  Rises {
    by_4: Rise { cells: after_2 & (fall.by_4 <<% 32), distance: 32 },
    by_2: Rise { cells: after_1 & (fall.by_2 <<% 16), distance: 16 },
    by_1: Rise { cells: shape & (fall.by_1 <<% 8), distance: 8 },
  }
}

// Moves packed bits up toward the shape's cells. What it leaves in the holes means nothing.
pub inline fn Rise.lift(self, bits: Cells) -> Cells { select(@cells, bits <<% @distance, bits) }

// Returns the bits after each of these rises in turn.
pub spec fn lifted(rises: [Rise], bits: Cells) -> Cells {
  last = rises.last() else return bits
  last.lift(lifted(rises[..rises.size - 1], bits))
}

// The rises that were left out would have moved nothing.
pub spec fn Holes.are_those_of(self, shape: Cells) -> Bool {
  opaque

  @cells == inner_holes(shape) and every bits: Cells { lifted(@rises, bits) == spread(shape, bits) }
}
