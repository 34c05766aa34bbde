// Rows of vector lanes, and how to sort a row's lanes into two groups.

// A row is one AVX-512 vector, or two of AVX2's.
pub const lane_count = 8

pub type Lane = Int where 0 <= it < lane_count
pub type Row = [u64; lane_count]

pub const zeros: Row = [0; lane_count]

// Each lane's number, in some order.
pub type Order = [LaneNumber; lane_count]
pub type LaneNumber = u8 where it < lane_count

const orders = List.filled_by(256, chosen => order_of(u8(chosen)))

// Returns the lanes whose bits are set, and then the others. Each group keeps its order.
pub inline fn chosen_first(chosen: u8) -> Order { orders[Int(chosen)] }

fn order_of(chosen: u8) -> Order {
  var order: Order = [0; lane_count], placed = 0
  for wanted in [u8(1), 0] {
    for lane in 0..lane_count {
      if (chosen >> lane) & 1 == wanted {
        order[placed] = u8(lane)
        placed += 1
      }
    }
  }

  order
}

pub inline fn row_of(value: fn(Lane) -> u64) -> Row {
  var row = zeros
  for lane in 0..lane_count { row[lane] = value(lane) }
  row
}

// Returns a bit for each lane that passes the test.
pub inline fn lanes_where(test: fn(Lane) -> Bool) -> u8 {
  var found: u32 = 0
  for lane in 0..lane_count {
    found |= if test(lane) { u32(1) << lane } else { 0 }
  }

  u8.wrap(found)
}
