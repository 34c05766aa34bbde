// Rows of vector lanes, and how to sort a row's lanes into two groups.

// A row is one AVX-512 vector, or two of AVX2's.
pub const lane_count = 8

pub type Lane = Int where 0 <= it < lane_count
pub type Row = [u64; lane_count]

pub const zeros: Row = [0; lane_count]

// Each lane's number, in some order.
pub type Order = [LaneNumber; lane_count]
pub type LaneNumber = u8 where it < lane_count

const orders = List.filled_by(256, chosen => order_of(u8(chosen)))

// The build works this out, so that a proof can rely on the table.
const are_orders_right: Bool = are_all_right(orders)

// Returns the lanes whose bits are set, and then the others. Each group keeps its order.
pub inline fn chosen_first(chosen: u8) -> Order {
  claim puts_first(result, chosen)

  prove are_orders_right
  prove is_right(orders[Int(chosen)], chosen)
  orders[Int(chosen)]
}

fn order_of(chosen: u8) -> Order {
  var order: Order = [0; lane_count], placed = 0
  for wanted in [u8(1), 0] {
    for lane in 0..lane_count {
      if (chosen >> lane) & 1 == wanted {
        order[placed] = u8(lane)
        placed += 1
      }
    }
  }

  order
}

pub inline fn row_of(value: fn(Lane) -> u64) -> Row {
  var row = zeros
  for lane in 0..lane_count { row[lane] = value(lane) }
  row
}

// Returns a bit for each lane that passes the test.
pub inline fn lanes_where(test: fn(Lane) -> Bool) -> u8 {
  var found: u32 = 0
  for lane in 0..lane_count {
    found |= if test(lane) { u32(1) << lane } else { 0 }
  }

  u8.wrap(found)
}

pub spec fn has_lane(lanes: u8, lane: Int) -> Bool {
  opaque

  0 <= lane < lane_count and (lanes >> lane) & 1 == 1
}

// Says whether the order has each lane once, with the chosen ones first and rising. The lanes after
// the last chosen one stay where they are.
pub spec fn puts_first(order: Order, chosen: u8) -> Bool {
  opaque

  every i in 0..lane_count { puts_first_at(order, chosen, i) }
}

spec fn puts_first_at(order: Order, chosen: u8, i: Lane) -> Bool {
  has_lane(chosen, order[i]) == (i < chosen.count_ones())
    and (every earlier in 0..i { order[earlier] != order[i] })
    and (every earlier in 0..i { i >= chosen.count_ones() or order[earlier] < order[i] })
    and (any at in 0..lane_count { order[at] == i })
    and if chosen >> i == 0 { order[i] == i }
}

fn are_all_right(table: [Order]) -> Bool {
  require table.size == 256
  claim if result {
    every chosen in 0..256 { puts_first(table[chosen], u8(chosen)) }
  }

  every chosen in 0..256 { is_right(table[chosen], u8(chosen)) }
}

fn is_right(order: Order, chosen: u8) -> Bool {
  claim result == puts_first(order, chosen)

  every i in 0..lane_count { is_right_at(order, chosen, i) }
}

fn is_right_at(order: Order, chosen: u8, i: Lane) -> Bool {
  claim result == puts_first_at(order, chosen, i)

  is_chosen = i < chosen.count_ones()
  is_new = every earlier in 0..i { order[earlier] != order[i] }
  rises = every earlier in 0..i { order[earlier] < order[i] }
  is_listed = any at in 0..lane_count { order[at] == i }
  ((chosen >> order[i]) & 1 == 1) == is_chosen
    and is_new
    and (rises or not is_chosen)
    and is_listed
    and (chosen >> i != 0 or order[i] == i)
}

pub proof fn lanes_in_both(a: u8, b: u8) {
  claim every lane in 0..8 {
    has_lane(a & b, lane) == (has_lane(a, lane) and has_lane(b, lane))
  } by bits
}

pub proof fn unused_lanes_stay_last(order: Order, chosen: u8, used: Int) {
  require puts_first(order, chosen), used >= 0
  require every lane in 0..lane_count {
    if has_lane(chosen, lane) { lane < used }
  }

  claim chosen.count_ones() <= min(used, lane_count)
  claim every i in 0..lane_count { (order[i] < used) == (i < used) }

  prove every i in 0..8 {
    if every lane in 0..8 {
      if has_lane(chosen, lane) { lane < i }
    } {
      chosen >> i == 0 and chosen.count_ones() <= i
    }
  } by bits
}
