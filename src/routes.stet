// Finds the members that each of several traces has to visit, in one pass for all of them.
import masks
import ./ancestry { Ancestry, Slot }

pub const most_routes = 16

pub data Ends { sources: List<Slot>, targets: List<Slot> }

// A route goes up through its sources' ancestors, and down through its targets'.
pub type Route {
  pub readonly sources: List<Slot>,
  pub readonly up: List<Slot>,
  pub readonly down: List<Slot>,
  up_bits: List<u64>,
}

pub fn Route.new(ancestry: Ancestry, ends: Ends) -> Route { Routes.new(ancestry, [ends]).route(0) }

pub fn Route.goes_up_through(self, slot: Slot) -> Bool {
  (@up_bits[Int(slot) / 64] >> (Int(slot) % 64)) & 1 != 0
}

// Each member's mark has two bits for each route, one for the way up and one for the way down.
pub type Routes { ends: List<Ends>, marks: List<u32>, member_count: Size }

pub fn Routes.new(ancestry: Ancestry, take ends: List<Ends>) -> Routes {
  require ends.size <= most_routes

  var marks = List<u32>.filled(ancestry.members.size, 0)
  for index, Ends { sources, targets } in ends {
    for slot in sources { marks[slot] |= up_bit(index) }
    for slot in targets { marks[slot] |= down_bit(index) }
  }

  marks.truncate(1 + (marks.find_last_where(mark => mark != 0) else 0))
  ancestry.mark_ancestors(edit marks)
  marks[0] = 0
  marks.grow_to(marks.size.round_up(64), 0)
  Routes { ends, marks, member_count: ancestry.members.size }
}

pub fn Routes.route(self, index: Size) -> Route {
  var up_bits = marked(@marks, up_bit(index))
  (up, down) = (slots_in(up_bits), slots_in(marked(@marks, down_bit(index))))
  up_bits.grow_to(@member_count.ceil_div(64), 0)
  Route { sources: @ends[index].sources, up, down, up_bits }
}

fn up_bit(index: Size) -> u32 { u32(1) << (2 * index) }

fn down_bit(index: Size) -> u32 { u32(2) << (2 * index) }

simd fn marked(marks: [u32], bit: u32) -> List<u64> {
  List.filled_by(marks.size / 64, word => {
    block = marks[64 * word..64 * word + 64]
    masks.bitmask_x64(k => block[k] & bit != 0)
  })
}

simd fn slots_in(bits: [u64]) -> List<Slot> {
  var slots = List<Slot>.filled(bits.sum(word => word.count_ones()), 0), count = 0
  for index, word in bits {
    var remaining = word
    while remaining != 0 {
      slots[count] = u32(64 * index + remaining.trailing_zeros())
      count += 1
      remaining &= remaining - 1
    }
  }

  slots
}
