// Finds the members that each of several traces has to visit, in one pass for all of them.
import masks
import cpu/filters
import cpu/simd512
import ./ancestry { Ancestry, Slot }

pub const most_routes = 16

pub data Ends { sources: [Slot], targets: [Slot] }

// Each member's mark has two bits for each route, one for the way up and one for the way down. No
// member from `size` on is marked.
pub type Routes { ancestry: read Ancestry, sources: List<List<Slot>>, marks: List<u32>, size: Size }

pub fn Routes.new(ancestry: Ancestry, ends: [Ends]) -> Routes {
  require ends.size <= most_routes
  from ancestry

  var marks = List<u32>.filled(ancestry.members.size + stride, 0)
  for index, Ends { sources, targets } in ends {
    for slot in sources { marks[slot] |= up_bit(index) }
    for slot in targets { marks[slot] |= down_bit(index) }
  }

  size = 1 + (marks.find_last_where(mark => mark != 0) else 0)
  ancestry.mark_ancestors(edit marks[..size])
  marks[0] = 0
  Routes { ancestry, sources: ends.map(each => each.sources.list()), marks, size }
}

// A route goes up through its sources' ancestors, and down through its targets'.
pub type Route {
  pub readonly sources: [Slot],
  pub readonly up: List<Slot>,

  // Within each generation, the members that are also on the way up come first. That lets the
  // processor predict which kind is next.
  pub readonly down: List<Slot>,
  marks: [u32],
  up_bit: u32,
}

pub fn Routes.route(self, index: Size) -> Route {
  (up_mark, down_mark) = (up_bit(index), down_bit(index))
  var up = Selection.new(@size), down = Selection.new(@size), start = 0
  up.add(@marks, 0, @size, up_mark, up_mark)
  for generation_end in @ancestry.generation_ends {
    end = min(generation_end, @size)
    down.add(@marks, start, end, up_mark | down_mark, up_mark | down_mark)
    down.add(@marks, start, end, up_mark | down_mark, down_mark)
    if end == @size { break }
    start = end
  }

  Route {
    sources: @sources[index],
    up: up.finish(),
    down: down.finish(),
    marks: @marks,
    up_bit: up_mark,
  }
}

pub inline fn Route.goes_up_through(self, slot: Slot) -> Bool { @marks[slot] & @up_bit != 0 }

fn up_bit(index: Size) -> u32 { u32(1) << (2 * index) }

fn down_bit(index: Size) -> u32 { u32(2) << (2 * index) }

// Slots are selected this many at a time, with no branch. So each list has that much room to spare.
const stride = 16

type Selection { slots: List<Slot>, count: Size = 0 }

fn Selection.new(most: Size) -> Selection { Selection { slots: List.filled(most + stride, 0) } }

// Adds each slot from `start` up to `end` whose mark has just the `wanted` ones of the `tested`
// bits.
simd fn Selection.add(edit self, marks: [u32], start: Size, end: Size, tested: u32, wanted: u32) {
  require end + stride <= marks.size < 1 << 32

  simd512.enable()
  var count: Int = @count, numbers = [u32(0); stride]
  for first in start..end by stride {
    block = marks[first..first + stride]
    bits = u64(masks.bitmask_x16(at => block[at] & tested == wanted))
    in_range = (u64(1) << min(end - first, stride)) - 1
    for at in 0..stride { numbers[at] = u32(first) + u32(at) }
    count = filters.append_selected_u32(numbers, bits & in_range, edit @slots, count)
  }

  @count = count
}

fn Selection.finish(take self) -> List<Slot> {
  @slots.truncate(@count)
  take @slots
}
