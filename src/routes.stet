// Finds the members that each of several traces has to visit, in one pass for all of them.
import masks
import cpu/filters
import cpu/simd512
import ./ancestry { Ancestry, Slot }

pub const most_routes = 16

pub data Ends { sources: [Slot], targets: [Slot] }

// The slots from `start` up to `end`, which are all in one generation.
type Span { start: Size, end: Size }

// Each member's mark has two bits for each route, one for the way up and one for the way down.
// Every marked member is in one of the spans, which in a wide and shallow pedigree leave out nearly
// all.
pub type Routes { sources: List<List<Slot>>, marks: List<u32>, spans: List<Span> }

pub simd fn Routes.new(ancestry: Ancestry, ends: [Ends]) -> Routes {
  require ends.size <= most_routes

  var marks = List<u32>.filled(ancestry.members.size + stride, 0)
  for index, Ends { sources, targets } in ends {
    for slot in sources { marks[slot] |= up_bit(index) }
    for slot in targets { marks[slot] |= down_bit(index) }
  }

  var spans = List<Span>()
  for generation in reverse 1..ancestry.generation_ends.size {
    (first, last) = (ancestry.generation_ends[generation - 1], ancestry.generation_ends[generation])
    younger = spans.size
    for start in first..last by stride {
      block = marks[start..start + stride]
      if masks.bitmask_x16(at => block[at] != 0) == 0 { continue }
      end = min(start + stride, last)
      ancestry.mark_parents(edit marks, start, end)
      if spans.size > younger and spans[spans.size - 1].end == start {
        spans[spans.size - 1].end = end
      } else {
        spans.push(Span { start, end })
      }
    }

    spans[younger..].reverse()
  }

  spans.reverse()
  marks[0] = 0
  Routes { sources: ends.map(each => each.sources.list()), marks, spans }
}

// A route goes up through its sources' ancestors, and down through its targets'.
pub type Route {
  pub readonly sources: [Slot],
  pub readonly up: List<Slot>,

  // Within each span, the members that are also on the way up come first. That lets the
  // processor predict which kind is next.
  pub readonly down: List<Slot>,
  marks: [u32],
  up_bit: u32,
}

pub simd fn Routes.route(self, index: Size) -> Route {
  simd512.enable()
  (up_mark, down_mark) = (up_bit(index), down_bit(index))
  most = @spans.sum(span => span.end - span.start)
  var up = Selection.new(most), down = Selection.new(most)
  for span in @spans {
    up.add(@marks, span, up_mark, up_mark)
    down.add(@marks, span, up_mark | down_mark, up_mark | down_mark)
    down.add(@marks, span, up_mark | down_mark, down_mark)
  }

  Route {
    sources: @sources[index],
    up: up.finish(),
    down: down.finish(),
    marks: @marks,
    up_bit: up_mark,
  }
}

pub inline fn Route.goes_up_through(self, slot: Slot) -> Bool { @marks[slot] & @up_bit != 0 }

fn up_bit(index: Size) -> u32 { u32(1) << (2 * index) }

fn down_bit(index: Size) -> u32 { u32(2) << (2 * index) }

// Slots are selected this many at a time, with no branch. So each list has that much room to spare.
const stride = 16

type Selection { slots: List<Slot>, count: Size = 0 }

fn Selection.new(most: Size) -> Selection { Selection { slots: List.filled(most + stride, 0) } }

// Adds each slot in the span whose mark has just the `wanted` ones of the `tested` bits.
inline fn Selection.add(edit self, marks: [u32], span: Span, tested: u32, wanted: u32) {
  require span.end + stride <= marks.size < 1 << 32

  Span { start, end } = span
  var count: Int = @count, numbers = [u32(0); stride]
  for first in start..end by stride {
    block = marks[first..first + stride]
    bits = u64(masks.bitmask_x16(at => block[at] & tested == wanted))
    in_range = (u64(1) << min(end - first, stride)) - 1
    for at in 0..stride { numbers[at] = u32(first) + u32(at) }
    count = filters.append_selected_u32(numbers, bits & in_range, edit @slots, count)
  }

  @count = count
}

fn Selection.finish(take self) -> List<Slot> {
  @slots.truncate(@count)
  take @slots
}
