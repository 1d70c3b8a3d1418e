// Finds the members that each of several traces has to visit, in one pass for all of them.
part proofs/routes

import masks
import cpu/filters
import cpu/simd512
import ./ancestry {
  Ancestry, Slot, covers, generations_rise, has_grown, know_generations, know_slot,
  parents_are_older,
}

pub const most_routes = 16

pub data Ends { sources: [Slot], targets: [Slot] }

// The slots from `start` up to `end`, which are all in one generation.
type Span { start: Size, end: Size }

// Each member's mark has two bits for each route, one for the way up and one for the way down.
// Every marked member is in one of the spans, which in a wide and shallow pedigree leave out nearly
// all.
pub type Routes {
  pub readonly sources: List<List<Slot>>,
  marks: List<u32>,
  spans: List<Span>,
  pub readonly ancestry: ProofOnly<Ancestry>,
}
  claim are_marked(@ancestry, @marks, @spans)
  claim @sources.size <= most_routes
  claim every index, slots in @sources { have_bit(@marks, slots, 2 * index) }

pub spec fn Routes.reaches(self, index: Int, targets: [Slot]) -> Bool {
  have_bit(@marks, targets, 2 * index + 1)
}

pub simd fn Routes.new(ancestry: Ancestry, ends: [Ends]) -> Routes {
  require ends.size <= most_routes
  claim identical(result.ancestry, ancestry) and result.sources.size == ends.size
  claim every index, each in ends {
    result.sources[index] == each.sources and result.reaches(index, each.targets)
  }

  var marks = List<u32>.filled(ancestry.members.size + stride, 0)
  for index, Ends { sources, targets } in ends {
    invariant are_ends_marked(marks, ends, index)

    set_bit(edit marks, sources, 2 * index)
    set_bit(edit marks, targets, 2 * index + 1)
  }

  var spans = List<Span>()
  proof know_generations(ancestry)
  for generation in reverse 1..ancestry.generation_ends.size {
    invariant are_ends_marked(marks, ends, ends.size)

    (first, last) = (ancestry.generation_ends[generation - 1], ancestry.generation_ends[generation])
    proof generation_is_a_span(ancestry, generation)
    mark_generation(ancestry, edit marks, edit spans, Span { start: first, end: last })
  }

  spec marked = marks
  spec backward = spans
  spans.reverse()
  marks[0] = 0
  proof all_are_marked(ancestry, marked, backward, marks, spans)
  Routes {
    sources: ends.map(each => each.sources.list()),
    marks,
    spans,
    ancestry: proof_only(ancestry),
  }
}

inline fn set_bit(edit marks: [u32], slots: [Slot], bit: Size) {
  require bit < 32
  claim has_grown(old marks, marks, marks.size) and have_bit(marks, slots, bit)

  for slot in slots { marks[slot] |= u32(1) << bit }
}

// Hands the generation's marks on to its parents, and adds its spans, the last one first.
inline fn mark_generation(
  ancestry: Ancestry,
  edit marks: [u32],
  edit spans: List<Span>,
  generation: Span,
) {
  proved require generation.is_sound(ancestry)
    and are_marked_from(ancestry, marks, spans, generation.end)
  proved require every slot in generation.start..generation.end {
    ancestry.has_parents_before(slot, generation.start)
  }

  claim has_grown(old marks, marks, generation.start)
  claim are_marked_from(ancestry, marks, spans, generation.start)

  younger = spans.size
  var start = generation.start
  while start < generation.end {
    invariant every slot in generation.start..start { ancestry.has_marked_parents(marks, slot) }

    (block, end) = (marks[start..start + stride], min(start + stride, generation.end))
    if masks.bitmask_x16(at => block[at] != 0) != 0 {
      ancestry.mark_parents(edit marks, start, end, proof_only(generation.start))
      if spans.size > younger and spans[spans.size - 1].end == start {
        spans[spans.size - 1].end = end
      } else {
        spans.push(Span { start, end })
      }
    } else {
      prove every slot in start..end { block[slot - start] == 0 and marks[slot] == 0 }
    }

    start = end
  }

  spec forward = spans
  spans[younger..].reverse()
  proof generation_is_marked(ancestry, old marks, marks, old spans, forward, spans, generation)
}

// A route goes up through its sources' ancestors, and down through its targets'.
pub type Route {
  pub readonly sources: [Slot],
  pub readonly up: List<Slot>,

  // Within each span, the members that are also on the way up come first. That lets the
  // processor predict which kind is next.
  pub readonly down: List<Slot>,
  marks: [u32],
  up_bit: u32,
  pub readonly ancestry: ProofOnly<Ancestry>,
}
  claim is_walk(@ancestry, @up) and is_walk(@ancestry, @down) and is_rising(@up)
  claim every source in @sources { source >= @ancestry.members.size or visits(@up, source) }
  claim every slot in 0..@ancestry.members.size {
    ((@marks.get(slot) else 0) & @up_bit != 0) == (slot != 0 and visits(@up, slot))
  }

// No route needs to visit the unknown parent.
pub spec fn visits(slots: [Slot], slot: Int) -> Bool {
  slot == 0 or any each in slots { each == slot }
}

// It has each of its members' parents too, and has each member once, in order of generation.
pub spec fn is_walk(ancestry: Ancestry, slots: [Slot]) -> Bool {
  opaque

  is_in_order(ancestry, slots, ancestry.members.size)
    and every slot in slots { visits_parents(ancestry, slots, slot) }
}

pub spec fn visits_parents(ancestry: Ancestry, slots: [Slot], slot: Int) -> Bool {
  opaque

  visits(slots, ancestry.foremother(slot))
    and every step in ancestry.first(slot)..ancestry.end(slot) {
      visits(slots, ancestry.sire(step))
    }
}

pub spec fn is_in_order(ancestry: Ancestry, slots: [Slot], end: Int) -> Bool {
  every later, slot in slots {
    1 <= slot < end and every earlier in 0..later {
      slots[earlier] != slot and ancestry.generation(slots[earlier]) <= ancestry.generation(slot)
    }
  }
}

pub spec fn is_rising(slots: [Slot]) -> Bool {
  every later, slot in slots {
    every earlier in 0..later { slots[earlier] < slot }
  }
}

pub simd fn Routes.route(self, index: Size) -> Route {
  require index < @sources.size
  claim identical(result.ancestry, @ancestry) and result.sources == @sources[index]
  claim every targets: List<Slot> {
    if @reaches(index, targets) {
      every slot in targets { slot >= @ancestry.members.size or visits(result.down, slot) }
    }
  }

  simd512.enable()
  (up_mark, down_mark) = (u32(1) << (2 * index), u32(1) << (2 * index + 1))
  most = @spans.sum(span => span.end - span.start)
  var up = Selection.new(most), down = Selection.new(most)
  for at, span in @spans {
    // Each list has just the slots of the spans so far that have its mark.
    invariant selects(@ancestry, @marks, up_mark, up.picked(), spans_end(@spans, at))
      and selects(@ancestry, @marks, down_mark, down.picked(), spans_end(@spans, at))
    invariant up.count <= up.slots.size and down.count <= down.slots.size and is_rising(up.picked())

    spec earlier = up.picked()
    up.add(@marks, span, up_mark, up_mark)
    proof selects_once(self, at, up_mark, earlier, up.picked())

    spec before = down.picked()
    down.add(@marks, span, up_mark | down_mark, up_mark | down_mark)
    spec between = down.picked()
    down.add(@marks, span, up_mark | down_mark, down_mark)
    proof selects_twice(self, at, index, before, between, down.picked())
  }

  proof selection_is_a_walk(self, up_mark, up.picked())
  proof selection_is_a_walk(self, down_mark, down.picked())
  Route {
    sources: @sources[index],
    up: up.finish(),
    down: down.finish(),
    marks: @marks,
    up_bit: up_mark,
    ancestry: @ancestry,
  }
}

pub inline fn Route.goes_up_through(self, slot: Slot) -> Bool {
  claim if slot < @ancestry.members.size { result == (slot != 0 and visits(@up, slot)) }

  @marks[slot] & @up_bit != 0
}

// Slots are selected this many at a time, with no branch. So each list has that much room to spare.
const stride = 16

type Selection { slots: List<Slot>, count: Size = 0 }

fn Selection.new(most: Size) -> Selection { Selection { slots: List.filled(most + stride, 0) } }

// Adds each slot in the span whose mark has just the `wanted` ones of the `tested` bits.
inline fn Selection.add(edit self, marks: [u32], span: Span, tested: u32, wanted: u32) {
  require span.end + stride <= marks.size < 1 << 32
  proved require @count <= @slots.size and span.start <= span.end
  claim @count <= @slots.size
  claim has_selected((old self).picked(), @picked(), marks, span.start, span.end, tested, wanted)

  Span { start, end } = span
  var count: Int = @count, numbers = [u32(0); stride], first: Int = start
  while first < end {
    invariant 0 <= count <= @slots.size and start <= first
    invariant has_selected(
      (old self).picked(),
      @slots[..count],
      marks,
      start,
      min(first, end),
      tested,
      wanted,
    )

    block = marks[first..first + stride]
    bits = u64(masks.bitmask_x16(at => block[at] & tested == wanted))
    in_range = (u64(1) << min(end - first, stride)) - 1
    for at in 0..stride { numbers[at] = u32(first) + u32(at) }
    spec before = @slots[..count]
    count = filters.append_selected_u32(numbers, bits & in_range, edit @slots, count)
    prove every slot in first..first + stride {
      has_bit(bits & in_range, slot - first) == (slot < end and marks[slot] & tested == wanted)
    }

    prove has_selected(
      before,
      @slots[..count],
      marks,
      first,
      min(first + stride, end),
      tested,
      wanted,
    )
    first += stride
  }

  @count = count
}

fn Selection.finish(take self) -> List<Slot> {
  @slots.truncate(@count)
  take @slots
}
