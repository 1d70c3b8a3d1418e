// Why a route visits all the ancestors of its ends, with parents first.
part of routes

spec fn have_bit(marks: [u32], slots: [Slot], bit: Int) -> Bool {
  0 <= bit < 32
    and every slot in slots { slot == 0 or covers(marks.get(slot) else 0, u32(1) << bit) }
}

spec fn are_ends_marked(marks: [u32], ends: [Ends], count: Int) -> Bool {
  every index in 0..min(count, ends.size) {
    have_bit(marks, ends[index].sources, 2 * index)
      and have_bit(marks, ends[index].targets, 2 * index + 1)
  }
}

spec fn Span.has(self, slot: Int) -> Bool { @start <= slot < @end }

spec fn Span.is_sound(self, ancestry: Ancestry) -> Bool {
  1 <= @start <= @end <= ancestry.members.size
    and every slot in @start..@end { ancestry.generation(slot) == ancestry.generation(@start) }
}

spec fn is_spanned(marks: [u32], spans: [Span], slot: Int) -> Bool {
  (marks.get(slot) else 0) == 0 or any span in spans { span.has(slot) }
}

// The slots from `first` on are done, and their spans are listed with the last one first.
spec fn are_marked_from(ancestry: Ancestry, marks: [u32], spans: [Span], first: Int) -> Bool {
  opaque

  (every slot in first..ancestry.members.size {
    ancestry.has_marked_parents(marks, slot) and is_spanned(marks, spans, slot)
  })
    and every later, span in spans {
      span.is_sound(ancestry)
        and first <= span.start
        and every earlier in 0..later { span.end <= spans[earlier].start }
    }
}

spec fn are_marked(ancestry: Ancestry, marks: [u32], spans: [Span]) -> Bool {
  opaque

  marks.first() == 0
    and (every slot in 1..ancestry.members.size {
      ancestry.has_marked_parents(marks, slot) and is_spanned(marks, spans, slot)
    })
    and every later, span in spans {
      span.is_sound(ancestry) and every earlier in 0..later { spans[earlier].end <= span.start }
    }
}

// The new spans are in order, and take in the marked slots from `start` up to `end`.
spec fn has_added_spans(marks: [u32], before: [Span], after: [Span], start: Int, end: Int) -> Bool {
  before.size <= after.size
    and (every at, span in before { after[at] == span })
    and (every slot in start..end { is_spanned(marks, after, slot) })
    and every later in before.size..after.size {
      start <= after[later].start < after[later].end <= end
        and every earlier in before.size..later { after[earlier].end <= after[later].start }
    }
}

proof fn generation_is_a_span(ancestry: Ancestry, generation: Int) {
  spec start = ancestry.generation_ends[generation - 1]
  spec end = ancestry.generation_ends[generation]

  require 1 <= generation < ancestry.generation_ends.size

  claim Span { start, end }.is_sound(ancestry)
  claim every slot in start..end { ancestry.has_parents_before(slot, start) }

  prove every slot in start..end { ancestry.has_parents_before(slot, start) } by {
    parents_are_older(ancestry, slot)
  }
}

proof fn all_are_marked(
  ancestry: Ancestry,
  marked: [u32],
  backward: [Span],
  marks: [u32],
  spans: [Span],
) {
  require ancestry.generation_ends.size > 0,
    are_marked_from(ancestry, marked, backward, ancestry.generation_ends[0])
  require marked.size > 0, marks == marked.with_item_at(0, 0), spans == backward.reversed()
  claim are_marked(ancestry, marks, spans)

  prove ancestry.generation_ends[0] == 1 by { know_slot(ancestry, 1) }

  prove every at, span in backward { spans[spans.size - 1 - at] == span }
}

proof fn generation_is_marked(
  ancestry: Ancestry,
  before: [u32],
  marks: [u32],
  younger: [Span],
  forward: [Span],
  spans: [Span],
  generation: Span,
) {
  require generation.is_sound(ancestry), are_marked_from(ancestry, before, younger, generation.end)
  require has_grown(before, marks, generation.start)
  require every slot in generation.start..generation.end {
    ancestry.has_marked_parents(marks, slot)
  }

  require has_added_spans(before, younger, forward, generation.start, generation.end)
  require spans.size == forward.size,
    every at, span in spans {
      span == forward[if at < younger.size { at } else { spans.size - 1 - (at - younger.size) }]
    }

  claim are_marked_from(ancestry, marks, spans, generation.start)

  unfold are_marked_from(ancestry, before, younger, generation.end)
  prove every at, span in forward {
    span == spans[if at < younger.size { at } else { spans.size - 1 - (at - younger.size) }]
  }

  prove every slot in generation.start..ancestry.members.size { is_spanned(marks, spans, slot) }
}

spec fn Selection.picked(self) -> [Slot] { @slots[..min(@count, @slots.size)] }

// The slots from `start` up to `end` whose marks match have been added, in order.
spec fn has_selected(
  before: [Slot],
  after: [Slot],
  marks: [u32],
  start: Int,
  end: Int,
  tested: u32,
  wanted: u32,
) -> Bool {
  before.size <= after.size
    and (every at, slot in before { after[at] == slot })
    and (every later in before.size..after.size {
      start <= after[later] < end
        and (marks.get(after[later]) else 0) & tested == wanted
        and every earlier in before.size..later { after[earlier] < after[later] }
    })
    and every slot in start..end {
      if (marks.get(slot) else 0) & tested == wanted { visits(after, slot) }
    }
}

spec fn spans_end(spans: [Span], count: Int) -> Int {
  if spans.get(count - 1) is some(span) { span.end } else { 1 }
}

// These are just the slots before `end` that have the bit.
spec fn selects(ancestry: Ancestry, marks: [u32], bit: u32, slots: [Slot], end: Int) -> Bool {
  opaque

  is_in_order(ancestry, slots, end)
    and (every slot in slots { covers(marks.get(slot) else 0, bit) })
    and every slot in 1..end {
      if covers(marks.get(slot) else 0, bit) { visits(slots, slot) }
    }
}

proof fn know_span(routes: Routes, at: Int) {
  spec span = routes.spans[at]

  require 0 <= at < routes.spans.size

  claim span.is_sound(routes.ancestry) and spans_end(routes.spans, at) <= span.start
  claim every slot in spans_end(routes.spans, at)..span.start {
    (routes.marks.get(slot) else 0) == 0
  }

  claim every slot in 0..span.start {
    span.start == span.end
      or routes.ancestry.generation(slot) <= routes.ancestry.generation(span.start)
  } by {
    generations_rise(routes.ancestry, slot, span.start)
  }
}

proof fn selects_once(routes: Routes, at: Int, bit: u32, before: [Slot], after: [Slot]) {
  spec span = routes.spans[at]

  require 0 <= at < routes.spans.size, bit != 0, is_rising(before)
  require selects(routes.ancestry, routes.marks, bit, before, spans_end(routes.spans, at))
  require has_selected(before, after, routes.marks, span.start, span.end, bit, bit)

  claim selects(routes.ancestry, routes.marks, bit, after, span.end) and is_rising(after)

  know_span(routes, at)
}

proof fn is_either_kind(mark: u32, index: Int) {
  spec down = u32(1) << (2 * index + 1)
  spec both = (u32(1) << (2 * index)) | down

  require 0 <= index < most_routes

  claim covers(mark, down) == (mark & both == both or mark & both == down)
    and both != down
    and down != 0
}

proof fn selects_twice(
  routes: Routes,
  at: Int,
  index: Int,
  before: [Slot],
  between: [Slot],
  after: [Slot],
) {
  spec span = routes.spans[at]
  spec down = u32(1) << (2 * index + 1)
  spec both = (u32(1) << (2 * index)) | down

  require 0 <= at < routes.spans.size, 0 <= index < most_routes
  require selects(routes.ancestry, routes.marks, down, before, spans_end(routes.spans, at))
  require has_selected(before, between, routes.marks, span.start, span.end, both, both)
  require has_selected(between, after, routes.marks, span.start, span.end, both, down)

  claim selects(routes.ancestry, routes.marks, down, after, span.end)

  know_span(routes, at)
  is_either_kind(0, index)
  prove every mark in routes.marks {
    covers(mark, down) == (mark & both == both or mark & both == down)
  }
}

proof fn selection_is_a_walk(routes: Routes, bit: u32, slots: [Slot]) {
  spec end = spans_end(routes.spans, routes.spans.size)

  require bit != 0, selects(routes.ancestry, routes.marks, bit, slots, end)

  claim is_walk(routes.ancestry, slots)
  claim every slot in 0..routes.ancestry.members.size {
    covers(routes.marks.get(slot) else 0, bit) == (slot != 0 and visits(slots, slot))
  }

  unfold selects(routes.ancestry, routes.marks, bit, slots, end)
  prove every slot in 0..routes.ancestry.members.size {
    covers(routes.marks.get(slot) else 0, bit) == (slot != 0 and visits(slots, slot))
  }

  prove every slot in slots { visits_parents(routes.ancestry, slots, slot) } by {
    parents_are_older(routes.ancestry, slot)
    prove routes.ancestry.has_marked_parents(routes.marks, slot)
    unfold visits_parents(routes.ancestry, slots, slot)
  }
}
