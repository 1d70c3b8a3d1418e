// Why the pass up finds the method's shares. It goes through the steps from the last to the first,
// and each member's row holds what the steps so far have handed to it.
part of tracing

spec fn Task.is_given(self, members: [Member], sires: [Slot], rounding: Rounding) -> Bool {
  members == @ancestry.members and sires == @ancestry.sires and rounding == @rounding
}

spec fn Task.can_go_up(self, up: [Slot]) -> Bool {
  @has_known_sources()
    and is_walk(@ancestry, up)
    and is_rising(up)
    and every source in @sources { visits(up, source) }
}

spec fn Task.share(self, lane: Int, animal: Int) -> Int {
  method.share(@ancestry.pedigree, @source(lane), animal, @rounding)
}

spec fn Task.has_shares(self, row: Row, animal: Int) -> Bool {
  every lane in 0..lanes { row[lane] == @share(lane, animal) }
}

// What a step hands to each of its parents.
spec fn Task.gift(self, lane: Int, step: Int) -> Int {
  method.half(@share(lane, @ancestry.animal(step)), @rounding)
}

// This is `method.handed`, but only counts the lambs whose steps are `step` or later.
spec fn Task.handed(self, lane: Int, parent: Int, step: Int, end: Int) -> Int {
  opaque

  decreases end

  if end <= 0 { return 0 }
  lamb = end - 1
  gift = if @ancestry.step_of(lamb) >= step {
    method.half(@share(lane, lamb), @rounding)
  } else {
    0
  }

  @handed(lane, parent, step, lamb) + per_role(@ancestry.pedigree, lamb, parent, gift)
}

spec fn Task.received(self, lane: Int, animal: Int, step: Int) -> Int {
  opaque

  own = if animal == @source(lane) { one } else { 0 }
  own + @handed(lane, animal, step, @ancestry.pedigree.parents.size)
}

spec fn amount(rows: [Row], is_started: [Bool], slot: Int, lane: Int) -> Int {
  if is_started.get(slot) == true and slot < rows.size and 0 <= lane < lanes {
    rows[slot][lane]
  } else {
    0
  }
}

spec fn Task.fits(self, rows: [Row], is_started: [Bool]) -> Bool {
  is_started.size == @ancestry.members.size
    and rows.size == is_started.size + 1
    and is_zeros(rows[is_started.size])
}

// The members before `end` have what the steps from `step` on hand them.
spec fn Task.has_received(self, rows: [Row], is_started: [Bool], end: Int, step: Int) -> Bool {
  @fits(rows, is_started) and every slot in 1..end {
    every lane in 0..lanes {
      amount(rows, is_started, slot, lane) == @received(lane, @ancestry.member(slot), step)
    }
  }
}

// The member has all of its shares, and can hand them on.
spec fn Task.is_due(self, rows: [Row], is_started: [Bool], slot: Int) -> Bool {
  every lane in 0..lanes {
    amount(rows, is_started, slot, lane) == @share(lane, @ancestry.member(slot))
  }
}

// `has_received` also holds within a member's line, except that its foremother gets her shares
// last.
spec fn Task.is_handing_up(
  self,
  rows: [Row],
  is_started: [Bool],
  heir: Int,
  step: Int,
  shares: Row,
) -> Bool {
  @fits(rows, is_started)
    and (every lane in 0..lanes {
      shares[lane]
        == if step == @ancestry.end(heir) {
          @share(lane, @ancestry.member(heir))
        } else {
          @gift(lane, step)
        }
    })
    and every slot in 1..heir {
      is_owed = step == @ancestry.first(heir) and slot == @ancestry.foremother(heir)
      every lane in 0..lanes {
        amount(rows, is_started, slot, lane) + (if is_owed { shares[lane] } else { 0 })
          == @received(lane, @ancestry.member(slot), step)
      }
    }
}

spec fn Task.has_only_started_parents(
  self,
  heir: Int,
  before: [Row],
  was_started: [Bool],
  rows: [Row],
  is_started: [Bool],
) -> Bool {
  rows.size == before.size
    and is_started.size == was_started.size
    and (every slot, row in rows { slot <= heir or row == before[slot] })
    and every slot in 1..is_started.size {
      is_parent = slot == @ancestry.foremother(heir)
        or any step in @ancestry.first(heir)..@ancestry.end(heir) { slot == @ancestry.sire(step) }
      if is_started[slot] { slot != heir and (was_started[slot] or is_parent) }
    }
}

// The members of `up[at..]` are done.
spec fn Task.is_up_to(self, up: [Slot], at: Int, rows: [Row], is_started: [Bool]) -> Bool {
  opaque

  end = if 0 <= at < up.size { Int(up[at]) } else { @ancestry.members.size }
  0 <= at <= up.size
    and @has_received(rows, is_started, end, @ancestry.end(end - 1))
    and (every later in at..up.size {
      up[later] < rows.size and @has_shares(rows[up[later]], @ancestry.member(up[later]))
    })
    and every slot in 1..is_started.size {
      if is_started[slot] { slot < end and visits(up, slot) }
    }
}

// No two members are the same animal.
proof fn know_member(layout: Ancestry, slot: Int) {
  require 0 <= slot < layout.members.size
  claim layout.step_of(layout.member(slot)) == layout.end(slot) - 1
    and layout.heir(layout.end(slot) - 1) == slot
  claim layout.pedigree.has(layout.member(slot)) == (slot != 0) and layout.member(0) == 0
}

proof fn steps_rise(layout: Ancestry, earlier: Int, later: Int) {
  decreases later
  claim if 0 <= earlier < later < layout.members.size { layout.end(earlier) <= layout.first(later) }

  if later > 0 { steps_rise(layout, earlier, later - 1) }
}

// A lamb's step is after its parent's, and is the very next unless the parent is a member.
proof fn lamb_comes_later(layout: Ancestry, lamb: Int, step: Int) {
  spec parent = layout.animal(step)

  require 1 <= step < layout.step_count(), 0 <= lamb < layout.pedigree.parents.size

  claim if layout.step_of(lamb) != 0
      and (layout.pedigree.sire(lamb) == parent or layout.pedigree.dam(lamb) == parent) {
    layout.step_of(lamb) > step
      and (layout.step_of(lamb) == step + 1 or step + 1 == layout.end(layout.heir(step)))
  }

  own = layout.step_of(lamb)
  if own == 0 { return }
  heir = layout.heir(own)
  know_step(layout, own)
  know_member(layout, layout.sire(own))
  know_member(layout, layout.foremother(heir))
  steps_rise(layout, layout.sire(own), heir)
  steps_rise(layout, layout.foremother(heir), heir)
}

// All the ancestors of a step on a walk are steps on that walk.
proof fn walk_has_ancestors(layout: Ancestry, walk: [Slot], step: Int, ancestor: Int) {
  require 0 <= step < layout.step_count()
  decreases layout.pedigree.generation(layout.animal(step))
  claim if descends(layout.pedigree, layout.animal(step), ancestor) {
    layout.step_of(ancestor) >= 1
      and if is_walk(layout, walk) and visits(walk, layout.heir(step)) {
        visits(walk, layout.heir(layout.step_of(ancestor)))
      }
  }

  know_step(layout, step)
  if step == 0 { return }
  heir = layout.heir(step)
  know_slot(layout, heir)
  know_slot(layout, layout.sire(step))
  know_slot(layout, layout.foremother(heir))

  walk_has_ancestors(layout, walk, layout.end(layout.sire(step)) - 1, ancestor)
  dam_step = if step == layout.first(heir) {
    layout.end(layout.foremother(heir)) - 1
  } else {
    step - 1
  }

  walk_has_ancestors(layout, walk, dam_step, ancestor)
}

proof fn only_the_way_up_shares(task: Task, up: [Slot], lane: Int, animal: Int) {
  spec step = task.ancestry.step_of(animal)

  require task.has_known_sources()

  claim if task.share(lane, animal) != 0 {
    step >= 1 and if task.can_go_up(up) { visits(up, task.ancestry.heir(step)) }
  }

  slot = task.sources.get(lane) else 0
  method.only_ancestors_share(task.ancestry.pedigree, task.source(lane), animal, task.rounding)
  walk_has_ancestors(task.ancestry, up, task.ancestry.end(slot) - 1, animal)
}

proof fn nothing_is_handed_at_first(task: Task, lane: Int, parent: Int, end: Int) {
  require end <= task.ancestry.pedigree.parents.size
  decreases end
  claim task.handed(lane, parent, task.ancestry.step_count(), end) == 0

  if end > 0 { nothing_is_handed_at_first(task, lane, parent, end - 1) }
}

proof fn step_adds_its_gift(task: Task, lane: Int, parent: Int, step: Int, end: Int) {
  spec lamb = task.ancestry.animal(step)

  require 1 <= step < task.ancestry.step_count(), end <= task.ancestry.pedigree.parents.size
  decreases end

  claim task.handed(lane, parent, step, end) - task.handed(lane, parent, step + 1, end)
    == if lamb < end {
      per_role(task.ancestry.pedigree, lamb, parent, task.gift(lane, step))
    } else {
      0
    }

  if end > 0 { step_adds_its_gift(task, lane, parent, step, end - 1) }
}

// The later steps hand an animal all that it gets. If it isn't a member, only the next one does.
proof fn later_steps_hand_all(task: Task, lane: Int, step: Int, end: Int) {
  spec layout = task.ancestry
  spec parent = layout.animal(step)

  require task.has_known_sources(),
    1 <= step < layout.step_count(),
    end <= layout.pedigree.parents.size
  decreases end

  claim task.handed(lane, parent, step + 1, end)
    == method.handed(layout.pedigree, task.source(lane), parent, task.rounding, end)
  claim step + 1 == layout.end(layout.heir(step)) or task.handed(lane, parent, step + 2, end) == 0

  if end <= 0 { return }
  later_steps_hand_all(task, lane, step, end - 1)
  lamb_comes_later(layout, end - 1, step)
  only_the_way_up_shares(task, [], lane, end - 1)
}

proof fn share_of_step(task: Task, lane: Int, heir: Int, step: Int) {
  spec layout = task.ancestry
  spec animal = layout.animal(step)

  require task.has_known_sources(),
    1 <= heir < layout.members.size,
    layout.first(heir) <= step < layout.end(heir)

  claim task.share(lane, animal) == task.received(lane, animal, step + 1)
  claim step + 1 == layout.end(heir) or task.share(lane, animal) == task.gift(lane, step + 1)

  step_is_older(layout, heir, step)
  later_steps_hand_all(task, lane, step, layout.pedigree.parents.size)
  unfold method.share(layout.pedigree, task.source(lane), animal, task.rounding)
  unfold task.received(lane, animal, step + 1)
  if step + 1 == layout.end(heir) { return }
  step_is_older(layout, heir, step + 1)
  know_member(layout, task.sources.get(lane) else 0)
  step_adds_its_gift(task, lane, animal, step + 1, layout.pedigree.parents.size)
}

spec fn Task.gift_to(self, lane: Int, heir: Int, step: Int, slot: Int) -> Int {
  as_sire = if slot == @ancestry.sire(step) { @gift(lane, step) } else { 0 }
  is_dam = step == @ancestry.first(heir) and slot == @ancestry.foremother(heir)
  if is_dam { as_sire + @gift(lane, step) } else { as_sire }
}

proof fn member_receives(task: Task, lane: Int, heir: Int, step: Int, slot: Int) {
  spec layout = task.ancestry

  require 1 <= heir < layout.members.size,
    layout.first(heir) <= step < layout.end(heir),
    1 <= slot < layout.members.size

  claim task.received(lane, layout.member(slot), step)
    == task.received(lane, layout.member(slot), step + 1) + task.gift_to(lane, heir, step, slot)

  step_is_older(layout, heir, step)
  know_slot(layout, heir)
  know_member(layout, slot)
  know_member(layout, layout.sire(step))
  know_member(layout, layout.foremother(heir))
  step_adds_its_gift(task, lane, layout.member(slot), step, layout.pedigree.parents.size)
}

proof fn step_hands_up(task: Task, heir: Int, step: Int) {
  spec layout = task.ancestry

  require task.has_known_sources(),
    1 <= heir < layout.members.size,
    layout.first(heir) <= step < layout.end(heir)

  claim every lane in 0..lanes {
    step + 1 == layout.end(heir)
      or task.share(lane, layout.animal(step)) == task.gift(lane, step + 1)
  } by {
    share_of_step(task, lane, heir, step)
  }

  claim every slot in 1..heir {
    every lane in 0..lanes {
      task.received(lane, layout.member(slot), step)
        == task.received(lane, layout.member(slot), step + 1) + task.gift_to(lane, heir, step, slot)
    }
  } by {
    member_receives(task, lane, heir, step, slot)
  }
}

// The members between two that are on the way up have nothing to hand on.
proof fn skips_steps(task: Task, up: [Slot], at: Int, lane: Int, slot: Int, step: Int) {
  spec layout = task.ancestry
  spec next = if at + 1 < up.size { Int(up[at + 1]) } else { layout.members.size }

  require task.can_go_up(up), 0 <= at < up.size, 1 <= slot <= up[at] < next <= layout.members.size
  require layout.end(up[at]) <= step <= layout.end(next - 1)
  decreases step

  claim task.received(lane, layout.member(slot), step)
    == task.received(lane, layout.member(slot), layout.end(up[at]))

  if step == layout.end(up[at]) { return }
  skips_steps(task, up, at, lane, slot, step - 1)
  know_slot(layout, next - 1)
  heir = layout.heir(step - 1)
  steps_rise(layout, heir, up[at])
  steps_rise(layout, next - 1, heir)
  only_the_way_up_shares(task, up, lane, layout.animal(step - 1))
  member_receives(task, lane, heir, step - 1, slot)
}

proof fn reaches_member(task: Task, up: [Slot], at: Int, rows: [Row], is_started: [Bool]) {
  spec layout = task.ancestry

  require task.can_go_up(up), 0 <= at < up.size, task.is_up_to(up, at + 1, rows, is_started)

  claim 1 <= up[at] < layout.members.size
    and task.has_received(rows, is_started, up[at], layout.end(up[at]))
    and task.is_due(rows, is_started, up[at])

  next = if at + 1 < up.size { Int(up[at + 1]) } else { layout.members.size }
  prove 1 <= up[at] < next <= layout.members.size by { unfold is_walk(layout, up) }
  unfold task.is_up_to(up, at + 1, rows, is_started)
  prove every slot in 1..up[at] + 1 {
    every lane in 0..lanes {
      amount(rows, is_started, slot, lane)
        == task.received(lane, layout.member(slot), layout.end(up[at]))
    }
  } by {
    skips_steps(task, up, at, lane, slot, layout.end(next - 1))
  }

  prove every lane in 0..lanes {
    amount(rows, is_started, up[at], lane) == task.share(lane, layout.member(up[at]))
  } by {
    share_of_step(task, lane, up[at], layout.end(up[at]) - 1)
  }
}

proof fn leaves_member(
  task: Task,
  up: [Slot],
  at: Int,
  before: [Row],
  was_started: [Bool],
  rows: [Row],
  is_started: [Bool],
) {
  spec layout = task.ancestry

  require task.can_go_up(up), 0 <= at < up.size, task.is_up_to(up, at + 1, before, was_started)
  require task.has_received(rows, is_started, up[at], layout.first(up[at]))
  require task.has_only_started_parents(up[at], before, was_started, rows, is_started)
  require up[at] < rows.size, task.has_shares(rows[up[at]], layout.member(up[at]))

  claim task.is_up_to(up, at, rows, is_started)
}

spec fn is_own_row(sources: [Slot], source: Slot, row: Row) -> Bool {
  every lane in 0..lanes {
    row[lane] == if sources.get(lane) == source { one } else { 0 }
  }
}

proof fn starts_up(task: Task, up: [Slot], rows: [Row], is_started: [Bool]) {
  spec layout = task.ancestry

  require task.can_go_up(up), task.fits(rows, is_started)
  require every slot in 1..is_started.size {
    is_started[slot] == any source in task.sources { source == slot }
  }

  require every source in task.sources { is_own_row(task.sources, source, rows[source]) }

  claim task.is_up_to(up, up.size, rows, is_started)

  prove every slot in 1..layout.members.size {
    every lane in 0..lanes {
      amount(rows, is_started, slot, lane)
        == task.received(lane, layout.member(slot), layout.step_count())
    }
  } by {
    unfold task.received(lane, layout.member(slot), layout.step_count())
    nothing_is_handed_at_first(task, lane, layout.member(slot), layout.pedigree.parents.size)
  }
}
