// Why the pass down, and following the targets' lines after it, finds the method's kinship.
part of tracing

spec fn Trace.has_gone_up(self, task: Task, up: [Slot]) -> Bool {
  @is_started.size == task.ancestry.members.size and is_zeros(@rows[0]) and every slot in up {
    slot < @rows.size and task.has_shares(@rows[slot], task.ancestry.member(slot))
  }
}

spec fn Task.is_for(self, route: Route) -> Bool {
  identical(route.ancestry, @ancestry) and @can_go_up(route.up)
}

spec fn Task.is_exact(self, slot: Int) -> Bool {
  every source in @sources {
    @ancestry.generation(source) + @ancestry.generation(slot) - 1 <= binary_places
  }
}

spec fn Task.is_found(self, rows: [Row], slot: Int) -> Bool {
  0 <= slot < rows.size and @has_values(rows[slot], @ancestry.member(slot))
}

// The members of `down[..at]` have their kinship, and the rest still have any shares.
spec fn Task.is_down_to(self, up: [Slot], down: [Slot], at: Int, rows: [Row]) -> Bool {
  opaque

  rows.size == @ancestry.members.size + 1
    and is_zeros(rows[rows.size - 1])
    and @is_found(rows, 0)
    and every position, slot in down {
      if position < at {
        @is_found(rows, slot)
      } else {
        slot < rows.size
          and (not visits(up, slot) or @has_shares(rows[slot], @ancestry.member(slot)))
      }
    }
}

// All that the member's kinship is worked out from is in place.
spec fn Task.is_ready(self, rows: [Row], slot: Int, has_shares: Bool) -> Bool {
  member = @ancestry.member(slot)
  @has_known_sources()
    and 1 <= slot < min(@ancestry.members.size, rows.size)
    and @is_found(rows, @ancestry.foremother(slot))
    and (every step in @ancestry.first(slot)..@ancestry.end(slot) {
      @is_found(rows, @ancestry.sire(step))
    })
    and if has_shares {
      @has_shares(rows[slot], member)
    } else {
      every lane in 0..lanes { @share(lane, member) == 0 }
    }
}

proof fn starts_down(task: Task, up: [Slot], down: [Slot], trace: Trace) {
  require trace.has_gone_up(task, up), is_walk(task.ancestry, down)
  claim task.is_down_to(up, down, 0, trace.rows)
}

proof fn comes_down_to_member(task: Task, up: [Slot], down: [Slot], at: Int, rows: [Row]) {
  require task.can_go_up(up), is_walk(task.ancestry, down), 0 <= at < down.size
  require task.is_down_to(up, down, at, rows)
  claim task.is_ready(rows, down[at], visits(up, down[at]))

  (layout, slot) = (task.ancestry, down[at])
  unfold is_walk(layout, down)
  parents_are_older(layout, slot)

  prove every lane in 0..lanes {
    visits(up, slot) or task.share(lane, layout.member(slot)) == 0
  } by {
    only_the_way_up_shares(task, up, lane, layout.member(slot))
  }
}

spec fn dam_of(layout: Ancestry, heir: Int, step: Int) -> Int {
  if step == layout.first(heir) {
    layout.member(layout.foremother(heir))
  } else {
    layout.animal(step - 1)
  }
}

proof fn share_by_distance(task: Task, lane: Int, heir: Int, step: Int) {
  spec layout = task.ancestry
  spec share = task.share(lane, layout.animal(step))

  require task.has_known_sources(),
    1 <= heir < layout.members.size,
    layout.first(heir) <= step < layout.end(heir)
  decreases layout.end(heir) - step

  claim share == half_by_half(
    task.share(lane, layout.member(heir)),
    layout.end(heir) - 1 - step,
    task.rounding,
  )
  claim share == 0 or descends(layout.pedigree, task.source(lane), layout.animal(step))

  method.only_ancestors_share(
    layout.pedigree,
    task.source(lane),
    layout.animal(step),
    task.rounding,
  )
  share_of_step(task, lane, heir, step)
  if step + 1 < layout.end(heir) { share_by_distance(task, lane, heir, step + 1) }
}

spec fn Task.own_term(self, lane: Int, animal: Int) -> Int {
  weighed(@share(lane, animal), method.variance(@ancestry.pedigree, animal), @rounding)
}

spec fn Task.can_weigh(self, lane: Int, animal: Int) -> Bool {
  pedigree = @ancestry.pedigree
  not descends(pedigree, @source(lane), animal)
    or (descends(pedigree, animal, animal) and @variances.are_right_for(@ancestry, animal))
}

spec fn Task.is_sure_of_parts(self, lane: Int, animal: Int) -> Bool {
  pedigree = @ancestry.pedigree
  @is_sure(lane, pedigree.sire(animal))
    and @is_sure(lane, pedigree.dam(animal))
    and @can_weigh(lane, animal)
}

proof fn value_of_step(task: Task, lane: Int, heir: Int, step: Int) {
  spec layout = task.ancestry
  spec parents = task.value(lane, dam_of(layout, heir, step))
    + task.value(lane, layout.member(layout.sire(step)))

  require 1 <= heir < layout.members.size, layout.first(heir) <= step < layout.end(heir)

  claim task.value(lane, layout.animal(step))
    == method.half(parents, task.rounding) + task.own_term(lane, layout.animal(step))
  claim layout.is_sound_step(step) and layout.heir(step) == heir
  claim if task.is_sure(lane, layout.animal(step)) {
    task.is_sure_of_parts(lane, layout.animal(step))
  }

  step_is_older(layout, heir, step)
}

// What the line's own shares add to the kinship of the step before `end`.
spec fn Task.line_term(self, lane: Int, heir: Int, end: Int) -> Int {
  first = @ancestry.first(heir)
  if end == first { return 0 }
  weighed(@share(lane, @ancestry.animal(end - 1)), line_variance(@ancestry, first, end), @rounding)
}

// The rest of that kinship, which comes from the foremother and the sires.
spec fn Task.inherited(self, lane: Int, heir: Int, end: Int) -> Int {
  @value(lane, dam_of(@ancestry, heir, end)) - @line_term(lane, heir, end)
}

spec fn Task.is_inherited(self, lane: Int, heir: Int, end: Int, found: Int) -> Bool {
  not @is_sure(lane, dam_of(@ancestry, heir, end)) or found == @inherited(lane, heir, end)
}

proof fn places_of_line_variance(layout: Ancestry, heir: Int, step: Int) {
  spec first = layout.first(heir)
  spec times = spare_in_kinship(layout.pedigree, layout.animal(step), layout.animal(step))

  require 1 <= heir < layout.members.size, first <= step < layout.end(heir)
  decreases step

  claim halves_evenly(line_variance(layout, first, step + 1), times)
  claim times < 0 or line_variance(layout, first, step) % 4 == 0

  if times < 0 { return }
  method.places_of_variance(layout.pedigree, layout.animal(step))
  if step == first { return }
  (dam, above) = (layout.animal(step - 1), line_variance(layout, first, step))
  places_of_line_variance(layout, heir, step - 1)
  halving.fewer_times(above, spare_in_kinship(layout.pedigree, dam, dam), times + 2)
  halving.of_sum(above / 4, method.variance(layout.pedigree, layout.animal(step)), times)
}

proof fn line_term_grows(task: Task, lane: Int, heir: Int, step: Int) {
  spec layout = task.ancestry
  spec animal = layout.animal(step)

  require task.has_known_sources(),
    1 <= heir < layout.members.size,
    layout.first(heir) <= step < layout.end(heir)
  require spare_in_kinship(layout.pedigree, task.source(lane), animal) >= 0
  require descends(layout.pedigree, task.source(lane), animal)

  claim 2 * (task.line_term(lane, heir, step + 1) - task.own_term(lane, animal))
    == task.line_term(lane, heir, step)

  (pedigree, source, first) = (layout.pedigree, task.source(lane), layout.first(heir))
  (dam, above, own) =
    (layout.animal(step - 1), line_variance(layout, first, step), method.variance(pedigree, animal))
  if step == first { return }
  prove task.share(lane, animal) == 2 * task.share(lane, dam) by {
    share_of_step(task, lane, heir, step - 1)
    method.places_of_share(pedigree, source, animal, task.rounding, 1)
  }

  places_of_line_variance(layout, heir, step)
  method.places_of_variance(pedigree, animal)
  method.places_of_weighed(pedigree, source, animal, own, task.rounding, 0)
  method.places_of_weighed(pedigree, source, animal, above / 4 + own, task.rounding, 0)
}

proof fn step_is_exact(task: Task, lane: Int, heir: Int, step: Int) {
  spec layout = task.ancestry
  spec sire = layout.member(layout.sire(step))

  require task.has_known_sources(),
    1 <= heir < layout.members.size,
    layout.first(heir) <= step < layout.end(heir)
  require task.is_exact(heir)

  claim 2 * task.inherited(lane, heir, step + 1)
    == task.inherited(lane, heir, step) + task.value(lane, sire)

  (animal, dam) = (layout.animal(step), dam_of(layout, heir, step))
  if task.source(lane) == 0 {
    method.unknown_has_no_kin(layout.pedigree, animal, task.rounding)
    method.unknown_has_no_kin(layout.pedigree, sire, task.rounding)
    method.unknown_has_no_kin(layout.pedigree, dam, task.rounding)
    return
  }

  step_is_older(layout, heir, step)
  value_of_step(task, lane, heir, step)
  method.places_of_traced(layout.pedigree, task.source(lane), sire, task.rounding, 1)
  method.places_of_traced(layout.pedigree, task.source(lane), dam, task.rounding, 1)
  if descends(layout.pedigree, task.source(lane), animal) {
    line_term_grows(task, lane, heir, step)
  } else {
    method.only_ancestors_share(layout.pedigree, task.source(lane), animal, task.rounding)
    if step > layout.first(heir) { share_of_step(task, lane, heir, step - 1) }
  }
}

// One product that's rounded down gives the whole line's term, however the trace rounds.
spec fn Task.is_weighed_at_once(self, lane: Int, heir: Int) -> Bool {
  (member, end) = (@ancestry.member(heir), @ancestry.end(heir))
  share = @share(lane, member)
  @line_term(lane, heir, end)
      == weighed(share, line_variance(@ancestry, @ancestry.first(heir), end), :down)
    and (share == 0 or descends(@ancestry.pedigree, @source(lane), member))
    and (@can_weigh(lane, member) or not @is_sure(lane, member))
}

proof fn line_is_exact(task: Task, lane: Int, heir: Int) {
  require task.has_known_sources(), 1 <= heir < task.ancestry.members.size, task.is_exact(heir)
  claim task.is_weighed_at_once(lane, heir)

  layout = task.ancestry
  (member, weight) =
    (layout.member(heir), line_variance(layout, layout.first(heir), layout.end(heir)))
  method.only_ancestors_share(layout.pedigree, task.source(lane), member, task.rounding)
  if task.share(lane, member) == 0 { return }
  places_of_line_variance(layout, heir, layout.end(heir) - 1)
  method.places_of_weighed(layout.pedigree, task.source(lane), member, weight, task.rounding, 0)
}

// Every animal that's left out has step 0, and no share.
spec fn Task.is_own_term(self, lane: Int, step: Int, term: Int) -> Bool {
  animal = @ancestry.animal(step)
  if step == 0 { return term == 0 }
  step >= @ancestry.step_count() or not @can_weigh(lane, animal) or term == @own_term(lane, animal)
}

proof fn own_term_is(task: Task, up: [Slot], lane: Int, step: Int) {
  spec layout = task.ancestry
  spec heir = layout.heir(step)
  spec share = task.share(lane, layout.animal(step))

  require task.can_go_up(up)

  claim layout.heir(0) == 0 and layout.members.size > 0
  claim if 1 <= step < layout.step_count() {
    1 <= heir < layout.members.size
      and share == half_by_half(
        task.share(lane, layout.member(heir)),
        layout.end(heir) - 1 - step,
        task.rounding,
      )
      and (share == 0
        or (visits(up, heir) and descends(layout.pedigree, task.source(lane), layout.animal(step))))
  }

  only_the_way_up_shares(task, up, lane, layout.animal(step))
  if 1 <= step < layout.step_count() { share_by_distance(task, lane, heir, step) }
}

proof fn line_goes_on(task: Task, trace: Trace, down: [Slot], lines: Lines, at: Int) {
  spec pedigree = task.ancestry.pedigree
  spec link = lines.links[at]
  spec animal = Int(lines.stages[at].get(link.target) else unknown)

  require trace.has_done(task, down),
    lines.are_reached_by(task.ancestry, down),
    0 <= at < lines.links.size
  require task.has_known_sources()

  claim link.target < lines.foremothers.size
    and lines.stages[at + 1]
      == lines.stages[at].with_item_at(link.target, Animal(pedigree.dam(animal)))
    and (link.step == 0 or not task.ancestry.leaves_at_member(Int(lines.targets()[link.target])))
  claim link.step < task.ancestry.step_count()
  claim link.sire >= trace.rows.size
    or task.has_values(trace.rows[link.sire], pedigree.sire(animal))
  claim every lane in 0..lanes { task.follows_parents(lane, animal, link.step) }

  unfold is_link(task.ancestry, link, lines.stages[0], lines.stages[at], lines.stages[at + 1])
  know_place(task.ancestry, animal)
  prove every lane in 0..lanes { task.follows_parents(lane, animal, link.step) } by {
    only_the_way_up_shares(task, [], lane, animal)
  }
}

spec fn Task.follows_parents(self, lane: Int, animal: Int, step: Int) -> Bool {
  parents =
    @value(lane, @ancestry.pedigree.dam(animal)) + @value(lane, @ancestry.pedigree.sire(animal))
  own = if step == 0 { 0 } else { @own_term(lane, animal) }
  @value(lane, animal) == method.half(parents, @rounding) + own
    and (step == 0 or @ancestry.animal(step) == animal)
    and (@is_sure_of_parts(lane, animal) or not @is_sure(lane, animal))
}
