// What it means for an Ancestry to be true to its pedigree, and why `lay_out` makes one that is.
part of ancestry

pub spec fn Ancestry.first(self, slot: Int) -> Int { first_of(@members, slot) }

pub spec fn Ancestry.end(self, slot: Int) -> Int { end_of(@members, slot) }

pub spec fn Ancestry.foremother(self, slot: Int) -> Int { foremother_of(@members, slot) }

pub spec fn Ancestry.step_count(self) -> Int { @end(@members.size - 1) }

pub spec fn Ancestry.animal(self, step: Int) -> Int { Int(@animals.get(step) else unknown) }

pub spec fn Ancestry.sire(self, step: Int) -> Int { @sires.get(step) else 0 }

pub spec fn Ancestry.heir(self, step: Int) -> Int { @heirs.get(step) else 0 }

pub spec fn Ancestry.member(self, slot: Int) -> Int { @animal(@end(slot) - 1) }

pub spec fn Ancestry.generation(self, slot: Int) -> Int { @pedigree.generation(@member(slot)) }

spec fn Ancestry.place_of(self, animal: Int) -> Int { @places.get(@excerpt.number(animal)) else 0 }

pub spec fn Ancestry.is_member(self, animal: Int) -> Bool {
  animal == 0 or 0 < @place_of(animal) < @members.size
}

// This is 0 for an animal that's left out.
pub spec fn Ancestry.step_of(self, animal: Int) -> Int {
  opaque

  place = @place_of(animal)
  if place < @members.size { @end(place) - 1 } else { place - @members.size }
}

// The first animal on her maternal line that isn't left out is a member.
pub spec fn Ancestry.leaves_at_member(self, ewe: Int) -> Bool {
  decreases @pedigree.generation(ewe)

  not @pedigree.has(ewe)
    or @is_member(ewe)
    or (@step_of(ewe) == 0 and @leaves_at_member(@pedigree.dam(ewe)))
}

spec fn Ancestry.is_true_to_pedigree(self) -> Bool {
  opaque

  @has_sound_start()
    and @has_sound_generations()
    and (every slot in 1..@members.size { @is_sound_slot(slot) })
    and (every step in 1..@step_count() { @is_sound_step(step) })
    and every animal in 0..@pedigree.parents.size { @is_sound_place(animal) }
}

pub spec fn Ancestry.has_sound_start(self) -> Bool {
  1 <= @members.size <= max_animals + 1
    and @first(0) == 0
    and @end(0) == 1
    and @foremother(0) == 0
    and @animal(0) == 0
    and @heir(0) == 0
    and @place_of(0) == 0
    and @step_count() <= @animals.size
    and @sires.size == @animals.size
    and @heirs.size == @animals.size
}

pub spec fn Ancestry.has_sound_generations(self) -> Bool {
  @generation_ends.last() == @members.size and every generation, end in @generation_ends {
    1 <= end <= @members.size
      and every slot in 0..@members.size { (slot < end) == (@generation(slot) <= generation) }
  }
}

pub spec fn Ancestry.is_sound_slot(self, slot: Int) -> Bool { is_line(@members, @heirs, slot) }

// The step is an animal that has no other, and it's linked to that animal's parents.
pub spec fn Ancestry.is_sound_step(self, step: Int) -> Bool {
  (animal, heir) = (@animal(step), @heir(step))
  dam = if step == @first(heir) { @member(@foremother(heir)) } else { @animal(step - 1) }
  1 <= heir < @members.size
    and @first(heir) <= step < @end(heir)
    and @pedigree.has(animal)
    and @step_of(animal) == step
    and @sire(step) < heir
    and @pedigree.sire(animal) == @member(@sire(step))
    and @pedigree.dam(animal) == dam
}

pub spec fn Ancestry.is_sound_place(self, animal: Int) -> Bool {
  step = @step_of(animal)
  0 <= step < @step_count() and (@animal(step) == animal or (step == 0 and not @is_member(animal)))
}

// These hand a proof just the facts that it needs, which keeps its search short.
pub proof fn know_generations(ancestry: Ancestry) {
  claim ancestry.has_sound_start() and ancestry.has_sound_generations()
}

pub proof fn know_slot(ancestry: Ancestry, slot: Int) {
  claim ancestry.has_sound_start()
  claim if 1 <= slot < ancestry.members.size {
    ancestry.is_sound_slot(slot) and ancestry.is_sound_step(ancestry.end(slot) - 1)
  }
}

pub proof fn know_step(ancestry: Ancestry, step: Int) {
  claim ancestry.has_sound_start()
  claim if 1 <= step < ancestry.step_count() { ancestry.is_sound_step(step) }
}

pub proof fn know_place(ancestry: Ancestry, animal: Int) {
  claim ancestry.has_sound_start() and ancestry.step_of(0) == 0
  claim if 0 <= animal < ancestry.pedigree.parents.size { ancestry.is_sound_place(animal) }
}

pub proof fn parents_are_older(ancestry: Ancestry, slot: Int) {
  require 1 <= slot < ancestry.members.size
  claim ancestry.has_parents_before(slot, slot)
  claim ancestry.generation(ancestry.foremother(slot)) < ancestry.generation(slot)
  claim every step in ancestry.first(slot)..ancestry.end(slot) {
    ancestry.generation(ancestry.sire(step)) < ancestry.generation(slot)
  }

  step_is_older(ancestry, slot, ancestry.first(slot))
  prove every step in ancestry.first(slot)..ancestry.end(slot) {
    ancestry.sire(step) < slot
      and ancestry.generation(ancestry.sire(step)) < ancestry.generation(slot)
  } by {
    step_is_older(ancestry, slot, step)
  }
}

pub proof fn step_is_older(ancestry: Ancestry, slot: Int, step: Int) {
  require 1 <= slot < ancestry.members.size, ancestry.first(slot) <= step < ancestry.end(slot)
  decreases ancestry.end(slot) - step
  claim ancestry.is_sound_step(step)
    and ancestry.heir(step) == slot
    and 1 <= step < ancestry.step_count()
  claim ancestry.pedigree.generation(ancestry.animal(step)) <= ancestry.generation(slot)

  if step + 1 < ancestry.end(slot) { step_is_older(ancestry, slot, step + 1) }
}

pub proof fn generations_rise(ancestry: Ancestry, earlier: Int, later: Int) {
  claim if 0 <= earlier <= later < ancestry.members.size {
    ancestry.generation(earlier) <= ancestry.generation(later)
  }

  if 0 <= later < ancestry.members.size {
    prove later < ancestry.generation_ends[ancestry.generation(later)]
  }
}

spec fn first_of(members: [Member], slot: Int) -> Int {
  if 0 <= slot < members.size { members[slot].first_step } else { 0 }
}

spec fn end_of(members: [Member], slot: Int) -> Int {
  if 0 <= slot < members.size { Int(members[slot].first_step) + members[slot].steps } else { 0 }
}

spec fn foremother_of(members: [Member], slot: Int) -> Int {
  if 0 <= slot < members.size { members[slot].foremother } else { 0 }
}

spec fn is_line(members: [Member], heirs: [Slot], slot: Int) -> Bool {
  first_of(members, slot) == end_of(members, slot - 1)
    and end_of(members, slot) <= end_of(members, members.size - 1)
    and foremother_of(members, slot) < slot
    and every step in first_of(members, slot)..end_of(members, slot) { heirs.get(step) == slot }
}

// Every sire is chosen, and so is every ewe with several lambs.
spec fn can_be_members(included: Pedigree, chosen: AnimalSet) -> Bool {
  opaque

  chosen.holds(0) and every lamb in 0..included.parents.size {
    dam = included.dam(lamb)
    chosen.holds(included.sire(lamb))
      and (chosen.holds(dam) or every earlier in 0..lamb { included.dam(earlier) != dam })
  }
}

// Returns the number of the first animal on her maternal line that's in the excerpt.
spec fn first_included(whole: Pedigree, excerpt: Excerpt, ewe: Int) -> Int {
  decreases whole.generation(ewe)

  if excerpt.has(ewe) or not whole.has(ewe) {
    excerpt.number(ewe)
  } else {
    first_included(whole, excerpt, whole.dam(ewe))
  }
}

spec fn Ancestry.has_members(self, chosen: AnimalSet) -> Bool {
  @places.size == @excerpt.originals.size and every animal in 1..@places.size {
    if chosen.holds(animal) { 0 < @places[animal] < @members.size }
  }
}

proof fn leaves_where_chosen(ancestry: Ancestry, chosen: AnimalSet, ewe: Int) {
  require ancestry.excerpt.is_from(ancestry.pedigree), ancestry.has_members(chosen)
  require chosen.holds(first_included(ancestry.pedigree, ancestry.excerpt, ewe))
  decreases ancestry.pedigree.generation(ewe)
  claim ancestry.leaves_at_member(ewe)

  if ancestry.pedigree.has(ewe) and not ancestry.excerpt.has(ewe) {
    leaves_where_chosen(ancestry, chosen, ancestry.pedigree.dam(ewe))
  }
}

spec fn up_the_line(included: Pedigree, animal: Int, back: Int) -> Int {
  claim if 0 <= animal < included.parents.size { 0 <= result < included.parents.size }
  claim included.generation(result) <= included.generation(animal)

  if back <= 0 { animal } else { included.dam(up_the_line(included, animal, back - 1)) }
}

// Its steps reach to just below the next chosen animal on its line.
spec fn Candidate.is_right(self, included: Pedigree, chosen: AnimalSet) -> Bool {
  animal = Int(@animal)
  included.has(animal)
    and chosen.holds(animal)
    and @generation == included.generation(animal)
    and chosen.holds(up_the_line(included, animal, @steps))
    and every back in 1..Int(@steps) { not chosen.holds(up_the_line(included, animal, back)) }
}

// Each chosen animal is there once, and they're in order of generation.
spec fn are_candidates(included: Pedigree, chosen: AnimalSet, candidates: [Candidate]) -> Bool {
  opaque

  (every later, candidate in candidates {
    candidate.is_right(included, chosen) and every earlier in 0..later {
      candidates[earlier].animal != candidate.animal
        and candidates[earlier].generation <= candidate.generation
    }
  })
    and every animal in 1..included.parents.size {
      if chosen.holds(animal) {
        any each in candidates { Int(each.animal) == animal }
      }
    }
}

spec fn are_generation_ends(ends: [Size], candidates: [Candidate], count: Int) -> Bool {
  count <= candidates.size and ends.last() == count + 1 and every generation, end in ends {
    1 <= end <= count + 1
      and every at in 0..count { (at + 1 < end) == (candidates[at].generation <= generation) }
  }
}

spec fn Layout.step_count(self) -> Int { end_of(@members, @members.size - 1) }

// Returns the number that a step's animal has in the excerpt.
spec fn Layout.number(self, excerpt: Excerpt, step: Int) -> Int {
  excerpt.number(Int(@animals.get(step) else unknown))
}

spec fn Layout.has_sizes(self, size: Int) -> Bool {
  @animals.size == size and @sires.size == size and @heirs.size == size and @places.size == size
}

spec fn Layout.has_right_start(self, excerpt: Excerpt, member_count: Int) -> Bool {
  @has_sizes(excerpt.originals.size)
    and excerpt.pedigree.parents.size == excerpt.originals.size
    and 1 <= @members.size <= min(member_count, @step_count())
    and @step_count() <= @animals.size
    and @members[0] == Member { foremother: 0, first_step: 0, steps: 1 }
    and @animals[0] == unknown
    and @heirs[0] == 0
    and @places[0] == 0
    and excerpt.number(0) == 0
}

// This says of the members so far what `is_true_to_pedigree` will, but in the excerpt's numbers.
spec fn Layout.is_right(
  self,
  excerpt: Excerpt,
  chosen: AnimalSet,
  candidates: [Candidate],
) -> Bool {
  opaque

  count = candidates.size + 1
  @has_right_start(excerpt, count)
    and (every slot in 1..@members.size { @is_right_slot(excerpt, candidates, slot) })
    and (every step in 1..@step_count() { @is_right_step(excerpt, chosen, count, step) })
    and every animal in 0..@places.size { @is_right_place(excerpt, count, animal) }
}

spec fn Layout.is_right_slot(self, excerpt: Excerpt, candidates: [Candidate], slot: Int) -> Bool {
  opaque

  1 <= slot <= candidates.size
    and is_line(@members, @heirs, slot)
    and @number(excerpt, end_of(@members, slot) - 1) == Int(candidates[slot - 1].animal)
}

spec fn Layout.is_right_step(
  self,
  excerpt: Excerpt,
  chosen: AnimalSet,
  member_count: Int,
  step: Int,
) -> Bool {
  opaque

  (animal, heir, sire) =
    (@number(excerpt, step), Int(@heirs.get(step) else 0), Int(@sires.get(step) else 0))
  is_last = step == end_of(@members, heir) - 1
  dam_step = if step == first_of(@members, heir) {
    end_of(@members, foremother_of(@members, heir)) - 1
  } else {
    step - 1
  }

  1 <= heir < @members.size
    and first_of(@members, heir) <= step < end_of(@members, heir)
    and excerpt.pedigree.has(animal)
    and excerpt.originals.get(animal) == @animals.get(step)
    and Int(@places.get(animal) else 0) == (if is_last { heir } else { member_count + step })
    and chosen.holds(animal) == is_last
    and sire < heir
    and excerpt.pedigree.sire(animal) == @number(excerpt, end_of(@members, sire) - 1)
    and excerpt.pedigree.dam(animal) == @number(excerpt, dam_step)
}

spec fn Layout.step_at(self, member_count: Int, animal: Int) -> Int {
  place = Int(@places.get(animal) else 0)
  if place < member_count { end_of(@members, place) - 1 } else { place - member_count }
}

spec fn Layout.is_right_place(self, excerpt: Excerpt, member_count: Int, animal: Int) -> Bool {
  opaque

  step = @step_at(member_count, animal)
  @places.get(animal) == 0 or (1 <= step < @step_count() and @number(excerpt, step) == animal)
}

// The candidate's steps from `start` on have been written, and nothing else has changed.
spec fn has_added_steps(
  before: Layout,
  after: Layout,
  excerpt: Excerpt,
  candidate: Candidate,
  member_count: Int,
  start: Int,
) -> Bool {
  (included, member, slot) = (excerpt.pedigree, Int(candidate.animal), before.members.size)
  end = before.step_count() + candidate.steps
  next = included.generation(up_the_line(included, member, end - start))
  before.has_sizes(included.parents.size)
    and after.has_sizes(included.parents.size)
    and included.has(member)
    and 0 <= before.step_count() <= min(start, before.animals.size)
    and (every step in 0..before.step_count() {
      after.animals[step] == before.animals[step]
        and after.sires[step] == before.sires[step]
        and after.heirs[step] == before.heirs[step]
    })
    and (every step in start..end {
      animal = up_the_line(included, member, end - 1 - step)
      step < after.animals.size
        and included.generation(animal) > next
        and excerpt.originals.get(animal) == after.animals[step]
        and after.heirs[step] == slot
        and after.sires[step] == before.places[included.sire(animal)]
        and after.places[animal] == if step == end - 1 { slot } else { member_count + step }
    })
    and every animal, place in after.places {
      step = if place == slot { end - 1 } else { place - member_count }
      place == before.places[animal]
        or (start <= step < end
          and included.generation(animal) > next
          and animal == up_the_line(included, member, end - 1 - step))
    }
}

spec fn has_added_line(
  before: Layout,
  after: Layout,
  excerpt: Excerpt,
  candidate: Candidate,
  member_count: Int,
) -> Bool {
  above = up_the_line(excerpt.pedigree, Int(candidate.animal), candidate.steps)
  slot = before.members.size
  has_added_steps(before, after, excerpt, candidate, member_count, before.step_count())
    and after.members.size == slot + 1
    and (every earlier in 0..slot { after.members[earlier] == before.members[earlier] })
    and after.members[slot].foremother == before.places[above]
    and after.members[slot].first_step == before.step_count()
    and after.members[slot].steps == candidate.steps
    and after.step_count() <= after.animals.size
}

// A chosen animal has its slot once the layout has passed its generation.
proof fn is_placed(
  layout: Layout,
  excerpt: Excerpt,
  chosen: AnimalSet,
  candidates: [Candidate],
  animal: Int,
) {
  spec place = Int(layout.places.get(animal) else 0)

  require layout.is_right(excerpt, chosen, candidates),
    are_candidates(excerpt.pedigree, chosen, candidates)
  require 0 <= animal < layout.places.size, chosen.holds(animal)
  require if candidates.get(layout.members.size - 1) is some(next) {
    excerpt.pedigree.generation(animal) < next.generation
  }

  claim place < layout.members.size and (place == 0) == (animal == 0)
  claim layout.number(excerpt, end_of(layout.members, place) - 1) == animal
  claim 1 <= end_of(layout.members, place) <= layout.step_count()

  if animal == 0 { return }
  if candidates.find_where(each => Int(each.animal) == animal) is some(at) {
    prove at + 1 < layout.members.size
    unfold layout.is_right_slot(excerpt, candidates, at + 1)
    unfold layout.is_right_step(
      excerpt,
      chosen,
      candidates.size + 1,
      end_of(layout.members, at + 1) - 1,
    )
  }
}

// One call of `add_line`.
spec data Growth {
  before: Layout,
  after: Layout,
  excerpt: Excerpt,
  chosen: AnimalSet,
  candidates: List<Candidate>,
}

spec fn Growth.is_valid(self, candidate: Candidate) -> Bool {
  @candidates.get(@before.members.size - 1) == candidate
    and candidate.is_right(@excerpt.pedigree, @chosen)
    and can_be_members(@excerpt.pedigree, @chosen)
    and are_candidates(@excerpt.pedigree, @chosen, @candidates)
    and @before.is_right(@excerpt, @chosen, @candidates)
    and @before.has_right_start(@excerpt, @candidates.size + 1)
}

spec fn Growth.adds(self, candidate: Candidate) -> Bool {
  @is_valid(candidate)
    and has_added_line(@before, @after, @excerpt, candidate, @candidates.size + 1)
    and (every animal, original in @excerpt.originals { @excerpt.number(Int(original)) == animal })
    and every animal, place in @before.places { place == 0 or @after.places[animal] == place }
}

// No two lines meet, since a ewe who isn't chosen has only one lamb.
proof fn line_is_new(growth: Growth, candidate: Candidate, back: Int) {
  spec animal = up_the_line(growth.excerpt.pedigree, Int(candidate.animal), back)

  require growth.is_valid(candidate), 0 <= back < candidate.steps
  decreases back

  claim growth.before.places[animal] == 0

  Growth { before, excerpt, chosen, candidates, .. } = growth
  if before.places[animal] == 0 { return }
  count = candidates.size + 1
  unfold before.is_right(excerpt, chosen, candidates)
  step = before.step_at(count, animal)
  unfold before.is_right_step(excerpt, chosen, count, step)
  unfold before.is_right_slot(excerpt, candidates, before.heirs[step])
  if back == 0 { return }

  line_is_new(growth, candidate, back - 1)
  prove before.heirs[step + 1] == before.heirs[step]
  unfold before.is_right_step(excerpt, chosen, count, step + 1)
}

proof fn keeps_old_step(growth: Growth, candidate: Candidate, step: Int) {
  require growth.adds(candidate), 1 <= step < growth.before.step_count()
  claim growth.after.is_right_step(growth.excerpt, growth.chosen, growth.candidates.size + 1, step)

  Growth { before, after, excerpt, chosen, candidates } = growth
  unfold before.is_right(excerpt, chosen, candidates)
  unfold before.is_right_step(excerpt, chosen, candidates.size + 1, step)
  unfold before.is_right_slot(excerpt, candidates, before.heirs[step])
  unfold before.is_right_slot(excerpt, candidates, before.sires[step])
  unfold before.is_right_slot(
    excerpt,
    candidates,
    foremother_of(before.members, before.heirs[step]),
  )
}

proof fn adds_new_step(growth: Growth, candidate: Candidate, step: Int) {
  require growth.adds(candidate), growth.before.step_count() <= step < growth.after.step_count()
  claim growth.after.is_right_step(growth.excerpt, growth.chosen, growth.candidates.size + 1, step)

  Growth { before, after, excerpt, chosen, candidates } = growth
  (included, back) = (excerpt.pedigree, after.step_count() - 1 - step)
  animal = up_the_line(included, Int(candidate.animal), back)
  is_placed(before, excerpt, chosen, candidates, included.sire(animal))
  prove included.dam(animal) == up_the_line(included, Int(candidate.animal), back + 1)
  if step == before.step_count() {
    is_placed(before, excerpt, chosen, candidates, included.dam(animal))
  }
}

proof fn keeps_slot(growth: Growth, candidate: Candidate, slot: Int) {
  require growth.adds(candidate), 1 <= slot < growth.after.members.size
  claim growth.after.is_right_slot(growth.excerpt, growth.candidates, slot)

  Growth { before, after, excerpt, chosen, candidates } = growth
  unfold before.is_right(excerpt, chosen, candidates)
}

proof fn keeps_place(growth: Growth, candidate: Candidate, animal: Int) {
  require growth.adds(candidate), 0 <= animal < growth.after.places.size
  claim growth.after.is_right_place(growth.excerpt, growth.candidates.size + 1, animal)

  Growth { before, after, excerpt, chosen, candidates } = growth
  unfold before.is_right_place(excerpt, candidates.size + 1, animal)
}

proof fn line_keeps_it_right(growth: Growth, whole: Pedigree, candidate: Candidate) {
  require growth.is_valid(candidate), growth.excerpt.is_from(whole)
  require has_added_line(
    growth.before,
    growth.after,
    growth.excerpt,
    candidate,
    growth.candidates.size + 1,
  )
  claim growth.after.is_right(growth.excerpt, growth.chosen, growth.candidates)

  Growth { before, after, excerpt, chosen, candidates } = growth
  count = candidates.size + 1
  prove every back in 0..Int(candidate.steps) {
    before.places[up_the_line(excerpt.pedigree, Int(candidate.animal), back)] == 0
  } by {
    line_is_new(growth, candidate, back)
  }

  prove every slot in 1..after.members.size { after.is_right_slot(excerpt, candidates, slot) } by {
    keeps_slot(growth, candidate, slot)
  }

  prove every step in 1..after.step_count() {
    after.is_right_step(excerpt, chosen, count, step)
  } by {
    if step < before.step_count() {
      keeps_old_step(growth, candidate, step)
    } else {
      adds_new_step(growth, candidate, step)
    }
  }

  prove every animal in 0..after.places.size { after.is_right_place(excerpt, count, animal) } by {
    keeps_place(growth, candidate, animal)
  }
}

// The step holds the original of that animal of the excerpt.
spec fn Layout.holds(self, excerpt: Excerpt, step: Int, animal: Int) -> Bool {
  0 <= step < @animals.size and excerpt.originals.get(animal) == @animals[step]
}

proof fn slot_is_sound(
  layout: Layout,
  excerpt: Excerpt,
  whole: Pedigree,
  chosen: AnimalSet,
  candidates: [Candidate],
  slot: Int,
) {
  spec step = end_of(layout.members, slot) - 1

  require layout.is_right(excerpt, chosen, candidates), excerpt.is_from(whole)
  require are_candidates(excerpt.pedigree, chosen, candidates), 0 <= slot < layout.members.size

  claim layout.holds(excerpt, step, layout.number(excerpt, step))
  claim slot == 0 or whole.generation(Int(layout.animals[step])) == candidates[slot - 1].generation

  if slot == 0 { return }
  unfold layout.is_right_slot(excerpt, candidates, slot)
}

proof fn step_is_sound(
  layout: Layout,
  excerpt: Excerpt,
  whole: Pedigree,
  chosen: AnimalSet,
  candidates: [Candidate],
  step: Int,
) {
  spec heir = Int(layout.heirs.get(step) else 0)
  spec sire_step = end_of(layout.members, layout.sires.get(step) else 0) - 1
  spec dam_step = if step == first_of(layout.members, heir) {
    end_of(layout.members, foremother_of(layout.members, heir)) - 1
  } else {
    step - 1
  }

  spec animal = Int(layout.animals.get(step) else unknown)

  require layout.is_right(excerpt, chosen, candidates), excerpt.is_from(whole)
  require are_candidates(excerpt.pedigree, chosen, candidates), 1 <= step < layout.step_count()

  claim layout.is_right_step(excerpt, chosen, candidates.size + 1, step) and whole.has(animal)
  claim whole.sire(animal) == Int(layout.animals.get(sire_step) else unknown)
  claim whole.dam(animal) == Int(layout.animals.get(dam_step) else unknown)

  unfold layout.is_right(excerpt, chosen, candidates)
  unfold layout.is_right_step(excerpt, chosen, candidates.size + 1, step)
  prove animal == Int(excerpt.originals[layout.number(excerpt, step)])
  slot_is_sound(layout, excerpt, whole, chosen, candidates, layout.sires[step])
  prove layout.holds(excerpt, dam_step, layout.number(excerpt, dam_step)) by {
    slot_is_sound(layout, excerpt, whole, chosen, candidates, foremother_of(layout.members, heir))
  }
}
