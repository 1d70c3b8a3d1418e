// The part of a pedigree that traces pass through, laid out so that they touch little memory.
//
// Few rams breed, so most ewes are no sire's ancestor, and most of the rest lead to just one. A
// trace only keeps numbers for the *members*: the sires, and the ewes where maternal lines branch.
// A ewe with one offspring in the ancestry is only a *step* on the way down to a member, and a ewe
// with none is left out until her kinship is asked for.
part proofs/layout

import ./animal_set { AnimalSet }
import ./excerpt { Excerpt }
import ./pedigree { Animal, Parents, Pedigree, max_animals, unknown }

// A member's position. Members are in order of generation, and slot 0 is the unknown parent.
pub type Slot = u32

// A position in the lists of steps. Step 0 is the unknown parent.
pub type Step = u32

// A maternal line has a member at least this often, which bounds the work of following one.
pub const longest_line = 64

pub type StepCount = u8 where 1 <= it <= longest_line

// Its steps go down its maternal line, from a daughter of `foremother` to the member itself.
pub data Member { foremother: Slot, first_step: Step, steps: StepCount }

pub type Ancestry {
  pub readonly members: List<Member>,
  pub readonly generation_ends: List<Size>,  // Each generation's members are before this slot.

  // These have each step's animal, its sire, and the member that it leads to.
  pub readonly animals: List<Animal>,
  pub readonly sires: List<Slot>,
  pub readonly heirs: List<Slot>,

  // For each animal in the excerpt, this has its slot, or else `members.size` more than its step.
  excerpt: Excerpt,
  places: List<u32>,

  pub readonly pedigree: ProofOnly<Pedigree>,
}
  claim @is_true_to_pedigree()

// Lays out traces from the sources, or from any sire, to any animal in the pedigree. The line of
// each of `ewes` will leave the ancestry at a member, and not at some other step.
pub fn Ancestry.new(pedigree: Pedigree, sources: [Animal] = [], ewes: [Animal] = []) -> Ancestry {
  claim identical(result.pedigree, pedigree)
  claim every ewe in ewes { result.leaves_at_member(Int(ewe)) }

  roots = find_roots(pedigree, sources)
  excerpt = Excerpt.new(pedigree, roots)
  var chosen = choose_members(excerpt, roots, proof_only(pedigree))
  for at, ewe in ewes {
    invariant every earlier in ewes[..at] {
      chosen.holds(first_included(pedigree, excerpt, Int(earlier)))
    }

    var foremother = ewe
    while foremother != unknown and excerpt.number_of(foremother) == unknown {
      invariant first_included(pedigree, excerpt, Int(foremother))
        == first_included(pedigree, excerpt, Int(ewe))

      foremother = pedigree.parents_of(foremother).dam
    }

    chosen.add(excerpt.number_of(foremother))
  }

  ancestry = Ancestry.of(excerpt, chosen, proof_only(pedigree))
  prove every ewe in ewes { ancestry.leaves_at_member(Int(ewe)) } by {
    leaves_where_chosen(ancestry, chosen, Int(ewe))
  }

  ancestry
}

fn find_roots(pedigree: Pedigree, sources: [Animal]) -> List<Animal> {
  claim every lamb in 0..pedigree.parents.size { result.has(Animal(pedigree.sire(lamb))) }

  var wanted = AnimalSet.new(pedigree.parents.size)
  for source in sources { wanted.add(source) }
  if pedigree.generation_count >= longest_line { cut_long_lines(pedigree, edit wanted) }
  for lamb in 0..pedigree.parents.size {
    invariant every earlier in 0..lamb { wanted.holds(pedigree.sire(earlier)) }

    wanted.add(pedigree.parents_of(Animal(lamb)).sire)
  }

  wanted.list()
}

// Returns the roots, and the ewes that have several lambs in the excerpt, by their numbers there.
fn choose_members(excerpt: Excerpt, roots: [Animal], whole: ProofOnly<Pedigree>) -> AnimalSet {
  proved require excerpt.is_from(whole)
  proved require every lamb in 0..whole.parents.size { roots.has(Animal(whole.sire(lamb))) }
  claim can_be_members(excerpt.pedigree, result)

  included = excerpt.pedigree
  var chosen = AnimalSet.new(included.parents.size), dams = AnimalSet.new(included.parents.size)
  for at, animal in roots {
    invariant every earlier in roots[..at] { chosen.holds(excerpt.number(Int(earlier))) }

    chosen.add(excerpt.number_of(animal))
  }

  prove every lamb in 0..included.parents.size { chosen.holds(included.sire(lamb)) } by {
    prove roots.has(Animal(whole.sire(Int(excerpt.originals[lamb]))))
  }

  for lamb in 0..included.parents.size {
    invariant chosen.holds(0)
      and every each in 0..included.parents.size { chosen.holds(included.sire(each)) }
    invariant every later in 0..lamb {
      dam = included.dam(later)
      dams.holds(dam)
        and (chosen.holds(dam) or every earlier in 0..later { included.dam(earlier) != dam })
    }

    dam = included.parents_of(Animal(lamb)).dam
    if not dams.add(dam) { chosen.add(dam) }
  }

  chosen
}

fn cut_long_lines(pedigree: Pedigree, edit wanted: AnimalSet) {
  for lamb, Parents { dam, .. } in pedigree.parents {
    band = pedigree.generation_of(Animal(lamb)) / longest_line
    if pedigree.generation_of(dam) / longest_line != band { wanted.add(dam) }
  }
}

type Candidate { animal: Animal, generation: u32, steps: StepCount }

// The chosen animals are numbered as in the excerpt, and the first is the unknown parent.
fn list_candidates(included: Pedigree, chosen: AnimalSet) -> List<Candidate> {
  proved require chosen.holds(0)
  claim are_candidates(included, chosen, result)

  animals = chosen.list()
  var candidates = animals[1..].map(animal => Candidate.new(included, chosen, animal))

  // When neighbors have as many steps, the processor can predict where each one's loop ends.
  candidates.sort_by_int(each => Int(each.generation) * longest_line + Int(each.steps))
  candidates
}

inline fn Candidate.new(included: Pedigree, chosen: AnimalSet, animal: Animal) -> Candidate {
  claim result.animal == animal
  claim if animal != unknown and chosen.holds(Int(animal)) { result.is_right(included, chosen) }

  var steps = 1, dam = included.parents_of(animal).dam
  while not chosen.has(dam) {
    invariant Int(dam) == up_the_line(included, Int(animal), steps)

    (steps, dam) = (steps + 1, included.parents_of(dam).dam)
  }

  Candidate { animal, generation: u32(included.generation_of(animal)), steps: u8(steps) }
}

// An Ancestry's lists, while they're being filled in.
type Layout {
  members: List<Member>,
  animals: List<Animal>,
  sires: List<Slot>,
  heirs: List<Slot>,
  places: List<u32>,
}

fn lay_out(
  excerpt: Excerpt,
  candidates: [Candidate],
  whole: ProofOnly<Pedigree>,
  chosen: ProofOnly<AnimalSet>,
) -> Layout {
  proved require excerpt.is_from(whole) and can_be_members(excerpt.pedigree, chosen)
  proved require are_candidates(excerpt.pedigree, chosen, candidates)
  claim result.members.size == candidates.size + 1 and result.is_right(excerpt, chosen, candidates)

  step_count = excerpt.originals.size
  var layout = Layout {
    members: [Member { foremother: 0, first_step: 0, steps: 1 }],
    animals: List.filled(step_count, unknown),
    sires: List.filled(step_count, 0),
    heirs: List.filled(step_count, 0),
    places: List.filled(step_count, 0),
  }

  for at in 0..candidates.size {
    spec before = layout
    layout.add_line(excerpt, candidates[at], candidates.size + 1)
    proof line_keeps_it_right(
      Growth { before, after: layout, excerpt, chosen, candidates },
      whole,
      candidates[at],
    )
  }

  layout
}

inline fn Layout.add_line(edit self, excerpt: Excerpt, candidate: Candidate, member_count: Size) {
  proved require @has_right_start(excerpt, member_count) and @members.size < member_count
  proved require every back in 0..Int(candidate.steps) {
    excerpt.pedigree.has(up_the_line(excerpt.pedigree, Int(candidate.animal), back))
  }

  claim has_added_line(old self, self, excerpt, candidate, member_count)

  (slot, first_step) = (u32(@members.size), @members[@members.size - 1].end_step())
  end_step = first_step + Int(candidate.steps)
  var animal = candidate.animal
  for step in reverse first_step..end_step {
    invariant Int(animal) == up_the_line(excerpt.pedigree, Int(candidate.animal), end_step - step)
    invariant @members == old @members
      and has_added_steps(old self, self, excerpt, candidate, member_count, step)

    Parents { sire, dam } = excerpt.pedigree.parents_of(animal)
    @animals[step] = excerpt.originals[Int(animal)]
    (@sires[step], @heirs[step]) = (@places[Int(sire)], slot)
    @places[Int(animal)] = if step == end_step - 1 { slot } else { u32(member_count + step) }
    animal = dam
  }

  @members.push(Member {
    foremother: @places[Int(animal)],
    first_step: u32(first_step),
    steps: candidate.steps,
  })
}

fn find_generation_ends(candidates: [Candidate]) -> List<Size> {
  proved require every later in 0..candidates.size {
    candidates[later].generation > 0 and every earlier in 0..later {
      candidates[earlier].generation <= candidates[later].generation
    }
  }

  claim are_generation_ends(result, candidates, candidates.size)

  var ends: List<Size> = [1]
  for at, Candidate { generation, .. } in candidates {
    ends.grow_to(Int(generation) + 1, at + 1)
    ends[generation] = at + 2
  }

  ends
}

fn Ancestry.of(
  take excerpt: Excerpt,
  chosen: AnimalSet,
  pedigree: ProofOnly<Pedigree>,
) -> Ancestry {
  proved require excerpt.is_from(pedigree) and can_be_members(excerpt.pedigree, chosen)
  claim identical(result.pedigree, pedigree) and identical(result.excerpt, old excerpt)
  claim result.has_members(chosen)

  candidates = list_candidates(excerpt.pedigree, chosen)
  generation_ends = find_generation_ends(candidates)
  layout = lay_out(excerpt, candidates, pedigree, proof_only(chosen))
  spec laid = layout
  prove every animal in 1..layout.places.size {
    if chosen.holds(animal) { 0 < layout.places[animal] < layout.members.size }
  } by {
    is_placed(layout, excerpt, chosen, candidates, animal)
  }

  Layout { members, animals, sires, heirs, places } = take layout
  ancestry = Ancestry { members, generation_ends, animals, sires, heirs, excerpt, places, pedigree }
  prove every slot in 1..laid.members.size { ancestry.is_sound_slot(slot) }
  prove every step in 1..ancestry.step_count() { ancestry.is_sound_step(step) } by {
    step_is_sound(laid, ancestry.excerpt, pedigree, chosen, candidates, step)
  }

  prove every animal in 0..pedigree.parents.size { ancestry.is_sound_place(animal) } by {
    prove laid.is_right_place(
      ancestry.excerpt,
      candidates.size + 1,
      ancestry.excerpt.number(animal),
    )
  }

  prove every slot in 1..laid.members.size {
    ancestry.generation(slot) == candidates[slot - 1].generation
  } by {
    slot_is_sound(laid, ancestry.excerpt, pedigree, chosen, candidates, slot)
  }

  prove ancestry.has_sound_generations()
  ancestry
}

// A member has only a slot, and any other animal has only a step, which is 0 if it's left out.
pub data Place { is_member: Bool, slot: Slot, step: Step }

pub inline fn Ancestry.place(self, animal: Animal) -> Place {
  claim result.is_member == @is_member(Int(animal))
  claim if Int(animal) < @pedigree.parents.size {
    if result.is_member {
      result.slot < @members.size and @member(result.slot) == Int(animal)
    } else {
      result.step == @step_of(Int(animal))
    }
  }

  place = @places[Int(@excerpt.number_of(animal))]
  is_member = (place < @members.size) & ((place != 0) | (animal == unknown))
  Place { is_member, slot: place, step: u32(max(Int(place) - @members.size, 0)) }
}

pub inline fn Ancestry.slot(self, member: Animal) -> Slot {
  claim if Int(member) < @pedigree.parents.size {
    result < @members.size and @member(result) == Int(member)
  }

  place = @place(member)
  if place.is_member { place.slot } else { panic("every source and every sire is a member") }
}

pub fn Ancestry.generation_of(self, member: Slot) -> Size {
  claim if member < @members.size { result == @generation(member) }

  @generation_ends.partition_point(end => end <= member)
}

pub fn Member.end_step(self) -> Size { Int(@first_step) + Int(@steps) }

// The first mark has every bit that the second has.
pub spec fn covers(wide: u32, narrow: u32) -> Bool { wide & narrow == narrow }

pub spec fn Ancestry.has_marked_parents(self, marks: [u32], slot: Int) -> Bool {
  mark = marks.get(slot) else 0
  has_mark(marks, @foremother(slot), mark)
    and every step in @first(slot)..@end(slot) { has_mark(marks, @sire(step), mark) }
}

// The unknown parent needs no mark.
pub spec fn has_mark(marks: [u32], slot: Int, mark: u32) -> Bool {
  slot == 0 or covers(marks.get(slot) else 0, mark)
}

// Only the marks before `first` have changed, and those have only gained bits.
pub spec fn has_grown(before: [u32], after: [u32], first: Int) -> Bool {
  after.size == before.size and every slot, mark in after {
    if slot < first { covers(mark, before[slot]) } else { mark == before[slot] }
  }
}

pub spec fn Ancestry.has_parents_before(self, slot: Int, first: Int) -> Bool {
  @foremother(slot) < first and every step in @first(slot)..@end(slot) { @sire(step) < first }
}

// Each bit of the marks stands for a set of members. This hands the marks of the slots from `start`
// up to `end` on to their parents. They have to be of one generation, which begins at `first`.
pub inline fn Ancestry.mark_parents(
  self,
  edit marks: [u32],
  start: Size,
  end: Size,
  first: ProofOnly<Int>,
) {
  proved require first <= start and every slot in start..end { @has_parents_before(slot, first) }
  claim has_grown(old marks, marks, first)
  claim every slot in start..end { @has_marked_parents(marks, slot) }

  for slot in start..end {
    invariant every earlier in start..slot { @has_marked_parents(marks, earlier) }

    @mark_parents_of(edit marks, slot, first)
  }
}

inline fn Ancestry.mark_parents_of(self, edit marks: [u32], slot: Size, first: ProofOnly<Int>) {
  proved require first <= slot and @has_parents_before(slot, first)
  claim has_grown(old marks, marks, first) and @has_marked_parents(marks, slot)

  (mark, member) = (marks[slot], @members[slot])
  marks[member.foremother] |= mark
  for at, sire in @sires[Int(member.first_step)..member.end_step()] {
    invariant has_grown(old marks, marks, first) and covers(marks[member.foremother], mark)
    invariant every step in @first(slot)..@first(slot) + at {
      covers(marks.get(@sire(step)) else 0, mark)
    }

    marks[sire] |= mark
  }
}
