// The part of a pedigree that traces pass through, laid out so that they touch little memory.
//
// Few rams breed, so most ewes are no sire's ancestor, and most of the rest lead to just one. A
// trace only keeps numbers for the *members*: the sires, and the ewes where maternal lines branch.
// A ewe with one offspring in the ancestry is only a *step* on the way down to a member, and a ewe
// with none is left out until her kinship is asked for.
import ./animal_set { AnimalSet }
import ./excerpt { Excerpt }
import ./pedigree { Animal, Parents, Pedigree, unknown }

// A member's position. Members are in order of generation, and slot 0 is the unknown parent.
pub type Slot = u32

// A position in the lists of steps. Step 0 is the unknown parent.
pub type Step = u32

// A maternal line has a member at least this often, which bounds the work of following one.
pub const longest_line = 64

pub type StepCount = u8 where 1 <= it <= longest_line

// Its steps go down its maternal line, from a daughter of `foremother` to the member itself.
pub data Member { foremother: Slot, first_step: Step, steps: StepCount }

pub type Ancestry {
  pub readonly members: List<Member>,
  pub readonly generation_ends: List<Size>,  // Each generation's members are before this slot.

  // These have each step's animal, its sire, and the member that it leads to.
  pub readonly animals: List<Animal>,
  pub readonly sires: List<Slot>,
  pub readonly heirs: List<Slot>,

  // For each animal in the excerpt, this has its slot, or else `members.size` more than its step.
  excerpt: Excerpt,
  places: List<u32>,
}

// Lays out traces from the sources, or from any sire, to any animal in the pedigree. The line of
// each of `ewes` will leave the ancestry at a member, and not at some other step.
pub fn Ancestry.new(pedigree: Pedigree, sources: [Animal] = [], ewes: [Animal] = []) -> Ancestry {
  var wanted = AnimalSet.new(pedigree.parents.size)
  for source in sources { wanted.add(source) }
  for parents in pedigree.parents { wanted.add(parents.sire) }
  if pedigree.generation_count >= longest_line { cut_long_lines(pedigree, edit wanted) }

  roots = wanted.list()
  excerpt = Excerpt.new(pedigree, roots)
  var chosen = AnimalSet.new(excerpt.originals.size), dams = AnimalSet.new(excerpt.originals.size)
  for animal in roots { chosen.add(excerpt.number_of(animal)) }
  for parents in excerpt.pedigree.parents {
    if not dams.add(parents.dam) { chosen.add(parents.dam) }
  }

  for ewe in ewes {
    var foremother = ewe
    while foremother != unknown and excerpt.number_of(foremother) == unknown {
      foremother = pedigree.parents_of(foremother).dam
    }

    chosen.add(excerpt.number_of(foremother))
  }

  lay_out(excerpt, chosen)
}

fn cut_long_lines(pedigree: Pedigree, edit wanted: AnimalSet) {
  for lamb, Parents { dam, .. } in pedigree.parents {
    band = pedigree.generation_of(Animal(lamb)) / longest_line
    if pedigree.generation_of(dam) / longest_line != band { wanted.add(dam) }
  }
}

type Candidate { animal: Animal, generation: u32, steps: StepCount }

// The chosen animals are numbered as in the excerpt, and the first is the unknown parent.
fn lay_out(take excerpt: Excerpt, chosen: AnimalSet) -> Ancestry {
  included = excerpt.pedigree
  var candidates = chosen.list()[1..].map(animal => {
    var steps = 1, dam = included.parents_of(animal).dam
    while not chosen.has(dam) { (steps, dam) = (steps + 1, included.parents_of(dam).dam) }
    Candidate { animal, generation: u32(included.generation_of(animal)), steps: u8(steps) }
  })

  // When neighbors have as many steps, the processor can predict where each one's loop ends.
  candidates.sort_by_int(each => Int(each.generation) * longest_line + Int(each.steps))

  step_count = included.parents.size
  var members: List<Member> = [Member { foremother: 0, first_step: 0, steps: 1 }]
  var animals = List.filled(step_count, unknown), heirs = List<Slot>.filled(step_count, 0)
  var sires = List<Slot>.filled(step_count, 0), places = List<u32>.filled(step_count, 0)
  var generation_ends: List<Size> = [1], first_step = 1
  for Candidate { animal: member, generation, steps } in candidates {
    slot = u32(members.size)
    var animal = member
    for step in reverse first_step..first_step + Int(steps) {
      Parents { sire, dam } = included.parents_of(animal)
      animals[step] = excerpt.originals[Int(animal)]
      (sires[step], heirs[step]) = (places[Int(sire)], slot)
      places[Int(animal)] = u32(candidates.size + 1 + step)
      animal = dam
    }

    places[Int(member)] = slot
    members.push(Member { foremother: places[Int(animal)], first_step: u32(first_step), steps })
    first_step += Int(steps)
    generation_ends.grow_to(Int(generation) + 1, Int(slot))
    generation_ends[generation] = members.size
  }

  Ancestry { members, generation_ends, animals, sires, heirs, excerpt, places }
}

// A member has only a slot, and any other animal has only a step, which is 0 if it's left out.
pub data Place { is_member: Bool, slot: Slot, step: Step }

pub inline fn Ancestry.place(self, animal: Animal) -> Place {
  place = @places[Int(@excerpt.number_of(animal))]
  is_member = (place < @members.size) & ((place != 0) | (animal == unknown))
  Place { is_member, slot: place, step: u32(max(Int(place) - @members.size, 0)) }
}

pub inline fn Ancestry.slot(self, member: Animal) -> Slot {
  place = @place(member)
  if place.is_member { place.slot } else { panic("every source and every sire is a member") }
}

pub fn Ancestry.generation_of(self, member: Slot) -> Size {
  @generation_ends.partition_point(end => end <= member)
}

pub fn Member.end_step(self) -> Size { Int(@first_step) + Int(@steps) }

// Each bit of the marks stands for a set of members. This hands the marks of the slots from `start`
// up to `end` on to their parents, and they have to be of one generation.
pub inline fn Ancestry.mark_parents(self, edit marks: [u32], start: Size, end: Size) {
  for slot in start..end {
    mark = marks[slot]
    member = @members[slot]
    marks[member.foremother] |= mark
    for sire in @sires[Int(member.first_step)..member.end_step()] { marks[sire] |= mark }
  }
}
