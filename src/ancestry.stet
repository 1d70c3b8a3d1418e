// The part of a pedigree that traces pass through, laid out so that they touch little memory.
//
// Few rams breed, so most ewes are no sire's ancestor, and most of the rest lead to just one. A
// trace only keeps numbers for the *members*: the sires, and the ewes where maternal lines branch.
// A ewe with one offspring in the ancestry is only a *step* on the way down to a member, and a ewe
// with none is left out until her kinship is asked for.
import parallel
import ./animal_set { AnimalSet }
import ./pedigree { Animal, Pedigree, unknown }

// A member's position. Members are in order of generation, and slot 0 is the unknown parent.
pub type Slot = u32

// A position in the lists of steps. Step 0 is the unknown parent.
pub type Step = u32

// A maternal line has a member at least this often, which bounds the work of following one.
pub const longest_line = 64

pub type StepCount = u8 where 1 <= it <= longest_line

// Its steps go down its maternal line, from a daughter of `foremother` to the member itself.
pub data Member { foremother: Slot, first_step: Step, steps: StepCount }

pub type Ancestry {
  pub readonly pedigree: read Pedigree,
  pub readonly members: List<Member>,
  pub readonly generation_ends: List<Size>,  // Each generation's members are before this slot.

  // These have each step's animal, its sire, and the member that it leads to.
  pub readonly animals: List<Animal>,
  pub readonly sires: List<Slot>,
  pub readonly heirs: List<Slot>,

  // For each animal, this has its slot, or else `members.size` more than its step, or else 0.
  places: List<u32>,
}

// Lays out traces from the sources to the lambs, which have to include all of their own ancestors.
// The line of each of `ewes` will leave the ancestry at a member, and not at some other step.
pub fn Ancestry.new(
  pedigree: Pedigree,
  sources: [Animal],
  lambs: [Animal],
  ewes: [Animal] = [],
) -> Ancestry {
  var chosen = AnimalSet.new(pedigree.parents.size)
  for source in sources { chosen.add(source) }
  for lamb in lambs { chosen.add(pedigree.parents_of(lamb).sire) }
  if pedigree.generation_count > longest_line { cut_long_lines(pedigree, lambs, edit chosen) }

  included = pedigree.with_ancestors(chosen.list())
  var dams = AnimalSet.new(pedigree.parents.size)
  for animal in included.list() {
    dam = pedigree.parents_of(animal).dam
    if not dams.add(dam) { chosen.add(dam) }
  }

  for ewe in ewes {
    var foremother = ewe
    while foremother != unknown and not included.has(foremother) {
      foremother = pedigree.parents_of(foremother).dam
    }

    chosen.add(foremother)
  }

  chosen.add(unknown)
  lay_out(pedigree, chosen)
}

fn cut_long_lines(pedigree: Pedigree, lambs: [Animal], edit chosen: AnimalSet) {
  for lamb in lambs {
    dam = pedigree.parents_of(lamb).dam
    if pedigree.generation_of(dam) / longest_line != pedigree.generation_of(lamb) / longest_line {
      chosen.add(dam)
    }
  }
}

type Candidate { animal: Animal, generation: u32, steps: StepCount }

fn lay_out(pedigree: Pedigree, chosen: AnimalSet) -> Ancestry {
  from pedigree

  var candidates = parallel.map(chosen.list()[1..], animal => {
    var steps = 1, dam = pedigree.parents_of(animal).dam
    while not chosen.has(dam) { (steps, dam) = (steps + 1, pedigree.parents_of(dam).dam) }
    Candidate { animal, generation: u32(pedigree.generation_of(animal)), steps: u8(steps) }
  })

  // When neighbors have as many steps, the processor can predict where each one's loop ends.
  candidates.sort_by_int(each => Int(each.generation) * longest_line + Int(each.steps))

  step_count = 1 + candidates.sum(each => Int(each.steps))
  var members: List<Member> = [Member { foremother: 0, first_step: 0, steps: 1 }]
  var animals = List.filled(step_count, unknown), heirs = List<Slot>.filled(step_count, 0)
  var sires = List<Slot>.filled(step_count, 0)
  var places = List<u32>.filled(pedigree.parents.size, 0)
  var generation_ends: List<Size> = [1], first_step = 1
  for Candidate { animal: member, generation, steps } in candidates {
    slot = u32(members.size)
    var animal = member
    for step in reverse first_step..first_step + Int(steps) {
      parents = pedigree.parents_of(animal)
      (animals[step], sires[step], heirs[step]) = (animal, places[Int(parents.sire)], slot)
      places[Int(animal)] = u32(candidates.size + 1 + step)
      animal = parents.dam
    }

    places[Int(member)] = slot
    members.push(Member { foremother: places[Int(animal)], first_step: u32(first_step), steps })
    first_step += Int(steps)
    generation_ends.grow_to(Int(generation) + 1, Int(slot))
    generation_ends[generation] = members.size
  }

  Ancestry { pedigree, members, generation_ends, animals, sires, heirs, places }
}

pub fn Ancestry.place(self, animal: Animal) -> u32 { @places[Int(animal)] }

pub fn Ancestry.is_member(self, animal: Animal) -> Bool {
  place = @places[Int(animal)]
  (place < @members.size) & ((place != 0) | (animal == unknown))
}

pub fn Ancestry.slot(self, member: Animal) -> Slot {
  require @is_member(member)

  @places[Int(member)]
}

// Returns the step of a ewe that isn't a member, or 0 if she's left out.
pub fn Ancestry.step(self, ewe: Animal) -> Step {
  u32(max(Int(@places[Int(ewe)]) - @members.size, 0))
}

pub fn Ancestry.generation_of(self, member: Slot) -> Size {
  @generation_ends.partition_point(end => end <= member)
}

pub fn Member.end_step(self) -> Size { Int(@first_step) + Int(@steps) }

// Each bit of the marks stands for a set of members. This adds their ancestors to all of the sets.
pub fn Ancestry.mark_ancestors(self, edit marks: [u32]) {
  for slot in reverse 1..marks.size {
    mark = marks[slot]
    member = @members[slot]
    marks[member.foremother] |= mark
    for sire in @sires[Int(member.first_step)..member.end_step()] { marks[sire] |= mark }
  }
}

pub fn Ancestry.prefetch(self, animal: Animal) { @places.prefetch(Int(animal)) }
