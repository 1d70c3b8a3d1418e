// The maternal lines of some animals, the targets, from each one up to a member of an Ancestry. A
// trace only has numbers for members, and a target's kinship is worked out from those.
import ./ancestry { Ancestry, Slot, Step }
import ./pedigree { Animal, Parents, Pedigree }
import ./routes { visits }

// One animal on a target's line. Its step is 0 if it's left out of the ancestry.
pub data Link { target: u32, sire: Slot, step: Step }

pub type Lines {
  // Each target's line ends at this member. A member's own line has no links.
  pub readonly foremothers: List<Slot>,

  // All the targets come first, then their dams, and so on. Following the lines side by side lets
  // the processor fetch many animals at once.
  pub readonly links: List<Link>,

  pub readonly ancestry: ProofOnly<Ancestry>,

  // The animal that each line has reached, before each link and after the last.
  pub readonly stages: ProofOnly<List<List<Animal>>>,
}
  claim are_followed(@ancestry, @stages, @links) and @foremothers.size == @stages[0].size
  claim every target, animal in @stages[@links.size] {
    ends_at(@ancestry, @foremothers, target, animal)
  }

pub spec fn Lines.targets(self) -> List<Animal> { @stages[0] }

pub spec fn are_followed(ancestry: Ancestry, stages: [List<Animal>], links: [Link]) -> Bool {
  stages.size == links.size + 1
    and (every stage in stages { stage.size == stages[0].size })
    and every at, link in links {
      is_link(ancestry, link, stages[0], stages[at], stages[at + 1])
    }
}

// The link takes one line from an animal to its dam, and leaves the others where they were.
pub spec fn is_link(
  ancestry: Ancestry,
  link: Link,
  targets: [Animal],
  before: [Animal],
  after: [Animal],
) -> Bool {
  opaque

  if link.target >= min(before.size, targets.size) { return false }
  animal = Int(before[link.target])
  ancestry.pedigree.has(animal)
    and link.sire < ancestry.members.size
    and ancestry.member(link.sire) == ancestry.pedigree.sire(animal)
    and link.step == ancestry.step_of(animal)
    and (link.step == 0 or not ancestry.leaves_at_member(Int(targets[link.target])))
    and after == before.with_item_at(link.target, Animal(ancestry.pedigree.dam(animal)))
}

pub spec fn ends_at(ancestry: Ancestry, foremothers: [Slot], target: Int, animal: Animal) -> Bool {
  foremothers.get(target) is some(slot)
    and slot < ancestry.members.size
    and ancestry.member(slot) == Int(animal)
}

spec fn can_reach(ancestry: Ancestry, targets: [Animal], reached: [Animal]) -> Bool {
  reached.size == targets.size and every target, animal in reached {
    Int(animal) < ancestry.pedigree.parents.size
      and (ancestry.leaves_at_member(Int(animal))
        or not ancestry.leaves_at_member(Int(targets[target])))
  }
}

type Cursor { target: u32, animal: Animal, step: Step = 0 }

// Each cursor is on a line of its own, and the lines that have none have ended.
spec fn are_cursors(
  ancestry: Ancestry,
  cursors: [Cursor],
  foremothers: [Slot],
  reached: [Animal],
) -> Bool {
  (every later, cursor in cursors {
    reached.get(cursor.target) == cursor.animal
      and every earlier in 0..later { cursors[earlier].target < cursor.target }
  })
    and every target, animal in reached {
      ends_at(ancestry, foremothers, target, animal)
        or any cursor in cursors { cursor.target == target }
    }
}

spec fn Cursor.is_unfinished(self, ancestry: Ancestry) -> Bool {
  not ancestry.is_member(Int(@animal)) and @step == ancestry.step_of(Int(@animal))
}

pub simd fn Lines.new(pedigree: Pedigree, ancestry: Ancestry, targets: [Animal]) -> Lines {
  proved require identical(ancestry.pedigree, pedigree)
  proved require every target in targets { Int(target) < pedigree.parents.size }
  claim identical(result.ancestry, ancestry) and result.targets() == targets

  var foremothers = List<Slot>.filled(targets.size, 0), links = List<Link>()
  links.reserve(4 * targets.size)
  var cursors = List.filled_by(targets.size, at => Cursor { target: u32(at), animal: targets[at] })
  spec var reached: List<Animal> = targets
  spec var stages: List<List<Animal>> = [reached]
  while not cursors.is_empty() {
    invariant are_followed(ancestry, stages, links)
      and stages[0] == targets
      and stages[links.size] == reached
    invariant can_reach(ancestry, targets, reached)
      and are_cursors(ancestry, cursors, foremothers, reached)

    drop_finished(pedigree, ancestry, edit cursors, edit foremothers, proof_only(reached))
    spec unfinished = cursors
    for at in 0..cursors.size {
      invariant are_followed(ancestry, stages, links)
        and stages[0] == targets
        and stages[links.size] == reached
      invariant can_reach(ancestry, targets, reached) and cursors.size == unfinished.size

      Cursor { target, animal, step } = cursors[at]
      Parents { sire, dam } = pedigree.parents_of(animal)
      link = Link { target, sire: ancestry.slot(sire), step }
      links.push(link)
      cursors[at].animal = dam
      spec reached = reached.with_item_at(target, dam)
      spec stages = stages + [reached]
    }
  }

  Lines { foremothers, links, ancestry: proof_only(ancestry), stages: proof_only(stages) }
}

// Every cursor is stored, but only those that haven't reached a member are counted, which takes no
// branch.
inline fn drop_finished(
  pedigree: Pedigree,
  ancestry: Ancestry,
  edit cursors: List<Cursor>,
  edit foremothers: [Slot],
  reached: ProofOnly<List<Animal>>,
) {
  proved require are_cursors(ancestry, cursors, foremothers, reached)
  proved require every animal in reached { Int(animal) < ancestry.pedigree.parents.size }
  claim are_cursors(ancestry, cursors, foremothers, reached)
  claim every cursor in cursors { cursor.is_unfinished(ancestry) }

  var unfinished = 0
  spec all = cursors
  for at in 0..cursors.size {
    invariant 0 <= unfinished <= at and cursors.size == all.size
    invariant every later in at..all.size { cursors[later] == all[later] }
    invariant every kept in 0..unfinished {
      cursor = cursors[kept]
      cursor.is_unfinished(ancestry)
        and reached.get(cursor.target) == cursor.animal
        and cursor.target <= all[at - 1].target
        and every earlier in 0..kept { cursors[earlier].target < cursor.target }
    }

    invariant every line, animal in reached {
      ends_at(ancestry, foremothers, line, animal)
        or (any kept in 0..unfinished { cursors[kept].target == line })
        or any later in at..all.size { all[later].target == line }
    }

    Cursor { target, animal, .. } = cursors[at]
    pedigree.parents.prefetch(Int(animal))
    place = ancestry.place(animal)
    foremothers[target] = place.slot
    cursors[unfinished] = Cursor { target, animal, step: place.step }
    unfinished += Int(not place.is_member)
  }

  cursors.truncate(unfinished)
}

// Returns the members that the targets' kinship is worked out from.
pub fn Lines.members(self) -> List<Slot> {
  claim result == @needs()

  @foremothers + @links.map(link => link.sire)
}

pub spec fn Lines.needs(self) -> List<Slot> { @foremothers + @links.map(link => link.sire) }

pub proof fn Lines.needs_are_enough(self, slots: [Slot]) {
  require every slot in @needs() { slot >= @ancestry.members.size or visits(slots, slot) }
  claim @are_reached_by(@ancestry, slots)
}

pub spec fn Lines.are_reached_by(self, ancestry: Ancestry, slots: [Slot]) -> Bool {
  identical(@ancestry, ancestry)
    and (every slot in @foremothers { slot >= ancestry.members.size or visits(slots, slot) })
    and every link in @links {
      link.sire >= ancestry.members.size or visits(slots, link.sire)
    }
}
