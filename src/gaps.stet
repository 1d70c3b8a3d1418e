// Finds missing ancestry. An unknown parent counts as related to nobody, so a gap can hide kinship.
import ./pedigree { Animal, Pedigree }

pub type Depth = Int where it >= 1

// An animal's nearest unknown ancestor. A grandparent is 2 generations back.
pub type Gap = sire | dam | both_parents | ancestor(generations_back: Int)

pub type Gaps {
  pedigree: read Pedigree,
  complete_generations: List<u32>,  // This is indexed by Animal.
  depth: Depth,
}
  claim every animal, complete in @complete_generations {
    is_complete_for(@pedigree, animal, complete)
  }

// None of the animal's ancestors is unknown, for that many generations back.
spec fn is_known_for(pedigree: Pedigree, animal: Int, generations: Int) -> Bool {
  decreases generations

  if generations <= 0 { return true }
  (sire, dam) = (pedigree.sire(animal), pedigree.dam(animal))
  sire != 0
    and dam != 0
    and is_known_for(pedigree, sire, generations - 1)
    and is_known_for(pedigree, dam, generations - 1)
}

// The animal's ancestors are known for that many generations, and no more.
spec fn is_complete_for(pedigree: Pedigree, animal: Int, generations: Int) -> Bool {
  is_known_for(pedigree, animal, generations)
    and not is_known_for(pedigree, animal, generations + 1)
}

proof fn is_known_for_fewer(pedigree: Pedigree, animal: Int, fewer: Int, more: Int) {
  decreases fewer
  claim if fewer <= more and is_known_for(pedigree, animal, more) {
    is_known_for(pedigree, animal, fewer)
  }

  if fewer > 0 {
    is_known_for_fewer(pedigree, pedigree.sire(animal), fewer - 1, more - 1)
    is_known_for_fewer(pedigree, pedigree.dam(animal), fewer - 1, more - 1)
  }
}

// Only a gap within `depth` generations is flagged, since every pedigree ends somewhere.
pub fn Gaps.new(pedigree: Pedigree, depth: Depth) -> Gaps {
  claim result.pedigree == pedigree and result.depth == depth

  var complete = List<u32>.filled(pedigree.parents.size, 0)
  order = pedigree.order()
  for animal in 1..order.end {
    invariant every done in 0..animal { is_complete_for(pedigree, done, complete[done]) }

    complete[animal] = count_complete(pedigree, complete, Animal(animal))
  }

  for at, animal in order.rest {
    invariant every done in 0..complete.size {
      is_complete_for(pedigree, done, complete[done]) or order.rest[at..].has(Animal(done))
    }

    complete[Int(animal)] = count_complete(pedigree, complete, animal)
  }

  Gaps { pedigree, complete_generations: complete, depth }
}

inline fn count_complete(pedigree: Pedigree, complete: [u32], lamb: Animal) -> u32 {
  spec sire = pedigree.sire(Int(lamb))
  spec dam = pedigree.dam(Int(lamb))
  proved require complete.size == pedigree.parents.size
  proved require is_complete_for(pedigree, sire, complete[sire])
  proved require is_complete_for(pedigree, dam, complete[dam])
  claim is_complete_for(pedigree, Int(lamb), result)

  parents = pedigree.parents_of(lamb)
  least = min(complete[Int(parents.sire)], complete[Int(parents.dam)])
  proof is_known_for_fewer(pedigree, sire, least, complete[sire])
  least + u32(parents.are_known())
}

// Returns how many generations back all of the animal's ancestors are known.
pub fn Gaps.complete_generations_of(self, animal: Animal) -> Size {
  claim is_complete_for(@pedigree, Int(animal), result)

  @complete_generations[Int(animal)]
}

pub fn Gaps.flagged(self, animal: Animal) -> Gap? {
  spec sire = @pedigree.sire(Int(animal))
  spec dam = @pedigree.dam(Int(animal))

  // An animal is flagged just when an ancestor within the depth is unknown.
  claim (result is none) == is_known_for(@pedigree, Int(animal), @depth)

  // The flag names the nearest gap.
  claim if result is some(gap) {
    match gap {
      :sire => sire == 0 and dam != 0
      :dam => sire != 0 and dam == 0
      :both_parents => sire == 0 and dam == 0
      :ancestor(back) => back >= 2 and is_complete_for(@pedigree, Int(animal), back - 1)
    }
  }

  complete = @complete_generations_of(animal)
  proof is_known_for_fewer(@pedigree, Int(animal), @depth, complete)
  if complete >= @depth { return none }
  if complete > 0 { return :ancestor(complete + 1) }

  parents = @pedigree.parents_of(animal)
  if parents.dam != pedigree.unknown { return :sire }
  if parents.sire != pedigree.unknown { return :dam }
  :both_parents
}

pub fn Gap.add_note(self, edit out: List<u8>) {
  match self {
    :sire => out.extend("missing sire")
    :dam => out.extend("missing dam")
    :both_parents => out.extend("missing both parents")
    :ancestor(2) => out.extend("missing a grandparent")
    :ancestor(3) => out.extend("missing a great-grandparent")
    :ancestor(back) => out.extend("missing an ancestor {back} generations back")
  }
}
