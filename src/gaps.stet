// Finds missing ancestry. An unknown parent counts as related to nobody, so a gap can hide kinship.
import ./pedigree { Animal, Pedigree }

pub type Depth = Int where it >= 1

// An animal's nearest unknown ancestor. A grandparent is 2 generations back.
pub type Gap = sire | dam | both_parents | ancestor(generations_back: Int)

pub type Gaps {
  pedigree: read Pedigree,
  complete_generations: List<u32>,  // This is indexed by Animal.
  depth: Depth,
}

// Only a gap within `depth` generations is flagged, since every pedigree ends somewhere.
pub fn Gaps.new(pedigree: Pedigree, depth: Depth) -> Gaps {
  var complete_generations = List<u32>.filled(pedigree.parents.size, 0)
  pedigree.each_in_order(animal => {
    parents = pedigree.parents_of(animal)
    least = min(complete_generations[Int(parents.sire)], complete_generations[Int(parents.dam)])
    complete_generations[Int(animal)] = least + u32(parents.are_known())
  })

  Gaps { pedigree, complete_generations, depth }
}

// Returns how many generations back all of the animal's ancestors are known.
pub fn Gaps.complete_generations_of(self, animal: Animal) -> Size {
  @complete_generations[Int(animal)]
}

pub fn Gaps.flagged(self, animal: Animal) -> Gap? {
  complete = @complete_generations_of(animal)
  if complete >= @depth { return none }
  if complete > 0 { return :ancestor(complete + 1) }

  parents = @pedigree.parents_of(animal)
  if parents.dam != pedigree.unknown { return :sire }
  if parents.sire != pedigree.unknown { return :dam }
  :both_parents
}

pub fn Gap.add_note(self, edit out: List<u8>) {
  match self {
    :sire => out.extend("missing sire")
    :dam => out.extend("missing dam")
    :both_parents => out.extend("missing both parents")
    :ancestor(2) => out.extend("missing a grandparent")
    :ancestor(3) => out.extend("missing a great-grandparent")
    :ancestor(back) => out.extend("missing an ancestor {back} generations back")
  }
}
