// Some animals and all of their ancestors, as a pedigree of their own. In a large flock they're a
// small part of the whole, so work on them stays in the processor's cache.
import ./animal_set { AnimalSet, Numbering }
import ./pedigree { Animal, Pedigree, unknown }

pub type Excerpt {
  pub readonly pedigree: Pedigree,
  pub readonly originals: List<Animal>,  // This has each animal's number in the whole pedigree.
  numbering: Numbering,
}

pub fn Excerpt.new(whole: Pedigree, animals: [Animal]) -> Excerpt {
  Excerpt.of(whole, whole.with_ancestors(animals))
}

// The set has to include all of its own ancestors.
pub simd fn Excerpt.of(whole: Pedigree, take included: AnimalSet) -> Excerpt {
  included.add(unknown)
  originals = included.list()
  numbering = Numbering.new(included)
  pedigree = whole.renumbered(originals, animal => numbering.number_of(animal))
  Excerpt { pedigree, originals, numbering }
}

// Returns the number that an animal of the whole pedigree has here, or `unknown` if it's left out.
pub inline fn Excerpt.number_of(self, original: Animal) -> Animal { @numbering.number_of(original) }
