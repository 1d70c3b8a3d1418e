// Some animals and all of their ancestors, as a pedigree of their own. In a large flock they're a
// small part of the whole, so work on them stays in the processor's cache.
import ./animal_set { AnimalSet, Numbering }
import ./method
import ./pedigree { Animal, Pedigree, is_kept, unknown }

pub type Excerpt {
  pub readonly pedigree: Pedigree,
  pub readonly originals: List<Animal>,  // This has each animal's number in the whole pedigree.
  numbering: Numbering,
}

pub spec fn Excerpt.number(self, original: Int) -> Int { @numbering.number(original) }

// The unknown parent is in every excerpt.
pub spec fn Excerpt.has(self, original: Int) -> Bool { original == 0 or @number(original) != 0 }

pub spec fn Excerpt.is_from(self, whole: Pedigree) -> Bool {
  @pedigree.is_part_of(whole, @originals)
    and (every animal, original in @originals { @number(Int(original)) == animal })
    and every original in 0..whole.parents.size {
      if @has(original) { is_kept(@originals, @numbering, original) }
    }
}

pub proof fn Excerpt.has_ancestors(self, whole: Pedigree, animal: Int, ancestor: Int) {
  require @is_from(whole), 0 <= animal < whole.parents.size, @has(animal)
  claim if method.descends(whole, animal, ancestor) { @has(ancestor) }
}

pub fn Excerpt.new(whole: Pedigree, animals: [Animal]) -> Excerpt {
  claim result.is_from(whole) and every animal in animals { result.has(Int(animal)) }

  Excerpt.of(whole, whole.with_ancestors(animals))
}

pub simd fn Excerpt.of(whole: Pedigree, take included: AnimalSet) -> Excerpt {
  proved require whole.is_closed(included)
  claim result.is_from(whole)
  claim every animal: Int {
    result.has(animal) == (animal == 0 or (old included).holds(animal))
  }

  included.add(unknown)
  originals = included.list()
  numbering = Numbering.new(included)
  pedigree = whole.renumbered(originals, numbering)
  Excerpt { pedigree, originals, numbering }
}

// Returns the number that an animal of the whole pedigree has here, or `unknown` if it's left out.
pub inline fn Excerpt.number_of(self, original: Animal) -> Animal {
  claim Int(result) == @number(Int(original))

  @numbering.number_of(original)
}
