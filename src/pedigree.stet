// Each animal's parents and generation. No animal is its own ancestor.
import ./animal_set { AnimalSet }
import ./generations { OwnAncestor }

// An ancestry needs two numbers for each animal to fit in a u32.
pub const max_animals = (1 << 31) - 1

// An animal's position in the flock book, whose entries may be in any order.
pub type Entry = Size

// Animals are numbered from 1, in the order of the book.
pub type Animal = distinct u32

// This stands for every unknown parent. It has a place in each list that's indexed by Animal, so
// that the inner loops need no test for it.
pub const unknown: Animal = 0

pub data Parents { sire: Animal = unknown, dam: Animal = unknown }

pub fn Parents.are_known(self) -> Bool { (@sire != unknown) & (@dam != unknown) }

pub fn Parents.come_before(self, number: Size) -> Bool { max(Int(@sire), Int(@dam)) < number }

// Both lists are indexed by Animal.
pub type Pedigree {
  pub readonly parents: List<Parents>,
  generations: List<u32>,
  pub readonly generation_count: Size,
}

// A book with a loop is handed back, so that the chain can be explained.
pub data Impossible { book: List<Parents>, chain: List<Animal> }

// The parents are indexed by Animal, so the first are the unknown parent's.
pub fn Pedigree.new(take parents: List<Parents>) -> Pedigree {
  require 1 <= parents.size <= max_animals + 1, parents[0] == Parents {}

  found = generations.find(parents) catch OwnAncestor { chain } {
    fail Impossible { book: parents, chain }
  }

  Pedigree { parents, generation_count: found.max() else 0, generations: found }
}

pub fn animal_at(entry: Entry) -> Animal { Animal(entry + 1) }

pub fn entry_of(animal: Animal) -> Entry { Int(animal) - 1 }

pub fn Pedigree.parents_of(self, animal: Animal) -> Parents { @parents[Int(animal)] }

// Returns the pedigree of just the animals that are kept, who have to include all of their own
// ancestors and begin with `unknown`. `number_of` returns an animal's position among them.
pub inline fn Pedigree.renumbered(
  self,
  kept: [Animal],
  number_of: fn(Animal) -> Animal,
) -> Pedigree {
  parents = kept.map(animal => {
    Parents { sire, dam } = @parents_of(animal)
    Parents { sire: number_of(sire), dam: number_of(dam) }
  })

  found = kept.map(animal => @generations[Int(animal)])
  Pedigree { parents, generation_count: found.max() else 0, generations: found }
}

// Returns the animals and all of their ancestors.
pub fn Pedigree.with_ancestors(self, animals: [Animal]) -> AnimalSet {
  var found = AnimalSet.new(@parents.size), waiting = List<Animal>()
  for animal in animals {
    if animal != unknown and found.add(animal) { waiting.push(animal) }
  }

  // Going a generation at a time lets the processor fetch many animals' parents at once.
  while not waiting.is_empty() {
    for parents in waiting.take().map(animal => @parents_of(animal)) {
      if parents.sire != unknown and found.add(parents.sire) { waiting.push(parents.sire) }
      if parents.dam != unknown and found.add(parents.dam) { waiting.push(parents.dam) }
    }
  }

  found
}

// Founders are generation 1.
pub fn Pedigree.generation_of(self, animal: Animal) -> Size { @generations[Int(animal)] }

// Visits every animal after its parents.
pub inline fn Pedigree.each_in_order(self, visit: fn(Animal)) {
  var number = 1
  while number < @parents.size and @parents[number].come_before(number) {
    visit(Animal(number))
    number += 1
  }

  var rest = List.filled_by(@parents.size - number, index => Animal(number + index))
  rest.sort_by_int(animal => @generation_of(animal))
  for animal in rest { visit(animal) }
}
