// Each animal's parents and generation. No animal is its own ancestor.
import ./animal_set { AnimalSet, Numbering }
import ./generations { OwnAncestor }

// An ancestry needs two numbers for each animal to fit in a u32.
pub const max_animals = (1 << 31) - 1

// An animal's position in the flock book, whose entries may be in any order.
pub type Entry = Size

// Animals are numbered from 1, in the order of the book.
pub type Animal = distinct u32

// This stands for every unknown parent. It has a place in each list that's indexed by Animal, so
// that the inner loops need no test for it.
pub const unknown: Animal = 0

pub data Parents { sire: Animal = unknown, dam: Animal = unknown }

pub fn Parents.are_known(self) -> Bool { (@sire != unknown) & (@dam != unknown) }

pub fn Parents.come_before(self, number: Size) -> Bool { max(Int(@sire), Int(@dam)) < number }

// Both lists are indexed by Animal.
pub type Pedigree {
  pub readonly parents: List<Parents>,
  generations: List<u32>,
  pub readonly generation_count: Size,
}
  claim 1 <= @parents.size <= max_animals + 1 and @generations.size == @parents.size
  claim is_in_generations(@parents, @generations, @generation_count)

// Every animal is one generation after its later parent, so none is its own ancestor. The count is
// no more than it has to be, since the claims about exact values and errors depend on it.
spec fn is_in_generations(book: [Parents], found: [u32], count: Int) -> Bool {
  opaque

  1 <= book.size
    and found.size == book.size
    and book[0] == Parents {}
    and found[0] == 0
    and (any generation in found { generation == count })
    and every lamb in 1..book.size {
      generations.follows_parents(book, found, lamb) and found[lamb] <= count
    }
}

// Claims use these in place of the lists. To them, any number that isn't an animal's is unknown.
pub spec fn Pedigree.has(self, animal: Int) -> Bool { 1 <= animal < @parents.size }

pub spec fn Pedigree.generation(self, animal: Int) -> Int {
  opaque

  claim if @has(animal) { 1 <= result <= @generation_count } else { result == 0 }

  if @has(animal) { @generations[animal] } else { 0 }
}

pub spec fn Pedigree.sire(self, lamb: Int) -> Int {
  opaque

  claim 0 <= result < @parents.size
  claim if @has(lamb) { @generation(result) < @generation(lamb) } else { result == 0 }

  if @has(lamb) { Int(@parents[lamb].sire) } else { 0 }
}

pub spec fn Pedigree.dam(self, lamb: Int) -> Int {
  opaque

  claim 0 <= result < @parents.size
  claim if @has(lamb) { @generation(result) < @generation(lamb) } else { result == 0 }

  if @has(lamb) { Int(@parents[lamb].dam) } else { 0 }
}

// The set has the known parents of each of its animals.
pub spec fn Pedigree.is_closed(self, set: AnimalSet) -> Bool {
  every lamb in 1..@parents.size { @is_followed(set, lamb) }
}

pub spec fn Pedigree.is_followed(self, set: AnimalSet, lamb: Int) -> Bool {
  (sire, dam) = (@sire(lamb), @dam(lamb))
  if set.holds(lamb) {
    (sire == 0 or set.holds(sire)) and (dam == 0 or set.holds(dam))
  } else {
    true
  }
}

// These are different animals of the whole pedigree, with the same parents and generations.
pub spec fn Pedigree.is_part_of(self, whole: Pedigree, originals: [Animal]) -> Bool {
  originals.size == @parents.size
    and originals[0] == unknown
    and (every later in 0..originals.size {
      every earlier in 0..later { Int(originals[earlier]) < Int(originals[later]) }
    })
    and every animal, original in originals {
      Int(original) < whole.parents.size
        and Int(originals[@sire(animal)]) == whole.sire(Int(original))
        and Int(originals[@dam(animal)]) == whole.dam(Int(original))
        and @generation(animal) == whole.generation(Int(original))
    }
}

// A book with a loop is handed back, so that the chain can be explained.
pub data Impossible { book: List<Parents>, chain: List<Animal> }

// The parents are indexed by Animal, so the first are the unknown parent's.
pub fn Pedigree.new(take parents: List<Parents>) -> Pedigree {
  require 1 <= parents.size <= max_animals + 1, parents[0] == Parents {}
  claim if succeeds { result.parents == old parents }

  // A book is only rejected for a loop that's really in it.
  claim if fails Impossible { book, chain } {
    book == old parents and generations.is_loop(book, chain)
  }

  found = generations.find(parents) catch OwnAncestor { chain } {
    fail Impossible { book: parents, chain }
  }

  Pedigree { parents, generation_count: found.max() else 0, generations: found }
}

pub fn animal_at(entry: Entry) -> Animal { Animal(entry + 1) }

pub fn entry_of(animal: Animal) -> Entry { Int(animal) - 1 }

pub fn Pedigree.parents_of(self, animal: Animal) -> Parents {
  claim Int(result.sire) == @sire(Int(animal)) and Int(result.dam) == @dam(Int(animal))

  @parents[Int(animal)]
}

// Returns the pedigree of just the animals that are kept, who have to include all of their own
// ancestors and begin with `unknown`. The numbering has their positions.
pub inline fn Pedigree.renumbered(self, kept: [Animal], numbering: Numbering) -> Pedigree {
  proved require kept.first() == unknown and every later in 0..kept.size {
    every earlier in 0..later { Int(kept[earlier]) < Int(kept[later]) }
  }

  proved require every animal in kept {
    is_kept(kept, numbering, @sire(Int(animal))) and is_kept(kept, numbering, @dam(Int(animal)))
  }

  claim result.is_part_of(self, kept)

  parents = kept.map(animal => {
    Parents { sire, dam } = @parents_of(animal)
    Parents { sire: numbering.number_of(sire), dam: numbering.number_of(dam) }
  })

  found = kept.map(animal => @generations[Int(animal)])
  prove every at in 0..kept.size { at <= Int(kept[at]) < @parents.size }
  prove every at, animal in kept {
    found[at] == @generation(Int(animal))
      and Int(parents[at].sire) == numbering.number(@sire(Int(animal)))
      and Int(parents[at].dam) == numbering.number(@dam(Int(animal)))
  }

  prove kept.size - 1 <= Int(kept[kept.size - 1])
  prove parents[0] == Parents {}
  prove every lamb in 1..kept.size { generations.follows_parents(parents, found, lamb) }
  Pedigree { parents, generation_count: found.max() else 0, generations: found }
}

pub spec fn is_kept(kept: [Animal], numbering: Numbering, animal: Int) -> Bool {
  numbering.number(animal) < kept.size and Int(kept[numbering.number(animal)]) == animal
}

// Returns the animals and all of their ancestors.
pub fn Pedigree.with_ancestors(self, animals: [Animal]) -> AnimalSet {
  claim @is_closed(result)
  claim every animal in animals { animal == unknown or result.holds(Int(animal)) }

  var found = AnimalSet.new(@parents.size), waiting = List<Animal>()
  for animal in animals {
    invariant every lamb in 1..@parents.size {
      if found.holds(lamb) { waiting.has(Animal(lamb)) }
    }

    if animal != unknown and found.add(animal) { waiting.push(animal) }
  }

  // Going a generation at a time lets the processor fetch many animals' parents at once.
  while not waiting.is_empty() {
    lambs = waiting.take()
    for at, parents in lambs.map(animal => @parents_of(animal)) {
      invariant every animal in animals { animal == unknown or found.holds(Int(animal)) }
      invariant every lamb in 1..@parents.size {
        @is_followed(found, lamb) or waiting.has(Animal(lamb)) or lambs[at..].has(Animal(lamb))
      }

      if parents.sire != unknown and found.add(parents.sire) { waiting.push(parents.sire) }
      if parents.dam != unknown and found.add(parents.dam) { waiting.push(parents.dam) }
    }
  }

  found
}

// Founders are generation 1.
pub fn Pedigree.generation_of(self, animal: Animal) -> Size {
  claim result == @generation(Int(animal))

  @generations[Int(animal)]
}

// The animals before `end` come after their parents in the book. The rest are sorted.
pub data Order { end: Size, rest: List<Animal> }

// Returns an order in which every animal comes after its parents.
pub fn Pedigree.order(self) -> Order {
  claim 1 <= result.end <= @parents.size
  claim every lamb in 1..result.end { @sire(lamb) < lamb and @dam(lamb) < lamb }
  claim every animal in result.end..@parents.size { result.rest.has(Animal(animal)) }
  claim every later, lamb in result.rest {
    @has(Int(lamb)) and every earlier in 0..later {
      @generation(Int(result.rest[earlier])) <= @generation(Int(lamb))
    }
  }

  var end = 1
  while end < @parents.size and @parents[end].come_before(end) { end += 1 }

  var rest = List.filled_by(@parents.size - end, index => Animal(end + index))
  prove every animal in end..@parents.size { rest[animal - end] == Animal(animal) }
  rest.sort_by_int(animal => @generation_of(animal))
  Order { end, rest }
}
