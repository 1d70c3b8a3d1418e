// The pedigree in the order that tracing needs.
//
// Animals are numbered from 1, by generation, then by sire, then by dam. So parents come before
// their offspring, and a sire's lambs of one generation are side by side, as are full siblings.
import ./animal_set { AnimalSet }
import ./generations { Entry, Recorded }

// Two numbers have to fit in one sort key.
pub const max_animals = (1 << 31) - 1

pub type Animal = distinct u32

// This stands for every unknown parent. It has a place in each list that's indexed by Animal, so
// that the inner loops need no test for it.
pub const unknown: Animal = 0

pub data Parents { sire: Animal = unknown, dam: Animal = unknown }

pub fn Parents.are_known(self) -> Bool { @sire != unknown and @dam != unknown }

// The animals from `start` up to `end`.
pub data Generation { start: Size, end: Size }

pub type Pedigree {
  pub readonly parents: List<Parents>,
  pub readonly generations: List<Generation>,
  animal_by_entry: List<Animal>,
}

pub fn Pedigree.new(book: [Recorded]) -> Pedigree {
  require book.size <= max_animals

  var pedigree = Pedigree {
    parents: [Parents {}],
    generations: [],
    animal_by_entry: List.filled(book.size, unknown),
  }

  for entries in entries_by_generation(book) { pedigree.add_generation(book, entries) }
  pedigree
}

pub fn Pedigree.animal(self, entry: Entry) -> Animal { @animal_by_entry[entry] }

pub fn Pedigree.parents_of(self, animal: Animal) -> Parents { @parents[Int(animal)] }

pub fn Pedigree.animals(self) -> List<Animal> {
  List.filled_by(@parents.size - 1, index => Animal(index + 1))
}

// Returns the animals and all of their ancestors.
pub fn Pedigree.with_ancestors(self, animals: [Animal]) -> AnimalSet {
  var found = AnimalSet.new(@parents.size), waiting = List<Animal>()
  for animal in animals {
    if animal != unknown and found.add(animal) { waiting.push(animal) }
  }

  // Going a generation at a time lets the processor fetch many animals' parents at once.
  while not waiting.is_empty() {
    for parents in waiting.take().map(animal => @parents_of(animal)) {
      if parents.sire != unknown and found.add(parents.sire) { waiting.push(parents.sire) }
      if parents.dam != unknown and found.add(parents.dam) { waiting.push(parents.dam) }
    }
  }

  found
}

pub fn Pedigree.generation_count(self) -> Size { @generations.size }

pub fn Pedigree.generation_of(self, animal: Animal) -> Size {
  @generations.partition_point(generation => generation.end <= Int(animal))
}

fn entries_by_generation(book: [Recorded]) -> List<List<Entry>> {
  var groups = List<List<Entry>>()
  for entry, generation in generations.find(book) {
    groups.grow_to(generation + 1, [])
    groups[generation].push(entry)
  }

  groups
}

// The earlier generations have been added, so all of these entries' parents have their numbers.
fn Pedigree.add_generation(edit self, book: [Recorded], entries: [Entry]) {
  var members = entries.map(entry => (entry, @numbered(book[entry])))
  members.sort_by_int(((_, parents)) => (Int(parents.sire) << 32) | Int(parents.dam))

  @generations.push(Generation { start: @parents.size, end: @parents.size + members.size })
  for (entry, parents) in members {
    @animal_by_entry[entry] = Animal(@parents.size)
    @parents.push(parents)
  }
}

fn Pedigree.numbered(self, recorded: Recorded) -> Parents {
  Parents {
    sire: recorded.sire.map(entry => @animal(entry)) else unknown,
    dam: recorded.dam.map(entry => @animal(entry)) else unknown,
  }
}
