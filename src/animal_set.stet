// A set of animals, with one bit for each animal in the pedigree.
import ./pedigree { Animal }

pub type AnimalSet { words: List<u64> }

// The set can hold the numbers below `end`.
pub fn AnimalSet.new(end: Size) -> AnimalSet {
  AnimalSet { words: List.filled(end.ceil_div(64), 0) }
}

pub fn AnimalSet.has(self, animal: Animal) -> Bool { @words[word_of(animal)] & bit_of(animal) != 0 }

// Returns whether the animal is new.
pub fn AnimalSet.add(edit self, animal: Animal) -> ignorable Bool {
  is_new = not @has(animal)
  @words[word_of(animal)] |= bit_of(animal)
  is_new
}

// The list is in order.
pub fn AnimalSet.list(self) -> List<Animal> {
  var animals = List<Animal>()
  for index, word in @words {
    var remaining = word
    while remaining != 0 {
      animals.push(Animal(64 * index + remaining.trailing_zeros()))
      remaining &= remaining - 1
    }
  }

  animals
}

inline fn word_of(animal: Animal) -> Int { Int(animal) / 64 }

inline fn bit_of(animal: Animal) -> u64 { u64(1) << (Int(animal) % 64) }
