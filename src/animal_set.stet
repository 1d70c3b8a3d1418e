// A set of animals, with one bit for each animal in the pedigree.
import ./pedigree { Animal }

pub type AnimalSet { words: List<u64> }

// The set can hold the numbers below `end`.
pub fn AnimalSet.new(end: Size) -> AnimalSet {
  AnimalSet { words: List.filled(end.ceil_div(64), 0) }
}

pub fn AnimalSet.has(self, animal: Animal) -> Bool { @words[word_of(animal)] & bit_of(animal) != 0 }

// Returns whether the animal is new.
pub fn AnimalSet.add(edit self, animal: Animal) -> ignorable Bool {
  is_new = not @has(animal)
  @words[word_of(animal)] |= bit_of(animal)
  is_new
}

pub fn AnimalSet.keep_only(edit self, other: AnimalSet) {
  for index, edit word in @words { word &= other.words[index] }
}

// The list is in order.
pub simd fn AnimalSet.list(self) -> List<Animal> {
  var animals = List<Animal>()
  animals.reserve(@words.sum(word => word.count_ones()))
  for index, word in @words {
    var remaining = word
    while remaining != 0 {
      animals.push(Animal(64 * index + remaining.trailing_zeros()))
      remaining &= remaining - 1
    }
  }

  animals
}

// Says which of 64 consecutive animals are in a set, and how many of its animals come before them.
type Block { bits: u64, before: u32 }

// Numbers the animals of a set in order, from 0.
pub type Numbering { blocks: List<Block> }

pub fn Numbering.new(set: AnimalSet) -> Numbering {
  var count = 0
  blocks = set.words.map(bits => {
    before = u32(count)
    count += bits.count_ones()
    Block { bits, before }
  })

  Numbering { blocks }
}

// Returns 0 for an animal that isn't in the set.
pub inline fn Numbering.number_of(self, animal: Animal) -> Animal {
  Block { bits, before } = @blocks[word_of(animal)]
  number = Int(before) + (bits & (bit_of(animal) - 1)).count_ones()
  Animal(number * Int(bits & bit_of(animal) != 0))
}

inline fn word_of(animal: Animal) -> Int { Int(animal) / 64 }

inline fn bit_of(animal: Animal) -> u64 { u64(1) << (Int(animal) % 64) }
