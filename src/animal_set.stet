// A set of animals, with one bit for each animal in the pedigree.
part proofs/animal_set

import ./bit_facts { bits_below, counts_bit, lowest_bit }
import ./pedigree { Animal }

pub type AnimalSet { words: List<u64> }

pub spec fn AnimalSet.holds(self, animal: Int) -> Bool {
  opaque

  claim if result { animal >= 0 }

  0 <= animal < 64 * @words.size and has_bit(@words[animal / 64], animal % 64)
}

// Returns how many of the set's animals are numbered below `end`.
pub spec fn AnimalSet.count_below(self, end: Int) -> Int {
  claim result >= 0

  if end <= 0 { 0 } else { @count_below(end - 1) + Int(@holds(end - 1)) }
}

// The set can hold the numbers below `end`.
pub fn AnimalSet.new(end: Size) -> AnimalSet {
  claim every other: Int { not result.holds(other) }

  AnimalSet { words: List.filled(end.ceil_div(64), 0) }
}

pub fn AnimalSet.has(self, animal: Animal) -> Bool {
  claim result == @holds(Int(animal))

  @words[word_of(animal)] & bit_of(animal) != 0
}

// Returns whether the animal is new.
pub fn AnimalSet.add(edit self, animal: Animal) -> ignorable Bool {
  claim result != (old self).holds(Int(animal))
  claim every other: Int {
    @holds(other) == ((old self).holds(other) or other == Int(animal))
  }

  is_new = not @has(animal)
  @words[word_of(animal)] |= bit_of(animal)
  is_new
}

pub fn AnimalSet.keep_only(edit self, other: AnimalSet) {
  claim every animal: Int {
    @holds(animal) == ((old self).holds(animal) and other.holds(animal))
  }

  for index, edit word in @words { word &= other.words[index] }
}

pub simd fn AnimalSet.list(self) -> List<Animal> {
  claim every later in 0..result.size {
    every earlier in 0..later { Int(result[earlier]) < Int(result[later]) }
  }

  claim every at, animal in result { @holds(Int(animal)) and @count_below(Int(animal)) == at }
  claim every animal: Int {
    if @holds(animal) {
      @count_below(animal) < result.size and Int(result[@count_below(animal)]) == animal
    }
  }

  var animals = List<Animal>()
  animals.reserve(@words.sum(word => word.count_ones()))
  for index, word in @words {
    var remaining = word
    spec var from = 0
    while remaining != 0 {
      invariant every bit in 0..64 {
        has_bit(remaining, bit) == (bit >= from and has_bit(word, bit))
      }

      spec next = remaining.trailing_zeros()
      proof skips(self, animals, index, from, next)
      proof appends(self, animals, index, next)
      animals.push(Animal(64 * index + remaining.trailing_zeros()))
      remaining &= remaining - 1
      spec from = next + 1
    }

    proof skips(self, animals, index, from, 64)
  }

  animals
}

// Says which of 64 consecutive animals are in a set, and how many of its animals come before them.
type Block { bits: u64, before: u32 }

// Numbers the animals of a set in order, from 0.
pub type Numbering { blocks: List<Block> }

pub spec fn Numbering.number(self, animal: Int) -> Int {
  opaque

  claim result >= 0

  if not 0 <= animal < 64 * @blocks.size { return 0 }
  Block { bits, before } = @blocks[animal / 64]
  if has_bit(bits, animal % 64) { Int(before) + bits_below(bits, animal % 64) } else { 0 }
}

pub fn Numbering.new(set: AnimalSet) -> Numbering {
  claim every animal: Int {
    result.number(animal) == if set.holds(animal) { set.count_below(animal) } else { 0 }
  }

  var count = 0
  blocks = List.filled_by(set.words.size, index => {
    invariant count == set.count_below(64 * index)

    (bits, before) = (set.words[index], u32(count))
    proof counts_word(set, index, 64)
    count += bits.count_ones()
    Block { bits, before }
  })

  prove every index, block in blocks {
    block.bits == set.words[index] and block.before == set.count_below(64 * index)
  }

  prove every animal in 0..64 * blocks.size {
    set.count_below(animal)
      == blocks[animal / 64].before + bits_below(set.words[animal / 64], animal % 64)
  } by {
    counts_word(set, animal / 64, animal % 64)
  }

  Numbering { blocks }
}

// Returns 0 for an animal that isn't in the set.
pub inline fn Numbering.number_of(self, animal: Animal) -> Animal {
  claim Int(result) == @number(Int(animal))

  Block { bits, before } = @blocks[word_of(animal)]
  number = Int(before) + (bits & (bit_of(animal) - 1)).count_ones()
  Animal(number * Int(bits & bit_of(animal) != 0))
}

inline fn word_of(animal: Animal) -> Int { Int(animal) / 64 }

inline fn bit_of(animal: Animal) -> u64 { u64(1) << (Int(animal) % 64) }
