part of animal_set

// The list has the set's animals that are numbered below `end`, in order.
spec fn AnimalSet.lists(self, animals: [Animal], end: Int) -> Bool {
  animals.size == @count_below(end)
    and (every at, animal in animals { @holds(Int(animal)) and @count_below(Int(animal)) == at })
    and (every later in 0..animals.size {
      Int(animals[later]) < end
        and every earlier in 0..later { Int(animals[earlier]) < Int(animals[later]) }
    })
    and every animal in 0..end {
      if @holds(animal) {
        @count_below(animal) < animals.size and Int(animals[@count_below(animal)]) == animal
      }
    }
}

proof fn skips(set: AnimalSet, animals: [Animal], index: Int, from: Int, to: Int) {
  require 0 <= index < set.words.size, 0 <= from <= to <= 64, set.lists(animals, 64 * index + from)
  require every bit in from..to { not has_bit(set.words[index], bit) }
  decreases to
  claim set.lists(animals, 64 * index + to)

  if to > from { skips(set, animals, index, from, to - 1) }
}

proof fn appends(set: AnimalSet, animals: [Animal], index: Int, bit: Int) {
  require 0 <= index < set.words.size, has_bit(set.words[index], bit)
  require set.lists(animals, 64 * index + bit)
  claim set.holds(64 * index + bit) and set.count_below(64 * index + bit + 1) == animals.size + 1
}

proof fn counts_word(set: AnimalSet, index: Int, end: Int) {
  require 0 <= index < set.words.size, 0 <= end <= 64
  decreases end
  claim set.count_below(64 * index + end)
    == set.count_below(64 * index) + bits_below(set.words[index], end)

  if end > 0 {
    counts_word(set, index, end - 1)
    counts_bit(set.words[index], end - 1)
  }
}
