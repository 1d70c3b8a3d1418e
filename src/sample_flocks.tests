// Random flock books for tests.
import random
import ./generations
import ./pedigree { Animal, Entry, Parents, Pedigree, animal_at, unknown }

pub data Recorded { sire: Entry? = none, dam: Entry? = none }

pub fn numbered(book: [Recorded]) -> List<Parents> {
  [Parents {}] + book.map(recorded => Parents {
    sire: recorded.sire.map(animal_at) else unknown,
    dam: recorded.dam.map(animal_at) else unknown,
  })
}

pub fn pedigree_of(book: [Recorded]) -> Pedigree { Pedigree.new(numbered(book)) }

pub fn all_animals(pedigree: Pedigree) -> List<Animal> {
  List.filled_by(pedigree.parents.size - 1, animal_at)
}

// Returns each entry's generation, counting the founders as 0.
pub fn depths(book: [Recorded]) -> List<Size> {
  generations.find(numbered(book))[1..].map(generation => Int(generation) - 1)
}

pub data Shape {
  seed: u64,
  size: u8,
  reach: Reach,  // Parents are among this many of the animals that were born last.
  has_gaps: Bool,
}

pub type Reach = Int where 8 <= it <= 120

// This flock has enough generations for its kinship to be rounded.
pub const deep = Shape { seed: 1, size: 255, reach: 8, has_gaps: false }

// Even entries are rams, and odd ones are ewes.
pub fn is_ram(entry: Entry) -> Bool { entry % 2 == 0 }

// Returns a book whose parents come before their offspring. Its generations overlap, and it has
// full siblings and matings of close kin.
pub fn in_birth_order(shape: Shape) -> List<Recorded> {
  var rng = random.new(shape.seed), book = List<Recorded>()
  for entry in 0..Int(shape.size) {
    if entry < shape.reach / 2 {
      book.push(Recorded {})
    } else if rng.below(4) == 0 {
      book.push(book[entry - 1])
    } else {
      recent = List.filled_by(min(entry, shape.reach), back => entry - 1 - back)
      var sire = rng.choice(recent.filter(is_ram))
      var dam = rng.choice(recent.filter(other => not is_ram(other)))
      if shape.has_gaps and rng.below(8) == 0 { sire = none }
      if shape.has_gaps and rng.below(8) == 0 { dam = none }
      book.push(Recorded { sire, dam })
    }
  }

  book
}

pub data Breed { years: Size, lambs_a_year: Size, rams_a_year: Size }

// One is wide, and the other is deep enough for rounding.
pub const large_breeds = [
  Breed { years: 5, lambs_a_year: 300, rams_a_year: 100 },
  Breed { years: 90, lambs_a_year: 16, rams_a_year: 2 },
]

// Returns a book of twins, in which few rams breed, so that most ewes are no ram's ancestor.
pub fn closed_breed(breed: Breed) -> List<Recorded> {
  var rng = random.new(1), book = List.filled(breed.lambs_a_year, Recorded {})
  for _ in 1..breed.years {
    start = book.size
    pairs = breed.lambs_a_year / 2
    sires = List.filled_by(breed.rams_a_year, _ => start - 2 - 2 * rng.below(pairs))
    for _ in 0..pairs {
      sire = if rng.below(50) == 0 { none } else { rng.choice(sires) }
      book.grow_by(2, Recorded { sire, dam: start - 1 - 2 * rng.below(min(3 * pairs, start / 2)) })
    }
  }

  book
}

// Returns the same book with its last entry first.
pub fn backward(book: [Recorded]) -> List<Recorded> {
  book.reversed().map(recorded => Recorded {
    sire: recorded.sire.map(entry => book.size - 1 - entry),
    dam: recorded.dam.map(entry => book.size - 1 - entry),
  })
}

// Every third animal has been sold.
pub fn is_available(entry: Entry) -> Bool { entry % 3 != 0 }

pub fn as_csv(book: [Recorded]) -> Text {
  var text = "id,sire,dam,sex,available\n"
  for entry, recorded in book {
    sex = if is_ram(entry) { "ram" } else { "ewe" }
    available = if is_available(entry) { "yes" } else { "no" }
    text.add("{id(entry)},{id(recorded.sire)},{id(recorded.dam)},{sex},{available}\n")
  }

  text
}

pub fn id(entry: Entry?) -> Text {
  if entry is some(known) { "tag{known}" } else { "" }
}
