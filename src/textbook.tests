// The textbook way to find kinship, with a table of all pairs. It shares no code with the program.
import ./pedigree { Entry }
import ./sample_flocks { Recorded }

// Returns the table in the program's units of 2^-60.
pub fn kinship_table(book: [Recorded]) -> List<List<Int>> {
  fine_table(book).map(row => row.map(value => Int(value >> 60)))
}

// Returns the table in units of 2^-120. Parents have to come before their offspring in the book.
pub fn fine_table(book: [Recorded]) -> List<List<i128>> {
  certain = i128(1) << 120
  var pairs = List.filled(book.size, List.filled(book.size, i128(0)))
  for animal, parents in book {
    // A copy that's drawn from an animal came from its sire or its dam, with equal chance.
    for older in 0..animal {
      through_sire = look_up(pairs, parents.sire, older) else 0
      through_dam = look_up(pairs, parents.dam, older) else 0
      pairs[animal][older] = (through_sire + through_dam) / 2
      pairs[older][animal] = pairs[animal][older]
    }

    // Two draws from one animal are the same copy half of the time.
    pairs[animal][animal] = (certain + (look_up(pairs, parents.sire, parents.dam) else 0)) / 2
  }

  pairs
}

// Returns none for an unknown animal, which is related to nobody.
pub fn look_up<T: Copy>(pairs: [List<T>], first: Entry?, second: Entry?) -> T? {
  pairs[try first][try second]
}

// Walks back a generation at a time, and returns the first that has an unknown ancestor.
pub fn nearest_gap(book: [Recorded], entry: Entry) -> Int {
  var ancestors = Set.of([entry]), back = 1
  loop {
    parents = ancestors.keys().flat_map(ancestor => [book[ancestor].sire, book[ancestor].dam])
    if parents.any(parent => parent is none) { return back }
    ancestors = Set.of(parents.filter_map(parent => parent))
    back += 1
  }
}
