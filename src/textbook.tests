// The textbook way to find kinship, with a table of all pairs. It shares no code with the program.
import ./generations { Entry, Recorded }

const certain = 1 << 60

// Returns the table in units of 2^-60. Parents have to come before their offspring in the book.
pub fn kinship_table(book: [Recorded]) -> List<List<Int>> {
  var pairs = List.filled(book.size, List.filled(book.size, 0))
  for animal, parents in book {
    // A copy that's drawn from an animal came from its sire or its dam, with equal chance.
    for older in 0..animal {
      pairs[animal][older] =
        (look_up(pairs, parents.sire, older) + look_up(pairs, parents.dam, older)) / 2
      pairs[older][animal] = pairs[animal][older]
    }

    // Two draws from one animal are the same copy half of the time.
    pairs[animal][animal] = (certain + look_up(pairs, parents.sire, parents.dam)) / 2
  }

  pairs
}

// An unknown animal is related to nobody.
pub fn look_up(pairs: [List<Int>], first: Entry?, second: Entry?) -> Int {
  if first is some(row) and second is some(column) { pairs[row][column] } else { 0 }
}
