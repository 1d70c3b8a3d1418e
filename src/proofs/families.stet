// The terms in which the counting sort of families is proved.
part of families

// Returns the parents of the last lamb before `end` that has both.
spec fn last_known(book: [Parents], end: Int) -> Parents {
  parents = book.get(end - 1) else return Parents {}
  if parents.are_known() { parents } else { last_known(book, end - 1) }
}

// Counts the sire's families among the lambs before `end`.
spec fn family_count(book: [Parents], sire: Int, end: Int) -> Int {
  claim result >= Int(sire != 0 and Int(last_known(book, end).sire) == sire)

  parents = book.get(end - 1) else return 0
  is_new =
    parents.are_known() and Int(parents.sire) == sire and parents != last_known(book, end - 1)
  family_count(book, sire, end - 1) + Int(is_new)
}

// The animals are those that have a family, each once.
spec fn have_counted(book: [Parents], counts: [u32], animals: [Animal], end: Int) -> Bool {
  (every sire, count in counts {
    count == family_count(book, sire, end)
      and (count == 0 or any animal in animals { Int(animal) == sire })
  })
    and every later, animal in animals {
      animal != unknown
        and (counts.get(Int(animal)) else 0) > 0
        and every earlier in 0..later { animals[earlier] != animal }
    }
}

spec fn have_room(sires: [Sire], animals: [Animal], counts: [u32], cursors: [u32]) -> Bool {
  every at, sire in sires {
    animals.get(at) == sire.animal
      and counts.get(Int(sire.animal)) == sire.end - sire.start
      and cursors.get(Int(sire.animal)) == sire.start - 1
  }
}

// Returns each family's sire.
spec fn owners_of(sires: [Sire], fathers: [Size]) -> List<Int> {
  fathers.map(position => if sires.get(position) is some(sire) { Int(sire.animal) } else { 0 })
}

spec fn is_placed(
  parents: Parents,
  family: Int,
  cursors: [u32],
  dams: [Animal],
  owners: [Int],
) -> Bool {
  1 <= family <= (cursors.get(Int(parents.sire)) else 0)
    and owners.get(family) == Int(parents.sire)
    and dams.get(family) == parents.dam
}
