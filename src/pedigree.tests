import ./sample_flocks { Shape }

test "an empty book has no generations" { expect Pedigree.new([]).generations.is_empty() }

test "each entry gets its own number, and keeps its parents" (shape: Shape) {
  book = sample_flocks.backward(sample_flocks.in_birth_order(shape))
  pedigree = Pedigree.new(book)
  numbers = List.filled_by(book.size, entry => Int(pedigree.animal(entry)))
  expect numbers.sorted() == List.filled_by(book.size, i => i + 1)
  for entry, recorded in book {
    parents = pedigree.parents_of(pedigree.animal(entry))
    expect numbers.find(Int(parents.sire)) == recorded.sire
    expect numbers.find(Int(parents.dam)) == recorded.dam
  }
}

test "parents are in earlier generations, and siblings are side by side" (shape: Shape) {
  pedigree = Pedigree.new(sample_flocks.backward(sample_flocks.in_birth_order(shape)))
  var next = 1
  for Generation { start, end } in pedigree.generations {
    expect start == next
    members = pedigree.parents[start..end].map(parents => (Int(parents.sire), Int(parents.dam)))
    expect members.is_sorted() and members.all(((sire, dam)) => max(sire, dam) < start)
    next = end
  }

  expect next == pedigree.parents.size
}

fn add_with_ancestors(pedigree: Pedigree, animal: Animal, edit found: Set<Animal>) {
  if animal == unknown or not found.add(animal) { return }
  add_with_ancestors(pedigree, pedigree.parents_of(animal).sire, edit found)
  add_with_ancestors(pedigree, pedigree.parents_of(animal).dam, edit found)
}

test "it finds the animals, their ancestors and nobody else" (shape: Shape, picks: List<u8>) {
  pedigree = Pedigree.new(sample_flocks.in_birth_order(shape))
  animals = picks.map(pick => Animal(Int(pick) % pedigree.parents.size))
  var expected = Set<Animal>()
  for animal in animals { add_with_ancestors(pedigree, animal, edit expected) }
  expect pedigree.with_ancestors(animals).list() == expected.keys().sorted()
}
