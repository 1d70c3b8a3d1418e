import ./sample_flocks { Shape, pedigree_of }

test "an empty book has no generations" { expect pedigree_of([]).generation_count == 0 }

test "each animal is visited once, after its parents" (shape: Shape, is_backward: Bool) {
  book = sample_flocks.in_birth_order(shape)
  pedigree = pedigree_of(if is_backward { sample_flocks.backward(book) } else { book })
  var visited = Set.of([unknown])
  order = pedigree.order()
  for animal in List.filled_by(order.end - 1, animal_at) + order.rest {
    Parents { sire, dam } = pedigree.parents_of(animal)
    expect visited.has(sire) and visited.has(dam) and visited.add(animal)
  }

  expect visited.size == book.size + 1
}

fn add_with_ancestors(pedigree: Pedigree, animal: Animal, edit found: Set<Animal>) {
  if animal == unknown or not found.add(animal) { return }
  add_with_ancestors(pedigree, pedigree.parents_of(animal).sire, edit found)
  add_with_ancestors(pedigree, pedigree.parents_of(animal).dam, edit found)
}

test "it finds the animals, their ancestors and nobody else" (shape: Shape, picks: List<u8>) {
  pedigree = pedigree_of(sample_flocks.in_birth_order(shape))
  animals = picks.map(pick => Animal(Int(pick) % pedigree.parents.size))
  var expected = Set<Animal>()
  for animal in animals { add_with_ancestors(pedigree, animal, edit expected) }
  expect pedigree.with_ancestors(animals).list() == expected.keys().sorted()
}
