import ./sample_flocks { Shape }

fn add_with_ancestors(pedigree: Pedigree, animal: Animal, edit found: Set<Animal>) {
  if found.has(animal) { return }
  found.add(animal)
  add_with_ancestors(pedigree, pedigree.parents_of(animal).sire, edit found)
  add_with_ancestors(pedigree, pedigree.parents_of(animal).dam, edit found)
}

test "it holds the animals, their ancestors and nobody else" (shape: Shape, picks: List<u8>) {
  pedigree = Pedigree.new(sample_flocks.in_birth_order(shape))
  animals = picks.map(pick => Animal(Int(pick) % pedigree.parents.size))
  var expected = Set.of([unknown])
  for animal in animals { add_with_ancestors(pedigree, animal, edit expected) }

  ancestry = Ancestry.of(pedigree, animals)
  expect ancestry.members.map(member => member.animal) == expected.keys().sorted()
  for slot, member in ancestry.members {
    expect ancestry.slot(member.animal) == slot
    expect ancestry.members[member.sire].animal == pedigree.parents_of(member.animal).sire
    expect ancestry.members[member.dam].animal == pedigree.parents_of(member.animal).dam
  }
}
