import ./sample_flocks { Shape, pedigree_of }

test "an excerpt keeps each ancestor's parents and generation, and nobody else" (
  shape: Shape,
  picks: List<u8>,
) {
  whole = pedigree_of(sample_flocks.backward(sample_flocks.in_birth_order(shape)))
  animals = picks.map(pick => Animal(Int(pick) % whole.parents.size))
  (excerpt, ancestors) = (Excerpt.new(whole, animals), whole.with_ancestors(animals))
  for original in sample_flocks.all_animals(whole) {
    animal = excerpt.number_of(original)
    expect (animal != unknown) == ancestors.has(original)
    if animal == unknown { continue }
    parents = excerpt.pedigree.parents_of(animal)
    expect excerpt.originals[Int(animal)] == original
    expect excerpt.originals[Int(parents.sire)] == whole.parents_of(original).sire
    expect excerpt.originals[Int(parents.dam)] == whole.parents_of(original).dam
    expect excerpt.pedigree.generation_of(animal) == whole.generation_of(original)
  }
}
