import ./pedigree { Animal, Pedigree }
import ./sample_flocks { Shape, pedigree_of }

fn expected_slots(pedigree: Pedigree, ancestry: Ancestry, animals: [Animal]) -> List<Slot> {
  ancestors = pedigree.with_ancestors(animals).list()
  ancestors
    .filter(animal => ancestry.place(animal).is_member)
    .map(animal => ancestry.slot(animal))
    .sorted()
}

test "each route visits just the ancestors of its own ends, parents first" (
  shape: Shape,
  picks: [(u8, u8); most_routes],
) {
  pedigree = pedigree_of(sample_flocks.in_birth_order(shape))
  pairs = picks.map(
    ((source, target)) => [
      Animal(Int(source) % pedigree.parents.size),
      Animal(Int(target) % pedigree.parents.size),
    ].list()
  )
  ancestry = Ancestry.new(pedigree, pairs.flatten())
  slots = pairs.map(pair => pair.map(animal => ancestry.slot(animal)))
  routes = Routes.new(ancestry, slots.map(pair => Ends { sources: pair[..1], targets: pair[1..] }))
  for index, pair in pairs {
    route = routes.route(index)
    expect route.up == expected_slots(pedigree, ancestry, pair[..1])
    expect route.down.sorted() == expected_slots(pedigree, ancestry, pair[1..])
    expect route.down.is_sorted_by(slot => ancestry.generation_of(slot))
    for slot in route.down { expect route.goes_up_through(slot) == route.up.has(slot) }
  }
}
