import ./pedigree { animal_at }
import ./sample_flocks { Recorded, Shape, pedigree_of }

test "each lamb's family has its parents, and sires are in order of generation" (shape: Shape) {
  pedigree = pedigree_of(sample_flocks.backward(sample_flocks.in_birth_order(shape)))
  families = Families.new(pedigree)
  expect families.sires.is_sorted_by(sire => pedigree.generation_of(sire.animal))
  expect Set.of(families.sires.map(sire => sire.animal)).size == families.sires.size
  for lamb in sample_flocks.all_animals(pedigree) {
    (parents, family) = (pedigree.parents_of(lamb), Int(families.family_of(lamb)))
    sires = families.sires.filter(sire => sire.start <= family < sire.end).map(sire => sire.animal)
    if parents.are_known() {
      expect sires == [parents.sire] and families.dams[family] == parents.dam
    } else {
      expect family == 0 and sires.is_empty()
    }
  }
}

test "twins share a family" {
  twin = Recorded { sire: 0, dam: 1 }
  pedigree = pedigree_of([Recorded {}, Recorded {}, twin, twin])
  expect Families.new(pedigree).dams == [unknown, animal_at(1)]
}
