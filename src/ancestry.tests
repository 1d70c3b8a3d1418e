import ./pedigree { animal_at }
import ./sample_flocks { Recorded, Shape, pedigree_of }

// Checks that each member's steps are its maternal line, and that parents come first.
fn expect_true_to_pedigree(pedigree: Pedigree, ancestry: Ancestry) {
  for slot in 1..ancestry.members.size {
    member = ancestry.members[slot]
    var dam = ancestry.animal_in(member.foremother)
    for step in Int(member.first_step)..member.end_step() {
      parents = pedigree.parents_of(ancestry.animals[step])
      expect parents.dam == dam and parents.sire == ancestry.animal_in(ancestry.sires[step])
      expect member.foremother < slot
        and ancestry.sires[step] < slot
        and ancestry.heirs[step] == slot
      dam = ancestry.animals[step]
    }

    expect ancestry.slot(dam) == slot
  }
}

fn Ancestry.animal_in(self, slot: Slot) -> Animal { @animals[@members[slot].end_step() - 1] }

test "it holds the sources, the sires, their ancestors and nobody else" (
  shape: Shape,
  picks: List<u8>,
) {
  pedigree = pedigree_of(sample_flocks.in_birth_order(shape))
  sources = picks.map(pick => Animal(Int(pick) % pedigree.parents.size))
  ancestry = Ancestry.new(pedigree, sources)
  expect_true_to_pedigree(pedigree, ancestry)
  var roots = AnimalSet.new(pedigree.parents.size)
  for animal in sources + pedigree.parents.map(parents => parents.sire) { roots.add(animal) }
  cut_long_lines(pedigree, edit roots)
  expect ancestry.animals.sorted() == [unknown] + pedigree.with_ancestors(roots.list()).list()
  expect sources.all(source => ancestry.place(source).is_member)
}

test "a ewe who leads to one sire is only a step, and one who leads to none is left out" {
  pedigree = pedigree_of([
    Recorded {},
    Recorded { dam: 0 },
    Recorded { dam: 0 },
    Recorded { sire: 1, dam: 2 },
  ])

  ancestry = Ancestry.new(pedigree)
  expect ancestry.members.size == 2
  expect ancestry.animals == [unknown, animal_at(0), animal_at(1)]
}

test "a long maternal line is cut by members" {
  book = List.filled_by(300, entry => Recorded { dam: if entry > 0 { entry - 1 } else { none } })
  pedigree = pedigree_of(book)
  ancestry = Ancestry.new(pedigree, [animal_at(299)])
  expect_true_to_pedigree(pedigree, ancestry)
  expect ancestry.members.map(member => Int(member.steps)) == [1, 63, 64, 64, 64, 45]
}
