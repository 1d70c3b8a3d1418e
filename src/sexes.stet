// Sees that every sire is a ram, and every dam a ewe.
import parallel
import ./flock { Role, Sheep, have_right_sexes }
import ./pedigree { Animal, Entry, Parents, entry_of, unknown }
import ./rejection { Names }

// A parent whose sex isn't recorded gets it from its role.
pub fn settle_sexes(edit sheep: [Sheep], book: [Parents], names: Names) {
  claim if succeeds {
    every parents in book { have_right_sexes(sheep, parents) }
  }

  claim every entry, each in sheep { each.is_available == (old sheep)[entry].is_available }

  first_unsettled = parallel.find_where(book, parents => {
    not (is_settled(sheep, parents.sire, :sire) and is_settled(sheep, parents.dam, :dam))
  })

  for lamb in (first_unsettled else book.size)..book.size {
    invariant every earlier in 0..lamb { have_right_sexes(sheep, book[earlier]) }

    settle_sex(edit sheep, book[lamb].sire, :sire, lamb, names)
    settle_sex(edit sheep, book[lamb].dam, :dam, lamb, names)
  }
}

fn is_settled(sheep: [Sheep], parent: Animal, role: Role) -> Bool {
  parent == unknown or sheep[entry_of(parent)].sex == role.sex
}

inline fn settle_sex(edit sheep: [Sheep], parent: Animal, role: Role, lamb: Entry, names: Names) {
  if is_settled(sheep, parent, role) { return }
  if sheep[entry_of(parent)].sex is some(sex) {
    fail names.explain_wrong_sex(entry_of(parent), sex, role, lamb)
  }

  sheep[entry_of(parent)].sex = role.sex
}
