// Finds each animal's parents by their ids.
import parallel
import ./flock { Role }
import ./id_index { IdIndex, Repeated }
import ./pedigree { Entry, Parents, animal_at, max_animals, unknown }
import ./rejection { Names }
import ./rows { ParentIds }

pub fn index_ids(names: Names) -> IdIndex {
  check_count(names.ids.size())
  IdIndex.new(names.ids) catch Repeated { first, second } {
    fail names.explain_second_row(first, second)
  }
}

// A parent that has no row, and where it's named.
type Missing { id: Text, row: Size, role: Role }

// Returns each animal's parents, and the ids of those that have no row, who are added as founders.
// Each of those ids comes with the first lamb whose row names it.
pub fn link_parents(
  take index: IdIndex,
  take pieces: List<ParentIds>,
  row_count: Size,
) -> (List<Parents>, Map<Text, Entry>) {
  var bounds: List<Int> = [1]
  for piece in pieces {
    bounds.push(bounds[bounds.size - 1] + piece.starts_family.size)
  }

  var book = List.filled(row_count + 1, Parents {}), founders = Map<Text, Entry>()
  missing =
    parallel.map_parts(edit book, bounds, (at, edit part) => look_up(index, pieces[at], edit part))
  for at, parents in missing {
    for Missing { id, row, role } in parents {
      if not founders.has(id) { founders[id] = bounds[at] + row - 1 }
      check_count(row_count + founders.size)
      founder = animal_at(row_count + (founders.position(id) else panic("it was just added")))
      edit lamb = book[bounds[at] + row]
      match role {
        :sire => lamb.sire = founder
        :dam => lamb.dam = founder
      }
    }
  }

  book.grow_by(founders.size, Parents {})
  (book, founders)
}

fn look_up(index: IdIndex, named: ParentIds, edit book: [Parents]) -> List<Missing> {
  found = index.find_all(named.ids)
  var missing = List<Missing>(), sire = -2
  for row, starts_family in named.starts_family {
    sire += 2 * Int(starts_family)
    book[row] = Parents { sire: found[sire], dam: found[sire + 1] }
    if book[row].are_known() { continue }
    for (role, at) in [(Role.sire, sire), (Role.dam, sire + 1)] {
      if found[at] == unknown and not named.ids.is_blank(at) {
        missing.push(Missing { id: named.ids.text(at), row, role })
      }
    }
  }

  missing
}

fn check_count(animals: Size) {
  if animals > max_animals { fail rejection.too_many_animals() }
}
