// Finds each listed ewe's chosen ram by his id.
import ./flock { Sheep }
import ./id_index { IdIndex }
import ./ids { Ids }
import ./pedigree { Entry, entry_of, unknown }
import ./rejection { Names }

// The sexes have to be settled first, since a ewe's or a ram's may only come from its role.
pub fn find_chosen_rams(
  chosen_ids: Map<Entry, Text>,
  sheep: [Sheep],
  names: Names,
) -> Map<Entry, Entry> {
  var ewes = List<Entry>(), wanted = Ids.new(), chosen_rams = Map<Entry, Entry>()
  for entry, id in chosen_ids {
    if sheep[entry].sex != :ewe { continue }
    ewes.push(entry)
    wanted.push(id)
  }

  if ewes.is_empty() { return chosen_rams }
  index = IdIndex.new(names.ids) catch _ { panic("a repeated id was rejected") }
  for at, animal in index.find_all(wanted) {
    if animal == unknown or sheep[entry_of(animal)].sex != :ram {
      fail names.explain_wrong_choice(ewes[at], wanted.text(at), animal)
    }

    chosen_rams[ewes[at]] = entry_of(animal)
  }

  chosen_rams
}
