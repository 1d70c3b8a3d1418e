// A flock book that has been read and checked. Only draft.stet makes one.
part draft

import ./chosen_rams { find_chosen_rams }
import ./ids { Ids }
import ./line_numbers { LineNumbers }
import ./linking { index_ids, link_parents }
import ./pedigree { Animal, Entry, Impossible, Parents, Pedigree, unknown }
import ./rejection { Mistake, Names, Rejected }
import ./rows { ColumnSet, Columns, ParentIds, Piece }
import ./sexes { settle_sexes }

pub type Sex = ram | ewe

// A parent's role, and the sex that it calls for.
pub table Role | sex: Sex {
  sire         | :ram
  dam          | :ewe
}

pub data Sheep { sex: Sex? = none, is_available: Bool? = none }

pub fn Sheep.is_available_ram(self) -> Bool { @is_available == true and @sex == :ram }

// An animal whose sex isn't recorded may yet turn out to be a dam.
pub fn Sheep.may_be_listed_ewe(self) -> Bool { @is_available != false and @sex != :ram }

pub const max_capacity = 1_000_000

// How many ewes a ram can serve.
pub type RamCapacity = Int where 0 <= it <= max_capacity

// The animals are in the order of their rows, followed by any parents that were added as founders.
pub type Flock {
  pub readonly ids: Ids,
  pub readonly sheep: List<Sheep>,
  pub readonly capacities: Map<Entry, RamCapacity>,  // of the available rams who have their own
  pub readonly chosen_rams: Map<Entry, Entry>,       // of the listed ewes who have one
  pub readonly row_count: Size,
  pub readonly pedigree: Pedigree,
}
  // Every sire is a ram, and every dam is a ewe.
  claim every parents in @pedigree.parents[1..] { have_right_sexes(@sheep, parents) }

  // An animal with no row is never available.
  claim every entry, sheep in @sheep { entry < @row_count or sheep.is_available == false }

pub spec fn have_right_sexes(sheep: [Sheep], parents: Parents) -> Bool {
  has_sex(sheep, parents.sire, :ram) and has_sex(sheep, parents.dam, :ewe)
}

spec fn has_sex(sheep: [Sheep], parent: Animal, sex: Sex) -> Bool {
  parent == unknown or (sheep.get(Int(parent) - 1) is some(found) and found.sex == sex)
}

pub fn Flock.id(self, entry: Entry) -> Text { @ids.text(entry) }

pub fn Flock.find(self, id: Str) -> Entry? { @ids.find(id) }

pub fn Flock.has_chosen_ram(self, ewe: Entry) -> Bool { @chosen_rams.has(ewe) }

pub fn Flock.capacity_of(self, ram: Entry, usual: RamCapacity) -> RamCapacity {
  @capacities.get(ram) else usual
}
