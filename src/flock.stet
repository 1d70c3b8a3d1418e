// Puts a flock book together from its rows, and rejects one that can't be true.
import parallel
import ./id_index { IdIndex, Repeated }
import ./ids { Ids }
import ./line_numbers { LineNumbers }
import ./pedigree {
  Animal, Entry, Impossible, Parents, Pedigree, animal_at, entry_of, max_animals, unknown,
}
import ./rows { ColumnSet, Columns, Mistake, ParentIds, Piece }

pub type Sex = ram | ewe

// A parent's role, and the sex that it calls for.
pub table Role | sex: Sex {
  sire         | :ram
  dam          | :ewe
}

pub data Sheep { sex: Sex? = none, is_available: Bool? = none }

pub fn Sheep.is_available_ram(self) -> Bool { @is_available == true and @sex == :ram }

// An animal whose sex isn't recorded may yet turn out to be a dam.
pub fn Sheep.may_be_listed_ewe(self) -> Bool { @is_available != false and @sex != :ram }

pub const max_capacity = 1_000_000

// How many ewes a ram can serve.
pub type RamCapacity = Int where 0 <= it <= max_capacity

// The animals are in the order of their rows, followed by any parents that were added as founders.
pub type Flock {
  pub readonly ids: Ids,
  pub readonly sheep: List<Sheep>,
  pub readonly capacities: Map<Entry, RamCapacity>,  // of the available rams who have their own
  pub readonly chosen_rams: Map<Entry, Entry>,       // of the listed ewes who have one
  pub readonly row_count: Size,
  pub readonly pedigree: Pedigree,
}
  // Every sire is a ram, and every dam is a ewe.
  claim every parents in @pedigree.parents[1..] { have_right_sexes(@sheep, parents) }

  // An animal with no row is never available.
  claim every entry, sheep in @sheep { entry < @row_count or sheep.is_available == false }

spec fn have_right_sexes(sheep: [Sheep], parents: Parents) -> Bool {
  has_sex(sheep, parents.sire, :ram) and has_sex(sheep, parents.dam, :ewe)
}

spec fn has_sex(sheep: [Sheep], parent: Animal, sex: Sex) -> Bool {
  parent == unknown or (sheep.get(Int(parent) - 1) is some(found) and found.sex == sex)
}

// The message is shown on one line, and each detail on another below it.
pub data Rejected { message: Text, details: List<Text> = [] }

// The parents that have no row, in the order first named, each with the first row that names it.
pub data MissingRows { parents: List<Mention> }
pub data Mention { id: Text, line: Size }

pub fn Flock.id(self, entry: Entry) -> Text { @ids.text(entry) }

pub fn Flock.find(self, id: Str) -> Entry? { @ids.find(id) }

pub fn Flock.capacity_of(self, ram: Entry, usual: RamCapacity) -> RamCapacity {
  @capacities.get(ram) else usual
}

// A book that's being read. After a mistake it only watches for text that isn't UTF-8, which is
// reported first wherever it comes.
pub type Draft {
  pub readonly columns: Columns? = none,
  rejection: Rejected? = none,
  lines_read: Size = 0,
  ids: Ids = Ids.new(),
  lines: LineNumbers = LineNumbers.new(),
  sheep: List<Sheep> = [],
  capacities: Map<Entry, RamCapacity> = Map(),

  // The row of a parent or a chosen ram may come later, so they're kept by name until all are read.
  parent_ids: List<ParentIds> = [],
  chosen_ids: Map<Entry, Text> = Map(),
}

const not_utf8 = "the pedigree isn't UTF-8 text"

pub fn Draft.new(first_piece: [u8], wanted: ColumnSet) -> Draft {
  text = first_piece.utf8() else return Draft { rejection: Rejected { message: not_utf8 } }
  (columns, piece) = rows.read_first_piece(text, wanted) catch rejection {
    return Draft { rejection }
  }

  var draft = Draft { columns }
  draft.add(piece)
  draft
}

// Adds what `read_later_piece` returned for the next piece.
pub fn Draft.add(edit self, take piece: Piece?) {
  Piece { rows, parent_ids } = piece else {
    // Nothing that was read before matters now, not even a repeated id.
    self = Draft { rejection: Rejected { message: not_utf8 } }
    return
  }

  if @rejection is not none { return }
  @lines.extend(rows.lines, @ids.size(), @lines_read)
  for entry, capacity in rows.capacities { @capacities[@ids.size() + entry] = capacity }
  for entry, id in rows.chosen_ids { @chosen_ids[@ids.size() + entry] = id }
  @ids.extend(rows.ids)
  @sheep.extend(rows.sheep)
  @parent_ids.push(parent_ids)
  if rows.mistake is some(mistake) {
    @rejection = Mistake { ..mistake, line: @lines_read + mistake.line }.rejected()
  }

  @lines_read += rows.line_count
}

pub fn Draft.finish(take self, add_founders: Bool) -> Flock {
  claim if succeeds { add_founders or result.sheep.size == result.row_count }

  var sheep = take @sheep
  row_count = sheep.size
  var names = Names { ids: take @ids, lines: take @lines, row_count }
  index = index_ids(names)

  // The ids stop at the first mistake, so a repeated one came before it. That row may have an id
  // and no sheep, but from here on there's one of each for every row.
  if @rejection is some(rejected) { fail rejected }

  (book, founders) = link_parents(index, take @parent_ids, row_count)
  for founder, _ in founders { names.ids.push(founder) }
  sheep.grow_by(founders.size, Sheep { is_available: false })

  // A loop is the deeper mistake, and may well put an animal in the wrong role too.
  pedigree = Pedigree.new(book) catch Impossible { book: refused, chain } {
    fail names.explain_loop(refused, chain)
  }

  settle_sexes(edit sheep, pedigree.parents[1..], names)
  chosen_rams = find_chosen_rams(@chosen_ids, sheep, names)

  // This comes last, since any other mistake is reported in its place.
  if not add_founders and sheep.size != row_count {
    fail MissingRows {
      parents: founders.map((id, lamb) => Mention { id, line: names.lines.get(lamb) }),
    }
  }

  Flock {
    ids: take names.ids,
    sheep,
    capacities: take @capacities,
    chosen_rams,
    row_count,
    pedigree,
  }
}

fn index_ids(names: Names) -> IdIndex {
  check_count(names.ids.size())
  IdIndex.new(names.ids) catch Repeated { first, second } {
    message = "{names.describe(first)} has a second row"
    fail Mistake { line: names.lines.get(second), message }.rejected()
  }
}

// A parent that has no row, and where it's named.
type Missing { id: Text, row: Size, role: Role }

// Returns each animal's parents, and the ids of those that have no row, who are added as founders.
// Each of those ids comes with the first lamb whose row names it.
fn link_parents(
  take index: IdIndex,
  take pieces: List<ParentIds>,
  row_count: Size,
) -> (List<Parents>, Map<Text, Entry>) {
  var bounds: List<Int> = [1]
  for piece in pieces {
    bounds.push(bounds[bounds.size - 1] + piece.starts_family.size)
  }

  var book = List.filled(row_count + 1, Parents {}), founders = Map<Text, Entry>()
  missing =
    parallel.map_parts(edit book, bounds, (at, edit part) => look_up(index, pieces[at], edit part))
  for at, parents in missing {
    for Missing { id, row, role } in parents {
      if not founders.has(id) { founders[id] = bounds[at] + row - 1 }
      check_count(row_count + founders.size)
      founder = animal_at(row_count + (founders.position(id) else panic("it was just added")))
      edit lamb = book[bounds[at] + row]
      match role {
        :sire => lamb.sire = founder
        :dam => lamb.dam = founder
      }
    }
  }

  book.grow_by(founders.size, Parents {})
  (book, founders)
}

fn look_up(index: IdIndex, named: ParentIds, edit book: [Parents]) -> List<Missing> {
  found = index.find_all(named.ids)
  var missing = List<Missing>(), sire = -2
  for row, starts_family in named.starts_family {
    sire += 2 * Int(starts_family)
    book[row] = Parents { sire: found[sire], dam: found[sire + 1] }
    if book[row].are_known() { continue }
    for (role, at) in [(Role.sire, sire), (Role.dam, sire + 1)] {
      if found[at] == unknown and not named.ids.is_blank(at) {
        missing.push(Missing { id: named.ids.text(at), row, role })
      }
    }
  }

  missing
}

fn check_count(animals: Size) {
  if animals > max_animals {
    fail Rejected { message: "there are over {max_animals} animals" }
  }
}

// A parent whose sex isn't recorded gets it from its role.
fn settle_sexes(edit sheep: [Sheep], book: [Parents], names: Names) {
  claim if succeeds {
    every parents in book { have_right_sexes(sheep, parents) }
  }

  claim every entry, each in sheep { each.is_available == (old sheep)[entry].is_available }

  first_unsettled = parallel.find_where(book, parents => {
    not (is_settled(sheep, parents.sire, :sire) and is_settled(sheep, parents.dam, :dam))
  })

  for lamb in (first_unsettled else book.size)..book.size {
    invariant every earlier in 0..lamb { have_right_sexes(sheep, book[earlier]) }

    settle_sex(edit sheep, book[lamb].sire, :sire, lamb, names)
    settle_sex(edit sheep, book[lamb].dam, :dam, lamb, names)
  }
}

fn is_settled(sheep: [Sheep], parent: Animal, role: Role) -> Bool {
  parent == unknown or sheep[entry_of(parent)].sex == role.sex
}

inline fn settle_sex(edit sheep: [Sheep], parent: Animal, role: Role, lamb: Entry, names: Names) {
  if is_settled(sheep, parent, role) { return }
  if sheep[entry_of(parent)].sex is some(sex) {
    fail names.explain_wrong_sex(entry_of(parent), sex, role, lamb)
  }

  sheep[entry_of(parent)].sex = role.sex
}

// The sexes have to be settled first, since a ewe's or a ram's may only come from its role.
fn find_chosen_rams(
  chosen_ids: Map<Entry, Text>,
  sheep: [Sheep],
  names: Names,
) -> Map<Entry, Entry> {
  var ewes = List<Entry>(), wanted = Ids.new(), chosen_rams = Map<Entry, Entry>()
  for entry, id in chosen_ids {
    if sheep[entry].sex != :ewe { continue }
    ewes.push(entry)
    wanted.push(id)
  }

  if ewes.is_empty() { return chosen_rams }
  index = IdIndex.new(names.ids) catch _ { panic("a repeated id was rejected") }
  for at, animal in index.find_all(wanted) {
    if animal == unknown or sheep[entry_of(animal)].sex != :ram {
      fault = if animal == unknown { "isn't in the pedigree" } else { "isn't recorded as a ram" }
      message = "{wanted.text(at)} is chosen for {names.ids.text(ewes[at])}, but {fault}"
      fail Mistake { line: names.lines.get(ewes[at]), message }.rejected()
    }

    chosen_rams[ewes[at]] = entry_of(animal)
  }

  chosen_rams
}

// What it takes to point out an animal in a message.
type Names { ids: Ids, lines: LineNumbers, row_count: Size }

fn Names.describe(self, entry: Entry) -> Text {
  id = @ids.text(entry)
  if entry < @row_count { "{id} (line {@lines.get(entry)})" } else { id }
}

fn Names.describe_parent(self, role: Role, lamb: Entry) -> Text {
  "the {role.name} of {@describe(lamb)}"
}

fn Names.explain_wrong_sex(self, parent: Entry, sex: Sex, role: Role, lamb: Entry) -> Rejected {
  named = @describe_parent(role, lamb)
  if parent < @row_count {
    return Rejected { message: "{named} is a {sex.name}, {@describe(parent)}" }
  }

  // With no row, its sex can only have come from the other role.
  Rejected {
    message: "{@ids.text(parent)} is {named}, but has no row and is named as both a sire and a dam; "
      + "an unknown parent may be left blank",
  }
}

fn Names.explain_loop(self, book: [Parents], chain: [Animal]) -> Rejected {
  message = "{@ids.text(entry_of(chain[0]))} is recorded as its own ancestor:"
  var details = List<Text>()
  for link in 1..chain.size {
    (lamb, parent) = (chain[link - 1], chain[link])
    role = if book[Int(lamb)].sire == parent { Role.sire } else { Role.dam }
    details.push("{@describe_parent(role, entry_of(lamb))} is {@ids.text(entry_of(parent))}")
  }

  Rejected { message, details }
}
