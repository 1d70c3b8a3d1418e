// The plain way to read a flock book: whole, by the csv library, with its ids in a Set.
import csv
import unicode
import ./flock { Sex }
import ./pedigree {
  Animal, Entry, Impossible, Parents, Pedigree, animal_at, entry_of, max_animals, unknown,
}
import ./rejection { Mention, MissingRows, Rejected }

pub data PlainSheep {
  line: Size?,  // This is none for a parent that has no row of its own.
  sex: Sex? = none,
  is_available: Bool? = none,
  capacity: Int? = none,
  chosen_ram: Entry? = none,
}

// The animals are in the order of their rows, followed by the parents that have none.
pub data PlainFlock { ids: Set<Text>, sheep: List<PlainSheep>, pedigree: Pedigree }

pub fn PlainFlock.read(text: Str, add_founders: Bool, for_plan: Bool) -> PlainFlock {
  var draft = Draft {}
  draft.read_rows(text, for_plan) catch csv.ParseError { line, kind } {
    fail at_line(line, kind.message().text())
  }

  missing = draft.parents_without_rows()
  book = draft.link_parents()
  if draft.sheep.size > max_animals {
    fail Rejected { message: "there are over {max_animals} animals" }
  }

  // A loop is the deeper mistake, and may well put an animal in the wrong role too.
  pedigree = Pedigree.new(book) catch Impossible { chain, .. } {
    fail draft.explain_loop(book, chain)
  }

  draft.settle_sexes(pedigree.parents)
  draft.find_chosen_rams()
  if not add_founders and not missing.is_empty() { fail MissingRows { parents: missing } }
  PlainFlock { ids: take draft.ids, sheep: take draft.sheep, pedigree }
}

type Columns {
  id: Size,
  sire: Size,
  dam: Size,
  sex: Size,
  available: Size?,
  capacity: Size?,
  chosen_ram: Size?,
}

fn Columns.find(names: [Text]) -> Columns {
  Columns {
    id: required_column(names, "id"),
    sire: required_column(names, "sire"),
    dam: required_column(names, "dam"),
    sex: required_column(names, "sex"),
    available: names.find("available"),
    capacity: names.find("capacity"),
    chosen_ram: names.find("chosen_ram"),
  }
}

fn required_column(names: [Text], name: Str) -> Size {
  names.find(name) else fail Rejected { message: "the first row has no column named {name}" }
}

// A parent's row may come after its offspring's, so parents are kept by name until all are read.
type ParentIds { sire: Text, dam: Text }

type Draft {
  ids: Set<Text> = Set(),
  sheep: List<PlainSheep> = [],
  parent_ids: List<ParentIds> = [],
  chosen_cells: List<Text> = [],
}

fn Draft.read_rows(edit self, text: Str, for_plan: Bool) {
  var reader = csv.reader(text, ','), names = List<Text>()
  while names.join("").is_empty() and reader.next() {
    refuse_ditto_marks(reader)
    names = reader.row.map(name => trimmed(name).lower_ascii())
  }

  names =
    names.map(name => name.replace("chosen ram", "chosen_ram").replace("chosen-ram", "chosen_ram"))
  if not for_plan {
    names = names.map(name => name.replace("capacity", "ignored").replace("chosen_ram", "ignored"))
  }

  if ["id", "sire", "dam", "sex", "available", "capacity", "chosen_ram"].any(
    name => names.count(other => other == name) > 1
  ) {
    fail at_line(reader.line, "two columns have the same name")
  }

  columns = Columns.find(names)
  while reader.next() {
    refuse_ditto_marks(reader)
    if reader.row.join("").is_blank() { continue }
    if reader.row.size != names.size {
      fail at_line(reader.line, "a row has a different number of cells than the header")
    }

    @add_row(reader.row, columns, reader.line)
  }
}

fn refuse_ditto_marks(reader: csv.Reader) {
  for cell in reader.row {
    (first_line, some(_)) = cell.replace("\r", "\n").cut('\n') else continue
    if first_line.is_blank() or trimmed(first_line).starts_with(",") {
      fail at_line(
        reader.line,
        "a cell of several lines begins with a comma or a line break, "
          + "so its quote may be a ditto mark",
      )
    }
  }
}

fn Draft.add_row(edit self, cells: [Text], columns: Columns, line: Size) {
  id = read_id(cells[columns.id], line)
  if means_unknown(id) { fail at_line(line, "the animal has no id") }
  if not @ids.add(id) {
    first = @ids.position(id) else panic("it wasn't added because it's there")
    fail at_line(line, "{@describe(first)} has a second row")
  }

  sex = read_sex(trimmed(cells[columns.sex]), line)
  is_available = if columns.available is some(column) {
    read_availability(trimmed(cells[column]), line)
  } else {
    none
  }

  if is_available == true and sex is none { fail at_line(line, "{id} is available but has no sex") }
  capacity = if sex == :ram and is_available == true and columns.capacity is some(column) {
    read_capacity(trimmed(cells[column]), line)
  } else {
    none
  }

  @sheep.push(PlainSheep { line, sex, is_available, capacity })
  if columns.chosen_ram is some(column) { @chosen_cells.push(trimmed(cells[column])) }
  @parent_ids.push(ParentIds {
    sire: read_id(cells[columns.sire], line),
    dam: read_id(cells[columns.dam], line),
  })
}

fn trimmed(cell: Str) -> Str {
  unicode.trim_where(cell, character => "{character}".is_blank())
}

fn read_id(cell: Str, line: Size) -> Str {
  id = trimmed(cell)
  for character in id.chars {
    if character.is_unsafe_to_print() { fail at_line(line, "an id has a control character") }
  }

  id
}

fn read_sex(cell: Str, line: Size) -> Sex? {
  if is_one_of(cell, ["f", "ewe", "female"]) { return :ewe }
  if is_one_of(cell, ["m", "ram", "male"]) { return :ram }
  if means_unknown(cell) { return none }
  fail at_line(line, "the sex should be ram or ewe, not {cell}")
}

fn read_availability(cell: Str, line: Size) -> Bool? {
  if is_one_of(cell, ["no", "n"]) { return false }
  if is_one_of(cell, ["yes", "y"]) { return true }
  if cell.is_empty() { return none }
  fail at_line(line, "available should be yes or no, not {cell}")
}

fn read_capacity(cell: Str, line: Size) -> Int? {
  if cell.is_empty() { return none }
  if cell.to_int() is some(number) and 0 <= number <= 1_000_000 { return number }
  fail at_line(line, "the capacity should be a whole number from 0 to 1000000, not {cell}")
}

// If one of these were taken for an id, all the lambs that have it as a sire would be half
// siblings.
fn means_unknown(cell: Str) -> Bool { is_one_of(cell, ["", "0", "?", "-", "na", "n/a", "unknown"]) }

inline fn is_one_of(cell: Str, words: [Str]) -> Bool {
  words.any(word => cell.equals_no_case_ascii(word))
}

fn at_line(line: Size, message: Str) -> Rejected { Rejected { message: "line {line}: {message}" } }

fn Draft.parents_without_rows(self) -> List<Mention> {
  var missing = List<Mention>()
  for entry, ParentIds { sire, dam } in @parent_ids {
    for id in [sire, dam] {
      if means_unknown(id) or @ids.has(id) or missing.any(earlier => earlier.id == id) { continue }
      missing.push(Mention { id, line: @sheep[entry].line else panic("it has a row") })
    }
  }

  missing
}

// Looks up each animal's parents, and adds those that have no row as founders.
fn Draft.link_parents(edit self) -> List<Parents> {
  parent_ids = replace(edit @parent_ids, [])
  var book = [Parents {}] + parent_ids.map(named => Parents {
    sire: @ids.position(named.sire).map(animal_at) else unknown,
    dam: @ids.position(named.dam).map(animal_at) else unknown,
  })

  for entry, named in parent_ids {
    edit parents = book[entry + 1]
    if parents.sire == unknown { parents.sire = @find_or_add(named.sire) }
    if parents.dam == unknown { parents.dam = @find_or_add(named.dam) }
  }

  book.grow_to(@sheep.size + 1, Parents {})
  book
}

fn Draft.find_or_add(edit self, id: Str) -> Animal {
  if means_unknown(id) { return unknown }
  if @ids.position(id) is some(entry) { return animal_at(entry) }
  @ids.add(id)
  @sheep.push(PlainSheep { line: none, is_available: false })
  animal_at(@sheep.size - 1)
}

// A parent whose sex isn't recorded gets it from its role.
fn Draft.settle_sexes(edit self, book: [Parents]) {
  for lamb, Parents { sire, dam } in book[1..] {
    if sire != unknown { @settle_sex(entry_of(sire), :ram, lamb) }
    if dam != unknown { @settle_sex(entry_of(dam), :ewe, lamb) }
  }
}

fn Draft.settle_sex(edit self, parent: Entry, needed: Sex, lamb: Entry) {
  if @sheep[parent].sex is some(sex) and sex != needed {
    role = match needed {
      :ram => "sire"
      :ewe => "dam"
    }

    if @sheep[parent].line is none {
      fail Rejected {
        message: "{@ids.key_at(parent)} is the {role} of {@describe(lamb)}, but has no row and is "
          + "named as both a sire and a dam; an unknown parent may be left blank",
      }
    }

    fail Rejected {
      message: "the {role} of {@describe(lamb)} is a {sex.name}, {@describe(parent)}",
    }
  }

  @sheep[parent].sex = needed
}

fn Draft.find_chosen_rams(edit self) {
  for ewe, cell in @chosen_cells {
    if @sheep[ewe].sex != :ewe or @sheep[ewe].is_available == false or means_unknown(cell) {
      continue
    }

    line = @sheep[ewe].line else panic("she has a row")
    start = "{cell} is chosen for {@ids.key_at(ewe)}, but"
    ram = @ids.position(cell) else fail at_line(line, "{start} isn't in the pedigree")
    if @sheep[ram].sex != :ram { fail at_line(line, "{start} isn't recorded as a ram") }
    @sheep[ewe].chosen_ram = ram
  }
}

fn Draft.explain_loop(self, book: [Parents], chain: [Animal]) -> Rejected {
  message = "{@ids.key_at(entry_of(chain[0]))} is recorded as its own ancestor:"
  var details = List<Text>()
  for link in 1..chain.size {
    (lamb, parent) = (chain[link - 1], chain[link])
    role = if book[Int(lamb)].sire == parent { "sire" } else { "dam" }
    details.push("the {role} of {@describe(entry_of(lamb))} is {@ids.key_at(entry_of(parent))}")
  }

  Rejected { message, details }
}

fn Draft.describe(self, entry: Entry) -> Text {
  id = @ids.key_at(entry)
  if @sheep[entry].line is some(line) { "{id} (line {line})" } else { id }
}
