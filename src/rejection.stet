// The ways to reject a book, and the words for the mistakes that take more than one row to see.
import ./flock { Role, Sex }
import ./ids { Ids }
import ./line_numbers { LineNumbers }
import ./pedigree { Animal, Entry, Parents, entry_of, max_animals, unknown }

// The message is shown on one line, and each detail on another below it.
pub data Rejected { message: Text, details: List<Text> = [] }

// The parents that have no row, in the order first named, each with the first row that names it.
pub data MissingRows { parents: List<Mention> }
pub data Mention { id: Text, line: Size }

// A mistake in one row.
pub data Mistake { line: Size, message: Text }

pub fn Mistake.rejected(self) -> Rejected { Rejected { message: "line {@line}: {@message}" } }

pub fn too_many_animals() -> Rejected {
  Rejected { message: "there are over {max_animals} animals" }
}

// What it takes to point out an animal in a message.
pub data Names { ids: Ids, lines: LineNumbers, row_count: Size }

fn Names.describe(self, entry: Entry) -> Text {
  id = @ids.text(entry)
  if entry < @row_count { "{id} (line {@lines.get(entry)})" } else { id }
}

fn Names.describe_parent(self, role: Role, lamb: Entry) -> Text {
  "the {role.name} of {@describe(lamb)}"
}

pub fn Names.explain_second_row(self, first: Entry, second: Entry) -> Rejected {
  Mistake { line: @lines.get(second), message: "{@describe(first)} has a second row" }.rejected()
}

pub fn Names.explain_wrong_sex(self, parent: Entry, sex: Sex, role: Role, lamb: Entry) -> Rejected {
  named = @describe_parent(role, lamb)
  if parent < @row_count {
    return Rejected { message: "{named} is a {sex.name}, {@describe(parent)}" }
  }

  // With no row, its sex can only have come from the other role.
  Rejected {
    message: "{@ids.text(parent)} is {named}, but has no row and is named as both a sire and a dam; "
      + "an unknown parent may be left blank",
  }
}

pub fn Names.explain_loop(self, book: [Parents], chain: [Animal]) -> Rejected {
  message = "{@ids.text(entry_of(chain[0]))} is recorded as its own ancestor:"
  var details = List<Text>()
  for link in 1..chain.size {
    (lamb, parent) = (chain[link - 1], chain[link])
    role = if book[Int(lamb)].sire == parent { Role.sire } else { Role.dam }
    details.push("{@describe_parent(role, entry_of(lamb))} is {@ids.text(entry_of(parent))}")
  }

  Rejected { message, details }
}

// `found` is the animal who has that id, or unknown if none does.
pub fn Names.explain_wrong_choice(self, ewe: Entry, chosen_id: Str, found: Animal) -> Rejected {
  fault = if found == unknown { "isn't in the pedigree" } else { "isn't recorded as a ram" }
  message = "{chosen_id} is chosen for {@ids.text(ewe)}, but {fault}"
  Mistake { line: @lines.get(ewe), message }.rejected()
}

// Each id comes with the first lamb whose row names it.
pub fn Names.list_missing_rows(self, parents: Map<Text, Entry>) -> MissingRows {
  MissingRows { parents: parents.map((id, lamb) => Mention { id, line: @lines.get(lamb) }) }
}
