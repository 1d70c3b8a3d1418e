// The small books that several files of tests share.

pub const header = "id,sire,dam,sex,available\n"

// Isla's parents are full siblings.
pub const croft = """
  id,sire,dam,sex,available
  Isla,Hamish,Morag,F,yes
  Angus,,,M,no
  Flora,,,F,no
  Hamish,Angus,Flora,M,yes
  Morag,Angus,Flora,F,
  "Rory, Jr",Angus,,M,yes
  Stranger,,,M,yes
  """

// Fergus has no sire, and every ram is missing a grandparent.
pub const season = """
  id,sire,dam,sex,available
  Angus,,,ram,no
  Flora,,,ewe,no
  Bruce,,,ram,no
  Elsie,,,ewe,no
  Hamish,Angus,Flora,ram,yes
  Morag,Angus,Flora,ewe,yes
  Rory,Bruce,Elsie,ram,yes
  Skye,Bruce,Flora,ewe,yes
  Isla,Hamish,Morag,ewe,yes
  Fergus,,Elsie,ram,yes
  Jura,Rory,Isla,ewe,yes
  Tiree,Hamish,Elsie,ewe,yes
  """

// Adds the column, with a cell for each of those ids and a blank for the rest.
fn with_column(book: Str, name: Text, cells: [(Text, Text)]) -> Text {
  by_id = Map.of_pairs(cells + [("id", name)])
  book.lines().map(line => "{line},{by_id.get(line.cut(',').0) else ""}\n").join("")
}

pub fn with_capacities(book: Str, cells: [(Text, Text)]) -> Text {
  with_column(book, "capacity", cells)
}

pub fn with_choices(book: Str, cells: [(Text, Text)]) -> Text {
  with_column(book, "chosen_ram", cells)
}
