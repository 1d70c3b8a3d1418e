import sim
import ./pedigree { Entry, Parents, animal_at }
import ./reading { expect_plain_reading, parents_of, read_flock, verdict }
import ./rejection { Mention, MissingRows }
import ./sample_flocks { Shape }
import ./tests/books { header }
import ./tests/messy_books { any_book }
import ./tests/sheets { Sheet, padded, spaces }

test "it reads a spreadsheet's export, with its columns and rows in any order" {
  flock = read_flock(
    "\u{feff}Sex, Dam ,ID,Croft,Sire\r\nF,\"Mòr, old\", Isla ,A,Angus\r\n,,,,\r\nRam,,Angus,B,\r\n"
      + "ewe,,\"Mòr, old\",C,\r\n"
  )

  expect flock.sheep == [Sheep { sex: :ewe }, Sheep { sex: :ram }, Sheep { sex: :ewe }]
  expect flock.id(0) == "Isla" and flock.find("Mòr, old") == 2 and flock.find("isla") is none
  expect parents_of(flock, 0) == Parents { sire: animal_at(1), dam: animal_at(2) }
}

test "a blank row may come before the names, or have any number of cells" {
  text = each(",,,,\n{header}a,,,F,\n", "{header}a,,,F,\n \n", "{header},,\na,,,F,\n")
  expect verdict(text) == "accepted"
}

test "two columns may have one name, unless it's one that is read" {
  expect verdict("id,sire,name,dam,name,sex\na,,,,,F\n") == "accepted"
  expect verdict("id,sire,dam,sex,available,{each("ID", " sire", "dam", "Sex", "available")}\n")
    == "line 1: two columns have the same name"
}

test "a placeholder is an unknown parent, and not an animal" {
  placeholder = each("", "0", "?", "-", "NA", "n/a", "Unknown")
  flock = read_flock("{header}a,{placeholder},{placeholder},F,\n")
  expect flock.sheep.size == 1 and parents_of(flock, 0) == Parents {}
}

test "a parent with no row can be added as a founder, and a parent's role gives its sex" {
  flock = read_flock("{header}a,ghost,c,M,yes\nb,ghost,,F,no\nc,,,,\n", add_founders: true)
  expect flock.sheep == [
    Sheep { sex: :ram, is_available: true },
    Sheep { sex: :ewe, is_available: false },
    Sheep { sex: :ewe },
    Sheep { sex: :ram, is_available: false },
  ]
  expect flock.row_count == 3
  expect parents_of(flock, 0).sire == parents_of(flock, 1).sire
    and parents_of(flock, 3) == Parents {}
}

test "a mistake is reported with its line" {
  expect verdict("") == "the first row has no column named id"
  expect verdict("id,sire,sex\n") == "the first row has no column named dam"
  expect verdict("{header}0,,,F,\n") == "line 2: the animal has no id"
  expect verdict("{header}a,,,F,\na,,,F,\n") == "line 3: a (line 2) has a second row"
  expect verdict("{header}a,,,cow,\n") == "line 2: the sex should be ram or ewe, not cow"
  expect verdict("{header}a,,,M,sold\n") == "line 2: available should be yes or no, not sold"
  expect verdict("{header}a,,,,yes\n") == "line 2: a is available but has no sex"
  expect verdict("{header}a,\"b\nc\",,M,\n") == "line 2: an id has a control character"
  expect verdict("{header}a,,\n") == "line 2: a row has a different number of cells than the header"
}

const capacity_header = "id,sire,dam,sex,available,Capacity\n"

test "a capacity is only read for a ram marked yes, and only if it's asked for" {
  text = "{capacity_header}a,,,M,no,sold\nb,,,M,,7\nc,,,F,yes,n/a\nd,,,M,yes, \ne,,,M,yes,0\n"
    + "f,,,M,yes,\" 1000000\"\n"
  expect read_flock(text, each(1, 4096), wanted: :for_plan).capacities
    == Map.of_pairs([(4, 0), (5, 1_000_000)])
  expect read_flock(text).capacities.is_empty()
}

test "a wrong capacity is a mistake in its row, if capacities are read" {
  cell = each("2.5", "5.0", "-1", "1000001", "99999999999999999999", "1 000", "?", "NA", "ten")
  text = "{capacity_header}a,,,F,,\nb,,,M,yes,{cell}\nc,,,cow,,\n"
  expect verdict(text, each(1, 4096), wanted: :for_plan)
    == "line 3: the capacity should be a whole number from 0 to 1000000, not {cell}"
  expect verdict(text) == "line 4: the sex should be ram or ewe, not cow"
}

test "the capacity column may only be repeated if it isn't read" {
  text = "capacity,{capacity_header}"
  expect verdict(text, wanted: :for_plan) == "line 1: two columns have the same name"
  expect verdict(text) == "accepted"
}

const chosen_header = "id,sire,dam,sex,available,Chosen_Ram\n"

fn chosen_rams(rows: Str, piece_size: Size) -> Map<Entry, Entry> {
  read_flock("{chosen_header}{rows}", piece_size, wanted: :for_plan).chosen_rams
}

test "a chosen ram's row may come before or after hers, and his id may need quotes" {
  (plain, odd) = ("a", `"Rory, ""the Red"" of Mòr"`)
  rows = "{plain},,,M,no,\nb,,,F,,{odd}\nc,,,F,yes,\u{a0}{plain} \n{odd},,,M,yes,\n"
  expect chosen_rams(rows, each(1, 4096)) == Map.of_pairs([(1, 3), (2, 0)])
}

test "a cell that's written like an unknown parent chooses no ram" {
  cell = each("", " ", "0", "?", "-", "NA", "n/a", "Unknown")
  expect chosen_rams("a,,,F,yes,{cell}\n", each(1, 4096)).is_empty()
}

test "a chosen ram is only read for a ewe who's listed, and only for a plan" {
  cell = each("sold", "a", "x\u{7f}")
  expect chosen_rams("a,,,F,no,{cell}\nb,,,M,yes,{cell}\nc,,,,,{cell}\n", each(1, 4096)).is_empty()
  expect read_flock("{chosen_header}a,,,F,yes,{cell}\n").chosen_rams.is_empty()
}

test "the sex of a ewe, or of her chosen ram, may come from its role" {
  expect chosen_rams("a,,,,,b\nb,,,,,\nc,b,a,,,\n", each(1, 4096)) == Map.of_pairs([(0, 1)])
}

test "a chosen id that isn't a ram's is a mistake in the ewe's row" {
  (cell, fault) = each(
    ("Rory", "isn't in the pedigree"),
    ("A", "isn't in the pedigree"),
    ("a\u{0}", "isn't in the pedigree"),
    ("b", "isn't recorded as a ram"),
    ("c", "isn't recorded as a ram"),
    ("d", "isn't recorded as a ram"),
  )

  text = "{chosen_header}a,,,M,yes,\n\nb,,,F,,{cell}\nc,,,,,\nd,,,F,,later\n"
  expect verdict(text, each(1, 4096), wanted: :for_plan)
    == "line 4: {cell} is chosen for b, but {fault}"
}

test "a wrong chosen ram comes before a parent with no row, who may be the one that's chosen" {
  start = "{chosen_header}a,ghost,,F,,"
  expect verdict("{start}Rory\n", wanted: :for_plan)
    == "line 2: Rory is chosen for a, but isn't in the pedigree"
  expect read_flock("{start}ghost\n", wanted: :for_plan) fails MissingRows { .. }
  expect read_flock("{start}ghost\n", add_founders: true, wanted: :for_plan).chosen_rams.get(0) == 1
}

// Returns one of the column's names, in any mix of cases and with any spaces around it.
fn any_chosen_name() -> Text {
  name: Text = sim.one_of(["chosen_ram", "chosen ram", "chosen-ram"])
  letters = name.char_list().map(letter => sim.one_of(["{letter}", "{letter}".upper_ascii()]))
  padded(letters.join(""))
}

fn book_with_choices(name: Str) -> Text {
  "id,sire,dam,sex,available,{name}\na,,,M,yes,\nb,,,F,,a\n"
}

test "the chosen rams are read under any of the column's three names" (_run: u8) {
  text = book_with_choices(any_chosen_name())
  for piece_size in [1, 4096] {
    expect read_flock(text, piece_size, wanted: :for_plan).chosen_rams == Map.of_pairs([(1, 0)])
  }
}

test "a column with any other name chooses no ram" {
  name = each("chosenram", "chosen  ram", "chosen.ram", "chosen\u{a0}ram", "chosen rams", "chosen")
  expect read_flock(book_with_choices(name), wanted: :for_plan).chosen_rams.is_empty()
}

test "the chosen_ram column may only be repeated if it isn't read, by any of its names" (_run: u8) {
  text = "{any_chosen_name()},id,sire,dam,sex,{any_chosen_name()}\n"
  expect verdict(text, wanted: :for_plan) == "line 1: two columns have the same name"
  expect verdict(text) == "accepted"
}

test "a parent can't be of the wrong sex, or of both" {
  expect verdict("{header}a,,,F,\nb,a,,F,\n") == "the sire of b (line 3) is a ewe, a (line 2)"
  expect verdict("{header}a,,,,\nb,a,a,F,\n") == "the dam of b (line 3) is a ram, a (line 2)"
  expect verdict("{header}b,a,a,F,\n") == named_as_both("a is the dam of b (line 2)")
}

fn named_as_both(start: Str) -> Text {
  "{start}, but has no row and is named as both a sire and a dam; an unknown parent may be left blank"
}

test "a loop is shown link by link, even if it also has a parent of the wrong sex" {
  expect verdict("{header}lamb,a,,F,\na,,b,M,\nb,c,,F,\nc,,a,M,\n") == """
    a is recorded as its own ancestor:
      the dam of a (line 3) is b
      the sire of b (line 4) is c
      the dam of c (line 5) is a
    """
}

test "damaged text is read or rejected, and never panics" (position: u16, new_byte: u8?) {
  var input = copy "{header}a,,,M,yes\nb,0,,F,\n\"c\",a,b,F,no\nd,a,c,M,\ne,f,c,,\n".bytes
  index = Int(position) % input.size
  if new_byte is some(byte) { input[index] = byte } else { input.truncate(index) }
  expect not verdict(input.utf8_lossy()).is_empty()
  expect_plain_reading(input.utf8_lossy(), 30)
}

test "a line number counts blank rows, and the lines within a cell" {
  text = "\r\nid,sire,dam,sex,note\na,,,F,\"1\n2\"\n\n,,,,\nb,,,F,\nc,b,,F,\n"
  expect verdict(text) == "the sire of c (line 8) is a ewe, b (line 7)"
}

test "a parent with no row is given the line that the first row to name it begins on" {
  text = "note,id,dam,sire,sex\n\n\"1\n2\",a,z,y,F\n,b,z,y,F\n,c,z,x,F\n"
  expect read_flock(text, each(1, 4096)) fails MissingRows {
    parents: [
      Mention { id: "y", line: 3 },
      Mention { id: "z", line: 3 },
      Mention { id: "x", line: 6 },
    ],
  }
}

test "a generated book is read or rejected just as the plain reader does" (size: u8) {
  text = any_book(size % 40)
  trace(text)
  for piece_size in [1, 60, 400, 100_000] { expect_plain_reading(text, piece_size) }
}

test "text that isn't UTF-8 is reported before an earlier mistake" {
  start = each("id\n", "{header}a,,,cow,\n", "{header}a,,,F,\n")
  expect verdict(concat([start, "b,,,F,\n", [0xf2]]), 1) == "the pedigree isn't UTF-8 text"
}

test "a byte-order mark is only skipped at the start of the book, and not of a later piece" {
  text = "{header}a,,,F,\n\u{feff}\"b\",,,F,\n"
  expect verdict(text, 1).starts_with("line 3: ")
  expect_plain_reading(text, each(1, 4096))
}

test "a row with only a no-break space for its id is blank" {
  expect read_flock("{header}\u{a0},,,,\na,,,F,\n", 1).sheep == [Sheep { sex: :ewe }]
}

test "no kind of space around a cell changes what's read" (shape: Shape) {
  var sheet = Sheet.new(shape)
  sheet.rows = sheet.rows.map(row => row.map(cell => padded(cell)))
  sheet.expect_to_read_back()
}

test "no blank row changes what's read, wherever it is" (shape: Shape) {
  var sheet = Sheet.new(shape)
  for _ in 0..Sim.below(6) {
    row = List.filled_by(1 + Sim.below(8), _ => padded(""))
    sheet.rows.insert(Sim.below(sheet.rows.size + 1), row)
  }

  sheet.expect_to_read_back()
}

test "no other column changes what's read, whatever it's named or holds" (shape: Shape) {
  names: List<Text> = ["", "name", "Name", "sire id", "dams", "2027"]
  cells: List<Text> = ["", "tag1", "sire", "yes", "ram", "\"a,\"\"b\"\"\"", "\"a\nb\"", "\u{7f}"]
  var sheet = Sheet.new(shape)
  for _ in 0..Sim.below(6) {
    column = Sim.below(sheet.rows[0].size + 1)
    for at, edit row in sheet.rows {
      row.insert(column, sim.one_of(if at == 0 { names } else { cells }))
    }
  }

  sheet.expect_to_read_back()
}

test "an id with no row that's in both roles is called that, where it takes the second" (
  shape: Shape,
  add_founders: Bool,
) {
  var sheet = Sheet.new(Shape { ..shape, size: 1 + shape.size % 19 })
  stand_in: Text = sim.one_of([".", "none", "00", "Angus of Mòr Croft"])
  for column in [1, 2] {
    for _ in 0..1 + Sim.below(3) {
      sheet.rows[1 + Sim.below(sheet.book.size)][column] = stand_in
    }
  }

  first_as_sire = sheet.rows.find_where(row => row[1] == stand_in) else panic("it was put there")
  first_as_dam = sheet.rows.find_where(row => row[2] == stand_in) else panic("it was put there")
  (at, role) = if first_as_sire > first_as_dam {
    (first_as_sire, "sire")
  } else {
    (first_as_dam, "dam")
  }

  for piece_size in [1, 100_000] {
    expect verdict(sheet.text(), piece_size, add_founders)
      == named_as_both("{stand_in} is the {role} of {sheet.rows[at][0]} (line {at + 1})")
  }
}

test "however many ditto marks a book has, it's rejected or has all of its rows" (shape: Shape) {
  var sheet = Sheet.new(shape)
  for _ in 0..Sim.below(3) { sheet.add_column("croft", "North") }

  // Marks that are in one column leave the row that they make with the right number of cells.
  columns = List.filled_by(1 + Sim.below(2), _ => Sim.below(sheet.rows[0].size))
  for _ in 0..1 + Sim.below(6) {
    row = Sim.below(sheet.rows.size)
    sheet.rows[row][sim.one_of(columns)] = sim.one_of(["\"", "\"", "{spaces()}\"{spaces()}"])
  }

  text = sheet.text(sim.one_of(["\n", "\r\n"]))
  for piece_size in [1, 100, 100_000] {
    row_count = some(read_flock(text, piece_size, add_founders: true).row_count) catch _ { none }
    expect row_count is none or row_count == sheet.book.size
  }
}

test "two ditto marks are reported on the line of the first, wherever they are" (shape: Shape) {
  var sheet = Sheet.new(shape)
  for _ in 0..Sim.below(3) { sheet.add_column("croft", "North") }
  width = sheet.rows[0].size
  for _ in 0..1 + Sim.below(4) {
    sheet.rows.insert(Sim.below(sheet.rows.size + 1), List<Text>.filled(width, ""))
  }

  first = Sim.below(sheet.rows.size - 1)
  second = first + 1 + Sim.below(sheet.rows.size - 1 - first)
  sheet.rows[first][Sim.below(width)] = "\"{spaces()}"
  sheet.rows[second][Sim.below(width)] = "{spaces()}\""
  text = sheet.text(sim.one_of(["\n", "\r\n"]))
  for piece_size in [1, 100, 100_000] {
    message = verdict(text, piece_size)
    expect message.starts_with("line {first + 1}: ") and message.contains("ditto")
  }
}

test "a cell of several lines is refused just if it begins with a comma or a line break" {
  (cell, is_refused) = each(
    (",\n", true),
    ("\n", true),
    (" \u{a0}\r\na", true),
    (",a\rb", true),
    (",a", false),
    ("a\n,b", false),
    (" a,\r\n", false),
    ("\"\",\n", false),
  )

  // This may be in the row of names, in a row that's otherwise blank, or late in an animal's.
  (text, line) = each(
    ("id,sire,dam,sex,\"{cell}\"\n", 1),
    ("id,sire,dam,sex,note\na,,,F,\n{if is_refused { "" } else { "b" }},,,,\"{cell}\"\n", 3),
    ("id,note,sire,dam,sex,note\na,,,,F,\nb,\"1\n2\",,,F,\"{cell}\"\n", 3),
  )

  message = verdict(text, each(1, 4096))
  if is_refused {
    expect message.starts_with("line {line}: ") and message.contains("ditto")
  } else {
    expect message == "accepted"
  }
}
