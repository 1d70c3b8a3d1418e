// How a book is laid out doesn't change what's read.
import sim
import server/scenarios { run_command, write_file }
import /src/flock { Sex, Sheep }
import /src/main { printed, stopped, with_tool }
import /src/pedigree { Parents, animal_at }
import /src/reading { expect_plain_reading, parents_of, read_flock, verdict }
import /src/sample_flocks { Shape }
import ./books { header }
import ./sheets { Sheet, padded }

test "it reads a spreadsheet's export, with its columns and rows in any order" {
  flock = read_flock(
    "\u{feff}Sex, Dam ,ID,Croft,Sire\r\nF,\"Mòr, old\", Isla ,A,Angus\r\n,,,,\r\nRam,,Angus,B,\r\n"
      + "ewe,,\"Mòr, old\",C,\r\n"
  )

  expect flock.sheep == [Sheep { sex: :ewe }, Sheep { sex: :ram }, Sheep { sex: :ewe }]
  expect flock.id(0) == "Isla" and flock.find("Mòr, old") == 2 and flock.find("isla") is none
  expect parents_of(flock, 0) == Parents { sire: animal_at(1), dam: animal_at(2) }
}

test "a blank row may come before the names, or have any number of cells" {
  text = each(",,,,\n{header}a,,,F,\n", "{header}a,,,F,\n \n", "{header},,\na,,,F,\n")
  expect verdict(text) == "accepted"
}

test "a row with only a no-break space for its id is blank" {
  expect read_flock("{header}\u{a0},,,,\na,,,F,\n", 1).sheep == [Sheep { sex: :ewe }]
}

test "no blank row changes what's read, wherever it is" (shape: Shape) {
  var sheet = Sheet.new(shape)
  for _ in 0..Sim.below(6) {
    row = List.filled_by(1 + Sim.below(8), _ => padded(""))
    sheet.rows.insert(Sim.below(sheet.rows.size + 1), row)
  }

  sheet.expect_to_read_back()
}

test "two columns may have one name, unless it's one that is read" {
  expect verdict("id,sire,name,dam,name,sex\na,,,,,F\n") == "accepted"
  expect verdict("id,sire,dam,sex,available,{each("ID", " sire", "dam", "Sex", "available")}\n")
    == "line 1: two columns have the same name"
}

test "no other column changes what's read, whatever it's named or holds" (shape: Shape) {
  names: List<Text> = ["", "name", "Name", "sire id", "dams", "2027"]
  cells: List<Text> = ["", "tag1", "sire", "yes", "ram", "\"a,\"\"b\"\"\"", "\"a\nb\"", "\u{7f}"]
  var sheet = Sheet.new(shape)
  for _ in 0..Sim.below(6) {
    column = Sim.below(sheet.rows[0].size + 1)
    for at, edit row in sheet.rows {
      row.insert(column, sim.one_of(if at == 0 { names } else { cells }))
    }
  }

  sheet.expect_to_read_back()
}

test "a placeholder is an unknown parent, and not an animal" {
  placeholder = each("", "0", "?", "-", "NA", "n/a", "Unknown")
  flock = read_flock("{header}a,{placeholder},{placeholder},F,\n")
  expect flock.sheep.size == 1 and parents_of(flock, 0) == Parents {}
}

test "a byte-order mark is only skipped at the start of the book, and not of a later piece" {
  text = "{header}a,,,F,\n\u{feff}\"b\",,,F,\n"
  expect verdict(text, 1).starts_with("line 3: ")
  expect_plain_reading(text, each(1, 4096))
}

test "no kind of space around a cell changes what's read" (shape: Shape) {
  var sheet = Sheet.new(shape)
  sheet.rows = sheet.rows.map(row => row.map(cell => padded(cell)))
  sheet.expect_to_read_back()
}

test "a no-break space after a sire's id doesn't get him offered to his daughter" with scenarios {
  book = "id,sire,dam,sex,available\nAngus,,,M,yes\nIsla,Angus\u{a0},,F,yes\n"
  with_tool(() => {
    expect run_command("matings - --limit 0", input: book) == printed("""
      ewe,rank,ram,kinship,note
      Isla,,,,no ram is within the limit; Isla is missing dam
      """)
  })
}

test "a book of several pieces is read in order, from a file or a pipe" with scenarios {
  note = "x".repeat(4000)
  var book = "id,sire,dam,sex,note\n", expected = "id,inbreeding,complete_generations,note\n"
  for number in 1..=150 {
    book.add("e{number},,e{number + 1},F,\"{note}\n\"\n")
    expected.add("e{number},0.000000,0,missing sire\n")
  }

  with_tool(() => {
    write_file("long.csv", "{book}e151,,,F,\n")
    expect run_command("inbreeding long.csv")
      == printed("{expected}e151,0.000000,0,missing both parents")
    expect run_command("inbreeding -", input: "{book}e100,,,F,\n")
      == stopped(1, "line 302: e100 (line 200) has a second row")
  })
}
