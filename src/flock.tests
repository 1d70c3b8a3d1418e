import ./pedigree { Parents }

const header = "id,sire,dam,sex,available\n"

fn rejection(text: Str) -> Text {
  _ = Flock.read(text) catch Rejected { message } { return message }
  "accepted"
}

fn Flock.parents(self, entry: Entry) -> Parents { @pedigree.parents_of(animal_at(entry)) }

test "it reads a spreadsheet's export, with its columns and rows in any order" {
  flock = Flock.read(
    "\u{feff}Sex, Dam ,ID,Croft,Sire\r\nF,\"Mòr, old\", Isla ,A,Angus\r\n,,,,\r\nRam,,Angus,B,\r\n"
      + "ewe,,\"Mòr, old\",C,\r\n"
  )

  expect flock.sheep
    == [Sheep { line: 2, sex: :ewe }, Sheep { line: 4, sex: :ram }, Sheep { line: 5, sex: :ewe }]
  expect flock.id(0) == "Isla" and flock.find("Mòr, old") == 2 and flock.find("isla") is none
  expect flock.parents(0) == Parents { sire: animal_at(1), dam: animal_at(2) }
}

test "a placeholder is an unknown parent, and not an animal" {
  placeholder = each("", "0", "?", "-", "NA", "n/a", "Unknown")
  flock = Flock.read("{header}a,{placeholder},{placeholder},F,\n")
  expect flock.sheep.size == 1 and flock.parents(0) == Parents {}
}

test "a parent with no row is a founder, and a parent's role gives its sex" {
  flock = Flock.read("{header}a,ghost,c,M,yes\nb,ghost,,F,no\nc,,,,\n")
  expect flock.sheep == [
    Sheep { line: 2, sex: :ram, is_available: true },
    Sheep { line: 3, sex: :ewe, is_available: false },
    Sheep { line: 4, sex: :ewe },
    Sheep { line: none, sex: :ram },
  ]
  expect flock.parents(0).sire == flock.parents(1).sire and flock.parents(3) == Parents {}
}

test "a mistake is reported with its line" {
  expect rejection("") == "the first row has no column named id"
  expect rejection("id,sire,sex\n") == "the first row has no column named dam"
  expect rejection("{header}0,,,F,\n") == "line 2: the animal has no id"
  expect rejection("{header}a,,,F,\na,,,F,\n") == "line 3: a (line 2) has a second row"
  expect rejection("{header}a,,,cow,\n") == "line 2: the sex should be ram or ewe, not cow"
  expect rejection("{header}a,,,M,sold\n") == "line 2: available should be yes or no, not sold"
  expect rejection("{header}a,,,,yes\n") == "line 2: a is available but has no sex"
  expect rejection("{header}a,\"b\nc\",,M,\n") == "line 2: an id has a control character"
  expect rejection("{header}a,,\n")
    == "line 2: a row has a different number of cells than the header"
}

test "a parent can't be of the wrong sex, or of both" {
  expect rejection("{header}a,,,F,\nb,a,,F,\n") == "the sire of b (line 3) is a ewe, a (line 2)"
  expect rejection("{header}b,a,a,F,\n") == "the dam of b (line 2) is a ram, a"
}

test "a loop is shown link by link, even if it also has a parent of the wrong sex" {
  expect rejection("{header}lamb,a,,F,\na,,b,M,\nb,c,,F,\nc,,a,M,\n") == """
    a is recorded as its own ancestor:
      the dam of a (line 3) is b
      the sire of b (line 4) is c
      the dam of c (line 5) is a
    """
}

test "damaged text is read or rejected, and never panics" (position: u16, new_byte: u8?) {
  var input = copy "{header}a,,,M,yes\nb,0,,F,\n\"c\",a,b,F,no\nd,a,c,M,\ne,f,c,,\n".bytes
  index = Int(position) % input.size
  if new_byte is some(byte) { input[index] = byte } else { input.truncate(index) }
  expect not rejection(input.utf8_lossy()).is_empty()
}
