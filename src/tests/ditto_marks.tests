// Ditto marks never join two rows unnoticed.
import sim
import server/scenarios { CommandResult, run_command }
import /src/main { printed, stopped, with_tool }
import /src/reading { read_flock, verdict }
import /src/sample_flocks { Shape }
import ./sheets { Sheet, spaces }

test "a cell of several lines is refused just if it begins with a comma or a line break" {
  (cell, is_refused) = each(
    (",\n", true),
    ("\n", true),
    (" \u{a0}\r\na", true),
    (",a\rb", true),
    (",a", false),
    ("a\n,b", false),
    (" a,\r\n", false),
    ("\"\",\n", false),
  )

  // This may be in the row of names, in a row that's otherwise blank, or late in an animal's.
  (text, line) = each(
    ("id,sire,dam,sex,\"{cell}\"\n", 1),
    ("id,sire,dam,sex,note\na,,,F,\n{if is_refused { "" } else { "b" }},,,,\"{cell}\"\n", 3),
    ("id,note,sire,dam,sex,note\na,,,,F,\nb,\"1\n2\",,,F,\"{cell}\"\n", 3),
  )

  message = verdict(text, each(1, 4096))
  if is_refused {
    expect message.starts_with("line {line}: ") and message.contains("ditto")
  } else {
    expect message == "accepted"
  }
}

test "two ditto marks are reported on the line of the first, wherever they are" (shape: Shape) {
  var sheet = Sheet.new(shape)
  for _ in 0..Sim.below(3) { sheet.add_column("croft", "North") }
  width = sheet.rows[0].size
  for _ in 0..1 + Sim.below(4) {
    sheet.rows.insert(Sim.below(sheet.rows.size + 1), List<Text>.filled(width, ""))
  }

  first = Sim.below(sheet.rows.size - 1)
  second = first + 1 + Sim.below(sheet.rows.size - 1 - first)
  sheet.rows[first][Sim.below(width)] = "\"{spaces()}"
  sheet.rows[second][Sim.below(width)] = "{spaces()}\""
  text = sheet.text(sim.one_of(["\n", "\r\n"]))
  for piece_size in [1, 100, 100_000] {
    message = verdict(text, piece_size)
    expect message.starts_with("line {first + 1}: ") and message.contains("ditto")
  }
}

test "however many ditto marks a book has, it's rejected or has all of its rows" (shape: Shape) {
  var sheet = Sheet.new(shape)
  for _ in 0..Sim.below(3) { sheet.add_column("croft", "North") }

  // Marks that are in one column leave the row that they make with the right number of cells.
  columns = List.filled_by(1 + Sim.below(2), _ => Sim.below(sheet.rows[0].size))
  for _ in 0..1 + Sim.below(6) {
    row = Sim.below(sheet.rows.size)
    sheet.rows[row][sim.one_of(columns)] = sim.one_of(["\"", "\"", "{spaces()}\"{spaces()}"])
  }

  text = sheet.text(sim.one_of(["\n", "\r\n"]))
  for piece_size in [1, 100, 100_000] {
    row_count = some(read_flock(text, piece_size, add_founders: true).row_count) catch _ { none }
    expect row_count is none or row_count == sheet.book.size
  }
}

fn refused_for_ditto(line: Int) -> CommandResult {
  stopped(
    1,
    "line {line}: a cell of several lines begins with a comma or a line break, "
      + "so its quote may be a ditto mark",
  )
}

test "two ditto marks don't get a ewe offered her own sire" with scenarios {
  book = """
    id,croft,sire,dam,sex,available
    Hamish,North,,,ram,yes
    Rory,South,,,ram,yes
    Flora,North,,,ewe,no
    Isla,",Hamish,Flora,ewe,yes
    Jura,",Rory,Flora,ewe,yes
    """

  with_tool(() => {
    for command in [
      "matings - --limit 0",
      "plan - --limit 0 --capacity 1",
      "inbreeding -",
      "kinship - Isla Hamish",
    ] {
      expect run_command(command, input: book) == refused_for_ditto(5)
    }
  })
}

test "ditto marks in the last column don't lose a ewe" with scenarios {
  book = "id,sire,dam,sex,croft\r\nHamish,,,ram,North\r\nIsla,Hamish,,ewe,\"\r\nJura,,,ewe,\"\r\n"
  with_tool(() => {
    expect run_command("inbreeding -", input: book) == refused_for_ditto(3)
  })
}

test "a remark may have several lines, begin with a comma, or be a quoted ditto" with scenarios {
  book = "id,sire,dam,sex,remarks\nHamish,,,ram,\"Horned,\nand kept by the pier\"\n"
    + "Flora,,,ewe,\", once lame\"\nIsla,Hamish,Flora,ewe,\"\"\"\"\nJura,Hamish,Isla,ewe,\"\"\"\"\n"
  with_tool(() => {
    expect run_command("inbreeding - --depth 1", input: book) == printed("""
      id,inbreeding,complete_generations,note
      Hamish,0.000000,0,missing both parents
      Flora,0.000000,0,missing both parents
      Isla,0.000000,1,
      Jura,0.250000,1,
      """)
  })
}
