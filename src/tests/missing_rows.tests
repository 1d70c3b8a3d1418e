// Parents that have no row.
import sim
import server/scenarios { CommandResult, run_command }
import /src/flock { Sheep }
import /src/main { printed, stopped, with_tool }
import /src/pedigree { Parents }
import /src/reading { parents_of, read_flock }
import /src/rejection { Mention, MissingRows }
import /src/sample_flocks { Shape }
import ./books { header }

test "a parent with no row can be added as a founder, and a parent's role gives its sex" {
  flock = read_flock("{header}a,ghost,c,M,yes\nb,ghost,,F,no\nc,,,,\n", add_founders: true)
  expect flock.sheep == [
    Sheep { sex: :ram, is_available: true },
    Sheep { sex: :ewe, is_available: false },
    Sheep { sex: :ewe },
    Sheep { sex: :ram, is_available: false },
  ]
  expect flock.row_count == 3
  expect parents_of(flock, 0).sire == parents_of(flock, 1).sire
    and parents_of(flock, 3) == Parents {}
}

test "a parent with no row is given the line that the first row to name it begins on" {
  text = "note,id,dam,sire,sex\n\n\"1\n2\",a,z,y,F\n,b,z,y,F\n,c,z,x,F\n"
  expect read_flock(text, each(1, 4096)) fails MissingRows {
    parents: [
      Mention { id: "y", line: 3 },
      Mention { id: "z", line: 3 },
      Mention { id: "x", line: 6 },
    ],
  }
}

fn refused_for(parents: [(Int, Text)]) -> CommandResult {
  lines = parents.map(((line, name)) => "flock: line {line}: {name} is a parent, but has no row\n")
  CommandResult {
    exit_code: 1,
    stderr: "{lines.join("")}flock: correct the id, add a row, or use --add-founders\n",
  }
}

// Returns the rows of a book in any order, with some left out and some parents mistyped.
fn rows_with_slips(shape: Shape) -> List<List<Text>> {
  book = sample_flocks.in_birth_order(Shape { ..shape, size: 10 + shape.size % 24, reach: 8 })
  rarity = sim.one_of([3, 20, 1000])
  var rows = List<List<Text>>()
  for line in sample_flocks.as_csv(book).lines()[1..] {
    var row = line.split(',').map(cell => copy cell)
    if Sim.below(rarity) == 0 { continue }
    if Sim.below(rarity) == 0 {
      row[1] = sim.one_of([row[1].upper_ascii(), ".", "Angus of Mòr Croft"])
    }

    if Sim.below(rarity) == 0 { row[2] = sim.one_of(["{row[2]}x", "00", "none"]) }
    rows.insert(Sim.below(rows.size + 1), row)
  }

  rows
}

test "a mistyped sire isn't offered to his daughter" with scenarios {
  book = """
    id,sire,dam,sex,available
    Angus,,,ram,yes
    Flora,,,ewe,no
    Rory,,,ram,yes
    Isla,angus,Flora,ewe,yes
    """

  with_tool(() => {
    expect run_command("matings - --limit 0", input: book) == refused_for([(5, "angus")])
  })
}

test "a dot for an unknown sire doesn't make half siblings" with scenarios {
  book = """
    id,sire,dam,sex,available
    Flora,,,ewe,no
    Elsie,,,ewe,no
    Rory,.,Flora,ram,yes
    Skye,.,Elsie,ewe,yes
    """

  with_tool(() => {
    expect run_command("inbreeding -", input: book) == refused_for([(4, ".")])
  })
}

test "a book that leaves out its founders' rows needs --add-founders" with scenarios {
  book = """
    id,sire,dam,sex,available
    Hamish,Angus,Flora,ram,yes
    Morag,Angus,Flora,ewe,yes
    Isla,Hamish,Morag,ewe,yes
    """

  with_tool(() => {
    expect run_command("kinship - Hamish Morag", input: book)
      == refused_for([(2, "Angus"), (2, "Flora")])

    expected = printed("""
      id,inbreeding,complete_generations,note
      Hamish,0.000000,1,
      Morag,0.000000,1,
      Isla,0.250000,2,
      Angus,0.000000,0,missing both parents
      Flora,0.000000,0,missing both parents
      """)

    expect run_command("inbreeding - --add-founders --depth 1", input: book) == CommandResult {
      ..expected,
      stderr: "flock: warning: Angus is a parent, but has no row\n"
        + "flock: warning: Flora is a parent, but has no row\n",
    }
  })
}

test "with --add-founders, a parent with no row is listed, with a warning" with scenarios {
  book = "id,sire,dam,sex\nlamb,,Flroa,F\n"
  with_tool(() => {
    expect run_command("inbreeding - --add-founders", input: book) == CommandResult {
      stdout: "id,inbreeding,complete_generations,note\nlamb,0.000000,0,missing sire\n"
        + "Flroa,0.000000,0,missing both parents\n",
      stderr: "flock: warning: Flroa is a parent, but has no row\n",
    }
  })
}

test "a dam with no row isn't listed, and takes no ram from a living ewe" with scenarios {
  book = """
    id,sire,dam,sex,available
    Angus,,,ram,no
    Rory,,,ram,yes
    Hamish,Angus,Flora,ram,yes
    Skye,Angus,Elsie,ewe,yes
    Isla,Rory,Flora,ewe,
    """

  options = "--limit 12.5% --depth 1 --add-founders"
  warnings = "flock: warning: Flora is a parent, but has no row\n"
    + "flock: warning: Elsie is a parent, but has no row\n"
  with_tool(() => {
    plan = printed("""
      ewe,ram,kinship,note
      Skye,Rory,0.000000,Rory is missing both parents
      Isla,Hamish,0.125000,
      """)

    expect run_command("plan - --capacity 1 {options}", input: book)
      == CommandResult { ..plan, stderr: warnings }

    matings = printed("""
      ewe,rank,ram,kinship,note
      Skye,1,Rory,0.000000,Rory is missing both parents
      Skye,2,Hamish,0.125000,
      Isla,1,Hamish,0.125000,
      """)

    expect run_command("matings - {options}", input: book)
      == CommandResult { ..matings, stderr: warnings }
  })
}

test "every parent with no row is shown, and only --add-founders gets an answer" (shape: Shape)
    with scenarios {
  rows = rows_with_slips(shape)
  var book = "id,sire,dam,sex,available\nram,,,M,yes\n", missing = List<(Int, Text)>()
  var added_rows = "", warnings = ""
  for row in rows {
    if Sim.below(8) == 0 { book.add("\n") }
    for (name, sex) in [(row[1], "M"), (row[2], "F")] {
      if name.is_empty() or rows.any(other => other[0] == name) { continue }
      if missing.any(earlier => earlier.1 == name) { continue }
      missing.push((book.count("\n") + 1, name))
      added_rows.add("{name},,,{sex},no\n")
      warnings.add("flock: warning: {name} is a parent, but has no row\n")
    }

    book.add("{row.join(",")}\n")
  }

  with_tool(() => {
    for command in [
      "inbreeding -",
      "kinship - ram ram",
      "matings - --limit 0.1",
      "plan - --limit 0.1 --capacity 2",
    ] {
      mended = run_command(command, input: book + added_rows)
      expect mended.exit_code == 0 and mended.stderr.is_empty()
      expect run_command(command, input: book)
        == if missing.is_empty() { mended } else { refused_for(missing) }
      expect run_command("{command} --add-founders", input: book)
        == CommandResult { ..mended, stderr: warnings }
    }
  })
}

test "a parent with no row comes after the book's other mistakes, and before the rest"
    with scenarios {
  book = "id,sire,dam,sex,available\nHamish,Rory,Flora,ram,no\n"
  with_tool(() => {
    expect run_command("inbreeding -", input: "{book}Rory,Hamish,Elsie,ram,yes\n")
      == stopped(1, """
        Hamish is recorded as its own ancestor:
          the sire of Hamish (line 2) is Rory
          the sire of Rory (line 3) is Hamish
        """)

    expect run_command("inbreeding -", input: "{book}Rory,,,ewe,\n")
      == stopped(1, "the sire of Hamish (line 2) is a ewe, Rory (line 3)")
    expect run_command("inbreeding -", input: "{book}Rory,,,cow,\n")
      == stopped(1, "line 3: the sex should be ram or ewe, not cow")
    for command in ["matings - --limit 1", "kinship - Hamish Dolly"] {
      expect run_command(command, input: book) == refused_for([(2, "Rory"), (2, "Flora")])
    }
  })
}
