// These tests run the real main on a simulated machine.
import shlex
import sim
import server/scenarios { CommandResult, run_command, start_command, write_file }
import ./fraction { one }
import ./pedigree { Entry }
import ./sample_flocks { Shape, id }
import ./tests/books { croft, season, with_capacities, with_choices }
import ./tests/model { Eighths, Few, Model }
import ./tests/season_model { Season }
import ./textbook

fn with_tool(scene: fn()) {
  scenarios.run(main, autostart: false, files: [("croft.csv", croft)], scene)
}

fn printed(lines: Str) -> CommandResult { CommandResult { stdout: "{lines}\n" } }

fn stopped(exit_code: u8, message: Str) -> CommandResult {
  CommandResult { exit_code, stderr: "flock: {message}\n" }
}

test "it lists each animal's inbreeding, in the order of the file" with scenarios {
  with_tool(() => {
    expected = printed("""
      id,inbreeding,complete_generations,note
      Isla,0.250,2,missing a great-grandparent
      Angus,0.000,0,missing both parents
      Flora,0.000,0,missing both parents
      Hamish,0.000,1,missing a grandparent
      Morag,0.000,1,missing a grandparent
      "Rory, Jr",0.000,0,missing dam
      Stranger,0.000,0,missing both parents
      """)

    expect run_command("inbreeding croft.csv --places 3") == expected
    expect run_command("--places 3 --threads 1 inbreeding -", input: croft) == expected
  })
}

test "it prints two animals' kinship, and their gaps" with scenarios {
  with_tool(() => {
    expect run_command("kinship croft.csv Morag Hamish --depth 1")
      == printed("first,second,kinship,note\nMorag,Hamish,0.250000,")
    expect run_command("kinship croft.csv Isla Isla --depth 1")
      == printed("first,second,kinship,note\nIsla,Isla,0.625000,")
    expect run_command("kinship croft.csv Angus Morag") == printed("""
      first,second,kinship,note
      Angus,Morag,0.250000,Angus is missing both parents; Morag is missing a grandparent
      """)

    expect run_command("kinship croft.csv Isla Dolly")
      == stopped(1, "the pedigree has no animal Dolly")
  })
}

test "a kinship is rounded to the chosen places, and may be an animal's with itself"
    with scenarios {
  with_tool(() => {
    expect run_command("kinship - Isla Isla --depth 1", input: season)
      == printed("first,second,kinship,note\nIsla,Isla,0.625000,")
    expect run_command("kinship - Jura Fergus --places 3", input: season) == printed("""
      first,second,kinship,note
      Jura,Fergus,0.063,Jura is missing a great-grandparent; Fergus is missing sire
      """)
  })
}

test "it ranks the rams for each ewe, and allows one that's just at the limit" with scenarios {
  with_tool(() => {
    expect run_command("matings croft.csv --limit 12.5% --depth 1") == printed("""
      ewe,rank,ram,kinship,note
      Isla,1,Stranger,0.000000,Stranger is missing both parents
      Isla,2,"Rory, Jr",0.125000,"Rory, Jr is missing dam"
      Morag,1,Stranger,0.000000,Stranger is missing both parents
      Morag,2,"Rory, Jr",0.125000,"Rory, Jr is missing dam"
      """)

    best = printed("""
      ewe,rank,ram,kinship,note
      Isla,1,Stranger,0.000000,Stranger is missing both parents
      Morag,1,Stranger,0.000000,Morag is missing a grandparent; Stranger is missing both parents
      """)

    expect run_command("matings croft.csv --depth 2 --limit 0.124999999999999999") == best
    expect run_command("matings croft.csv --depth 2 --limit 1 --top 1") == best
  })
}

test "a ewe with no ram within the limit is still listed" with scenarios {
  with_tool(() => {
    expect run_command(
      "matings - --limit 0.1",
      input: "id,sire,dam,sex,available\na,,,M,y\nb,a,,F,\n",
    ) == printed("ewe,rank,ram,kinship,note\nb,,,,no ram is within the limit; b is missing dam")
  })
}

test "a no-break space after a sire's id doesn't get him offered to his daughter" with scenarios {
  book = "id,sire,dam,sex,available\nAngus,,,M,yes\nIsla,Angus\u{a0},,F,yes\n"
  with_tool(() => {
    expect run_command("matings - --limit 0", input: book) == printed("""
      ewe,rank,ram,kinship,note
      Isla,,,,no ram is within the limit; Isla is missing dam
      """)
  })
}

test "matings need a limit and an available ram" with scenarios {
  with_tool(() => {
    expect run_command("matings croft.csv").exit_code == 2
    expect run_command("matings croft.csv --limit 6.25") == limit_refused
    expect run_command("matings - --limit 1", input: "id,sire,dam,sex\na,,,M\nb,,,F\n")
      == stopped(1, "no ram has yes in a column named available")
  })
}

test "--skip-flagged leaves out the rams who are flagged at the chosen depth" with scenarios {
  command = "matings - --limit 12.5% --top 2 --skip-flagged"
  with_tool(() => {
    expect run_command("{command} --depth 1", input: season) == printed("""
      ewe,rank,ram,kinship,note
      Morag,1,Rory,0.000000,
      Skye,1,Hamish,0.125000,
      Skye,2,Rory,0.125000,
      Isla,1,Rory,0.000000,
      Jura,,,,no ram is within the limit
      Tiree,1,Rory,0.125000,
      """)

    expect run_command("{command} --depth 2", input: season)
      == stopped(1, "no ram is left: every available ram is flagged for missing ancestry")
  })
}

// Hamish is Morag's best ram, but he's the only one that Skye may have.
const rivals = """
  id,sire,dam,sex,available
  Angus,,,ram,no
  Bruce,,,ram,no
  Flora,,,ewe,no
  Elsie,,,ewe,no
  Maud,,,ewe,no
  Calum,,,ram,no
  Hamish,Angus,Flora,ram,yes
  Rory,Bruce,Elsie,ram,yes
  Una,Bruce,Maud,ewe,no
  Morag,Calum,Una,ewe,yes
  Skye,Bruce,Elsie,ewe,
  Isla,Hamish,Elsie,ewe,yes
  """

test "a plan serves as many ewes as it can, and says why any other has no ram" with scenarios {
  served = "ewe,ram,kinship,note\nMorag,Rory,0.062500,\nSkye,Hamish,0.000000,"
  with_tool(() => {
    expect run_command("plan - --limit 6.25% --capacity 1 --depth 1", input: rivals)
      == printed("{served}\nIsla,,,no ram is within the limit")
    expect run_command("plan - --limit 0.25 --capacity 1 --depth 1 --threads 3", input: rivals)
      == printed("{served}\nIsla,,,every ram within the limit is full")
  })
}

test "with room to spare, every ewe gets the ram that ranks first for her" with scenarios {
  with_tool(() => {
    expect run_command("plan - --limit 6.25% --capacity 10 --depth 1", input: season) == printed("""
      ewe,ram,kinship,note
      Morag,Rory,0.000000,
      Skye,Fergus,0.000000,Fergus is missing sire
      Isla,Rory,0.000000,
      Jura,Fergus,0.062500,Fergus is missing sire
      Tiree,,,no ram is within the limit
      """)
  })
}

test "a ram's own capacity overrides the option, and 0 leaves him out" with scenarios {
  book =
    with_capacities(season, [("Angus", "sold"), ("Hamish", "0"), ("Morag", "n/a"), ("Fergus", "1")])
  with_tool(() => {
    expect run_command("plan - --limit 6.25% --capacity 2 --depth 1", input: book) == printed("""
      ewe,ram,kinship,note
      Morag,Rory,0.000000,
      Skye,Fergus,0.000000,Fergus is missing sire
      Isla,Rory,0.000000,
      Jura,,,every ram within the limit is full
      Tiree,,,no ram is within the limit
      """)
  })
}

test "--by-ram sums up the plan for each ram, in the order of the file" with scenarios {
  command = "plan - --limit 6.25% --capacity 2 --depth 2 --places 4 --by-ram"
  with_tool(() => {
    expect run_command(command, input: with_capacities(season, [("Fergus", "3")])) == printed("""
      ram,ewes,capacity,mean_kinship,flagged_ewes,note
      Hamish,0,2,,0,Hamish is missing a grandparent
      Rory,2,2,0.0000,1,Rory is missing a grandparent
      Fergus,2,3,0.0313,1,Fergus is missing sire
      """)
  })
}

test "only plan reads the capacity column" with scenarios {
  book = with_capacities(season, [("Rory", "2.5")])
  with_tool(() => {
    expect run_command("plan - --limit 6.25% --capacity 2", input: book)
      == stopped(1, "line 8: the capacity should be a whole number from 0 to 1000000, not 2.5")
    expect run_command("plan - --limit 6.25% --capacity 2", input: with_capacities(book, []))
      == stopped(1, "line 1: two columns have the same name")

    matings = "matings - --limit 12.5% --top 2 --depth 1 --skip-flagged"
    for command in [matings, "inbreeding -", "kinship - Rory Isla"] {
      for other in [book, with_capacities(book, []), with_capacities(season, [("Rory", "0")])] {
        expect run_command(command, input: other) == run_command(command, input: season)
      }
    }
  })
}

test "a plan with no ram left says why" with scenarios {
  (command, start) = ("plan - --limit 6.25%", "no ram is left: every available ram")
  with_tool(() => {
    expect run_command("{command} --capacity 2 --skip-flagged", input: season)
      == stopped(1, "{start} is flagged for missing ancestry")
    expect run_command("{command} --capacity 0", input: season)
      == stopped(1, "{start} has capacity 0")
    expect run_command(
      "{command} --capacity 0 --skip-flagged --depth 1",
      input: with_capacities(season, [("Fergus", "5")]),
    ) == stopped(1, "{start} has capacity 0 or is flagged for missing ancestry")
    expect run_command(
      "plan - --limit 1 --capacity 0 --skip-flagged --depth 1",
      input: with_capacities(season, [("Fergus", "5")]),
    ) == stopped(1, "{start} has capacity 0 or is flagged for missing ancestry")
    expect run_command("{command} --capacity 0", input: "id,sire,dam,sex\na,,,M\n")
      == stopped(1, "no ram has yes in a column named available")
  })
}

test "a plan needs a limit, and a capacity from 0 to a million" with scenarios {
  with_tool(() => {
    expect run_command("plan croft.csv --capacity 1").exit_code == 2
    expect run_command("plan croft.csv --limit 1").exit_code == 2
    expect run_command("plan croft.csv --limit 6.25 --capacity 1") == limit_refused
    expect run_command("plan croft.csv --limit 1 --capacity 1000000").exit_code == 0
    for capacity in ["-1", "1000001", "2.5", "5.0", "1,000", "many", "''"] {
      refused = run_command("plan croft.csv --limit 1 --capacity {capacity}")
      expect refused.exit_code == 2 and refused.stdout.is_empty()
    }
  })
}

test "a plan quotes an id that needs it, and may have no ewes" with scenarios {
  with_tool(() => {
    expect run_command("plan croft.csv --limit 1 --capacity 1 --depth 1").stdout
      .contains(`,"Rory, Jr",0.125000,"Rory, Jr is missing dam"`)
    expect run_command("plan - --limit 1 --capacity 1", input: "id,sire,dam,sex,available\na,,,M,y")
      == printed("ewe,ram,kinship,note")
  })
}

test "a ewe gets her chosen ram, even if another is less related" with scenarios {
  book = with_choices(season, [("Morag", "Fergus"), ("Skye", "Hamish")])
  with_tool(() => {
    expect run_command("plan - --limit 15% --capacity 10 --depth 1", input: book) == printed("""
      ewe,ram,kinship,note
      Morag,Fergus,0.000000,chosen; Fergus is missing sire
      Skye,Hamish,0.125000,chosen
      Isla,Rory,0.000000,
      Jura,Fergus,0.062500,Fergus is missing sire
      Tiree,Rory,0.125000,
      """)
  })
}

test "a ram whose places have all gone to chosen matings is full, and not left out" with scenarios {
  book = with_choices(with_capacities(season, [("Fergus", "1")]), [("Jura", "Fergus")])
  with_tool(() => {
    expect run_command("plan - --limit 10% --capacity 2 --depth 1", input: book) == printed("""
      ewe,ram,kinship,note
      Morag,Rory,0.000000,
      Skye,,,every ram within the limit is full
      Isla,Rory,0.000000,
      Jura,Fergus,0.062500,chosen; Fergus is missing sire
      Tiree,,,no ram is within the limit
      """)
  })
}

test "the other ewes share the places that remain, and --by-ram counts them all" with scenarios {
  book = with_choices(season, [("Skye", "Fergus"), ("Tiree", "Fergus")])
  command = "plan - --limit 20% --capacity 2 --depth 2"
  with_tool(() => {
    expect run_command("{command} --threads 3", input: book) == printed("""
      ewe,ram,kinship,note
      Morag,Rory,0.000000,Morag is missing a grandparent; Rory is missing a grandparent
      Skye,Fergus,0.000000,chosen; Skye is missing a grandparent; Fergus is missing sire
      Isla,Rory,0.000000,Rory is missing a grandparent
      Jura,Hamish,0.187500,Hamish is missing a grandparent
      Tiree,Fergus,0.125000,chosen; Tiree is missing a grandparent; Fergus is missing sire
      """)

    expect run_command("{command} --by-ram", input: book) == printed("""
      ram,ewes,capacity,mean_kinship,flagged_ewes,note
      Hamish,1,2,0.187500,0,Hamish is missing a grandparent
      Rory,2,2,0.000000,1,Rory is missing a grandparent
      Fergus,2,2,0.062500,2,Fergus is missing sire
      """)
  })
}

test "a placeholder chooses no ram, and nor does the cell of any but a listed ewe" with scenarios {
  book = with_choices(season, [
    ("Flora", "sold"),
    ("Hamish", "Nobody"),
    ("Morag", "?"),
    ("Skye", "0"),
    ("Isla", " Fergus "),
    ("Jura", "n/a"),
  ])

  with_tool(() => {
    expect run_command("plan - --limit 15% --capacity 10 --depth 1", input: book) == printed("""
      ewe,ram,kinship,note
      Morag,Rory,0.000000,
      Skye,Fergus,0.000000,Fergus is missing sire
      Isla,Fergus,0.000000,chosen; Fergus is missing sire
      Jura,Fergus,0.062500,Fergus is missing sire
      Tiree,Rory,0.125000,
      """)
  })
}

test "only plan rejects a book for its chosen_ram column" with scenarios {
  mistyped = with_choices(season, [("Morag", "Fergus"), ("Isla", "rory")])
  (ewe, repeated) = (with_choices(season, [("Morag", "Skye")]), with_choices(mistyped, []))
  plan = "plan - --limit 15% --capacity 2"
  with_tool(() => {
    expect run_command(plan, input: mistyped)
      == stopped(1, "line 10: rory is chosen for Isla, but isn't in the pedigree")
    expect run_command(plan, input: ewe)
      == stopped(1, "line 7: Skye is chosen for Morag, but isn't recorded as a ram")
    expect run_command(plan, input: repeated)
      == stopped(1, "line 1: two columns have the same name")

    matings = "matings - --limit 6.25% --top 1 --depth 1"
    expect run_command(matings, input: mistyped) == printed("""
      ewe,rank,ram,kinship,note
      Morag,1,Rory,0.000000,
      Skye,1,Fergus,0.000000,Fergus is missing sire
      Isla,1,Rory,0.000000,
      Jura,1,Fergus,0.062500,Fergus is missing sire
      Tiree,,,,no ram is within the limit
      """)

    for command in [matings, "inbreeding -", "kinship - Rory Isla"] {
      for book in [mistyped, ewe, repeated] {
        expect run_command(command, input: book) == run_command(command, input: season)
      }
    }
  })
}

test "a column headed Chosen Ram is read, and repeats chosen_ram" with scenarios {
  book = """
    id,sire,dam,sex,available,Chosen Ram
    Angus,,,ram,no,
    Flora,,,ewe,no,
    Elsie,,,ewe,no,
    Rory,,,ram,yes,
    Hamish,Angus,Flora,ram,yes,
    Skye,Angus,Elsie,ewe,yes,Hamish
    Isla,Rory,Flora,ewe,yes,
    """

  repeated =
    "id,sire,dam,sex,available,chosen_ram,chosen-ram\nRory,,,ram,yes,,\nSkye,,,ewe,yes,Rory,\n"
  command = "plan - --limit 12.5% --capacity 2 --depth 1"
  with_tool(() => {
    expect run_command(command, input: book)
      == printed("ewe,ram,kinship,note\nSkye,Hamish,0.125000,chosen\nIsla,Hamish,0.125000,")
    expect run_command(command, input: repeated)
      == stopped(1, "line 1: two columns have the same name")
  })
}

fn warned(lines: Str, unmet: [(Text, Text)]) -> CommandResult {
  warnings = unmet.map(((ewe, reason)) => "flock: warning: {ewe} gets no ram, since her {reason}\n")
  CommandResult { ..printed(lines), stderr: warnings.join("") }
}

test "a choice that breaks a rule gets her no ram, and takes none of his places" with scenarios {
  book = with_choices(season, [("Morag", "Hamish"), ("Isla", "Bruce"), ("Jura", "Fergus")])

  command = "plan - --limit 12.5% --capacity 1 --depth 1 --skip-flagged"
  with_tool(() => {
    expect run_command(command, input: book)
      == warned(
        """
          ewe,ram,kinship,note
          Morag,,,chosen ram Hamish is above the limit
          Skye,Hamish,0.125000,
          Isla,,,chosen ram Bruce isn't available
          Jura,,,chosen ram Fergus is left out
          Tiree,Rory,0.125000,
          """,
        [
          ("Morag", "chosen ram Hamish is above the limit"),
          ("Isla", "chosen ram Bruce isn't available"),
          ("Jura", "chosen ram Fergus is left out"),
        ],
      )
  })
}

test "a ram who's chosen too often goes to the least related of those ewes" with scenarios {
  book = with_choices(with_capacities(season, [("Hamish", "0")]), [
    ("Skye", "Rory"),
    ("Isla", "Rory"),
    ("Tiree", "Hamish"),
  ])

  with_tool(() => {
    expect run_command("plan - --limit 12.5% --capacity 1 --depth 1", input: book)
      == warned(
        """
          ewe,ram,kinship,note
          Morag,Fergus,0.000000,Fergus is missing sire
          Skye,,,chosen ram Rory is full
          Isla,Rory,0.000000,chosen
          Jura,,,every ram within the limit is full
          Tiree,,,chosen ram Hamish is left out
          """,
        [("Skye", "chosen ram Rory is full"), ("Tiree", "chosen ram Hamish is left out")],
      )
  })
}

test "--by-ram still warns of a choice that can't be kept" with scenarios {
  book = with_choices(season, [("Skye", "Rory"), ("Isla", "Rory")])
  with_tool(() => {
    expect run_command("plan - --limit 12.5% --capacity 1 --depth 1 --by-ram", input: book)
      == warned(
        """
          ram,ewes,capacity,mean_kinship,flagged_ewes,note
          Hamish,0,1,,0,
          Rory,1,1,0.000000,0,
          Fergus,1,1,0.000000,0,Fergus is missing sire
          """,
        [("Skye", "chosen ram Rory is full")],
      )
  })
}

test "a dam of unknown sex gets her chosen ram, but a lamb of unknown sex isn't listed"
    with scenarios {
  book = """
    id,sire,dam,sex,available,chosen_ram
    Rory,,,ram,yes,
    Angus,,,,no,
    Flora,,,,,Rory
    Lamb,Angus,Flora,,,Rory
    Isla,Angus,Flora,ewe,,
    """

  with_tool(() => {
    expect run_command("plan - --limit 0 --capacity 1 --depth 1", input: book) == printed("""
      ewe,ram,kinship,note
      Flora,Rory,0.000000,chosen; Flora is missing both parents; Rory is missing both parents
      Isla,,,every ram within the limit is full
      """)
  })
}

test "a spreadsheet's export is planned, with quotes in a chosen ram's id" with scenarios {
  book = """
    \u{feff}Sex,Dam,ID,Sire,Available,Chosen Ram
    F,Flora,"Mòr, the grey",RORY,Y,RORY
    ,,,,,
    male,NA,RORY,0,y,
    female,?,Flora,-,N,sold
    F,Flora, Isla ,unknown,,

    """

  input = book.replace("RORY", `"Rory ""Red"""`).replace("\n", "\r\n")
  rows = [
    "ewe,ram,kinship,note",
    `"Mòr, the grey",,,"chosen ram Rory ""Red"" is above the limit"`,
    `Isla,"Rory ""Red""",0.000000,"Isla is missing sire; Rory ""Red"" is missing both parents"`,
  ]

  with_tool(() => {
    expect run_command("plan - --limit 12.5% --capacity 1 --depth 1", input: input)
      == warned(rows.join("\n"), [("Mòr, the grey", `chosen ram Rory "Red" is above the limit`)])
  })
}

test "a note quotes a chosen ram's id that needs it, and still has the ewe's flag" with scenarios {
  book = with_choices(croft, [("Morag", `"Rory, Jr"`)])
  with_tool(() => {
    expect run_command("plan - --limit 0 --capacity 1 --depth 2", input: book).stdout.ends_with(
      "\nMorag,,,\"chosen ram Rory, Jr is above the limit; Morag is missing a grandparent\"\n"
    )
  })
}

test "a gap beyond the chosen depth isn't flagged" with scenarios {
  with_tool(() => {
    expect run_command("inbreeding croft.csv --depth 2").stdout.contains("\nIsla,0.250000,2,\n")
  })
}

fn refused_for(parents: [(Int, Text)]) -> CommandResult {
  lines = parents.map(((line, name)) => "flock: line {line}: {name} is a parent, but has no row\n")
  CommandResult {
    exit_code: 1,
    stderr: "{lines.join("")}flock: correct the id, add a row, or use --add-founders\n",
  }
}

test "a mistyped sire isn't offered to his daughter" with scenarios {
  book = """
    id,sire,dam,sex,available
    Angus,,,ram,yes
    Flora,,,ewe,no
    Rory,,,ram,yes
    Isla,angus,Flora,ewe,yes
    """

  with_tool(() => {
    expect run_command("matings - --limit 0", input: book) == refused_for([(5, "angus")])
  })
}

fn refused_for_ditto(line: Int) -> CommandResult {
  stopped(
    1,
    "line {line}: a cell of several lines begins with a comma or a line break, "
      + "so its quote may be a ditto mark",
  )
}

test "two ditto marks don't get a ewe offered her own sire" with scenarios {
  book = """
    id,croft,sire,dam,sex,available
    Hamish,North,,,ram,yes
    Rory,South,,,ram,yes
    Flora,North,,,ewe,no
    Isla,",Hamish,Flora,ewe,yes
    Jura,",Rory,Flora,ewe,yes
    """

  with_tool(() => {
    for command in [
      "matings - --limit 0",
      "plan - --limit 0 --capacity 1",
      "inbreeding -",
      "kinship - Isla Hamish",
    ] {
      expect run_command(command, input: book) == refused_for_ditto(5)
    }
  })
}

test "ditto marks in the last column don't lose a ewe" with scenarios {
  book = "id,sire,dam,sex,croft\r\nHamish,,,ram,North\r\nIsla,Hamish,,ewe,\"\r\nJura,,,ewe,\"\r\n"
  with_tool(() => {
    expect run_command("inbreeding -", input: book) == refused_for_ditto(3)
  })
}

test "a remark may have several lines, begin with a comma, or be a quoted ditto" with scenarios {
  book = "id,sire,dam,sex,remarks\nHamish,,,ram,\"Horned,\nand kept by the pier\"\n"
    + "Flora,,,ewe,\", once lame\"\nIsla,Hamish,Flora,ewe,\"\"\"\"\nJura,Hamish,Isla,ewe,\"\"\"\"\n"
  with_tool(() => {
    expect run_command("inbreeding - --depth 1", input: book) == printed("""
      id,inbreeding,complete_generations,note
      Hamish,0.000000,0,missing both parents
      Flora,0.000000,0,missing both parents
      Isla,0.000000,1,
      Jura,0.250000,1,
      """)
  })
}

test "a dot for an unknown sire doesn't make half siblings" with scenarios {
  book = """
    id,sire,dam,sex,available
    Flora,,,ewe,no
    Elsie,,,ewe,no
    Rory,.,Flora,ram,yes
    Skye,.,Elsie,ewe,yes
    """

  with_tool(() => {
    expect run_command("inbreeding -", input: book) == refused_for([(4, ".")])
  })
}

test "a dot for both unknown parents isn't called a ram" with scenarios {
  book = "id,sire,dam,sex,available\nAngus,.,.,ram,yes\nFlora,.,.,ewe,yes\n"
  expected = stopped(
    1,
    ". is the dam of Angus (line 2), but has no row and is named as both a sire and a dam; "
      + "an unknown parent may be left blank",
  )

  with_tool(() => {
    expect run_command("inbreeding -", input: book) == expected
    expect run_command("inbreeding - --add-founders", input: book) == expected
  })
}

// Returns the rows of a book in any order, with some left out and some parents mistyped.
fn rows_with_slips(shape: Shape) -> List<List<Text>> {
  book = sample_flocks.in_birth_order(Shape { ..shape, size: 10 + shape.size % 24, reach: 8 })
  rarity = sim.one_of([3, 20, 1000])
  var rows = List<List<Text>>()
  for line in sample_flocks.as_csv(book).lines()[1..] {
    var row = line.split(',').map(cell => copy cell)
    if Sim.below(rarity) == 0 { continue }
    if Sim.below(rarity) == 0 {
      row[1] = sim.one_of([row[1].upper_ascii(), ".", "Angus of Mòr Croft"])
    }

    if Sim.below(rarity) == 0 { row[2] = sim.one_of(["{row[2]}x", "00", "none"]) }
    rows.insert(Sim.below(rows.size + 1), row)
  }

  rows
}

test "every parent with no row is shown, and only --add-founders gets an answer" (shape: Shape)
    with scenarios {
  rows = rows_with_slips(shape)
  var book = "id,sire,dam,sex,available\nram,,,M,yes\n", missing = List<(Int, Text)>()
  var added_rows = "", warnings = ""
  for row in rows {
    if Sim.below(8) == 0 { book.add("\n") }
    for (name, sex) in [(row[1], "M"), (row[2], "F")] {
      if name.is_empty() or rows.any(other => other[0] == name) { continue }
      if missing.any(earlier => earlier.1 == name) { continue }
      missing.push((book.count("\n") + 1, name))
      added_rows.add("{name},,,{sex},no\n")
      warnings.add("flock: warning: {name} is a parent, but has no row\n")
    }

    book.add("{row.join(",")}\n")
  }

  with_tool(() => {
    for command in [
      "inbreeding -",
      "kinship - ram ram",
      "matings - --limit 0.1",
      "plan - --limit 0.1 --capacity 2",
    ] {
      mended = run_command(command, input: book + added_rows)
      expect mended.exit_code == 0 and mended.stderr.is_empty()
      expect run_command(command, input: book)
        == if missing.is_empty() { mended } else { refused_for(missing) }
      expect run_command("{command} --add-founders", input: book)
        == CommandResult { ..mended, stderr: warnings }
    }
  })
}

test "with --add-founders, a parent with no row is listed, with a warning" with scenarios {
  book = "id,sire,dam,sex\nlamb,,Flroa,F\n"
  with_tool(() => {
    expect run_command("inbreeding - --add-founders", input: book) == CommandResult {
      stdout: "id,inbreeding,complete_generations,note\nlamb,0.000000,0,missing sire\n"
        + "Flroa,0.000000,0,missing both parents\n",
      stderr: "flock: warning: Flroa is a parent, but has no row\n",
    }
  })
}

test "a dam with no row isn't listed, and takes no ram from a living ewe" with scenarios {
  book = """
    id,sire,dam,sex,available
    Angus,,,ram,no
    Rory,,,ram,yes
    Hamish,Angus,Flora,ram,yes
    Skye,Angus,Elsie,ewe,yes
    Isla,Rory,Flora,ewe,
    """

  options = "--limit 12.5% --depth 1 --add-founders"
  warnings = "flock: warning: Flora is a parent, but has no row\n"
    + "flock: warning: Elsie is a parent, but has no row\n"
  with_tool(() => {
    plan = printed("""
      ewe,ram,kinship,note
      Skye,Rory,0.000000,Rory is missing both parents
      Isla,Hamish,0.125000,
      """)

    expect run_command("plan - --capacity 1 {options}", input: book)
      == CommandResult { ..plan, stderr: warnings }

    matings = printed("""
      ewe,rank,ram,kinship,note
      Skye,1,Rory,0.000000,Rory is missing both parents
      Skye,2,Hamish,0.125000,
      Isla,1,Hamish,0.125000,
      """)

    expect run_command("matings - {options}", input: book)
      == CommandResult { ..matings, stderr: warnings }
  })
}

test "a book that leaves out its founders' rows needs --add-founders" with scenarios {
  book = """
    id,sire,dam,sex,available
    Hamish,Angus,Flora,ram,yes
    Morag,Angus,Flora,ewe,yes
    Isla,Hamish,Morag,ewe,yes
    """

  with_tool(() => {
    expect run_command("kinship - Hamish Morag", input: book)
      == refused_for([(2, "Angus"), (2, "Flora")])

    expected = printed("""
      id,inbreeding,complete_generations,note
      Hamish,0.000000,1,
      Morag,0.000000,1,
      Isla,0.250000,2,
      Angus,0.000000,0,missing both parents
      Flora,0.000000,0,missing both parents
      """)

    expect run_command("inbreeding - --add-founders --depth 1", input: book) == CommandResult {
      ..expected,
      stderr: "flock: warning: Angus is a parent, but has no row\n"
        + "flock: warning: Flora is a parent, but has no row\n",
    }
  })
}

test "a parent with no row comes after the book's other mistakes, and before the rest"
    with scenarios {
  book = "id,sire,dam,sex,available\nHamish,Rory,Flora,ram,no\n"
  with_tool(() => {
    expect run_command("inbreeding -", input: "{book}Rory,Hamish,Elsie,ram,yes\n")
      == stopped(1, """
        Hamish is recorded as its own ancestor:
          the sire of Hamish (line 2) is Rory
          the sire of Rory (line 3) is Hamish
        """)

    expect run_command("inbreeding -", input: "{book}Rory,,,ewe,\n")
      == stopped(1, "the sire of Hamish (line 2) is a ewe, Rory (line 3)")
    expect run_command("inbreeding -", input: "{book}Rory,,,cow,\n")
      == stopped(1, "line 3: the sex should be ram or ewe, not cow")
    for command in ["matings - --limit 1", "kinship - Hamish Dolly"] {
      expect run_command(command, input: book) == refused_for([(2, "Rory"), (2, "Flora")])
    }
  })
}

test "an animal that's its own ancestor is rejected, with the chain" with scenarios {
  with_tool(() => {
    expect run_command("inbreeding -", input: "id,sire,dam,sex\na,,b,M\nb,a,,F\n")
      == stopped(1, """
        a is recorded as its own ancestor:
          the dam of a (line 2) is b
          the sire of b (line 3) is a
        """)
  })
}

test "a parent of the wrong sex is shown with the lines that the rows begin on" with scenarios {
  book = "\nid,sire,dam,sex,remarks\nAngus,,,ram,\"Horned,\nand lame\"\n\nFlora,,,ewe,\n"
    + "Isla,Flora,Angus,ewe,\n"
  with_tool(() => {
    expect run_command("inbreeding -", input: book)
      == stopped(1, "the sire of Isla (line 7) is a ewe, Flora (line 6)")
  })
}

test "a file that can't be read, and a wrong option" with scenarios {
  with_tool(() => {
    write_file("latin1.csv", [0x4d, 0xf2, 0x72])
    expect run_command("inbreeding latin1.csv") == stopped(1, "the pedigree isn't UTF-8 text")
    expect run_command("inbreeding x") == stopped(2, "\"x\": no such file or folder")
    expect run_command("inbreeding croft.csv --threads 0").exit_code == 2
    expect run_command("inbreeding croft.csv --places 19").exit_code == 2
  })
}

test "a line break, a tab or a color code is escaped in an error" with scenarios {
  header = "id,sire,dam,sex,available\n"
  with_tool(() => {
    expect run_command("inbreeding -", input: "{header}Angus,,,\"ra\nm\u{1b}[31m\",yes\n")
      == stopped(1, `line 2: the sex should be ram or ewe, not ra\x0am\x1b[31m`)
    expect run_command("inbreeding -", input: "{header}Angus,,,ram,y\tes\n")
      == stopped(1, `line 2: available should be yes or no, not y\x09es`)
    expect run_command("kinship croft.csv Angus 'Fl\u{1b}[31mora'")
      == stopped(1, `the pedigree has no animal Fl\x1b[31mora`)
  })
}

// An argument can't hold a zero byte.
const controls = List
  .filled_by(0xffff, code => u32(code + 1))
  .filter_map(code => Char.of(code))
  .filter(character => character.is_unsafe_to_print())

// Returns a word with control characters in it, and what a message should show for it.
fn any_odd_word() -> (Text, Text) {
  var word = "x", shown = "x"
  for _ in 0..1 + Sim.below(4) {
    control = "{sim.one_of(['\n', '\t', '\u{1b}', sim.one_of(controls)])}"
    plain: Text = sim.one_of(["[31m", "[0m", "[2J", "ò\u{a0}ò", `\n`, `"a" {b}`, "z".repeat(1200)])
    word.add(control + plain)
    shown.add(control.bytes.map(byte => `\x` + Int(byte).hex(2)).join("") + plain)
  }

  (word, shown)
}

fn quoted(cell: Str) -> Text { "\"{cell.replace("\"", "\"\"")}\"" }

test "an error shows a word's control characters escaped, and the rest as it is" (_run: u8)
    with scenarios {
  (word, shown) = any_odd_word()
  header = "id,sire,dam,sex,available\n"
  with_tool(() => {
    expect run_command("inbreeding -", input: "{header}a,,,{quoted(word)},\n")
      == stopped(1, "line 2: the sex should be ram or ewe, not {shown}")
    expect run_command("inbreeding -", input: "{header}a,,,M,{quoted(word)}\n")
      == stopped(1, "line 2: available should be yes or no, not {shown}")
    expect run_command(
      "plan - --limit 1 --capacity 1",
      input: "capacity,{header}{quoted(word)},a,,,M,yes\n",
    ) == stopped(1, "line 2: the capacity should be a whole number from 0 to 1000000, not {shown}")
    expect run_command(
      "plan - --limit 1 --capacity 1",
      input: "chosen_ram,{header}{quoted(word)},a,,,F,yes\n",
    ) == stopped(1, "line 2: {shown} is chosen for a, but isn't in the pedigree")
    expect run_command(shlex.join(["kinship", "croft.csv", word, "Isla"]))
      == stopped(1, "the pedigree has no animal {shown}")
  })
}

fn expect_one_safe_line(result: CommandResult) {
  expect result.exit_code != 0 and result.stdout.is_empty()
  expect result.stderr.char_list().filter(character => character.is_unsafe_to_print()) == ['\n']
}

test "no cell and no argument gets a control character to the terminal" (_run: u8) with scenarios {
  (word, _) = any_odd_word()
  cells = "id,sire,dam,sex,available,a,,,M,yes".split(',').map(cell => copy cell)
  commands = [
    "inbreeding croft.csv --places 3 --threads 1",
    "kinship croft.csv Isla Angus --depth 2",
    "matings croft.csv --limit 1 --top 2",
    "plan croft.csv --limit 1 --capacity 2",
  ]

  with_tool(() => {
    for at in 0..cells.size {
      var damaged = copy cells
      damaged[at] = quoted(cells[at] + word)
      book = damaged.chunks(5).map(row => row.join(",")).join("\n")
      expect_one_safe_line(run_command("matings - --limit 1", input: book))
    }

    for command in commands {
      for at in 0..command.words().count() {
        var arguments = command.words().map(argument => copy argument)
        arguments[at].add(word)
        expect_one_safe_line(run_command(shlex.join(arguments.map(argument => argument[..]))))
      }
    }
  })
}

test "a reader that goes away ends the tool with 141" with scenarios {
  with_tool(() => {
    process = start_command("inbreeding croft.csv")
    process.close_output()
    expect process.wait_for_exit(1m) == 141
  })
}

test "a book of several pieces is read in order, from a file or a pipe" with scenarios {
  note = "x".repeat(4000)
  var book = "id,sire,dam,sex,note\n", expected = "id,inbreeding,complete_generations,note\n"
  for number in 1..=150 {
    book.add("e{number},,e{number + 1},F,\"{note}\n\"\n")
    expected.add("e{number},0.000000,0,missing sire\n")
  }

  with_tool(() => {
    write_file("long.csv", "{book}e151,,,F,\n")
    expect run_command("inbreeding long.csv")
      == printed("{expected}e151,0.000000,0,missing both parents")
    expect run_command("inbreeding -", input: "{book}e100,,,F,\n")
      == stopped(1, "line 302: e100 (line 200) has a second row")
  })
}

test "a limit that's too fine to hold is refused, and not rounded up" with scenarios {
  limit = each("0.12499999999999999999", "12.49999999999999999%")
  with_tool(() => {
    refused = run_command("matings croft.csv --limit {limit}")
    expect refused.exit_code == 2 and refused.stdout.is_empty()
  })
}

const limit_refused = stopped(
  2,
  "--limit must be a decimal from 0 to 1 or a percentage up to 100%, such as 0.0625 or 6.25%, "
    + "with at most 18 decimal places, or 16 in a percentage (see --help)",
)

test "a refused limit is told how to write one" with scenarios {
  limit = each("1/16", "0.0000000000000000001", "6.25000000000000001%", "101%", "-0.1", "''")
  with_tool(() => {
    expect run_command("matings croft.csv --limit {limit}") == limit_refused
  })
}

test "a decimal or a percentage is refused only if it breaks a rule in the message" with scenarios {
  (unit, highest, most_places) = each(("", 1, 18), ("%", 100, 16))
  whole = each(0, highest - 1, highest, highest + 1)
  places = each(0, 1, 16, 17, 18, 19)
  limit = if places == 0 { "{whole}{unit}" } else { "{whole}.{1.zero_pad(places)}{unit}" }
  is_in_range = whole < highest or (whole == highest and places == 0)
  with_tool(() => {
    result = run_command("matings croft.csv --limit {limit}")
    if is_in_range and places <= most_places {
      expect result.exit_code == 0
    } else {
      expect result == limit_refused
    }
  })
}

test "a long answer is printed whole and in order" with scenarios {
  var book = "id,sire,dam,sex,available\nram,,,M,yes\n", expected = "ewe,rank,ram,kinship,note"
  for number in 0..1100 {
    book.add("e{number},ram,,F,\n")
    expected.add("\ne{number},,,,no ram is within the limit; e{number} is missing dam")
  }

  with_tool(() => {
    expect run_command("matings - --limit 0.1", input: book) == printed(expected)
  })
}

test "every command prints just what the textbook gives" (
  shape: Shape,
  depth: Few,
  limit: Eighths,
  top: Few,
  picks: (u8, u8),
) with scenarios {
  // A book this small has at most 30 generations, so nothing is rounded.
  size = 10 + shape.size % 24
  book = sample_flocks.in_birth_order(Shape { ..shape, size, reach: 8 + shape.reach % 8 })
  model = Model { book, pairs: textbook.kinship_table(book), depth }
  (first, second) = (Int(picks.0) % book.size, Int(picks.1) % book.size)
  options = "--places 18 --depth {depth}"
  with_tool(() => {
    write_file("book.csv", sample_flocks.as_csv(book))
    expect run_command("inbreeding book.csv {options}") == printed(model.inbreeding())
    expect run_command("kinship book.csv {id(first)} {id(second)} {options}")
      == printed(model.kinship(first, second))

    command = "matings book.csv --limit {F64(limit) / 8.0} --top {top} {options}"
    expect run_command(command) == printed(model.matings(Int(one / 8) * limit, top))
    expect run_command("{command} --skip-flagged")
      == if model.rams(true).is_empty() {
        stopped(1, "no ram is left: every available ram is flagged for missing ancestry")
      } else {
        printed(model.matings(Int(one / 8) * limit, top, skip_flagged: true))
      }
  })
}

test "a plan is the best by the textbook's kinships, and --by-ram sums up the same one" (
  shape: Shape,
  depth: Few,
  limit: Eighths,
  skip_flagged: Bool,
) with scenarios {
  expect_textbook_plan(shape, depth, limit, skip_flagged, has_choices: false)
}

test "so is a plan with chosen rams, whether or not the choices can be kept" (
  shape: Shape,
  depth: Few,
  limit: Eighths,
  skip_flagged: Bool,
) with scenarios {
  expect_textbook_plan(shape, depth, limit, skip_flagged, has_choices: true)
}

fn expect_textbook_plan(
  shape: Shape,
  depth: Int,
  limit: Int,
  skip_flagged: Bool,
  has_choices: Bool,
) {
  size = 10 + shape.size % 16
  book = sample_flocks.in_birth_order(Shape { ..shape, size, reach: 8 + shape.reach % 8 })
  model = Model { book, pairs: textbook.kinship_table(book), depth }
  usual = Sim.below(3)
  var capacities = Map<Entry, Int>(), cells = List<(Text, Text)>()
  for ram in model.rams(false) {
    own = sim.one_of([none, some(Sim.below(3))])
    if own is some(number) { cells.push((id(ram), "{number}")) }
    if (own else usual) > 0 and model.rams(skip_flagged).has(ram) {
      capacities[ram] = own else usual
    }
  }

  var text = with_capacities(sample_flocks.as_csv(book), cells), choices = Map<Entry, Entry>()
  if has_choices {
    // The fewer rams there are to choose from, the likelier it is that one is overbooked.
    rams = List<Entry>.filled_by(1 + Sim.below(book.size / 2), _ => 2 * Sim.below(book.size / 2))
    for ewe in model.ewes() {
      if Sim.below(2) == 0 { choices[ewe] = sim.one_of(rams) }
    }

    text = with_choices(text, choices.map((ewe, ram) => (id(ewe), id(ram))))
  }

  expected = Season { model, capacities, limit: Int(one / 32) * limit, choices }
  command = "plan book.csv --limit {F64(limit) / 32.0} --capacity {usual} --places 18 --depth {depth}"
    + if skip_flagged { " --skip-flagged" } else { "" }
  with_tool(() => {
    write_file("book.csv", text)
    result = run_command(command)
    if capacities.is_empty() {
      expect result.exit_code == 1 and result.stdout.is_empty()
      expect result.stderr.starts_with("flock: no ram is left: ")
      return
    }

    plan = expected.read_plan(result.stdout)
    unmet =
      choices.keys().filter(ewe => not plan.has(ewe)).map(ewe => (id(ewe), expected.why_none(ewe)))
    expect result == warned(expected.by_ewe(plan), unmet)
    expected.expect_best(plan)
    expect run_command("{command} --by-ram") == warned(expected.by_ram(plan), unmet)
  })
}
