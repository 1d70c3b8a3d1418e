// A ram who's already chosen for a ewe.
import server/scenarios { run_command }
import /src/main { printed, warned, with_tool }
import ./books { croft, season, with_capacities, with_choices }

test "a ewe gets her chosen ram, even if another is less related" with scenarios {
  book = with_choices(season, [("Morag", "Fergus"), ("Skye", "Hamish")])
  with_tool(() => {
    expect run_command("plan - --limit 15% --capacity 10 --depth 1", input: book) == printed("""
      ewe,ram,kinship,note
      Morag,Fergus,0.000000,chosen; Fergus is missing sire
      Skye,Hamish,0.125000,chosen
      Isla,Rory,0.000000,
      Jura,Fergus,0.062500,Fergus is missing sire
      Tiree,Rory,0.125000,
      """)
  })
}

test "a dam of unknown sex gets her chosen ram, but a lamb of unknown sex isn't listed"
    with scenarios {
  book = """
    id,sire,dam,sex,available,chosen_ram
    Rory,,,ram,yes,
    Angus,,,,no,
    Flora,,,,,Rory
    Lamb,Angus,Flora,,,Rory
    Isla,Angus,Flora,ewe,,
    """

  with_tool(() => {
    expect run_command("plan - --limit 0 --capacity 1 --depth 1", input: book) == printed("""
      ewe,ram,kinship,note
      Flora,Rory,0.000000,chosen; Flora is missing both parents; Rory is missing both parents
      Isla,,,every ram within the limit is full
      """)
  })
}

test "a ram whose places have all gone to chosen matings is full, and not left out" with scenarios {
  book = with_choices(with_capacities(season, [("Fergus", "1")]), [("Jura", "Fergus")])
  with_tool(() => {
    expect run_command("plan - --limit 10% --capacity 2 --depth 1", input: book) == printed("""
      ewe,ram,kinship,note
      Morag,Rory,0.000000,
      Skye,,,every ram within the limit is full
      Isla,Rory,0.000000,
      Jura,Fergus,0.062500,chosen; Fergus is missing sire
      Tiree,,,no ram is within the limit
      """)
  })
}

test "the other ewes share the places that remain, and --by-ram counts them all" with scenarios {
  book = with_choices(season, [("Skye", "Fergus"), ("Tiree", "Fergus")])
  command = "plan - --limit 20% --capacity 2 --depth 2"
  with_tool(() => {
    expect run_command("{command} --threads 3", input: book) == printed("""
      ewe,ram,kinship,note
      Morag,Rory,0.000000,Morag is missing a grandparent; Rory is missing a grandparent
      Skye,Fergus,0.000000,chosen; Skye is missing a grandparent; Fergus is missing sire
      Isla,Rory,0.000000,Rory is missing a grandparent
      Jura,Hamish,0.187500,Hamish is missing a grandparent
      Tiree,Fergus,0.125000,chosen; Tiree is missing a grandparent; Fergus is missing sire
      """)

    expect run_command("{command} --by-ram", input: book) == printed("""
      ram,ewes,capacity,mean_kinship,flagged_ewes,note
      Hamish,1,2,0.187500,0,Hamish is missing a grandparent
      Rory,2,2,0.000000,1,Rory is missing a grandparent
      Fergus,2,2,0.062500,2,Fergus is missing sire
      """)
  })
}

test "a choice that breaks a rule gets her no ram, and takes none of his places" with scenarios {
  book = with_choices(season, [("Morag", "Hamish"), ("Isla", "Bruce"), ("Jura", "Fergus")])

  command = "plan - --limit 12.5% --capacity 1 --depth 1 --skip-flagged"
  with_tool(() => {
    expect run_command(command, input: book)
      == warned(
        """
          ewe,ram,kinship,note
          Morag,,,chosen ram Hamish is above the limit
          Skye,Hamish,0.125000,
          Isla,,,chosen ram Bruce isn't available
          Jura,,,chosen ram Fergus is left out
          Tiree,Rory,0.125000,
          """,
        [
          ("Morag", "chosen ram Hamish is above the limit"),
          ("Isla", "chosen ram Bruce isn't available"),
          ("Jura", "chosen ram Fergus is left out"),
        ],
      )
  })
}

test "a ram who's chosen too often goes to the least related of those ewes" with scenarios {
  book = with_choices(with_capacities(season, [("Hamish", "0")]), [
    ("Skye", "Rory"),
    ("Isla", "Rory"),
    ("Tiree", "Hamish"),
  ])

  with_tool(() => {
    expect run_command("plan - --limit 12.5% --capacity 1 --depth 1", input: book)
      == warned(
        """
          ewe,ram,kinship,note
          Morag,Fergus,0.000000,Fergus is missing sire
          Skye,,,chosen ram Rory is full
          Isla,Rory,0.000000,chosen
          Jura,,,every ram within the limit is full
          Tiree,,,chosen ram Hamish is left out
          """,
        [("Skye", "chosen ram Rory is full"), ("Tiree", "chosen ram Hamish is left out")],
      )
  })
}

test "--by-ram still warns of a choice that can't be kept" with scenarios {
  book = with_choices(season, [("Skye", "Rory"), ("Isla", "Rory")])
  with_tool(() => {
    expect run_command("plan - --limit 12.5% --capacity 1 --depth 1 --by-ram", input: book)
      == warned(
        """
          ram,ewes,capacity,mean_kinship,flagged_ewes,note
          Hamish,0,1,,0,
          Rory,1,1,0.000000,0,
          Fergus,1,1,0.000000,0,Fergus is missing sire
          """,
        [("Skye", "chosen ram Rory is full")],
      )
  })
}

test "a note quotes a chosen ram's id that needs it, and still has the ewe's flag" with scenarios {
  book = with_choices(croft, [("Morag", `"Rory, Jr"`)])
  with_tool(() => {
    expect run_command("plan - --limit 0 --capacity 1 --depth 2", input: book).stdout.ends_with(
      "\nMorag,,,\"chosen ram Rory, Jr is above the limit; Morag is missing a grandparent\"\n"
    )
  })
}

test "a spreadsheet's export is planned, with quotes in a chosen ram's id" with scenarios {
  book = """
    \u{feff}Sex,Dam,ID,Sire,Available,Chosen Ram
    F,Flora,"Mòr, the grey",RORY,Y,RORY
    ,,,,,
    male,NA,RORY,0,y,
    female,?,Flora,-,N,sold
    F,Flora, Isla ,unknown,,

    """

  input = book.replace("RORY", `"Rory ""Red"""`).replace("\n", "\r\n")
  rows = [
    "ewe,ram,kinship,note",
    `"Mòr, the grey",,,"chosen ram Rory ""Red"" is above the limit"`,
    `Isla,"Rory ""Red""",0.000000,"Isla is missing sire; Rory ""Red"" is missing both parents"`,
  ]

  with_tool(() => {
    expect run_command("plan - --limit 12.5% --capacity 1 --depth 1", input: input)
      == warned(rows.join("\n"), [("Mòr, the grey", `chosen ram Rory "Red" is above the limit`)])
  })
}
