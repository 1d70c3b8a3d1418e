// How the column of chosen rams is named, and whose cells are read.
import server/scenarios { run_command }
import /src/main { printed, stopped, with_tool }
import ./books { season, with_choices }

test "a column headed Chosen Ram is read, and repeats chosen_ram" with scenarios {
  book = """
    id,sire,dam,sex,available,Chosen Ram
    Angus,,,ram,no,
    Flora,,,ewe,no,
    Elsie,,,ewe,no,
    Rory,,,ram,yes,
    Hamish,Angus,Flora,ram,yes,
    Skye,Angus,Elsie,ewe,yes,Hamish
    Isla,Rory,Flora,ewe,yes,
    """

  repeated =
    "id,sire,dam,sex,available,chosen_ram,chosen-ram\nRory,,,ram,yes,,\nSkye,,,ewe,yes,Rory,\n"
  command = "plan - --limit 12.5% --capacity 2 --depth 1"
  with_tool(() => {
    expect run_command(command, input: book)
      == printed("ewe,ram,kinship,note\nSkye,Hamish,0.125000,chosen\nIsla,Hamish,0.125000,")
    expect run_command(command, input: repeated)
      == stopped(1, "line 1: two columns have the same name")
  })
}

test "a placeholder chooses no ram, and nor does the cell of any but a listed ewe" with scenarios {
  book = with_choices(season, [
    ("Flora", "sold"),
    ("Hamish", "Nobody"),
    ("Morag", "?"),
    ("Skye", "0"),
    ("Isla", " Fergus "),
    ("Jura", "n/a"),
  ])

  with_tool(() => {
    expect run_command("plan - --limit 15% --capacity 10 --depth 1", input: book) == printed("""
      ewe,ram,kinship,note
      Morag,Rory,0.000000,
      Skye,Fergus,0.000000,Fergus is missing sire
      Isla,Fergus,0.000000,chosen; Fergus is missing sire
      Jura,Fergus,0.062500,Fergus is missing sire
      Tiree,Rory,0.125000,
      """)
  })
}

test "only plan rejects a book for its chosen_ram column" with scenarios {
  mistyped = with_choices(season, [("Morag", "Fergus"), ("Isla", "rory")])
  (ewe, repeated) = (with_choices(season, [("Morag", "Skye")]), with_choices(mistyped, []))
  plan = "plan - --limit 15% --capacity 2"
  with_tool(() => {
    expect run_command(plan, input: mistyped)
      == stopped(1, "line 10: rory is chosen for Isla, but isn't in the pedigree")
    expect run_command(plan, input: ewe)
      == stopped(1, "line 7: Skye is chosen for Morag, but isn't recorded as a ram")
    expect run_command(plan, input: repeated)
      == stopped(1, "line 1: two columns have the same name")

    matings = "matings - --limit 6.25% --top 1 --depth 1"
    expect run_command(matings, input: mistyped) == printed("""
      ewe,rank,ram,kinship,note
      Morag,1,Rory,0.000000,
      Skye,1,Fergus,0.000000,Fergus is missing sire
      Isla,1,Rory,0.000000,
      Jura,1,Fergus,0.062500,Fergus is missing sire
      Tiree,,,,no ram is within the limit
      """)

    for command in [matings, "inbreeding -", "kinship - Rory Isla"] {
      for book in [mistyped, ewe, repeated] {
        expect run_command(command, input: book) == run_command(command, input: season)
      }
    }
  })
}
