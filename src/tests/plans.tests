// How `plan` shares out the ewes, and what it prints.
import server/scenarios { run_command }
import /src/main { printed, stopped, with_tool }
import ./books { season, with_capacities }

// Hamish is Morag's best ram, but he's the only one that Skye may have.
const rivals = """
  id,sire,dam,sex,available
  Angus,,,ram,no
  Bruce,,,ram,no
  Flora,,,ewe,no
  Elsie,,,ewe,no
  Maud,,,ewe,no
  Calum,,,ram,no
  Hamish,Angus,Flora,ram,yes
  Rory,Bruce,Elsie,ram,yes
  Una,Bruce,Maud,ewe,no
  Morag,Calum,Una,ewe,yes
  Skye,Bruce,Elsie,ewe,
  Isla,Hamish,Elsie,ewe,yes
  """

test "a plan serves as many ewes as it can, and says why any other has no ram" with scenarios {
  served = "ewe,ram,kinship,note\nMorag,Rory,0.062500,\nSkye,Hamish,0.000000,"
  with_tool(() => {
    expect run_command("plan - --limit 6.25% --capacity 1 --depth 1", input: rivals)
      == printed("{served}\nIsla,,,no ram is within the limit")
    expect run_command("plan - --limit 0.25 --capacity 1 --depth 1 --threads 3", input: rivals)
      == printed("{served}\nIsla,,,every ram within the limit is full")
  })
}

test "with room to spare, every ewe gets the ram that ranks first for her" with scenarios {
  with_tool(() => {
    expect run_command("plan - --limit 6.25% --capacity 10 --depth 1", input: season) == printed("""
      ewe,ram,kinship,note
      Morag,Rory,0.000000,
      Skye,Fergus,0.000000,Fergus is missing sire
      Isla,Rory,0.000000,
      Jura,Fergus,0.062500,Fergus is missing sire
      Tiree,,,no ram is within the limit
      """)
  })
}

test "a plan quotes an id that needs it, and may have no ewes" with scenarios {
  with_tool(() => {
    expect run_command("plan croft.csv --limit 1 --capacity 1 --depth 1").stdout
      .contains(`,"Rory, Jr",0.125000,"Rory, Jr is missing dam"`)
    expect run_command("plan - --limit 1 --capacity 1", input: "id,sire,dam,sex,available\na,,,M,y")
      == printed("ewe,ram,kinship,note")
  })
}

test "--by-ram sums up the plan for each ram, in the order of the file" with scenarios {
  command = "plan - --limit 6.25% --capacity 2 --depth 2 --places 4 --by-ram"
  with_tool(() => {
    expect run_command(command, input: with_capacities(season, [("Fergus", "3")])) == printed("""
      ram,ewes,capacity,mean_kinship,flagged_ewes,note
      Hamish,0,2,,0,Hamish is missing a grandparent
      Rory,2,2,0.0000,1,Rory is missing a grandparent
      Fergus,2,3,0.0313,1,Fergus is missing sire
      """)
  })
}

test "a plan with no ram left says why" with scenarios {
  (command, start) = ("plan - --limit 6.25%", "no ram is left: every available ram")
  with_tool(() => {
    expect run_command("{command} --capacity 2 --skip-flagged", input: season)
      == stopped(1, "{start} is flagged for missing ancestry")
    expect run_command("{command} --capacity 0", input: season)
      == stopped(1, "{start} has capacity 0")
    expect run_command(
      "{command} --capacity 0 --skip-flagged --depth 1",
      input: with_capacities(season, [("Fergus", "5")]),
    ) == stopped(1, "{start} has capacity 0 or is flagged for missing ancestry")
    expect run_command(
      "plan - --limit 1 --capacity 0 --skip-flagged --depth 1",
      input: with_capacities(season, [("Fergus", "5")]),
    ) == stopped(1, "{start} has capacity 0 or is flagged for missing ancestry")
    expect run_command("{command} --capacity 0", input: "id,sire,dam,sex\na,,,M\n")
      == stopped(1, "no ram has yes in a column named available")
  })
}
