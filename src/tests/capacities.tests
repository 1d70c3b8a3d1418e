// A ram's capacity, as an option and as a column.
import server/scenarios { run_command }
import /src/main { printed, stopped, with_tool }
import /src/reading { read_flock, verdict }
import ./books { season, with_capacities }
import ./limits { limit_refused }

const capacity_header = "id,sire,dam,sex,available,Capacity\n"

test "a capacity is only read for a ram marked yes, and only if it's asked for" {
  text = "{capacity_header}a,,,M,no,sold\nb,,,M,,7\nc,,,F,yes,n/a\nd,,,M,yes, \ne,,,M,yes,0\n"
    + "f,,,M,yes,\" 1000000\"\n"
  expect read_flock(text, each(1, 4096), wanted: :for_plan).capacities
    == Map.of_pairs([(4, 0), (5, 1_000_000)])
  expect read_flock(text).capacities.is_empty()
}

test "a wrong capacity is a mistake in its row, if capacities are read" {
  cell = each("2.5", "5.0", "-1", "1000001", "99999999999999999999", "1 000", "?", "NA", "ten")
  text = "{capacity_header}a,,,F,,\nb,,,M,yes,{cell}\nc,,,cow,,\n"
  expect verdict(text, each(1, 4096), wanted: :for_plan)
    == "line 3: the capacity should be a whole number from 0 to 1000000, not {cell}"
  expect verdict(text) == "line 4: the sex should be ram or ewe, not cow"
}

test "the capacity column may only be repeated if it isn't read" {
  text = "capacity,{capacity_header}"
  expect verdict(text, wanted: :for_plan) == "line 1: two columns have the same name"
  expect verdict(text) == "accepted"
}

test "a plan needs a limit, and a capacity from 0 to a million" with scenarios {
  with_tool(() => {
    expect run_command("plan croft.csv --capacity 1").exit_code == 2
    expect run_command("plan croft.csv --limit 1").exit_code == 2
    expect run_command("plan croft.csv --limit 6.25 --capacity 1") == limit_refused
    expect run_command("plan croft.csv --limit 1 --capacity 1000000").exit_code == 0
    for capacity in ["-1", "1000001", "2.5", "5.0", "1,000", "many", "''"] {
      refused = run_command("plan croft.csv --limit 1 --capacity {capacity}")
      expect refused.exit_code == 2 and refused.stdout.is_empty()
    }
  })
}

test "a ram's own capacity overrides the option, and 0 leaves him out" with scenarios {
  book =
    with_capacities(season, [("Angus", "sold"), ("Hamish", "0"), ("Morag", "n/a"), ("Fergus", "1")])
  with_tool(() => {
    expect run_command("plan - --limit 6.25% --capacity 2 --depth 1", input: book) == printed("""
      ewe,ram,kinship,note
      Morag,Rory,0.000000,
      Skye,Fergus,0.000000,Fergus is missing sire
      Isla,Rory,0.000000,
      Jura,,,every ram within the limit is full
      Tiree,,,no ram is within the limit
      """)
  })
}

test "only plan reads the capacity column" with scenarios {
  book = with_capacities(season, [("Rory", "2.5")])
  with_tool(() => {
    expect run_command("plan - --limit 6.25% --capacity 2", input: book)
      == stopped(1, "line 8: the capacity should be a whole number from 0 to 1000000, not 2.5")
    expect run_command("plan - --limit 6.25% --capacity 2", input: with_capacities(book, []))
      == stopped(1, "line 1: two columns have the same name")

    matings = "matings - --limit 12.5% --top 2 --depth 1 --skip-flagged"
    for command in [matings, "inbreeding -", "kinship - Rory Isla"] {
      for other in [book, with_capacities(book, []), with_capacities(season, [("Rory", "0")])] {
        expect run_command(command, input: other) == run_command(command, input: season)
      }
    }
  })
}
