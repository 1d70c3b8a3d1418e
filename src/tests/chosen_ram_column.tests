// How the column of chosen rams is named, and whose cells are read.
import sim
import server/scenarios { run_command }
import /src/main { printed, stopped, with_tool }
import /src/pedigree { Entry }
import /src/reading { read_flock, verdict }
import /src/rejection { MissingRows }
import ./books { season, with_choices }
import ./sheets { padded }

const chosen_header = "id,sire,dam,sex,available,Chosen_Ram\n"

fn chosen_rams(rows: Str, piece_size: Size) -> Map<Entry, Entry> {
  read_flock("{chosen_header}{rows}", piece_size, wanted: :for_plan).chosen_rams
}

test "a chosen ram's row may come before or after hers, and his id may need quotes" {
  (plain, odd) = ("a", `"Rory, ""the Red"" of Mòr"`)
  rows = "{plain},,,M,no,\nb,,,F,,{odd}\nc,,,F,yes,\u{a0}{plain} \n{odd},,,M,yes,\n"
  expect chosen_rams(rows, each(1, 4096)) == Map.of_pairs([(1, 3), (2, 0)])
}

test "a cell that's written like an unknown parent chooses no ram" {
  cell = each("", " ", "0", "?", "-", "NA", "n/a", "Unknown")
  expect chosen_rams("a,,,F,yes,{cell}\n", each(1, 4096)).is_empty()
}

test "a chosen ram is only read for a ewe who's listed, and only for a plan" {
  cell = each("sold", "a", "x\u{7f}")
  expect chosen_rams("a,,,F,no,{cell}\nb,,,M,yes,{cell}\nc,,,,,{cell}\n", each(1, 4096)).is_empty()
  expect read_flock("{chosen_header}a,,,F,yes,{cell}\n").chosen_rams.is_empty()
}

test "the sex of a ewe, or of her chosen ram, may come from its role" {
  expect chosen_rams("a,,,,,b\nb,,,,,\nc,b,a,,,\n", each(1, 4096)) == Map.of_pairs([(0, 1)])
}

test "a chosen id that isn't a ram's is a mistake in the ewe's row" {
  (cell, fault) = each(
    ("Rory", "isn't in the pedigree"),
    ("A", "isn't in the pedigree"),
    ("a\u{0}", "isn't in the pedigree"),
    ("b", "isn't recorded as a ram"),
    ("c", "isn't recorded as a ram"),
    ("d", "isn't recorded as a ram"),
  )

  text = "{chosen_header}a,,,M,yes,\n\nb,,,F,,{cell}\nc,,,,,\nd,,,F,,later\n"
  expect verdict(text, each(1, 4096), wanted: :for_plan)
    == "line 4: {cell} is chosen for b, but {fault}"
}

test "a wrong chosen ram comes before a parent with no row, who may be the one that's chosen" {
  start = "{chosen_header}a,ghost,,F,,"
  expect verdict("{start}Rory\n", wanted: :for_plan)
    == "line 2: Rory is chosen for a, but isn't in the pedigree"
  expect read_flock("{start}ghost\n", wanted: :for_plan) fails MissingRows { .. }
  expect read_flock("{start}ghost\n", add_founders: true, wanted: :for_plan).chosen_rams.get(0) == 1
}

// Returns one of the column's names, in any mix of cases and with any spaces around it.
fn any_chosen_name() -> Text {
  name: Text = sim.one_of(["chosen_ram", "chosen ram", "chosen-ram"])
  letters = name.char_list().map(letter => sim.one_of(["{letter}", "{letter}".upper_ascii()]))
  padded(letters.join(""))
}

fn book_with_choices(name: Str) -> Text {
  "id,sire,dam,sex,available,{name}\na,,,M,yes,\nb,,,F,,a\n"
}

test "the chosen rams are read under any of the column's three names" (_run: u8) {
  text = book_with_choices(any_chosen_name())
  for piece_size in [1, 4096] {
    expect read_flock(text, piece_size, wanted: :for_plan).chosen_rams == Map.of_pairs([(1, 0)])
  }
}

test "a column with any other name chooses no ram" {
  name = each("chosenram", "chosen  ram", "chosen.ram", "chosen\u{a0}ram", "chosen rams", "chosen")
  expect read_flock(book_with_choices(name), wanted: :for_plan).chosen_rams.is_empty()
}

test "the chosen_ram column may only be repeated if it isn't read, by any of its names" (_run: u8) {
  text = "{any_chosen_name()},id,sire,dam,sex,{any_chosen_name()}\n"
  expect verdict(text, wanted: :for_plan) == "line 1: two columns have the same name"
  expect verdict(text) == "accepted"
}

test "a column headed Chosen Ram is read, and repeats chosen_ram" with scenarios {
  book = """
    id,sire,dam,sex,available,Chosen Ram
    Angus,,,ram,no,
    Flora,,,ewe,no,
    Elsie,,,ewe,no,
    Rory,,,ram,yes,
    Hamish,Angus,Flora,ram,yes,
    Skye,Angus,Elsie,ewe,yes,Hamish
    Isla,Rory,Flora,ewe,yes,
    """

  repeated =
    "id,sire,dam,sex,available,chosen_ram,chosen-ram\nRory,,,ram,yes,,\nSkye,,,ewe,yes,Rory,\n"
  command = "plan - --limit 12.5% --capacity 2 --depth 1"
  with_tool(() => {
    expect run_command(command, input: book)
      == printed("ewe,ram,kinship,note\nSkye,Hamish,0.125000,chosen\nIsla,Hamish,0.125000,")
    expect run_command(command, input: repeated)
      == stopped(1, "line 1: two columns have the same name")
  })
}

test "a placeholder chooses no ram, and nor does the cell of any but a listed ewe" with scenarios {
  book = with_choices(season, [
    ("Flora", "sold"),
    ("Hamish", "Nobody"),
    ("Morag", "?"),
    ("Skye", "0"),
    ("Isla", " Fergus "),
    ("Jura", "n/a"),
  ])

  with_tool(() => {
    expect run_command("plan - --limit 15% --capacity 10 --depth 1", input: book) == printed("""
      ewe,ram,kinship,note
      Morag,Rory,0.000000,
      Skye,Fergus,0.000000,Fergus is missing sire
      Isla,Fergus,0.000000,chosen; Fergus is missing sire
      Jura,Fergus,0.062500,Fergus is missing sire
      Tiree,Rory,0.125000,
      """)
  })
}

test "only plan rejects a book for its chosen_ram column" with scenarios {
  mistyped = with_choices(season, [("Morag", "Fergus"), ("Isla", "rory")])
  (ewe, repeated) = (with_choices(season, [("Morag", "Skye")]), with_choices(mistyped, []))
  plan = "plan - --limit 15% --capacity 2"
  with_tool(() => {
    expect run_command(plan, input: mistyped)
      == stopped(1, "line 10: rory is chosen for Isla, but isn't in the pedigree")
    expect run_command(plan, input: ewe)
      == stopped(1, "line 7: Skye is chosen for Morag, but isn't recorded as a ram")
    expect run_command(plan, input: repeated)
      == stopped(1, "line 1: two columns have the same name")

    matings = "matings - --limit 6.25% --top 1 --depth 1"
    expect run_command(matings, input: mistyped) == printed("""
      ewe,rank,ram,kinship,note
      Morag,1,Rory,0.000000,
      Skye,1,Fergus,0.000000,Fergus is missing sire
      Isla,1,Rory,0.000000,
      Jura,1,Fergus,0.062500,Fergus is missing sire
      Tiree,,,,no ram is within the limit
      """)

    for command in [matings, "inbreeding -", "kinship - Rory Isla"] {
      for book in [mistyped, ewe, repeated] {
        expect run_command(command, input: book) == run_command(command, input: season)
      }
    }
  })
}
