// How a book is laid out doesn't change what's read.
import server/scenarios { run_command, write_file }
import /src/main { printed, stopped, with_tool }

test "a no-break space after a sire's id doesn't get him offered to his daughter" with scenarios {
  book = "id,sire,dam,sex,available\nAngus,,,M,yes\nIsla,Angus\u{a0},,F,yes\n"
  with_tool(() => {
    expect run_command("matings - --limit 0", input: book) == printed("""
      ewe,rank,ram,kinship,note
      Isla,,,,no ram is within the limit; Isla is missing dam
      """)
  })
}

test "a book of several pieces is read in order, from a file or a pipe" with scenarios {
  note = "x".repeat(4000)
  var book = "id,sire,dam,sex,note\n", expected = "id,inbreeding,complete_generations,note\n"
  for number in 1..=150 {
    book.add("e{number},,e{number + 1},F,\"{note}\n\"\n")
    expected.add("e{number},0.000000,0,missing sire\n")
  }

  with_tool(() => {
    write_file("long.csv", "{book}e151,,,F,\n")
    expect run_command("inbreeding long.csv")
      == printed("{expected}e151,0.000000,0,missing both parents")
    expect run_command("inbreeding -", input: "{book}e100,,,F,\n")
      == stopped(1, "line 302: e100 (line 200) has a second row")
  })
}
