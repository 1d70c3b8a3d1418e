// The mistakes that reject a book, and the lines that they're reported on.
import server/scenarios { run_command }
import /src/main { stopped, with_tool }

test "a parent of the wrong sex is shown with the lines that the rows begin on" with scenarios {
  book = "\nid,sire,dam,sex,remarks\nAngus,,,ram,\"Horned,\nand lame\"\n\nFlora,,,ewe,\n"
    + "Isla,Flora,Angus,ewe,\n"
  with_tool(() => {
    expect run_command("inbreeding -", input: book)
      == stopped(1, "the sire of Isla (line 7) is a ewe, Flora (line 6)")
  })
}

test "an animal that's its own ancestor is rejected, with the chain" with scenarios {
  with_tool(() => {
    expect run_command("inbreeding -", input: "id,sire,dam,sex\na,,b,M\nb,a,,F\n")
      == stopped(1, """
        a is recorded as its own ancestor:
          the dam of a (line 2) is b
          the sire of b (line 3) is a
        """)
  })
}
