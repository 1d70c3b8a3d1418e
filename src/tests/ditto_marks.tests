// Ditto marks never join two rows unnoticed.
import server/scenarios { CommandResult, run_command }
import /src/main { printed, stopped, with_tool }

fn refused_for_ditto(line: Int) -> CommandResult {
  stopped(
    1,
    "line {line}: a cell of several lines begins with a comma or a line break, "
      + "so its quote may be a ditto mark",
  )
}

test "two ditto marks don't get a ewe offered her own sire" with scenarios {
  book = """
    id,croft,sire,dam,sex,available
    Hamish,North,,,ram,yes
    Rory,South,,,ram,yes
    Flora,North,,,ewe,no
    Isla,",Hamish,Flora,ewe,yes
    Jura,",Rory,Flora,ewe,yes
    """

  with_tool(() => {
    for command in [
      "matings - --limit 0",
      "plan - --limit 0 --capacity 1",
      "inbreeding -",
      "kinship - Isla Hamish",
    ] {
      expect run_command(command, input: book) == refused_for_ditto(5)
    }
  })
}

test "ditto marks in the last column don't lose a ewe" with scenarios {
  book = "id,sire,dam,sex,croft\r\nHamish,,,ram,North\r\nIsla,Hamish,,ewe,\"\r\nJura,,,ewe,\"\r\n"
  with_tool(() => {
    expect run_command("inbreeding -", input: book) == refused_for_ditto(3)
  })
}

test "a remark may have several lines, begin with a comma, or be a quoted ditto" with scenarios {
  book = "id,sire,dam,sex,remarks\nHamish,,,ram,\"Horned,\nand kept by the pier\"\n"
    + "Flora,,,ewe,\", once lame\"\nIsla,Hamish,Flora,ewe,\"\"\"\"\nJura,Hamish,Isla,ewe,\"\"\"\"\n"
  with_tool(() => {
    expect run_command("inbreeding - --depth 1", input: book) == printed("""
      id,inbreeding,complete_generations,note
      Hamish,0.000000,0,missing both parents
      Flora,0.000000,0,missing both parents
      Isla,0.000000,1,
      Jura,0.250000,1,
      """)
  })
}
