// What `inbreeding` and `kinship` print.
import server/scenarios { run_command }
import /src/main { printed, stopped, with_tool }
import ./books { croft, season }

test "it lists each animal's inbreeding, in the order of the file" with scenarios {
  with_tool(() => {
    expected = printed("""
      id,inbreeding,complete_generations,note
      Isla,0.250,2,missing a great-grandparent
      Angus,0.000,0,missing both parents
      Flora,0.000,0,missing both parents
      Hamish,0.000,1,missing a grandparent
      Morag,0.000,1,missing a grandparent
      "Rory, Jr",0.000,0,missing dam
      Stranger,0.000,0,missing both parents
      """)

    expect run_command("inbreeding croft.csv --places 3") == expected
    expect run_command("--places 3 --threads 1 inbreeding -", input: croft) == expected
  })
}

test "a gap beyond the chosen depth isn't flagged" with scenarios {
  with_tool(() => {
    expect run_command("inbreeding croft.csv --depth 2").stdout.contains("\nIsla,0.250000,2,\n")
  })
}

test "it prints two animals' kinship, and their gaps" with scenarios {
  with_tool(() => {
    expect run_command("kinship croft.csv Morag Hamish --depth 1")
      == printed("first,second,kinship,note\nMorag,Hamish,0.250000,")
    expect run_command("kinship croft.csv Isla Isla --depth 1")
      == printed("first,second,kinship,note\nIsla,Isla,0.625000,")
    expect run_command("kinship croft.csv Angus Morag") == printed("""
      first,second,kinship,note
      Angus,Morag,0.250000,Angus is missing both parents; Morag is missing a grandparent
      """)

    expect run_command("kinship croft.csv Isla Dolly")
      == stopped(1, "the pedigree has no animal Dolly")
  })
}

test "a kinship is rounded to the chosen places, and may be an animal's with itself"
    with scenarios {
  with_tool(() => {
    expect run_command("kinship - Isla Isla --depth 1", input: season)
      == printed("first,second,kinship,note\nIsla,Isla,0.625000,")
    expect run_command("kinship - Jura Fergus --places 3", input: season) == printed("""
      first,second,kinship,note
      Jura,Fergus,0.063,Jura is missing a great-grandparent; Fergus is missing sire
      """)
  })
}
