// Which rams `matings` offers.
import server/scenarios { run_command }
import /src/main { printed, stopped, with_tool }
import ./books { season }
import ./limits { limit_refused }

test "it ranks the rams for each ewe, and allows one that's just at the limit" with scenarios {
  with_tool(() => {
    expect run_command("matings croft.csv --limit 12.5% --depth 1") == printed("""
      ewe,rank,ram,kinship,note
      Isla,1,Stranger,0.000000,Stranger is missing both parents
      Isla,2,"Rory, Jr",0.125000,"Rory, Jr is missing dam"
      Morag,1,Stranger,0.000000,Stranger is missing both parents
      Morag,2,"Rory, Jr",0.125000,"Rory, Jr is missing dam"
      """)

    best = printed("""
      ewe,rank,ram,kinship,note
      Isla,1,Stranger,0.000000,Stranger is missing both parents
      Morag,1,Stranger,0.000000,Morag is missing a grandparent; Stranger is missing both parents
      """)

    expect run_command("matings croft.csv --depth 2 --limit 0.124999999999999999") == best
    expect run_command("matings croft.csv --depth 2 --limit 1 --top 1") == best
  })
}

test "a ewe with no ram within the limit is still listed" with scenarios {
  with_tool(() => {
    expect run_command(
      "matings - --limit 0.1",
      input: "id,sire,dam,sex,available\na,,,M,y\nb,a,,F,\n",
    ) == printed("ewe,rank,ram,kinship,note\nb,,,,no ram is within the limit; b is missing dam")
  })
}

test "matings need a limit and an available ram" with scenarios {
  with_tool(() => {
    expect run_command("matings croft.csv").exit_code == 2
    expect run_command("matings croft.csv --limit 6.25") == limit_refused
    expect run_command("matings - --limit 1", input: "id,sire,dam,sex\na,,,M\nb,,,F\n")
      == stopped(1, "no ram has yes in a column named available")
  })
}

test "--skip-flagged leaves out the rams who are flagged at the chosen depth" with scenarios {
  command = "matings - --limit 12.5% --top 2 --skip-flagged"
  with_tool(() => {
    expect run_command("{command} --depth 1", input: season) == printed("""
      ewe,rank,ram,kinship,note
      Morag,1,Rory,0.000000,
      Skye,1,Hamish,0.125000,
      Skye,2,Rory,0.125000,
      Isla,1,Rory,0.000000,
      Jura,,,,no ram is within the limit
      Tiree,1,Rory,0.125000,
      """)

    expect run_command("{command} --depth 2", input: season)
      == stopped(1, "no ram is left: every available ram is flagged for missing ancestry")
  })
}
