// No animal is its own ancestor.
import server/scenarios { run_command }
import /src/main { stopped, with_tool }
import /src/reading { verdict }
import ./books { header }

test "a loop is shown link by link, even if it also has a parent of the wrong sex" {
  expect verdict("{header}lamb,a,,F,\na,,b,M,\nb,c,,F,\nc,,a,M,\n") == """
    a is recorded as its own ancestor:
      the dam of a (line 3) is b
      the sire of b (line 4) is c
      the dam of c (line 5) is a
    """
}

test "an animal that's its own ancestor is rejected, with the chain" with scenarios {
  with_tool(() => {
    expect run_command("inbreeding -", input: "id,sire,dam,sex\na,,b,M\nb,a,,F\n")
      == stopped(1, """
        a is recorded as its own ancestor:
          the dam of a (line 2) is b
          the sire of b (line 3) is a
        """)
  })
}
