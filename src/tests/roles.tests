// Every sire is a ram, every dam is a ewe, and no id is both.
import sim
import server/scenarios { run_command }
import /src/main { stopped, with_tool }
import /src/reading { verdict }
import /src/sample_flocks { Shape }
import ./books { header }
import ./sheets { Sheet }

fn named_as_both(start: Str) -> Text {
  "{start}, but has no row and is named as both a sire and a dam; an unknown parent may be left blank"
}

test "a parent can't be of the wrong sex, or of both" {
  expect verdict("{header}a,,,F,\nb,a,,F,\n") == "the sire of b (line 3) is a ewe, a (line 2)"
  expect verdict("{header}a,,,,\nb,a,a,F,\n") == "the dam of b (line 3) is a ram, a (line 2)"
  expect verdict("{header}b,a,a,F,\n") == named_as_both("a is the dam of b (line 2)")
}

test "an id with no row that's in both roles is called that, where it takes the second" (
  shape: Shape,
  add_founders: Bool,
) {
  var sheet = Sheet.new(Shape { ..shape, size: 1 + shape.size % 19 })
  stand_in: Text = sim.one_of([".", "none", "00", "Angus of Mòr Croft"])
  for column in [1, 2] {
    for _ in 0..1 + Sim.below(3) {
      sheet.rows[1 + Sim.below(sheet.book.size)][column] = stand_in
    }
  }

  first_as_sire = sheet.rows.find_where(row => row[1] == stand_in) else panic("it was put there")
  first_as_dam = sheet.rows.find_where(row => row[2] == stand_in) else panic("it was put there")
  (at, role) = if first_as_sire > first_as_dam {
    (first_as_sire, "sire")
  } else {
    (first_as_dam, "dam")
  }

  for piece_size in [1, 100_000] {
    expect verdict(sheet.text(), piece_size, add_founders)
      == named_as_both("{stand_in} is the {role} of {sheet.rows[at][0]} (line {at + 1})")
  }
}

test "a parent of the wrong sex is shown with the lines that the rows begin on" with scenarios {
  book = "\nid,sire,dam,sex,remarks\nAngus,,,ram,\"Horned,\nand lame\"\n\nFlora,,,ewe,\n"
    + "Isla,Flora,Angus,ewe,\n"
  with_tool(() => {
    expect run_command("inbreeding -", input: book)
      == stopped(1, "the sire of Isla (line 7) is a ewe, Flora (line 6)")
  })
}

test "a dot for both unknown parents isn't called a ram" with scenarios {
  book = "id,sire,dam,sex,available\nAngus,.,.,ram,yes\nFlora,.,.,ewe,yes\n"
  expected = stopped(
    1,
    ". is the dam of Angus (line 2), but has no row and is named as both a sire and a dam; "
      + "an unknown parent may be left blank",
  )

  with_tool(() => {
    expect run_command("inbreeding -", input: book) == expected
    expect run_command("inbreeding - --add-founders", input: book) == expected
  })
}
