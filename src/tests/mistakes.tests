// The mistakes that reject a book, and the lines that they're reported on.
import /src/reading { verdict }
import ./books { header }

test "a mistake is reported with its line" {
  expect verdict("") == "the first row has no column named id"
  expect verdict("id,sire,sex\n") == "the first row has no column named dam"
  expect verdict("{header}0,,,F,\n") == "line 2: the animal has no id"
  expect verdict("{header}a,,,F,\na,,,F,\n") == "line 3: a (line 2) has a second row"
  expect verdict("{header}a,,,cow,\n") == "line 2: the sex should be ram or ewe, not cow"
  expect verdict("{header}a,,,M,sold\n") == "line 2: available should be yes or no, not sold"
  expect verdict("{header}a,,,,yes\n") == "line 2: a is available but has no sex"
  expect verdict("{header}a,\"b\nc\",,M,\n") == "line 2: an id has a control character"
  expect verdict("{header}a,,\n") == "line 2: a row has a different number of cells than the header"
}

test "a line number counts blank rows, and the lines within a cell" {
  text = "\r\nid,sire,dam,sex,note\na,,,F,\"1\n2\"\n\n,,,,\nb,,,F,\nc,b,,F,\n"
  expect verdict(text) == "the sire of c (line 8) is a ewe, b (line 7)"
}

test "text that isn't UTF-8 is reported before an earlier mistake" {
  start = each("id\n", "{header}a,,,cow,\n", "{header}a,,,F,\n")
  expect verdict(concat([start, "b,,,F,\n", [0xf2]]), 1) == "the pedigree isn't UTF-8 text"
}
