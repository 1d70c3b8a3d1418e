// flock.tests compares what's read with the plain reader. These see that it's read here.
const usual_columns = rows.read_first_piece("id,sire,dam,sex,available\n", :basic).0

test "usual rows aren't left to the library" {
  row = each(
    "UK012345678901,UK012345678902,,F,yes\n",
    "7,NA,0,Ram,\r\n",
    "\"Rory, \"\"Jr\"\"\",\"Angus\",\"\",\"M\",\"no\"\r\n",
    " Mòr , a very long name indeed,unknown, ewe , Y\n",
  )

  text = row.repeat(3)
  quick = read(text, usual_columns) else panic("it gave up")
  plain = Rows.read(text, usual_columns)
  expect quick.ids.keys == plain.ids.keys and quick.parents.keys == plain.parents.keys
  expect quick.sheep == plain.sheep and quick.line_count == 3 and quick.lines.get(2) == 3
}

test "rows whose cells only add up between them are left to the library" {
  expect read("a,,,F\n,b,,,F,\n", usual_columns) is none
}
