// The tests of flock.stet compare what's read with the plain reader. These see that it's read here.
const header = "id,sire,dam,sex,available\n"

test "usual rows aren't left to the library" {
  row = each(
    "UK012345678901,UK012345678902,,F,yes\n",
    "7,NA,0,Ram,\r\n",
    "\"Rory, \"\"Jr\"\"\",\"Angus\",\"\",\"M\",\"no\"\r\n",
    " Mòr , a very long name indeed,unknown, ewe , Y\n",
  )

  (text, columns) = (row.repeat(3), Columns.find(header, :basic))
  quick = read(text, columns) else panic("it gave up")
  plain = Rows.read("{header}{text}", columns, added_lines: 1)
  expect quick.ids.keys == plain.ids.keys and quick.parents.keys == plain.parents.keys
  expect quick.sheep == plain.sheep and quick.line_count == 3 and quick.lines.get(2) == 3
}

test "rows whose cells only add up between them are left to the library" {
  expect read("a,,,F\n,b,,,F,\n", Columns.find(header, :basic)) is none
}
