fn ids_of(texts: [Text]) -> Ids {
  var ids = Ids.new()
  for text in texts { ids.push(text) }
  ids
}

test "ids come back as they went in, and are the same just when their texts are" (
  texts: List<Text>,
) {
  all = ["a first id that is too long for a key"] + texts
  var ids = ids_of(all[..1])
  ids.extend(ids_of(texts))
  for index, text in all {
    expect ids.text(index) == text and ids.is_blank(index) == text.is_empty()
    expect ids.find(text) == all.find(text) and ids.hash(index) == ids_of([text]).hash(0)
  }
}

test "ids of every size are told apart by their last byte" {
  stem = "x".repeat(each(0..34))
  ids = ids_of(["{stem}a", "{stem}b", stem, "{stem}\u{0}"])
  expect ids.text(1) == "{stem}b" and ids.find("{stem}b") == 1 and ids.find("{stem}\u{0}") == 3
}
