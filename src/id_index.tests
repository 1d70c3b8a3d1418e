fn tags(numbers: [u16], prefix: Str) -> Ids {
  var ids = Ids.new()
  for number in numbers { ids.push("{prefix}{number}") }
  ids
}

test "it finds what a list does, or the first repeated id" (
  numbers: List<u16>,
  others: List<u16>,
  is_long: Bool,
) {
  prefix = if is_long { "a very long ear tag " } else { "UK" }
  ids = tags(numbers, prefix)
  index = IdIndex.new(ids) catch Repeated { first, second } {
    expect numbers.find(numbers[second]) == first and first < second
    expect Set.of(numbers[..second]).size == second
    return
  }

  wanted = others + numbers
  expect Set.of(numbers).size == numbers.size
  expect index.find_all(tags(wanted, prefix))
    == wanted.map(number => numbers.find(number).map(animal_at) else unknown)
}

test "a large table finds every id" {
  numbers = List.filled_by(40_000, number => u16(number))
  ids = tags(numbers[..20_000], "UK")
  expect IdIndex.new(ids).find_all(tags(numbers, "UK"))
    == numbers.map(number => if number < 20_000 { animal_at(number) } else { unknown })
}

test "an id whose slot and tag match another's isn't taken for it" {
  (ids, other) = (tags([1], "UK"), tags([2], "UK"))
  hash = other.hash(0)
  var slots = List<u32>.filled(4, 0)
  slots[home(slots, hash)] = tag(hash, 1) | 1
  index = IdIndex { ids, shards: List.filled(shard_count, slots), number_mask: 1 }
  expect index.find_all(other) == [unknown]
}
