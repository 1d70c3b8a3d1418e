fn tags(numbers: [u16], prefix: Str) -> Ids {
  var ids = Ids.new()
  for number in numbers { ids.push("{prefix}{number}") }
  ids
}

test "it finds what a list does, or the first repeated id" (
  numbers: List<u16>,
  others: List<u16>,
  is_long: Bool,
) {
  prefix = if is_long { "a very long ear tag " } else { "UK" }
  var index = IdIndex.new()
  for chunk in numbers.chunks(5) {
    index.add(tags(chunk, prefix)) catch Repeated { first, second } {
      expect numbers.find(numbers[second]) == first and first < second
      expect Set.of(numbers[..second]).size == second
      return
    }
  }

  wanted = others + numbers
  expect Set.of(numbers).size == numbers.size
  expect index.find_all(tags(wanted, prefix), 0, wanted.size)
    == wanted.map(number => numbers.find(number).map(animal_at) else unknown)
}

test "a large table still finds every id after it has grown" {
  numbers = List.filled_by(20_000, number => u16(number))
  var index = IdIndex.new()
  for chunk in numbers[..10_000].chunks(700) { index.add(tags(chunk, "UK")) }
  expect index.find_all(tags(numbers, "UK"), 0, numbers.size)
    == numbers.map(number => if number < 10_000 { animal_at(number) } else { unknown })
}

test "an id whose slot and tag match another's isn't taken for it" {
  var index = IdIndex.new()
  index.add(tags([1], "UK"))
  other = tags([2], "UK")
  index.slots = List.filled(16, 0)
  index.slots[index.home(other.hash(0))] = index.tag(other.hash(0)) | 1
  expect index.find_all(other, 0, 1) == [unknown]
}
