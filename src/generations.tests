test "an animal comes one generation after its later parent, wherever that's listed" {
  book = [
    Recorded { sire: 3, dam: 1 },
    Recorded { sire: 3, dam: 2 },
    Recorded {},
    Recorded {},
    Recorded { dam: 0 },
  ]

  expect find(book) == [2, 1, 0, 0, 3]
}

test "an animal can't be its own parent" {
  expect find([Recorded { dam: 0 }]) fails OwnAncestor { chain: [0, 0] }
}

test "the chain leaves out animals that only descend from the loop" {
  book = [Recorded { sire: 1 }, Recorded { dam: 2 }, Recorded { sire: 3 }, Recorded { sire: 1 }]
  expect find(book) fails OwnAncestor { chain: [1, 2, 3, 1] }
}

test "a very long line of descent fits" {
  book = List.filled_by(50_000, i => Recorded { sire: if i < 49_999 { i + 1 } else { none } })
  expect find(book)[0] == 49_999
}

fn parents_of(book: [Recorded], entry: Entry) -> List<Entry> {
  [book[entry].sire, book[entry].dam].filter_map(parent => parent)
}

fn is_own_ancestor(book: [Recorded], entry: Entry) -> Bool {
  var ancestors = Set.of(parents_of(book, entry))
  for _ in book {
    ancestors.extend(ancestors.keys().flat_map(ancestor => parents_of(book, ancestor)))
  }

  ancestors.has(entry)
}

test "a book is rejected just when it has a loop, and the chain is one" (links: [(u8?, u8?); 6]) {
  book = links.map(((sire, dam)) => Recorded {
    sire: sire.map(n => Int(n) % links.size),
    dam: dam.map(n => Int(n) % links.size),
  })

  generations = find(book) catch OwnAncestor { chain } {
    expect chain.size >= 2 and chain.first() == chain.last()
    expect Set.of(chain).size == chain.size - 1
    for i in 1..chain.size { expect parents_of(book, chain[i - 1]).has(chain[i]) }
    return
  }

  for entry, generation in generations {
    expect not is_own_ancestor(book, entry)
    expect generation
      == (parents_of(book, entry).map(parent => generations[parent] + 1).max() else 0)
  }
}
