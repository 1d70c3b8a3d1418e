import ./pedigree { Entry, entry_of }
import ./sample_flocks { Recorded, depths }

test "an animal comes one generation after its later parent, wherever that's listed" {
  book = [
    Recorded { sire: 3, dam: 1 },
    Recorded { sire: 3, dam: 2 },
    Recorded {},
    Recorded {},
    Recorded { dam: 0 },
  ]

  expect depths(book) == [2, 1, 0, 0, 3]
}

test "an animal can't be its own parent" {
  expect depths([Recorded { dam: 0 }]) fails OwnAncestor { chain: [1, 1] }
}

test "the chain leaves out animals that only descend from the loop" {
  book = [Recorded { sire: 1 }, Recorded { dam: 2 }, Recorded { sire: 3 }, Recorded { sire: 1 }]
  expect depths(book) fails OwnAncestor { chain: [2, 3, 4, 2] }
}

test "a very long line of descent fits" {
  book = List.filled_by(50_000, i => Recorded { sire: if i < 49_999 { i + 1 } else { none } })
  expect depths(book)[0] == 49_999
}

fn parents_of(book: [Recorded], entry: Entry) -> List<Entry> {
  [book[entry].sire, book[entry].dam].filter_map(parent => parent)
}

fn is_own_ancestor(book: [Recorded], entry: Entry) -> Bool {
  var ancestors = Set.of(parents_of(book, entry))
  for _ in book {
    ancestors.extend(ancestors.keys().flat_map(ancestor => parents_of(book, ancestor)))
  }

  ancestors.has(entry)
}

test "a book is rejected just when it has a loop, and the chain is one" (links: [(u8?, u8?); 6]) {
  book = links.map(((sire, dam)) => Recorded {
    sire: sire.map(n => Int(n) % links.size),
    dam: dam.map(n => Int(n) % links.size),
  })

  generations = depths(book) catch OwnAncestor { chain } {
    expect chain.size >= 2 and chain.first() == chain.last()
    expect Set.of(chain).size == chain.size - 1
    for i in 1..chain.size {
      expect parents_of(book, entry_of(chain[i - 1])).has(entry_of(chain[i]))
    }

    return
  }

  for entry, generation in generations {
    expect not is_own_ancestor(book, entry)
    expect generation
      == (parents_of(book, entry).map(parent => generations[parent] + 1).max() else 0)
  }
}
