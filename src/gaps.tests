import ./pedigree { animal_at }
import ./sample_flocks { Shape, pedigree_of }
import ./textbook

type SmallDepth = Int where 1 <= it <= 6

test "the nearest gap is flagged just when it's within the depth" (
  shape: Shape,
  depth: SmallDepth,
) {
  book = sample_flocks.in_birth_order(shape)
  pedigree = pedigree_of(book)
  backward = pedigree_of(sample_flocks.backward(book))
  (gaps, backward_gaps) = (Gaps.new(pedigree, depth), Gaps.new(backward, depth))
  for entry, recorded in book {
    back = textbook.nearest_gap(book, entry)
    expected: Gap? = match (recorded.sire, recorded.dam) {
      (none, none) => :both_parents
      (none, _) => :sire
      (_, none) => :dam
      else => if back <= depth { :ancestor(back) } else { none }
    }

    expect gaps.flagged(animal_at(entry)) == expected
    expect backward_gaps.flagged(animal_at(book.size - 1 - entry)) == expected
    expect gaps.complete_generations_of(animal_at(entry)) == back - 1
  }
}

fn Gap.note(self) -> Text {
  var out = List<u8>()
  @add_note(edit out)
  out.utf8_lossy()
}

test "a distant gap is described by how far back it is" {
  expect Gap.ancestor(3).note() == "missing a great-grandparent"
  expect Gap.ancestor(4).note() == "missing an ancestor 4 generations back"
}
