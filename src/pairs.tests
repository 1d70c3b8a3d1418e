import ./kinship { Kinship }
import ./plain_kinship { PlainKinship }
import ./reading { read_flock }
import ./sample_flocks { Shape }
import ./textbook

test "kinship is the textbook's, and the same both ways" (shape: Shape, picks: [(u8, u8); 4]) {
  book = sample_flocks.in_birth_order(shape)
  if book.is_empty() { return }
  flock = read_flock(sample_flocks.as_csv(book))
  pairs = textbook.kinship_table(book)
  for (first_pick, second_pick) in picks {
    (first, second) = (Int(first_pick) % book.size, Int(second_pick) % book.size)
    found = kinship_between(flock, first, second)
    expect found == kinship_between(flock, second, first)

    is_exact = flock.pedigree.generation_count <= 30
    expect (Int(found) - pairs[first][second]).abs() <= if is_exact { 0 } else { 1000 }
  }
}

test "where rounding matters, a lamb's inbreeding is still its parents' kinship to the last bit" {
  book = sample_flocks.in_birth_order(sample_flocks.deep)
  flock = read_flock(sample_flocks.as_csv(book))
  whole_flock = Kinship.new(flock.pedigree)
  var does_direction_matter = false
  for lamb, recorded in book {
    (some(sire), some(dam)) = (recorded.sire, recorded.dam) else continue
    inbreeding = whole_flock.inbreeding_of(animal_at(lamb))
    expect kinship_between(flock, sire, dam) == inbreeding
    expect kinship_between(flock, dam, sire) == inbreeding

    from_dam = kinship.trace_pair(flock.pedigree, animal_at(dam), animal_at(sire))
    if from_dam != inbreeding { does_direction_matter = true }
  }

  expect does_direction_matter
}

test "kinship is the plain method's, to the last bit" (shape: Shape, picks: [(u8, u8); 4]) {
  book = sample_flocks.in_birth_order(shape)
  if book.is_empty() { return }
  flock = read_flock(sample_flocks.as_csv(book))
  plain = PlainKinship.new(book)
  for (first_pick, second_pick) in picks {
    (first, second) = (Int(first_pick) % book.size, Int(second_pick) % book.size)
    (source, target) = direction(flock, first, second)
    expect kinship_between(flock, first, second) == plain.trace(source, :down)[target]
  }
}
