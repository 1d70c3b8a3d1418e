import random
import ./accuracy
import ./fraction { one }
import ./pedigree { animal_at }
import ./plain_kinship { PlainKinship }
import ./sample_flocks { Recorded, Shape, pedigree_of }
import ./textbook
import ./tracing { lanes }

fn inbreeding_by_entry(book: [Recorded], threads: Threads = 1) -> List<Fraction> {
  pedigree = pedigree_of(book)
  kinship = Kinship.new(pedigree, threads)
  List.filled_by(book.size, entry => kinship.inbreeding_of(animal_at(entry)))
}

// Each generation is a brother and a sister, who are the parents of the next.
fn sibling_line(generations: Size) -> List<Recorded> {
  List.filled_by(2 * generations, entry => {
    first = entry - entry % 2
    if first == 0 { Recorded {} } else { Recorded { sire: first - 2, dam: first - 1 } }
  })
}

test "mating brother and sister gives Wright's series" {
  expect inbreeding_by_entry(sibling_line(7)).chunks(2).map(pair => pair[0])
    == [0, 0, one / 4, one / 8 * 3, one / 2, one / 32 * 19, one / 64 * 43]
}

test "Mrode's worked example, which has an unknown dam" {
  book = [
    Recorded {},
    Recorded {},
    Recorded { sire: 0, dam: 1 },
    Recorded { sire: 0 },
    Recorded { sire: 3, dam: 2 },
    Recorded { sire: 4, dam: 1 },
  ]

  expect inbreeding_by_entry(book) == [0, 0, 0, 0, one / 8, one / 8]
}

// Compares every animal's inbreeding with the textbook's. They're equal until the binary places run
// out, after 30 generations, and then both round.
fn expect_textbook_inbreeding(book: [Recorded]) {
  pairs = textbook.kinship_table(book)
  depths = sample_flocks.depths(book)
  for entry, found in inbreeding_by_entry(book) {
    error = (Int(found) - (textbook.look_up(pairs, book[entry].sire, book[entry].dam) else 0)).abs()
    expect error <= if depths[entry] <= 30 { 0 } else { 1000 }
  }
}

test "inbreeding is the textbook's" (shape: Shape) {
  expect_textbook_inbreeding(sample_flocks.in_birth_order(shape))
}

test "a generation with more sires than lanes is done in several batches" {
  book = sample_flocks.in_birth_order(Shape { seed: 1, size: 255, reach: 120, has_gaps: true })
  pedigree = pedigree_of(book)
  sires = Families.new(pedigree).sires
  expect sires.chunks_by(sire => sire.generation).any(generation => generation.size > lanes)
  expect_textbook_inbreeding(book)
}

test "a line that's inbred until it's all one gene copy stays accurate" {
  expect_textbook_inbreeding(sibling_line(260))
}

test "the order of the book's entries changes no bit" (shape: Shape) {
  book = sample_flocks.in_birth_order(shape)
  expect inbreeding_by_entry(sample_flocks.backward(book)) == inbreeding_by_entry(book).reversed()
}

test "a trace that rounds up is never below the true kinship, and is close to it" (
  seed: u64,
  has_gaps: Bool,
) {
  book = sample_flocks.in_birth_order(Shape { ..sample_flocks.deep, seed, has_gaps })
  pedigree = pedigree_of(book)
  animals = List.filled_by(book.size, entry => animal_at(entry))
  first = book.size - lanes
  ancestry = Ancestry.new(pedigree, animals[first..], animals)
  lines = Lines.new(pedigree, ancestry, animals)
  (sources, targets) = (animals[first..].map(ram => ancestry.slot(ram)), lines.members())
  routes = Routes.new(ancestry, [Ends { sources, targets }])
  variances = Kinship.new(pedigree).variances(Excerpt.new(pedigree, animals), pedigree, ancestry)
  var trace = Trace.new(ancestry)
  trace.run(ancestry, variances, routes.route(0), :up)
  kinships = trace.kinships(lines)
  trace.run(ancestry, variances, routes.route(0), :down)
  for entry, row in trace.kinships(lines) {
    for lane in 0..lanes {
      expect kinships[entry][lane] - row[lane] <= accuracy.most_error(pedigree, ancestry.animals)
    }
  }

  pairs = textbook.fine_table(book)
  for lane in 0..lanes {
    for entry, row in kinships {
      excess = (i128(tracing.at_most_one(row[lane])) << 60) - pairs[first + lane][entry]
      expect 0 <= excess <= i128(1000) << 60
    }
  }
}

test "inbreeding is the plain method's, to the last bit" (shape: Shape) {
  book = sample_flocks.in_birth_order(shape)
  expect inbreeding_by_entry(book) == PlainKinship.new(book).inbreeding
}

test "a large flock's inbreeding is the plain method's" {
  book = sample_flocks.closed_breed(each(sample_flocks.large_breeds))
  expected = PlainKinship.new(book).inbreeding
  for threads in [1, 3, 64] { expect inbreeding_by_entry(book, threads) == expected }
}

test "batches that are dealt out in turn give the same inbreeding" {
  pedigree = pedigree_of(sample_flocks.closed_breed(sample_flocks.large_breeds[0]))
  threads = each(1, 2, 64)
  in_turn = Kinship.in_turn(pedigree, threads)
  expect in_turn.inbreeding == Kinship.new(pedigree).inbreeding
}

test "a generation with more sires than one round takes is done in several" {
  // Each founder has a daughter, and then a lamb by her.
  var book = List<Recorded>(), expected = List<Fraction>()
  for family in 0..rounds.most_sires(1) + 20 {
    sire = 3 * family
    book.extend([Recorded {}, Recorded { sire }, Recorded { sire, dam: sire + 1 }])
    expected.extend([0, 0, one / 4])
  }

  expect inbreeding_by_entry(book) == expected
}

test "a round's results may come back in any order" (seed: u64) {
  pedigree = pedigree_of(sample_flocks.closed_breed(sample_flocks.large_breeds[0]))
  var rng = random.new(seed), work = Work.new(pedigree), traces = List<Trace>()
  while work.next_round(pedigree, 3) {
    var found = work.round(pedigree, 3).run_on_demand(edit traces, 3)
    rng.shuffle(edit found)
    rng.shuffle(edit traces)
    work.add(found)
  }

  expect work.kinship.inbreeding == Kinship.in_turn(pedigree, 1).inbreeding
}
