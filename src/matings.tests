import ./fraction { one }
import ./gaps { Gaps }
import ./pairs
import ./plain_kinship { PlainKinship }
import ./reading { read_flock }
import ./roster { available_rams }
import ./sample_flocks { Recorded, Shape }
import ./textbook

type Sixteenths = Int where 0 <= it <= 16
type Few = Int where 1 <= it <= 5

fn advise(book: [Recorded], request: Request, threads: Int) -> List<Advice> {
  flock = read_flock(sample_flocks.as_csv(book))
  rams = available_rams(flock, Gaps.new(flock.pedigree, 3))
  rank(flock, rams, request, threads)
}

fn entries(book: [Recorded]) -> List<Entry> { List.filled_by(book.size, entry => entry) }

test "every ewe gets the textbook's least related rams" (
  shape: Shape,
  limit: Sixteenths,
  top: Few,
  threads: Few,
) {
  // A deeper flock is rounded, which could turn a tie either way. It has its own test below.
  book = sample_flocks.in_birth_order(shape)
  if sample_flocks.depths(book).any(generation => generation >= 30) { return }

  request = Request { limit: one / 16 * u64(limit), top }
  advice = advise(book, request, threads)
  available = entries(book).filter(sample_flocks.is_available)
  expect advice.map(each => each.ewe) == available.filter(entry => not sample_flocks.is_ram(entry))

  expected = textbook.kinship_table(book)
  rams = available.filter(sample_flocks.is_ram)
  for Advice { ewe, shortlist } in advice {
    allowed = rams.map(ram => expected[ewe][ram]).filter(value => value <= Int(request.limit))
    expect shortlist.matings.map(mating => Int(mating.kinship)) == allowed.sorted().first_items(top)
    expect Set.of(shortlist.matings.map(mating => mating.ram)).size == shortlist.matings.size
    for Mating { ram, kinship } in shortlist.matings {
      expect rams.has(ram) and Int(kinship) == expected[ewe][ram]
    }
  }
}

fn with_parents(book: [Recorded], entry: Entry) -> Set<Entry> {
  Set.of([some(entry), book[entry].sire, book[entry].dam].filter_map(known => known))
}

fn expect_no_close_kin(shape: Shape) {
  book = sample_flocks.in_birth_order(shape)
  for Advice { ewe, shortlist } in advise(book, Request { limit: one / 8 - 1, top: 1000 }, 2) {
    for mating in shortlist.matings {
      expect not with_parents(book, ewe).has_any(with_parents(book, mating.ram))
    }
  }
}

test "below one eighth, no ewe is offered her sire, her son or a half brother" (shape: Shape) {
  expect_no_close_kin(shape)
}

test "close kin whose kinship is rounded down don't slip under the limit" {
  expect_no_close_kin(Shape { seed: 15, size: 159, reach: 8, has_gaps: true })
}

test "a limit of 0 allows an unrelated ram, however deep the ewe's pedigree is" {
  book = sample_flocks.in_birth_order(sample_flocks.deep) + [Recorded {}, Recorded {}]
  for each in advise(book, Request { limit: 0, top: 1000 }, 2) {
    expect each.shortlist.matings.has(Mating { ram: 256, kinship: 0 })
  }
}

test "where rounding matters, each value is still the pair's kinship on any number of threads" {
  book = sample_flocks.in_birth_order(sample_flocks.deep)
  request = Request { limit: one, top: 1000 }
  advice = advise(book, request, 1)
  for threads in [2, 3, 64] {
    expect advise(book, request, threads).map(each => each.shortlist.matings)
      == advice.map(each => each.shortlist.matings)
  }

  flock = read_flock(sample_flocks.as_csv(book))
  for Advice { ewe, shortlist } in advice.last_items(3) {
    expect shortlist.matings.size == 85
    for mating in shortlist.matings {
      expect mating.kinship == pairs.kinship_between(flock, ewe, mating.ram)
    }
  }
}

// The limit is a little above some pair's kinship, where only the upper bound can decide.
fn expect_plain_ranking(book: [Recorded], pick: Size, margin: u64, top: TopCount, threads: Int) {
  flock = read_flock(sample_flocks.as_csv(book))
  rams = available_rams(flock, Gaps.new(flock.pedigree, 3))
  if rams.is_empty() { return }
  plain = PlainKinship.new(book)
  values = rams.map(ram => plain.trace(ram, :down))
  upper_bounds = rams.map(ram => plain.trace(ram, :up))
  limit = min(values[pick % rams.size][book.size - 1 - pick % book.size] + margin, one)
  for Advice { ewe, shortlist } in advise(book, Request { limit, top }, threads) {
    var allowed = List<Mating>()
    for index, ram in rams {
      if upper_bounds[index][ewe] > limit { continue }
      allowed.push(Mating { ram, kinship: values[index][ewe] })
    }

    expect shortlist.matings == allowed.sorted_by(mating => mating.kinship).first_items(top)
  }
}

test "the ranking is the plain method's, to the last bit" (
  shape: Shape,
  pick: u8,
  margin: Sixteenths,
  top: Few,
  threads: Few,
) {
  expect_plain_ranking(sample_flocks.in_birth_order(shape), pick, u64(margin), top, threads)
}

test "a rounded kinship that's close to the limit is decided by its upper bound" {
  book = sample_flocks.in_birth_order(sample_flocks.deep)
  expect_plain_ranking(book, each(1, 3, 41), each(0, 3, 30), 1000, 2)
}

test "a large flock's ranking is the plain method's" {
  expect_plain_ranking(
    sample_flocks.closed_breed(sample_flocks.Breed { years: 12, lambs_a_year: 40, rams_a_year: 3 }),
    7,
    0,
    3,
    3,
  )
}

test "the ranking is the same whether or not the threads make it start again" {
  flock = read_flock(sample_flocks.as_csv(sample_flocks.in_birth_order(sample_flocks.deep)))
  (rams, ewes) = (available_rams(flock, Gaps.new(flock.pedigree, 3)).reversed(), listed_ewes(flock))

  // One thread has found the last ewe a better ram before it gets to this one, but many haven't.
  limit = pairs.kinship_between(flock, rams[rams.size - 1], ewes[ewes.size - 1])
  (request, paths) = (Request { limit, top: 1 }, Paths.new(flock.pedigree, rams, ewes, 1))
  expect paths.advise(ewes, rams, request, :margin, 1, proof_only([])) succeeds
  expect paths.advise(ewes, rams, request, :margin, 64, proof_only([])) fails InDoubt {}
  expect rank(flock, rams, request, 1) == rank(flock, rams, request, 64)
}

fn expect_costs_as_ranked(book: [Recorded], pick: Size, margin: u64) {
  flock = read_flock(sample_flocks.as_csv(book))
  (rams, ewes) = (available_rams(flock, Gaps.new(flock.pedigree, 3)), listed_ewes(flock))
  if rams.is_empty() or ewes.is_empty() { return }
  near =
    pairs.kinship_between(flock, rams[pick % rams.size], ewes[ewes.size - 1 - pick % ewes.size])
  limit = min(near + margin, one)
  expected = rank(flock, rams, Request { limit, top: 1000 }, 2).map(each => rams.map(ram => {
    found = each.shortlist.matings.first_where(mating => mating.ram == ram) else return barred
    Int(found.kinship)
  }))

  costs = cost_table(flock.pedigree, rams, ewes, limit, 2)
  expect costs.map(row => row.map(cost => Int(cost))) == expected
}

test "the table of costs has just the matings that the ranking allows" (
  shape: Shape,
  pick: u8,
  margin: Sixteenths,
) {
  expect_costs_as_ranked(sample_flocks.in_birth_order(shape), pick, u64(margin))
}

test "the table agrees with the ranking where rounding matters" {
  expect_costs_as_ranked(
    sample_flocks.in_birth_order(sample_flocks.deep),
    each(1, 3, 41),
    each(0, 3, 30),
  )
}

test "the table agrees with the ranking for several groups of ewes" {
  breed = sample_flocks.Breed { years: 12, lambs_a_year: 40, rams_a_year: 3 }
  expect_costs_as_ranked(sample_flocks.closed_breed(breed), 7, 0)
}
