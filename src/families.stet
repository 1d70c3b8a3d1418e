// Groups lambs by sire, since one trace from a sire reaches all of his mates.
part proofs/families

import ./pedigree { Animal, Parents, Pedigree, unknown }

// A position in `Families.dams`. Family 0 is for every lamb that has an unknown parent.
pub type Family = u32

// His families are those from `start` up to `end`.
pub data Sire { animal: Animal, generation: Size, start: Size, end: Size }

pub type Families {
  pub readonly sires: List<Sire>,  // These are in order of generation.
  pub readonly dams: List<Animal>,
  family_by_animal: List<Family>,
  pub readonly pedigree: ProofOnly<Pedigree>,
  pub readonly fathers: ProofOnly<List<Size>>,  // This has the position of each family's sire.
}
  claim are_listed(@pedigree, @sires, @fathers) and @dams.size == @fathers.size
  claim @dams.first() == unknown and every dam in @dams { Int(dam) < @pedigree.parents.size }
  claim @family_by_animal.size == @pedigree.parents.size
  claim every lamb, family in @family_by_animal { @is_family_of(family, lamb) }

pub spec fn Families.sire(self, family: Int) -> Int {
  if @sires.get(@fathers.get(family) else 0) is some(sire) { Int(sire.animal) } else { 0 }
}

pub spec fn Families.dam(self, family: Int) -> Int { Int(@dams.get(family) else unknown) }

pub spec fn Families.is_family_of(self, family: Int, lamb: Int) -> Bool {
  (sire, dam) = (@pedigree.sire(lamb), @pedigree.dam(lamb))
  if sire == 0 or dam == 0 { return family == 0 }
  1 <= family < @dams.size and @sire(family) == sire and @dam(family) == dam
}

// Each sire's families follow on from the last one's, and the sires are in order of generation.
pub spec fn are_listed(pedigree: Pedigree, sires: [Sire], fathers: [Size]) -> Bool {
  fathers.size == start_of(sires, sires.size)
    and (every family in 1..fathers.size {
      sires.get(fathers[family]) is some(sire) and sire.start <= family < sire.end
    })
    and every at, sire in sires {
      1 <= sire.start <= sire.end <= fathers.size
        and sire.start == start_of(sires, at)
        and pedigree.has(Int(sire.animal))
        and sire.generation == pedigree.generation(Int(sire.animal))
        and (every family in sire.start..sire.end { fathers[family] == at })
        and every earlier in 0..at {
          sires[earlier].generation <= sire.generation and sires[earlier].end <= sire.start
        }
    }
}

pub spec fn start_of(sires: [Sire], position: Int) -> Int {
  if sires.get(position - 1) is some(sire) { sire.end } else { 1 }
}

// Full siblings that are next to each other in the book, as twins are, share one family.
pub fn Families.new(pedigree: Pedigree) -> Families {
  claim identical(result.pedigree, pedigree)

  // This holds each sire's count of families, and later the place for his next one.
  var cursors = List<u32>.filled(pedigree.parents.size, 0)
  var animals = count_families(pedigree.parents, edit cursors)
  animals.sort_by_int(sire => tracing_order(pedigree, sire))
  (sires, fathers) = list_sires(pedigree, animals, edit cursors)
  var dams = List.filled(sires.last()?.end else 1, unknown)
  spec bases = cursors
  family_by_animal =
    place_lambs(pedigree.parents, edit cursors, edit dams, proof_only(owners_of(sires, fathers)))

  Families { sires, dams, family_by_animal, pedigree: proof_only(pedigree), fathers }
}

// Half brothers have many ancestors in common, so it's cheaper to trace them together.
fn tracing_order(pedigree: Pedigree, sire: Animal) -> Int {
  claim result / (1 << 31) == pedigree.generation(Int(sire))

  pedigree.generation_of(sire) * (1 << 31) + Int(pedigree.parents_of(sire).sire)
}

// Returns the sires, and counts each one's families.
fn count_families(book: [Parents], edit counts: [u32]) -> List<Animal> {
  proved require every count in counts { count == 0 }
  claim have_counted(book, counts, result, book.size)

  var animals = List<Animal>(), previous = Parents {}
  for lamb, parents in book {
    invariant previous == last_known(book, lamb) and have_counted(book, counts, animals, lamb)

    if not parents.are_known() { continue }
    if counts[Int(parents.sire)] == 0 { animals.push(parents.sire) }
    counts[Int(parents.sire)] += u32(parents != previous)
    previous = parents
  }

  animals
}

// Gives each sire a range of families, and turns his count into the place before the first.
fn list_sires(
  pedigree: Pedigree,
  animals: [Animal],
  edit cursors: [u32],
) -> (List<Sire>, ProofOnly<List<Size>>) {
  proved require every later, animal in animals {
    pedigree.has(Int(animal)) and Int(animal) < cursors.size and every earlier in 0..later {
      animals[earlier] != animal
        and pedigree.generation(Int(animals[earlier])) <= pedigree.generation(Int(animal))
    }
  }

  claim are_listed(pedigree, result.0, result.1) and result.0.size == animals.size
  claim have_room(result.0, animals, old cursors, cursors)

  var sires = List<Sire>(), start = 1
  spec var fathers: List<Size> = [0]
  for at, animal in animals {
    invariant sires.size == at and start == fathers.size and are_listed(pedigree, sires, fathers)
    invariant have_room(sires, animals, old cursors, cursors)
    invariant every later in at..animals.size {
      cursors[Int(animals[later])] == (old cursors)[Int(animals[later])]
    }

    end = start + replace(edit cursors[Int(animal)], u32(start - 1))
    sires.push(Sire { animal, generation: pedigree.generation_of(animal), start, end })
    spec fathers = fathers + range_list(start, end).map(_ => Size(at))
    start = end
  }

  (sires, proof_only(fathers))
}

// Returns each lamb's family, and fills in each family's dam.
fn place_lambs(
  book: [Parents],
  edit cursors: [u32],
  edit dams: [Animal],
  owners: ProofOnly<List<Int>>,
) -> List<Family> {
  spec bases = old cursors
  proved require every sire, base in bases {
    every family in base + 1..base + 1 + family_count(book, sire, book.size) {
      owners.get(family) == sire
    }
  }

  claim result.size == book.size
  claim every lamb, family in result {
    if book[lamb].are_known() {
      family >= 1
        and owners.get(family) == Int(book[lamb].sire)
        and dams.get(family) == book[lamb].dam
    } else {
      family == 0
    }
  }

  claim every family, dam in dams {
    dam == (old dams)[family] or (family > 0 and any parents in book { parents.dam == dam })
  }

  var families = List<Family>.filled(book.size, 0), previous = Parents {}
  for lamb, parents in book {
    invariant previous == last_known(book, lamb)
    invariant every sire, cursor in cursors {
      cursor == bases[sire] + family_count(book, sire, lamb)
    }

    invariant if previous.are_known() {
      cursors.get(Int(previous.sire)) is some(last) and dams.get(last) == previous.dam
    }

    invariant every other, family in families {
      if other < lamb and book[other].are_known() {
        is_placed(book[other], family, cursors, dams, owners)
      } else {
        family == 0
      }
    }

    if not parents.are_known() { continue }
    family = cursors[Int(parents.sire)] + u32(parents != previous)
    cursors[Int(parents.sire)] = family
    (dams[family], families[lamb], previous) = (parents.dam, family, parents)
  }

  families
}

pub fn Families.family_of(self, lamb: Animal) -> Family {
  claim @is_family_of(result, Int(lamb))

  @family_by_animal[Int(lamb)]
}
