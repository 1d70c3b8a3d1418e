// What kinship is, by the textbook's rules and with no rounding. Claims hold the program to this.
import ./fraction { one }
import ./halving { doubled, halves_evenly }
import ./pedigree { Pedigree }

// This can be halved once for each generation.
pub spec fn room(pedigree: Pedigree) -> Int {
  opaque

  claim result > 0 and halves_evenly(result, pedigree.generation_count)

  doubled(1, pedigree.generation_count)
}

// A true kinship is a whole number of tiny units. This many make a Fraction's last binary place.
pub spec fn scale(pedigree: Pedigree) -> Int {
  opaque

  claim result > 0

  one * room(pedigree) * room(pedigree)
}

// The chance that a gene copy drawn from each of the two animals is the same ancestral copy.
pub spec fn true_kinship(pedigree: Pedigree, first: Int, second: Int) -> Int {
  opaque

  decreases pedigree.generation(first) + pedigree.generation(second)
  claim 0 <= result <= one * scale(pedigree)

  // An unknown animal is related to nobody.
  if not pedigree.has(first) or not pedigree.has(second) { return 0 }

  // Two draws from one animal are the same copy half of the time.
  if first == second {
    of_parents = true_kinship(pedigree, pedigree.sire(first), pedigree.dam(first))
    return (one * scale(pedigree) + of_parents) / 2
  }

  // The later animal isn't the other's ancestor, and got its copy from its sire or its dam.
  if pedigree.generation(first) > pedigree.generation(second) {
    through_sire = true_kinship(pedigree, pedigree.sire(first), second)
    (through_sire + true_kinship(pedigree, pedigree.dam(first), second)) / 2
  } else {
    through_sire = true_kinship(pedigree, first, pedigree.sire(second))
    (through_sire + true_kinship(pedigree, first, pedigree.dam(second))) / 2
  }
}

// The units are small enough that none of those divisions leaves a remainder: a kinship is even
// unless both animals are of the last generation, and nothing is worked out from theirs.
pub proof fn is_never_rounded(pedigree: Pedigree, first: Int, second: Int, times: Int) {
  spec generations = pedigree.generation(first) + pedigree.generation(second)

  require times <= 2 * pedigree.generation_count - generations
  decreases generations

  claim halves_evenly(true_kinship(pedigree, first, second), times)

  halving.of_zero(times)
  if not pedigree.has(first) or not pedigree.has(second) { return }
  (sire, dam) = (pedigree.sire(first), pedigree.dam(first))
  if first == second {
    is_never_rounded(pedigree, sire, dam, times + 1)
    certainty_halves(pedigree, times + 1)
    return
  }

  if pedigree.generation(first) > pedigree.generation(second) {
    is_never_rounded(pedigree, sire, second, times + 1)
    is_never_rounded(pedigree, dam, second, times + 1)
  } else {
    (ram, ewe) = (pedigree.sire(second), pedigree.dam(second))
    is_never_rounded(pedigree, first, ram, times + 1)
    is_never_rounded(pedigree, first, ewe, times + 1)
    halving.of_sum(
      true_kinship(pedigree, first, ram),
      true_kinship(pedigree, first, ewe),
      times + 1,
    )
  }
}

// The rules don't depend on which of two animals of one generation is taken as the later.
pub proof fn is_symmetric(pedigree: Pedigree, first: Int, second: Int) {
  decreases pedigree.generation(first) + pedigree.generation(second)
  claim true_kinship(pedigree, first, second) == true_kinship(pedigree, second, first)

  if first == second or not pedigree.has(first) or not pedigree.has(second) { return }
  (sire, dam) = (pedigree.sire(first), pedigree.dam(first))
  (ram, ewe) = (pedigree.sire(second), pedigree.dam(second))
  is_symmetric(pedigree, sire, second)
  is_symmetric(pedigree, dam, second)
  is_symmetric(pedigree, first, ram)
  is_symmetric(pedigree, first, ewe)
  if pedigree.generation(first) != pedigree.generation(second) { return }
  is_never_rounded(pedigree, sire, ewe, 1)
  is_never_rounded(pedigree, dam, ram, 1)
}

proof fn certainty_halves(pedigree: Pedigree, times: Int) {
  require times <= 2 * pedigree.generation_count
  claim halves_evenly(one * scale(pedigree), times)

  count = pedigree.generation_count
  halving.of_product(room(pedigree), count, room(pedigree), count)
  halving.of_product(one * one, 0, room(pedigree) * room(pedigree), 2 * count)
  halving.fewer_times(one * scale(pedigree), 2 * count, times)
}
