// How the method's rounded numbers compare with the true kinship.
part proofs/margin, proofs/unrounded

import ./definition { room, scale, true_kinship }
import ./fraction { one }
import ./halving { halves_evenly }
import ./method {
  Rounding, descends, half, handed, kinship, per_role, share, traced, variance, variance_from,
  weighed,
}
import ./pedigree { Animal, Pedigree }

pub const exact_generations = 30

// A trace that rounds up is never below the true kinship.
pub proof fn rounding_up_is_a_bound(pedigree: Pedigree, source: Int, target: Int) {
  claim true_kinship(pedigree, source, target)
    <= kinship(pedigree, source, target, :up) * scale(pedigree)

  unrounded_is_not_too_low(pedigree, source, target)
  traced_brackets(pedigree, source, target)
}

// Nothing at all is rounded for animals of the first 30 generations.
pub proof fn is_exact(pedigree: Pedigree, source: Int, target: Int, rounding: Rounding) {
  require max(pedigree.generation(source), pedigree.generation(target)) <= exact_generations
  claim kinship(pedigree, source, target, rounding) * scale(pedigree)
    == true_kinship(pedigree, source, target)

  traced_is_true(pedigree, source, target)
  traced_is_not_rounded(pedigree, source, target)
}

// However deep the pedigree is, a kinship is at most this many last binary places from the truth.
pub proof fn is_close(pedigree: Pedigree, source: Int, target: Int) {
  spec generations = pedigree.generation_count
  spec margin = generations * (pedigree.parents.size + 3)
  spec error = kinship(pedigree, source, target, :down) * scale(pedigree)
    - true_kinship(pedigree, source, target)

  require 0 <= source < pedigree.parents.size

  claim -margin * scale(pedigree) <= error <= 2 * generations * (margin + 2) * scale(pedigree)

  is_not_far_below(pedigree, source, target, margin)
  unrounded_is_not_too_high(pedigree, source, target, margin, 2 * generations)
  traced_brackets(pedigree, source, target)
}

// Returns how far a trace that rounds up can be above one that rounds down, from any of the
// animals.
pub fn most_error(pedigree: Pedigree, animals: [Animal]) -> u64 {
  claim if has_own_ancestors(pedigree, animals) {
    every source in animals {
      every target in 0..pedigree.parents.size { is_within(pedigree, Int(source), target, result) }
    }
  }

  generations = pedigree.generation_count
  margin = if generations <= exact_generations { 0 } else { generations * (animals.size + 3) }
  prove every source in animals {
    every target in 0..pedigree.parents.size {
      if has_own_ancestors(pedigree, animals) { is_within(pedigree, Int(source), target, margin) }
    }
  } by {
    margin_is_enough(pedigree, animals, source, target)
  }

  u64(margin)
}

pub spec fn is_within(pedigree: Pedigree, source: Int, target: Int, margin: Int) -> Bool {
  low = kinship(pedigree, source, target, :down)
  low <= kinship(pedigree, source, target, :up) <= low + margin
}

pub spec fn has_own_ancestors(pedigree: Pedigree, animals: [Animal]) -> Bool {
  opaque

  every lamb in animals {
    animals.has(Animal(pedigree.sire(Int(lamb)))) and animals.has(Animal(pedigree.dam(Int(lamb))))
  }
}
