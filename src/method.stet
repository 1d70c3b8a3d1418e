// The numbers that the program has to find, to the last bit: Colleau's method in fixed point, as
// plain equations. There are no threads, batches or excerpts here, so a number that's proved equal
// to `kinship` can't depend on any of those. tracing.stet explains the method.
part proofs/exactness, proofs/excerpts

import ./animal_set { AnimalSet }
import ./fraction { binary_places, one }
import ./halving { halves_evenly }
import ./pedigree { Animal, Pedigree }

// Values are exact for 30 generations. After that, what's shown is rounded down, and a trace that
// rounds up gives a bound that's never below the true kinship.
pub type Rounding = down | up

// The last bits can depend on which animal is the source.
pub spec fn kinship(pedigree: Pedigree, source: Int, target: Int, rounding: Rounding) -> Int {
  min(traced(pedigree, source, target, rounding), one)
}

// A lamb's inbreeding is the kinship that's shown for its parents.
pub spec fn inbreeding(pedigree: Pedigree, lamb: Int) -> Int {
  opaque

  decreases (pedigree.generation(lamb), 0)
  claim 0 <= result <= one

  if not pedigree.has(lamb) { return 0 }
  min(traced(pedigree, pedigree.sire(lamb), pedigree.dam(lamb), :down), one)
}

// This is the pass down: the mean of the parents' values, and the target's own weighed share.
pub spec fn traced(pedigree: Pedigree, source: Int, target: Int, rounding: Rounding) -> Int {
  opaque

  decreases (pedigree.generation(target), 3)
  claim result >= 0

  if not pedigree.has(target) { return 0 }
  from_sire = traced(pedigree, source, pedigree.sire(target), rounding)
  from_dam = traced(pedigree, source, pedigree.dam(target), rounding)
  half(from_sire + from_dam, rounding)
    + weighed(share(pedigree, source, target, rounding), variance(pedigree, target), rounding)
}

pub spec fn variance(pedigree: Pedigree, animal: Int) -> Int {
  opaque

  decreases (pedigree.generation(animal), 2)
  claim 0 <= result <= one / 2

  if not pedigree.has(animal) { return one / 2 }
  from_sire = variance_from(pedigree, pedigree.sire(animal))
  (from_sire + variance_from(pedigree, pedigree.dam(animal)) + 7) / 8
}

pub spec fn variance_from(pedigree: Pedigree, parent: Int) -> Int {
  decreases (pedigree.generation(parent), 1)
  claim 0 <= result <= 2 * one

  if pedigree.has(parent) { one - inbreeding(pedigree, parent) } else { 2 * one }
}

// This is the pass up: the part of the source's genes that's expected to come from the animal.
pub spec fn share(pedigree: Pedigree, source: Int, animal: Int, rounding: Rounding) -> Int {
  opaque

  decreases (pedigree.generation_count - pedigree.generation(animal), 1, 0)
  claim result >= 0

  if not pedigree.has(animal) { return 0 }
  from_offspring = handed(pedigree, source, animal, rounding, pedigree.parents.size)
  if animal == source { one + from_offspring } else { from_offspring }
}

// Each lamb hands half of its share to each parent. This adds up those that are numbered below
// `end`.
pub spec fn handed(
  pedigree: Pedigree,
  source: Int,
  parent: Int,
  rounding: Rounding,
  end: Int,
) -> Int {
  opaque

  decreases (pedigree.generation_count - pedigree.generation(parent), 0, end)
  claim result >= 0

  if end <= 0 or not pedigree.has(parent) { return 0 }
  lamb = end - 1
  earlier = handed(pedigree, source, parent, rounding, lamb)
  if pedigree.sire(lamb) != parent and pedigree.dam(lamb) != parent { return earlier }
  earlier
    + per_role(pedigree, lamb, parent, half(share(pedigree, source, lamb, rounding), rounding))
}

// Counts the amount once if `parent` is the lamb's sire, and once if it's the dam.
pub spec fn per_role(pedigree: Pedigree, lamb: Int, parent: Int, amount: Int) -> Int {
  as_sire = if pedigree.sire(lamb) == parent { amount } else { 0 }
  if pedigree.dam(lamb) == parent { as_sire + amount } else { as_sire }
}

pub spec fn half(value: Int, rounding: Rounding) -> Int {
  if rounding is :up { (value + 1) / 2 } else { value / 2 }
}

pub spec fn weighed(amount: Int, weight: Int, rounding: Rounding) -> Int {
  opaque

  claim if amount >= 0 and weight >= 0 { result >= 0 }
  claim if amount == 0 { result == 0 }

  if rounding is :up { (amount * weight + one - 1) / one } else { amount * weight / one }
}

// An animal counts as descending from itself.
pub spec fn descends(pedigree: Pedigree, animal: Int, ancestor: Int) -> Bool {
  opaque

  decreases pedigree.generation(animal)
  claim if result {
    pedigree.has(ancestor)
      and (ancestor == animal or pedigree.generation(ancestor) < pedigree.generation(animal))
  }

  pedigree.has(animal)
    and (animal == ancestor
      or descends(pedigree, pedigree.sire(animal), ancestor)
      or descends(pedigree, pedigree.dam(animal), ancestor))
}
