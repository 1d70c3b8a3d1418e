// Which animals have a share, and how many binary places each of the method's numbers needs.
part of method

pub proof fn descends_from_parent(pedigree: Pedigree, animal: Int, lamb: Int, parent: Int) {
  require pedigree.has(parent), parent == pedigree.sire(lamb) or parent == pedigree.dam(lamb)
  decreases pedigree.generation(animal)
  claim if descends(pedigree, animal, lamb) { descends(pedigree, animal, parent) }

  if pedigree.has(animal) {
    descends_from_parent(pedigree, pedigree.sire(animal), lamb, parent)
    descends_from_parent(pedigree, pedigree.dam(animal), lamb, parent)
  }
}

pub proof fn only_ancestors_share(
  pedigree: Pedigree,
  source: Int,
  animal: Int,
  rounding: Rounding,
) {
  decreases (pedigree.generation_count - pedigree.generation(animal), 1, 0)
  claim descends(pedigree, source, animal) or share(pedigree, source, animal, rounding) == 0

  only_ancestors_receive(pedigree, source, animal, rounding, pedigree.parents.size)
}

proof fn only_ancestors_receive(
  pedigree: Pedigree,
  source: Int,
  parent: Int,
  rounding: Rounding,
  end: Int,
) {
  decreases (pedigree.generation_count - pedigree.generation(parent), 0, end)
  claim descends(pedigree, source, parent) or handed(pedigree, source, parent, rounding, end) == 0

  if end <= 0 or not pedigree.has(parent) { return }
  only_ancestors_receive(pedigree, source, parent, rounding, end - 1)
  if parent == pedigree.sire(end - 1) or parent == pedigree.dam(end - 1) {
    descends_from_parent(pedigree, source, end - 1, parent)
  }
}

pub proof fn unknown_has_no_kin(pedigree: Pedigree, animal: Int, rounding: Rounding) {
  decreases pedigree.generation(animal)
  claim traced(pedigree, 0, animal, rounding) == 0 and traced(pedigree, animal, 0, rounding) == 0
  claim share(pedigree, 0, animal, rounding) == 0

  only_ancestors_share(pedigree, 0, animal, rounding)
  if pedigree.has(animal) {
    unknown_has_no_kin(pedigree, pedigree.sire(animal), rounding)
    unknown_has_no_kin(pedigree, pedigree.dam(animal), rounding)
  }
}

// A share needs one place for each generation between the animal and the source.
pub spec fn spare_in_share(pedigree: Pedigree, source: Int, animal: Int) -> Int {
  binary_places - pedigree.generation(source) + pedigree.generation(animal)
}

// A kinship needs one place for each generation of the source and each of the target, less one.
pub spec fn spare_in_kinship(pedigree: Pedigree, source: Int, target: Int) -> Int {
  binary_places + 1 - pedigree.generation(source) - pedigree.generation(target)
}

proof fn places_of_one(times: Int) {
  require times <= binary_places
  claim halves_evenly(one, times)
}

pub proof fn places_of_share(
  pedigree: Pedigree,
  source: Int,
  animal: Int,
  rounding: Rounding,
  times: Int,
) {
  require times <= spare_in_share(pedigree, source, animal)
  decreases (pedigree.generation_count - pedigree.generation(animal), 1, 0)
  claim halves_evenly(share(pedigree, source, animal, rounding), times)

  places_of_handed(pedigree, source, animal, rounding, pedigree.parents.size, times)
  if animal == source {
    places_of_one(times)
    halving.of_sum(one, handed(pedigree, source, animal, rounding, pedigree.parents.size), times)
  }
}

proof fn places_of_handed(
  pedigree: Pedigree,
  source: Int,
  parent: Int,
  rounding: Rounding,
  end: Int,
  times: Int,
) {
  require times <= spare_in_share(pedigree, source, parent)
  decreases (pedigree.generation_count - pedigree.generation(parent), 0, end)
  claim halves_evenly(handed(pedigree, source, parent, rounding, end), times)

  halving.of_zero(times)
  if end <= 0 or not pedigree.has(parent) { return }
  lamb = end - 1
  places_of_handed(pedigree, source, parent, rounding, lamb, times)
  if parent == pedigree.sire(lamb) or parent == pedigree.dam(lamb) {
    places_of_share(pedigree, source, lamb, rounding, times + 1)
    amount = half(share(pedigree, source, lamb, rounding), rounding)
    halving.of_sum(amount, amount, times)
  }
}

// A weight that needs no more places than the animal's variance leaves nothing to round.
pub proof fn places_of_weighed(
  pedigree: Pedigree,
  source: Int,
  animal: Int,
  weight: Int,
  rounding: Rounding,
  times: Int,
) {
  spec amount = share(pedigree, source, animal, rounding)

  require 0 <= times <= spare_in_kinship(pedigree, source, animal)
  require weight >= 0,
    amount == 0 or halves_evenly(weight, spare_in_kinship(pedigree, animal, animal))

  claim weighed(amount, weight, rounding) * one == amount * weight
  claim halves_evenly(weighed(amount, weight, rounding), times)

  only_ancestors_share(pedigree, source, animal, rounding)
  if amount == 0 { return }
  in_share = spare_in_share(pedigree, source, animal)
  in_weight = spare_in_kinship(pedigree, animal, animal)
  places_of_share(pedigree, source, animal, rounding, in_share)
  halving.of_product(amount, in_share, weight, in_weight)
  halving.fewer_times(amount * weight, in_share + in_weight, times + binary_places)
  halving.of_quotient(amount * weight, times + binary_places, binary_places)
}

pub proof fn places_of_traced(
  pedigree: Pedigree,
  source: Int,
  target: Int,
  rounding: Rounding,
  times: Int,
) {
  require times <= spare_in_kinship(pedigree, source, target)
  decreases (pedigree.generation(target), 2)
  claim halves_evenly(traced(pedigree, source, target, rounding), times)

  halving.of_zero(times)
  if times <= 0 or not pedigree.has(target) { return }
  (sire, dam, weight) = (pedigree.sire(target), pedigree.dam(target), variance(pedigree, target))
  places_of_traced(pedigree, source, sire, rounding, times + 1)
  places_of_traced(pedigree, source, dam, rounding, times + 1)
  from_sire = traced(pedigree, source, sire, rounding)
  from_dam = traced(pedigree, source, dam, rounding)
  halving.of_sum(from_sire, from_dam, times + 1)
  places_of_variance(pedigree, target)
  places_of_weighed(pedigree, source, target, weight, rounding, times)
}

pub proof fn places_of_variance(pedigree: Pedigree, animal: Int) {
  spec times = spare_in_kinship(pedigree, animal, animal)
  spec from_sire = variance_from(pedigree, pedigree.sire(animal))
  spec from_dam = variance_from(pedigree, pedigree.dam(animal))

  require pedigree.has(animal)
  decreases (pedigree.generation(animal), 1)

  claim halves_evenly(variance(pedigree, animal), times)
  claim if times >= 0 { 8 * variance(pedigree, animal) == from_sire + from_dam }

  if times < 0 { return }
  if pedigree.generation(animal) == 1 { return }

  places_of_variance_from(pedigree, pedigree.sire(animal), times + 3)
  halving.of_sum(from_sire, from_dam, times + 3)
}

proof fn places_of_variance_from(pedigree: Pedigree, parent: Int, times: Int) {
  require times <= binary_places, times <= spare_in_kinship(pedigree, parent, parent) + 2
  decreases (pedigree.generation(parent), 0)
  claim halves_evenly(variance_from(pedigree, parent), times)

  halving.of_sum(one, one, times)
  if pedigree.has(parent) {
    places_of_traced(pedigree, pedigree.sire(parent), pedigree.dam(parent), :down, times)
  }
}
